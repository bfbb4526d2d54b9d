// Turns a waiting change or a blast into the driver's call, and deals with a driver's refusal.

part of scoreboard_shadow

// The replay's calls are older than any in the queue.
inline fn Shadow.deliver_oldest(edit self) fails Crash {
  proved require @phase is :replaying

  @deliver(@replay.next() else @queue.pop_front() else panic("no change is waiting"))
}

inline fn Shadow.deliver(edit self, change: Change) fails Crash {
  proved require @phase is :replaying
  claim identical(self, Shadow {
    ..old self,
    driver: @driver,
    replay_handles: @replay_handles,
    sent: @sent,
  })

  claim @driver.board_horn() == old @driver.board_horn()
  claim @replay_handles.by_slot.size <= old @replay_handles.by_slot.size
    or change is :open(slot, _) and @replay_handles.by_slot.size == slot + 1
  claim if mirrors(old @driver, old @replay_handles, old @sent)
      and (old @sent).allows(change)
      and succeeds {
    @sent == (old @sent).after(change) and mirrors(@driver, @replay_handles, @sent)
  }

  // There's a handle for the change, and the driver has to accept it, so nothing here panics.
  proof mirror_accepts(@driver, @replay_handles, @sent, change)
  match change {
    :set_brightness(level) => @driver.set_brightness(level)
    :set_layout(layout) => @driver.set_layout(layout)
    :open(slot, area) => @replay_handles.open(slot, @driver.open(area))
    :close(slot) => {
      @driver.close(@replay_handles.by_slot[slot])
      @replay_handles.close(slot)
    }
    :show(slot, content) => @driver.show(@replay_handles.by_slot[slot], content)
    :add(slot, points) => _ = @driver.add(@replay_handles.by_slot[slot], points)
    :clear => {
      clear_board(edit @driver, @replay_handles)
      @replay_handles = Handles()
    }
  } catch Refusal(refusal) {
    wrongly_refused(refusal)
  }

  @sent = proof_only(@sent.after(change))
}

fn Shadow.release_picture(edit self) fails Crash {
  // The crowd never sees a board that's still catching up.
  proved require @waiting_changes() == 0

  @driver.release_picture()
  @is_holding = false
}

fn Shadow.deliver_blast(edit self, tone: Tone) fails Crash {
  // A blast never overtakes a change to the board, or the picture that shows it.
  proved require @phase is :healthy or @waiting_changes() == 0 and not @is_holding

  // An interrupted blast may have been sounded, so it keeps its cue.
  cue = @unconfirmed_cue else @take_cue()
  @unconfirmed_cue = cue
  @driver.sound_horn(cue, tone)
  @unconfirmed_cue = none
}

fn Shadow.take_cue(edit self) -> Int {
  // The board would ignore any other cue, so carrying on would lose the blast in silence.
  @last_cue = @last_cue.checked_add(1) else panic("the board's horn has used up its cue numbers")
  @last_cue
}

// Makes a call of the driver's that the record has already accepted.
inline fn allowed<T>(call: fn() -> T fails Crash | Refusal) -> T fails Crash {
  call() catch Refusal(refusal) { wrongly_refused(refusal) }
}

// The application has already been told that the call succeeded, and a replacement would refuse it
// too, so there's no way to recover.
fn wrongly_refused(refusal: Refusal) -> never {
  panic("the driver refused a call that the board's rules allow: {refusal}")
}
