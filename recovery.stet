// Brings a replacement up to the record, a few calls at a time.
//
// A crash puts the shadow in `:starting`. Once a new driver is ready, it's `:replaying` until that
// driver has been sent the replay, the queued changes, the picture's release and the blasts, in
// that order. Then it's `:healthy` again.

part of scoreboard_shadow

fn Shadow.waiting_changes(self) -> Int { @replay.calls_left + @queue.size }

// Takes a change that the record has accepted while the driver isn't healthy.
fn Shadow.defer(edit self, change: Change) {
  // A healthy driver has a handle for every open region, so nothing is deferred while it runs.
  require @phase is not :healthy
  claim if (old self).is_sound_but_for([change]) { @carries_on_from(old self) }
  claim if (old self).is_small() and change.stays_below(@slot_count()) { @is_small() }
  claim @gains_on(old self, old @pace - 1)

  // A replay that hasn't begun will find this change in the record, unless it's superseded first.
  if @phase is :replaying { @queue.push_back(change) }
  @continue_recovery()
}

// Forgets the changes that were meant for the crashed driver, since the record has their effect. It
// frees the handles too, so that a clear during the outage has only the record left to free.
fn Shadow.lose_driver(edit self) {
  @drop_waiting_changes()
  @phase = :starting
  @crash_count += 1
  (@handles, @replay_handles) = (Handles(), Handles())
}

// This frees their memory too, which `clear()` on a list wouldn't.
fn Shadow.drop_waiting_changes(edit self) { (@replay, @queue) = (Replay(), Deque()) }

fn Shadow.continue_recovery(edit self) {
  claim if (old self).is_sound() { @carries_on_from(old self) }
  claim if (old self).is_small_but_for_one_change() { @is_small() }
  claim @gains_on(old self, old @pace)

  {
    if @phase is :starting { @start_driver() }
    if @phase is :replaying { @drain_queue(@pace) }
  } catch Crash {} {
    @lose_driver()
  }
}

// If the new driver is ready, begins the replay that will bring it up to the record.
fn Shadow.start_driver(edit self) fails Crash {
  require @phase is :starting
  claim if (old self).is_small() { @is_small() }
  claim if (old self).is_sound() { @carries_on_from(old self) }

  :ready(last_cue) = @driver.start_behind_picture() else return
  @is_holding = true

  // The horn may have been used before this Shadow was made, or while the driver was down.
  @last_cue = max(@last_cue, last_cue)

  @replay.begin(@record.layout, @record.brightness, @record.regions)
  @sent = proof_only(state.after_reset(@record.regions.slots.size))
  @phase = :replaying
}

// Gives the driver up to that many of the calls that are waiting. A release isn't counted.
fn Shadow.drain_queue(edit self, calls: Pace) fails Crash {
  require @phase is :replaying
  claim if (old self).is_sound() { @keeps_blasts_of(old self) and (fails or @is_sound()) }
  claim if (old self).is_small_but_for_one_change() {
    if succeeds { @is_small() } else { @is_small_but_for_one_change() }
  }

  claim @crash_count == old @crash_count and (fails or @gains_on(old self, calls))
  claim if succeeds and old @waiting_changes() == 0 { @waiting_changes() == 0 and not @is_holding }

  changes = min(calls, @waiting_changes())
  for done in 0..changes {
    invariant if (old self).is_sound() { @carries_on_from(old self) }
    invariant if (old self).is_small_but_for_one_change() {
      if done > 0 { @is_small() } else { @is_small_but_for_one_change() }
    }

    invariant @waiting_changes() == old @waiting_changes() - done

    @deliver_oldest()
  }

  if @waiting_changes() > 0 { return }
  if @is_holding { @release_picture() }

  for done in changes..calls {
    invariant if (old self).is_sound() { @carries_on_from(old self) }
    invariant @queue_size() == old @queue_size() - done

    @deliver_blast(@blasts.first() else break)
    @blasts.pop_front()
  }

  if @queue_size() == 0 {
    @phase = :healthy
    swap(edit @handles, edit @replay_handles)
    @blasts.shrink_to_fit()  // A long outage may have piled up any number.
  }
}
