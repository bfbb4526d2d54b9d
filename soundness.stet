// What a Shadow keeps true between calls, which is how its record, its queue and its driver agree.
// Only proofs use this.

part of scoreboard_shadow

// A new Shadow is sound if its driver is described, and every call keeps it so.
internal spec fn Shadow.is_sound(self) -> Bool { @is_sound_but_for([]) }

// The same, partway through a call, when the record has some changes that haven't been passed on.
spec fn Shadow.is_sound_but_for(self, unsent: [Change]) -> Bool {
  D.is_described and @knows_the_cue() and match @phase {
    :starting => @replay.calls_left == 0 and @queue.size == 0
    :replaying => mirrors(@driver, @replay_handles, @sent)
      and leads_to(@sent, @pending() + unsent, @record.state())
      and (@is_holding or not @driver.is_picture_held())
    :healthy => mirrors(@driver, @handles, @record.state())
      and @replay.calls_left == 0
      and @queue.size == 0
      and not @driver.is_picture_held()
  }
}

// Whether a driver that was running has crashed, or else has the record up for the crowd to see.
spec fn Shadow.shows_the_record_unless_down(self, before: Shadow<D>) -> Bool {
  handles = if @phase is :healthy { @handles } else { @replay_handles }
  before.phase is :starting
    or @crash_count > before.crash_count
    or @phase is not :starting
      and @waiting_changes() == 0
      and not @is_holding
      and if before.is_sound() {
        mirrors(@driver, handles, @record.state()) and not @driver.is_picture_held()
      }
}

internal spec fn Record.state(self) -> State {
  State { brightness: @brightness, layout: @layout, slots: @regions.view() }
}

// The changes that a replacement has yet to be sent.
spec fn Shadow.pending(self) -> [Change] { @replay.remaining() + @queue.items() }

// Whether a driver is running, and its board is set just as the state says. Just the open slots
// have handles.
internal spec fn mirrors<D: Driver>(driver: D, handles: Handles<D.Handle>, state: State) -> Bool {
  driver.board_settings() == Settings { brightness: state.brightness, layout: state.layout }
    and has_just(driver, handles, from: 0)
    and (every slot in 0..state.slots.size {
      if state.slots[slot] is some(open) { region_in(driver, handles, slot) == open }
    })
    and every slot in 0..handles.by_slot.size { handles.has(slot) == (state.at(slot) is not none) }
}

// Whether a driver is running, each handle from some slot on has a region of its own, and the board
// has no other region.
spec fn has_just<D: Driver>(driver: D, handles: Handles<D.Handle>, from: Int) -> Bool {
  slot_count = handles.by_slot.size
  driver.board_settings() is not none
    and (every slot in from..slot_count {
      if handles.has(slot) { driver.board_region(handles.by_slot[slot]) is not none }
    })
    and (every i in from..slot_count {
      every j in from..slot_count {
        if i != j and handles.has(i) and handles.has(j) {
          not identical(handles.by_slot[i], handles.by_slot[j])
        }
      }
    })
    and every handle: D.Handle {
      driver.board_region(handle) is none or any slot in from..slot_count {
        handles.has(slot) and identical(handles.by_slot[slot], handle)
      }
    }
}

spec fn Shadow.knows_the_cue(self) -> Bool {
  cue = @horn().cue
  (@phase is not :healthy or @blasts.size == 0)
    and if @unconfirmed_cue is some(unconfirmed) {
      @blasts.size > 0 and unconfirmed == @last_cue and unconfirmed - 1 <= cue <= unconfirmed
    } else {
      // No cue is known until the first driver has started.
      @last_cue == cue or @phase is :starting and @last_cue == Int.min_value()
    }
}

internal spec fn Shadow.horn(self) -> Horn { @driver.board_horn() }

// The blasts that the crowd has heard, and then those that it's still owed.
internal spec fn Shadow.all_blasts(self) -> [Tone] {
  is_first_heard = @unconfirmed_cue == @horn().cue
  @horn().heard
    + if is_first_heard and @blasts.size > 0 { @blasts.items()[1..] } else { @blasts.items() }
}

spec fn Shadow.carries_on_from(self, before: Shadow<D>) -> Bool {
  @is_sound() and @keeps_blasts_of(before)
}

spec fn Shadow.keeps_blasts_of(self, before: Shadow<D>) -> Bool {
  @knows_the_cue() and @all_blasts() == before.all_blasts() and @horn().continues(before.horn())
}

// Once the record has taken a change, it can join the end of the queue during a replay, and a
// healthy driver has to accept it.
proof fn can_pass_on<D: Driver>(before: Shadow<D>, change: Change, record: Record) {
  require before.record.state().allows(change)
  require record.state() == before.record.state().after(change)
  claim if before.is_sound() and before.phase is :replaying {
    leads_to(before.sent, before.pending() + [change], record.state())
  }

  claim if before.is_sound() and before.phase is :healthy {
    accepts(before.driver, before.handles, change)
  }

  state.leads_further(before.sent, before.pending(), before.record.state(), change)
}

// Whether there's a handle for a change, and the driver has claimed that it won't refuse it.
spec fn accepts<D: Driver>(current: D, handles: Handles<D.Handle>, change: Change) -> Bool {
  current.board_settings() is not none and match change {
    :set_brightness(_) => true
    :set_layout(layout) => driver.all_fit_in(current, layout)
    :open(_, area) => driver.has_room_for(current, area)
    :close(slot) => region_in(current, handles, slot) is not none
    :show(slot, content) =>
      region_in(current, handles, slot) is some(open) and content.fits(open.area.width)
    :add(slot, points) =>
      region_in(current, handles, slot) is some(open) and open.plus(points) is not none
    :clear => has_just(current, handles, from: 0)
  }
}

spec fn region_in<D: Driver>(
  current: D,
  handles: Handles<D.Handle>,
  slot: Int,
) -> display.OpenRegion? {
  if handles.has(slot) { current.board_region(handles.by_slot[slot]) } else { none }
}

proof fn mirror_accepts<D: Driver>(
  current: D,
  handles: Handles<D.Handle>,
  state: State,
  change: Change,
) {
  claim if mirrors(current, handles, state) and state.allows(change) {
    accepts(current, handles, change)
  }
}

internal spec fn Shadow.board_number(self) -> Int { @record.regions.board_number }

internal spec fn Shadow.slot_count(self) -> Int { @record.regions.slots.size }

// Whether all that the shadow keeps, apart from its blasts, is limited by the record's slots. A new
// Shadow is small with any driver, and every call keeps it so.
internal spec fn Shadow.is_small(self) -> Bool { @fits_its_slots(extra_changes: 0) }

// The same, partway through a call. The call queues its change before the driver takes any, so the
// queue may be one too long until the first of them has been delivered.
spec fn Shadow.is_small_but_for_one_change(self) -> Bool { @fits_its_slots(extra_changes: 1) }

// No more changes wait than the longest replay has, which is two settings and two for each slot.
spec fn Shadow.fits_its_slots(self, extra_changes: Int) -> Bool {
  limit = @slot_count()
  waiting = @replay.calls_left + @queue.size
  @handles.by_slot.size <= limit
    and @replay_handles.by_slot.size <= limit
    and @replay.slots.size <= limit
    and waiting <= (if @phase is :replaying { 2 + 2 * limit + extra_changes } else { 0 })
    and every change in @queue.items() { change.stays_below(limit) }
}

// Whether it will be small once an update's changes have been passed on. What comes before a clear
// may be of any size.
spec fn Shadow.is_small_after(self, changes: [Change]) -> Bool {
  lasting_ones_stay_below(changes, @slot_count())
    and if changes.has(:clear) {
      @waiting_changes() == 0 and @replay.slots.size == 0
    } else {
      @is_small()
    }
}

// Whether a replacement that was replaying has crashed, caught up, or gained by some calls.
spec fn Shadow.gains_on(self, before: Shadow<D>, calls: Int) -> Bool {
  before.phase is not :replaying
    or @crash_count > before.crash_count
    or @phase is :healthy and @queue_size() == 0
    or @phase is :replaying and 0 < @queue_size() <= before.queue_size() - calls
}
