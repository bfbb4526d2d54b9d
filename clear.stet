// Ends a match.
//
// A clear is a step of an update, and `Shadow.clear` is an update of just that step. It clears the
// record, then drops the changes that it has made pointless, and then clears the driver's board.

part of scoreboard_shadow

// Closes every region and puts back the first layout and brightness, all as one picture. Earlier
// handles are refused from then on. Blasts that are owed still sound.
pub fn Shadow.clear(edit self) {
  claim identical(@record, Record { regions: (old @record).regions.after_clear() })

  // Whatever came before, nothing of the last match is in the next one's way.
  claim @record.brightness == 100 and @record.layout == Layout { rows: 8, columns: 32 }
  claim @region_count() == 0 and @slot_count() == 0
  claim every region: Region { @record.regions.lookup(region) is none }
  claim @pace == old @pace
  claim @shows_the_record_unless_down(old self)

  _ = @update([:clear]) catch _ {
    prove false  // So this can't be reached.
    panic("a clear is never refused")
  }
}

inline fn Record.clear(edit self) {
  @regions.clear()
  (@layout, @brightness) = (display.default_layout, display.default_brightness)
}

// If an update has a clear, drops the changes that are waiting, so that the clear is on the board
// when the update returns. Returns how many of the update's own first changes to skip.
fn Shadow.make_way_for_clear(edit self, changes: [Change]) -> Size {
  proved require @phase is :replaying
  claim result <= changes.size
  claim identical(self, Shadow { ..old self, replay: @replay, queue: @queue })
  claim if (old self).is_sound_but_for(changes) { @is_sound_but_for(changes[result..]) }
  claim if lasting_ones_stay_below(changes, @slot_count()) {
    if (old self).is_small() or changes.has(:clear) { @is_small_after(changes[result..]) }
  }

  claim @waiting_changes() == if changes.has(:clear) { 0 } else { old @waiting_changes() }

  first_clear = changes.find(:clear) else return 0
  proof state.skips_to_clear(
    @sent,
    @pending() + changes[..first_clear],
    changes[first_clear..],
    @record.state(),
  )
  is_behind = @waiting_changes() > 0
  @drop_waiting_changes()  // Even if none is waiting, this frees the last replay's memory.

  // The changes before the clear may rely on a dropped one, such as the open of their region, so
  // they go too. A driver that wasn't behind has missed nothing, and gets them as in any update.
  if is_behind { first_clear } else { 0 }
}

// A driver has no call for a clear. The closes come first, since a region may be outside the
// default layout.
fn clear_board<D: Driver>(edit current: D, handles: Handles<D.Handle>) fails Crash | Refusal {
  claim current.board_horn() == (old current).board_horn()
  claim if has_just(old current, handles, from: 0) {
    fails Crash
      or succeeds
        and driver.is_reset(current)
        and current.is_picture_held() == (old current).is_picture_held()
  }

  for slot, handle in handles.by_slot {
    invariant if has_just(old current, handles, from: 0) {
      has_just(current, handles, from: slot)
        and current.is_picture_held() == (old current).is_picture_held()
    }

    if handles.is_open[slot] { current.close(handle) }
  }

  current.set_layout(display.default_layout)
  current.set_brightness(display.default_brightness)
}
