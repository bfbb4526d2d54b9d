// What the shadow needs from a scoreboard's driver.

pub module

import ./display { Area, Brightness, Content, Layout, OpenRegion, Refusal, Tone }

// The driver has stopped, and has lost its memory and its handles. The call may have reached the
// board in full, in part or not at all.
pub data Crash {}

Crash is Shown {
  fn text(self) -> Text { "the scoreboard's driver has crashed" }
}

// `ready` holds the last cue that the board's horn has sounded.
pub type Startup = loading | ready(Int)

pub spec data Settings { brightness: Brightness, layout: Layout }

// The last cue that a board has reached, and all that the crowd has heard, oldest first.
pub spec data Horn { cue: Int, heard: List<Tone> }

// A driver has to accept every change that the board's rules allow (see README.md). The shadow only
// makes a query to see that it's still there, and ignores the answer.
//
// The claims say what else the shadow's proofs rely on. They only bind a driver that sets
// is_described, and describes its board by the spec functions. Any other driver can leave those
// out.
pub trait Driver: Owned {
  // The driver's own name for an open region. A replacement is free to choose other names.
  type Handle: Plain

  const is_described: Bool = false

  spec board_horn(self) -> Horn { Horn { cue: 0, heard: [] } }

  // This is none unless the driver is running, and the board shows its regions and nothing else.
  spec board_settings(self) -> Settings? { none }
  spec board_region(self, _handle: Self.Handle) -> OpenRegion? { none }

  // While this is true, those two describe the draft, which the crowd can't see yet.
  spec is_picture_held(self) -> Bool { false }

  // Starts a new driver, or checks on one that's loading, without waiting for it. When it's ready,
  // the board has been reset, and has no open regions.
  start(edit self) -> Startup fails Crash
    claim @board_horn() == old @board_horn()
    claim if Self.is_described and succeeds and result is :ready(cue) {
      cue == @board_horn().cue and is_reset(self)
    }

  // To show the crowd only whole pictures, a driver gives all of the next three.
  //
  // This is `start`, but the picture that's up is held, and the board is reset behind it.
  start_behind_picture(edit self) -> Startup fails Crash {
    claim @board_horn() == old @board_horn()
    claim if Self.is_described and succeeds and result is :ready(cue) {
      cue == @board_horn().cue and is_reset(self)
    }

    @start()
  }

  // Keeps the picture that's up, even through a crash. Later calls change a draft behind it.
  hold_picture(edit self) fails Crash {
    claim @board_horn() == old @board_horn()
    claim if old @board_settings() is some(before) and succeeds {
      @board_settings() == before and keeps_regions(old self, self)
    }
  }

  // Shows the whole draft at once, and each later call as it comes.
  release_picture(edit self) fails Crash {
    claim @board_horn() == old @board_horn()
    claim if old @board_settings() is some(before) and succeeds {
      @board_settings() == before and keeps_regions(old self, self) and not @is_picture_held()
    }
  }

  set_brightness(edit self, level: Brightness) fails Crash
    claim @board_horn() == old @board_horn()
    claim if old @board_settings() is some(before) and succeeds {
      changes_settings(old self, self, Settings { ..before, brightness: level })
    }

  set_layout(edit self, layout: Layout) fails Crash | Refusal
    claim @board_horn() == old @board_horn()
    claim if old @board_settings() is some(before) and all_fit_in(old self, layout) {
      fails Crash or succeeds and changes_settings(old self, self, Settings { ..before, layout })
    }

  open(edit self, area: Area) -> Self.Handle fails Crash | Refusal
    claim @board_horn() == old @board_horn()
    claim if has_room_for(old self, area) {
      fails Crash
        or succeeds
          and (old self).board_region(result) is none
          and changes_region(old self, self, result, OpenRegion { area, content: :blank })
    }

  close(edit self, handle: Self.Handle) fails Crash | Refusal
    claim @board_horn() == old @board_horn()
    claim if running_region(old self, handle) is not none {
      fails Crash or succeeds and changes_region(old self, self, handle, none)
    }

  show(edit self, handle: Self.Handle, content: Content) fails Crash | Refusal
    claim @board_horn() == old @board_horn()
    claim if running_region(old self, handle) is some(open) and content.fits(open.area.width) {
      fails Crash
        or succeeds and changes_region(old self, self, handle, OpenRegion { ..open, content })
    }

  // Adds to the number that a region shows, and returns the total.
  add(edit self, handle: Self.Handle, points: Int) -> Int fails Crash | Refusal
    claim @board_horn() == old @board_horn()
    claim if running_region(old self, handle) is some(open) and open.plus(points) is some(added) {
      fails Crash
        or succeeds
          and added.content == :number(result)
          and changes_region(old self, self, handle, added)
    }

  // Sounds the horn, unless the board has already reached this cue.
  sound_horn(edit self, cue: Int, tone: Tone) fails Crash
    claim if Self.is_described {
      @board_horn() == (old @board_horn()).after(cue, tone)
        or fails and @board_horn() == old @board_horn()
    }
    claim if old @board_settings() is some(before) and succeeds {
      changes_settings(old self, self, before)
    }

  brightness(edit self) -> Brightness fails Crash
    claim @board_horn() == old @board_horn()
    claim if old @board_settings() is some(before) and succeeds {
      result == before.brightness and changes_settings(old self, self, before)
    }

  layout(edit self) -> Layout fails Crash
    claim @board_horn() == old @board_horn()
    claim if old @board_settings() is some(before) and succeeds {
      result == before.layout and changes_settings(old self, self, before)
    }

  content(edit self, handle: Self.Handle) -> Content fails Crash | Refusal
    claim @board_horn() == old @board_horn()
    claim if running_region(old self, handle) is some(open) {
      fails Crash
        or succeeds and result == open.content and changes_region(old self, self, handle, open)
    }
}

pub spec fn Horn.after(self, cue: Int, tone: Tone) -> Horn {
  if cue > @cue { Horn { cue, heard: @heard + [tone] } } else { self }
}

// Whether the horn has only gone on to sound more blasts, with one cue for each.
pub spec fn Horn.continues(self, before: Horn) -> Bool {
  before.heard.is_prefix_of(@heard) and @cue - before.cue == @heard.size - before.heard.size
}

pub spec fn is_reset<D: Driver>(driver: D) -> Bool {
  driver.board_settings()
      == Settings { brightness: display.default_brightness, layout: display.default_layout }
    and every handle: D.Handle { driver.board_region(handle) is none }
}

pub spec fn running_region<D: Driver>(driver: D, handle: D.Handle) -> OpenRegion? {
  if driver.board_settings() is none { none } else { driver.board_region(handle) }
}

pub spec fn all_fit_in<D: Driver>(driver: D, layout: Layout) -> Bool {
  every handle: D.Handle {
    if driver.board_region(handle) is some(open) { layout.contains(open.area) }
  }
}

pub spec fn has_room_for<D: Driver>(driver: D, area: Area) -> Bool {
  settings = driver.board_settings() else return false
  settings.layout.contains(area) and every handle: D.Handle {
    if driver.board_region(handle) is some(open) { not open.area.overlaps(area) }
  }
}

pub spec fn keeps_regions<D: Driver>(before: D, after: D) -> Bool {
  every handle: D.Handle { after.board_region(handle) == before.board_region(handle) }
}

// Whether a call left the board with these settings, and left all else alone.
pub spec fn changes_settings<D: Driver>(before: D, after: D, settings: Settings) -> Bool {
  after.board_settings() == settings
    and keeps_regions(before, after)
    and after.is_picture_held() == before.is_picture_held()
}

// Whether a call left one handle with this region, and left all else alone.
pub spec fn changes_region<D: Driver>(
  before: D,
  after: D,
  handle: D.Handle,
  region: OpenRegion?,
) -> Bool {
  after.board_settings() == before.board_settings()
    and after.is_picture_held() == before.is_picture_held()
    and after.board_region(handle) == region
    and every other: D.Handle {
      identical(other, handle) or after.board_region(other) == before.board_region(other)
    }
}
