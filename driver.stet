// What the shadow needs from a scoreboard's driver.

pub module

import ./display { Area, Brightness, Content, Layout, Refusal, Tone }

// The driver has stopped, and has lost its memory and its handles. The call may have reached the
// board in full, in part or not at all.
pub data Crash {}

Crash is Shown {
  fn text(self) -> Text { "the scoreboard's driver has crashed" }
}

// `ready` holds the last cue that the board's horn has sounded.
pub type Startup = loading | ready(Int)

// The last cue that a board has reached, and all that the crowd has heard, oldest first.
pub spec data Horn { cue: Int, heard: List<Tone> }

// A driver has to accept every call that the board's rules allow (see README.md).
//
// The claims say what else the shadow's proofs rely on. They only bind a driver that sets
// is_described, and describes its board by the spec functions. Any other driver can leave those
// out.
pub trait Driver: Owned {
  // The driver's own name for an open region. A replacement is free to choose other names.
  type Handle: Plain

  const is_described: Bool = false
  spec board_horn(self) -> Horn { Horn { cue: 0, heard: [] } }

  // Starts a new driver, or checks on one that's loading, without waiting for it. When it's ready,
  // the board has been reset, and has no open regions.
  start(edit self) -> Startup fails Crash
    claim @board_horn() == old @board_horn()
    claim if Self.is_described and succeeds and result is :ready(cue) { cue == @board_horn().cue }

  set_brightness(edit self, level: Brightness) fails Crash
    claim @board_horn() == old @board_horn()

  set_layout(edit self, layout: Layout) fails Crash | Refusal
    claim @board_horn() == old @board_horn()

  open(edit self, area: Area) -> Self.Handle fails Crash | Refusal
    claim @board_horn() == old @board_horn()

  close(edit self, handle: Self.Handle) fails Crash | Refusal
    claim @board_horn() == old @board_horn()

  show(edit self, handle: Self.Handle, content: Content) fails Crash | Refusal
    claim @board_horn() == old @board_horn()

  // Adds to the number that a region shows, and returns the total.
  add(edit self, handle: Self.Handle, points: Int) -> Int fails Crash | Refusal
    claim @board_horn() == old @board_horn()

  // Sounds the horn, unless the board has already reached this cue.
  sound_horn(edit self, cue: Int, tone: Tone) fails Crash
    claim if Self.is_described {
      @board_horn() == (old @board_horn()).after(cue, tone)
        or fails and @board_horn() == old @board_horn()
    }

  brightness(edit self) -> Brightness fails Crash
    claim @board_horn() == old @board_horn()

  layout(edit self) -> Layout fails Crash
    claim @board_horn() == old @board_horn()

  content(edit self, handle: Self.Handle) -> Content fails Crash | Refusal
    claim @board_horn() == old @board_horn()
}

pub spec fn Horn.after(self, cue: Int, tone: Tone) -> Horn {
  if cue > @cue { Horn { cue, heard: @heard + [tone] } } else { self }
}
