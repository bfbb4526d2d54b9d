// What the shadow needs from a scoreboard's driver.

pub module

import ./display { Area, Brightness, Content, Layout, Refusal, Tone }

// The driver has stopped, and has lost its memory and its handles. The call may have reached the
// board in full, in part or not at all.
pub data Crash {}

Crash is Shown {
  fn text(self) -> Text { "the scoreboard's driver has crashed" }
}

// `ready` holds the last cue that the board's horn has sounded.
pub type Startup = loading | ready(Int)

// A driver has to accept every call that the board's rules allow (see README.md).
pub trait Driver: Owned {
  // The driver's own name for an open region. A replacement is free to choose other names.
  type Handle: Plain

  // Starts a new driver, or checks on one that's loading, without waiting for it. When it's ready,
  // the board has been reset, and has no open regions.
  start(edit self) -> Startup fails Crash

  set_brightness(edit self, level: Brightness) fails Crash
  set_layout(edit self, layout: Layout) fails Crash | Refusal
  open(edit self, area: Area) -> Self.Handle fails Crash | Refusal
  close(edit self, handle: Self.Handle) fails Crash | Refusal
  show(edit self, handle: Self.Handle, content: Content) fails Crash | Refusal

  // Adds to the number that a region shows, and returns the total.
  add(edit self, handle: Self.Handle, points: Int) -> Int fails Crash | Refusal

  // Sounds the horn, unless the board has already reached this cue.
  sound_horn(edit self, cue: Int, tone: Tone) fails Crash

  brightness(edit self) -> Brightness fails Crash
  layout(edit self) -> Layout fails Crash
  content(edit self, handle: Self.Handle) -> Content fails Crash | Refusal
}
