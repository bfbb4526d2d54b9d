// The calls that bring a new driver up to the shadow's record.
//
// A replay copies the record's slots in one move, and works out each call when it's due. That's
// cheaper than queueing the calls, above all when the driver dies before it has been sent many.

import ./display { Area, Brightness, Content, Layout }
import ./regions { Regions, Slot }

// A call that the record has accepted. It names a region by its slot in the record, since the
// driver may not have opened it yet.
pub type Change =
  | set_brightness(Brightness)
  | set_layout(Layout)
  | open(Size, Area)
  | close(Size)
  | show(Size, Content)
  | add(Size, Int)

// The layout has to come before the regions, which may not fit the default one.
type Stage = layout | brightness | open | show

pub type Replay {
  layout: Layout = display.default_layout,
  brightness: Brightness = display.default_brightness,
  slots: List<Slot> = [],
  // The next call, and the slot at which to look for its region.
  stage: Stage = :layout,
  slot: Size = 0,
  pub readonly calls_left: Size = 0,
}

// Returns a replay that has no calls.
pub fn Replay.new() -> Replay { Replay {} }

pub fn Replay.begin(edit self, layout: Layout, brightness: Brightness, live: Regions) {
  (@layout, @brightness, @stage, @slot) = (layout, brightness, :layout, 0)
  @slots.clear()
  @slots.extend(live.slots)
  @calls_left =
    2 + live.count() + @slots.count(slot => slot.is_open() and slot.content is not :blank)
}

pub fn Replay.abandon(edit self) { @calls_left = 0 }

pub inline fn Replay.next(edit self) -> Change? {
  if @calls_left == 0 { return none }
  @calls_left -= 1

  if @stage is :open {
    while not @slots[@slot].is_open() { @slot += 1 }
    slot = @slot
    if @slots[slot].content is :blank { @slot += 1 } else { @stage = :show }
    :open(slot, @slots[slot].area())
  } else if @stage is :show {
    slot = @slot
    (@stage, @slot) = (:open, slot + 1)
    :show(slot, @slots[slot].content)
  } else if @stage is :layout {
    @stage = :brightness
    :set_layout(@layout)
  } else {
    @stage = :open
    :set_brightness(@brightness)
  }
}
