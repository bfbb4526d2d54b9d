// The calls that bring a new driver up to the shadow's record.
//
// A replay copies the record's slots in one move, and works out each call when it's due. That's
// cheaper than queueing the calls, above all when the driver dies before it has been sent many.

part proofs/replay

import ./display { Area, Brightness, Content, Layout }
import ./regions { Regions, Slot }
import ./state { State, leads_to }

// A call that the record has accepted. It names a region by its slot in the record, since the
// driver may not have opened it yet.
pub type Change =
  | set_brightness(Brightness)
  | set_layout(Layout)
  | open(Size, Area)
  | close(Size)
  | show(Size, Content)
  | add(Size, Int)
  | clear  // This takes several of the driver's calls, and never waits behind another change.

// Whether a change opens no slot at or above a limit.
pub spec fn Change.stays_below(self, limit: Int) -> Bool {
  if self is :open(slot, _) { slot < limit } else { true }
}

// The layout has to come before the regions, which may not fit the default one.
type Stage = layout | brightness | open | show

pub type Replay {
  layout: Layout = display.default_layout,
  brightness: Brightness = display.default_brightness,
  pub readonly slots: List<Slot> = [],
  // The next call, and the slot at which to look for its region.
  stage: Stage = :layout,
  slot: Size = 0,
  pub readonly calls_left: Size = 0,
}
  claim @stage is not :show or @slot < @slots.size
  // The replay ends with its last call, and not before.
  claim @calls_left == @remaining().size

// Returns a replay that has no calls.
pub fn Replay.new() -> Replay { Replay {} }

pub fn Replay.begin(edit self, layout: Layout, brightness: Brightness, live: Regions) {
  // On a board that has been reset, no call is refused, and together they rebuild the record.
  claim if live.is_inside(layout) {
    leads_to(state.after_reset(live.slots.size), @remaining(), State {
      brightness,
      layout,
      slots: live.view(),
    })
  }

  claim @slots == live.slots and 2 <= @calls_left <= 2 + 2 * live.count()

  proof counts_region_calls(live.slots, 0)
  proof if live.is_inside(layout) { rebuilds_regions(brightness, layout, live, 0) }
  (@layout, @brightness, @stage, @slot) = (layout, brightness, :layout, 0)
  @slots.clear()
  @slots.extend(live.slots)
  @calls_left =
    2 + live.count() + @slots.count(slot => slot.is_open() and slot.content is not :blank)
}

pub inline fn Replay.next(edit self) -> Change? {
  claim if result is some(change) {
    old @remaining() == [change] + @remaining()
  } else {
    old @calls_left == 0 and @calls_left == 0
  }

  claim @slots == old @slots
  claim if result is some(change) { change.stays_below(@slots.size) }

  if @calls_left == 0 { return none }
  @calls_left -= 1

  if @stage is :open {
    while not @slots[@slot].is_open() {
      invariant region_calls(@slots, @slot) == old @remaining()

      @slot += 1
    }

    slot = @slot
    if @slots[slot].content is :blank { @slot += 1 } else { @stage = :show }
    :open(slot, @slots[slot].area())
  } else if @stage is :show {
    slot = @slot
    (@stage, @slot) = (:open, slot + 1)
    :show(slot, @slots[slot].content)
  } else if @stage is :layout {
    @stage = :brightness
    :set_layout(@layout)
  } else {
    @stage = :open
    :set_brightness(@brightness)
  }
}

// The calls that `next` has yet to return.
pub spec fn Replay.remaining(self) -> [Change] {
  if @calls_left == 0 { return [] }
  match @stage {
    :layout => [:set_layout(@layout), :set_brightness(@brightness)] + region_calls(@slots, @slot)
    :brightness => [:set_brightness(@brightness)] + region_calls(@slots, @slot)
    :open => region_calls(@slots, @slot)
    :show => [:show(@slot, @slots[@slot].content)] + region_calls(@slots, @slot + 1)
  }
}

// The calls for the regions from one slot on.
spec fn region_calls(slots: [Slot], slot: Int) -> [Change] {
  require slots.size <= Size.max_items()
  decreases slots.size - slot

  if not 0 <= slot < slots.size { return [] }
  (region, rest) = (slots[slot], region_calls(slots, slot + 1))
  if not region.is_open() { return rest }
  if region.content is :blank { return [:open(slot, region.area())] + rest }
  [:open(slot, region.area()), :show(slot, region.content)] + rest
}
