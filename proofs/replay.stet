// Lemmas about a replay's calls for the regions, each by induction on the slots.

part of replay

proof fn counts_region_calls(slots: [Slot], from: Int) {
  require 0 <= from <= slots.size <= Size.max_items()
  decreases slots.size - from
  claim region_calls(slots, from).size
    == slots[from..].count(slot => slot.is_open())
      + slots[from..].count(slot => slot.is_open() and slot.content is not :blank)

  if from < slots.size { counts_region_calls(slots, from + 1) }
}

// The board once the regions before some slot have been sent.
spec fn rebuilt_to(brightness: Brightness, layout: Layout, live: Regions, slot: Int) -> State {
  require 0 <= slot <= live.slots.size

  slots = live.view()[..slot] + state.vacant_slots(live.slots.size - slot)
  State { brightness, layout, slots }
}

proof fn rebuilds_regions(brightness: Brightness, layout: Layout, live: Regions, from: Int) {
  require 0 <= from <= live.slots.size, live.is_inside(layout)
  decreases live.slots.size - from
  claim leads_to(rebuilt_to(brightness, layout, live, from), region_calls(live.slots, from), State {
    brightness,
    layout,
    slots: live.view(),
  })

  if from < live.slots.size {
    rebuilds_regions(brightness, layout, live, from + 1)
    region = live.slots[from]
    before = rebuilt_to(brightness, layout, live, from)
    after = rebuilt_to(brightness, layout, live, from + 1)
    opened = before.after(:open(from, region.area()))

    // A vacant slot needs no call.
    prove if not region.is_open() { before == after }

    // An open one can be opened again, since it's inside the layout and overlaps no other.
    prove if region.is_open() { before.allows(:open(from, region.area())) }

    // That rebuilds a blank one, and any other is then shown its content.
    prove if region.is_open() and region.content is :blank { opened == after }
    prove if region.is_open() { opened.allows(:show(from, region.content)) }
    prove if region.is_open() { opened.after(:show(from, region.content)) == after }
  }
}
