// How a board is set, and what each change does to that, in the plainest terms. Only proofs use it.

import ./display { Area, Brightness, Content, Layout, OpenRegion }
import ./replay { Change }

// The regions are listed by their slots in the shadow's record.
pub spec data State { brightness: Brightness, layout: Layout, slots: List<OpenRegion?> }

// How a new driver finds the board.
pub spec fn after_reset(slot_count: Int) -> State {
  State {
    brightness: display.default_brightness,
    layout: display.default_layout,
    slots: vacant_slots(slot_count),
  }
}

pub spec fn vacant_slots(count: Int) -> List<OpenRegion?> {
  claim result.size == max(count, 0) and every slot in result { slot is none }

  if count <= 0 { [] } else { vacant_slots(count - 1) + [none] }
}

pub spec fn State.at(self, slot: Int) -> OpenRegion? {
  if 0 <= slot < @slots.size { @slots[slot] } else { none }
}

// Whether the board's rules allow a change, so that a driver has to accept it.
pub spec fn State.allows(self, change: Change) -> Bool {
  match change {
    :set_brightness(_) | :clear => true
    :set_layout(layout) => every slot in @slots {
      if slot is some(open) { layout.contains(open.area) }
    }
    :open(slot, area) => slot <= @slots.size
      and @at(slot) is none
      and @layout.contains(area)
      and every other in @slots {
        if other is some(open) { not open.area.overlaps(area) }
      }
    :close(slot) => @at(slot) is not none
    :show(slot, content) => @at(slot) is some(open) and content.fits(open.area.width)
    :add(slot, points) => @at(slot) is some(open) and open.plus(points) is not none
  }
}

pub spec fn State.after(self, change: Change) -> State {
  match change {
    :set_brightness(brightness) => State { ..self, brightness }
    :set_layout(layout) => State { ..self, layout }
    :open(slot, area) => @with_slot(slot, OpenRegion { area, content: :blank })
    :close(slot) => @with_slot(slot, none)
    :show(slot, content) => {
      open = @at(slot) else return self
      @with_slot(slot, OpenRegion { ..open, content })
    }
    :add(slot, points) => {
      open = @at(slot) else return self
      @with_slot(slot, open.plus(points))
    }
    :clear => after_reset(0)
  }
}

spec fn State.with_slot(self, slot: Size, region: OpenRegion?) -> State {
  State { ..self, slots: placed(@slots, slot, region) }
}

// Replaces what a slot holds, or adds a slot at the end.
pub spec fn placed(slots: [OpenRegion?], slot: Size, region: OpenRegion?) -> List<OpenRegion?> {
  if slot < slots.size { slots.with_item_at(slot, region) } else { slots + [region] }
}

// Whether each change is allowed in its turn, and together they reach the goal.
pub spec fn leads_to(start: State, changes: [Change], goal: State) -> Bool {
  decreases changes.size

  first = changes.first() else return start == goal
  start.allows(first) and leads_to(start.after(first), changes[1..], goal)
}

pub proof fn leads_further(start: State, changes: [Change], goal: State, next: Change) {
  claim if leads_to(start, changes, goal) and goal.allows(next) {
    leads_to(start, changes + [next], goal.after(next))
  }

  // It's the case of one more change.
  leads_on(start, changes, goal, [next], goal.after(next))
}

pub proof fn leads_on(start: State, changes: [Change], middle: State, more: [Change], goal: State) {
  decreases changes.size
  claim if leads_to(start, changes, middle) and leads_to(middle, more, goal) {
    leads_to(start, changes + more, goal)
  }

  if changes.first() is some(first) {
    leads_on(start.after(first), changes[1..], middle, more, goal)
  }
}

// The changes before a clear make no difference to where it leads.
pub proof fn skips_to_clear(start: State, skipped: [Change], rest: [Change], goal: State) {
  require rest.size > 0 and rest[0] is :clear
  decreases skipped.size
  claim if leads_to(start, skipped + rest, goal) { leads_to(start, rest, goal) }

  if skipped.first() is some(first) { skips_to_clear(start.after(first), skipped[1..], rest, goal) }
}
