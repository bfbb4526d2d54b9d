// What an update should do, and what its plan keeps true from step to step. Only proofs use this.

part of scoreboard_shadow

// The record after some steps, and their answers.
internal data Effect { brightness: Brightness, layout: Layout, regions: Regions, answer: Updated }

internal spec fn Effect.of(record: Record, answer: Updated) -> Effect {
  Effect { brightness: record.brightness, layout: record.layout, regions: record.regions, answer }
}

internal spec fn Effect.is_that_of(self, record: Record, answer: Updated) -> Bool {
  identical(self, Effect.of(record, answer))
}

// This isn't a spec function, since a recursive one couldn't assume that these edits return.
internal fn Effect.after(self, step: Step) -> Effect fails Refusal {
  var next = copy self
  match step {
    :set_brightness(level) => next.brightness = level
    :set_layout(layout) => {
      next.regions.check_layout(@layout, layout)
      next.layout = layout
    }
    :open(area, content) => {
      handle = next.regions.open(area, @layout)
      next.regions.show(handle, content)
      next.answer.handles.push(handle)
    }
    :close(region) => next.regions.close(region)
    :show(region, content) => next.regions.show(region, content)
    :add(region, points) => next.answer.totals.push(next.regions.add(region, points))
    :sound_horn(_) => {}
    :clear => {
      next.regions.clear()
      (next.layout, next.brightness) = (Layout { rows: 8, columns: 32 }, 100)
    }
  }

  next
}

internal spec fn effect_of(record: Record, steps: [Step]) -> Effect fails RefusedStep {
  require steps.size <= Size.max_items()
  decreases steps.size

  last = steps.last() else return Effect.of(record, Updated {})
  index = steps.size - 1
  before = effect_of(record, steps[..index])
  before.after(last) catch reason { fail RefusedStep { index, reason } }
}

// Once a step has been refused, those after it make no difference.
internal proof fn first_refusal_stands(record: Record, steps: [Step], count: Int) {
  require 0 <= count <= steps.size <= Size.max_items()
  decreases steps.size
  claim if effect_of(record, steps[..count]) fails refused {
    effect_of(record, steps) fails refused
  }

  if count < steps.size { first_refusal_stands(record, steps[..steps.size - 1], count) }
}

spec fn Step.tones(self) -> [Tone] {
  if self is :sound_horn(tone) { [tone] } else { [] }
}

internal spec fn tones_of(steps: [Step]) -> [Tone] { steps.flat_map(step => step.tones()) }

internal spec fn Step.names(self, region: Region) -> Bool {
  self is :close(named) | :show(named, _) | :add(named, _) and named == region
}

internal spec fn Step.edits(self, region: Region) -> Bool { self is :clear or @names(region) }

// Whether a step has the handle of a board with another number.
spec fn Step.is_foreign_to(self, board_number: Int) -> Bool {
  self is :close(named) | :show(named, _) | :add(named, _) and named.board_number() != board_number
}

// Whether an update was refused for a step's handle, unless it was refused at an earlier step.
internal spec fn RefusedStep.is_for_handle_at(self, index: Int) -> Bool {
  @index < index or @index == index and @reason is :unknown_region
}

// Whether each region that no step edits is as it was, and each closed handle still finds nothing.
spec fn Record.keeps_others(self, before: Record, steps: [Step]) -> Bool {
  (every region: Region {
    if before.regions.lookup(region) is some(open) and not steps.any(step => step.edits(region)) {
      @regions.lookup(region) == open
    }
  })
    and every region: Region {
      if before.regions.has_expired(region) { @regions.has_expired(region) }
    }
}

// Whether the changes that no clear follows open no slot at or above a limit.
spec fn lasting_ones_stay_below(changes: [Change], limit: Int) -> Bool {
  every at in 0..changes.size {
    changes[at].stays_below(limit) or any later in at..changes.size { changes[later] is :clear }
  }
}

// Whether a driver that has an earlier record would accept some changes, and then have this one.
// The board number is the same, and apart from a clear, no slot has gone.
spec fn Record.follows(self, before: Record, changes: [Change]) -> Bool {
  leads_to(before.state(), changes, @state())
    and @regions.board_number == before.regions.board_number
    and (changes.has(:clear) or @regions.slots.size >= before.regions.slots.size)
    and lasting_ones_stay_below(changes, @regions.slots.size)
}
