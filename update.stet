// Changes several things as one.
//
// An update's steps are tried on a copy of the record, so a refusal has nothing to undo. If they
// all pass, the copy becomes the record, and from then on a crash is like any other. Only then is
// the driver sent their changes, behind a held picture. They go through the queue even if it's
// healthy, so that there's one path for both phases.

part of scoreboard_shadow

// Each step does what the call of that name does. An open also shows the region's first content.
pub type Step =
  | set_brightness(Brightness)
  | set_layout(Layout)
  | open(Area, Content)
  | close(Region)
  | show(Region, Content)
  | add(Region, Int)
  | sound_horn(Tone)
  | clear

// A handle for each open step, and a total for each add step, in order.
pub data Updated { handles: List<Region> = [], totals: List<Int> = [] }

// The first step of an update that was refused. Its index counts from 0.
pub data RefusedStep { index: Size, reason: Refusal }

RefusedStep is Shown {
  fn text(self) -> Text { "the step at index {@index} was refused: {@reason}" }
}

// Takes all the steps in order, or none of them. The crowd sees them all at once, and then hears
// their blasts.
pub fn Shadow.update(edit self, steps: [Step]) -> Updated fails RefusedStep {
  spec expected = effect_of(old @record, steps)

  claim if expected fails refused { fails refused }
  claim if expected returns effect { succeeds and effect.is_that_of(@record, result) }
  claim @record.keeps_others(old @record, steps)
  claim every index, step in steps {
    if step.is_foreign_to(old @board_number()) { fails refused and refused.is_for_handle_at(index) }
  }

  claim if (old self).is_sound() and succeeds {
    @all_blasts() == old @all_blasts() + tones_of(steps)
  }

  // Each step gains a whole pace on a replay, so updates catch up no later than single calls.
  claim if succeeds { @gains_on(old self, old @pace * max(steps.size, 1)) }

  // A clear doesn't wait for a replay, at any pace.
  claim if succeeds and steps.has(:clear) { @shows_the_record_unless_down(old self) }

  Plan { record, changes, blasts, answer } = Plan(@record, steps)
  if @phase is :healthy { @switch_to_queue() }
  proof state.leads_on(@sent, @pending(), @record.state(), changes, record.state())
  @record = record
  for tone in blasts { @blasts.push_back(tone) }
  {
    // A replay that hasn't begun will find the changes in the record.
    if @phase is :starting { @start_driver() } else { @feed_behind_picture(changes) }
    if @phase is :replaying {
      @drain_queue(calls_for_update(@pace, steps.size, blasts.size))
    }
  } catch Crash {} {
    @lose_driver()
  }

  answer
}

// How many queued calls the driver is given during an update. Its own blasts don't count against
// the pace. That may be the largest Int, which is already enough to empty any queue.
fn calls_for_update(pace: Pace, steps: Size, blasts: Size) -> Pace {
  pace.saturating_mul(max(steps, 1)).saturating_add(blasts)
}

// Treats a healthy driver as one at the end of its replay. Unless it crashes, `drain_queue` makes
// it healthy again before the update returns, so the application never sees this phase.
fn Shadow.switch_to_queue(edit self) {
  proved require @phase is :healthy

  swap(edit @handles, edit @replay_handles)
  @sent = proof_only(@record.state())
  @phase = :replaying
}

// Holds the picture, and feeds an update's changes through the queue. If the driver is behind, the
// last of them stay there, and reach it after the rest of its replay.
fn Shadow.feed_behind_picture(edit self, changes: [Change]) fails Crash {
  require @phase is :replaying
  claim if (old self).is_sound_but_for(changes) {
    @keeps_blasts_of(old self) and (fails or @is_sound())
  }

  claim if succeeds and lasting_ones_stay_below(changes, @slot_count()) {
    if (old self).is_small() or changes.has(:clear) { @is_small() }
  }

  claim if succeeds {
    @waiting_changes() == if changes.has(:clear) { 0 } else { old @waiting_changes() }
  }

  claim if succeeds { @blasts.size == old @blasts.size }

  skipped = @make_way_for_clear(changes)
  needed = changes[skipped..]
  spec start = self
  for done, change in needed {
    invariant if (old self).is_sound_but_for(changes) {
      @is_sound_but_for(needed[done..]) and @keeps_blasts_of(old self)
    }

    invariant if start.is_small_after(needed) { @is_small_after(needed[done..]) }
    invariant @queue_size() == start.queue_size()

    if not @is_holding {
      @driver.hold_picture()
      @is_holding = true
    }

    @queue_and_deliver_oldest(change)
  }
}

// One change leaves the queue for each that joins it, so it never needs room for a whole update.
inline fn Shadow.queue_and_deliver_oldest(edit self, change: Change) fails Crash {
  // The crowd never sees part of an update.
  proved require @phase is :replaying and @is_holding

  @queue.push_back(change)
  @deliver_oldest()
}

// What some steps make of a record, what the driver has to be sent, and what the application is
// told.
type Plan {
  record: Record,
  changes: List<Change> = [],
  blasts: List<Tone> = [],
  answer: Updated = Updated {},
}

fn Plan.new(record: Record, steps: [Step]) -> Plan fails RefusedStep {
  claim if effect_of(record, steps) fails refused { fails refused }
  claim if effect_of(record, steps) returns effect {
    succeeds and effect.is_that_of(result.record, result.answer)
  }

  claim if succeeds {
    result.record.follows(record, result.changes) and result.blasts == tones_of(steps)
  }

  claim if succeeds { result.record.keeps_others(record, steps) }
  claim if succeeds { result.changes.has(:clear) == steps.has(:clear) }
  claim every index, step in steps {
    if step.is_foreign_to(record.regions.board_number) {
      fails refused and refused.is_for_handle_at(index)
    }
  }

  var plan = Plan { record }
  for index, step in steps {
    invariant effect_of(record, steps[..index]) returns effect
      and effect.is_that_of(plan.record, plan.answer)

    // The changes so far would take a driver from the old record to the plan's.
    invariant plan.record.follows(record, plan.changes) and plan.blasts == tones_of(steps[..index])

    invariant every done in 0..index { not steps[done].is_foreign_to(record.regions.board_number) }

    proof first_refusal_stands(record, steps, index + 1)
    spec before = plan
    plan.add_step(step) catch reason { fail RefusedStep { index, reason } }
    proof state.leads_on(
      record.state(),
      before.changes,
      before.record.state(),
      plan.changes[before.changes.size..],
      plan.record.state(),
    )
  }

  plan
}

fn Plan.add_step(edit self, step: Step) fails Refusal {
  spec expected = Effect.of(old @record, old @answer).after(step)

  claim if expected fails refusal { fails refusal }
  claim if expected returns effect { succeeds and effect.is_that_of(@record, @answer) }
  claim if succeeds {
    @blasts == old @blasts + step.tones() and @record.keeps_others(old @record, [step])
  }

  claim if succeeds {
    (old @changes).is_prefix_of(@changes)
      and @record.follows(old @record, @changes[old @changes.size..])
  }

  claim if succeeds {
    @changes.has(:clear) == ((old @changes).has(:clear) or step is :clear)
  }

  match step {
    :set_brightness(level) => {
      @record.brightness = level
      @changes.push(:set_brightness(level))
    }
    :set_layout(layout) => {
      @record.regions.check_layout(@record.layout, layout)
      @record.layout = layout
      @changes.push(:set_layout(layout))
    }
    :open(area, content) => {
      region = @record.regions.open(area, @record.layout)
      @changes.push(:open(region.slot, area))
      @record.regions.show(region, content)
      @changes.push(:show(region.slot, content))
      @answer.handles.push(region)
    }
    :close(region) => {
      @record.regions.close(region)
      @changes.push(:close(region.slot))
    }
    :show(region, content) => {
      @record.regions.show(region, content)
      @changes.push(:show(region.slot, content))
    }
    :add(region, points) => {
      @answer.totals.push(@record.regions.add(region, points))
      @changes.push(:add(region.slot, points))
    }
    :sound_horn(tone) => @blasts.push(tone)
    :clear => {
      @record.clear()
      @changes.push(:clear)
    }
  }
}
