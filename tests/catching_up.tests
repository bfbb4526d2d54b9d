// Makes updates during a replay, and watches the board catch up.

import scoreboard_shadow { Layout, Pace, Region, Shadow, Step }
import ../simulation { Fault, SimulatedDriver }
import ../support/fixtures { Grid, Simulated, the_200 }
import ./helpers { after_a_crash, numbers_on }

test "an update of 50 adds finishes a replay of 200 regions, and the alarm sounds" {
  short_lives = List.filled(3, Fault { after_calls: 2500, kind: :before_command })
  pace = each(8, Int.max_value())
  var (shadow, regions) = after_a_crash(the_200, :before_command, pace, short_lives)
  shadow.sound_horn(:alarm)
  expect shadow.queue_size() == if pace == 8 { 395 } else { 0 }

  _ = shadow.update(regions[..50].map(region => Step.add(region, 1)))
  expect shadow.phase == :healthy and shadow.crash_count == 1
  expect numbers_on(shadow.driver.board) == List.filled(50, 1) + List.filled(150, 0)
  expect shadow.driver.board.blasts == [:alarm]
}

test "an update shortens the queue by the pace for each step, and an empty one counts as one" {
  var (shadow, regions) = after_a_crash(the_200, :before_command, 2)
  expect not shadow.poll() and shadow.queue_size() == 400
  _ = shadow.update(regions[..50].map(region => Step.add(region, 1)))
  expect shadow.queue_size() == 300
  _ = shadow.update([])
  expect shadow.queue_size() == 298
  _ = shadow.update([:sound_horn(:goal)])
  expect shadow.queue_size() == 296
  _ = shadow.add(regions[0], 1)
  expect shadow.queue_size() == 295
  expect numbers_on(shadow.driver.board) == List.filled(200, 0) and shadow.driver.board.blasts == []
}

test "steady updates each shorten the queue by the pace for each step, until it's empty" {
  var (shadow, regions) = after_a_crash(the_200, :before_command, 2)
  expect not shadow.poll() and shadow.phase == :replaying

  blasts = each(0, 50)
  steps = List.filled(50, Step.add(regions[0], 1)) + List.filled(blasts, Step.sound_horn(:goal))
  var updates = 0
  while shadow.phase != :healthy {
    queued = shadow.queue_size()
    updates += 1
    expect shadow.update(steps).totals.last() == 50 * updates
    expect queued > 0 and shadow.queue_size() == max(queued - 2 * steps.size, 0)
  }

  expect numbers_on(shadow.driver.board) == [50 * updates] + List.filled(199, 0)
  expect shadow.driver.board.blasts.size == blasts * updates
}

test "an update that starts the replacement gains the pace for each step" {
  var (shadow, regions) = after_a_crash(the_200, :before_command, 2)
  var steps = regions[..50].map(region => Step.add(region, 1))
  has_goal = each(false, true)
  if has_goal { steps.push(:sound_horn(:goal)) }
  _ = shadow.update(steps)
  expect shadow.phase == :replaying and shadow.queue_size() == if has_goal { 300 } else { 302 }
}

test "an update asks a loading replacement once, and queues nothing until it's ready" {
  fault = Fault { ..the_200.next_call_fault(:before_command), loading_polls: 3 }
  var shadow = Shadow(SimulatedDriver([fault]), pace: 2)
  steps = the_200.fill(edit shadow)[..50].map(region => Step.add(region, 1))
  expect not shadow.poll()
  for total in 1..=3 {
    expect shadow.update(steps).totals == List.filled(50, total)
    expect shadow.phase == :starting and shadow.queue_size() == 0
  }

  expect shadow.update(steps).totals == List.filled(50, 4)
  expect shadow.queue_size() == 302
}

type OneToThirty = Int where 1 <= it <= 30
type SmallPace = Int where 2 <= it <= 9

// The driver dies as it's asked for the alarm, and then the application only adds. Returns whether
// the first replacement lived to sound the alarm.
fn sounds_the_alarm(
  grid: Grid,
  pace: Pace,
  lifetime: Size,
  add: fn(edit Simulated, Region),
) -> Bool {
  death = Fault { after_calls: lifetime, kind: :before_command }
  var shadow = Shadow(SimulatedDriver([grid.next_call_fault(:before_command), death]), pace)
  score = grid.fill(edit shadow)[0]
  shadow.sound_horn(:alarm)
  while shadow.phase != :healthy and shadow.crash_count == 1 { add(edit shadow, score) }
  shadow.driver.board.blasts == [:alarm]
}

test "a driver that lives long enough for steady single calls does so for steady updates" (
  regions: OneToThirty,
  steps: OneToThirty,
  pace: SmallPace,
) {
  grid = Grid { regions, width: 8 }
  var lifetime: Size = 2 * regions
  while not sounds_the_alarm(grid, pace, lifetime, (edit shadow, score) => {
    _ = shadow.add(score, 1)
  }) {
    lifetime += 1
  }

  // An update that comes between the replay's picture and the alarm needs a hold and a release.
  expect sounds_the_alarm(grid, pace, lifetime + 2, (edit shadow, score) => {
    _ = shadow.update(List.filled(steps, Step.add(score, 1)))
  })
}

type StepKind = set_brightness | set_layout | open | close | show | add | sound_horn
type StepKinds = List<StepKind> where it.size <= 20

test "an update gains at least as much on a replay as a single call for each step" (
  kinds: StepKinds,
  owed_blasts: OneToThirty,
  pace: SmallPace,
) {
  grid = Grid { regions: 20, width: 8 }
  var (together, regions) = after_a_crash(grid, :before_command, pace)
  for _ in 0..owed_blasts { together.sound_horn(:goal) }
  var apart = copy together, steps = List<Step>()
  for index, kind in kinds {
    (region, area) = (regions[index], grid.area(grid.regions + index))
    layout = Layout { rows: 64 - index, columns: 64 }
    match kind {
      :set_brightness => {
        steps.push(:set_brightness(index))
        apart.set_brightness(index)
      }
      :set_layout => {
        steps.push(:set_layout(layout))
        apart.set_layout(layout)
      }
      :open => {
        steps.push(:open(area, :blank))
        _ = apart.open(area)
      }
      :close => {
        steps.push(:close(region))
        apart.close(region)
      }
      :show => {
        steps.push(:show(region, :number(7)))
        apart.show(region, :number(7))
      }
      :add => {
        steps.push(:add(region, 1))
        _ = apart.add(region, 1)
      }
      :sound_horn => {
        steps.push(:sound_horn(:alarm))
        apart.sound_horn(:alarm)
      }
    }
  }

  _ = together.update(steps)
  expect together.queue_size() <= apart.queue_size()
  expect together.driver.board.blasts.size >= apart.driver.board.blasts.size
}
