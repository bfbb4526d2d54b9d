import ./simulation { Fault, FaultKind, SimulatedDriver }
import ./support/fixtures { Simulated, startup_calls }
import ./tests/helpers { finish_recovery }

// The startup, and the calls that new_match makes.
const setup_calls = startup_calls + 5

// Returns a board that shows "HOME   0", and the handles of the name and the score.
fn new_match(faults: List<Fault>, pace: Pace = 2) -> (Simulated, Region, Region) {
  var shadow = Shadow(SimulatedDriver(faults), pace)
  shadow.set_layout(Layout { rows: 1, columns: 8 })
  name = shadow.open(Area { row: 0, column: 0, width: 5 })
  score = shadow.open(Area { row: 0, column: 5, width: 3 })
  shadow.show_text(name, "HOME")
  shadow.show(score, :number(0))
  (shadow, name, score)
}

// A fault that strikes the first call after new_match.
fn first_fault(kind: FaultKind, loading_polls: Size = 0) -> Fault {
  Fault { after_calls: setup_calls, kind, loading_polls }
}

test "a healthy call is on the board when it returns" {
  var (shadow, _, score) = new_match([])
  expect shadow.add(score, 3) == 3
  shadow.set_brightness(40)
  expect shadow.driver.board.lines() == ["HOME   3"] and shadow.driver.board.brightness == 40
  expect shadow.content(score) == :number(3) and shadow.brightness() == 40
  expect shadow.layout() == Layout { rows: 1, columns: 8 }
}

test "an interrupted goal counts once, wherever the replacement dies" {
  second = Fault { after_calls: each(0..=7), kind: each(FaultKind.all) }
  var (shadow, _, score) = new_match([first_fault(each(FaultKind.all)), second])
  expect shadow.add(score, 1) == 1
  finish_recovery(edit shadow)
  expect shadow.crash_count == 2 and shadow.driver.board.lines() == ["HOME   1"]
  expect shadow.add(score, 1) == 2 and shadow.driver.board.lines() == ["HOME   2"]
}

test "the record answers and refuses while the driver is down" {
  var (shadow, name, score) = new_match([first_fault(:wild_writes, loading_polls: 100)])
  expect shadow.content(score) == :number(0)
  shadow.set_brightness(40)
  expect shadow.add(score, 7) == 7 and shadow.brightness() == 40
  expect shadow.open(Area { row: 0, column: 4, width: 1 }) fails :overlap
  expect shadow.set_layout(Layout { rows: 1, columns: 7 }) fails :outside_layout
  expect shadow.show_text(name, "VISITORS") fails :does_not_fit
  expect shadow.phase == :starting

  finish_recovery(edit shadow)
  expect shadow.driver.board.lines() == ["HOME   7"] and shadow.driver.board.brightness == 40
}

test "a slot that changes hands during a replay keeps its regions apart" {
  var (shadow, name, score) = new_match([first_fault(:before_command)])
  expect not shadow.poll() and not shadow.poll()
  shadow.close(score)
  clock = shadow.open(Area { row: 0, column: 6, width: 2 })
  expect clock.slot == score.slot and shadow.phase == :replaying
  shadow.show(clock, :number(45))
  expect shadow.add(score, 1) fails :unknown_region

  finish_recovery(edit shadow)
  shadow.show_text(name, "AWAY")
  expect shadow.driver.board.lines() == ["AWAY  45"]
}

test "the application can begin before the first driver has started" {
  var (shadow, _, _) = new_match([Fault { after_calls: 0, kind: :wild_writes, loading_polls: 9 }])
  expect shadow.phase == :starting
  finish_recovery(edit shadow)
  expect shadow.driver.board.lines() == ["HOME   0"]
}

test "superseded work isn't kept, however long the outage" {
  var (shadow, _, score) = new_match([first_fault(:before_reply, loading_polls: 100_000)])
  shadow.close(score)
  for n in 0..1000 {
    shadow.set_brightness(n % 100)
    region = shadow.open(Area { row: 0, column: 5, width: 3 })
    shadow.show(region, :number(n))
    shadow.close(region)
  }

  expect shadow.phase == :starting
  expect shadow.queue_size() == 0 and shadow.record.regions.slots.size == 2
}

test "recovery ends even if the application never pauses" {
  var (shadow, _, score) = new_match([first_fault(:before_command)])
  for _ in 0..10 { _ = shadow.add(score, 1) }
  expect shadow.crash_count == 1 and shadow.phase == :healthy
  expect shadow.driver.board.lines() == ["HOME  10"]
}

test "an interrupted blast sounds once, wherever the replacement dies" {
  second = Fault { after_calls: each(0..=10), kind: each(FaultKind.all) }
  var (shadow, _, _) = new_match([first_fault(each(FaultKind.all), loading_polls: 1), second])
  shadow.sound_horn(:goal)
  shadow.sound_horn(:goal)
  shadow.sound_horn(:period_end)
  finish_recovery(edit shadow)
  expect shadow.crash_count == 2
  expect shadow.driver.board.blasts == [:goal, :goal, :period_end]
}

test "a queued blast doesn't sound before its goal is on the board" {
  var (shadow, _, score) = new_match([first_fault(:before_command)])
  expect not shadow.poll() and not shadow.poll()
  _ = shadow.add(score, 1)
  shadow.sound_horn(:goal)
  while shadow.driver.board.blasts.is_empty() { _ = shadow.poll() }
  expect shadow.driver.board.lines() == ["HOME   1"]
}

test "no blast is lost on a board that an earlier shadow has used" {
  var (earlier, _, _) = new_match([])
  earlier.sound_horn(:alarm)
  faults = [Fault { after_calls: each(0..=startup_calls), kind: each(FaultKind.all) }]
  var shadow = Shadow(SimulatedDriver(faults.list(), earlier.driver.board))
  shadow.sound_horn(:goal)
  finish_recovery(edit shadow)
  expect shadow.poll() and shadow.driver.board.blasts == [:alarm, :goal]
}

test "the shadow keeps trying while every replacement dies on the last call of its replay" {
  // The layout, the brightness, three regions and the content of two, and then the release.
  queued_calls = 2 + 3 + 2
  replay_calls = queued_calls + 1
  var faults: List<Fault> = [first_fault(:before_command)]
  faults.grow_by(1000, Fault { after_calls: replay_calls, kind: :before_command })

  // This one lives just long enough for its start, its replay and a blast.
  faults.push(Fault { after_calls: 1 + replay_calls + 1, kind: :before_command })
  var (shadow, _, _) = new_match(faults)
  shadow.set_layout(Layout { rows: 1, columns: 9 })
  _ = shadow.open(Area { row: 0, column: 8, width: 1 })
  expect shadow.queue_size() == queued_calls - shadow.pace

  shadow.sound_horn(:goal)
  while shadow.crash_count <= 1000 {
    expect not shadow.poll()
    expect shadow.driver.board.blasts.is_empty()
  }

  finish_recovery(edit shadow)
  expect shadow.crash_count == 1001
  expect shadow.driver.board.lines() == ["HOME   0 "] and shadow.driver.board.blasts == [:goal]
}
