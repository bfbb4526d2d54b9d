// A stadium with a board at each end, each behind its own Shadow.

import scoreboard_shadow { Area, Phase, Region, Shadow }
import sim
import tasks
import ../simulation { Fault, FaultKind, SimulatedDriver }
import ../support/fixtures { Simulated, startup_calls }

fn in_row(row: Int) -> Area { Area { row, column: 0, width: 3 } }

// Returns a board that shows the home team's 2, and that score's handle.
fn new_north() -> (Simulated, Region) {
  var north = Shadow(SimulatedDriver(), board_number: 1)
  home = north.open(in_row(0))
  north.show(home, :number(2))
  (north, home)
}

// Returns a board that shows the away team's 7, and that score's handle.
fn new_south(faults: List<Fault> = []) -> (Simulated, Region) {
  var south = Shadow(SimulatedDriver(faults), pace: 2, board_number: 2)
  away = south.open(in_row(1))
  south.show(away, :number(7))
  (south, away)
}

fn seen(shadow: Simulated, row: Int) -> Text { shadow.driver.board.lines()[row].trim() }

test "another board's handle doesn't score" {
  var (north, north_home) = new_north()
  var (south, south_away) = new_south()
  expect south.add(north_home, 1) fails :unknown_region
  expect north.add(south_away, 1) fails :unknown_region
  expect seen(north, 0) == "2" and seen(south, 1) == "7"
  expect north_home != south_away
  expect south.add(south_away, 1) == 8
}

test "another board's handle doesn't read, change or close a region" {
  (_, north_home) = new_north()
  var (south, south_away) = new_south()
  expect south.content(north_home) fails :unknown_region
  expect south.show(north_home, :blank) fails :unknown_region
  expect south.show_text(north_home, "X") fails :unknown_region
  expect south.close(north_home) fails :unknown_region
  expect south.show_text(north_home, "é") fails :unprintable
  expect south.region_count() == 1 and south.content(south_away) == :number(7)
  expect seen(south, 1) == "7"
}

test "another board's handle is refused during a recovery, and doesn't advance it" {
  (_, north_home) = new_north()
  var (south, south_away) =
    new_south([Fault { after_calls: startup_calls + 2, kind: :wild_writes }])
  for phase in [Phase.starting, Phase.replaying] {
    expect not south.poll() and south.phase == phase
    queued = south.queue_size()
    expect south.add(north_home, 1) fails :unknown_region
    expect (south.phase, south.crash_count, south.queue_size()) == (phase, 1, queued)
  }

  while not south.poll() {}
  expect south.add(north_home, 1) fails :unknown_region
  expect south.add(south_away, 1) == 8
}

test "handles stay apart however many regions a board has opened" {
  var (north, north_home) = new_north()
  var (south, south_away) = new_south()
  north.close(north_home)
  for _ in 0..100_000 {
    region = north.open(in_row(0))
    expect south.content(region) fails :unknown_region
    expect north.content(south_away) fails :unknown_region
    north.close(region)
  }
}

test "a shadow that's given no number has the number 0" {
  var unnumbered = Shadow(SimulatedDriver())
  var lowest = Shadow(SimulatedDriver(), board_number: 0)
  var highest = Shadow(SimulatedDriver(), board_number: 255)
  area = in_row(0)
  (first, second, third) = (unnumbered.open(area), lowest.open(area), highest.open(area))
  expect first == second
  expect highest.content(each(first, second)) fails :unknown_region
  expect unnumbered.content(third) fails :unknown_region
  expect lowest.content(third) fails :unknown_region
}

fn open_four(edit shadow: Simulated) -> List<Region> {
  var handles = List.filled_by(3, row => shadow.open(in_row(row)))
  shadow.close(handles[1])
  handles.push(shadow.open(in_row(3)))
  handles
}

test "shadows with the same number give equal handles, whatever their faults" {
  second_open = Fault { after_calls: startup_calls + 1, kind: each(FaultKind.all) }
  var faulty = Shadow(SimulatedDriver([second_open]), board_number: 255)
  var faultless = Shadow(SimulatedDriver(), board_number: 255)
  expect open_four(edit faulty) == open_four(edit faultless)
  expect faulty.crash_count == 1
}

test "a board number that's out of range causes a panic" {
  number = each(-1, 256)
  sim.allow_panics(1)
  expect tasks.isolated(() => {
    _ = Shadow(SimulatedDriver(), board_number: number)
  }) fails tasks.StopReport { .. }
}
