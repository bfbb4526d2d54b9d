// A stadium with a board at each end, each behind its own Shadow.

import scoreboard_shadow { Area, Region, Shadow }
import sim
import tasks
import ../simulation { Fault, FaultKind, SimulatedDriver }

type Simulated = Shadow<SimulatedDriver>

// The start, and the replay of the layout and the brightness.
const startup_calls = 3

fn in_row(row: Int) -> Area { Area { row, column: 0, width: 3 } }

fn open_four(edit shadow: Simulated) -> List<Region> {
  var handles = List.filled_by(3, row => shadow.open(in_row(row)))
  shadow.close(handles[1])
  handles.push(shadow.open(in_row(3)))
  handles
}

test "shadows with the same number give equal handles, whatever their faults" {
  second_open = Fault { after_calls: startup_calls + 1, kind: each(FaultKind.all) }
  var faulty = Shadow(SimulatedDriver([second_open]), board_number: 255)
  var faultless = Shadow(SimulatedDriver(), board_number: 255)
  expect open_four(edit faulty) == open_four(edit faultless)
  expect faulty.crash_count == 1
}

test "a board number that's out of range causes a panic" {
  number = each(-1, 256)
  sim.allow_panics(1)
  expect tasks.isolated(() => {
    _ = Shadow(SimulatedDriver(), board_number: number)
  }) fails tasks.StopReport { .. }
}
