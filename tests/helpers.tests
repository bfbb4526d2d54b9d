// What several files of tests need. Those that the benchmarks need too are in support/.

import scoreboard_shadow { Pace, Region, Shadow }
import ../board { Board }
import ../simulation { Fault, FaultKind, SimulatedDriver }
import ../support/fixtures { Grid, Simulated }

// Returns a filled board whose driver has just died during a poll, and its regions.
pub fn after_a_crash(
  grid: Grid,
  kind: FaultKind,
  pace: Pace,
  later_faults: List<Fault> = [],
) -> (Simulated, List<Region>) {
  var shadow = Shadow(SimulatedDriver([grid.next_call_fault(kind)] + later_faults), pace)
  regions = grid.fill(edit shadow)
  expect shadow.phase == :healthy and not shadow.poll()
  (shadow, regions)
}

// The numbers that the crowd sees, from the top left.
pub fn numbers_on(board: Board) -> List<Int> {
  board.lines().join(" ").words().map(word => word.to_int() else panic("that isn't a number"))
}
