// What several files of tests need. Those that the benchmarks need too are in support/.

import scoreboard_shadow { Area, Content, Label, Layout, Pace, Region, Shadow, Step }
import ../board { Board }
import ../driver { Driver }
import ../simulation { Fault, FaultKind, SimulatedDriver }
import ../support/fixtures { Grid, Simulated }

// A generated count of calls or polls.
pub type Few = Int where 0 <= it <= 12

pub fn at(row: Int, column: Int, width: Int) -> Area { Area { row, column, width } }

pub fn text(words: Str) -> Content { :text(Label(words)) }

pub fn open_with<D: Driver>(edit shadow: Shadow<D>, area: Area, content: Content) -> Region {
  region = shadow.open(area)
  shadow.show(region, content)
  region
}

pub const next_page: List<Step> = [
  :clear,
  :set_layout(Layout { rows: 1, columns: 8 }),
  :open(at(0, 0, 3), :number(0)),
]

// A healthy shadow isn't polled, so that a test sees the board just as the last call left it. Only
// a crash may leave one behind.
pub fn finish_recovery<D: Driver>(edit shadow: Shadow<D>) {
  if shadow.phase == :healthy { return }
  expect shadow.crash_count > 0
  while not shadow.poll() {}
}

// Makes generated faults, which strike close together.
pub fn faults_from(gaps: [(Few, FaultKind, Few)]) -> List<Fault> {
  gaps.map(((after_calls, kind, loading_polls)) => Fault { after_calls, kind, loading_polls })
}

// Returns a filled board whose driver has just died during a poll, and its regions.
pub fn after_a_crash(
  grid: Grid,
  kind: FaultKind,
  pace: Pace,
  later_faults: List<Fault> = [],
) -> (Simulated, List<Region>) {
  var shadow = Shadow(SimulatedDriver([grid.next_call_fault(kind)] + later_faults), pace)
  regions = grid.fill(edit shadow)
  expect shadow.phase == :healthy and not shadow.poll()
  (shadow, regions)
}

// The numbers that the crowd sees, from the top left.
pub fn numbers_on(board: Board) -> List<Int> {
  board.lines().join(" ").words().map(word => word.to_int() else panic("that isn't a number"))
}
