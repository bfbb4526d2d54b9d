// Boards of 64 by 64 that are filled from the top left with regions that show 0.

import scoreboard_shadow { Area, Layout, Pace, Region, Shadow }
import ../board { Board }
import ../driver { Driver }
import ../simulation { Fault, FaultKind, SimulatedDriver }

pub type Simulated = Shadow<SimulatedDriver>

pub data Grid { regions: Size, width: Int }

pub const the_200 = Grid { regions: 200, width: 8 }
pub const full_board = Grid { regions: 4096, width: 1 }

pub fn Grid.area(self, index: Int) -> Area {
  per_row = 64 / @width
  Area { row: index / per_row, column: index % per_row * @width, width: @width }
}

pub fn Grid.fill<D: Driver>(self, edit shadow: Shadow<D>) -> List<Region> {
  shadow.set_layout(Layout { rows: 64, columns: 64 })
  regions = List.filled_by(@regions, index => shadow.open(@area(index)))
  for region in regions { shadow.show(region, :number(0)) }
  regions
}

// A fault that strikes the first call after a new Shadow has been filled. The startup takes one
// call less with a driver that can't hold a picture.
pub fn Grid.next_call_fault(self, kind: FaultKind, startup_calls: Size = 4) -> Fault {
  Fault { after_calls: startup_calls + 1 + 2 * @regions, kind }
}

// Returns a filled board whose driver has just died during a poll, and its regions.
pub fn Grid.crashed(
  self,
  kind: FaultKind,
  pace: Pace,
  later_faults: List<Fault> = [],
) -> (Simulated, List<Region>) {
  var shadow = Shadow(SimulatedDriver([@next_call_fault(kind)] + later_faults), pace)
  regions = @fill(edit shadow)
  expect shadow.phase == :healthy and not shadow.poll()
  (shadow, regions)
}

// The numbers that the crowd sees, from the top left.
pub fn numbers_on(board: Board) -> List<Int> {
  board.lines().join(" ").words().map(word => word.to_int() else panic("that isn't a number"))
}
