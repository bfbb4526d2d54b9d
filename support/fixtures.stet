// The boards and the counts of calls that the tests and the benchmarks share.

import scoreboard_shadow { Area, Layout, Region, Shadow, Step }
import ../driver { Driver }
import ../simulation { Fault, FaultKind, SimulatedDriver }

pub type Simulated = Shadow<SimulatedDriver>

// A new Shadow starts its driver, replays the layout and the brightness, and releases the picture.
pub const startup_calls = 4

// A driver that can't hold a picture has no release.
pub const startup_calls_without_holds = startup_calls - 1

pub const whole_board = Layout { rows: 64, columns: 64 }

// Regions of one width, which fill the whole board's rows from the top left.
pub data Grid { regions: Size, width: Int }

pub const the_200 = Grid { regions: 200, width: 8 }
pub const full_board = Grid { regions: 4096, width: 1 }

pub fn Grid.area(self, index: Int) -> Area {
  per_row = whole_board.columns / @width
  Area { row: index / per_row, column: index % per_row * @width, width: @width }
}

pub fn Grid.areas(self) -> List<Area> { List.filled_by(@regions, index => @area(index)) }

// Opens the regions by single calls, and shows 0 in each.
pub fn Grid.fill<D: Driver>(self, edit shadow: Shadow<D>) -> List<Region> {
  shadow.set_layout(whole_board)
  regions = List.filled_by(@regions, index => shadow.open(@area(index)))
  for region in regions { shadow.show(region, :number(0)) }
  regions
}

// Opens the regions by one update, and shows a number in each.
pub fn Grid.fill_by_update(self, edit shadow: Simulated, number: Int) -> List<Region> {
  shadow.set_layout(whole_board)
  shadow.update(List.filled_by(@regions, index => Step.open(@area(index), :number(number)))).handles
}

// A fault that strikes the first call after `fill` on a new Shadow.
pub fn Grid.next_call_fault(self, kind: FaultKind, startup: Size = startup_calls) -> Fault {
  Fault { after_calls: startup + 1 + 2 * @regions, kind }
}
