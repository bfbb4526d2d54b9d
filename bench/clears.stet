// Times the largest clears, and fails if one leaves anything on the board.

import scoreboard_shadow { Area, Layout, Shadow, Step }
import ../board { Board }
import ../simulation { SimulatedDriver }

type Simulated = Shadow<SimulatedDriver>

data NotCleared {}

fn open_panel(panel: Int) -> Step {
  :open(Area { row: panel / 64, column: panel % 64, width: 1 }, :number(5))
}

fn time_from_full_board(title: Str, work: fn(edit Simulated)) {
  var shadow = Shadow(SimulatedDriver())
  shadow.set_layout(Layout { rows: 64, columns: 64 })
  _ = shadow.update(List.filled_by(4096, open_panel))

  start = Clock.monotonic()
  work(edit shadow)
  Console.print("{title}: {(Clock.monotonic() - start).micros()} µs")
  if shadow.region_count() != 0 or shadow.driver.board != Board() { fail NotCleared {} }
}

fn main() {
  time_from_full_board("One clear", (edit shadow) => shadow.clear())
  time_from_full_board("20,000 clears", (edit shadow) => {
    for _ in 0..20_000 { shadow.clear() }
  })

  steps = List.filled_by(1_000_001, i => if i % 2 == 0 { Step.clear } else { open_panel(0) })
  time_from_full_board("An update of 500,000 opens and clears", (edit shadow) => {
    _ = shadow.update(steps) catch refused { panic("{refused}") }
  })
}
