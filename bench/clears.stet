// Times the largest clears, and fails if one leaves anything on the board.

import scoreboard_shadow { Shadow, Step }
import ../board { Board }
import ../simulation { SimulatedDriver }
import ../support/fixtures { Simulated, full_board }

data NotCleared {}

fn time_from_full_board(title: Str, work: fn(edit Simulated)) {
  var shadow = Shadow(SimulatedDriver())
  _ = full_board.fill_by_update(edit shadow, 5)

  start = Clock.monotonic()
  work(edit shadow)
  Console.print("{title}: {(Clock.monotonic() - start).micros()} µs")
  if shadow.region_count() != 0 or shadow.driver.board != Board() { fail NotCleared {} }
}

fn main() {
  time_from_full_board("One clear", (edit shadow) => shadow.clear())
  time_from_full_board("20,000 clears", (edit shadow) => {
    for _ in 0..20_000 { shadow.clear() }
  })

  open_panel = Step.open(full_board.area(0), :number(5))
  steps = List.filled_by(1_000_001, i => if i % 2 == 0 { Step.clear } else { open_panel })
  time_from_full_board("An update of 500,000 opens and clears", (edit shadow) => {
    _ = shadow.update(steps) catch refused { panic("{refused}") }
  })
}
