// Makes a million two-step updates with 200 regions open, without faults and with them. It prints
// the times, and fails if the answers or the boards differ. Then it tries the largest updates.

import scoreboard_shadow { Shadow, Step }
import ../board { Board }
import ../simulation { Fault, SimulatedDriver }
import ../support/fixtures { Grid, full_board, the_200 }

data Outcome { answers: u64, board: Board }
data Mismatch {}

// Each update takes a point from one region and gives it to the next, some number of times.
data Load { grid: Grid, updates: Size, transfers: Size }

fn play(load: Load, faults: List<Fault>) -> Outcome {
  var shadow = Shadow(SimulatedDriver(faults)), steps = List<Step>(), giver = 0, answers: u64 = 0
  regions = load.grid.fill_by_update(edit shadow, 5)
  start = Clock.monotonic()
  for _ in 0..load.updates {
    steps.clear()
    for _ in 0..load.transfers {
      steps.push(:add(regions[giver], -1))
      giver = (giver + 1) % regions.size
      steps.push(:add(regions[giver], 1))
    }

    for total in shadow.update(steps).totals { answers = answers *% 31 +% u64.wrap(total) }
  }

  while not shadow.poll() {}
  seconds = (Clock.monotonic() - start).float_seconds()
  Console.print("  {seconds.to_fixed(2)} s, {shadow.crash_count} crashes")
  Outcome { answers, board: shadow.driver.board }
}

fn compare(load: Load, crashes: Size) {
  regions = load.grid.regions
  Console.print("{load.updates} updates of {2 * load.transfers} steps, on {regions} regions")
  faults = simulation.random_faults(1, crashes, max_gap: 10 * regions)
  if play(load, []) != play(load, faults) { fail Mismatch {} }
}

fn main() {
  compare(Load { grid: the_200, updates: 1_000_000, transfers: 1 }, 2000)
  compare(Load { grid: full_board, updates: 20_000, transfers: 1 }, 2)
  compare(Load { grid: full_board, updates: 3, transfers: 500_000 }, 2)
}
