// Makes a million two-step updates with 200 regions open, without faults and with them. It prints
// the times, and fails if the answers or the boards differ. Then it tries the largest updates.

import scoreboard_shadow { Area, Layout, Region, Shadow, Step }
import ../board { Board }
import ../simulation { Fault, SimulatedDriver }

data Outcome { answers: u64, board: Board }
data Mismatch {}

// Each update takes a point from one region and gives it to the next, some number of times.
data Load { regions: Size, width: Int, updates: Size, transfers: Size }

fn open_regions(edit shadow: Shadow<SimulatedDriver>, load: Load) -> List<Region> {
  shadow.set_layout(Layout { rows: 64, columns: 64 })
  per_row = 64 / load.width
  steps = List.filled_by(load.regions, i => {
    Step.open(
      Area { row: i / per_row, column: i % per_row * load.width, width: load.width },
      :number(5),
    )
  })

  shadow.update(steps).handles
}

fn play(load: Load, faults: List<Fault>) -> Outcome {
  var shadow = Shadow(SimulatedDriver(faults)), steps = List<Step>(), giver = 0, answers: u64 = 0
  regions = open_regions(edit shadow, load)
  start = Clock.monotonic()
  for _ in 0..load.updates {
    steps.clear()
    for _ in 0..load.transfers {
      steps.push(:add(regions[giver], -1))
      giver = (giver + 1) % regions.size
      steps.push(:add(regions[giver], 1))
    }

    for total in shadow.update(steps).totals { answers = answers *% 31 +% u64.wrap(total) }
  }

  while not shadow.poll() {}
  seconds = (Clock.monotonic() - start).float_seconds()
  Console.print("  {seconds.to_fixed(2)} s, {shadow.crash_count} crashes")
  Outcome { answers, board: shadow.driver.board }
}

fn compare(load: Load, crashes: Size) {
  Console.print("{load.updates} updates of {2 * load.transfers} steps, on {load.regions} regions")
  faults = simulation.random_faults(1, crashes, max_gap: 10 * load.regions)
  if play(load, []) != play(load, faults) { fail Mismatch {} }
}

fn main() {
  compare(Load { regions: 200, width: 8, updates: 1_000_000, transfers: 1 }, 2000)
  compare(Load { regions: 4096, width: 1, updates: 20_000, transfers: 1 }, 2)
  compare(Load { regions: 4096, width: 1, updates: 3, transfers: 500_000 }, 2)
}
