// Ends all kinds of matches with a clear, and compares the shadow with a new one.

import scoreboard_shadow { Area, Phase, Shadow, Step }
import sim
import tasks
import ../driver { Driver }
import ../simulation { Fault, FaultKind, SimulatedDriver }
import ../support/fixtures {
  Grid, Simulated, full_board, startup_calls, startup_calls_without_holds,
}
import ./helpers { Few }
import ./older_driver { Older }

type Many = Int where 0 <= it <= 300
type Faults = List<(Many, FaultKind, Few)> where it.size <= 3

data LastMatch {
  regions: Many,
  // The first fault strikes once the regions are up, and the others follow it.
  faults: Faults,
  // After that, each region that's closed takes a call, and so does each poll.
  closes: Many,
  polls: Few,
  // The update that clears first opens this many more.
  late_opens: Many,
}

fn LastMatch.driver(self, startup: Size) -> SimulatedDriver {
  first = Grid { regions: @regions, width: 1 }.next_call_fault(:wild_writes, startup)
  SimulatedDriver(List.filled_by(@faults.size, index => {
    (gap, kind, loading_polls) = @faults[index]
    Fault { after_calls: if index == 0 { first.after_calls } else { gap }, kind, loading_polls }
  }))
}

fn LastMatch.older_driver(self) -> Older { Older { inner: @driver(startup_calls_without_holds) } }

// Returns a shadow that's healthy after the clear.
fn LastMatch.played<D: Driver>(self, take driver: D) -> Shadow<D> {
  var shadow = Shadow(driver, pace: 2)
  grid = Grid { regions: @regions, width: 1 }
  for region in grid.fill(edit shadow).first_items(@closes) { shadow.close(region) }
  for _ in 0..@polls { _ = shadow.poll() }
  opens = List.filled_by(@late_opens, index => Step.open(grid.area(@regions + index), :number(0)))
  _ = shadow.update(opens + [:clear])
  while not shadow.poll() {}
  shadow
}

// An update's time goes on copying the regions, so this measures it without a clock.
fn bytes_for_an_update<D: Driver>(take healthy: Shadow<D>) -> Int {
  var shadow = take healthy
  steps = Grid { regions: 2, width: 8 }.fill(edit shadow).map(score => Step.add(score, 1))
  loop {
    // The first update may grow the queue, and a fault that's left may strike either.
    (was_healthy, crash_count) = (shadow.poll(), shadow.crash_count)
    _ = shadow.update(steps)
    bytes = sim.bytes_allocated(() => { _ = shadow.update(steps) })
    if was_healthy and shadow.crash_count == crash_count { return bytes }
  }
}

test "an update after a clear copies just what it does on a new Shadow" (last: LastMatch) {
  expect bytes_for_an_update(last.played(last.driver(startup_calls)))
    == bytes_for_an_update(Shadow(SimulatedDriver()))
  expect bytes_for_an_update(last.played(last.older_driver()))
    == bytes_for_an_update(Shadow(Older { inner: SimulatedDriver() }))
}

const memory_limit = 1 << 20

// Whether some more bytes fit within the limit while a shadow is kept.
fn has_room<D: Driver>(bytes: Size, make: concurrent fn() -> Shadow<D>) -> Bool {
  tasks.isolated(tasks.Limits { memory: memory_limit }, f: () => {
    shadow = make()
    List.filled(bytes, u8(0)).size + shadow.region_count() == bytes
  }) catch tasks.StopReport { .. } {
    false
  }
}

fn room_beside<D: Driver>(make: concurrent fn() -> Shadow<D>) -> Size {
  var fits: Size = 0, too_much: Size = memory_limit
  while too_much - fits > 1 {
    middle = (fits + too_much) / 2
    if has_room(middle, make) { fits = middle } else { too_much = middle }
  }

  fits
}

test "once it's healthy after a clear, not a byte is kept for the last match" (last: LastMatch) {
  set_time_limit(120s)
  sim.allow_panics(20)  // Each try that doesn't fit counts as one.

  // This one opens no region before its clear, and none of its driver's faults comes due.
  no_match = LastMatch { ..last, regions: 0, late_opens: 0 }
  room = room_beside(() => no_match.played(last.driver(1000)))
  expect has_room(room, () => last.played(last.driver(startup_calls)))
  expect has_room(room, () => last.played(last.older_driver()))
}

test "a hundred cleared Shadows take about as much memory as a hundred new ones" {
  set_time_limit(120s)
  phase = each(Phase.all)

  // A new one takes about 12 KB, and the one that's playing takes up to 1.5 MB.
  kept = tasks.isolated(tasks.Limits { memory: 100 * 12_000 + 1_500_000 }, f: () => {
    var shadows = List<Simulated>()
    shadows.reserve_exact(100)
    for _ in 0..100 {
      fault = Fault { ..full_board.next_call_fault(:before_command), loading_polls: 1 }
      var shadow = Shadow(SimulatedDriver([fault]), pace: 2000)
      regions = full_board.fill(edit shadow)
      expect not shadow.poll()
      while shadow.phase != phase { _ = shadow.poll() }
      shadow.clear()
      while not shadow.poll() {}

      _ = shadow.open(Area { row: 0, column: 0, width: 1 })
      for region in regions { expect shadow.content(region) fails :unknown_region }
      shadows.push(shadow)
    }

    shadows.size
  })

  expect kept == 100
}
