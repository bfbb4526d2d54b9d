import sim
import tasks
import ./simulation { FaultKind }
import ./tests/helpers { Few, faults_from }

// The claims only cover runs that return, so this looks for one that panics or never recovers.
test "a run with faults comes to an end, on a board that was left in any state" (
  leftovers: List<Command>,
  gaps: List<(Few, FaultKind, Few)>,
  calls: List<Call>,
) {
  var start = Board()
  for command in leftovers { start.execute(command) }
  faults = faults_from(gaps)

  // Only a board with too few cues left for the blasts stops it.
  if start.last_cue > Int.max_value() - blast_count(calls) {
    expect_panic(start, faults, calls)
    return
  }

  (faulty, faultless) = with_and_without_faults(start, faults, 2, 0, calls)
  expect faulty.answers == faultless.answers and faulty.board == faultless.board
}

test "the board's last cue is sounded, and a blast after that causes a panic and isn't just lost" {
  var start = Board()
  start.execute(:sound_horn(Int.max_value() - 1, :alarm))
  faults: List<Fault> = [Fault { after_calls: each(0..=4), kind: each(FaultKind.all) }]
  (faulty, _) = with_and_without_faults(start, faults, 2, 0, [:sound_horn(:goal)])
  expect faulty.board.blasts == [:alarm, :goal]
  expect_panic(faulty.board, faults, [:sound_horn(:period_end)])
}

fn blast_count(calls: [Call]) -> Int {
  var shadow = Shadow(SimulatedDriver()), count = calls.count(call => call is :sound_horn(_))
  for call in calls {
    if answer(edit shadow, call) is :updated(_) and call is :update(steps) {
      count += steps.count(step => step is :sound_horn(_))
    }
  }

  count
}

fn expect_panic(start: Board, faults: List<Fault>, calls: [Call]) {
  sim.allow_panics(1)
  expect tasks.isolated(() => {
    _ = with_and_without_faults(start, faults, 2, 0, calls)
  }) fails tasks.StopReport { .. }
}
