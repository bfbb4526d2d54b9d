// Times a million updates of a small match that follows a full board. It fails if they're much
// slower than on a new Shadow, or leave the wrong scores.

import scoreboard_shadow { Area, Region, Shadow, Step }
import ../simulation { Fault, SimulatedDriver }
import ../support/fixtures { Simulated, full_board, startup_calls }

data WrongScores {}
data TooSlow {}

const two_scores: List<Step> = [
  :open(Area { row: 0, column: 0, width: 8 }, :number(0)),
  :open(Area { row: 0, column: 8, width: 8 }, :number(0)),
]

fn after_a_full_board(is_replayed: Bool) -> Simulated {
  // The layout takes 1 call, and the update a hold, a release and 2 for each region.
  setup_calls = startup_calls + 1 + 2 + 2 * full_board.regions
  fault = Fault { after_calls: setup_calls, kind: :before_command }
  var shadow = Shadow(SimulatedDriver(if is_replayed { [fault] } else { [] }))
  _ = full_board.fill_by_update(edit shadow, 0)
  while not shadow.poll() {}
  shadow
}

fn time_match(title: Str, edit shadow: Simulated, scores: [Region]) -> Duration {
  steps = scores.map(score => Step.add(score, 1))
  start = Clock.monotonic()
  for _ in 0..1_000_000 { _ = shadow.update(steps) }
  time = Clock.monotonic() - start
  Console.print("{title}: {time.float_seconds().to_fixed(2)} s, {shadow.crash_count} crashes")
  if shadow.driver.board.lines()[0].trim_end() != " 1000000 1000000" { fail WrongScores {} }
  time
}

fn main() {
  var fresh = Shadow(SimulatedDriver())
  fresh_scores = fresh.update(two_scores).handles
  usual = time_match("On a new Shadow", edit fresh, fresh_scores)
  for is_replayed in [false, true] {
    for is_one_update in [false, true] {
      var shadow = after_a_full_board(is_replayed)
      var steps = copy two_scores
      if is_one_update { steps.insert(0, :clear) } else { shadow.clear() }
      scores = shadow.update(steps).handles
      title = if is_one_update { "After an update that clears" } else { "After a clear" }

      // This leaves room for a busy machine. tests/next_match.tests compares the work exactly.
      if time_match(title, edit shadow, scores) > usual * 8 { fail TooSlow {} }
    }
  }
}
