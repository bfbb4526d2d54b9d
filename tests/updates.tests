// Makes updates on a board that shows two scores and a player.

import scoreboard_shadow { Layout, Refusal, RefusedStep, Region, Shadow, Step, Updated }
import ../board { Board }
import ../driver { Driver }
import ../simulation { Fault, FaultKind, SimulatedDriver }
import ../support/fixtures { startup_calls }
import ./helpers { at, finish_recovery, open_with, text }

// The startup, and two calls for each of four regions.
const setup_calls = startup_calls + 2 * 4

data Fields { home: Region, away: Region, shirt: Region, name: Region }

fn line(board: Board, row: Int) -> Text { board.lines()[row].trim_end() }

fn set_up<D: Driver>(edit shadow: Shadow<D>) -> Fields {
  Fields {
    home: open_with(edit shadow, at(0, 0, 3), :number(2)),
    away: open_with(edit shadow, at(0, 4, 3), :number(1)),
    shirt: open_with(edit shadow, at(1, 0, 2), :number(7)),
    name: open_with(edit shadow, at(1, 3, 8), text("SMITH")),
  }
}

// older_driver.tests runs the next three with its driver too.
pub fn correct_a_goal<D: Driver>(edit shadow: Shadow<D>, board_of: fn(D) -> Board) {
  Fields { home, away, .. } = set_up(edit shadow)
  expect shadow.update([:add(home, -1), :add(away, 1), :sound_horn(:goal), :add(away, 1)])
    == Updated { totals: [1, 2, 3] }
  finish_recovery(edit shadow)
  corrected = board_of(shadow.driver)
  expect line(corrected, 0) == "  1   3" and corrected.blasts == [:goal]
  expect shadow.update([]) == Updated {}
  expect board_of(shadow.driver) == corrected
}

pub fn turn_the_page<D: Driver>(edit shadow: Shadow<D>, board_of: fn(D) -> Board) {
  Fields { shirt, name, .. } = set_up(edit shadow)
  before = board_of(shadow.driver)
  page: List<Step> = [
    :close(name),
    :open(at(1, 3, 16), text("HALF TIME")),
    :sound_horn(:period_end),
  ]
  expect shadow.update(page + [:add(shirt, 93)]) fails RefusedStep {
    index: 3,
    reason: :does_not_fit,
  }

  expect shadow.content(name) == text("SMITH") and board_of(shadow.driver) == before

  var untried = Shadow(SimulatedDriver())
  untried.close(set_up(edit untried).name)
  expect shadow.update(page + [:add(shirt, 92)])
    == Updated { handles: [untried.open(at(1, 3, 16))], totals: [99] }
  finish_recovery(edit shadow)
  after = board_of(shadow.driver)
  expect line(after, 1) == "99 HALF TIME" and after.blasts == [:period_end]
  expect shadow.content(name) fails :unknown_region
}

pub fn shrink_the_layout<D: Driver>(edit shadow: Shadow<D>, board_of: fn(D) -> Board) {
  Fields { home, shirt, name, .. } = set_up(edit shadow)
  var other = Shadow(SimulatedDriver(), board_number: 1)
  foreign = set_up(edit other).home
  one_row = Step.set_layout(Layout { rows: 1, columns: 32 })
  expect shadow.update([one_row, :close(shirt), :close(name)]) fails RefusedStep {
    index: 0,
    reason: :outside_layout,
  }

  expect shadow.update([:close(home), :add(home, 1)]) fails RefusedStep {
    index: 1,
    reason: :unknown_region,
  }

  expect shadow.update([:add(home, 1), :add(foreign, 1)]) fails RefusedStep {
    index: 1,
    reason: :unknown_region,
  }

  expect shadow.update([:open(at(2, 0, 2), :number(100))]) fails RefusedStep {
    index: 0,
    reason: :does_not_fit,
  }

  expect shadow.region_count() == 4 and shadow.content(home) == :number(2)

  expect shadow.update([:close(shirt), :close(name), one_row]) == Updated {}
  finish_recovery(edit shadow)
  expect board_of(shadow.driver).lines() == ["  2   1".pad_end(32)]
}

test "each step sees what the earlier ones did, and an empty update changes nothing" {
  var shadow = Shadow(SimulatedDriver(), pace: each(2, Int.max_value()))
  correct_a_goal(edit shadow, simulated => simulated.board)
}

test "a refused update changes nothing, not even the handles that later opens give" {
  var shadow = Shadow(SimulatedDriver())
  turn_the_page(edit shadow, simulated => simulated.board)
}

test "a refused update says which step was the first to be refused, and why" {
  var shadow = Shadow(SimulatedDriver())
  shrink_the_layout(edit shadow, simulated => simulated.board)
  expect "{RefusedStep { index: 1, reason: :unknown_region }}"
    == "the step at index 1 was refused: that region isn't open"
}

test "an open step that's wrong in both its area and its content is refused for its area" {
  var shadow = Shadow(SimulatedDriver())
  _ = shadow.open(at(0, 0, 3))
  (area, reason) = each(
    (at(8, 0, 2), Refusal.outside_layout),
    (at(0, 2, 2), Refusal.overlap),
    (at(0, 3, 2), Refusal.does_not_fit),
  )

  expect shadow.update([:open(area, :number(100))]) fails RefusedStep { index: 0, reason }
}

test "the crowd sees a substitution whole, and then hears it, wherever two faults strike" {
  // The update takes a hold, three changes, a release and a blast.
  (first, second) = (each(0..6), each(0..=setup_calls))
  kinds = [FaultKind.before_command, FaultKind.before_reply]
  faults: List<Fault> = [
    Fault { after_calls: setup_calls + first, kind: kinds[each(0, 1)] },
    Fault { after_calls: second, kind: kinds[each(0, 1)] },
  ]

  var shadow = Shadow(SimulatedDriver(faults), pace: 2), has_changed = false
  Fields { shirt, name, .. } = set_up(edit shadow)
  _ = shadow.update([
    :sound_horn(:alarm),
    :show(shirt, :number(12)),
    :show(name, text("JONES")),
    :set_brightness(60),
  ])

  for _ in 0..20 {
    seen = shadow.driver.board
    has_changed = has_changed or seen.brightness == 60
    expect line(seen, 0) == "  2   1"
    expect (line(seen, 1), seen.picture().brightness)
      == if has_changed { ("12 JONES", 60) } else { (" 7 SMITH", 100) }
    expect has_changed or seen.blasts.is_empty()
    _ = shadow.poll()
  }

  expect has_changed and shadow.driver.board.blasts == [:alarm]
  expect shadow.phase == :healthy and shadow.crash_count == 2
}
