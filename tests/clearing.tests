// Clears a small, dimmed board that shows two scores and a name.

import scoreboard_shadow { Layout, Pace, RefusedStep, Region, Shadow, Step, Tone }
import ../board { Board, Picture }
import ../driver { Driver }
import ../simulation { Fault, FaultKind, SimulatedDriver }
import ../support/fixtures { full_board, startup_calls, the_200, whole_board }
import ./helpers { after_a_crash, at, finish_recovery, next_page, numbers_on, open_with, text }

// The startup, the layout, the brightness, and two calls for each of three regions.
const setup_calls = startup_calls + 2 + 2 * 3

// Returns the home score's handle.
fn set_up<D: Driver>(edit shadow: Shadow<D>) -> Region {
  shadow.set_layout(Layout { rows: 4, columns: 20 })
  shadow.set_brightness(60)
  home = open_with(edit shadow, at(0, 0, 3), :number(2))
  _ = open_with(edit shadow, at(0, 4, 3), :number(1))
  _ = open_with(edit shadow, at(1, 3, 8), text("SMITH"))
  home
}

fn fresh_picture(top_line: Str = "") -> Picture {
  lines = List.filled_by(8, row => (if row == 0 { top_line } else { "" }).pad_end(32))
  Picture { brightness: 100, layout: Layout { rows: 8, columns: 32 }, lines }
}

// older_driver.tests runs the next three with its driver too.
pub fn clear_twice<D: Driver>(edit shadow: Shadow<D>, board_of: fn(D) -> Board) {
  home = set_up(edit shadow)
  for _ in 0..2 {
    shadow.clear()
    expect shadow.region_count() == 0
    expect shadow.content(home) fails :unknown_region
    finish_recovery(edit shadow)
    expect board_of(shadow.driver).picture() == fresh_picture()
    expect board_of(shadow.driver) == Board()
  }
}

pub fn change_the_match<D: Driver>(edit shadow: Shadow<D>, board_of: fn(D) -> Board) {
  _ = set_up(edit shadow)
  page = shadow.update([
    :clear,
    :set_layout(Layout { rows: 1, columns: 8 }),
    :set_brightness(40),
    :open(at(0, 0, 3), :number(0)),
    :open(at(0, 4, 3), :number(0)),
  ])

  expect page.handles.size == 2 and page.totals == []
  finish_recovery(edit shadow)
  expect board_of(shadow.driver).lines() == ["  0   0 "]
  expect board_of(shadow.driver).brightness == 40
}

// The driver has to suffer wild writes on its first call after the board has been filled.
pub fn clear_during_replay<D: Driver>(take driver: D, pace: Pace, board_of: fn(D) -> Board) {
  var shadow = Shadow(driver, pace)
  _ = full_board.fill(edit shadow)
  for _ in 0..3 { expect not shadow.poll() }
  expect shadow.queue_size() == 8194 - 2 * pace

  shadow.clear()
  for _ in 0..3 {
    expect shadow.phase == :healthy and board_of(shadow.driver).picture() == fresh_picture()
    expect shadow.poll()
  }
}

test "a clear leaves a new board, and so does a second one" {
  var shadow = Shadow(SimulatedDriver())
  clear_twice(edit shadow, simulated => simulated.board)
}

test "a clear frees every panel of the default layout" {
  var shadow = Shadow(SimulatedDriver())
  _ = set_up(edit shadow)
  shadow.clear()
  for area in [at(0, 1, 5), at(7, 16, 16)] { expect shadow.content(shadow.open(area)) == :blank }
  expect shadow.driver.board.picture() == fresh_picture()
}

test "a clear closes a region that's outside the default layout" {
  var shadow = Shadow(SimulatedDriver())
  shadow.close(set_up(edit shadow))
  shadow.set_layout(whole_board)
  _ = open_with(edit shadow, at(63, 63, 1), :number(7))
  shadow.clear()
  expect shadow.driver.board == Board()
}

test "an update replaces one match's page with the next" {
  var shadow = Shadow(SimulatedDriver())
  change_the_match(edit shadow, simulated => simulated.board)
}

test "the steps after a clear see it, and a refusal undoes it" {
  var shadow = Shadow(SimulatedDriver())
  home = set_up(edit shadow)
  before = shadow.driver.board.picture()
  if each(true, false) {
    expect shadow.update([:clear, :open(at(8, 0, 3), :number(0))]) fails RefusedStep {
      index: 1,
      reason: :outside_layout,
    }
  } else {
    expect shadow.update([:clear, :add(home, 1)]) fails RefusedStep {
      index: 1,
      reason: :unknown_region,
    }
  }

  expect shadow.region_count() == 3 and shadow.content(home) == :number(2)
  expect shadow.driver.board.picture() == before
}

test "a clear closes what earlier steps opened, and leaves their answers" {
  var shadow = Shadow(SimulatedDriver())
  home = set_up(edit shadow)
  answer = shadow.update([:add(home, 1), :open(at(2, 0, 2), :number(5)), :clear])
  expect answer.totals == [3] and answer.handles.size == 1 and shadow.region_count() == 0
  expect shadow.content(answer.handles[0]) fails :unknown_region
}

test "a clear works while the replacement is loading" {
  fault = Fault { after_calls: setup_calls, kind: :wild_writes, loading_polls: 20 }
  var shadow = Shadow(SimulatedDriver([fault]))
  _ = set_up(edit shadow)
  expect not shadow.poll()
  shadow.clear()
  expect shadow.brightness() == 100 and shadow.layout() == Layout { rows: 8, columns: 32 }
  _ = open_with(edit shadow, at(0, 0, 3), :number(0))
  expect shadow.phase == :starting

  finish_recovery(edit shadow)
  expect shadow.driver.board.picture() == fresh_picture("  0") and shadow.crash_count == 1
}

test "the last picture stays until a clear ends the replay, wherever that has got to" {
  fault = Fault { after_calls: setup_calls, kind: :before_command }
  var shadow = Shadow(SimulatedDriver([fault]), pace: 2)
  _ = set_up(edit shadow)
  before = shadow.driver.board.picture()
  for _ in 0..each(1..=4) {
    expect not shadow.poll() and shadow.driver.board.picture() == before
  }

  shadow.clear()
  expect shadow.phase == :healthy and shadow.driver.board == Board()
}

test "neither the last match's handle nor another board's reaches a region of the next match" {
  var shadow = Shadow(SimulatedDriver(), board_number: 1), other = Shadow(SimulatedDriver())
  stale = [set_up(edit shadow), set_up(edit other)]
  shadow.clear()
  other.clear()
  home = set_up(edit shadow)
  expect shadow.close(each(stale[0], stale[1], set_up(edit other))) fails :unknown_region
  expect shadow.add(home, 1) == 3 and shadow.driver.board.lines()[0].trim_end() == "  3   1"
}

test "a clear neither drops nor repeats a blast that's owed" {
  fault = Fault { after_calls: setup_calls, kind: each(FaultKind.all), loading_polls: each(0, 5) }
  var shadow = Shadow(SimulatedDriver([fault]), pace: 2)
  _ = set_up(edit shadow)
  shadow.sound_horn(:goal)
  shadow.clear()
  _ = shadow.update([:sound_horn(:period_end), :clear, :sound_horn(:alarm)])
  finish_recovery(edit shadow)
  expect shadow.driver.board.blasts == [:goal, :period_end, :alarm] and shadow.crash_count == 1
}

test "a clear during a full board's replay is on the board when it returns" {
  driver = SimulatedDriver([full_board.next_call_fault(:wild_writes)])
  clear_during_replay(driver, each(8, 2), simulated => simulated.board)
}

test "a new page during a replay is up when its update returns, and an owed goal still sounds" {
  var (shadow, _) = after_a_crash(the_200, :wild_writes, 2)
  shadow.sound_horn(:goal)
  expect shadow.queue_size() == 401
  _ = shadow.update(next_page)
  expect shadow.driver.board.lines() == ["  0     "] and shadow.driver.board.brightness == 100
  finish_recovery(edit shadow)
  expect shadow.driver.board.blasts == [:goal]
}

test "a clear ends a replay at once, but the blasts that are owed keep to the pace" {
  var (shadow, _) = after_a_crash(the_200, :wild_writes, 2)
  for _ in 0..10 { shadow.sound_horn(:goal) }
  expect shadow.queue_size() == 392

  shadow.clear()
  expect shadow.driver.board.picture() == fresh_picture()
  expect shadow.driver.board.blasts == [:goal, :goal]
  expect shadow.phase == :replaying and shadow.queue_size() == 8
  for _ in 0..3 { expect not shadow.poll() }
  expect shadow.poll() and shadow.driver.board.blasts == List.filled(10, Tone.goal)
}

test "an update that clears twice during a replay leaves just what follows the second clear" {
  var (shadow, _) = after_a_crash(the_200, :wild_writes, 2)
  expect not shadow.poll() and shadow.phase == :replaying
  handles = shadow.update([
    :clear,
    :open(at(0, 0, 3), :number(7)),
    :clear,
    :open(at(0, 4, 3), :number(9)),
  ]).handles

  expect handles.size == 2 and shadow.phase == :healthy
  expect shadow.driver.board.picture() == fresh_picture("      9")
  expect shadow.add(handles[0], 1) fails :unknown_region
  expect shadow.add(handles[1], 1) == 10
}

test "a refused update's clear drops nothing of a replay, and its blast is never heard" {
  var (shadow, _) = after_a_crash(the_200, :before_command, 2)
  var other = Shadow(SimulatedDriver(), board_number: 1)
  foreign = set_up(edit other)
  expect not shadow.poll() and shadow.queue_size() == 400
  expect shadow.update([:sound_horn(:goal), :add(foreign, 1), :clear]) fails RefusedStep {
    index: 1,
    reason: :unknown_region,
  }

  expect shadow.queue_size() == 400
  finish_recovery(edit shadow)
  expect numbers_on(shadow.driver.board) == List.filled(200, 0) and shadow.driver.board.blasts == []
}
