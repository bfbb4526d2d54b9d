// Makes the same ten million calls on a bare driver, through a healthy shadow, and through a shadow
// whose driver keeps crashing. It prints the times, and fails if the answers or the boards differ.

import random
import scoreboard_shadow { Area, Content, Label, Region, Shadow }
import ../board { Board }
import ../driver { Driver }
import ../simulation { DriverHandle, Fault, SimulatedDriver }
import ../support/fixtures { Grid, full_board, whole_board }

const call_count = 10_000_000

// Each step names a field of the scoreboard by its position.
type Step =
  | show(Size, Content)
  | add(Size, Int)
  | read(Size)
  | reopen(Size)
  | dim(scoreboard_shadow.Brightness)
  | horn

data Match { fields: List<Area>, steps: List<Step>, rounds: Int }
data Outcome { answers: u64, board: Board, crashes: Int = 0, time: Duration }
data Mismatch { run: Text }

// Returns a match of about call_count calls, on fields that fill the first rows of the board.
fn new_match(grid: Grid) -> Match {
  (fields, width) = (grid.areas(), grid.width)
  var rng = random.new(1), steps = List<Step>()
  while steps.size < 50_000 {
    field = rng.below(fields.size)
    score = Content.number(rng.below(10.pow(min(width, 3)) - 3))
    match rng.below(100) {
      0..=39 => steps.push(:show(field, score))
      40..=59 => steps.extend([:show(field, score), :add(field, rng.between(1, 3))])
      60..=69 => steps.push(:show(field, :text(Label("HOME"[..min(width, 4)]))))
      70..=89 => steps.push(:read(field))
      90..=93 => steps.push(:reopen(field))
      94..=98 => steps.push(:dim(rng.between(0, 100)))
      else => steps.push(:horn)
    }
  }

  calls_per_round = steps.size + steps.count(step => step is :reopen(_))
  Match { fields, steps, rounds: call_count.ceil_div(calls_per_round) }
}

// Folds an answer into a hash of all the answers so far.
fn mixed(answers: u64, answer: Content) -> u64 {
  value = match answer {
    :blank => -1
    :text(_) => -2
    :number(n) => n
  }

  answers *% 0x100_0000_01b3 +% u64.wrap(value)
}

fn play_bare(game: Match) -> Outcome {
  var driver = SimulatedDriver(), answers: u64 = 0, cue = 0
  _ = driver.start()
  driver.set_layout(whole_board)
  var handles: List<DriverHandle> = game.fields.map(area => driver.open(area))
  start = Clock.monotonic()
  for _ in 0..game.rounds {
    for step in game.steps {
      match step {
        :show(field, content) => driver.show(handles[field], content)
        :add(field, points) => answers = mixed(answers, :number(driver.add(handles[field], points)))
        :read(field) => answers = mixed(answers, driver.content(handles[field]))
        :reopen(field) => {
          driver.close(handles[field])
          handles[field] = driver.open(game.fields[field])
        }
        :dim(level) => driver.set_brightness(level)
        :horn => {
          cue += 1
          driver.sound_horn(cue, :goal)
        }
      }
    }
  }

  Outcome { time: Clock.monotonic() - start, answers, board: driver.board }
}

fn play_shadowed(game: Match, faults: List<Fault>) -> Outcome {
  var shadow = Shadow(SimulatedDriver(faults)), answers: u64 = 0
  shadow.set_layout(whole_board)
  var regions: List<Region> = game.fields.map(area => shadow.open(area))
  start = Clock.monotonic()
  for _ in 0..game.rounds {
    for step in game.steps {
      match step {
        :show(field, content) => shadow.show(regions[field], content)
        :add(field, points) => answers = mixed(answers, :number(shadow.add(regions[field], points)))
        :read(field) => answers = mixed(answers, shadow.content(regions[field]))
        :reopen(field) => {
          shadow.close(regions[field])
          regions[field] = shadow.open(game.fields[field])
        }
        :dim(level) => shadow.set_brightness(level)
        :horn => shadow.sound_horn(:goal)
      }
    }
  }

  while not shadow.poll() {}
  time = Clock.monotonic() - start
  Outcome { time, answers, board: shadow.driver.board, crashes: shadow.crash_count }
}

fn report(run: Str, outcome: Outcome, expected: Outcome) {
  nanoseconds = outcome.time.float_seconds() * 1e9 / F64(call_count)
  Console.print(
    "  {run.pad_end(16)}{nanoseconds.to_fixed(1).pad_start(6)} ns a call, {outcome.crashes} crashes"
  )

  if outcome.answers != expected.answers or outcome.board != expected.board {
    fail Mismatch { run }
  }
}

fn compare(title: Str, game: Match, faults: List<Fault>) {
  Console.print(title)
  bare = play_bare(game)
  report("bare driver", bare, bare)
  report("healthy shadow", play_shadowed(game, []), bare)
  report("with faults", play_shadowed(game, faults), bare)
}

fn main() {
  small_grid = Grid { regions: 32, width: 8 }
  compare("32 regions", new_match(small_grid), simulation.random_faults(1, 10_000, max_gap: 2000))

  // This is the longest replay that there can be.
  compare("4096 regions", new_match(full_board), simulation.random_faults(2, 2000, max_gap: 20_000))
}
