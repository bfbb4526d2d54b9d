// Runs the same calls and faults through the package and through its plain version in plain/, and
// compares all that a caller can see after each call, even in the middle of a recovery.

import random
import scoreboard_shadow { Area, Content, Label, Layout, Refusal, Region, Shadow, Step }
import ../board { Board, Command, Picture }
import ../driver { Crash, Driver }
import ../simulation { Fault, SimulatedDriver }
import ../support/fixtures { Simulated, whole_board }
import ./plain/plain_board
import ./plain/plain_configuration
import ./plain/plain_shadow
import ./plain/plain_simulation

// Favors the numbers at which a region stops fitting, and texts of every size.
fn random_content(edit rng: random.Rng) -> Content {
  edge = (10.pow(rng.below(18)) - rng.below(2)) * (1 - 2 * rng.below(2))
  match rng.below(12) {
    0 => :blank
    1..=3 => :text(Label("Sixteen letters!"[rng.below(17)..]))
    4..=6 => :number(edge)
    7 => :number(if rng.chance(0.5) { Int.min_value() } else { Int.max_value() })
    else => :number(rng.between(-12, 120))
  }
}

fn random_points(edit rng: random.Rng) -> Int {
  if random_content(edit rng) is :number(n) { n } else { rng.between(-3, 3) }
}

fn random_area(edit rng: random.Rng, space: Layout) -> Area {
  width = rng.between(1, if rng.chance(0.5) { 3 } else { 16 })
  Area { row: rng.below(space.rows), column: rng.below(space.columns), width }
}

fn random_layout(edit rng: random.Rng, space: Layout) -> Layout {
  if rng.chance(0.5) { return space }
  Layout { rows: rng.between(1, space.rows), columns: rng.between(1, space.columns) }
}

// Mostly picks one of the newest handles, since the older ones may have been closed.
fn random_pick(edit rng: random.Rng, count: Size) -> Int {
  count - 1 - rng.below(if rng.chance(0.7) { min(count, 6) } else { count })
}

type Ending<T, E> = returned(T) | failed(E)

fn ending<T: Owned, E>(call: fn() -> T fails E) -> Ending<T, E> {
  Ending.returned(call()) catch problem { :failed(problem) }
}

// Describes how a driver's call ended.
fn described(call: fn() -> Text fails Crash | Refusal) -> Text {
  call() catch problem {
    match problem {
      Crash {} => "crashed"
      Refusal(refusal) => "refused: {refusal}"
    }
  }
}

fn expect_same_picture(tuned: Board, plain: plain_board.Board) {
  seen = plain.seen()
  expect tuned.picture()
    == Picture { brightness: seen.brightness, layout: seen.layout, lines: seen.lines() }
}

fn expect_same_board(tuned: Board, plain: plain_board.Board) {
  expect_same_picture(tuned, plain)
  expect (tuned.last_cue, tuned.blasts) == (plain.last_cue, plain.blasts)

  // A release reveals the draft, and then a larger layout reveals the panels that are switched off.
  var whole_tuned = copy tuned, whole_plain = copy plain
  whole_tuned.release_picture()
  whole_plain.release_picture()
  expect_same_picture(whole_tuned, whole_plain)
  whole_tuned.execute(:set_layout(whole_board))
  whole_plain.execute(:set_layout(whole_board))
  expect_same_picture(whole_tuned, whole_plain)
}

type Shadows {
  tuned: Simulated,
  plain: plain_shadow.Shadow<plain_simulation.SimulatedDriver>,
  regions: List<(Region, plain_configuration.Region)> = [],
  // Clears keep the board nearly empty, so only some runs have them.
  has_clears: Bool,
}

fn Shadows.random_step(self, edit rng: random.Rng, space: Layout) -> (Step, plain_shadow.Step) {
  if @has_clears and rng.chance(0.1) { return (:clear, :clear) }
  (tuned, plain) = @regions[random_pick(edit rng, @regions.size)]
  (area, layout) = (random_area(edit rng, space), random_layout(edit rng, space))
  (content, points) = (random_content(edit rng), random_points(edit rng))
  (level, tone) = (rng.between(0, 100), scoreboard_shadow.Tone.all[rng.below(3)])
  match rng.below(7) {
    0 => (:set_brightness(level), :set_brightness(level))
    1 => (:set_layout(layout), :set_layout(layout))
    2 => (:open(area, content), :open(area, content))
    3 => (:close(tuned), :close(plain))
    4 => (:show(tuned, content), :show(plain, content))
    5 => (:add(tuned, points), :add(plain, points))
    else => (:sound_horn(tone), :sound_horn(tone))
  }
}

fn Shadows.update(edit self, edit rng: random.Rng, space: Layout) {
  steps = List.filled_by(rng.below(5), _ => @random_step(edit rng, space))
  tuned_steps = steps.map(pair => pair.0)
  (handles, totals) = @plain.update(steps.map(pair => pair.1)) catch refused {
    expect ending(() => @tuned.update(tuned_steps)) == :failed(refused)
    return
  }

  updated = @tuned.update(tuned_steps)
  expect updated.totals == totals and updated.handles.size == handles.size
  for at, handle in handles { @regions.push((updated.handles[at], handle)) }
}

fn Shadows.call(edit self, edit rng: random.Rng, space: Layout) {
  if @has_clears and rng.chance(0.02) {
    @tuned.clear()
    @plain.clear()
    return
  }

  choice = rng.below(24)
  if choice < 4 or @regions.is_empty() {
    area = random_area(edit rng, space)
    expected = @plain.open(area) catch refusal {
      expect ending(() => @tuned.open(area)) == :failed(refusal)
      return
    }

    @regions.push((@tuned.open(area), expected))
    return
  }

  (tuned, plain) = @regions[random_pick(edit rng, @regions.size)]
  match choice {
    4..=5 => expect ending(() => @tuned.close(tuned)) == ending(() => @plain.close(plain))
    6..=10 => {
      content = random_content(edit rng)
      expect ending(() => @tuned.show(tuned, content)) == ending(() => @plain.show(plain, content))
    }
    11..=12 => {
      points = random_points(edit rng)
      expect ending(() => @tuned.add(tuned, points)) == ending(() => @plain.add(plain, points))
    }
    13..=14 => expect ending(() => @tuned.content(tuned)) == ending(() => @plain.content(plain))
    15 => {
      layout = random_layout(edit rng, space)
      expect ending(() => @tuned.set_layout(layout)) == ending(() => @plain.set_layout(layout))
    }
    16 => {
      level = rng.between(0, 100)
      @tuned.set_brightness(level)
      @plain.set_brightness(level)
    }
    17 => {
      tone = scoreboard_shadow.Tone.all[rng.below(3)]
      @tuned.sound_horn(tone)
      @plain.sound_horn(tone)
    }
    18 => expect (@tuned.brightness(), @tuned.layout()) == (@plain.brightness(), @plain.layout())
    19 => expect @tuned.poll() == @plain.poll()
    else => @update(edit rng, space)
  }
}

fn random_space(edit rng: random.Rng) -> Layout {
  if rng.chance(0.5) { whole_board } else { Layout { rows: 3, columns: 40 } }
}

test "a shadow goes through each recovery just as the plain one does" (seed: Int) {
  set_time_limit(120s)
  var rng = random.new(seed)
  (space, pace) = (random_space(edit rng), rng.between(2, 10))
  faults = simulation.random_faults(seed, 20, max_gap: rng.between(5, 150))
  var both = Shadows {
    tuned: Shadow(SimulatedDriver(faults), pace),
    plain: plain_shadow.Shadow(plain_simulation.SimulatedDriver(faults), pace),
    has_clears: each(false, true),
  }

  for _ in 0..500 {
    (tuned_before, plain_before) = (both.tuned.driver.board, both.plain.driver.board)
    both.call(edit rng, space)
    Shadows { tuned, plain, .. } = both
    expect (tuned.phase, tuned.crash_count) == (plain.phase, plain.crash_count)
    expect (tuned.queue_size(), tuned.region_count()) == (plain.queue_size(), plain.region_count())
    expect tuned.driver.faults_left() == plain.driver.faults_left()
    expect (tuned.driver.board == tuned_before) == (plain.driver.board == plain_before)
    if rng.chance(0.1) { expect_same_board(tuned.driver.board, plain.driver.board) }
  }
}

// Makes one call. Unlike a shadow, it may call a stopped driver, or pass a stale handle.
fn call_driver<D: Driver>(
  edit driver: D,
  edit handles: List<D.Handle>,
  edit rng: random.Rng,
  space: Layout,
) -> Text {
  choice = rng.below(22)
  if choice == 0 and rng.chance(0.5) { return "{driver.start()}" }
  if choice == 0 { return "{driver.start_behind_picture()}" }
  if choice < 5 or handles.is_empty() {
    handles.push(driver.open(random_area(edit rng, space)))
    return "opened"
  }

  handle = handles[random_pick(edit rng, handles.size)]
  match choice {
    5 => driver.close(handle)
    6..=10 => driver.show(handle, random_content(edit rng))
    11..=13 => return "{driver.add(handle, random_points(edit rng))}"
    14..=15 => return "{driver.content(handle)}"
    16 => driver.set_layout(random_layout(edit rng, space))
    17 => driver.set_brightness(rng.between(0, 100))
    18 => driver.sound_horn(rng.below(50), :goal)
    19 => driver.hold_picture()
    20 => driver.release_picture()
    else => return "{driver.brightness()} {driver.layout()}"
  }

  "done"
}

test "a bare driver, and the board that it leaves, act as the plain ones do" (
  seed: Int,
  commands: List<Command>,
) {
  set_time_limit(120s)
  var rng = random.new(seed)
  space = random_space(edit rng)
  faults = simulation.random_faults(seed, 3, max_gap: 100)
  var tuned = SimulatedDriver(faults), plain = plain_simulation.SimulatedDriver(faults)
  var tuned_handles = List<simulation.DriverHandle>(), plain_rng = copy rng
  var plain_handles = List<plain_simulation.DriverHandle>()
  for call in 0..400 {
    expect described(() => call_driver(edit tuned, edit tuned_handles, edit rng, space))
      == described(() => call_driver(edit plain, edit plain_handles, edit plain_rng, space))
    if call % 20 == 0 { expect_same_board(tuned.board, plain.board) }
  }

  var tuned_board = copy tuned.board, plain_board = copy plain.board
  for command in commands {
    tuned_board.execute(command)
    plain_board.execute(command)
    expect (tuned_board == tuned.board) == (plain_board == plain.board)
  }

  expect_same_board(tuned_board, plain_board)
  expect_same_board(SimulatedDriver([], tuned.board).board, plain.board)
}
