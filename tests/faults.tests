// Runs the same calls with faults, without faults and on the plain model, and compares the three.

import random
import scoreboard_shadow {
  Area, BoardNumber, Content, Layout, Pace, Refusal, Region, Shadow, Step, Tone,
}
import ../board { Picture }
import ../simulation { Fault, FaultKind, SimulatedDriver }
import ../support/fixtures { Simulated, startup_calls }
import ./helpers { Few, faults_from }
import ./model { Answer, Call, Model }

// It keeps every handle that it's given, even after closing the region.
type Application { shadow: Simulated, regions: List<Region> = [] }

fn Application.answer(edit self, call: Call) -> Answer {
  @make(call) catch refusal { :refused(refusal) }
}

fn Application.make(edit self, call: Call) -> Answer fails Refusal {
  match call {
    :set_brightness(level) => @shadow.set_brightness(level)
    :set_layout(layout) => @shadow.set_layout(layout)
    :open(area) => @regions.push(@shadow.open(area))
    :close(pick) => if @region(pick) is some(region) { @shadow.close(region) }
    :show_blank(pick) => if @region(pick) is some(region) { @shadow.show(region, :blank) }
    :show_number(pick, n) => if @region(pick) is some(region) { @shadow.show(region, :number(n)) }
    :show_text(pick, text) => if @region(pick) is some(region) { @shadow.show_text(region, text) }
    :add(pick, n) => if @region(pick) is some(region) { return :number(@shadow.add(region, n)) }
    :sound_horn(tone) => @shadow.sound_horn(tone)
    :brightness => return :number(@shadow.brightness())
    :layout => return :layout(@shadow.layout())
    :content(pick) => if @region(pick) is some(region) {
      return match @shadow.content(region) {
        :blank => :blank
        :number(n) => :number(n)
        :text(label) => :text("{label}")
      }
    }
    :poll => _ = @shadow.poll()
    :update(steps) => if not @regions.is_empty() { return @update(steps) }
    :clear => @shadow.clear()
  }

  :done
}

fn Application.update(edit self, steps: [model.Step]) -> Answer {
  updated = @shadow.update(steps.filter_map(step => @step(step))) catch refused {
    return :refused_step(refused.index, refused.reason)
  }

  @regions.extend(updated.handles)
  :totals(updated.totals)
}

fn Application.step(self, step: model.Step) -> Step? {
  match step {
    :set_brightness(level) => :set_brightness(level)
    :set_layout(layout) => :set_layout(layout)
    :open(area, number) => :open(area, content_of(number))
    :close(pick) => :close(try @region(pick))
    :show(pick, number) => :show(try @region(pick), content_of(number))
    :add(pick, points) => :add(try @region(pick), points)
    :sound_horn(tone) => :sound_horn(tone)
    :clear => :clear
  }
}

fn content_of(number: Int?) -> Content {
  if number is some(n) { :number(n) } else { :blank }
}

fn Application.region(self, pick: model.Pick) -> Region? {
  @regions[try model.picked(pick, @regions.size)]
}

// What the crowd saw when it last looked, and how many crashes there had been.
type Crowd { picture: Picture, crash_count: Int }

fn Crowd.new(shadow: Simulated) -> Crowd {
  Crowd { picture: shadow.driver.board.picture(), crash_count: shadow.crash_count }
}

// Unless wild writes have just struck, the picture either stays or becomes the up-to-date one.
fn Crowd.look(edit self, shadow: Simulated, faults: [Fault], up_to_date: Picture) {
  now = Crowd(shadow)
  is_garbled = faults[@crash_count..now.crash_count].any(fault => fault.kind == :wild_writes)
  expect is_garbled or now.picture == @picture or now.picture == up_to_date
  self = now
}

fn has_cleared(call: Call, answer: Answer) -> Bool {
  call is :clear or call is :update(steps) and steps.has(:clear) and answer is :totals(_)
}

// Returns how many crashes there were.
fn expect_faults_hidden(
  calls: [Call],
  faults: List<Fault>,
  pace: Pace,
  board_number: BoardNumber = 0,
) -> Int {
  var faulty = Application { shadow: Shadow(SimulatedDriver(faults), pace, board_number) }
  var faultless = Application { shadow: Shadow(SimulatedDriver(), board_number: board_number) }
  var plain = Model(), most_regions = 0, was_healthy = false, crowd = Crowd(faulty.shadow)
  for call in calls {
    answer = plain.answer(call)
    expect faultless.answer(call) == answer
    expect faulty.answer(call) == answer
    expect faulty.regions.last() == faultless.regions.last()
    expect faulty.shadow.region_count() == plain.region_count()
    up_to_date = faultless.shadow.driver.board.picture()
    crowd.look(faulty.shadow, faults, up_to_date)
    if has_cleared(call, answer) and faulty.shadow.phase != :starting {
      expect crowd.picture == up_to_date
    }

    // The crowd has heard no blast too many, and the queue has at most a replay and the blasts.
    heard = faulty.shadow.driver.board.blasts
    expect heard.size <= plain.blasts.size and heard == plain.blasts[..heard.size]
    most_regions = max(most_regions, plain.region_count())
    unconfirmed_blasts = plain.blasts.size - heard.size + 1
    expect faulty.shadow.queue_size() <= 2 + 2 * most_regions + unconfirmed_blasts

    is_healthy = faulty.shadow.phase == :healthy
    if is_healthy and not was_healthy {
      expect faulty.shadow.driver.board == faultless.shadow.driver.board
    }

    was_healthy = is_healthy
  }

  while not faulty.shadow.poll() {
    crowd.look(faulty.shadow, faults, faultless.shadow.driver.board.picture())
  }

  board = faulty.shadow.driver.board
  expect board == faultless.shadow.driver.board
  expect board.lines() == plain.lines()
  expect board.brightness == plain.brightness and board.blasts == plain.blasts
  expect faulty.shadow.crash_count == faults.size - faulty.shadow.driver.faults_left()
  faulty.shadow.crash_count
}

// It has every kind of call, a layout that only suits the regions that follow it, and a slot and an
// area that change hands.
const short_match: List<Call> = [
  :open(Area { row: 7, column: 0, width: 4 }),
  :show_text(0, "HOME"),
  :set_brightness(40),
  :close(0),
  :set_layout(Layout { rows: 1, columns: 40 }),
  :open(Area { row: 0, column: 37, width: 3 }),
  :show_number(0, 9),
  :add(0, 1),
  :sound_horn(:goal),
  :add(1, 1),
  :content(0),
  :open(Area { row: 0, column: 0, width: 2 }),
  :brightness,
  :sound_horn(:period_end),
  :show_blank(0),
  :layout,
  :add(1, 2),
  :update([
    :sound_horn(:alarm),
    :close(0),
    :open(Area { row: 0, column: 1, width: 2 }, 5),
    :add(1, 1),
  ]),
  :update([:close(0), :add(2, 1000)]),
  :update([:add(0, 1), :set_brightness(60), :sound_horn(:goal)]),
]

// Without faults, the single calls take 16, the updates 7 and 5, and a last poll 1.
const short_match_driver_calls = startup_calls + 16 + 7 + 5 + 1

fn expect_fault_pairs_hidden(calls: [Call], driver_calls: Size) {
  (first_kind, second_kind) = (each(FaultKind.all), each(FaultKind.all))
  loading_polls = each(0, 3)
  for first in 0..driver_calls {
    for second in 0..driver_calls {
      faults = [
        Fault { after_calls: first, kind: first_kind, loading_polls },
        Fault { after_calls: second, kind: second_kind },
      ]

      expect expect_faults_hidden(calls, faults.list(), 2) >= 1
    }
  }
}

test "every pair of faults in a short match is hidden" {
  set_time_limit(120s)
  expect_fault_pairs_hidden(short_match, short_match_driver_calls)
}

// The first clear finds a vacant slot, and a region outside the default layout.
const three_matches: List<Call> = [
  :set_layout(Layout { rows: 1, columns: 40 }),
  :open(Area { row: 0, column: 0, width: 3 }),
  :open(Area { row: 0, column: 37, width: 3 }),
  :show_number(0, 9),
  :close(1),
  :sound_horn(:period_end),
  :clear,
  :open(Area { row: 7, column: 0, width: 3 }),
  :show_number(0, 1),
  :set_brightness(40),
  :update([:add(0, 1), :clear, :open(Area { row: 7, column: 1, width: 3 }, 0)]),
  :add(1, 1),
  :update([:clear, :add(0, 1)]),
  :add(0, 1),
]

test "every pair of faults around a clear is hidden" {
  set_time_limit(120s)

  // The single calls take 10, the clear 5, the update 8, and a last poll 1.
  expect_fault_pairs_hidden(three_matches, startup_calls + 10 + 5 + 8 + 1)
}

test "any calls get the model's answers, with faults and without" (
  calls: List<Call>,
  gaps: List<(Few, FaultKind, Few)>,
) {
  _ = expect_faults_hidden(calls, faults_from(gaps), 2)
}

fn random_step(edit rng: random.Rng, rows: Int, columns: Int) -> model.Step {
  pick = rng.below(4)
  number: Int? = if rng.chance(0.9) { rng.below(12) } else { none }
  match rng.below(10) {
    0 => :set_brightness(rng.between(0, 100))
    1 => :set_layout(Layout { rows: rng.between(rows - 1, rows), columns })
    2..=4 => :open(
      Area { row: rng.below(rows), column: rng.below(columns), width: rng.between(1, 3) },
      number,
    )
    5 => :close(pick)
    6 => :show(pick, number)
    7..=8 => :add(pick, rng.between(-3, 7))
    else => :sound_horn(Tone.all[rng.below(Tone.all.size)])
  }
}

// Generated calls are mostly refused, so these are drawn to keep many regions open and busy.
fn random_call(edit rng: random.Rng, rows: Int, columns: Int) -> Call {
  pick = rng.below(if rng.chance(0.9) { 6 } else { 1000 })
  match rng.below(24) {
    0 => :set_brightness(rng.between(0, 100))
    1 => :set_layout(Layout { rows: rng.between(1, rows), columns: rng.between(1, columns) })
    2 => :set_layout(Layout { rows, columns })
    3..=5 => {
      width = rng.between(1, if rng.chance(0.8) { 3 } else { 16 })
      :open(Area { row: rng.below(rows), column: rng.below(columns), width })
    }
    6..=7 => :close(pick)
    8 => :show_blank(pick)
    9..=10 => :show_number(pick, rng.between(-20, 120))
    11 => :show_text(pick, "HOME SIDE"[..rng.below(5)])
    12..=14 => :add(pick, rng.between(-3, 7))
    15 => :sound_horn(Tone.all[rng.below(Tone.all.size)])
    16 => :brightness
    17 => :layout
    18 => :content(pick)
    19 => :poll
    else => :update(List.filled_by(rng.below(6), _ => random_step(edit rng, rows, columns)))
  }
}

test "a long, busy match gets the model's answers, with faults and without" (
  seed: Int,
  board_number: BoardNumber,
) {
  set_time_limit(120s)
  var rng = random.new(seed)
  (rows, columns) = if rng.chance(0.5) { (2, 12) } else { (64, 64) }
  calls = List.filled_by(600, _ => random_call(edit rng, rows, columns))
  faults = simulation.random_faults(seed, 40, max_gap: rng.between(5, 150))
  expect expect_faults_hidden(calls, faults, rng.between(2, 10), board_number) >= 1
}

// Returns a clear, either alone or anywhere in an update.
fn random_clear(edit rng: random.Rng) -> Call {
  if rng.chance(0.3) { return :clear }
  var steps = List.filled_by(rng.below(4), _ => random_step(edit rng, 9, 34))
  steps.insert(rng.between(0, steps.size), :clear)
  :update(steps)
}

test "a day of many matches gets the model's answers, with faults and without" (
  seed: Int,
  board_number: BoardNumber,
) {
  set_time_limit(120s)
  var rng = random.new(seed)
  calls = List.filled_by(400, _ => {
    if rng.chance(0.05) { random_clear(edit rng) } else { random_call(edit rng, 9, 34) }
  })

  faults = simulation.random_faults(seed, 40, max_gap: rng.between(5, 80))
  expect expect_faults_hidden(calls, faults, rng.between(2, 10), board_number) >= 1
}
