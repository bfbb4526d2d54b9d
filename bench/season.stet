// Keeps a season of matches, as an application would: 200 million calls on a board with 200 open
// regions, once without faults and once with 20,000 crashes. It prints the times and a digest of
// the answers, and fails if the two runs differ. An argument gives another number of calls.

import random
import scoreboard_shadow { Area, Layout, Refusal, Region, Shadow }
import ../board { Board }
import ../simulation { Fault, SimulatedDriver }
import ../support/fixtures { Simulated, whole_board }

const season_calls = 200_000_000
const calls_per_crash = 10_000

// The regions come in this order. The last few are captions, which are closed and opened again.
const clock_count = 4
const score_count = 32
const statistic_count = 64
const name_count = 96
const caption_count = 4
const first_score = clock_count
const first_statistic = first_score + score_count
const first_name = first_statistic + statistic_count
const first_caption = first_name + name_count
const region_count = first_caption + caption_count

// Texts of 3 to 16 characters.
const names: List<Text> =
  List.filled_by(64, i => "Oyelaran-Whitford de la Cruz"[i % 11..][..3 + i % 14])

const powers_of_ten = [10, 100, 1000, 10_000, 100_000]

type Season {
  shadow: Simulated,
  areas: List<Area>,
  regions: List<Region>,
  is_open: [Bool; caption_count] = [true; caption_count],
  // A hash of every answer and refusal so far.
  answers: u64 = 0,
}

data Outcome { answers: u64, board: Board, crashes: Int, time: Duration }
data Mismatch {}
data BadCallCount {}

fn width_of(region: Int) -> Int {
  if region < first_score {
    5
  } else if region < first_statistic {
    3
  } else if region < first_name {
    2 + region % 4
  } else {
    16
  }
}

// Packs the regions into rows, with no gaps.
fn plan_areas() -> List<Area> {
  var areas = List<Area>(), row = 0, column = 0
  for region in 0..region_count {
    width = width_of(region)
    if column + width > whole_board.columns { (row, column) = (row + 1, 0) }
    areas.push(Area { row, column, width })
    column += width
  }

  areas
}

fn Season.new(take faults: List<Fault>) -> Season {
  var shadow = Shadow(SimulatedDriver(faults))
  shadow.set_layout(whole_board)
  areas = plan_areas()
  regions = areas.map(area => shadow.open(area))
  for region in regions[..first_name] { shadow.show(region, :number(0)) }
  Season { shadow, areas, regions }
}

fn Season.note(edit self, answer: Int) { @answers = @answers *% 31 +% u64.wrap(answer) }

// Turns 16 of the dice's bits into a number below the limit.
fn roll(dice: u64, part: Int, limit: Int) -> Int {
  (Int(u16.wrap(dice >> (16 * part))) * limit) >> 16
}

// Makes one call, chosen by 64 random bits.
fn Season.call(edit self, dice: u64) fails Refusal {
  match roll(dice, 0, 10_000) {
    0..=3599 => {
      time = roll(dice, 2, powers_of_ten[roll(dice, 3, 5)])
      @shadow.show(@regions[roll(dice, 1, clock_count)], :number(time))
    }
    3600..=4499 => {
      figure = first_score + roll(dice, 1, score_count + statistic_count)
      @shadow.show(@regions[figure], :number(roll(dice, 2, 40)))
    }
    4500..=6499 => {
      figure = first_score + roll(dice, 1, score_count + statistic_count)
      @note(@shadow.add(@regions[figure], 1 + roll(dice, 2, 3)))
    }
    6500..=7499 => {
      name = first_name + roll(dice, 1, name_count)
      @shadow.show_text(@regions[name], names[roll(dice, 2, names.size)])
    }
    7500..=8999 => @note(match @shadow.content(@regions[roll(dice, 1, first_caption)]) {
      :blank => -1
      :text(_) => -2
      :number(n) => n
    })
    9000..=9399 => @toggle_caption(roll(dice, 1, caption_count))
    9400..=9499 => _ = @shadow.poll()
    9500..=9599 => @shadow.set_brightness(roll(dice, 1, 101))
    9600..=9699 => @note(@shadow.brightness())
    9700..=9749 => @shadow.set_layout(Layout { rows: 63 + roll(dice, 1, 2), columns: 64 })
    9750..=9798 => @note(@shadow.layout().rows)
    9799 => @shadow.sound_horn(:goal)
    // The rest are refused.
    9800..=9849 => @shadow.show(@regions[roll(dice, 1, first_name)], :number(1_000_000))
    9850..=9899 => @note(@shadow.add(@regions[first_name + roll(dice, 1, name_count)], 1))
    9900..=9949 => @shadow.show_text(@regions[first_name], "Müller")
    else => _ = @shadow.open(@areas[roll(dice, 1, first_caption)])
  }
}

fn Season.toggle_caption(edit self, caption: Int) fails Refusal {
  at = first_caption + caption
  if @is_open[caption] {
    @shadow.close(@regions[at])
  } else {
    @regions[at] = @shadow.open(@areas[at])
  }

  @is_open[caption] = not @is_open[caption]
}

fn play(calls: Size, take faults: List<Fault>) -> Outcome {
  start = Clock.monotonic()
  var season = Season(faults), rng = random.new(1)
  for _ in 0..calls {
    season.call(rng.next()) catch refusal { season.note(-3 - Int(refusal)) }
  }

  while not season.shadow.poll() {}
  Outcome {
    time: Clock.monotonic() - start,
    answers: season.answers,
    board: season.shadow.driver.board,
    crashes: season.shadow.crash_count,
  }
}

fn report(outcome: Outcome, calls: Size) {
  nanoseconds = outcome.time.float_seconds() * 1e9 / F64(calls)
  Log.line("{outcome.crashes} crashes: {nanoseconds.to_fixed(2)} ns a call")
  Console.print(
    "{outcome.crashes} crashes, {outcome.board.blasts.size} blasts, answers {outcome.answers.hex(16)}"
  )
}

fn main() {
  calls = match Env.args() {
    [] => season_calls
    [count] => Size.of(count.to_int() else fail BadCallCount {}) else fail BadCallCount {}
    else => fail BadCallCount {}
  }

  healthy = play(calls, [])
  report(healthy, calls)

  // A quarter of the faults follow within a few calls of the one before, during its replay. The
  // gaps are short enough for all of them to strike before the season ends.
  faulty = play(calls, simulation.random_faults(1, calls / calls_per_crash, max_gap: 25_000))
  report(faulty, calls)
  if faulty.answers != healthy.answers or faulty.board != healthy.board { fail Mismatch {} }
}
