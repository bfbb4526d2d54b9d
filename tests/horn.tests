// Puts the shadow in front of a board whose horn is used by someone else while the driver is down.

import scoreboard_shadow { Area, Brightness, Content, Layout, Refusal, Shadow, Tone }
import ../board { Board }
import ../driver { Crash, Driver, Startup }
import ../support/fixtures { startup_calls_without_holds }

// It's small, so that most outages strike during a startup or one of the first blasts.
type UpToSix = Int where 0 <= it <= 6

// The driver crashes after some calls, and then a technician tests the alarm some number of times.
// If the crash interrupts a blast, the board may have sounded it first.
data Outage { after_calls: UpToSix, alarms: UpToSix, is_blast_sounded: Bool = false }

// It only passes on blasts, and ignores the other changes.
type HornDriver {
  outages: Deque<Outage>,
  board: Board = Board(),
  calls: Int = 0,
  confirmed_blasts: Int = 0,
  // Whether the next blast was interrupted, and hasn't reached the board.
  is_blast_cut_off: Bool = false,
  // The positions of the blasts that were cut off when an alarm took their cue.
  overtaken: Set<Int> = Set(),
}

fn HornDriver.due_outage(self) -> Outage? {
  outage = try @outages.first()
  if @calls == outage.after_calls { outage } else { none }
}

fn HornDriver.call(edit self) fails Crash {
  outage = @due_outage() else {
    @calls += 1
    return
  }

  for _ in 0..outage.alarms { @board.execute(:sound_horn(@board.last_cue + 1, :alarm)) }
  if @is_blast_cut_off and outage.alarms > 0 { @overtaken.add(@confirmed_blasts) }
  @outages.pop_front()
  @calls = 0
  fail Crash {}
}

HornDriver is Driver {
  Handle = Int

  fn start(edit self) -> Startup fails Crash {
    @call()
    :ready(@board.last_cue)
  }

  fn sound_horn(edit self, cue: Int, tone: Tone) fails Crash {
    if @due_outage()?.is_blast_sounded else true { @board.execute(:sound_horn(cue, tone)) }
    @is_blast_cut_off = cue > @board.last_cue
    @call()
    @confirmed_blasts += 1
  }

  fn brightness(edit self) -> Brightness fails Crash {
    @call()
    100
  }

  fn set_brightness(edit self, _level: Brightness) fails Crash { @call() }
  fn set_layout(edit self, _layout: Layout) fails Crash | Refusal { @call() }
  fn open(edit self, _area: Area) -> Int fails Crash | Refusal { 0 }
  fn close(edit self, _handle: Int) fails Crash | Refusal {}
  fn show(edit self, _handle: Int, _content: Content) fails Crash | Refusal {}
  fn add(edit self, _handle: Int, points: Int) -> Int fails Crash | Refusal { points }
  fn layout(edit self) -> Layout fails Crash { @board.layout }
  fn content(edit self, _handle: Int) -> Content fails Crash | Refusal { :blank }
}

test "goals are still sounded after the horn was tested during an outage" {
  outage = Outage { after_calls: startup_calls_without_holds, alarms: 2 }
  var shadow = Shadow(HornDriver { outages: Deque.of([outage]) })
  expect not shadow.poll()
  while not shadow.poll() {}
  for _ in 0..3 { shadow.sound_horn(:goal) }
  expect shadow.driver.board.blasts == [:alarm, :alarm, :goal, :goal, :goal]
}

type Event = goal | period_end | poll

// The shadow can't tell an overtaken blast from one that was sounded. Rule 3 in NOTES.md allows it
// to be lost.
test "each blast is heard once and in order, unless an alarm overtakes it as it's being sent" (
  outages: List<Outage>,
  events: List<Event>,
) {
  var shadow = Shadow(HornDriver { outages: Deque.of(outages) }, pace: 2), asked = List<Tone>()
  for event in events {
    if Tone.from_name(event.name) is some(tone) {
      shadow.sound_horn(tone)
      asked.push(tone)
    } else {
      _ = shadow.poll()
    }
  }

  while not shadow.poll() {}
  var expected = List<Tone>()
  for position, tone in asked {
    if not shadow.driver.overtaken.has(position) { expected.push(tone) }
  }

  expect shadow.driver.board.blasts.filter(tone => tone != :alarm) == expected
}
