// Puts the shadow in front of a board whose horn is used by someone else while the driver is down.

import scoreboard_shadow { Area, Brightness, Content, Layout, Refusal, Shadow, Tone }
import ../board { Board }
import ../driver { Crash, Driver, Startup }

type Few = Int where 0 <= it <= 6

// The driver crashes after some calls, and then a technician tests the alarm some number of times.
data Outage { after_calls: Few, alarms: Few }

// It only passes on blasts, and ignores the other changes.
type HornDriver { outages: Deque<Outage>, board: Board = Board(), calls: Int = 0 }

fn HornDriver.call(edit self) fails Crash {
  @calls += 1
  outage = @outages.first() else return
  if @calls <= outage.after_calls { return }

  for _ in 0..outage.alarms { @board.execute(:sound_horn(@board.last_cue + 1, :alarm)) }
  @outages.pop_front()
  @calls = 0
  fail Crash {}
}

HornDriver is Driver {
  Handle = Int

  fn start(edit self) -> Startup fails Crash {
    @call()
    :ready(@board.last_cue)
  }

  fn sound_horn(edit self, cue: Int, tone: Tone) fails Crash {
    @call()
    @board.execute(:sound_horn(cue, tone))
  }

  fn brightness(edit self) -> Brightness fails Crash {
    @call()
    100
  }

  fn set_brightness(edit self, _level: Brightness) fails Crash { @call() }
  fn set_layout(edit self, _layout: Layout) fails Crash | Refusal { @call() }
  fn open(edit self, _area: Area) -> Int fails Crash | Refusal { 0 }
  fn close(edit self, _handle: Int) fails Crash | Refusal {}
  fn show(edit self, _handle: Int, _content: Content) fails Crash | Refusal {}
  fn add(edit self, _handle: Int, points: Int) -> Int fails Crash | Refusal { points }
  fn layout(edit self) -> Layout fails Crash { @board.layout }
  fn content(edit self, _handle: Int) -> Content fails Crash | Refusal { :blank }
}

test "goals are still sounded after the horn was tested during an outage" {
  var shadow = Shadow(HornDriver { outages: Deque.of([Outage { after_calls: 3, alarms: 2 }]) })
  expect not shadow.poll()
  while not shadow.poll() {}
  for _ in 0..3 { shadow.sound_horn(:goal) }
  expect shadow.driver.board.blasts == [:alarm, :alarm, :goal, :goal, :goal]
}
