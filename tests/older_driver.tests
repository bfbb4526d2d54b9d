// Makes updates and clears through a driver that was written before pictures could be held.

import scoreboard_shadow { Area, Brightness, Content, Layout, Refusal, Shadow, Tone }
import ../board { Board }
import ../driver { Crash, Driver, Startup }
import ../simulation { DriverHandle, Fault, FaultKind, SimulatedDriver }
import ../support/fixtures { full_board, startup_calls_without_holds }
import ./clearing
import ./updates

// It passes on just the calls that a driver has to have.
pub data Older { inner: SimulatedDriver }

pub Older is Driver {
  Handle = DriverHandle

  fn start(edit self) -> Startup fails Crash { @inner.start() }
  fn set_brightness(edit self, level: Brightness) fails Crash { @inner.set_brightness(level) }
  fn set_layout(edit self, layout: Layout) fails Crash | Refusal { @inner.set_layout(layout) }
  fn open(edit self, area: Area) -> DriverHandle fails Crash | Refusal { @inner.open(area) }
  fn close(edit self, handle: DriverHandle) fails Crash | Refusal { @inner.close(handle) }

  fn show(edit self, handle: DriverHandle, content: Content) fails Crash | Refusal {
    @inner.show(handle, content)
  }

  fn add(edit self, handle: DriverHandle, points: Int) -> Int fails Crash | Refusal {
    @inner.add(handle, points)
  }

  fn sound_horn(edit self, cue: Int, tone: Tone) fails Crash { @inner.sound_horn(cue, tone) }
  fn brightness(edit self) -> Brightness fails Crash { @inner.brightness() }
  fn layout(edit self) -> Layout fails Crash { @inner.layout() }

  fn content(edit self, handle: DriverHandle) -> Content fails Crash | Refusal {
    @inner.content(handle)
  }
}

// The startup, and two calls for each of four regions.
const setup_calls = startup_calls_without_holds + 2 * 4

test "updates give the same answers and final boards through an older driver, even if it crashes" {
  crashes = each(0, 1)
  fault = Fault { after_calls: setup_calls + each(1, 2), kind: each(FaultKind.all) }
  fresh = Shadow(Older { inner: SimulatedDriver(List.filled(crashes, fault)) })
  var shadows = List.filled(3, fresh)
  updates.correct_a_goal(edit shadows[0], older => older.inner.board)
  updates.turn_the_page(edit shadows[1], older => older.inner.board)
  updates.shrink_the_layout(edit shadows[2], older => older.inner.board)
  expect shadows.all(shadow => shadow.crash_count == crashes)
}

test "clears give the same answers and final boards through an older driver, even if it crashes" {
  // Their setup takes as many calls, and then a clear takes three closes and two settings.
  crashes = each(0, 1)
  fault = Fault { after_calls: setup_calls + each(0..5), kind: each(FaultKind.all) }
  fresh = Shadow(Older { inner: SimulatedDriver(List.filled(crashes, fault)) })
  var shadows = List.filled(2, fresh)
  clearing.clear_twice(edit shadows[0], older => older.inner.board)
  clearing.change_the_match(edit shadows[1], older => older.inner.board)
  expect shadows.all(shadow => shadow.crash_count == crashes)
}

test "an older driver shows none of the last match after a clear that cuts its replay short" {
  fault = full_board.next_call_fault(:wild_writes, startup_calls_without_holds)
  driver = Older { inner: SimulatedDriver([fault]) }
  clearing.clear_during_replay(driver, each(8, 2), older => older.inner.board)
}

test "an older driver can take over a board whose picture was left held" {
  var held = Board()
  held.hold_picture()
  var shadow = Shadow(Older { inner: SimulatedDriver([], held) })
  _ = shadow.update([:open(Area { row: 0, column: 0, width: 1 }, :number(7))])
  expect shadow.driver.inner.board.lines()[0].trim() == "7"
}
