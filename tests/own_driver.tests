// Puts the shadow in front of a driver that a user might write, to see just what it's sent.

import scoreboard_shadow { Area, Brightness, Content, Layout, Refusal, Region, Shadow, Tone }
import sim
import tasks
import ../driver { Crash, Driver, Startup }
import ./helpers { at, open_with }

// It lists its calls, crashes on the one at crash_at, and names a region by the call that opened
// it. Its answers are fixed, so that a test can tell them from the record's.
type Spy {
  calls: List<Text> = [],
  queries: List<Text> = [],
  crash_at: Int? = none,
  dies_at_first_poll: Bool = false,
  refuses_layouts: Bool = false,
  refuses_opens: Bool = false,
  refuses_queries: Bool = false,
}

fn Spy.note(edit self, call: Str) fails Crash {
  @calls.push(call)
  if @crash_at == @calls.size { fail Crash {} }
}

Spy is Driver {
  Handle = Int

  fn start(edit self) -> Startup fails Crash {
    @note("start")
    :ready(0)
  }

  fn set_brightness(edit self, level: Brightness) fails Crash { @note("brightness {level}") }

  fn set_layout(edit self, layout: Layout) fails Crash | Refusal {
    if @refuses_layouts { fail Refusal.outside_layout }
    @note("layout {layout.rows}x{layout.columns}")
  }

  fn open(edit self, area: Area) -> Int fails Crash | Refusal {
    if @refuses_opens { fail Refusal.overlap }
    @note("open row {area.row}")
    @calls.size
  }

  fn close(edit self, handle: Int) fails Crash | Refusal { @note("close #{handle}") }

  fn show(edit self, handle: Int, content: Content) fails Crash | Refusal {
    @note("show #{handle} {content}")
  }

  fn add(edit self, handle: Int, points: Int) -> Int fails Crash | Refusal {
    @note("add #{handle} {points}")
    0
  }

  fn sound_horn(edit self, cue: Int, tone: Tone) fails Crash { @note("horn {cue} {tone}") }

  fn brightness(edit self) -> Brightness fails Crash {
    @queries.push("brightness")
    if @dies_at_first_poll and @queries.size == 1 { fail Crash {} }
    77
  }

  fn layout(edit self) -> Layout fails Crash {
    @queries.push("layout")
    Layout { rows: 7, columns: 7 }
  }

  fn content(edit self, handle: Int) -> Content fails Crash | Refusal {
    @queries.push("content #{handle}")
    if @refuses_queries { fail Refusal.unknown_region }
    :number(77)
  }
}

// A Spy that can hold a picture.
type HoldingSpy { spy: Spy }

HoldingSpy is Driver {
  Handle = Int

  fn start_behind_picture(edit self) -> Startup {
    @spy.note("start behind the picture")
    :ready(0)
  }

  fn hold_picture(edit self) { @spy.note("hold") }
  fn release_picture(edit self) { @spy.note("release") }

  fn start(edit self) -> Startup { @spy.start() }
  fn set_brightness(edit self, level: Brightness) { @spy.set_brightness(level) }
  fn set_layout(edit self, layout: Layout) { @spy.set_layout(layout) }
  fn open(edit self, area: Area) -> Int { @spy.open(area) }
  fn close(edit self, handle: Int) { @spy.close(handle) }
  fn show(edit self, handle: Int, content: Content) { @spy.show(handle, content) }
  fn add(edit self, handle: Int, points: Int) -> Int { @spy.add(handle, points) }
  fn sound_horn(edit self, cue: Int, tone: Tone) { @spy.sound_horn(cue, tone) }
  fn brightness(edit self) -> Brightness { @spy.brightness() }
  fn layout(edit self) -> Layout { @spy.layout() }
  fn content(edit self, handle: Int) -> Content { @spy.content(handle) }
}

test "a healthy driver is asked each query, but the record answers it" {
  var shadow = Shadow(Spy {})
  region = shadow.open(Area { row: 0, column: 0, width: 2 })
  expect shadow.brightness() == 100 and shadow.layout() == Layout { rows: 8, columns: 32 }
  expect shadow.content(region) == :blank
  expect shadow.driver.queries == ["brightness", "layout", "content #4"]
}

test "a query that the driver refuses is answered just as it is during an outage" {
  var shadow = Shadow(Spy { refuses_queries: true })
  region = shadow.open(Area { row: 0, column: 0, width: 2 })
  expect shadow.content(region) == :blank and shadow.phase == :healthy
}

test "a replacement is sent only the live state, and then the new work" {
  var shadow = Shadow(Spy { crash_at: 10 }, pace: 2)
  shadow.set_brightness(10)
  shadow.set_brightness(20)
  shadow.close(shadow.open(Area { row: 0, column: 0, width: 2 }))
  score = shadow.open(Area { row: 1, column: 0, width: 2 })
  shadow.show(score, :number(5))
  shadow.sound_horn(:goal)
  expect shadow.driver.calls[8..] == ["show #8 5", "horn 1 goal"]

  expect not shadow.poll()
  expect shadow.add(score, 1) == 6
  while not shadow.poll() {}
  expect shadow.driver.calls[10..] == [
    "start",
    "layout 8x32",
    "brightness 20",
    "open row 1",
    "show #14 5",
    "add #14 1",
    "horn 1 goal",
  ]
}

test "a clear closes what a replay has opened, and the rest of the last match is never sent" {
  var shadow = Shadow(Spy { crash_at: 8 }, pace: 2)
  regions = List.filled_by(5, row => shadow.open(Area { row, column: 0, width: 2 }))
  expect not shadow.poll() and not shadow.poll()
  shadow.close(regions[0])
  shadow.clear()
  expect shadow.phase == :healthy
  expect shadow.driver.calls[8..] == [
    "start",
    "layout 8x32",
    "brightness 100",
    "open row 0",
    "open row 1",
    "open row 2",
    "open row 3",
    "close #12",
    "close #13",
    "close #14",
    "close #15",
    "layout 8x32",
    "brightness 100",
  ]
}

// Returns the calls that the driver is sent for an update that adds 1 to a 2, and then clears.
fn calls_to_add_and_clear(edit shadow: Shadow<HoldingSpy>, score: Region) -> List<Text> {
  earlier = shadow.driver.spy.calls.size
  expect shadow.update([:add(score, 1), :clear]).totals == [3]
  shadow.driver.spy.calls[earlier..]
}

test "a healthy driver is sent the steps that come before a clear" {
  var shadow = Shadow(HoldingSpy { spy: Spy {} }, pace: 2)
  score = open_with(edit shadow, at(0, 0, 3), :number(2))
  expect calls_to_add_and_clear(edit shadow, score)
    == ["hold", "add #5 1", "close #5", "layout 8x32", "brightness 100", "release"]
}

test "a replacement that's behind isn't sent the steps that come before a clear" {
  var shadow = Shadow(HoldingSpy { spy: Spy { dies_at_first_poll: true } }, pace: 2)
  score = open_with(edit shadow, at(0, 0, 3), :number(2))
  expect not shadow.poll() and not shadow.poll() and shadow.queue_size() == 2
  expect calls_to_add_and_clear(edit shadow, score) == ["layout 8x32", "brightness 100", "release"]
}

test "a cue isn't used again, even if a replacement reports a lower one" {
  var shadow = Shadow(Spy { crash_at: 5 })
  shadow.sound_horn(:goal)
  shadow.set_brightness(40)
  while not shadow.poll() {}
  shadow.sound_horn(:alarm)
  expect shadow.driver.calls.filter(call => call.starts_with("horn"))
    == ["horn 1 goal", "horn 2 alarm"]
}

test "a driver that refuses a valid call causes a panic, and isn't restarted forever" {
  sim.allow_panics(1)
  expect tasks.isolated(
    () => Shadow(Spy { refuses_layouts: true }).crash_count
  ) fails tasks.StopReport { .. }
}

test "a healthy driver that refuses a valid call causes a panic" {
  var shadow = Shadow(Spy { refuses_opens: true })
  expect shadow.poll()
  sim.allow_panics(1)
  expect tasks.isolated(() => {
    var refused = copy shadow
    _ = refused.open(Area { row: 0, column: 0, width: 2 })
  }) fails tasks.StopReport { .. }
}

test "a replacement is sent up to eight queued calls in each of the application's" {
  var shadow = Shadow(Spy { crash_at: 20 })
  for column in 0..17 { _ = shadow.open(Area { row: 0, column, width: 1 }) }
  expect shadow.phase == :starting and shadow.driver.calls.size == 20

  // The first poll starts it too. Its replay has the layout, the brightness and the 17 regions.
  expect not shadow.poll() and shadow.driver.calls.size == 29
  expect not shadow.poll() and shadow.driver.calls.size == 37
  expect shadow.poll() and shadow.driver.calls.size == 40
}
