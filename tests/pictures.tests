// Watches what the crowd sees during a recovery.

import scoreboard_shadow { Area, Brightness, Content, Layout, Region, Shadow, Tone }
import ../board { Board }
import ../driver { Driver, Startup }
import ../simulation { DriverHandle, Fault, FaultKind, SimulatedDriver }
import ../support/fixtures { Simulated, startup_calls }
import ./helpers { at, open_with }

// The startup, and two calls for each of forty regions.
const setup_calls = startup_calls + 2 * 40

// Returns a board with forty regions that each show 0, and the first one's handle.
fn forty_zeros(faults: List<Fault>) -> (Simulated, Region) {
  var shadow = Shadow(SimulatedDriver(faults), pace: 2)
  regions = List.filled_by(40, i => shadow.open(Area { row: i / 10, column: i % 10 * 3, width: 3 }))
  for region in regions { shadow.show(region, :number(0)) }
  (shadow, regions[0])
}

fn digits(shadow: Simulated) -> Text { shadow.driver.board.lines().join("").replace(" ", "") }

test "the last picture, or its garbage, stays up until a replacement has caught up" {
  kind = each(FaultKind.before_command, FaultKind.wild_writes)
  var faults: List<Fault> = [Fault { after_calls: setup_calls, kind }]
  if each(false, true) {
    // A replacement dies on each call of the replay in turn.
    for after_calls in 0..setup_calls { faults.push(Fault { after_calls, kind }) }
  }

  var (shadow, first) = forty_zeros(faults)
  expect shadow.add(first, 1) == 1
  last_picture = shadow.driver.board.picture()
  expect digits(shadow) == if kind is :wild_writes { "#".repeat(12) } else { "0".repeat(40) }
  while not shadow.poll() { expect shadow.driver.board.picture() == last_picture }
  expect digits(shadow) == "1" + "0".repeat(39) and shadow.crash_count == faults.size
}

test "the new picture doesn't wait for the blasts that are owed" {
  fault = Fault { after_calls: setup_calls, kind: :before_command, loading_polls: 10 }
  var (shadow, first) = forty_zeros([fault])
  _ = shadow.add(first, 1)
  for _ in 0..10 { shadow.sound_horn(:goal) }
  while shadow.driver.board.blasts.is_empty() { _ = shadow.poll() }
  expect digits(shadow).starts_with("10")
  _ = shadow.add(first, 1)
  expect digits(shadow).starts_with("20") and shadow.phase == :replaying
}

test "a new shadow takes over a board whose picture was left held" {
  var (earlier, _) = forty_zeros([Fault { after_calls: setup_calls, kind: :before_command }])
  expect not earlier.poll() and not earlier.poll()
  fault = Fault { after_calls: each(0..startup_calls), kind: :before_command }
  var shadow = Shadow(SimulatedDriver([fault], earlier.driver.board))
  expect digits(shadow) == "0".repeat(40)
  expect shadow.poll() and digits(shadow) == ""
}

// It passes on two of the three calls for holding a picture, and leaves out the release.
type NeverReleases { inner: SimulatedDriver }

NeverReleases is Driver {
  Handle = DriverHandle

  fn start_behind_picture(edit self) -> Startup { @inner.start_behind_picture() }
  fn hold_picture(edit self) { @inner.hold_picture() }

  fn start(edit self) -> Startup { @inner.start() }
  fn set_brightness(edit self, level: Brightness) { @inner.set_brightness(level) }
  fn set_layout(edit self, layout: Layout) { @inner.set_layout(layout) }
  fn open(edit self, area: Area) -> DriverHandle { @inner.open(area) }
  fn close(edit self, handle: DriverHandle) { @inner.close(handle) }
  fn show(edit self, handle: DriverHandle, content: Content) { @inner.show(handle, content) }
  fn add(edit self, handle: DriverHandle, points: Int) -> Int { @inner.add(handle, points) }
  fn sound_horn(edit self, cue: Int, tone: Tone) { @inner.sound_horn(cue, tone) }
  fn brightness(edit self) -> Brightness { @inner.brightness() }
  fn layout(edit self) -> Layout { @inner.layout() }
  fn content(edit self, handle: DriverHandle) -> Content { @inner.content(handle) }
}

test "a driver that never releases the picture leaves the board blank, and nothing reports it" {
  var shadow = Shadow(NeverReleases { inner: SimulatedDriver() })
  score = open_with(edit shadow, at(0, 0, 3), :number(0))
  expect shadow.add(score, 1) == 1
  shadow.sound_horn(:goal)
  expect shadow.poll() and shadow.driver.inner.board.blasts == [:goal]
  expect shadow.driver.inner.board.picture() == Board().picture()
}
