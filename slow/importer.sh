#!/bin/sh
# Proves a small application that imports the package. An importer proves the claims that it relies
# on again, with fewer assumptions, so they can fail there even though they pass here. Its own
# drivers can't hold a picture, and one doesn't describe its board. They mustn't have to.
set -e
package=$PWD
folder=$(mktemp -d)
trap 'rm -r "$folder"' EXIT
stet new "$folder/app" tool empty
cd "$folder/app"
stet add "$package" stadium/scoreboard_shadow
rm -f src/main.tests
cat > src/main.stet <<'END'
import stadium/scoreboard_shadow { Area, Brightness, Content, Layout, Refusal, Shadow, Tone }
import stadium/scoreboard_shadow/display { OpenRegion }
import stadium/scoreboard_shadow/driver { Crash, Driver, Horn, Settings, Startup }
import stadium/scoreboard_shadow/simulation { DriverHandle, SimulatedDriver }

type Unplugged {}

Unplugged is Driver {
  Handle = Int

  fn start(edit self) -> Startup fails Crash { :ready(0) }
  fn set_brightness(edit self, _level: Brightness) fails Crash {}
  fn set_layout(edit self, _layout: Layout) fails Crash | Refusal {}
  fn open(edit self, _area: Area) -> Int fails Crash | Refusal { 0 }
  fn close(edit self, _handle: Int) fails Crash | Refusal {}
  fn show(edit self, _handle: Int, _content: Content) fails Crash | Refusal {}
  fn add(edit self, _handle: Int, _points: Int) -> Int fails Crash | Refusal { 0 }
  fn sound_horn(edit self, _cue: Int, _tone: Tone) fails Crash {}
  fn brightness(edit self) -> Brightness fails Crash { 0 }
  fn layout(edit self) -> Layout fails Crash { Layout { rows: 1, columns: 1 } }
  fn content(edit self, _handle: Int) -> Content fails Crash | Refusal { :blank }
}

type Described { inner: SimulatedDriver }

Described is Driver {
  Handle = DriverHandle
  is_described = true

  spec fn board_horn(self) -> Horn { @inner.board_horn() }
  spec fn board_settings(self) -> Settings? { @inner.board_settings() }
  spec fn board_region(self, handle: DriverHandle) -> OpenRegion? { @inner.board_region(handle) }

  fn start(edit self) -> Startup { @inner.start() }
  fn set_brightness(edit self, level: Brightness) { @inner.set_brightness(level) }
  fn set_layout(edit self, layout: Layout) { @inner.set_layout(layout) }
  fn open(edit self, area: Area) -> DriverHandle { @inner.open(area) }
  fn close(edit self, handle: DriverHandle) { @inner.close(handle) }
  fn show(edit self, handle: DriverHandle, content: Content) { @inner.show(handle, content) }
  fn add(edit self, handle: DriverHandle, points: Int) -> Int { @inner.add(handle, points) }
  fn sound_horn(edit self, cue: Int, tone: Tone) { @inner.sound_horn(cue, tone) }
  fn brightness(edit self) -> Brightness { @inner.brightness() }
  fn layout(edit self) -> Layout { @inner.layout() }
  fn content(edit self, handle: DriverHandle) -> Content { @inner.content(handle) }
}

fn first_goal<D: Driver>(edit shadow: Shadow<D>) -> Int {
  claim if succeeds { result == 1 }

  home = shadow.open(Area { row: 0, column: 0, width: 3 })
  shadow.show(home, :number(0))
  shadow.sound_horn(:goal)
  shadow.set_brightness(40)
  _ = shadow.poll()
  shadow.add(home, 1)
}

fn end_match<D: Driver>(edit shadow: Shadow<D>) {
  claim shadow.region_count() == 0

  shadow.clear()
}

fn main() {
  var own = Shadow(Unplugged {}), simulated = Shadow(SimulatedDriver())
  Console.print("{first_goal(edit own)} {first_goal(edit simulated)}")
  var described = Shadow(Described { inner: SimulatedDriver() })
  Console.print("{first_goal(edit described)}")
  _ = own.update([:set_brightness(60), :sound_horn(:period_end)])
  _ = described.update([:set_brightness(60), :sound_horn(:period_end)])
  end_match(edit own)
  end_match(edit described)
}
END
stet prove --thorough
