// Asks a driver that doesn't give back just what it was sent.

import scoreboard_shadow { Area, Brightness, Content, Label, Layout, Phase, Refusal, Shadow, Tone }
import ../driver { Crash, Driver, Startup }
import ../simulation { DriverHandle, Fault, SimulatedDriver }
import ../support/fixtures { startup_calls_without_holds }
import ./helpers { at, open_with, text }

// It keeps the brightness in tens, reports whole modules of eight rows, and gives texts back in
// capitals.
type Coarse { inner: SimulatedDriver }

Coarse is Driver {
  Handle = DriverHandle

  fn start(edit self) -> Startup { @inner.start() }
  fn set_brightness(edit self, level: Brightness) { @inner.set_brightness(level / 10 * 10) }
  fn set_layout(edit self, layout: Layout) { @inner.set_layout(layout) }
  fn open(edit self, area: Area) -> DriverHandle { @inner.open(area) }
  fn close(edit self, handle: DriverHandle) { @inner.close(handle) }
  fn show(edit self, handle: DriverHandle, content: Content) { @inner.show(handle, content) }
  fn add(edit self, handle: DriverHandle, points: Int) -> Int { @inner.add(handle, points) }
  fn sound_horn(edit self, cue: Int, tone: Tone) { @inner.sound_horn(cue, tone) }
  fn brightness(edit self) -> Brightness { @inner.brightness() }

  fn layout(edit self) -> Layout {
    layout = @inner.layout()
    Layout { ..layout, rows: layout.rows.round_up(8) }
  }

  fn content(edit self, handle: DriverHandle) -> Content {
    content = @inner.content(handle)
    if content is :text(label) { :text(Label("{label}".upper_ascii())) } else { content }
  }
}

type Query = brightness | layout | content

test "a query gives what the application last left, in every phase, and notices a crash" {
  // The setup takes 4 calls, and the first query 1.
  after_calls = startup_calls_without_holds + 4 + 1
  fault = Fault { after_calls, kind: :before_command, loading_polls: 1 }
  var shadow = Shadow(Coarse { inner: SimulatedDriver([fault]) }, pace: 2)
  shadow.set_brightness(65)
  shadow.set_layout(Layout { rows: 3, columns: 20 })
  name = open_with(edit shadow, at(0, 0, 8), text("Smith"))

  query = each(Query.all)
  phases: List<Phase> = [:healthy, :starting, :starting, :replaying, :healthy, :healthy]
  for asked, phase in phases {
    match query {
      :brightness => expect shadow.brightness() == 65
      :layout => expect shadow.layout() == Layout { rows: 3, columns: 20 }
      :content => expect shadow.content(name) == text("Smith")
    }

    expect shadow.phase == phase and shadow.crash_count == min(asked, 1)
  }

  expect shadow.driver.inner.board.brightness == 60
}
