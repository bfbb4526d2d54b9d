// A driver for the simulated board.

pub module

import ./board { Board }
import ./configuration { Configuration, Region }
import ./display { Area, Brightness, Content, Layout, Refusal, Tone }
import ./driver { Crash, Driver, Startup }

// Each start gives out handles that no earlier driver did, and refuses the old ones.
pub type DriverHandle { region: Region }

pub type SimulatedDriver {
  pub readonly board: Board,
  memory: Configuration = Configuration(),
  is_running: Bool = false,
}

// Returns a driver that hasn't been started.
pub fn SimulatedDriver.new(take board: Board = Board()) -> SimulatedDriver {
  SimulatedDriver { board }
}

pub SimulatedDriver is Driver {
  Handle = DriverHandle

  fn start(edit self) -> Startup fails Crash {
    @memory.reset()
    @board.execute(:reset)
    @is_running = true
    :ready(@board.last_cue)
  }

  fn set_brightness(edit self, level: Brightness) fails Crash {
    @begin_call()
    @memory.brightness = level
    @board.execute(:set_brightness(level))
  }

  fn set_layout(edit self, layout: Layout) fails Crash | Refusal {
    @begin_call()
    @memory.set_layout(layout)
    @board.execute(:set_layout(layout))
  }

  fn open(edit self, area: Area) -> DriverHandle fails Crash | Refusal {
    @begin_call()
    DriverHandle { region: @memory.open(area) }
  }

  fn close(edit self, handle: DriverHandle) fails Crash | Refusal {
    @begin_call()
    @draw(@memory.close(handle.region), :blank)
  }

  fn show(edit self, handle: DriverHandle, content: Content) fails Crash | Refusal {
    @begin_call()
    @draw(@memory.show(handle.region, content), content)
  }

  fn add(edit self, handle: DriverHandle, points: Int) -> Int fails Crash | Refusal {
    @begin_call()
    (total, area) = @memory.add(handle.region, points)
    @draw(area, :number(total))
    total
  }

  fn sound_horn(edit self, cue: Int, tone: Tone) fails Crash {
    @begin_call()
    @board.execute(:sound_horn(cue, tone))
  }

  fn brightness(edit self) -> Brightness fails Crash {
    @begin_call()
    @memory.brightness
  }

  fn layout(edit self) -> Layout fails Crash {
    @begin_call()
    @memory.layout
  }

  fn content(edit self, handle: DriverHandle) -> Content fails Crash | Refusal {
    @begin_call()
    @memory.content(handle.region)
  }
}

inline fn SimulatedDriver.begin_call(edit self) fails Crash {
  if not @is_running { fail Crash {} }
}

fn SimulatedDriver.draw(edit self, area: Area, content: Content) {
  @board.execute(:write(area, content.glyphs(area.width)))
}
