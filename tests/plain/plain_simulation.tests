// A plain version of simulation.stet's driver, for tuned.tests to compare it with. It writes each
// change to the board's panels.

import ../../simulation { Fault }
import ./plain_board { Board }
import ./plain_configuration { Configuration, Region }
import ../../display { Area, Brightness, Content, Layout, Refusal, Tone }
import ../../driver { Crash, Driver, Startup }

pub type DriverHandle { region: Region }

pub type SimulatedDriver {
  pub readonly board: Board,
  memory: Configuration = Configuration(),
  is_running: Bool = false,
  loading_polls_left: Size = 0,
  faults: Deque<Fault>,
  calls_until_fault: Int,
}

pub fn SimulatedDriver.new(
  take faults: List<Fault> = [],
  take board: Board = Board(),
) -> SimulatedDriver {
  queue = Deque.of(faults)
  SimulatedDriver { board, calls_until_fault: calls_until_first(queue), faults: queue }
}

pub fn SimulatedDriver.faults_left(self) -> Size { @faults.size }

pub SimulatedDriver is Driver {
  Handle = DriverHandle

  fn start(edit self) -> Startup fails Crash {
    if @loading_polls_left > 0 {
      @loading_polls_left -= 1
      return :loading
    }

    @is_running = true
    @begin_call()
    @memory.reset()
    @board.execute(:reset)
    @reply(Startup.ready(@board.last_cue))
  }

  fn start_behind_picture(edit self) -> Startup fails Crash {
    if @loading_polls_left > 0 {
      @loading_polls_left -= 1
      return :loading
    }

    @is_running = true
    @begin_call()
    @memory.reset()
    @board.reset_draft()
    @reply(Startup.ready(@board.last_cue))
  }

  fn hold_picture(edit self) fails Crash {
    @begin_call()
    @board.hold_picture()
    @check_running()
  }

  fn release_picture(edit self) fails Crash {
    @begin_call()
    @board.release_picture()
    @check_running()
  }

  fn set_brightness(edit self, level: Brightness) fails Crash {
    @begin_call()
    @memory.brightness = level
    @board.execute(:set_brightness(level))
    @check_running()
  }

  fn set_layout(edit self, layout: Layout) fails Crash | Refusal {
    @begin_call()
    @memory.set_layout(layout) catch refusal { @refuse(refusal) }
    @board.execute(:set_layout(layout))
    @check_running()
  }

  fn open(edit self, area: Area) -> DriverHandle fails Crash | Refusal {
    @begin_call()
    region = @memory.open(area) catch refusal { @refuse(refusal) }
    @reply(DriverHandle { region })
  }

  fn close(edit self, handle: DriverHandle) fails Crash | Refusal {
    @begin_call()
    area = @memory.close(handle.region) catch refusal { @refuse(refusal) }
    @draw(area, :blank)
    @check_running()
  }

  fn show(edit self, handle: DriverHandle, content: Content) fails Crash | Refusal {
    @begin_call()
    area = @memory.show(handle.region, content) catch refusal { @refuse(refusal) }
    @draw(area, content)
    @check_running()
  }

  fn add(edit self, handle: DriverHandle, points: Int) -> Int fails Crash | Refusal {
    @begin_call()
    (total, area) = @memory.add(handle.region, points) catch refusal { @refuse(refusal) }
    @draw(area, :number(total))
    @reply(total)
  }

  fn sound_horn(edit self, cue: Int, tone: Tone) fails Crash {
    @begin_call()
    @board.execute(:sound_horn(cue, tone))
    @check_running()
  }

  fn brightness(edit self) -> Brightness fails Crash {
    @begin_call()
    @reply(@memory.brightness)
  }

  fn layout(edit self) -> Layout fails Crash {
    @begin_call()
    @reply(@memory.layout)
  }

  fn content(edit self, handle: DriverHandle) -> Content fails Crash | Refusal {
    @begin_call()
    @reply(@memory.content(handle.region) catch refusal { @refuse(refusal) })
  }
}

fn SimulatedDriver.begin_call(edit self) fails Crash {
  @check_running()
  if @calls_until_fault > 0 { @calls_until_fault -= 1 } else { @suffer_next_fault() }
}

fn SimulatedDriver.check_running(self) fails Crash {
  if not @is_running { fail Crash {} }
}

fn SimulatedDriver.reply<T: Plain>(self, answer: T) -> T fails Crash {
  @check_running()
  answer
}

fn SimulatedDriver.refuse(self, refusal: Refusal) -> never fails Crash | Refusal {
  @check_running()
  fail refusal
}

fn SimulatedDriver.suffer_next_fault(edit self) fails Crash {
  fault = @faults.pop_front() else return
  @is_running = false
  @loading_polls_left = fault.loading_polls
  @calls_until_fault = calls_until_first(@faults)

  match fault.kind {
    :before_command => fail Crash {}
    :wild_writes => {
      @scribble()
      fail Crash {}
    }
    :before_reply => {}
  }
}

fn calls_until_first(faults: Deque<Fault>) -> Int {
  if faults.first() is some(fault) { fault.after_calls } else { Int.max_value() }
}

fn SimulatedDriver.scribble(edit self) {
  @board.discard_draft()
  @board.execute(:set_brightness(1))
  @board.execute(:set_layout(Layout { rows: 3, columns: 5 }))
  for row in 0..display.max_rows {
    area = Area { row, column: row, width: display.max_width }
    @board.execute(:write(area, ['#'; display.max_width]))
  }
}

fn SimulatedDriver.draw(edit self, area: Area, content: Content) {
  text = if content is :number(n) { "{n}".pad_start(area.width) } else { "{content}" }
  var glyphs: display.Glyphs = [' '; display.max_width]
  glyphs[..text.size].copy_from(text.bytes)
  @board.execute(:write(area, glyphs))
}
