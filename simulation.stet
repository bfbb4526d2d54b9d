// A driver for the simulated board, which crashes when its list of faults tells it to.

pub module

import random
import ./board { Board }
import ./display { Area, Brightness, Content, Layout, Refusal, Tone }
import ./driver { Crash, Driver, Startup }
import ./regions { Region }

// Each start gives out handles that no earlier driver did, and refuses the old ones.
pub type DriverHandle { region: Region }

// How a call goes wrong. The driver stops in every case, and the caller can't tell which it was.
pub type FaultKind =
  | before_command  // The call never reaches the board.
  | wild_writes     // The board gets garbage in place of the call.
  | before_reply    // The board carries out the call, and the answer is lost.

pub data Fault {
  // How many calls succeed between the previous fault and this one. A start counts as a call, so a
  // fault with 0 here kills the previous fault's replacement as it starts.
  after_calls: Size,
  kind: FaultKind,
  // How many times `start` says that the replacement is still loading.
  loading_polls: Size = 0,
}

// Returns faults of every kind, up to max_gap calls apart. About one in four follows so soon after
// the one before that it's likely to strike during a replay.
pub fn random_faults(seed: Int, count: Size, max_gap: Size) -> List<Fault> {
  var rng = random.new(seed)
  List.filled_by(count, _ => {
    gap = if rng.below(4) == 0 { min(max_gap, 8) } else { max_gap }
    kind = FaultKind.all[rng.below(FaultKind.all.size)]
    Fault { after_calls: rng.between(0, gap), kind, loading_polls: rng.below(32) }
  })
}

pub type SimulatedDriver {
  pub readonly board: Board,
  is_running: Bool = false,
  loading_polls_left: Size = 0,
  faults: Deque<Fault>,
  // This is a copy of the first fault's after_calls that counts down.
  calls_until_fault: Int,
}

// Returns a driver that hasn't been started. It suffers each fault in turn, and then no more.
pub fn SimulatedDriver.new(
  take faults: List<Fault> = [],
  take board: Board = Board(),
) -> SimulatedDriver {
  queue = Deque.of(faults)
  SimulatedDriver { board, calls_until_fault: calls_until_first(queue), faults: queue }
}

pub fn SimulatedDriver.faults_left(self) -> Size { @faults.size }

pub SimulatedDriver is Driver {
  Handle = DriverHandle

  fn start(edit self) -> Startup fails Crash {
    if @loading_polls_left > 0 {
      @loading_polls_left -= 1
      return :loading
    }

    @is_running = true
    @begin_call()
    @board.execute(:reset)
    @reply(Startup.ready(@board.last_cue))
  }

  fn set_brightness(edit self, level: Brightness) fails Crash {
    @begin_call()
    @board.execute(:set_brightness(level))
    @check_running()
  }

  fn set_layout(edit self, layout: Layout) fails Crash | Refusal {
    @begin_call()
    @board.regions.check_layout(@board.layout, layout)
    @board.execute(:set_layout(layout))
    @check_running()
  }

  fn open(edit self, area: Area) -> DriverHandle fails Crash | Refusal {
    @begin_call()
    region = @board.open(area)
    @reply(DriverHandle { region })
  }

  fn close(edit self, handle: DriverHandle) fails Crash | Refusal {
    @begin_call()
    @board.close(handle.region)
    @check_running()
  }

  fn show(edit self, handle: DriverHandle, content: Content) fails Crash | Refusal {
    @begin_call()
    @board.show(handle.region, content)
    @check_running()
  }

  fn add(edit self, handle: DriverHandle, points: Int) -> Int fails Crash | Refusal {
    @begin_call()
    total = @board.regions.total(handle.region, points)
    @board.show(handle.region, :number(total))
    @reply(total)
  }

  fn sound_horn(edit self, cue: Int, tone: Tone) fails Crash {
    @begin_call()
    @board.execute(:sound_horn(cue, tone))
    @check_running()
  }

  fn brightness(edit self) -> Brightness fails Crash {
    @begin_call()
    @reply(@board.brightness)
  }

  fn layout(edit self) -> Layout fails Crash {
    @begin_call()
    @reply(@board.layout)
  }

  fn content(edit self, handle: DriverHandle) -> Content fails Crash | Refusal {
    @begin_call()
    @reply(@board.regions.content(handle.region))
  }
}

inline fn SimulatedDriver.begin_call(edit self) fails Crash {
  @check_running()
  if @calls_until_fault > 0 { @calls_until_fault -= 1 } else { @suffer_next_fault() }
}

inline fn SimulatedDriver.check_running(self) fails Crash {
  if not @is_running { fail Crash {} }
}

inline fn SimulatedDriver.reply<T: Plain>(self, answer: T) -> T fails Crash {
  @check_running()
  answer
}

// Stops the driver. If this returns, the call goes on to the board, and fails when it would reply.
fn SimulatedDriver.suffer_next_fault(edit self) fails Crash {
  fault = @faults.pop_front() else return
  @is_running = false
  @loading_polls_left = fault.loading_polls
  @calls_until_fault = calls_until_first(@faults)

  match fault.kind {
    :before_command => fail Crash {}
    :wild_writes => {
      @scribble()
      fail Crash {}
    }
    :before_reply => {}
  }
}

fn calls_until_first(faults: Deque<Fault>) -> Int {
  if faults.first() is some(fault) { fault.after_calls } else { Int.max_value() }
}

// Spoils everything that can be set. It doesn't sound the horn, which no recovery could undo.
fn SimulatedDriver.scribble(edit self) {
  @board.execute(:set_brightness(1))
  @board.execute(:set_layout(Layout { rows: 3, columns: 5 }))
  for row in 0..display.max_rows {
    area = Area { row, column: row, width: display.max_width }
    @board.execute(:write(area, ['#'; display.max_width]))
  }
}
