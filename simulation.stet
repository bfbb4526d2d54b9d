// A driver for the simulated board, which crashes when its list of faults tells it to.

pub module

import random
import ./board { Board }
import ./display { Area, Brightness, Content, Layout, OpenRegion, Refusal, Tone }
import ./driver { Crash, Driver, Horn, Settings, Startup }
import ./regions { Region }

// Each start gives out handles that no earlier driver did, and refuses the old ones.
pub type DriverHandle { region: Region }

// How a call goes wrong. The driver stops in every case, and the caller can't tell which it was.
pub type FaultKind =
  | before_command  // The call never reaches the board.
  | wild_writes     // The board gets garbage in place of the call.
  | before_reply    // The board carries out the call, and the answer is lost.

pub data Fault {
  // How many calls succeed between the previous fault and this one. A start counts as a call, so a
  // fault with 0 here kills the previous fault's replacement as it starts.
  after_calls: Size,
  kind: FaultKind,
  // How many times `start` says that the replacement is still loading.
  loading_polls: Size = 0,
}

// Returns faults of every kind, up to max_gap calls apart. About one in four follows so soon after
// the one before that it's likely to strike during a replay.
pub fn random_faults(seed: Int, count: Size, max_gap: Size) -> List<Fault> {
  var rng = random.new(seed)
  List.filled_by(count, _ => {
    gap = if rng.below(4) == 0 { min(max_gap, 8) } else { max_gap }
    kind = FaultKind.all[rng.below(FaultKind.all.size)]
    Fault { after_calls: rng.between(0, gap), kind, loading_polls: rng.below(32) }
  })
}

type CallCount = Int where it >= 0

pub type SimulatedDriver {
  pub readonly board: Board,
  is_running: Bool = false,
  loading_polls_left: Size = 0,
  faults: List<Fault>,
  // The list is walked in place, since moving it into a Deque would double its memory.
  next_fault: Size = 0,
  // How many calls will succeed before the next fault. It's 0 while the driver is stopped, so a
  // call begins with only one test.
  safe_calls: CallCount = 0,
} where next_fault <= faults.size
  // A call that uses up a fault, or leaves a running driver stopped, always says so.
  claim every method except [scribble] {
    if @next_fault != old @next_fault or old @is_running and not @is_running { fails Crash }
  }
  // Only a release, a plain start or wild writes change a picture that's held.
  claim every method except [release_picture, start, start_with, call, crash_during, scribble] {
    if (old @board).is_picture_held() { @keeps_picture_of(old self) }
  }

// Returns a driver that hasn't been started. It suffers each fault in turn, and then no more.
pub fn SimulatedDriver.new(
  take faults: List<Fault> = [],
  take board: Board = Board(),
) -> SimulatedDriver {
  SimulatedDriver { board, faults }
}

pub fn SimulatedDriver.faults_left(self) -> Size { @faults.size - @next_fault }

pub SimulatedDriver is Driver {
  Handle = DriverHandle
  is_described = true

  spec fn board_horn(self) -> Horn { Horn { cue: @board.last_cue, heard: @board.blasts } }

  spec fn board_settings(self) -> Settings? {
    if not (@is_running and @board.shows_only_regions()) { return none }
    Settings { brightness: @board.draft_brightness, layout: @board.draft_layout }
  }

  spec fn board_region(self, handle: DriverHandle) -> OpenRegion? {
    @board.regions.lookup(handle.region)
  }

  spec fn is_picture_held(self) -> Bool { @board.is_picture_held() }

  fn start(edit self) -> Startup fails Crash { @start_with((edit board) => board.execute(:reset)) }

  fn start_behind_picture(edit self) -> Startup fails Crash {
    claim @keeps_picture_of(old self)
    claim if succeeds and result is :ready(_) { @board.is_picture_held() }

    @start_with((edit board) => board.reset_draft())
  }

  fn hold_picture(edit self) fails Crash {
    claim @keeps_picture_of(old self) and (fails or @board.is_picture_held())

    @call((edit board) => board.hold_picture())
  }

  fn release_picture(edit self) fails Crash { @call((edit board) => board.release_picture()) }

  inline fn set_brightness(edit self, level: Brightness) fails Crash {
    @call((edit board) => board.execute(:set_brightness(level)))
  }

  fn set_layout(edit self, layout: Layout) fails Crash | Refusal {
    proof has_a_handle_for_each_region(self)
    @call((edit board) => {
      board.regions.check_layout(board.draft_layout, layout)
      board.execute(:set_layout(layout))
    })
  }

  inline fn open(edit self, area: Area) -> DriverHandle fails Crash | Refusal {
    proof has_a_handle_for_each_region(self)
    DriverHandle { region: @call((edit board) => board.open(area)) }
  }

  inline fn close(edit self, handle: DriverHandle) fails Crash | Refusal {
    @call((edit board) => board.close(handle.region))
  }

  inline fn show(edit self, handle: DriverHandle, content: Content) fails Crash | Refusal {
    if @safe_calls == 0 {
      // A closure needs its content in memory, which would stall each healthy call. Building it
      // again confines that to this branch, where a plain copy would be optimized away.
      interrupted: Content = match content {
        :blank => :blank
        :number(n) => :number(n)
        :text(label) => :text(label)
      }

      @crash_during((edit board) => board.show(handle.region, interrupted))
    }

    @safe_calls -= 1
    @board.show(handle.region, content)
  }

  inline fn add(edit self, handle: DriverHandle, points: Int) -> Int fails Crash | Refusal {
    @call((edit board) => {
      total = board.regions.total(handle.region, points)
      board.show(handle.region, :number(total))
      total
    })
  }

  fn sound_horn(edit self, cue: Int, tone: Tone) fails Crash {
    @call((edit board) => board.execute(:sound_horn(cue, tone)))
  }

  inline fn brightness(edit self) -> Brightness fails Crash {
    @call((edit board) => board.draft_brightness)
  }

  inline fn layout(edit self) -> Layout fails Crash { @call((edit board) => board.draft_layout) }

  inline fn content(edit self, handle: DriverHandle) -> Content fails Crash | Refusal {
    @call((edit board) => board.regions.content(handle.region))
  }
}

inline fn SimulatedDriver.start_with(edit self, reset: fn(edit Board)) -> Startup fails Crash {
  if @loading_polls_left > 0 {
    @loading_polls_left -= 1
    return :loading
  }

  if not @is_running {
    @is_running = true
    @safe_calls = if @faults.get(@next_fault) is some(fault) {
      fault.after_calls
    } else {
      Int.max_value()
    }
  }

  @call(reset)
  :ready(@board.last_cue)
}

// Does one call's work on the board, unless the driver has stopped or a fault is due.
inline fn SimulatedDriver.call<T, E>(edit self, work: fn(edit Board) -> T fails E) -> T
    fails Crash | E {
  if @safe_calls == 0 { @crash_during(work) }
  @safe_calls -= 1
  work(edit @board)
}

fn SimulatedDriver.crash_during<T, E>(edit self, work: fn(edit Board) -> T fails E) -> never
    fails Crash {
  if not @is_running { fail Crash {} }
  fault = @faults.get(@next_fault) else panic("no driver lives for 2^63 calls")
  @next_fault += 1
  @is_running = false
  @loading_polls_left = fault.loading_polls

  match fault.kind {
    :before_command => {}
    :wild_writes => @scribble()
    // A refusal is an answer too, so it's lost like any other.
    :before_reply => _ = work(edit @board) catch _ {}
  }

  fail Crash {}
}

// Spoils everything that can be set. It doesn't sound the horn, which no recovery could undo.
//
// It's inlined on purpose, to make `crash_during` so large that the compiler leaves it out of line.
// That keeps the code for a crash out of each of the driver's calls.
inline fn SimulatedDriver.scribble(edit self) {
  claim @board.last_cue == old @board.last_cue and @board.blasts == old @board.blasts

  @board.discard_draft()
  @board.execute(:set_brightness(1))
  @board.execute(:set_layout(Layout { rows: 3, columns: 5 }))
  for row in 0..display.max_rows {
    area = Area { row, column: row, width: display.max_width }
    @board.execute(:write(area, ['#'; display.max_width]))
  }
}

// Whether a call left the board alone, held its picture, or was struck by wild writes.
spec fn SimulatedDriver.keeps_picture_of(self, before: SimulatedDriver) -> Bool {
  identical(@board, before.board)
    or @board.holds_picture_of(before.board)
    or @next_fault > before.next_fault and @faults[before.next_fault].kind is :wild_writes
}

internal spec fn SimulatedDriver.handle_at(self, slot: Size) -> DriverHandle {
  require slot < @board.regions.slots.size and @board.regions.slots[slot].is_open()

  DriverHandle { region: @board.regions.handle_at(slot) }
}

// So what holds of the region behind every handle holds of every region on the board.
internal proof fn has_a_handle_for_each_region(driver: SimulatedDriver) {
  claim every slot, region in driver.board.regions.slots {
    if region.is_open() { driver.board_region(driver.handle_at(slot)) == region.view() }
  }
}
