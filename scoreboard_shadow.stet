// Hides a scoreboard driver's crashes from the application that keeps score.
//
// A Shadow writes each change to its record first, and then passes it to the driver. So the record
// is always what the application believes, and a call that a crash interrupts is already in it. The
// shadow never retries such a call. The replacement resets the board and is told the record, so it
// doesn't matter how far the call got. It does that behind the last picture, which stays up until
// the replacement has caught up.
//
// A horn blast isn't a setting, and no reset undoes it. So it stays queued until a driver confirms
// it, and is sent with the same cue each time, which the board sounds only once.
//
// There's no thread. While the driver is down, each call does a few steps of the recovery.
//
// The application's calls are here, apart from those in update.stet and clear.stet. The work behind
// them is in recovery.stet and delivery.stet, and the claims' terms are in soundness.stet.

pub module

part update, clear, recovery, delivery, soundness, proofs/update

import ./display
import ./driver { Crash, Driver, Horn, Settings }
import ./handles { Handles }
import ./regions { Regions }
import ./replay { Change, Replay }
import ./state { State, leads_to }

pub type Area = display.Area
pub type Brightness = display.Brightness
pub type Content = display.Content
pub type Label = display.Label
pub type Layout = display.Layout
pub type Refusal = display.Refusal
pub type Tone = display.Tone

// The application's handle for an open region. It outlives any number of drivers. A Shadow with
// another board number refuses it, but one with the same number may take it for one of its own.
pub type Region = regions.Region

// Which of the application's boards a Shadow is for, from 0 to 255.
pub type BoardNumber = regions.BoardNumber

// How changes reach the driver. An update puts even a healthy driver in `:replaying` while it runs,
// but between calls that phase always means that a new driver is catching up.
pub type Phase =
  | starting   // There's no driver yet. Changes go only to the record.
  | replaying  // A driver is working through the queue. Changes join the end of it.
  | healthy    // Calls pass straight through.

// How many queued calls the driver is given for each call of the application's, or each step of an
// update. A call may add one to the queue, so with fewer than two, a busy application could keep it
// from ever emptying.
pub type Pace = Int where it >= 2

// How the application believes that the board is set.
internal type Record {
  internal readonly brightness: Brightness = display.default_brightness,
  internal readonly layout: Layout = display.default_layout,
  internal readonly regions: Regions,
}
  // A change of layout relies on this, since it only checks the panels that it switches off.
  claim @regions.is_inside(@layout)

pub type Shadow<D: Driver> {
  pub readonly driver: D,
  pub readonly phase: Phase = :starting,
  pub readonly crash_count: Int = 0,
  pace: Pace,
  internal readonly record: Record,
  // The current driver's handle for each open slot of the record. It's empty unless the driver is
  // healthy, so the search for a handle also tests the phase.
  handles: Handles<D.Handle> = Handles(),
  // The same, during a replay or an update. It changes as the queue drains, so a queued change
  // finds the region that had the slot when the change was made, and a clear finds those that the
  // driver has open.
  replay_handles: Handles<D.Handle> = Handles(),
  replay: Replay = Replay(),
  // Whether the current driver has been told to hold the picture, and not yet to release it.
  is_holding: Bool = false,
  // The changes that are waiting behind the replay, if there is one. An update's changes pass
  // through here even on their way to a healthy driver.
  queue: Deque<Change> = Deque(),
  // The blasts that no driver has confirmed, oldest first. Only the first can have been sounded.
  blasts: Deque<Tone> = Deque(),
  // The highest cue that a blast has been given, or that a driver has reported as it started.
  last_cue: Int = Int.min_value(),
  // The cue with which the first blast was sent, if a crash interrupted it.
  unconfirmed_cue: Int? = none,
  // During a replay or an update, how the driver has set the board so far.
  sent: ProofOnly<State> = proof_only(state.after_reset(0)),
}
  // No handle of a crashed or half-restored driver is used to pass a call straight through.
  claim @phase is :healthy or @handles.by_slot.is_empty()
  // Nothing is kept from a crashed driver's replay.
  claim @phase is :replaying or @replay_handles.by_slot.is_empty()
  claim @phase is not :starting or @replay.slots.is_empty()
  // The picture is held all through a replay's calls, and never once the driver is healthy.
  claim @replay.calls_left == 0 or @is_holding
  claim @phase is not :healthy or not @is_holding
  // Only the application's own changes touch the record. No crash, replay or query does.
  claim every method except [
    set_brightness,
    set_layout,
    open,
    close,
    show,
    show_text,
    add,
    update,
    clear,
  ] { identical(@record, old @record) }
  // A Shadow keeps the number that it was made with.
  claim every method { @board_number() == old @board_number() }
  // A refused call changes nothing, and doesn't reach the driver.
  claim every pub method {
    if fails { identical(self, old self) }
  }
  // No crash or recovery leaves a healthy driver behind the record, and none loses a blast, repeats
  // one or changes their order.
  claim every pub method {
    if (old self).is_sound() { @is_sound() and @horn().continues(old @horn()) }
  }
  claim every pub method except [sound_horn, update] {
    if (old self).is_sound() { @all_blasts() == old @all_blasts() }
  }
  // The record has as many slots as the most regions that were open since the last clear. An update
  // leaves as many as its steps would one by one, which proved.stet shows.
  claim every pub method except [update, clear] {
    @slot_count() == max(old @slot_count(), @region_count())
  }
  // Those slots limit all else that's kept, apart from the blasts.
  claim every pub method {
    if (old self).is_small() { @is_small() }
  }
  // Unless it crashes, a replacement gains on the queue in each call, and is healthy once it's
  // empty.
  claim every pub method {
    if old @phase is :replaying and succeeds and @crash_count == old @crash_count {
      @phase is :healthy or @phase is :replaying and 0 < @queue_size() < old @queue_size()
    }
  }

// Takes a driver that hasn't been started, and begins to start it, just as it would a replacement.
pub fn Shadow.new(take driver: D, pace: Pace = 8, board_number: BoardNumber = 0) -> Shadow<D> {
  claim identical(result.record, Record { regions: Regions(board_number) }) and result.is_small()
  claim result.board_number() == board_number
  claim if D.is_described {
    result.is_sound()
      and result.all_blasts() == driver.board_horn().heard
      and result.horn().continues(driver.board_horn())
  }

  var shadow = Shadow { driver, pace, record: Record { regions: Regions(board_number) } }
  shadow.continue_recovery()
  shadow
}

pub fn Shadow.set_brightness(edit self, level: Brightness) {
  claim identical(@record, Record { ..old @record, brightness: level })

  @record.brightness = level
  proof can_pass_on(old self, :set_brightness(level), @record)
  if @phase is not :healthy { return @defer(:set_brightness(level)) }
  @driver.set_brightness(level) catch Crash {} { @lose_driver() }
}

// Refuses a layout that would leave out any part of an open region.
pub fn Shadow.set_layout(edit self, layout: Layout) fails Refusal {
  claim if (old @record).regions.is_inside(layout) {
    succeeds and identical(@record, Record { ..old @record, layout })
  } else {
    fails :outside_layout
  }

  @record.regions.check_layout(@record.layout, layout)
  @record.layout = layout
  proof can_pass_on(old self, :set_layout(layout), @record)
  if @phase is not :healthy { return @defer(:set_layout(layout)) }
  allowed(() => @driver.set_layout(layout)) catch Crash {} { @lose_driver() }
}

// Opens a blank region. It has to be inside the layout, and can't overlap another.
pub fn Shadow.open(edit self, area: Area) -> Region fails Refusal {
  spec expected = (old @record).regions.after_open(area, old @record.layout)

  claim if expected fails refusal { fails refusal }
  claim if expected returns (regions, opened) {
    succeeds and result == opened and identical(@record, Record { ..old @record, regions })
  }

  region = @record.regions.open(area, @record.layout)
  proof can_pass_on(old self, :open(region.slot, area), @record)
  if @phase is :healthy {
    @handles.open(region.slot, allowed(() => @driver.open(area))) catch Crash {} { @lose_driver() }
  } else {
    @defer(:open(region.slot, area))
  }

  region
}

// Blanks a region, and frees its panels. Its handle is refused from then on.
pub fn Shadow.close(edit self, region: Region) fails Refusal {
  spec expected = (old @record).regions.after_close(region)

  claim if expected fails refusal { fails refusal }
  claim if expected returns regions {
    succeeds and identical(@record, Record { ..old @record, regions })
  }

  @record.regions.close(region)
  proof can_pass_on(old self, :close(region.slot), @record)
  handle = @handles.by_slot.get(region.slot) else return @defer(:close(region.slot))
  @handles.close(region.slot)
  allowed(() => @driver.close(handle)) catch Crash {} { @lose_driver() }
}

pub inline fn Shadow.show(edit self, region: Region, content: Content) fails Refusal {
  spec expected = (old @record).regions.after_show(region, content)

  claim if expected fails refusal { fails refusal }
  claim if expected returns regions {
    succeeds and identical(@record, Record { ..old @record, regions })
  }

  @record.regions.show(region, content)
  proof can_pass_on(old self, :show(region.slot, content), @record)
  handle = @handles.by_slot.get(region.slot) else return @defer(:show(region.slot, content))
  allowed(() => @driver.show(handle, content)) catch Crash {} { @lose_driver() }
}

pub inline fn Shadow.show_text(edit self, region: Region, text: Str) fails Refusal {
  spec expected = (old @record).regions.after_show(region, :text(Label(text)))

  claim if Label(text) fails refusal { fails refusal }
  claim if Label(text) succeeds and expected fails refusal { fails refusal }
  claim if Label(text) succeeds and expected returns regions {
    succeeds and identical(@record, Record { ..old @record, regions })
  }

  @show(region, :text(Label(text)))
}

// Adds to the number that a region shows, and returns the total. The points may be negative.
pub inline fn Shadow.add(edit self, region: Region, points: Int) -> Int fails Refusal {
  spec expected = (old @record).regions.after_add(region, points)

  claim if expected fails refusal { fails refusal }
  claim if expected returns (regions, sum) {
    succeeds and result == sum and identical(@record, Record { ..old @record, regions })
  }

  // The record counts the points once, whatever becomes of the driver.
  claim if succeeds {
    @record.regions.shows(region, :number(result))
      and (old @record).regions.shows(region, :number(result - points))
  }

  total = @record.regions.add(region, points)
  proof can_pass_on(old self, :add(region.slot, points), @record)
  if @handles.by_slot.get(region.slot) is some(handle) {
    _ = allowed(() => @driver.add(handle, points)) catch Crash {} { @lose_driver() }
  } else {
    @defer(:add(region.slot, points))
  }

  total
}

// During a recovery, the blast waits until the board is up to date, so that the crowd never hears
// of a goal that it can't see.
pub fn Shadow.sound_horn(edit self, tone: Tone) {
  claim if (old self).is_sound() { @all_blasts() == old @all_blasts() + [tone] }

  if @phase is :healthy {
    @deliver_blast(tone) catch Crash {} {
      @lose_driver()
      @blasts.push_back(tone)
    }
  } else {
    @blasts.push_back(tone)
    @continue_recovery()
  }
}

// The record answers each query, since a driver may not give back just what it was sent. A healthy
// one is still asked, to notice if it has died.
pub fn Shadow.brightness(edit self) -> Brightness {
  claim result == @record.brightness

  if @phase is not :healthy {
    @continue_recovery()
  } else {
    _ = @driver.brightness() catch Crash {} { @lose_driver() }
  }

  @record.brightness
}

pub fn Shadow.layout(edit self) -> Layout {
  claim result == @record.layout

  if @phase is not :healthy {
    @continue_recovery()
  } else {
    _ = @driver.layout() catch Crash {} { @lose_driver() }
  }

  @record.layout
}

pub inline fn Shadow.content(edit self, region: Region) -> Content fails Refusal {
  claim if @record.regions.lookup(region) is some(open) {
    succeeds and result == open.content
  } else {
    fails :unknown_region
  }

  content = @record.regions.content(region)
  if @handles.by_slot.get(region.slot) is some(handle) {
    _ = @driver.content(handle) catch problem {
      // A refusal is ignored like any other answer, since it leaves nothing undone on the board.
      if problem is Crash {} { @lose_driver() }
    }
  } else {
    @continue_recovery()
  }

  content
}

// Call this when the application is idle. It does a few steps of a recovery, or else checks that
// the driver is still there. It returns true if the driver is running and the board is up to date.
pub fn Shadow.poll(edit self) -> Bool {
  claim result == (@phase is :healthy)

  _ = @brightness()
  @phase is :healthy
}

pub fn Shadow.region_count(self) -> Int { @record.regions.count() }

// Returns how many calls are waiting for a driver.
pub fn Shadow.queue_size(self) -> Int { @waiting_changes() + @blasts.size }
