// A plain version of the shadow, for tuned.tests to compare it with. It replays the record through
// its one queue. A change to what the shadow does has to be made here too, and the two share no
// logic, so that one slip can't change both.

import scoreboard_shadow { Pace, Phase, RefusedStep }
import ./plain_configuration { Configuration, Region }
import ../../display { Area, Brightness, Content, Label, Layout, Refusal, Tone }
import ../../driver { Crash, Driver }

type Change =
  | set_brightness(Brightness)
  | set_layout(Layout)
  | open(Size, Area)
  | close(Size)
  | show(Size, Content)
  | add(Size, Int)
  | clear

pub type Step =
  | set_brightness(Brightness)
  | set_layout(Layout)
  | open(Area, Content)
  | close(Region)
  | show(Region, Content)
  | add(Region, Int)
  | sound_horn(Tone)
  | clear

pub type Shadow<D: Driver> {
  pub readonly driver: D,
  pub readonly phase: Phase = :starting,
  pub readonly crash_count: Int = 0,
  pace: Pace,
  record: Configuration = Configuration(),
  handles: List<D.Handle?> = [],
  queue: Deque<Change> = Deque(),
  blasts: Deque<Tone> = Deque(),
  confirmed_cue: Int? = none,
  is_holding: Bool = false,
}

pub fn Shadow.new(take driver: D, pace: Pace = 8) -> Shadow<D> {
  var shadow = Shadow { driver, pace }
  shadow.continue_recovery()
  shadow
}

pub fn Shadow.set_brightness(edit self, level: Brightness) {
  @record.brightness = level
  @pass_on(:set_brightness(level))
}

pub fn Shadow.set_layout(edit self, layout: Layout) fails Refusal {
  @record.set_layout(layout)
  @pass_on(:set_layout(layout))
}

pub fn Shadow.open(edit self, area: Area) -> Region fails Refusal {
  region = @record.open(area)
  @pass_on(:open(region.slot, area))
  region
}

pub fn Shadow.close(edit self, region: Region) fails Refusal {
  _ = @record.close(region)
  @pass_on(:close(region.slot))
}

pub fn Shadow.show(edit self, region: Region, content: Content) fails Refusal {
  _ = @record.show(region, content)
  @pass_on(:show(region.slot, content))
}

pub fn Shadow.show_text(edit self, region: Region, text: Str) fails Refusal {
  @show(region, :text(Label(text)))
}

pub fn Shadow.add(edit self, region: Region, points: Int) -> Int fails Refusal {
  (total, _) = @record.add(region, points)
  @pass_on(:add(region.slot, points))
  total
}

pub fn Shadow.sound_horn(edit self, tone: Tone) {
  if @phase is :healthy {
    @deliver_blast(tone) catch Crash {} {
      @lose_driver()
      @blasts.push_back(tone)
    }
  } else {
    @blasts.push_back(tone)
    @continue_recovery()
  }
}

pub fn Shadow.clear(edit self) { _ = @update([:clear]) }

// Queues the whole update, and then shortens the earlier queue by the pace for each step. If
// the board is behind, a clear drops the changes that are ahead of it.
pub fn Shadow.update(edit self, steps: [Step]) -> (List<Region>, List<Int>) fails RefusedStep {
  before = (@record, @queue, @blasts)
  queued = @queue_size()
  var handles = List<Region>(), totals = List<Int>()
  for index, step in steps {
    @queue_step(step, edit handles, edit totals) catch reason {
      (@record, @queue, @blasts) = before
      fail RefusedStep { index, reason }
    }
  }

  if @phase is :starting { @queue.clear() }
  var added = @queue_size() - queued
  if not before.1.is_empty() and @queue.has(:clear) {
    while @queue[0] is not :clear { @queue.pop_front() }
    added = @queue.size + @blasts.size - before.2.size
  }

  {
    if @phase is :starting { @start_driver() }
    if @phase is :starting { return (handles, totals) }
    if not @is_holding and not @queue.is_empty() {
      @driver.hold_picture()
      @is_holding = true
    }

    @drain_queue(added + @pace * max(steps.size, 1))
  } catch Crash {} {
    @lose_driver()
  }

  (handles, totals)
}

fn Shadow.queue_step(edit self, step: Step, edit handles: List<Region>, edit totals: List<Int>)
    fails Refusal {
  match step {
    :set_brightness(level) => {
      @record.brightness = level
      @queue.push_back(:set_brightness(level))
    }
    :set_layout(layout) => {
      @record.set_layout(layout)
      @queue.push_back(:set_layout(layout))
    }
    :open(area, content) => {
      region = @record.open(area)
      _ = @record.show(region, content)
      handles.push(region)
      @queue.push_back(:open(region.slot, area))
      @queue.push_back(:show(region.slot, content))
    }
    :close(region) => {
      _ = @record.close(region)
      @queue.push_back(:close(region.slot))
    }
    :show(region, content) => {
      _ = @record.show(region, content)
      @queue.push_back(:show(region.slot, content))
    }
    :add(region, points) => {
      totals.push(@record.add(region, points).0)
      @queue.push_back(:add(region.slot, points))
    }
    :sound_horn(tone) => @blasts.push_back(tone)
    :clear => {
      @record.reset()
      @queue.push_back(:clear)
    }
  }
}

pub fn Shadow.brightness(edit self) -> Brightness {
  if @phase is not :healthy {
    @continue_recovery()
  } else {
    _ = @driver.brightness() catch Crash {} { @lose_driver() }
  }

  @record.brightness
}

pub fn Shadow.layout(edit self) -> Layout {
  if @phase is not :healthy {
    @continue_recovery()
  } else {
    _ = @driver.layout() catch Crash {} { @lose_driver() }
  }

  @record.layout
}

pub fn Shadow.content(edit self, region: Region) -> Content fails Refusal {
  recorded = @record.content(region)
  if @phase is not :healthy {
    @continue_recovery()
  } else {
    _ = @driver.content(@handle(region.slot)) catch problem {
      match problem {
        Crash {} => @lose_driver()
        Refusal(_) => {}
      }
    }
  }

  recorded
}

pub fn Shadow.poll(edit self) -> Bool {
  _ = @brightness()
  @phase is :healthy
}

pub fn Shadow.region_count(self) -> Int { @record.region_count() }

pub fn Shadow.queue_size(self) -> Int { @queue.size + @blasts.size }

fn Shadow.pass_on(edit self, change: Change) {
  if @phase is :healthy {
    @deliver(change) catch Crash {} { @lose_driver() }
  } else {
    @defer(change)
  }
}

fn Shadow.defer(edit self, change: Change) {
  if @phase is :replaying { @queue.push_back(change) }
  @continue_recovery()
}

fn Shadow.deliver(edit self, change: Change) fails Crash {
  match change {
    :set_brightness(level) => @driver.set_brightness(level)
    :set_layout(layout) => @driver.set_layout(layout)
    :open(slot, area) => {
      handle = @driver.open(area)
      if slot >= @handles.size { @handles.grow_to(slot + 1, none) }
      @handles[slot] = handle
    }
    :close(slot) => {
      @driver.close(@handle(slot))
      @handles[slot] = none
    }
    :show(slot, content) => @driver.show(@handle(slot), content)
    :add(slot, points) => _ = @driver.add(@handle(slot), points)
    :clear => {
      for slot in 0..@handles.size {
        if @handles[slot] is not none { @deliver(:close(slot)) }
      }

      @driver.set_layout(Layout { rows: 8, columns: 32 })
      @driver.set_brightness(100)
    }
  } catch Refusal(refusal) {
    wrongly_refused(refusal)
  }
}

fn Shadow.deliver_blast(edit self, tone: Tone) fails Crash {
  cue = (@confirmed_cue else panic("a driver that's running has been started")) + 1
  @driver.sound_horn(cue, tone)
  @confirmed_cue = cue
}

fn Shadow.handle(self, slot: Size) -> D.Handle {
  @handles[slot] else panic("a region is opened in the driver before it's used there")
}

fn wrongly_refused(refusal: Refusal) -> never {
  panic("the driver refused a call that the board's rules allow: {refusal}")
}

fn Shadow.lose_driver(edit self) {
  @phase = :starting
  @crash_count += 1
  @handles.clear()
  @queue.clear()
}

fn Shadow.continue_recovery(edit self) {
  {
    if @phase is :starting { @start_driver() }
    if @phase is :replaying { @drain_queue(@pace) }
  } catch Crash {} {
    @lose_driver()
  }
}

fn Shadow.start_driver(edit self) fails Crash {
  :ready(last_cue) = @driver.start_behind_picture() else return

  if @confirmed_cue is none { @confirmed_cue = last_cue }

  @queue.push_back(:set_layout(@record.layout))
  @queue.push_back(:set_brightness(@record.brightness))
  for slot, occupant in @record.slots {
    region = occupant else continue
    @queue.push_back(:open(slot, region.area))
    if region.content is not :blank { @queue.push_back(:show(slot, region.content)) }
  }

  @phase = :replaying
  @is_holding = true
}

fn Shadow.drain_queue(edit self, calls: Int) fails Crash {
  for _ in 0..calls {
    if @queue.pop_front() is some(change) {
      @deliver(change)
      if @is_holding and @queue.is_empty() {
        @driver.release_picture()
        @is_holding = false
      }
    } else {
      @deliver_blast(@blasts.first() else break)
      @blasts.pop_front()
    }
  }

  if @queue_size() == 0 {
    @phase = :healthy
    @blasts.shrink_to_fit()  // A long outage may have piled up any number.
  }
}
