// The claims limit how many items the shadow keeps. These tests limit its bytes, so they also see
// spare capacity, and any list that a later change adds.

import scoreboard_shadow { Area, Brightness, Content, Layout, Refusal, Shadow, Step, Tone }
import tasks
import ../driver { Crash, Driver, Startup }

// It keeps nothing, so all the memory is the shadow's. Each start takes `loading_polls` tries, and
// then it crashes after `lifetime` calls.
type Forgetful { lifetime: Size, loading_polls: Size, calls: Int = 0, polls: Int = 0 }

fn Forgetful.call(edit self) fails Crash {
  @calls += 1
  if @calls > @lifetime { fail Crash {} }
}

Forgetful is Driver {
  Handle = Int

  fn start(edit self) -> Startup fails Crash {
    @polls += 1
    if @polls <= @loading_polls { return :loading }
    (@calls, @polls) = (0, 0)
    :ready(0)
  }

  fn set_brightness(edit self, _level: Brightness) fails Crash { @call() }
  fn set_layout(edit self, _layout: Layout) fails Crash | Refusal { @call() }

  fn open(edit self, _area: Area) -> Int fails Crash | Refusal {
    @call()
    @calls
  }

  fn close(edit self, _handle: Int) fails Crash | Refusal { @call() }
  fn show(edit self, _handle: Int, _content: Content) fails Crash | Refusal { @call() }

  fn add(edit self, _handle: Int, points: Int) -> Int fails Crash | Refusal {
    @call()
    points
  }

  fn sound_horn(edit self, _cue: Int, _tone: Tone) fails Crash { @call() }
  fn brightness(edit self) -> Brightness fails Crash { 100 }
  fn layout(edit self) -> Layout fails Crash { Layout { rows: 8, columns: 32 } }
  fn content(edit self, _handle: Int) -> Content fails Crash | Refusal { :blank }
}

const limits = tasks.Limits { memory: 64 << 10 }

test "memory doesn't grow with the calls or the crashes" {
  // These never finish a replay, crash soon after each one, stay down, and stay healthy.
  (lifetime, loading_polls) = each((5, 0), (40, 3), (40, 1_000_000), (1_000_000, 0))
  open_regions = tasks.isolated(limits, f: () => {
    var shadow = Shadow(Forgetful { lifetime, loading_polls }, pace: 2)
    for row in 1..8 { _ = shadow.open(Area { row, column: 0, width: 3 }) }
    for round in 0..70_000 {
      shadow.set_brightness(round % 100)
      shadow.set_layout(Layout { rows: 8, columns: 3 + round % 20 })
      region = shadow.open(Area { row: 0, column: 0, width: 3 })
      shadow.show(region, :number(round % 100))
      _ = shadow.add(region, 1)
      shadow.close(region)
    }

    shadow.region_count()
  })

  expect open_regions == 7
}

test "memory doesn't grow with the clears" {
  (lifetime, loading_polls) = each((5, 0), (40, 3), (40, 1_000_000), (1_000_000, 0))
  open_regions = tasks.isolated(limits, f: () => {
    var shadow = Shadow(Forgetful { lifetime, loading_polls }, pace: 2)
    for _ in 0..10_000 {
      shadow.clear()
      for row in 0..8 { _ = shadow.open(Area { row, column: 0, width: 3 }) }
    }

    shadow.region_count()
  })

  expect open_regions == 8
}

test "the memory for an outage's blasts is given back once they've been sounded" {
  // One shadow's blasts are within the limit, but those of them all wouldn't be.
  (shadow_count, blast_count) = (30, 4000)
  recovered = tasks.isolated(limits, f: () => {
    var shadows = List<Shadow<Forgetful>>()
    for _ in 0..shadow_count {
      var shadow = Shadow(Forgetful { lifetime: 1_000_000, loading_polls: blast_count + 1 })
      for _ in 0..blast_count { shadow.sound_horn(:goal) }
      expect shadow.queue_size() == blast_count
      while not shadow.poll() {}
      shadows.push(shadow)
    }

    shadows.size
  })

  expect recovered == shadow_count
}

test "no memory is kept for an update's steps once it has reached the board" {
  // One update's steps are within the limit, but those of them all wouldn't be.
  shadow_count = 30
  (lifetime, is_replaying) = (each(100, 1_000_000), each(false, true))
  steps = each(List.filled(200, Step.set_brightness(40)), List.filled(4000, Step.sound_horn(:goal)))
  recovered = tasks.isolated(limits, f: () => {
    var shadows = List<Shadow<Forgetful>>()
    for _ in 0..shadow_count {
      var shadow = Shadow(Forgetful { lifetime, loading_polls: 1 }, pace: 2)
      _ = shadow.open(Area { row: 0, column: 0, width: 3 })
      if not is_replaying { _ = shadow.poll() }
      expect shadow.phase == if is_replaying { :replaying } else { :healthy }
      _ = shadow.update(steps)
      while not shadow.poll() {}
      shadows.push(shadow)
    }

    shadows.size
  })

  expect recovered == shadow_count
}
