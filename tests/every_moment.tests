// Looks at the board after each of the driver's calls, and not just between the application's.

import scoreboard_shadow { Area, Brightness, Content, Layout, Pace, Refusal, Shadow, Tone }
import ../board { Picture }
import ../driver { Crash, Driver, Startup }
import ../simulation { DriverHandle, Fault, FaultKind, SimulatedDriver }
import ../support/fixtures { the_200 }
import ./helpers { next_page }

type Watched {
  inner: SimulatedDriver,
  // Each new picture, apart from garbage.
  pictures: List<Picture> = [],
  // How many of those there had been when garbage was last seen.
  pictures_before_garbage: Size = 0,
  // The picture that was up as each blast was heard.
  blast_pictures: List<Picture> = [],
}

fn Watched.watch<T: Plain, E>(edit self, call: fn(edit SimulatedDriver) -> T fails E) -> T fails E {
  answer = call(edit @inner) catch problem {
    @look()
    fail problem
  }

  @look()
  answer
}

fn Watched.look(edit self) {
  picture = @inner.board.picture()
  is_garbage = picture.lines[0].starts_with("#")
  if not is_garbage and @pictures.last() != picture { @pictures.push(picture) }
  if is_garbage { @pictures_before_garbage = @pictures.size }
  @blast_pictures.grow_to(@inner.board.blasts.size, picture)
}

Watched is Driver {
  Handle = DriverHandle

  fn start(edit self) -> Startup { @watch((edit inner) => inner.start()) }

  fn start_behind_picture(edit self) -> Startup {
    @watch((edit inner) => inner.start_behind_picture())
  }

  fn hold_picture(edit self) { @watch((edit inner) => inner.hold_picture()) }
  fn release_picture(edit self) { @watch((edit inner) => inner.release_picture()) }

  fn set_brightness(edit self, level: Brightness) {
    @watch((edit inner) => inner.set_brightness(level))
  }

  fn set_layout(edit self, layout: Layout) { @watch((edit inner) => inner.set_layout(layout)) }
  fn open(edit self, area: Area) -> DriverHandle { @watch((edit inner) => inner.open(area)) }
  fn close(edit self, handle: DriverHandle) { @watch((edit inner) => inner.close(handle)) }

  fn show(edit self, handle: DriverHandle, content: Content) {
    @watch((edit inner) => inner.show(handle, content))
  }

  fn add(edit self, handle: DriverHandle, points: Int) -> Int {
    @watch((edit inner) => inner.add(handle, points))
  }

  fn sound_horn(edit self, cue: Int, tone: Tone) {
    @watch((edit inner) => inner.sound_horn(cue, tone))
  }

  fn brightness(edit self) -> Brightness { @watch((edit inner) => inner.brightness()) }
  fn layout(edit self) -> Layout { @watch((edit inner) => inner.layout()) }

  fn content(edit self, handle: DriverHandle) -> Content {
    @watch((edit inner) => inner.content(handle))
  }
}

// No picture comes twice, and each update has every kind of step.
fn play(faults: List<Fault>, pace: Pace) -> Watched {
  var shadow = Shadow(Watched { inner: SimulatedDriver(faults) }, pace)
  opened = shadow.update([
    :open(Area { row: 0, column: 0, width: 3 }, :number(0)),
    :open(Area { row: 1, column: 0, width: 3 }, :blank),
  ])

  score = opened.handles[0]
  var caption = opened.handles[1]
  for round in 1..=12 {
    caption = shadow.update([
      :sound_horn(:goal),
      :add(score, 1),
      :show(caption, :number(-1)),
      :close(caption),
      :set_layout(Layout { rows: 2, columns: 3 + round }),
      :open(Area { row: 1, column: round, width: 3 }, :number(round)),
      :sound_horn(:alarm),
      :set_brightness(100 - round),
    ]).handles[0]
    _ = shadow.add(score, 1)
  }

  while not shadow.poll() {}
  shadow.driver
}

test "every picture is a whole one in its turn, and no blast comes before its picture" (seed: Int) {
  set_time_limit(120s)
  faultless = play([], 8)
  expect faultless.pictures.size == 2 + 2 * 12

  faulty = play(simulation.random_faults(seed, 8, max_gap: 50), 2 + seed.floor_mod(7))
  expect faulty.pictures == faultless.pictures.filter(picture => faulty.pictures.has(picture))
  expect faulty.inner.board == faultless.inner.board
  for blast, picture in faulty.blast_pictures {
    // Each round has two pictures and two blasts, and two pictures come before the first round.
    expect faultless.pictures[2 + blast / 2 * 2..].has(picture)
  }
}

// Each page replaces the one before, and the day ends with a clear by itself.
fn play_matches(faults: List<Fault>, pace: Pace) -> Watched {
  var shadow = Shadow(Watched { inner: SimulatedDriver(faults) }, pace)
  for number in 1..=12 {
    _ = shadow.update([
      :clear,
      :set_layout(Layout { rows: 2, columns: 8 }),
      :set_brightness(40),
      :open(Area { row: 0, column: 0, width: 3 }, :number(number)),
      :open(Area { row: 1, column: 0, width: 3 }, :number(0)),
    ])
  }

  shadow.clear()
  while not shadow.poll() {}
  shadow.driver
}

test "the crowd sees no half-cleared board, and no blank one between two pages" (seed: Int) {
  set_time_limit(120s)
  faultless = play_matches([], 8).pictures
  expect faultless.size == 1 + 12 + 1 and faultless.last() == faultless.first()

  // The first picture is left out, so that a blank one can only come last.
  faults = simulation.random_faults(seed, 8, max_gap: 50)
  seen = play_matches(faults, 2 + seed.floor_mod(7)).pictures
  later = if seen[0] == faultless[0] { seen[1..] } else { seen[..] }
  expect later == faultless[1..].filter(picture => later.has(picture))
  expect seen.last() == faultless.last()
}

test "garbage gives way to the next page once, wherever a second fault strikes its update" {
  set_time_limit(120s)

  // The replacement's start and the goal's share of the replay take 3 calls. The update takes the
  // clear's 2 settings, the page's 3 changes, the release and the goal.
  second = Fault {
    after_calls: 3 + each(0..7),
    kind: each(FaultKind.before_command, :before_reply),
  }

  faults: List<Fault> = [the_200.next_call_fault(:wild_writes), second]
  var shadow = Shadow(Watched { inner: SimulatedDriver(faults) }, pace: 2)
  _ = the_200.fill(edit shadow)
  expect not shadow.poll()
  shadow.sound_horn(:goal)
  earlier = shadow.driver.pictures.size
  handles = shadow.update(next_page).handles
  expect shadow.crash_count == 2
  while not shadow.poll() {}

  page = Picture { brightness: 100, layout: Layout { rows: 1, columns: 8 }, lines: ["  0     "] }
  expect shadow.driver.pictures[earlier..] == [page]
  expect shadow.driver.pictures_before_garbage == earlier
  expect shadow.driver.blast_pictures == [page] and shadow.driver.inner.board.blasts == [:goal]
  expect handles.size == 1 and shadow.add(handles[0], 1) == 1
}
