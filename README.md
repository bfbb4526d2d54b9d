# scoreboard_shadow

This Stet package lets an application keep score on a stadium scoreboard even when the board's
driver crashes. The application calls a `Shadow` in place of the driver. The shadow passes each call
on, and keeps a record of the brightness, the panel layout and the open regions. After a crash it
answers from that record, starts a replacement driver and replays the record to it. The application
carries on unaware, and the crowd sees the last picture until the replacement has caught up.

The package includes a simulated board, and a driver for it that crashes on demand. With that
driver, it's proved that crashes change neither the application's answers nor the final board. That
a recovery ends, and that the crowd sees only whole pictures, is only tested.

To watch a short match with three crashes, run this in the package's folder:

```sh
stet run demo/main.stet
```

If you only keep score, you can stop reading at [Writing a driver](#writing-a-driver).

## Keeping score

In your own project, run `stet add PATH stadium/scoreboard_shadow`, where PATH is this folder. Each
example below is a whole program, and is followed by what it prints. Save one as src/main.stet, and
run it with `stet run src/main.stet`.

```stet
import stadium/scoreboard_shadow { Area, Shadow }
import stadium/scoreboard_shadow/simulation { Fault, SimulatedDriver }

fn main() {
  // The driver will put the goal on the board, and die before it can say so.
  var shadow = Shadow(SimulatedDriver([Fault { after_calls: 6, kind: :before_reply }]))
  home = shadow.open(Area { row: 0, column: 0, width: 3 })
  shadow.show(home, :number(0))
  Console.print("score {shadow.add(home, 1)}")
  shadow.sound_horn(:goal)

  while not shadow.poll() {}
  Console.print("board {shadow.driver.board.lines()[0].trim()}")
  Console.print("crashes {shadow.crash_count}")
}
```

```text
score 1
board 1
crashes 1
```

### The board and the calls

The board is a grid of up to 64 by 64 panels, each showing one character. It starts with 8 rows of
32, at full brightness. A region is 1 to 16 panels in one row. It's blank, or shows a number at its
right or a text at its left. A blank region isn't a zero, so show it a number before you add to it.

| Call | What it does | It's refused if |
|-|-|-|
| `set_brightness(level)` | Sets the brightness, from 0 to 100 | |
| `set_layout(layout)` | Chooses how many rows and columns are on | an open region wouldn't be inside |
| `open(area)` | Returns the handle of a new, blank region | it's outside the layout, or overlaps another |
| `close(region)` | Blanks the region and frees its panels | |
| `show(region, content)` | Shows `:number(n)`, `:text(label)` or `:blank` | it's too wide |
| `show_text(region, text)` | Shows a text | it isn't printable ASCII, or is too wide |
| `add(region, points)` | Adds to the number shown, and returns the total | there's no number, or the total is too wide |
| `sound_horn(tone)` | Sounds `:goal`, `:period_end` or `:alarm` | |
| `clear()` | Closes every region, and goes back to 8 rows of 32 at brightness 100 | |
| `update(steps)` | Takes any number of steps as one | any step would be |
| `brightness()`, `layout()`, `content(region)` | Return what the application last left | |
| `poll()` | Continues a recovery, and returns true once the board is up to date | |

A closed region's handle is always refused. A refused call fails with a `Refusal`, or an update with
a `RefusedStep`, and changes nothing. No call fails because of a crash.

On the simulated board, `shadow.driver.board.picture()` returns the brightness, the layout and the
lines that the crowd sees. They're also the board's `brightness`, `layout` and `lines()`.

### Polling during a recovery

Call `poll()` whenever your application is idle. The shadow has no thread, so a recovery only moves
on during your calls. Each call that isn't refused gives the replacement up to 8 of the calls that
are queued for it. That number is the pace, which you can set with `Shadow(driver, pace: n)`. An
update shortens the queue by the pace for each of its steps, and an empty one counts as one step. A
poll or a query also notices a driver that has died between calls.

After a crash, the last picture stays up until a replacement has caught up with your changes. If the
dying driver garbled it, the garbage stays until then. The new picture goes up first, and then any
horn blasts that are owed sound, however late. To watch a recovery, read `phase`, `crash_count` and
`queue_size()`.

### Changing several fields as one

An update takes several steps as one. The crowd sees all of it at once, and only then hears its
blasts.

```stet
import stadium/scoreboard_shadow { Area, Label, Shadow }
import stadium/scoreboard_shadow/simulation { SimulatedDriver }

fn main() {
  var shadow = Shadow(SimulatedDriver())
  player = shadow.update([
    :open(Area { row: 1, column: 0, width: 2 }, :number(7)),
    :open(Area { row: 1, column: 3, width: 8 }, :text(Label("SMITH"))),
  ])

  (shirt, name) = (player.handles[0], player.handles[1])
  _ = shadow.update([:show(shirt, :number(12)), :show(name, :text(Label("JONES")))])

  // 105 doesn't fit in two panels, so the name isn't closed either.
  _ = shadow.update([:close(name), :add(shirt, 93)]) catch refused {
    Console.print("step {refused.index}: {refused.reason}")
  }

  Console.print(shadow.driver.board.lines()[1].trim())
}
```

```text
step 1: that's too wide for the region
12 JONES
```

A `Step` is `:set_brightness`, `:set_layout`, `:open`, `:close`, `:show`, `:add`, `:sound_horn` or
`:clear`. It takes what that call does, and an open also takes its region's first content. Steps run
in order under the single calls' rules, and each sees what the earlier ones did. The result has the
opens' `handles` and the adds' `totals`, each in order. If a step would be refused, nothing changes,
and the `RefusedStep` has the first such step's `index`, counting from 0, and the `reason`.

### Clearing the board between matches

A clear needs no handles, and works even during a recovery. As a step of an update, it lets the next
match's page replace the last one's with no blank board between them.

```stet
import stadium/scoreboard_shadow { Area, Label, Layout, Shadow }
import stadium/scoreboard_shadow/simulation { SimulatedDriver }

fn main() {
  var shadow = Shadow(SimulatedDriver())
  for team in ["ROVERS", "UNITED"] {
    page = shadow.update([
      :clear,
      :set_layout(Layout { rows: 1, columns: 9 }),
      :open(Area { row: 0, column: 0, width: 6 }, :text(Label(team))),
      :open(Area { row: 0, column: 6, width: 3 }, :number(0)),
    ])

    _ = shadow.add(page.handles[1], 1)
    Console.print(shadow.driver.board.lines()[0])
  }

  shadow.clear()
  Console.print("regions {shadow.region_count()}")
}
```

```text
ROVERS  1
UNITED  1
regions 0
```

Every handle from before a clear is refused from then on. That includes one from an earlier step of
the same update, which is still returned. The Shadow keeps its driver, its pace, its board number
and its `crash_count`, and blasts that it owes from an outage still sound. A clear doesn't wait for
a replay. Unless the driver crashes or is still loading, it's on the board when it returns, along
with the rest of its update.

### Using several boards

Give each board's Shadow its own number, from 0 to 255. A Shadow treats a handle from a board with
another number just as it treats a closed one.

```stet
import stadium/scoreboard_shadow { Area, Shadow }
import stadium/scoreboard_shadow/simulation { SimulatedDriver }

fn main() {
  var north = Shadow(SimulatedDriver(), board_number: 1)
  var south = Shadow(SimulatedDriver(), board_number: 2)
  north_home = north.open(Area { row: 0, column: 0, width: 3 })
  south.close(north_home) catch refusal { Console.print("{refusal}") }
}
```

```text
that region isn't open
```

## Limits

- **The shadow never gives up on its driver.** If every replacement dies before its replay ends, the
  board stays behind and no blast sounds, though your calls still succeed. The blasts pile up in
  memory, and a loop that waits for `poll()`, like the one in the first example, never ends. To
  notice that, watch for `crash_count` rising again and again while `poll()` stays false. Don't go
  by `queue_size()`, which counts only blasts until a replacement has started.
- **Shadows with the same board number can't tell their handles apart.** One may take the other's
  handle for one of its own regions. The number is 0 if you leave it out.
- **Only a clear frees a match's memory.** Closing regions one by one doesn't. Until the next clear,
  memory and the time that an update takes follow the most regions that were open at once. After a
  full board, a Shadow and its simulated board keep about 0.5 MB, or more if it was replayed, where
  new ones take 12 KB.
- **Blasts can be lost if someone else sounds the horn.** Each blast has a number, its cue, and the
  board ignores a cue that it has already reached. So nothing else may use up a cue while the shadow
  takes its driver to be running. During an outage that's safe, with one exception. If the crash
  interrupted a blast, and someone else uses its cue before it's sent again, that one blast may be
  lost. It's never repeated.
- **Whole pictures need a driver that can hold one,** as the simulated driver can. With any other,
  the answers and the final board are the same. But the crowd may see an update's or a clear's
  changes one by one, and may see the board go blank and fill in during a replay.

## Speed

These times are all from one x86-64 core of a virtual machine, and each is the best of eight runs.
To run a benchmark, build it, as in `stet build bench/main.stet -o tmp/bench`, and run tmp/bench.

bench/main.stet makes ten million calls, and compares the shadow with a bare driver. The table gives
the time for one call.

| Open regions | Bare driver | Healthy shadow | With faults |
|-|-|-|-|
| 32 | 12 ns | 13 ns | 16 ns, with 10,000 crashes |
| 4,096, a full board | 12 ns | 15 ns | 33 ns, with 2,000 crashes |

The other benchmarks give these times.

| Benchmark | What it times | Time |
|-|-|-|
| bench/season.stet | One of 200 million mixed calls on 200 regions, including choosing it | 23 ns |
| | The same, with 20,000 crashes | 25 ns |
| bench/updates.stet | An update of two steps, with 200 regions open | 0.4 µs |
| | The same on a full board | 12 µs |
| | An update of a million steps | 0.04 s |
| bench/clears.stet | Clearing a full board | 51 µs |
| bench/next_match.stet | An update of two steps on two regions, on a new Shadow or after a full board's clear | 0.2 µs |

The whole season takes 0.7 MB of memory. An update takes longer on a fuller board because the shadow
and the simulated board each copy their regions for it. The simulated board draws its regions only
when they're looked at. So calls are cheap, but with 200 regions, `board.lines()` takes about 3 µs,
and comparing two boards about 4 µs.

## What's proved

The proofs cover calls that return. They don't say that the shadow can't panic, or that a recovery
ends. They also assume that only the shadow's calls change the board. So they leave out a driver
that dies between calls, and anyone else who sounds the horn.

**That the crowd sees only whole pictures is not proved.** The simulated board is proved to keep a
held picture up. That the shadow asks for a hold before a replay, an update or a clear, and keeps it
until the last change has been sent, is only tested.

Below, the record is the shadow's own copy of the brightness, the layout and the open regions.

**With the simulated driver,** for any calls, faults, pace and board number, and any board to start
from:

- The application gets the same answers, handles and refusals as in a run without faults, from
  updates too. That leaves out `poll`'s result, `phase`, `crash_count` and `queue_size()`, which
  report on recovery.
- Once recovery ends, the two runs' boards have the same brightness, layout, panels and blasts.
- Each fault that strikes a call of the driver's is reported as a `Crash`.
- A held picture stays up through every call and crash, until a release, a plain `start` or wild
  writes. Taking the hold doesn't change it.

**With any driver that describes its board to the prover,** as the simulated one does:

- Whenever `phase` is `:healthy`, the board has the record's brightness, layout and regions, and no
  other region, and its picture isn't held.
- The same is true when a clear returns, or an update that has one, unless `phase` was `:starting`
  or the driver crashed during it.
- The crowd hears the blasts that were asked for, once each and in order, and has heard them all
  whenever `phase` is `:healthy`. It hears none of a refused update's.

**With any driver at all:**

- A call is refused just when the table of calls says, or its handle finds no open region, and the
  `Refusal` gives the reason. A refused call changes nothing, in the shadow or its driver.
- Any other call has just its own effect on the record, so `add` counts its points once. No crash,
  replay or query alters the record.
- A query gets the record's answer. So two Shadows with the same record answer any call alike, and
  then still have the same record, whatever their drivers answer and however often they crash.
- An update gives the handles, the totals and the record that its steps would as single calls. If
  one of those would be refused, it names the first and its reason, and changes nothing.
- A clear is never refused. After it, the record has no open region, 8 rows of 32 and brightness
  100, whatever came before. The pace and the board number stay as they were.
- Shadows with different board numbers never give equal handles. Each refuses the other's just as it
  would a closed one, in every call and phase. That includes any step of an update, unless an
  earlier step is refused first.
- Open regions never overlap, and are always inside the layout. Closing one frees its panels.
- In the record, a handle keeps its area and its content until a call changes or closes that region.
  Once it's closed or cleared, it never finds a region again.
- A replay's calls are all within the board's rules, and together they rebuild the record. No queued
  blast is sent while a change is still waiting.
- During a replay, each call that isn't refused shortens the queue, unless the driver crashes. An
  update shortens it by at least the pace for each step, or empties it. After one that has a clear,
  no change is waiting.
- If at most n regions were open at once since the last clear, even partway through an update, each
  of the shadow's lists of regions or handles has at most n entries between calls, and at most
  2n + 2 changes are waiting. Blasts that are still owed have no limit.

**Of the simulated board and what it shows:**

- Sending the board any command twice in a row is the same as sending it once. That includes
  opening, filling and closing a region, and holding and releasing the picture.
- A blast that's sent again isn't heard again, whatever was sent in between. One with a new cue is
  always heard.
- A `Label` accepts just printable ASCII of up to 16 characters, and gives back the same text. A
  number fits a region just when it prints in no more characters than the region has panels.
- A region's panels show its number at the right or its text at the left, with spaces in the rest,
  and it changes no other panel. Turning the panels into `lines()` is only tested.

## What's only tested

- That a recovery begins and ends once the faults stop, and that no crash makes the shadow panic.
- That, garbage aside, the crowd sees only the pictures of a run without faults, in their order, and
  hears an update's blasts only once it can see all of it. One test looks after every driver call.
- That a clear keeps `crash_count`.
- That an update gains at least as much on a replay as a single call for each step would. Also that
  an update or a clear which starts the replacement gains on its replay as a later one does.
- That a query reaches a healthy driver, and notices if it has died.
- That a replay takes as many calls as this page says, and that the shadow keeps starting drivers
  that die before it ends.
- That the simulated driver's faults strike when they should, and spoil what they should.
- That blasts are still heard after someone else has sounded the horn during an outage, apart from
  an interrupted one whose cue they used.
- That `==` on boards notices every difference, which the proof about two runs relies on.
- That memory in bytes doesn't grow with the calls or the crashes, and that a long outage's blasts
  and an update's steps are freed once they've reached the board.
- That a clear frees every byte of the last match, in the shadow and the simulated board, and that
  later updates copy no more than on a new Shadow.
- That the package acts like its plain version in tests/plain/, even in the middle of a recovery.

The tests also compare a run with faults, a run without and a plain model. They try pairs of faults
of every kind at each point of a short match, and random faults in long ones. The benchmarks check
their answers and their final boards against a run without faults.

## What's checked at run time

The shadow panics if its driver refuses a change that the rules allow, or if it has a blast to send
and the board's cue is already the largest Int. Indexes and arithmetic that the compiler hasn't
proved safe are checked too. So a Shadow never gives out a handle twice: it would panic after about
2^55 opens, which is 11 years at 100 million a second.

## Writing a driver

The rest of this page is for those who write a driver, or who work on the package.

A driver implements the `Driver` trait in driver.stet, and fails with `Crash` when it has stopped.
Its `start` has to reset the board. A healthy driver is asked each query, but only to see that it's
still there, so its answer or refusal is ignored.

### Holding the picture

To show only whole pictures, a driver has to add all three of these, and each has to be safe to
repeat. Its board has to keep a held picture up through a crash. A driver with none of them works
too, but the crowd may see its changes one by one.

| The driver's call | What it does | On the simulated board |
|-|-|-|
| `hold_picture()` | Keeps the picture that's up. Later calls change a draft behind it | `hold_picture()` |
| `start_behind_picture()` | Is called in place of `start`. It holds the picture, and resets just the draft | `reset_draft()` |
| `release_picture()` | Shows the whole draft at once, and ends the hold | `release_picture()` |

### Limits on a driver

- **It has to accept every change that the table of calls allows,** or the shadow panics. So a
  driver for a smaller board still has to accept every layout, including the 8 by 32 that each new
  Shadow sends first. If the application made the change during an outage, the panic may come in a
  later call.
- **If it holds the picture, it has to release it.** A driver that leaves out `release_picture`
  still builds, but never changes what the board shows, and nothing reports that. Calls succeed,
  blasts sound and `poll()` returns true.
- **Its board has to keep the horn's last cue through a crash,** or an interrupted blast may sound
  twice.
- **It has to live through a whole replay.** After the driver's start, a replay takes 3 calls, plus
  1 for each open region and 1 more for each that isn't blank. That's 8,195 for a full board. The
  last call releases the picture, and neither the pace nor `queue_size()` counts it. A driver that
  can't hold a picture has one call fewer. The driver also has to live through any changes made
  meanwhile, before the release and before a blast sounds.

### Describing its board to the prover

The proofs about the board and the horn only cover a driver that describes its board. To describe
yours, set `is_described` and write the trait's spec functions, as simulation.stet does. One that
can't hold a picture leaves out `is_picture_held`. `stet prove` then holds it to the claims in
driver.stet. Nothing can prove that it describes real hardware truly.

## How it recovers

1. Each change goes into the record before it goes to the driver. A setting overwrites the last one,
   and a closed region's slot is reused, so the record's size follows the most regions open at once
   since the last clear.
2. After a crash, changes go only to the record, and horn blasts wait in a queue.
3. The replacement holds the picture and resets the draft, so it doesn't matter how far the
   interrupted call got. It's sent a copy of the record as calls, and new changes queue behind
   those. Then the picture is released. The blasts come last.
4. If the replacement dies too, the shadow goes back to step 2.

An update is tried on a copy of the record, which then replaces it. A healthy driver is sent a hold,
a call for each change (two for an open), a release, and then the blasts. `clear()` is an update of
one step, which is sent as a close for each region that the driver has open, the layout and the
brightness. If changes are waiting, a clear drops them, along with the earlier steps of its own
update. If none is waiting, those steps are sent like any others.

A reset can't undo a blast. So one that a crash interrupted is sent again with the same cue, which
the board sounds only once.

## Working on the package

| Files | What they have |
|-|-|
| scoreboard_shadow.stet, update.stet, clear.stet | The application's calls |
| recovery.stet, delivery.stet, replay.stet, handles.stet | How a driver is brought up to the record |
| display.stet, regions.stet, driver.stet | The board's rules, and what a driver has to do |
| board.stet, simulation.stet | The simulated board and its driver |
| proved.stet | The laws about whole runs |
| soundness.stet, state.stet, proofs/ | What a Shadow keeps true between calls, and the lemmas |
| tests/helpers.tests, support/fixtures.stet | What the tests and the benchmarks share |
| tests/model.tests, tests/plain/ | Plain versions, which are kept apart from the code that they check |
| NOTES.md | The rules that must always hold |

After a change, run `stet prove --thorough` and `stet test --thorough --scripts`. The scripts in
test/ run the benchmarks and this page's examples. After a change to the code or its claims, also
run `sh slow/importer.sh`, which checks that an application with its own driver can still be proved.
It can take over a minute, so `stet test` doesn't run it.
