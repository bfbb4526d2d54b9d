# scoreboard_shadow

A shadow driver for a stadium scoreboard. It sits between the application and the board's driver,
and records the brightness, the panel layout and the open regions. When the driver crashes, the
application carries on unaware: the shadow answers from its record, starts a replacement, replays
the live state and drains the new work, while the crowd still sees the last picture. The package
includes a simulated board, and a driver for it that crashes on demand.

## Using it

Add the package with `stet add PATH stadium/scoreboard_shadow`, where PATH is this folder.

```stet
import stadium/scoreboard_shadow { Area, Shadow }
import stadium/scoreboard_shadow/simulation { Fault, SimulatedDriver }

fn main() {
  // The driver will put the goal on the board, and die before it can say so.
  var shadow = Shadow(SimulatedDriver([Fault { after_calls: 6, kind: :before_reply }]))
  home = shadow.open(Area { row: 0, column: 0, width: 3 })
  shadow.show(home, :number(0))
  Console.print("score {shadow.add(home, 1)}")  // score 1
  shadow.sound_horn(:goal)

  while not shadow.poll() {}
  Console.print("board{shadow.driver.board.lines()[0].trim_end()}")  // board  1
  Console.print("crashes {shadow.crash_count}")  // crashes 1
}
```

For a longer match, build the demo with `stet build demo/main.stet -o tmp/demo`, and run `tmp/demo`.

The board is a grid of up to 64 by 64 panels, each showing one character. It starts with 8 rows of
32, at full brightness. A region is 1 to 16 panels in one row. It's blank, or shows a number at its
right or a text at its left.

| Call | What it does | It's refused if |
|-|-|-|
| `set_brightness(level)` | Sets the brightness, from 0 to 100 | |
| `set_layout(layout)` | Chooses how many rows and columns are on | an open region wouldn't be inside |
| `open(area)` | Returns the handle of a new, blank region | it's outside the layout, or overlaps another |
| `close(region)` | Blanks the region and frees its panels | |
| `show(region, content)` | Shows `:number(n)`, `:text(label)` or `:blank` | it's too wide |
| `show_text(region, text)` | Shows a text | it isn't printable ASCII, or is too wide |
| `add(region, points)` | Adds to the number shown, and returns the total | there's no number, or the total is too wide |
| `sound_horn(tone)` | Sounds `:goal`, `:period_end` or `:alarm` | |
| `clear()` | Closes every region, and goes back to 8 rows of 32 at brightness 100 | |
| `update(steps)` | Takes any number of steps as one | any step would be |
| `brightness()`, `layout()`, `content(region)` | Return what the application last left | |
| `poll()` | Continues a recovery, and returns true once the board is up to date | |

A closed region's handle is always refused. A refused call fails with a `Refusal`, or an update with
a `RefusedStep`, and no call fails because of a crash. To watch a recovery, read `phase`,
`crash_count` and `queue_size()`.

**To change several fields as one, make an update.** The crowd sees all of it at once, and only then
hears its blasts.

```stet
import stadium/scoreboard_shadow { Area, Label }

player = shadow.update([
  :open(Area { row: 1, column: 0, width: 2 }, :number(7)),
  :open(Area { row: 1, column: 3, width: 8 }, :text(Label("SMITH"))),
])
(shirt, name) = (player.handles[0], player.handles[1])
_ = shadow.update([:show(shirt, :number(12)), :show(name, :text(Label("JONES")))])

_ = shadow.update([:close(name), :add(shirt, 93)]) catch refused {
  Console.print("{refused.index}: {refused.reason}")  // 1: that's too wide for the region
}
Console.print("{shadow.content(name)}")  // JONES
```

A `Step` is `:set_brightness`, `:set_layout`, `:open`, `:close`, `:show`, `:add`, `:sound_horn` or
`:clear`. It takes what that call does, and an open also takes its region's first content. Steps run
in order under the single calls' rules, and each sees what the earlier ones did. The result has the
opens' `handles` and the adds' `totals`, each in order. If a step would be refused, nothing changes,
and the `RefusedStep` has the first such step's `index`, counting from 0, and the `reason`.

**Between matches, clear the board.** That needs no handles, and works in every phase. As a step of
an update, it lets the next match's page replace the last one's with no blank board between them.

```stet
import stadium/scoreboard_shadow { Area, Label, Layout, Shadow }
import stadium/scoreboard_shadow/simulation { SimulatedDriver }

fn main() {
  var shadow = Shadow(SimulatedDriver())
  for team in ["ROVERS", "UNITED"] {
    page = shadow.update([
      :clear,
      :set_layout(Layout { rows: 1, columns: 9 }),
      :open(Area { row: 0, column: 0, width: 6 }, :text(Label(team))),
      :open(Area { row: 0, column: 6, width: 3 }, :number(0)),
    ])

    _ = shadow.add(page.handles[1], 1)
    Console.print(shadow.driver.board.lines()[0])  // ROVERS  1, and then UNITED  1
  }

  shadow.clear()
  Console.print("regions {shadow.region_count()}")  // regions 0
}
```

Every handle from before a clear is refused from then on. That includes one from an earlier step of
the same update, which is still returned. The Shadow keeps its driver, its pace, its board number
and its `crash_count`, and blasts that it owes from an outage still sound. A clear doesn't wait for
a replay. Unless the driver crashes or is still loading, it's on the board when it returns, along
with the rest of its update.

A clear also frees the last match's memory, in the Shadow and its simulated board. **Closing regions
one by one doesn't.** Until the next clear, memory and the time that an update takes follow the most
regions that were open at once. After a full board, an update takes about 13 µs, and the two keep
about 0.5 MB, or more if it was replayed, where new ones take 12 KB.

**The crowd sees only whole pictures.** `board.picture()` returns the brightness, the layout and the
lines that it sees, which are also `board.brightness`, `board.layout` and `board.lines()`. After a
crash, the last picture stays up until a replacement has caught up with the application's changes.
If wild writes garbled it, the garbage stays until then.

**With several boards, give each Shadow its own number,** from 0 to 255. A Shadow treats a handle
from a board with another number just as it treats a closed one.

```stet
var north = Shadow(SimulatedDriver(), board_number: 1)
var south = Shadow(SimulatedDriver(), board_number: 2)
north_home = north.open(Area { row: 0, column: 0, width: 3 })
south.close(north_home) catch refusal { Console.print("{refusal}") }  // that region isn't open
```

The number is 0 if you leave it out. Shadows that share a number can't tell their handles apart, so
one may take the other's handle for one of its own regions.

**Call `poll()` when you're idle.** There's no thread. During a recovery, each call that isn't
refused gives the replacement up to 8 queued calls (set that with `Shadow(driver, pace: n)`), so a
silent application has to poll. An update shortens a replay's queue by that pace for each of its
steps, and an empty one counts as one step. A poll or a query also notices a driver that has died
between calls.

**The shadow never gives up on its driver.** If every replacement dies before its replay ends, the
board stays behind and no blast sounds, though the application's calls still succeed. The blasts
pile up in memory, and a loop that waits for `poll()`, like the one above, never ends. After the
driver's start, a replay takes 3 calls, plus 1 for each open region and 1 more for each that isn't
blank. That's 8,195 for a full board. The last call releases the picture, and neither the pace nor
`queue_size()` counts it. The driver has to live through any changes made meanwhile before that
call, and before a blast sounds. To notice a recovery that never ends, watch for `crash_count`
rising again and again while `poll()` stays false. Don't go by `queue_size()`, which counts only
blasts until a replacement has started.

**Your own driver** implements the `Driver` trait in driver.stet, and fails with `Crash` when it has
stopped. Its `start` has to reset the board, and it has to accept all that the table above allows.
The shadow panics if it refuses such a change. A healthy driver is asked each query, but only to see
that it's still there, so its answer or refusal is ignored. Its board has to keep the horn's last
cue through a crash, or an interrupted blast may sound twice. Nothing else may use up a cue while
the shadow takes the driver to be running, or a blast will be lost.

To show only whole pictures, a driver has to add all three of these, and each has to be safe to
repeat. Its board has to keep a held picture up through a crash.

| The driver's call | What it does | On the simulated board |
|-|-|-|
| `hold_picture()` | Keeps the picture that's up. Later calls change a draft behind it | `hold_picture()` |
| `start_behind_picture()` | Is called in place of `start`. It holds the picture, and resets just the draft | `reset_draft()` |
| `release_picture()` | Shows the whole draft at once, and ends the hold | `release_picture()` |

**A driver without them works unchanged,** and its replay is one call shorter. Updates and clears
give the same answers and the same final board, but the crowd may see their changes one by one, and
may see the board go blank and fill in during a replay.

## How it recovers

1. Each change goes into the record before it goes to the driver. A setting overwrites the last one,
   and a closed region's slot is reused, so the record's size follows the most regions open at once
   since the last clear.
2. After a crash, changes go only to the record, and horn blasts wait in a queue.
3. The replacement holds the picture and resets the draft, so it doesn't matter how far the
   interrupted call got. It's sent a copy of the record as calls, and new changes queue behind
   those. Then the picture is released. The blasts come last.
4. If the replacement dies too, the shadow goes back to step 2.

An update is tried on a copy of the record, which then replaces it. A healthy driver is sent a hold,
a call for each change (two for an open), a release, and then the blasts. `clear()` is an update of
one step, which is sent as a close for each region that the driver has open, the layout and the
brightness. If changes are waiting, a clear drops all that are ahead of it.

A reset can't undo a blast, so each has a cue number, which the board sounds only once. Every blast
is sounded, however late, with one exception. If a crash interrupts a blast, and someone else uses
its cue before it's sent again, that one blast may be lost. It's never repeated.

## Speed

`stet build bench/season.stet -o tmp/season` builds a season of matches: 200 million mixed calls on
200 regions. On one x86-64 core a call takes 14.7 ns, or 14.9 ns with 20,000 crashes, and about 10 ns
of that is the benchmark choosing its calls. Both runs together take 6 seconds and 0.7 MB of memory.

bench/main.stet compares the shadow with a bare driver, on ten million calls. These are the best
times of eight, for one call:

| Open regions | Bare driver | Healthy shadow | With faults |
|-|-|-|-|
| 32 | 8 ns | 9 ns | 10 ns, with 10,000 crashes |
| 4,096, a full board | 8 ns | 10 ns | 19 ns, with 2,000 crashes |

bench/updates.stet makes a million two-step updates with 200 regions open. That takes 0.4 to 0.7 s,
on a machine where the calls above take nearly twice as long. The shadow and the simulated board
each copy their regions for an update, so on a full board one takes about 11 µs. An update of a
million steps takes 0.05 s. In bench/clears.stet, clearing a full board takes about 0.1 ms. In
bench/next_match.stet, the updates that follow are as fast as on a new Shadow.

The simulated board draws its regions only when they're looked at. So calls are cheap, but with 200
regions, `board.lines()` takes about 2 µs, and comparing two boards about 3 µs.

## What's proved

The proofs cover calls that return. They don't say that the shadow can't panic, or that a recovery
ends. They also assume that only the shadow's calls change the board. So they leave out a driver that
dies between calls, and anyone else who sounds the horn.

**That the crowd sees only whole pictures is not proved.** The simulated board is proved to keep a
held picture up. That the shadow asks for a hold before a replay, an update or a clear, and keeps it
until the last change has been sent, is only tested.

Below, the record is the shadow's own copy of the brightness, the layout and the open regions.

**With the simulated driver,** for any calls, faults, pace and board number, and any board to start
from:

- The application gets the same answers, handles and refusals as in a run without faults, from
  updates too. That leaves out `poll`'s result, `phase`, `crash_count` and `queue_size()`, which
  report on recovery.
- Once recovery ends, the two runs' boards have the same brightness, layout, panels and blasts.
- Each fault that strikes a call of the driver's is reported as a `Crash`.
- A held picture stays up through every call and crash, until a release, a plain `start` or wild
  writes. Taking the hold doesn't change it.

**With any driver that describes its board to the prover,** as the simulated one does:

- Whenever `phase` is `:healthy`, the board has the record's brightness, layout and regions, and no
  other region, and its picture isn't held.
- The same is true when a clear returns, or an update that has one, unless `phase` was `:starting`
  or the driver crashed during it.
- The crowd hears the blasts that were asked for, once each and in order, and has heard them all
  whenever `phase` is `:healthy`. It hears none of a refused update's.

**With any driver at all:**

- A call is refused just when the table of calls says, or its handle finds no open region, and the
  `Refusal` gives the reason. A refused call changes nothing, in the shadow or its driver.
- Any other call has just its own effect on the record, so `add` counts its points once. No crash,
  replay or query alters the record.
- A query gets the record's answer. So two Shadows with the same record answer any call alike, and
  then still have the same record, whatever their drivers answer and however often they crash.
- An update gives the handles, the totals and the record that its steps would as single calls. If
  one of those would be refused, it names the first and its reason, and changes nothing.
- A clear is never refused. After it, the record has no open region, 8 rows of 32 and brightness
  100, whatever came before. The pace and the board number stay as they were.
- Shadows with different board numbers never give equal handles. Each refuses the other's just as it
  would a closed one, in every call and phase.
- Open regions never overlap, and are always inside the layout. Closing one frees its panels.
- In the record, a handle keeps its area and its content until a call changes or closes that region.
  Once it's closed or cleared, it never finds a region again.
- A replay's calls are all within the board's rules, and together they rebuild the record. No queued
  blast is sent while a change is still waiting.
- During a replay, each call that isn't refused shortens the queue, unless the driver crashes. An
  update shortens it by at least the pace for each step, or empties it. After one that has a clear,
  no change is waiting.
- If at most n regions were open at once since the last clear, even partway through an update, each
  of the shadow's lists of regions or handles has at most n entries between calls, and at most
  2n + 2 changes are waiting. Blasts that are still owed have no limit.

**Of the simulated board and what it shows:**

- Sending the board any command twice in a row is the same as sending it once. That includes opening,
  filling and closing a region, and holding and releasing the picture.
- A blast that's sent again isn't heard again, whatever was sent in between. One with a new cue is
  always heard.
- A `Label` accepts just printable ASCII of up to 16 characters, and gives back the same text. A
  number fits a region just when it prints in no more characters than the region has panels.
- A region's panels show its number at the right or its text at the left, with spaces in the rest,
  and it changes no other panel. Turning the panels into `lines()` is only tested.

To describe your own driver's board, set `is_described` and write the trait's spec functions, as
simulation.stet does. One that can't hold a picture leaves out `is_picture_held`. `stet prove` then
holds it to the claims in driver.stet. Nothing can prove that it describes real hardware truly.

proved.stet has the laws about whole runs, and soundness.stet says what a Shadow keeps true between
calls.

## What's only tested

- That a recovery begins and ends once the faults stop, and that no crash makes the shadow panic.
- That, garbage aside, the crowd sees only the pictures of a run without faults, in their order, and
  hears an update's blasts only once it can see all of it. One test looks after every driver call.
- That a clear keeps `crash_count`.
- That an update gains at least as much on a replay as a single call for each step would. Also that
  an update or a clear which starts the replacement gains on its replay as a later one does.
- That a query reaches a healthy driver, and notices if it has died.
- That a replay takes as many calls as this page says, and that the shadow keeps starting drivers
  that die before it ends.
- That the simulated driver's faults strike when they should, and spoil what they should.
- That blasts are still heard after someone else has sounded the horn during an outage, apart from
  an interrupted one whose cue they used.
- That `==` on boards notices every difference, which the proof about two runs relies on.
- That memory in bytes doesn't grow with the calls or the crashes, and that a long outage's blasts
  and an update's steps are freed once they've reached the board.
- That a clear frees every byte of the last match, in the shadow and the simulated board, and that
  later updates copy no more than on a new Shadow.
- That the package acts like its untuned version, in tests/plain/, even in the middle of a recovery.

The tests also compare a run with faults, a run without and a plain model. They try pairs of faults
of every kind at each point of a short match, and random faults in long ones. The benchmarks check
their answers and their final boards against a run without faults, and slow/importer.sh checks that
an application with its own driver can still be proved. It takes over a minute, so `stet test`
doesn't run it. Run `sh slow/importer.sh` from this folder after changing the code or its claims.

## What's checked at run time

The shadow panics if its driver refuses a change that the rules allow, or if it has a blast to send
and the board's cue is already the largest Int. Indexes and arithmetic that the compiler hasn't
proved safe are checked too. So a Shadow never gives out a handle twice: it would panic after about
2^55 opens, which is 11 years at 100 million a second.
