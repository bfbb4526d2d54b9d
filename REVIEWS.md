# Reviews

## 2027-01-07, at 5d13604

I found no wrong answer, wrong board or lost goal, and one bug of speed.

**Tried,** all from a separate program that imports the package:
- README's four examples, which print what they say.
- 3,000 random runs of 300 calls, against a model that I wrote afresh in Python. They had 33,557
  crashes, 36,517 clears, updates, stale and foreign handles, numbers and texts at each limit, paces
  from 2 to the largest Int, and a driver that reuses its handles. A quarter couldn't hold a
  picture. I checked every answer and blast, and the board whenever it was healthy. Where the driver
  could hold a picture, I checked that after each of its calls too.
- 4,000 full boards, each cleared, with 5,000 crashes (0.7 s), and 3 million updates of a blast and
  a clear around a long outage (0.4 s).
- The gaps that README.md and NOTES.md name, which are listed below.

### Bug: a clear leaves the next matches as slow as if the last one's regions were still there
- **Input.** On `Shadow(SimulatedDriver())`, set the layout to 64 by 64, and open all 4,096 panels
  as regions. Then play ten small matches. In each, call `clear()`, open (0, 0, 8) and (0, 8, 8)
  with 0, and make a million updates that add 1 to both.
- **Right answer.** About 2 s, which is what the same ten matches take on a new Shadow. TICKET.md
  says that the next match "starts afresh, as it would on a new Shadow, with nothing left over from
  the last", and SPEC.md asks for millions of calls in seconds. README.md gives a higher cost for an
  update only while the board is full.
- **What it did.** It took 70 s. An update takes 7 µs in place of 0.2, and the tenth match is as
  slow as the first. After a first match of 200 regions, updates take twice as long. Closing the
  4,096 one by one, with no clear, leaves them at 13 µs. The answers and the boards are right.

### For the owner to decide
Each of these is allowed by README.md or NOTES.md, and I saw each happen.

1. **The last match's horn can sound in the next.** Sound `:goal` as the driver dies, and then clear
   and put up a score of 0. The goal is heard over that 0. This is NOTES.md's open question.
2. **A clear doesn't cut short a replay that has begun.** With a full board, wild writes and two
   polls, a clear leaves 8,178 calls queued, all for the match that's over. The garbage stays up for
   1,023 more polls (49 with 200 regions). With a driver that can't hold a picture, the crowd sees
   the last match's fields go on appearing after `clear()` has returned, and then vanish.
3. **Blasts are lost without warning if someone else sounds the horn.** Three test alarms while the
   driver was running swallowed three of the next four goals. With the driver dead and not yet
   noticed, they swallowed one. Both times `poll()` then returned true.
4. **A handle from another Shadow with the same number scores on the wrong region.** The default
   number is 0, so that includes a new Shadow on the same board. The old one's handle for home added
   a goal to the new one's away.
5. **Drivers that die too soon keep the board behind for good.** With 200 regions that show numbers,
   and drivers that each live 400 calls, an `:alarm` hadn't sounded after 5,000 crashes. Every call
   succeeded. After a clear the board recovered, and sounded that stale alarm.
6. **A clear doesn't give back all of the last match's memory.** A cleared Shadow that once had
   4,096 regions keeps about 35 KB, or 245 KB if it replayed them, where a new one takes under 2 KB.
   That's within README.md's limit, but NOTES.md's rule 6 says that memory follows the open regions.

## 2027-01-07, second review, at 5587a85

I found no new bug. The code hasn't changed since the review above, so its bug and its six questions
stand. I looked where it didn't, mostly at drivers that a user would write.

**Tried,** outside the repository:
- A driver that can't be copied and does real I/O, through pipes to a board and a model that I wrote
  in Python. That was a million calls on 5,042 Shadows, with 94,746 crashes. Drivers died between
  calls 38,827 times, and also while loading, and after garbling a held draft. New Shadows took over
  used boards, some in the middle of an outage, and cues began as low as the smallest Int. I checked
  every answer and blast, the pace, and the picture after each of the driver's calls. The same check
  caught both slips that I put in a scratch copy: no hold for an update, and a new cue for a retry.
- TICKET.md's six cases, from an importing program. All give what it says.
- That an application which never clears is just as fast. bench/main.stet, season.stet and
  updates.stet take the same time as at 78ac9b3, before clears, to within the noise.
- Two million opens and closes, blasts, texts or layouts, with 1, 200 or 4,095 regions open, on a
  healthy, crashing or absent driver. None took over 0.1 s.
- An importer's `stet release` and `stet prove deps`, and the package's own `stet release`, which
  pass. So does `stet prove` of a described driver that holds pictures, and of a generic wrapper. It
  rejects a described driver that rounds the brightness, or that never releases the picture.
- That `==` on boards and `lines()` notice each of the 4,096 panels, held or not. Also odd texts,
  `random_faults` at its limits, and the demo.

### For the owner to decide
README.md or NOTES.md allows each of these, or puts it down to the driver or the caller. I saw each
happen. The numbers go on from the list above.

7. **Steady updates can freeze the board, even if each driver lives for six replays.** Open 200
   regions that show 0, so that a replay takes 403 calls, and give each driver 2,500 calls. After a
   crash, sound `:alarm`, and keep making updates that add 1 to 50 of the regions, with no poll.
   After 200,000 updates and 4,546 crashes, the board still showed 0, and the alarm hadn't sounded.
   Then 28 polls put it right. As single calls, the same adds let it recover within 100 calls, and
   at a pace of 16 it took 25 updates. README.md says that a driver has to outlive the changes made
   meanwhile, but not that a larger pace helps.
8. **A driver that leaves out `release_picture` shows nothing, without warning.** With the other two
   calls for holds, and no `is_described`, it passes `stet check` and builds. With no fault at all,
   `add` returned 1, the goal sounded and `poll()` returned true, but the board stayed blank.
9. **A driver for a smaller board ends the application, sometimes calls later.** If it refuses
   layouts of over 4 rows, as one for TICKET.md's 4 by 20 might, `Shadow(driver)` itself panics. If
   its limit is 16 rows, asking for 17 panics at once while it's healthy. During an outage that call
   succeeds, and a later `poll()` panics. A driver has no way to tell the shadow its size.
10. **A driver that rounds a setting gives its crashes away.** With one that keeps the brightness in
    tens, after `set_brightness(65)`, five calls of `brightness()` around a crash gave 60, 65, 65,
    60 and 60. README.md says that a driver has to accept each call, but not that it has to give
    back just what it was sent, unless it's described.
11. **The horn depends on the board's cue.** If a board forgets its cue in a crash, a goal whose
    reply was lost sounds twice. If someone has sounded it with the largest Int as the cue, the next
    goal panics.
12. **A number that's one too large can panic where its neighbor is refused.** On 8 by 32, an open
    at column 63 is refused as outside the layout, but one at column 64 ends the program. So do a
    width of 17 and a brightness of 101. That matters if they come from an operator or a file.
