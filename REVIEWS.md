# Reviews

## 2027-01-07, at 5d13604

I found no wrong answer, wrong board or lost goal, and one bug of speed.

**Tried,** all from a separate program that imports the package:
- README's four examples, which print what they say.
- 3,000 random runs of 300 calls, against a model that I wrote afresh in Python. They had 33,557
  crashes, 36,517 clears, updates, stale and foreign handles, numbers and texts at each limit, paces
  from 2 to the largest Int, and a driver that reuses its handles. A quarter couldn't hold a
  picture. I checked every answer and blast, and the board whenever it was healthy. Where the driver
  could hold a picture, I checked that after each of its calls too.
- 4,000 full boards, each cleared, with 5,000 crashes (0.7 s), and 3 million updates of a blast and
  a clear around a long outage (0.4 s).
- The gaps that README.md and NOTES.md name, which are listed below.

### Bug: a clear leaves the next matches as slow as if the last one's regions were still there
- **Input.** On `Shadow(SimulatedDriver())`, set the layout to 64 by 64, and open all 4,096 panels
  as regions. Then play ten small matches. In each, call `clear()`, open (0, 0, 8) and (0, 8, 8)
  with 0, and make a million updates that add 1 to both.
- **Right answer.** About 2 s, which is what the same ten matches take on a new Shadow. TICKET.md
  says that the next match "starts afresh, as it would on a new Shadow, with nothing left over from
  the last", and SPEC.md asks for millions of calls in seconds. README.md gives a higher cost for an
  update only while the board is full.
- **What it did.** It took 70 s. An update takes 7 µs in place of 0.2, and the tenth match is as
  slow as the first. After a first match of 200 regions, updates take twice as long. Closing the
  4,096 one by one, with no clear, leaves them at 13 µs. The answers and the boards are right.

### For the owner to decide
Each of these is allowed by README.md or NOTES.md, and I saw each happen.

1. **The last match's horn can sound in the next.** Sound `:goal` as the driver dies, and then clear
   and put up a score of 0. The goal is heard over that 0. This is NOTES.md's open question.
2. **A clear doesn't cut short a replay that has begun.** With a full board, wild writes and two
   polls, a clear leaves 8,178 calls queued, all for the match that's over. The garbage stays up for
   1,023 more polls (49 with 200 regions). With a driver that can't hold a picture, the crowd sees
   the last match's fields go on appearing after `clear()` has returned, and then vanish.
3. **Blasts are lost without warning if someone else sounds the horn.** Three test alarms while the
   driver was running swallowed three of the next four goals. With the driver dead and not yet
   noticed, they swallowed one. Both times `poll()` then returned true.
4. **A handle from another Shadow with the same number scores on the wrong region.** The default
   number is 0, so that includes a new Shadow on the same board. The old one's handle for home added
   a goal to the new one's away.
5. **Drivers that die too soon keep the board behind for good.** With 200 regions that show numbers,
   and drivers that each live 400 calls, an `:alarm` hadn't sounded after 5,000 crashes. Every call
   succeeded. After a clear the board recovered, and sounded that stale alarm.
6. **A clear doesn't give back all of the last match's memory.** A cleared Shadow that once had
   4,096 regions keeps about 35 KB, or 245 KB if it replayed them, where a new one takes under 2 KB.
   That's within README.md's limit, but NOTES.md's rule 6 says that memory follows the open regions.
