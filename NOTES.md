# Notes

## Open questions
- Is an update that itself starts the replacement "during a replay"? It's taken to be, since with
  only one pace it could still freeze a board that single calls would put right.
- Is a driver's refusal of a query one of the answers that rule 1 covers? It's taken to be, and is
  ignored, since a panic only while the driver is healthy would give a crash away.

## Rules that must always hold
1. The application can't tell that the driver crashed. Whatever its board number, and whatever the
   driver answers to a query, it gets the same answers, handles and refusals as in a run without
   faults. A query gives what the application last left, in every phase.
2. Once recovery ends, the board is just as it would be after a run without faults.
3. No goal is lost or counted twice, and no horn blast is lost, repeated or out of order, however
   many replacements die. Blasts that are owed at a clear still sound. For that, the board has to
   keep its cue through a crash, and nobody else may use a cue while the shadow takes its driver to
   be running. There's one more exception. If a crash interrupts a blast, and someone else uses its
   cue before it's sent again, that one blast may be lost. It's never repeated.
4. A handle works until the application closes it or clears the board, and never reaches another
   region. With several Shadows, that takes a different board number for each.
5. Sending the board a command twice is the same as sending it once.
6. The shadow's memory follows the most regions that were open at once since the last clear, and the
   blasts that are still owed, and not the number of calls or crashes. So closing regions one by one
   needn't free any, or speed up updates. Once it's healthy after a clear, neither it nor the
   simulated board keeps any for the regions from before. Once an update has reached the board, none
   is kept for its steps.
7. A refused call changes nothing.
8. A handle from a board with another number never reads, changes or closes a region of this one.
   It's refused just as a closed handle is, and never equals a handle of this board's.
9. An update takes effect whole and exactly once, or is refused and changes nothing, not even the
   handles that later opens give. Its answer is the same as in a run without faults.
10. Garbage aside, the simulated board shows only pictures that a run without faults shows between
    the application's calls, and in the same order, though it may skip some. A new Shadow may leave
    up what it finds on the board until it's first healthy.
11. An update's blasts sound in order, and only once the crowd can see all of it.
12. During a replay, each call that isn't refused shortens the queue, unless the driver crashes. An
    update shortens it by the pace for each step, or empties it, so it gains at least as much as a
    single call for each step would. An empty update counts as one step, and one that clears may
    gain more.
13. A driver that can't hold a picture still builds, and gives the same answers and final board.
14. After a clear, no region is open, the layout is 8 by 32 and the brightness is 100, whatever came
    before. A clear is never refused, in any phase. Unless the driver crashes or is still loading,
    a clear, or an update that has one, is on the board when it returns, at any pace.
15. An application that never clears pays nothing for it, in its answers, its boards or its speed.
16. After a clear, updates are as fast as on a new Shadow, however large the last match was.

## Other rules
- Numbers may be negative, and the minus sign takes a panel.
- A blank region isn't a zero, so `add` refuses it until it has been shown a number.
- A brightness, layout, area or board number that's outside its type's range is the caller's bug,
  and panics where it's made. It isn't a `Refusal`.
- A refused call never reaches the driver, and doesn't advance a recovery.
- An update that finds the replacement ready begins its replay, and gains as much on it as any later
  update would. One that finds it loading asks only once, however many steps it has.
- A new Shadow resets the board, and can be used before its first driver has started.
- After a crash, the last picture stays up until a replacement has caught up with the application's
  changes. The new one doesn't wait for the blasts that are owed.
- A score or an update that was superseded during an outage may never be shown. Its blasts still
  sound, once the later picture is up.
- A clear doesn't start the handles again. Later opens give ones that this Shadow has never given,
  and not those that a new Shadow would, so that rule 4 holds.
- An open step that's wrong in both its area and its content is refused for its area.
- The shadow never gives up on its driver, even if every replacement dies before its replay ends.
- Every blast is sounded, however late.
- A blast that's queued during a recovery sounds only once the rest of the board is up to date.
- If the board's cue has moved on during an outage, the shadow counts on from there.
- The shadow panics when it comes to send a blast to a board whose cue is already the largest Int.
- A fault may garble anything that can be set, but never sounds the horn by itself.
- Wild writes garble the picture that's up, and uncover nothing that was being drawn behind it. The
  garbage stays until a whole picture replaces it.
- The board's `:reset`, and so a driver's plain `start`, ends any hold on the picture.
