# Notes

## Rules that must always hold
1. The application can't tell that the driver crashed. Whatever its board number, and whatever the
   driver answers to a query or refuses to, it gets the same answers, handles and refusals as in a
   run without faults. A query gives what the application last left, in every phase.
2. Once recovery ends, the board is just as it would be after a run without faults.
3. No goal is lost or counted twice, and no horn blast is lost, repeated or out of order, however
   many replacements die. Blasts that are owed at a clear still sound. For that, the board has to
   keep its cue through a crash, and nobody else may use a cue while the shadow takes its driver to
   be running. There's one more exception. If a crash interrupts a blast, and someone else uses its
   cue before it's sent again, that one blast may be lost. It's never repeated.
4. A handle works until the application closes it or clears the board, and never reaches another
   region. With several Shadows, that takes a different board number for each. A handle from a board
   with another number is refused just as a closed one is, and never equals one of this board's.
5. Sending the board a command twice is the same as sending it once.
6. The shadow's memory, and the time that an update takes, follow the most regions that were open at
   once since the last clear. Memory also follows the blasts that are still owed, but not the number
   of calls or crashes, and none is kept for the steps of an update that has reached the board. Once
   the shadow is healthy after a clear, neither it nor the simulated board keeps any for the regions
   from before, and updates are as fast as on a new Shadow.
7. A call or an update takes effect whole and exactly once, or is refused and changes nothing, not
   even the handles that later opens give.
8. Garbage aside, the simulated board shows only pictures that a run without faults shows between
   the application's calls, and in the same order, though it may skip some. An update's blasts sound
   only once the crowd can see all of it. A new Shadow may leave up what it finds on the board until
   it's first healthy.
9. During a replay, each call that isn't refused shortens the queue, unless the driver crashes. An
   update shortens it by the pace for each step, or empties it, so it gains at least as much as a
   single call for each step would. That includes an update that itself starts the replacement. An
   empty update counts as one step, and one that clears may gain more.
10. A driver needn't be able to hold a picture. One that can't gives the same answers and the same
    final board.
11. After a clear, no region is open, the layout is 8 by 32 and the brightness is 100, whatever came
    before. A clear is never refused, in any phase. Unless the driver crashes or is still loading,
    a clear, or an update that has one, is on the board when it returns, at any pace.

## Other rules
- Numbers may be negative, and the minus sign takes a panel.
- A brightness, layout, area or board number that's outside its type's range is the caller's bug,
  and panics where it's made. It isn't a `Refusal`.
- An update that finds the replacement loading asks it only once, however many steps it has.
- A new Shadow resets the board, and can be used before its first driver has started.
- A score or an update that was superseded during an outage may never be shown. Its blasts still
  sound, once the later picture is up.
- A clear doesn't start the handles again. Later opens give ones that this Shadow has never given,
  and not those that a new Shadow would, so that rule 4 holds.
- An open step that's wrong in both its area and its content is refused for its area.
- If the board's cue has moved on during an outage, the shadow counts on from there.
- A fault may garble anything that can be set, but never sounds the horn by itself.
- Wild writes uncover nothing that was being drawn behind the picture that they garble.
- The board's `:reset`, and so a driver's plain `start`, ends any hold on the picture.
