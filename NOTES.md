# Notes

## Open questions
None.

## Rules that must always hold
1. The application can't tell that the driver crashed. Whatever its board number, it gets the same
   answers, handles and refusals as in a run without faults.
2. Once recovery ends, the board is just as it would be after a run without faults.
3. No goal is lost or counted twice, and no horn blast is lost, repeated or out of order, however
   many replacements die. There's one exception. If a crash interrupts a blast, and someone else uses
   its cue before it's sent again, that one blast may be lost. It's never repeated.
4. A handle works until the application closes it, and never reaches another region. With several
   Shadows, that takes a different board number for each.
5. Sending the board a command twice is the same as sending it once.
6. The shadow's memory follows the open regions and the blasts that are still owed, and not the
   number of calls or crashes.
7. A refused call changes nothing.
8. A handle from a board with another number never reads, changes or closes a region of this one.
   It's refused just as a closed handle is, and never equals a handle of this board's.

## Other rules
- Numbers may be negative, and the minus sign takes a panel.
- A blank region isn't a zero, so `add` refuses it until it has been shown a number.
- A brightness, layout, area or board number that's outside its type's range is the caller's bug,
  and panics where it's made. It isn't a `Refusal`.
- A refused call never reaches the driver, and doesn't advance a recovery.
- A new Shadow resets the board, and can be used before its first driver has started.
- The board has to match only once recovery ends. Until then the crowd may see it go blank and fill
  in again, and a score that was superseded during the outage may never be shown.
- The shadow never gives up on its driver, even if every replacement dies before its replay ends.
- Every blast is sounded, however late.
- A blast that's queued during a recovery sounds only once the rest of the board is up to date.
- If the board's cue has moved on during an outage, the shadow counts on from there.
- The shadow panics when it comes to send a blast to a board whose cue is already the largest Int.
- A fault may garble anything that can be set, but never sounds the horn by itself.
