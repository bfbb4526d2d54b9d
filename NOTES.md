# Notes

## Open questions
- Does "the board must match" cover the time during recovery? We read it as no. A replacement driver
  resets the board, so the crowd sees it go blank and fill in again, and a score that was superseded
  during the outage may never be shown.
- Should a horn blast be dropped if the outage has made it very late? We read "exactly once" as no.
  Every blast is sounded, however late.
- Should the shadow ever give up on a driver? The spec gives no limit, so it never does. If every
  replacement dies before its replay ends, the application carries on and the board stays behind.
  No blast sounds meanwhile, and they pile up. A full board's replay takes 8,194 calls.
- Should a Shadow refuse another Shadow's handle? Today it can't tell. With two boards, the first
  handle from one reaches the first region of the other, so a mixed-up handle scores on the wrong
  region without warning. To refuse it, each Shadow would need a name from the application, since
  rule 1 has two runs give equal handles.
- What should happen once a board's cue reaches the largest Int? No real match gets there, but a
  board or a driver can be given that cue. The board would ignore every later blast, so the shadow
  panics when it comes to send one, and doesn't lose it in silence.
- If a crash interrupts a blast, and someone else sounds the horn before it's sent again, is it
  better to risk losing that blast or repeating it? The board's cue can't say whose blast was heard.
  The shadow never repeats it, so that one blast may be lost.

## Rules that must always hold
1. The application can't tell that the driver crashed. It gets the same answers, handles and refusals
   as in a run without faults.
2. Once recovery ends, the board is just as it would be after a run without faults.
3. No goal is lost or counted twice, and no horn blast is lost, repeated or out of order, however
   many replacements die.
4. A handle works until the application closes it, and never reaches another region.
5. Sending the board a command twice is the same as sending it once.
6. The shadow's memory follows the open regions and the blasts that are still owed, and not the
   number of calls or crashes.
7. A refused call changes nothing.

## Other rules
- Numbers may be negative, and the minus sign takes a panel.
- A blank region isn't a zero, so `add` refuses it until it has been shown a number.
- A brightness, layout or area that's outside its type's range is the caller's bug, and panics where
  it's made. It isn't a `Refusal`.
- A refused call never reaches the driver, and doesn't advance a recovery.
- A new Shadow resets the board, and can be used before its first driver has started.
- A blast that's queued during a recovery sounds only once the rest of the board is up to date.
- If the board's cue has moved on during an outage, the shadow counts on from there.
- A fault may garble anything that can be set, but never sounds the horn by itself.
