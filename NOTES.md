# Notes

## Open questions
- Does "the board must match" cover the time during recovery? We read it as no. A replacement driver
  resets the board, so the crowd sees it go blank and fill in again, and a score that was superseded
  during the outage may never be shown.
- Should a horn blast be dropped if the outage has made it very late? We read "exactly once" as no.
  Every blast is sounded, however late.
- Should the shadow ever give up on a driver? The spec gives no limit, so it never does. If every
  replacement dies before its replay ends, the application carries on and the board stays behind.

## Rules that must always hold
1. The application can't tell that the driver crashed. It gets the same answers, handles and refusals
   as in a run without faults.
2. Once recovery ends, the board is just as it would be after a run without faults.
3. No goal is lost or counted twice, and no horn blast is lost, repeated or out of order, however
   many replacements die.
4. A handle works until the application closes it, and never reaches another region.
5. Sending the board a command twice is the same as sending it once.
6. The shadow's memory follows what's live on the board, and not the number of calls or crashes.
7. A refused call changes nothing.
