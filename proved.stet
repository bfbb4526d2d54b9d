// Laws about several calls. This file is only here for its proofs, and users can't import it.

import ./board { Board, Command }
import ./display { Tone }

// Sending a command twice leaves the board just as sending it once does.
pub fn once_and_twice(take start: Board, command: Command) -> (Board, Board) {
  claim result.0 == result.1

  var once = take start
  once.execute(command)
  var twice = copy once
  twice.execute(command)
  (once, twice)
}

// A blast that's sent again isn't heard again, whatever a recovery has sent in between.
pub fn blasts_from_repeat(edit board: Board, cue: Int, tone: Tone, between: [Command]) -> Int {
  claim result == 0

  board.execute(:sound_horn(cue, tone))
  for command in between {
    invariant board.last_cue >= cue

    board.execute(command)
  }

  heard = board.blasts.size
  board.execute(:sound_horn(cue, tone))
  board.blasts.size - heard
}
