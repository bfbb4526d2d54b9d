// Laws about several calls. This file is only here for its proofs, and users can't import it.

import ./board { Board, Command }
import ./display { Area, Content, Label, Layout, Tone }
import ./regions { Region, Regions }

// A text that's accepted comes back as it went in.
pub proof fn label_reads_back(text: Str) {
  claim if Label(text) returns label { "{label}" == text }
}

// Sending a command twice leaves the board just as sending it once does.
pub fn once_and_twice(take start: Board, command: Command) -> (Board, Board) {
  claim identical(result.0, result.1)

  var once = take start
  once.execute(command)
  var twice = copy once
  twice.execute(command)
  (once, twice)
}

// So does sending one of the commands for a driver's regions twice.
pub fn region_once_and_twice(take start: Board, command: RegionCommand) -> (Board, Board) {
  claim identical(result.0, result.1)

  var once = take start
  send(edit once, command)
  var twice = copy once
  send(edit twice, command)
  (once, twice)
}

pub type RegionCommand = open(Area) | close(Region) | show(Region, Content)

fn send(edit board: Board, command: RegionCommand) {
  match command {
    :open(area) => _ = board.open(area)
    :close(region) => board.close(region)
    :show(region, content) => board.show(region, content)
  } catch _ {}  // A repeat may be refused.
}

// A blast that's sent again isn't heard again, whatever a recovery has sent in between.
pub fn blasts_from_repeat(edit board: Board, cue: Int, tone: Tone, between: [Command]) -> Int {
  claim result == 0

  board.execute(:sound_horn(cue, tone))
  for command in between {
    // No command lowers the board's cue, not even a reset.
    invariant board.last_cue >= cue

    board.execute(command)
  }

  heard = board.blasts.size
  board.execute(:sound_horn(cue, tone))
  board.blasts.size - heard
}

pub type Edit = open(Area, Layout) | close(Region) | show(Region, Content) | add(Region, Int)

// A handle keeps its content until an edit names it, whatever happens to other regions.
pub fn edit_others(edit record: Regions, kept: Region, content: Content, edits: [Edit]) {
  claim if (old record).shows(kept, content) { record.shows(kept, content) }

  for change in edits {
    if change is :close(named) | :show(named, _) | :add(named, _) and named == kept { continue }
    apply(edit record, change)
  }
}

// A closed region's handle never finds anything again.
pub fn close_then_edit(edit record: Regions, closed: Region, edits: [Edit]) {
  claim if succeeds { record.has_expired(closed) }

  record.close(closed)
  for change in edits { apply(edit record, change) }
}

fn apply(edit record: Regions, change: Edit) {
  match change {
    :open(area, layout) => _ = record.open(area, layout)
    :close(region) => record.close(region)
    :show(region, content) => record.show(region, content)
    :add(region, points) => _ = record.add(region, points)
  } catch _ {}  // The laws cover refused edits too.
}
