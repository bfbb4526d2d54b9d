// Laws about several calls. This file is only here for its proofs, and users can't import it.

import ./board { Board, Command }
import ./display { Area, Brightness, Content, Label, Layout, Refusal, Tone }
import ./driver { Driver }
import ./regions { Region }
import ./scoreboard_shadow { Shadow }

// A text that's accepted comes back as it went in.
pub proof fn label_reads_back(text: Str) {
  claim if Label(text) returns label { "{label}" == text }
}

// Sending a command twice leaves the board just as sending it once does.
pub fn once_and_twice(take start: Board, command: Command) -> (Board, Board) {
  claim identical(result.0, result.1)

  var once = take start
  once.execute(command)
  var twice = copy once
  twice.execute(command)
  (once, twice)
}

// So does sending one of the commands for a driver's regions twice.
pub fn region_once_and_twice(take start: Board, command: RegionCommand) -> (Board, Board) {
  claim identical(result.0, result.1)

  var once = take start
  send(edit once, command)
  var twice = copy once
  send(edit twice, command)
  (once, twice)
}

pub type RegionCommand = open(Area) | close(Region) | show(Region, Content)

fn send(edit board: Board, command: RegionCommand) {
  match command {
    :open(area) => _ = board.open(area)
    :close(region) => board.close(region)
    :show(region, content) => board.show(region, content)
  } catch _ {}  // A repeat may be refused.
}

// A blast that's sent again isn't heard again, whatever a recovery has sent in between.
pub fn blasts_from_repeat(edit board: Board, cue: Int, tone: Tone, between: [Command]) -> Int {
  claim result == 0

  board.execute(:sound_horn(cue, tone))
  for command in between {
    // No command lowers the board's cue, not even a reset.
    invariant board.last_cue >= cue

    board.execute(command)
  }

  heard = board.blasts.size
  board.execute(:sound_horn(cue, tone))
  board.blasts.size - heard
}

// Every call by which an application can change a Shadow.
pub type Call =
  | set_brightness(Brightness)
  | set_layout(Layout)
  | open(Area)
  | close(Region)
  | show(Region, Content)
  | show_text(Region, Text)
  | add(Region, Int)
  | sound_horn(Tone)
  | brightness
  | layout
  | content(Region)
  | poll

pub type Answer =
  | done
  | opened(Region)
  | number(Int)
  | layout(Layout)
  | content(Content)
  | refused(Refusal)

fn answer<D: Driver>(edit shadow: Shadow<D>, call: Call) -> Answer {
  spec before = (old shadow).record.regions

  claim every region: Region {
    if before.lookup(region) is some(open) and not edits(call, region) {
      shadow.record.regions.lookup(region) == open
    }
  }

  claim every region: Region {
    if before.has_expired(region) { shadow.record.regions.has_expired(region) }
  }

  match call {
    :set_brightness(level) => shadow.set_brightness(level)
    :set_layout(layout) => shadow.set_layout(layout)
    :open(area) => return :opened(shadow.open(area))
    :close(region) => shadow.close(region)
    :show(region, content) => shadow.show(region, content)
    :show_text(region, text) => shadow.show_text(region, text)
    :add(region, points) => return :number(shadow.add(region, points))
    :sound_horn(tone) => shadow.sound_horn(tone)
    :brightness => return :number(shadow.brightness())
    :layout => return :layout(shadow.layout())
    :content(region) => return :content(shadow.content(region))
    // Its result says how a recovery is going, so it's meant to depend on the faults.
    :poll => _ = shadow.poll()
  } catch refusal {
    return :refused(refusal)
  }

  :done
}

spec fn edits(call: Call, region: Region) -> Bool {
  call is :close(named) | :show(named, _) | :show_text(named, _) | :add(named, _)
    and named == region
}

// A handle keeps its area and its content until a call edits it, whatever happens to other
// regions, to the layout and to the driver.
pub fn edit_others<D: Driver>(edit shadow: Shadow<D>, kept: Region, calls: [Call]) {
  claim if (old shadow).record.regions.lookup(kept) is some(open) {
    calls.any(call => edits(call, kept)) or shadow.record.regions.lookup(kept) == open
  }

  for call in calls { _ = answer(edit shadow, call) }
}

// A closed region's handle never finds anything again.
pub fn close_then_edit<D: Driver>(edit shadow: Shadow<D>, closed: Region, calls: [Call]) {
  claim if succeeds { shadow.record.regions.has_expired(closed) }

  shadow.close(closed)
  for call in calls {
    invariant shadow.record.regions.has_expired(closed)

    _ = answer(edit shadow, call)
  }
}
