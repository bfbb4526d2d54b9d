// Laws about several calls. This file is only here for its proofs, and users can't import it.

import ./board { Board, Command }
import ./display { Area, Brightness, Content, Label, Layout, Refusal, Tone }
import ./driver { Driver }
import ./regions { Region }
import ./scoreboard_shadow {
  BoardNumber, Effect, Pace, RefusedStep, Shadow, Step, Updated, effect_of,
}
import ./simulation { Fault, SimulatedDriver }

// A text that's accepted comes back as it went in.
pub proof fn label_reads_back(text: Str) {
  claim if Label(text) returns label { "{label}" == text }
}

// Sending a command twice leaves the board just as sending it once does.
pub fn once_and_twice(take start: Board, command: Command) -> (Board, Board) {
  claim identical(result.0, result.1)

  var once = take start
  once.execute(command)
  var twice = copy once
  twice.execute(command)
  (once, twice)
}

// The commands that only a driver sends, for its regions and for holds, are safe to repeat too.
pub fn driver_command_once_and_twice(take start: Board, command: DriverCommand) -> (Board, Board) {
  claim identical(result.0, result.1)

  var once = take start
  send(edit once, command)
  var twice = copy once
  send(edit twice, command)
  (once, twice)
}

pub type DriverCommand =
  | open(Area)
  | close(Region)
  | show(Region, Content)
  | hold_picture
  | reset_draft
  | release_picture
  | discard_draft

fn send(edit board: Board, command: DriverCommand) {
  match command {
    :open(area) => _ = board.open(area)
    :close(region) => board.close(region)
    :show(region, content) => board.show(region, content)
    :hold_picture => board.hold_picture()
    :reset_draft => board.reset_draft()
    :release_picture => board.release_picture()
    :discard_draft => board.discard_draft()
  } catch _ {}  // A repeat may be refused.
}

// A blast that's sent again isn't heard again, whatever a recovery has sent in between.
pub fn blasts_from_repeat(edit board: Board, cue: Int, tone: Tone, between: [Command]) -> Int {
  claim result == 0

  board.execute(:sound_horn(cue, tone))
  for command in between {
    // No command lowers the board's cue, not even a reset.
    invariant board.last_cue >= cue

    board.execute(command)
  }

  heard = board.blasts.size
  board.execute(:sound_horn(cue, tone))
  board.blasts.size - heard
}

// Every call by which an application can change a Shadow.
pub type Call =
  | set_brightness(Brightness)
  | set_layout(Layout)
  | open(Area)
  | close(Region)
  | show(Region, Content)
  | show_text(Region, Text)
  | add(Region, Int)
  | sound_horn(Tone)
  | brightness
  | layout
  | content(Region)
  | poll
  | update(List<Step>)
  | clear

pub type Answer =
  | done
  | opened(Region)
  | number(Int)
  | layout(Layout)
  | content(Content)
  | refused(Refusal)
  | updated(Updated)
  | refused_step(RefusedStep)

fn answer<D: Driver>(edit shadow: Shadow<D>, call: Call) -> Answer {
  spec before = (old shadow).record.regions

  claim if (old shadow).is_sound() {
    shadow.is_sound()
      and shadow.all_blasts() == (old shadow).all_blasts() + blasts_of(call, result)
      and shadow.horn().continues((old shadow).horn())
  }

  claim every region: Region {
    if before.lookup(region) is some(open) and not edits(call, region) {
      shadow.record.regions.lookup(region) == open
    }
  }

  claim every region: Region {
    if before.has_expired(region) { shadow.record.regions.has_expired(region) }
  }

  match call {
    :set_brightness(level) => shadow.set_brightness(level)
    :set_layout(layout) => shadow.set_layout(layout)
    :open(area) => return :opened(shadow.open(area))
    :close(region) => shadow.close(region)
    :show(region, content) => shadow.show(region, content)
    :show_text(region, text) => shadow.show_text(region, text)
    :add(region, points) => return :number(shadow.add(region, points))
    :sound_horn(tone) => shadow.sound_horn(tone)
    :brightness => return :number(shadow.brightness())
    :layout => return :layout(shadow.layout())
    :content(region) => return :content(shadow.content(region))
    // Its result says how a recovery is going, so it's meant to depend on the faults.
    :poll => _ = shadow.poll()
    :update(steps) => return answer_update(edit shadow, steps)
    :clear => shadow.clear()
  } catch refusal {
    return :refused(refusal)
  }

  :done
}

fn answer_update<D: Driver>(edit shadow: Shadow<D>, steps: [Step]) -> Answer {
  Answer.updated(shadow.update(steps)) catch refused { :refused_step(refused) }
}

// Whether a call may change or close a region.
spec fn edits(call: Call, region: Region) -> Bool {
  match call {
    :close(named) | :show(named, _) | :show_text(named, _) | :add(named, _) => named == region
    :update(steps) => steps.any(step => step.edits(region))
    :clear => true
    else => false
  }
}

// A handle keeps its area and its content until a call edits it, whatever happens to other
// regions, to the layout and to the driver.
pub fn edit_others<D: Driver>(edit shadow: Shadow<D>, kept: Region, calls: [Call]) {
  claim if (old shadow).record.regions.lookup(kept) is some(open) {
    calls.any(call => edits(call, kept)) or shadow.record.regions.lookup(kept) == open
  }

  for call in calls { _ = answer(edit shadow, call) }
}

// A closed region's handle never finds anything again.
pub fn close_then_edit<D: Driver>(edit shadow: Shadow<D>, closed: Region, calls: [Call]) {
  claim if succeeds { shadow.record.regions.has_expired(closed) }

  shadow.close(closed)
  for call in calls { _ = answer(edit shadow, call) }
}

// A handle whose region was open at a clear never finds one of the next matches' regions.
pub fn clear_then_edit<D: Driver>(edit shadow: Shadow<D>, calls: [Call]) {
  claim every region: Region {
    if (old shadow).record.regions.lookup(region) is not none {
      shadow.record.regions.has_expired(region)
    }
  }

  shadow.clear()
  for call in calls { _ = answer(edit shadow, call) }
}

// Boards with different numbers never give equal handles, whatever each has been through.
pub fn open_on_both<D: Driver, E: Driver>(
  edit north: Shadow<D>,
  north_area: Area,
  edit south: Shadow<E>,
  south_area: Area,
) -> (Region, Region) {
  claim if succeeds and north.board_number() != south.board_number() { result.0 != result.1 }

  (north.open(north_area), south.open(south_area))
}

// Another board's handle never reads, changes or closes a region, whatever each board has been
// through. It's refused as a closed one is, and the refusal changes nothing. This covers the
// single calls, and `open_then_mix_up_in_update` covers updates.
pub fn open_then_mix_up<D: Driver, E: Driver>(
  edit north: Shadow<D>,
  area: Area,
  edit south: Shadow<E>,
  call: Call,
) -> (Region, Answer) {
  claim if succeeds and north.board_number() != south.board_number() and names(call, result.0) {
    result.1 == :refused(refusal_if_closed(call)) and identical(south, old south)
  }

  (north.open(area), answer(edit south, call))
}

// Whether a call takes a handle as an argument. An update's handles are in its steps.
spec fn names(call: Call, region: Region) -> Bool {
  call is :close(named) | :show(named, _) | :show_text(named, _) | :add(named, _) | :content(named)
    and named == region
}

// A text that no region could show is refused before its handle is looked at.
spec fn refusal_if_closed(call: Call) -> Refusal {
  if call is :show_text(_, text) and Label(text) fails refusal { refusal } else { :unknown_region }
}

// An update with another board's handle in any step is refused, and changes nothing. It's refused
// at that step, as it would be for a closed handle, unless an earlier step is refused first.
pub fn open_then_mix_up_in_update<D: Driver, E: Driver>(
  edit north: Shadow<D>,
  area: Area,
  edit south: Shadow<E>,
  steps: [Step],
  index: Size,
) -> (Region, Answer) {
  require index < steps.size
  claim if succeeds
      and north.board_number() != south.board_number()
      and steps[index].names(result.0) {
    identical(south, old south)
      and result.1 is :refused_step(refused)
      and (refused.index < index or refused == RefusedStep { index, reason: :unknown_region })
  }

  (north.open(area), answer_update(edit south, steps))
}

// An update does just what its steps do as single calls, and is refused just where they would be.
pub fn together_and_apart<D: Driver>(
  edit together: Shadow<D>,
  edit apart: Shadow<D>,
  steps: [Step],
) -> (Answer, Answer) {
  claim if identical(old together.record, old apart.record) {
    result.0 == result.1
      and (result.0 is :refused_step(_) or identical(together.record, apart.record))
  }

  (
    answer_update(edit together, steps),
    Answer.updated(one_by_one(edit apart, steps)) catch refused { :refused_step(refused) },
  )
}

fn one_by_one<D: Driver>(edit shadow: Shadow<D>, steps: [Step]) -> Updated fails RefusedStep {
  spec start = (old shadow).record

  claim if effect_of(start, steps) fails refused { fails refused }
  claim if effect_of(start, steps) returns effect {
    succeeds and effect.is_that_of(shadow.record, result)
  }

  var answers = Updated {}
  for index, step in steps {
    invariant effect_of(start, steps[..index]) returns effect
      and effect.is_that_of(shadow.record, answers)

    proof scoreboard_shadow.first_refusal_stands(start, steps, index + 1)
    call_singly(edit shadow, step, edit answers) catch reason { fail RefusedStep { index, reason } }
  }

  answers
}

fn call_singly<D: Driver>(edit shadow: Shadow<D>, step: Step, edit answers: Updated) fails Refusal {
  spec expected = Effect.of((old shadow).record, old answers).after(step)

  claim if expected fails refusal { fails refusal }
  claim if expected returns effect { succeeds and effect.is_that_of(shadow.record, answers) }

  match step {
    :set_brightness(level) => shadow.set_brightness(level)
    :set_layout(layout) => shadow.set_layout(layout)
    :open(area, content) => {
      region = shadow.open(area)
      shadow.show(region, content)
      answers.handles.push(region)
    }
    :close(region) => shadow.close(region)
    :show(region, content) => shadow.show(region, content)
    :add(region, points) => answers.totals.push(shadow.add(region, points))
    :sound_horn(tone) => shadow.sound_horn(tone)
    :clear => shadow.clear()
  }
}

spec fn blasts_of(call: Call, given: Answer) -> [Tone] {
  match call {
    :sound_horn(tone) => [tone]
    :update(steps) if given is :updated(_) => scoreboard_shadow.tones_of(steps)
    else => []
  }
}

pub data Answered { call: Call, given: Answer }

spec fn blasts_in(log: [Answered]) -> [Tone] {
  log.flat_map(entry => blasts_of(entry.call, entry.given))
}

// The crowd hears the blasts that were asked for and not refused, once each and in order. It may be
// behind during a recovery, but not once that ends.
pub fn sound_blasts<D: Driver>(
  take driver: D,
  pace: Pace,
  board_number: BoardNumber,
  calls: [Call],
) -> (Shadow<D>, List<Answered>) {
  spec earlier = (old driver).board_horn().heard

  claim result.1.map(entry => entry.call) == calls
  claim if D.is_described {
    result.0.horn().heard.is_prefix_of(earlier + blasts_in(result.1))
  }

  claim if D.is_described and result.0.phase is :healthy {
    result.0.horn().heard == earlier + blasts_in(result.1)
  }

  var shadow = Shadow(driver, pace, board_number), log = List<Answered>()
  for call in calls {
    invariant if D.is_described {
      shadow.is_sound() and shadow.all_blasts() == earlier + blasts_in(log)
    }

    log.push(Answered { call, given: answer(edit shadow, call) })
  }

  (shadow, log)
}

// Two shadows that have been given the same calls answer the next one alike, whatever their drivers
// answer, and however far each has got with a recovery.
pub fn answer_both<D: Driver, E: Driver>(
  edit a: Shadow<D>,
  edit b: Shadow<E>,
  call: Call,
) -> (Answer, Answer) {
  claim if identical(old a.record, old b.record) {
    result.0 == result.1 and identical(a.record, b.record)
  }

  claim if agree(old a, old b) { agree(a, b) }

  (answer(edit a, call), answer(edit b, call))
}

spec fn agree<D: Driver, E: Driver>(a: Shadow<D>, b: Shadow<E>) -> Bool {
  a.is_sound()
    and b.is_sound()
    and identical(a.record, b.record)
    and a.all_blasts() == b.all_blasts()
    and a.horn().cue - a.horn().heard.size == b.horn().cue - b.horn().heard.size
}

pub data Run { answers: List<Answer>, board: Board }

// Whatever the faults, the application gets the answers, handles and refusals that it would without
// them, and once recovery ends, the board is the same too.
pub fn with_and_without_faults(
  start: Board,
  faults: List<Fault>,
  pace: Pace,
  board_number: BoardNumber,
  calls: [Call],
) -> (Run, Run) {
  claim result.0.answers.size == calls.size and result.0.answers == result.1.answers
  claim result.0.board == result.1.board

  var faulty = Shadow(SimulatedDriver(faults, start), pace, board_number)
  var faultless = Shadow(SimulatedDriver([], start), board_number: board_number)
  var faulty_answers = List<Answer>(), faultless_answers = List<Answer>()
  for done, call in calls {
    invariant agree(faulty, faultless)
      and faulty_answers == faultless_answers
      and faulty_answers.size == done

    (faulty_answer, faultless_answer) = answer_both(edit faulty, edit faultless, call)
    faulty_answers.push(faulty_answer)
    faultless_answers.push(faultless_answer)
  }

  while faulty.phase is not :healthy or faultless.phase is not :healthy {
    invariant agree(faulty, faultless)

    _ = answer_both(edit faulty, edit faultless, :poll)
  }

  proof has_no_other_region(faulty, faultless)
  proof has_no_other_region(faultless, faulty)
  proof board.same_regions_look_alike(faulty.driver.board, faultless.driver.board)
  (
    Run { answers: faulty_answers, board: faulty.driver.board },
    Run { answers: faultless_answers, board: faultless.driver.board },
  )
}

proof fn has_no_other_region(a: Shadow<SimulatedDriver>, b: Shadow<SimulatedDriver>) {
  require agree(a, b), a.phase is :healthy, b.phase is :healthy
  claim a.driver.board.has_no_more_than(b.driver.board)

  simulation.has_a_handle_for_each_region(a.driver)
}
