// A plain scoreboard with no driver, written from README.md's rules. It borrows the package's
// types, and none of its logic.

import ../display { Area, Brightness, Layout, Refusal, Tone }

// Names a region by the order in which it was opened, counting back from the newest. It may have
// been closed since.
pub type Pick = Int where 0 <= it < 1000

pub type Call =
  | set_brightness(Brightness)
  | set_layout(Layout)
  | open(Area)
  | close(Pick)
  | show_blank(Pick)
  | show_number(Pick, Int)
  | show_text(Pick, Text)
  | add(Pick, Int)
  | sound_horn(Tone)
  | brightness
  | layout
  | content(Pick)
  | poll
  | update(List<Step>)
  | clear

// A pick is among the regions that were opened before the update. No number means a blank.
pub type Step =
  | set_brightness(Brightness)
  | set_layout(Layout)
  | open(Area, Int?)
  | close(Pick)
  | show(Pick, Int?)
  | add(Pick, Int)
  | sound_horn(Tone)
  | clear

pub type Answer =
  | done
  | blank
  | number(Int)
  | text(Text)
  | layout(Layout)
  | refused(Refusal)
  | totals(List<Int>)
  | refused_step(Int, Refusal)

// Returns the position that a pick stands for, or none if no region has ever been opened.
pub fn picked(pick: Pick, opened: Size) -> Int? {
  if opened == 0 { none } else { opened - 1 - pick % opened }
}

data ModelRegion { area: Area, shows: Answer = :blank }

pub type Model {
  pub readonly brightness: Int = 100,
  layout: Layout = Layout { rows: 8, columns: 32 },
  opened: Size = 0,
  regions: Map<Int, ModelRegion> = Map(),
  pub readonly blasts: List<Tone> = [],
}

pub fn Model.new() -> Model { Model {} }

pub fn Model.region_count(self) -> Int { @regions.size }

pub fn Model.answer(edit self, call: Call) -> Answer {
  match call {
    :set_brightness(level) => @brightness = level
    :set_layout(layout) => {
      if @regions.any((_, region) => is_outside(region.area, layout)) {
        return :refused(:outside_layout)
      }

      @layout = layout
    }
    :open(area) => {
      if is_outside(area, @layout) { return :refused(:outside_layout) }
      if @regions.any((_, region) => overlap(region.area, area)) { return :refused(:overlap) }
      @regions[@opened] = ModelRegion { area }
      @opened += 1
    }
    :close(pick)
      | :show_blank(pick)
      | :show_number(pick, _)
      | :show_text(pick, _)
      | :add(pick, _)
      | :content(pick) => return @answer_about(picked(pick, @opened) else return :done, call)
    :sound_horn(tone) => @blasts.push(tone)
    :brightness => return :number(@brightness)
    :layout => return :layout(@layout)
    :poll => {}
    :update(steps) => if @opened > 0 { return @answer_update(steps) }
    :clear => self = Model { opened: @opened, blasts: @blasts }
  }

  :done
}

// Makes the single calls one by one, and goes back to the start if one is refused.
fn Model.answer_update(edit self, steps: [Step]) -> Answer {
  before = copy self
  var totals = List<Int>()
  for index, step in steps {
    match @answer_step(step, before.opened) {
      :refused(reason) => {
        self = before
        return :refused_step(index, reason)
      }
      :number(total) => totals.push(total)
      else => {}
    }
  }

  :totals(totals)
}

fn Model.answer_step(edit self, step: Step, known: Size) -> Answer {
  (pick, call) = match step {
    :set_brightness(level) => return @answer(:set_brightness(level))
    :set_layout(layout) => return @answer(:set_layout(layout))
    :sound_horn(tone) => return @answer(:sound_horn(tone))
    :clear => return @answer(:clear)
    :open(area, number) => {
      opened = @answer(:open(area))
      return if opened is :done { @answer(showing(0, number)) } else { opened }
    }
    :close(named) => (named, Call.close(named))
    :show(named, number) => (named, showing(named, number))
    :add(named, points) => (named, Call.add(named, points))
  }

  @answer_about(picked(pick, known) else panic("a region has been opened"), call)
}

fn showing(pick: Pick, number: Int?) -> Call {
  if number is some(n) { :show_number(pick, n) } else { :show_blank(pick) }
}

fn Model.answer_about(edit self, id: Int, call: Call) -> Answer {
  if call is :show_text(_, text) {
    if text.bytes.any(byte => byte < 32 or byte > 126) { return :refused(:unprintable) }
    if text.size > 16 { return :refused(:does_not_fit) }
  }

  edit region = @regions.get(id) else return :refused(:unknown_region)
  shows: Answer = match call {
    :close(_) => {
      @regions.swap_remove(id)
      return :done
    }
    :show_blank(_) => :blank
    :show_number(_, number) => :number(number)
    :show_text(_, text) => :text(text)
    :add(_, points) => {
      :number(score) = region.shows else return :refused(:not_a_number)
      :number(Int.of(i128(score) + points) else return :refused(:does_not_fit))
    }
    else => return region.shows
  }

  if drawn(shows, region.area.width).size > region.area.width { return :refused(:does_not_fit) }
  region.shows = shows
  if call is :add(_, _) { shows } else { :done }
}

pub fn Model.lines(self) -> List<Text> {
  var rows = List.filled(@layout.rows, List.filled(@layout.columns, u8(' ')))
  for _, region in @regions {
    for i, byte in drawn(region.shows, region.area.width).bytes {
      rows[region.area.row][region.area.column + i] = byte
    }
  }

  rows.map(row => row.utf8_lossy())
}

fn drawn(shows: Answer, width: Size) -> Text {
  match shows {
    :number(number) => "{number}".pad_start(width)
    :text(text) => text
    else => ""
  }
}

fn is_outside(area: Area, layout: Layout) -> Bool {
  area.row >= layout.rows or area.column + area.width - 1 >= layout.columns
}

fn overlap(a: Area, b: Area) -> Bool {
  a.row == b.row and max(a.column, b.column) < min(a.column + a.width, b.column + b.width)
}
