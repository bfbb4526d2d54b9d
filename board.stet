// A simulated scoreboard. It's the hardware, so it keeps its state when its driver dies.
//
// Every command is safe to repeat. Most say what a setting should be, and not how to change it.
// A horn blast can't be put that way, so it carries a cue number, and the board ignores a cue that
// it has already reached.
//
// Nobody sees most of what a clock shows. So the board keeps a driver's regions as they were given,
// and only draws them when its panels are read, compared or written to.
//
// Commands change a draft, which the crowd normally sees at once. While the picture is held, it
// stays up, and the draft changes out of sight.

pub module

import ./display { Area, Brightness, Content, Glyphs, Layout, Refusal, Tone }
import ./regions { Region, Regions, Slot }

pub type Command =
  | reset
  | set_brightness(Brightness)
  | set_layout(Layout)
  | write(Area, Glyphs)
  | sound_horn(Int, Tone)

// What the crowd sees. The panels come as a line for each row of the layout.
pub data Picture { brightness: Brightness, layout: Layout, lines: List<Text> }

pub type Board {
  // These two are what the crowd sees.
  pub readonly brightness: Brightness = display.default_brightness,
  pub readonly layout: Layout = display.default_layout,
  // These two are what was last set.
  pub readonly draft_brightness: Brightness = display.default_brightness,
  pub readonly draft_layout: Layout = display.default_layout,
  // What the draft's panels show where there's no region.
  background: Panels = blank_panels,
  internal readonly regions: Regions = Regions(),
  held: HeldPanels? = none,
  pub readonly last_cue: Int = 0,
  // What the crowd has heard, oldest first.
  pub readonly blasts: List<Tone> = [],
}
  claim @held is not none or @brightness == @draft_brightness and @layout == @draft_layout

// The draft's panels as they were when a hold began. Copying them is cheaper than drawing them.
type HeldPanels { background: Panels, regions: Regions }

// Two boards are equal if their settings, horns and panels are, whichever regions they have. That
// includes the panels that are switched off, and both a held picture and the draft behind it.
pub Board is Equal {
  fn equals(self, other: Board) -> Bool {
    @brightness == other.brightness
      and @layout == other.layout
      and @draft_brightness == other.draft_brightness
      and @draft_layout == other.draft_layout
      and @last_cue == other.last_cue
      and @blasts == other.blasts
      and @panels() == other.panels()
      and @held_panels() == other.held_panels()
  }
}

const row_size = display.max_columns

type Panels = [u8; display.max_rows * row_size]

const blank_panels: Panels = [' '; display.max_rows * row_size]

pub fn Board.new() -> Board { Board {} }

pub inline fn Board.execute(edit self, command: Command) {
  // Only a new cue sounds the horn, and it always does.
  claim if command is :sound_horn(cue, tone) and cue > old @last_cue {
    @blasts == old @blasts + [tone] and @last_cue == cue
  } else {
    @blasts == old @blasts and @last_cue == old @last_cue
  }

  claim if (old self).is_picture_held() and command is not :reset { @holds_picture_of(old self) }

  match command {
    // A reset leaves the cue alone, or a blast that was repeated after one would sound again.
    // It ends a hold, or a driver that knows nothing of holds could never show anything.
    :reset => {
      @reset_draft()
      @release_picture()
    }
    :set_brightness(level) => {
      @draft_brightness = level
      if @held is none { @brightness = level }
    }
    :set_layout(layout) => {
      @draft_layout = layout
      if @held is none { @layout = layout }

      // This is how a clear looks to the board. Each later hold would copy the vacant slots.
      if @regions.count() == 0 { @regions.clear() }
    }
    :write(area, glyphs) => {
      if not @regions.slots.is_empty() { @flatten() }

      // Whatever runs past the last column is dropped.
      width = min(area.width, row_size - area.column)
      draw(edit @background, Area { ..area, width }, glyphs)
    }
    :sound_horn(cue, tone) => if cue > @last_cue {
      @last_cue = cue
      @blasts.push(tone)
    }
  }
}

// Keeps the picture that's up until it's released, or the board is reset.
//
// The commands for holds aren't cases of Command, so that an importer's match on one still builds.
pub fn Board.hold_picture(edit self) {
  claim @holds_picture_of(old self)

  if @held is none {
    @held = HeldPanels { background: @background, regions: @regions }
  }
}

// Holds the picture, and resets the draft behind it.
pub fn Board.reset_draft(edit self) {
  claim @holds_picture_of(old self)

  @hold_picture()
  @draft_brightness = display.default_brightness
  @draft_layout = display.default_layout
  @background = blank_panels
  @regions.clear()
}

// Shows the whole draft at once, and each later command as it comes.
pub fn Board.release_picture(edit self) {
  (@brightness, @layout) = (@draft_brightness, @draft_layout)
  @held = none
}

// Ends a hold without changing the picture, which takes the draft's place.
internal fn Board.discard_draft(edit self) {
  @background = @held_panels() else return
  @regions.clear()
  (@draft_brightness, @draft_layout) = (@brightness, @layout)
  @held = none
}

// These three are the commands for a driver's regions. A repeated open or close is refused, and so
// changes nothing.
internal inline fn Board.open(edit self, area: Area) -> Region fails Refusal {
  @regions.open(area, @draft_layout)
}

internal inline fn Board.close(edit self, region: Region) fails Refusal { @regions.close(region) }

internal inline fn Board.show(edit self, region: Region, content: Content) fails Refusal {
  @regions.show(region, content)
}

pub fn Board.picture(self) -> Picture {
  Picture { brightness: @brightness, layout: @layout, lines: @lines() }
}

// Returns what the crowd sees, with a line for each row of the layout.
pub fn Board.lines(self) -> List<Text> {
  panels = @seen_panels()
  List.filled_by(@layout.rows, row => panels[row * row_size..][..@layout.columns].utf8_lossy())
}

pub spec fn Board.is_picture_held(self) -> Bool { @held is not none }

// Whether this board is holding the picture that an earlier one had up.
internal spec fn Board.holds_picture_of(self, before: Board) -> Bool {
  seen = before.held else HeldPanels { background: before.background, regions: before.regions }
  @brightness == before.brightness
    and @layout == before.layout
    and @held is some(held)
    and identical(held, seen)
}

internal proof fn a_held_picture_looks_the_same(board: Board, before: Board) {
  require board.holds_picture_of(before)
  claim board.seen_panels() == before.seen_panels()
}

internal spec fn Board.shows_only_regions(self) -> Bool {
  @background == blank_panels and @regions.is_inside(@draft_layout)
}

// Returns the draft's panels.
fn Board.panels(self) -> Panels {
  claim is_drawing_of(result, @background, @regions.slots)

  var panels = copy @background
  draw_regions(edit panels, @regions)
  panels
}

fn Board.seen_panels(self) -> Panels { @held_panels() else @panels() }

fn Board.held_panels(self) -> Panels? {
  held = try @held
  var panels = copy held.background
  draw_regions(edit panels, held.regions)
  panels
}

// Turns the regions into plain panels, which a write can then cover. No driver loses a region by
// this, since a driver only writes as it dies, and its replacement starts with a reset.
fn Board.flatten(edit self) {
  draw_regions(edit @background, @regions)
  @regions.clear()
}

fn draw_regions(edit panels: Panels, shown: Regions) {
  claim is_drawing_of(panels, old panels, shown.slots)

  for done, region in shown.slots {
    // No region covers one that was drawn before it, since they never overlap.
    invariant is_drawing_of(panels, old panels, shown.slots[..done])

    if not region.is_open() { continue }
    area = region.area()
    draw(edit panels, area, region.content.glyphs(area.width))
  }
}

inline fn draw(edit panels: Panels, area: Area, glyphs: Glyphs) {
  proved require area.column + area.width <= row_size
  claim every at in 0..panels.size {
    panels[at] == if is_in(area, at) { glyphs[at - first_panel(area)] } else { (old panels)[at] }
  }

  start = area.row * row_size + area.column
  panels[start..start + area.width].copy_from(glyphs[..area.width])
}

spec fn first_panel(area: Area) -> Int { area.row * row_size + area.column }

spec fn is_in(area: Area, panel: Int) -> Bool { 0 <= panel - first_panel(area) < area.width }

// Whether each open region's panels show its content, and every other panel shows the background.
spec fn is_drawing_of(panels: Panels, background: Panels, slots: [Slot]) -> Bool {
  every at in 0..panels.size {
    (every slot in slots {
      if slot.is_open() and is_in(slot.area(), at) {
        panels[at] == slot.content.glyphs(slot.area().width)[at - first_panel(slot.area())]
      }
    })
      and (panels[at] == background[at]
        or any slot in slots { slot.is_open() and is_in(slot.area(), at) })
  }
}

// Whether each region of this board is on another too, though maybe in another slot.
internal spec fn Board.has_no_more_than(self, other: Board) -> Bool {
  every slot in @regions.slots {
    not slot.is_open() or any same in other.regions.slots { same.view() == slot.view() }
  }
}

// The order in which the regions were opened makes no difference to the crowd.
internal proof fn same_regions_look_alike(a: Board, b: Board) {
  require a.shows_only_regions(), b.shows_only_regions()
  require a.has_no_more_than(b), b.has_no_more_than(a)
  claim a.panels() == b.panels()
}
