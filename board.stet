// A simulated scoreboard. It's the hardware, so it keeps its state when its driver dies.
//
// Every command is safe to repeat. Most say what a setting should be, and not how to change it.
// A horn blast can't be put that way, so it carries a cue number, and the board ignores a cue that
// it has already reached.
//
// Nobody sees most of what a clock shows. So the board keeps a driver's regions as they were given,
// and only draws them when its panels are read, compared or written to.

pub module

import ./display { Area, Brightness, Content, Glyphs, Layout, Refusal, Tone }
import ./regions { Region, Regions }

pub type Command =
  | reset
  | set_brightness(Brightness)
  | set_layout(Layout)
  | write(Area, Glyphs)
  | sound_horn(Int, Tone)

pub type Board {
  pub readonly brightness: Brightness = display.default_brightness,
  pub readonly layout: Layout = display.default_layout,
  // What the panels show where there's no region.
  background: Panels = blank_panels,
  internal readonly regions: Regions = Regions(),
  pub readonly last_cue: Int = 0,
  // What the crowd has heard, oldest first.
  pub readonly blasts: List<Tone> = [],
}

// Two boards that show the same are equal, whichever regions they have.
pub Board is Equal {
  fn equals(self, other: Board) -> Bool {
    @brightness == other.brightness
      and @layout == other.layout
      and @last_cue == other.last_cue
      and @blasts == other.blasts
      and @panels() == other.panels()
  }
}

// Each row has spare panels at its end, which are wired to nothing, so any Area can be written.
const row_size = display.max_columns + display.max_width

type Panels = [u8; display.max_rows * row_size]

const blank_panels: Panels = [' '; display.max_rows * row_size]

pub fn Board.new() -> Board { Board {} }

pub inline fn Board.execute(edit self, command: Command) {
  // Only a new cue sounds the horn, and it always does.
  claim if command is :sound_horn(cue, tone) and cue > old @last_cue {
    @blasts == old @blasts + [tone] and @last_cue == cue
  } else {
    @blasts == old @blasts and @last_cue == old @last_cue
  }

  match command {
    // A reset leaves the cue alone, or a blast that was repeated after one would sound again.
    :reset => {
      @brightness = display.default_brightness
      @layout = display.default_layout
      @background = blank_panels
      @regions.clear()
    }
    :set_brightness(level) => @brightness = level
    :set_layout(layout) => @layout = layout
    :write(area, glyphs) => {
      if not @regions.slots.is_empty() { @flatten() }
      draw(edit @background, area, glyphs)
    }
    :sound_horn(cue, tone) => if cue > @last_cue {
      @last_cue = cue
      @blasts.push(tone)
    }
  }
}

// These three are the commands for a driver's regions. A repeated open or close is refused, and so
// changes nothing.
internal inline fn Board.open(edit self, area: Area) -> Region fails Refusal {
  @regions.open(area, @layout)
}

internal inline fn Board.close(edit self, region: Region) fails Refusal { @regions.close(region) }

internal inline fn Board.show(edit self, region: Region, content: Content) fails Refusal {
  @regions.show(region, content)
}

// Returns what the crowd sees, with a line for each row of the layout.
pub fn Board.lines(self) -> List<Text> {
  panels = @panels()
  List.filled_by(@layout.rows, row => panels[row * row_size..][..@layout.columns].utf8_lossy())
}

internal spec fn Board.shows_only_regions(self) -> Bool {
  @background == blank_panels and @regions.is_inside(@layout)
}

fn Board.panels(self) -> Panels {
  var panels = copy @background
  draw_regions(edit panels, @regions)
  panels
}

// Turns the regions into plain panels, which a write can then cover. No driver loses a region by
// this, since a driver only writes as it dies, and its replacement starts with a reset.
fn Board.flatten(edit self) {
  draw_regions(edit @background, @regions)
  @regions.clear()
}

fn draw_regions(edit panels: Panels, shown: Regions) {
  for region in shown.slots {
    if not region.is_open() { continue }
    area = region.area()
    draw(edit panels, area, region.content.glyphs(area.width))
  }
}

inline fn draw(edit panels: Panels, area: Area, glyphs: Glyphs) {
  start = area.row * row_size + area.column
  panels[start..start + area.width].copy_from(glyphs[..area.width])
}
