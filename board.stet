// A simulated scoreboard. It's the hardware, so it keeps its state when its driver dies.
//
// Every command is safe to repeat. Most say what a setting should be, and not how to change it.
// A horn blast can't be put that way, so it carries a cue number, and the board ignores a cue that
// it has already reached.

pub module

import ./display { Area, Brightness, Glyphs, Layout, Row, Tone }

pub type Command =
  | reset
  | set_brightness(Brightness)
  | set_layout(Layout)
  | write(Area, Glyphs)
  | sound_horn(Int, Tone)

pub type Board {
  pub readonly brightness: Brightness = display.default_brightness,
  pub readonly layout: Layout = display.default_layout,
  panels: Panels = blank_panels,
  pub readonly last_cue: Int = 0,
  // What the crowd has heard, oldest first.
  pub readonly blasts: List<Tone> = [],
}

Board is Equal

// Each row has spare panels at its end, which are wired to nothing, so any Area can be written.
const row_size = display.max_columns + display.max_width

type Panels = [u8; display.max_rows * row_size]

const blank_panels: Panels = [' '; display.max_rows * row_size]

pub fn Board.new() -> Board { Board {} }

pub inline fn Board.execute(edit self, command: Command) {
  // Only a new cue sounds the horn, and it always does.
  claim if command is :sound_horn(cue, tone) and cue > old @last_cue {
    @blasts == old @blasts + [tone] and @last_cue == cue
  } else {
    @blasts == old @blasts and @last_cue == old @last_cue
  }

  match command {
    // A reset leaves the cue alone, or a blast that was repeated after one would sound again.
    :reset => {
      @brightness = display.default_brightness
      @layout = display.default_layout
      @panels = blank_panels
    }
    :set_brightness(level) => @brightness = level
    :set_layout(layout) => @layout = layout
    :write(area, glyphs) => {
      start = area.row * row_size + area.column
      @panels[start..start + area.width].copy_from(glyphs[..area.width])
    }
    :sound_horn(cue, tone) => if cue > @last_cue {
      @last_cue = cue
      @blasts.push(tone)
    }
  }
}

// Returns what the crowd sees, with a line for each row of the layout.
pub fn Board.lines(self) -> List<Text> { List.filled_by(@layout.rows, row => @line(row)) }

fn Board.line(self, row: Row) -> Text { @panels[row * row_size..][..@layout.columns].utf8_lossy() }
