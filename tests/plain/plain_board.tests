// A plain version of board.stet, for tuned.tests to compare it with. It draws each write as it
// comes.

import ../../board { Command }
import ../../display { Brightness, Layout, Row, Tone }

pub type Frame {
  pub readonly brightness: Brightness = display.default_brightness,
  pub readonly layout: Layout = display.default_layout,
  panels: Panels = blank_panels,
}

pub type Board {
  draft: Frame = Frame {},
  held: Frame? = none,
  pub readonly last_cue: Int = 0,
  pub readonly blasts: List<Tone> = [],
}

Frame is Equal
Board is Equal

const row_size = display.max_columns

type Panels = [u8; display.max_rows * row_size]

const blank_panels: Panels = [' '; display.max_rows * row_size]

pub fn Board.new() -> Board { Board {} }

pub fn Board.execute(edit self, command: Command) {
  match command {
    :reset => (@draft, @held) = (Frame {}, none)
    :set_brightness(level) => @draft.brightness = level
    :set_layout(layout) => @draft.layout = layout
    :write(area, glyphs) => for at in 0..area.width {
      column = area.column + at
      if column < row_size { @draft.panels[area.row * row_size + column] = glyphs[at] }
    }
    :sound_horn(cue, tone) => if cue > @last_cue {
      @last_cue = cue
      @blasts.push(tone)
    }
  }
}

pub fn Board.seen(self) -> Frame { @held else @draft }

pub fn Board.hold_picture(edit self) { @held = @seen() }

pub fn Board.reset_draft(edit self) { (@draft, @held) = (Frame {}, @seen()) }

pub fn Board.release_picture(edit self) { @held = none }

pub fn Board.discard_draft(edit self) { (@draft, @held) = (@seen(), none) }

pub fn Frame.lines(self) -> List<Text> { List.filled_by(@layout.rows, row => @line(row)) }

fn Frame.line(self, row: Row) -> Text { @panels[row * row_size..][..@layout.columns].utf8_lossy() }
