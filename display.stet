// The words that the application, the shadow, a driver and the board have in common.
//
// The board is a grid of panels, each of which shows one character. A region is a run of panels in
// one row, and shows a number or a short text.

pub module

// The board's controller can address this many panels, and write max_width of them in one command.
pub const max_rows = 64
pub const max_columns = 64
pub const max_width = 16

pub type Brightness = Int where 0 <= it <= 100
pub type Row = Int where 0 <= it < max_rows
pub type Column = Int where 0 <= it < max_columns
pub type RowCount = Int where 1 <= it <= max_rows
pub type ColumnCount = Int where 1 <= it <= max_columns
pub type Width = Int where 1 <= it <= max_width

// Which panels are switched on, counting from the top left.
pub data Layout { rows: RowCount, columns: ColumnCount }

// A run of panels in one row. Rows and columns count from 0.
pub data Area { row: Row, column: Column, width: Width }

// How the board is set after a reset.
pub const default_brightness: Brightness = 100
pub const default_layout: Layout = Layout { rows: 8, columns: 32 }

pub type Tone = goal | period_end | alarm

// A number is shown at the right of its region, and a text at the left.
pub type Content = blank | number(Int) | text(Label)

// A text that the panels can show. It's stored inline, so that recording it never allocates.
//
// `front` and `back` each hold two pieces of four characters, which overlap as much as they have
// to. So any text of four or more is read by the same four loads, with no branch on its size. A
// shorter text is padded to four with spaces.
pub type Label { front: u64, back: u64, size: u8 } where size <= max_width

// The characters for a run of panels, from the left.
pub type Glyphs = [u8; max_width]

// An open region, as claims describe it.
pub spec data OpenRegion { area: Area, content: Content }

// The region once some points have been added, or none if it has no number or no room for the
// total.
pub spec fn OpenRegion.plus(self, points: Int) -> OpenRegion? {
  :number(score) = @content else return none
  content = Content.number(try Int.of(score + points))
  if content.fits(@area.width) { OpenRegion { ..self, content } } else { none }
}

// Why a call was refused. A refused call changes nothing.
pub type Refusal =
  | unknown_region
  | outside_layout
  | overlap
  | does_not_fit
  | unprintable
  | not_a_number

Refusal is Shown {
  fn text(self) -> Text {
    match self {
      :unknown_region => "that region isn't open"
      :outside_layout => "a region would be outside the panel layout"
      :overlap => "that area overlaps an open region"
      :does_not_fit => "that's too wide for the region"
      :unprintable => "the panels can only show printable ASCII"
      :not_a_number => "that region isn't showing a number"
    }
  }
}

const piece_size = 4

// Returns how far the two inner pieces of a text are from its ends.
inline fn inner_offset(size: Size) -> Int { size / 8 * piece_size }

pub inline fn Label.new(text: Str) -> Label fails Refusal {
  // Just printable ASCII is accepted, and the panels show it as it was given.
  claim if not is_printable(text.bytes) {
    fails :unprintable
  } else if text.size > max_width {
    fails :does_not_fit
  } else {
    succeeds and result.spells(text.bytes)
  }

  if text.size > max_width { fail long_text_refusal(text) }

  (front, back) = if text.size >= piece_size {
    pieces(text.bytes)
  } else {
    padded_pieces(text.bytes)
  }

  if (unprintable_bits(front) | unprintable_bits(back)) != 0 { fail :unprintable }
  Label { front, back, size: u8(text.size) }
}

fn long_text_refusal(text: Str) -> Refusal {
  if text.bytes.any(byte => byte is not ' '..='~') { :unprintable } else { :does_not_fit }
}

inline fn pieces(bytes: [u8]) -> (u64, u64) {
  require piece_size <= bytes.size <= max_width
  claim holds_pieces(result.0, result.1, bytes)

  (inner, last) = (inner_offset(bytes.size), bytes.size - piece_size)
  front = u64(bytes.load_le32(0)) | u64(bytes.load_le32(inner)) << 32
  back = u64(bytes.load_le32(last - inner)) | u64(bytes.load_le32(last)) << 32
  (front, back)
}

inline fn padded_pieces(bytes: [u8]) -> (u64, u64) {
  require bytes.size < piece_size
  claim holds_pieces(result.0, result.1, bytes)

  var piece: u64 = 0
  for i in 0..piece_size { piece |= u64(bytes.get(i) else ' ') << (8 * i) }
  (piece | piece << 32, piece | piece << 32)
}

// Returns 0 if all eight bytes are printable. Otherwise the lowest bad one sets its top bit, when
// it's lowered by a space or raised by 1.
inline fn unprintable_bits(bytes: u64) -> u64 {
  claim (result == 0) == every i in 0..8 { 32 <= byte_of(bytes, i) <= 126 } by bits

  ((bytes -% 0x2020_2020_2020_2020) | (bytes +% 0x0101_0101_0101_0101)) & 0x8080_8080_8080_8080
}

fn Label.glyphs(self) -> Glyphs {
  (inner, last) = (inner_offset(@size), max(Int(@size), piece_size) - piece_size)
  var glyphs: Glyphs = [' '; max_width]
  glyphs.store_le32(0, u32.wrap(@front))
  glyphs.store_le32(inner, u32(@front >> 32))
  glyphs.store_le32(last - inner, u32.wrap(@back))
  glyphs.store_le32(last, u32(@back >> 32))
  glyphs
}

Label is Equal

Label is Shown {
  fn text(self) -> Text { @glyphs()[..@size].utf8_lossy() }
}

Content is Shown {
  fn text(self) -> Text {
    match self {
      :blank => ""
      :number(n) => "{n}"
      :text(label) => "{label}"
    }
  }
}

internal spec fn Area.covers(self, row: Int, column: Int) -> Bool {
  row == @row and @column <= column < @column + @width
}

// Whether two areas share a panel.
internal spec fn Area.overlaps(self, other: Area) -> Bool {
  @row == other.row and @column < other.column + other.width and other.column < @column + @width
}

pub fn Layout.contains(self, area: Area) -> Bool {
  // Every panel of the area is switched on.
  claim result == every column in area.column..area.column + area.width {
    area.row < @rows and column < @columns
  }

  area.row < @rows and area.column + area.width <= @columns
}

const powers_of_ten: List<Int> = List.filled_by(max_width + 1, n => 10.pow(n))

// Returns the smallest positive number that's too wide.
internal fn number_limit(width: Width) -> Int { powers_of_ten[width] }

pub inline fn Content.fits(self, width: Width) -> Bool {
  // Content fits just when it has no more characters than that.
  claim result
    == (width >= match self {
      :blank => 0
      :number(n) => signed_decimal(n).size
      :text(label) => Int(label.size)
    })

  match self {
    :blank => true
    // A minus sign takes a panel of its own.
    :number(n) => -powers_of_ten[width - 1] < n < powers_of_ten[width]
    :text(label) => label.size <= width
  }
}

// Returns what each panel of a region shows. The glyphs after the first `width` are spaces.
pub fn Content.glyphs(self, width: Width) -> Glyphs {
  require @fits(width)
  claim match self {
    :blank => every at in 0..max_width { result[at] == ' ' }
    :number(n) => spells_number(result, width, n)
    :text(label) => result == label.glyphs()
  }

  match self {
    :blank => [' '; max_width]
    :number(n) => number_glyphs(n, width)
    :text(label) => label.glyphs()
  }
}

fn number_glyphs(number: Int, width: Width) -> Glyphs {
  proved require signed_decimal(number).size <= width
  claim spells_number(result, width, number)

  var glyphs: Glyphs = [' '; max_width], rest = u64(number.abs()), at: Int = width
  loop {
    invariant 0 <= at <= width and decimal(rest) + glyphs[at..width] == decimal(number.abs())

    at -= 1
    glyphs[at] = '0' + u8(rest % 10)
    rest /= 10
    if rest == 0 { break }
  }

  if number < 0 { glyphs[at - 1] = '-' }
  glyphs
}

// Whether a number is printed at the right of a region, with spaces everywhere else.
spec fn spells_number(glyphs: Glyphs, width: Width, number: Int) -> Bool {
  start = width - signed_decimal(number).size
  start >= 0
    and glyphs[start..width] == signed_decimal(number)
    and every at in 0..max_width { start <= at < width or glyphs[at] == ' ' }
}

internal spec fn is_printable(bytes: [u8]) -> Bool {
  every byte in bytes { ' ' <= byte <= '~' }
}

// A text's character at some position, or a space if that's past its end.
spec fn padded(bytes: [u8], at: Int) -> u8 {
  if 0 <= at < bytes.size { bytes[at] } else { ' ' }
}

spec fn byte_of(word: u64, at: Int) -> u8 {
  require 0 <= at < 8

  u8.wrap(word >> (8 * at))
}

spec fn holds_piece(piece: u32, bytes: [u8], at: Int) -> Bool {
  u8.wrap(piece) == padded(bytes, at)
    and u8.wrap(piece >> 8) == padded(bytes, at + 1)
    and u8.wrap(piece >> 16) == padded(bytes, at + 2)
    and u8.wrap(piece >> 24) == padded(bytes, at + 3)
}

// Whether two words hold a text in the way that Label describes.
spec fn holds_pieces(front: u64, back: u64, bytes: [u8]) -> Bool {
  (inner, last) = (bytes.size / 8 * piece_size, max(bytes.size, piece_size) - piece_size)
  holds_piece(u32.wrap(front), bytes, 0)
    and holds_piece(u32(front >> 32), bytes, inner)
    and holds_piece(u32.wrap(back), bytes, last - inner)
    and holds_piece(u32(back >> 32), bytes, last)
}

// Whether the panels show just these characters, followed by spaces.
internal spec fn Label.spells(self, bytes: [u8]) -> Bool {
  @size == bytes.size and every at in 0..max_width { @glyphs()[at] == padded(bytes, at) }
}
