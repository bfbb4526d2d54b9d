import ./display { Label, Row }

fn write_text(row: Row, column: Int, text: Str) -> Command {
  :write(Area { row, column, width: text.size }, Content.text(Label(text)).glyphs(text.size))
}

test "a write changes only the panels of its area" {
  var board = Board()
  board.execute(:set_layout(Layout { rows: 2, columns: 6 }))
  board.execute(write_text(1, 0, "abcdef"))
  board.execute(write_text(1, 2, "XY"))
  expect board.lines() == ["      ", "abXYef"]
}

test "a write past the last column doesn't reach the next row" {
  var board = Board()
  board.execute(write_text(0, 63, "Sixteen letters!"))
  board.execute(write_text(63, 63, "Sixteen letters!"))
  expect board.lines().all(line => line.is_blank())
}

test "what's written past the last column makes no difference to a board" {
  var board = Board(), other = Board()
  board.execute(write_text(0, 63, "ab"))
  other.execute(write_text(0, 63, "ac"))
  expect board == other
}

test "a reset undoes every setting" (commands: List<Command>) {
  var board = Board()
  for command in commands { board.execute(command) }
  board.execute(:reset)
  expect board == Board { last_cue: board.last_cue, blasts: board.blasts }
}

test "sending each command twice is the same as sending it once" (commands: List<Command>) {
  var once = Board(), twice = Board()
  for command in commands {
    once.execute(command)
    twice.execute(command)
    twice.execute(command)
    expect once == twice
  }
}

test "a cue sounds once, even if it's repeated after a reset" {
  var board = Board()
  board.execute(:sound_horn(1, :goal))
  board.execute(:reset)
  board.execute(:sound_horn(1, :goal))
  board.execute(:sound_horn(2, :period_end))
  expect board.blasts == [:goal, :period_end]
}

test "a region is the same as a write of its glyphs, and a later write covers part of it" {
  var with_region = Board(), written = Board()
  score = with_region.open(Area { row: 0, column: 1, width: 4 })
  with_region.show(score, :number(-123))
  expect with_region != written
  written.execute(write_text(0, 1, "-123"))
  expect with_region == written

  with_region.execute(write_text(0, 3, "x"))
  expect with_region.lines()[0].trim_end() == " -1x3"
}

// The proof that faults are hidden compares boards with ==, so it's only as strict as that is.
test "boards differ if anything that the crowd sees or hears does, or if their cues do" {
  var board = Board(), other = Board()
  board.execute(:sound_horn(1, :goal))
  other.execute(each(Command.sound_horn(1, :alarm), Command.sound_horn(2, :goal)))
  expect board != other

  other = copy board
  other.execute(
    each(
      Command.set_brightness(99),
      Command.set_layout(Layout { rows: 8, columns: 31 }),
      write_text(0, 0, "x"),
      write_text(63, 63, "x"),
    )
  )
  expect board != other
}

fn whole_lines(take board: Board) -> List<Text> {
  board.execute(:set_layout(Layout { rows: display.max_rows, columns: display.max_columns }))
  board.lines()
}

test "a write makes boards differ just when some layout would show it" (
  commands: List<Command>,
  area: Area,
) {
  var board = Board(), glyphs: Glyphs = ['a'; display.max_width]
  for command in commands { board.execute(command) }
  board.execute(:write(area, glyphs))
  for at in 0..display.max_width {
    var other = copy board
    glyphs[at] = 'b'
    other.execute(:write(area, glyphs))
    glyphs[at] = 'a'
    expect (board == other) == (whole_lines(board) == whole_lines(other))
  }
}

test "a held picture stays up, and then the whole draft appears" (
  before: List<Command>,
  behind: List<Command>,
) {
  var board = Board()
  for command in before { board.execute(command) }
  var unheld = copy board
  picture = board.picture()
  for command in behind {
    board.hold_picture()
    if command is :reset { board.reset_draft() } else { board.execute(command) }
    unheld.execute(command)
    expect board.picture() == picture
  }

  for _ in 0..2 {
    board.release_picture()
    expect board.picture() == unheld.picture() and board == unheld
  }
}

test "a held picture keeps its settings and its regions" {
  var board = Board()
  layout = Layout { rows: 1, columns: 4 }
  board.execute(:set_layout(layout))
  board.execute(:set_brightness(40))
  score = board.open(Area { row: 0, column: 0, width: 3 })
  board.show(score, :number(7))
  board.hold_picture()
  board.show(score, :number(8))
  if each(true, false) { board.reset_draft() }
  if each(true, false) { board.discard_draft() }
  expect board.picture() == Picture { brightness: 40, layout, lines: ["  7 "] }
  expect (board.brightness, board.layout) == (40, layout) and board.lines() == ["  7 "]
}

test "a reset ends a hold" {
  var board = Board()
  board.execute(write_text(0, 0, "x"))
  board.hold_picture()
  board.execute(:reset)
  expect board == Board()
}

test "boards differ if just one is held, or if their held pictures or their drafts do" {
  change = each(
    Command.set_brightness(99),
    Command.set_layout(Layout { rows: 8, columns: 31 }),
    write_text(63, 63, "x"),
  )

  var board = Board(), other_picture = Board()
  board.hold_picture()
  expect board != Board()

  var other_draft = copy board
  other_draft.execute(change)
  other_picture.execute(change)
  other_picture.reset_draft()
  expect board != other_draft and board != other_picture
}
