fn shown(content: Content, width: Width) -> Text? {
  if content.fits(width) { content.glyphs(width)[..width].utf8_lossy() } else { none }
}

fn printed(number: Int, width: Width) -> Text? {
  digits = "{number}"
  if digits.size <= width { digits.pad_start(width) } else { none }
}

test "a number is shown as it prints, if there's room" (number: Int, width: Width) {
  expect shown(:number(number), width) == printed(number, width)
}

test "numbers at the edge of each width" {
  width = each(1..=max_width)
  number = each(1, -1) * (10.pow(each(0..=18)) - each(0, 1))
  expect shown(:number(number), width) == printed(number, width)
}

test "a text is shown at the left, if there's room" {
  expect shown(:text(Label("HOME")), 6) == "HOME  "
  expect shown(:text(Label("HOME")), 4) == "HOME"
  expect shown(:text(Label("HOME")), 3) is none
  expect shown(:blank, 2) == "  "
}

test "a label reads back as it was given" {
  text = each("", " a ", "~", "Sixteen letters!")
  expect "{Label(text)}" == text
}

test "a label refuses what the panels can't show" {
  expect Label("Seventeen letters") fails :does_not_fit
  expect Label(each("Köln", "a\nb", "\u{7f}")) fails :unprintable
}

test "content prints without its padding" {
  expect "{Content.blank}|{Content.number(-3)}|{Content.text(Label("HOME"))}" == "|-3|HOME"
}
