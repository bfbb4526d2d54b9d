fn shown(content: Content, width: Width) -> Text? {
  if content.fits(width) { content.glyphs(width)[..width].utf8_lossy() } else { none }
}

fn printed(number: Int, width: Width) -> Text? {
  digits = "{number}"
  if digits.size <= width { digits.pad_start(width) } else { none }
}

test "a number is shown as it prints, if there's room" (number: Int, width: Width) {
  expect shown(:number(number), width) == printed(number, width)
}

test "a number at the edge of any width is shown as it prints, if there's room" {
  width = each(1..=max_width)
  number = each(1, -1) * (10.pow(each(0..=18)) - each(0, 1))
  expect shown(:number(number), width) == printed(number, width)
}

test "a text is shown at the left, if there's room" {
  expect shown(:text(Label("HOME")), 6) == "HOME  "
  expect shown(:text(Label("HOME")), 4) == "HOME"
  expect shown(:text(Label("HOME")), 3) is none
  expect shown(:blank, 2) == "  "
}

test "a label reads back as it was given" {
  text = each("", " a ", "~", "Sixteen letters!")
  expect "{Label(text)}" == text
}

test "a label refuses what the panels can't show" {
  expect Label("Seventeen letters") fails :does_not_fit
  expect Label(each("Köln", "a\nb", "\u{7f}")) fails :unprintable
}

test "content prints without its padding" {
  expect "{Content.blank}|{Content.number(-3)}|{Content.text(Label("HOME"))}" == "|-3|HOME"
}

// How Label.new was first written, a byte at a time.
fn plain_label(text: Str) -> Text fails Refusal {
  if text.bytes.any(byte => byte is not ' '..='~') { fail :unprintable }
  if text.size > max_width { fail :does_not_fit }
  text.pad_end(max_width)
}

fn expect_plain_label(text: Str) {
  expected = plain_label(text) catch refusal {
    expect Label(text) fails refusal
    return
  }

  expect Label(text).glyphs().utf8_lossy() == expected and "{Label(text)}" == text
}

test "a label takes any text just as the plain version does" (text: Text) {
  expect_plain_label(text)
}

test "every character is judged alike, at each place in a label of each size" {
  base = "abcdefghijklmnopqr"[..each(1..=18)]
  for at in 0..base.size {
    for code in 0..=u8.max_value() {
      expect_plain_label("{base[..at]}{Char(u8(code))}{base[at + 1..]}")
    }
  }
}

test "labels are equal only if their texts are" {
  texts = ["", " ", "a", "a ", "a  ", "a   ", "aaaa", "aaaaa", "aaaaaaaa", "aaaabaaaa", "aaaacaaaa"]
  (a, b) = (each(texts), each(texts))
  expect (Label(a) == Label(b)) == (a == b)
}
