test "columns are those of a screen" {
  page = Page(each("契約e\u{301}   x", "\tx", "ab\tx", "\u{feff}\u{a0}       x\r\n"))
  expect page.glyph(0, 8) == 'x' and page.width(0) == 9
}

test "text is cut out by its columns" {
  expect Page("-契約-").text(Span { row: 0, from: 1, to: 5 }) == "契約"
  expect text_width("契約 é") == 6
}

test "a comment is blank, but still counts as a line" {
  page = Page("  # [ ]--\n#1 pick")
  expect page.width(0) == 0 and page.glyph(1, 0) == '#'
}

expect Page(each("#\u{a0}[ ]--", "\u{3000}#\u{3000}(")).width(0) == 0

test "a phrase ends at two spaces, or where it's told to" {
  page = Page("Bid low  30%")
  expect page.text(page.phrase(0, 0, _ => false)) == "Bid low"
  expect page.text(page.phrase(0, 0, column => column == 4)) == "Bid"
}

expect Page("ok\na\u{1b}[0m") fails Problem { place: Place { line: 2, column: 2 }, .. }

test "whatever looks blank on a screen is read as that many spaces" {
  for code in 0xa0..0x10000 {
    glyph = Char.of(u32(code)) else continue
    width = unicode.char_width(glyph)
    is_blank = width == 0 or unicode.category(glyph) is :space_separator
    if not is_blank or glyph.is_unsafe_to_print() { continue }
    for before in ["", " ", "\t"] {
      page = Page("{before}{glyph} x")
      expect page.rows[0].text == Page("{before}{" ".repeat(width)} x").rows[0].text
    }
  }
}
