test "columns are those of a screen" {
  page = Page(each("契約e\u{301}   x", "\tx", "ab\tx", "\u{feff}\u{a0}       x\r\n"))
  expect page.glyph(0, 8) == 'x' and page.width(0) == 9
}

test "text is cut out by its columns" {
  expect Page("-契約-").text(Span { row: 0, from: 1, to: 5 }) == "契約"
  expect text_width("契約 é") == 6
}

test "a comment is blank, but still counts as a line" {
  page = Page("  # [ ]--\n#1 pick")
  expect page.width(0) == 0 and page.glyph(1, 0) == '#'
}

expect Page(each("#\u{a0}[ ]--", "\u{3000}#\u{3000}(")).width(0) == 0

test "comments are found with their lines, from their first #" {
  found = comments("\u{feff}# a\r\n#1 pick\n\n \t\u{7}\u{200b}## b  # c\n[ ]-- 1 # d\n#\u{7}e\n#")
  expect found.map(comment => "{comment.line}:{comment.printed()}")
    == ["1:# a\n", "4:## b  # c\n", "7:#\n"]
}

fn printed(line: Str) -> Text { comments(line)[0].printed() }

test "a control character in a comment is a space, and spaces at its end are dropped" {
  control = each("\u{0}", "\r", "\u{1b}", "\u{7f}", "\u{9b}", "\u{2028}", "\u{202e}")
  expect printed("# a{control}{control}b {control}\t\u{a0}{control}") == "# a  b\n"
  expect printed("# {control}") == "#\n"
}

test "everything else in a comment is kept" {
  line = each("#\ta\t→  b", "#\u{a0}契\u{3000}約", "# 👩\u{200d}💻 ☺\u{fe0f}", "# e\u{301}")
  expect printed(line) == "{line}\n"
}

test "whatever a comment holds, it's printed as one safe line that reads back" (words: Text) {
  line = printed("# {words.replace("\n", " ")}")
  expect printed(line) == line
  expect line.trim_suffix("\n")
    .char_list()
    .all(glyph => glyph == '\t' or not glyph.is_unsafe_to_print())
}

test "a phrase ends at two spaces, or where it's told to" {
  page = Page("Bid low  30%")
  expect page.text(page.phrase(0, 0, _ => false)) == "Bid low"
  expect page.text(page.phrase(0, 0, column => column == 4)) == "Bid"
}

expect Page("ok\na\u{1b}[0m") fails Problem { place: Place { line: 2, column: 2 }, .. }

test "whatever looks blank on a screen is read as that many spaces" {
  for code in 0xa0..0x10000 {
    glyph = Char.of(u32(code)) else continue
    width = unicode.char_width(glyph)
    is_blank = width == 0 or unicode.category(glyph) is :space_separator
    if not is_blank or glyph.is_unsafe_to_print() { continue }
    for before in ["", " ", "\t"] {
      page = Page("{before}{glyph} x")
      expect page.rows[0].text == Page("{before}{" ".repeat(width)} x").rows[0].text
    }
  }
}
