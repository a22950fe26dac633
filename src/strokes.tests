fn shape(text: Str) -> (Kind, Text)? {
  found = try possible_shape_at(Page(text), 0, 0)
  (found.kind, found.name)
}

test "squares and circles" {
  expect shape(each("[]", "[ ]--", "□")) == (:choice, "")
  expect shape(each("()", "(   )", "●")) == (:chance, "")
  expect shape("( Bid  (low) )--") == (:chance, "Bid (low)")
  expect shape(each("[ )", "(open", "(a --- b)", "x")) is none
}

test "a hyphen or a minus sign isn't a line" {
  expect starts_line(Page(each("--", "==", "─", "-( )")), 0, 0)
  expect not starts_line(Page(each("-500", "- x", "-")), 0, 0)
}

expect is_slope(Page(" /"), 0, 1, :up)
expect not is_slope(Page("1/3"), 0, 1, :up)
expect can_enter(Page(".-- 5"), 0, 0, :up) and not can_enter(Page(".5"), 0, 0, :up)
expect can_enter(Page("└─"), 0, 0, :down) and not can_enter(Page("└─"), 0, 0, :up)

test "a stray piece of a drawing doesn't pass for words" {
  sheet = Page(each("+-- Lose", "|", "+", "a ( )", "\\"))
  expect has_strokes(sheet, Span { row: 0, from: 0, to: sheet.width(0) })
  expect not has_strokes(Page("No-go (1/3)"), Span { row: 0, from: 0, to: 11 })
}
