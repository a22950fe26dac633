// Takes the output apart, and puts it together, for other tests. None of this uses wording.stet,
// which those tests check.
import ./figures
import ./fraction { Fraction }
import ./helpers { ratio }

// Returns the drawing and the report of a single tree.
pub fn split_output(output: Str) -> (Text, Text) {
  (drawing, some(rest)) = output.cut_text("\n\n#") else panic("there's no report")
  (drawing, "#{rest}")
}

pub fn cells(row: Str) -> List<Str> {
  row.split_text("  ").map(cell => cell.trim()).filter(cell => cell != "")
}

pub fn report_lines(output: Str) -> Deque<Text> {
  var lines = Deque<Text>()
  for line in output.lines() {
    if line.strip_prefix("# ") is some(words) { lines.push_back(words.trim()) }
  }

  lines
}

pub fn next_line(edit lines: Deque<Text>) -> Text {
  lines.pop_front() else panic("the report is cut short")
}

pub fn between(text: Str, prefix: Str, suffix: Str) -> Str {
  text.strip_prefix(prefix)?.strip_suffix(suffix) else panic("{text} isn't {prefix}…{suffix}")
}

// The text is the value, or has a ~ and is right to two places and to four digits.
pub fn expect_number(text: Str, value: Fraction, currency: Str) {
  shown = figures.parse(text.trim_prefix("~")) else panic("{text} isn't a number")
  expect (shown.currency else "") == currency
  expect text.starts_with("~") == (shown.value != value)
  error = shown.value.sub(value).abs()
  expect not ratio(1, 200).is_below(error)
  expect not value.abs().mul(ratio(1, 2000)).is_below(error)
}

// Returns what's printed for a tree that has these comments.
pub fn with_comments(mine: Str, output: Str) -> Text {
  if mine.is_empty() { output } else { "{mine}\n{output}" }
}
