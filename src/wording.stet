// Recognizes the lines that report.stet and risk.stet write, whatever their names and figures. A
// new kind of line there needs a form here, or it would be copied as a comment when it's read back.
import ./figures
import ./what_if { Estimate }

// Each kind of line, in a report's order. The lines of one stage may be mixed.
pub table Part    | stage: Int | opens_paragraph: Bool {
  note            | 0          | false
  first_verdict   | 1          | true
  later_verdict   | 2          | true
  no_flips        | 2          | false
  flip_heading    | 2          | true
  flip            | 2          | false
  proportions     | 3          | true
  risk_title      | 4          | true
  summary_heading | 5          | true
  summary         | 6          | false
  plan_title      | 7          | true
  pick            | 7          | false
  result_heading  | 7          | true
  result          | 7          | false
  no_plan         | 8          | true
}

fn is_between(text: Str, start: Str, end: Str) -> Bool {
  text.strip_prefix(start)?.strip_suffix(end) is not none
}

// Whether the text ends with these words, a space, a figure and then `end`.
fn ends_with_figure(text: Str, words: Str, end: Str) -> Bool {
  rest = text.strip_suffix(end) else return false
  (before, some(figure)) = rest.cut_last(' ') else return false
  before.ends_with(words) and figures.is_as_printed(figure)
}

fn is_note(line: Str) -> Bool {
  is_between(
    line,
    "# Note: the amount in \"",
    "\" is only part of a name. A cost goes below its branch.",
  )
    or is_between(
      line,
      "# Note: the number in \"",
      "\" is only part of a name. A branch from a square has no probability.",
    )
}

fn starts_with_title(line: Str) -> Bool {
  line.starts_with("# ") and not line.starts_with("#  ") and line.contains(": ")
}

// Whether this is what a report says of a circle at the root.
pub fn is_average(line: Str) -> Bool {
  starts_with_title(line) and ends_with_figure(line, ": worth", " on average.")
}

// If this is a verdict with a lead, returns all that follows "more than". A name may have "That's"
// in it too, so each one is tried.
pub fn runners_up(line: Str) -> Str? {
  if not starts_with_title(line) or not line.contains(": choose ") { return none }
  var rest = line
  while rest.cut_text(". That's ") is (before, some(after)) {
    rest = after
    (lead, some(words)) = after.cut(' ') else continue
    has_figures = ends_with_figure(before, ", worth", "") and figures.is_as_printed(lead)
    if has_figures and words.strip_prefix("more than ") is some(names) { return names }
  }

  none
}

fn is_decision(line: Str) -> Bool {
  if not starts_with_title(line) { return false }
  ends_with_figure(line, " are tied, at", ".")
    or ends_with_figure(line, " is the only option, worth", ".")
    or line.ends_with(".") and runners_up(line) is not none
}

pub fn has_later_title(line: Str) -> Bool {
  line.starts_with("# After ") or line.contains(", after ")
}

// A line that isn't indented has none.
fn cells(line: Str) -> List<Str> {
  row = line.strip_prefix("#   ") else return []
  row.split_text("  ").map(cell => cell.trim()).filter(cell => cell != "")
}

// If this is a row of flip points, returns which cell has the move. Some letters join up with a
// space, so a name may have two in a row and take several cells.
fn find_move(row: [Str]) -> Int? {
  (estimate, some(rest)) = (try row.first()).cut(' ') else return none
  if Estimate.from_name(estimate) is none or rest.cut(' ').0 != "of" { return none }
  for at in 3..row.size - 1 {
    is_move = row[at].cut(' ').0 is "up" | "down" | "any"
    if is_move and row[at - 2..at].all(figures.is_as_printed) { return at }
  }

  none
}

fn is_result(row: [Str]) -> Bool {
  row.size > 3 and row[..3].all(figures.is_as_printed) and row[2].ends_with("%")
}

// If this is a row of flip points or of results, returns all that follows its figures.
pub fn last_column(line: Str) -> Str? {
  row = cells(line)
  last_figure = if is_result(row) { 2 } else { try find_move(row) }
  var rest = line.trim_prefix("#")
  for cell in row[..=last_figure] { rest = rest.trim_start()[cell.size..] }
  rest.trim_start()
}

// Returns the label in the first column of a row of flip points, or of the summary.
pub fn row_label(line: Str) -> Str? {
  row = cells(line)
  if find_move(row) is not none { return row[0].cut_text(" of ").1 }
  if row.is_empty() { none } else { plan_name(line) }
}

// Returns the name in a plan's title, or in its row of the summary.
pub fn plan_name(line: Str) -> Str? {
  if line.strip_prefix("# Plan: ") is some(name) { return name.trim() }
  row = cells(line)
  if row.size < 5 or not row.last_items(4).all(figures.is_as_printed) { return none }
  var rest = line.trim_prefix("#")
  for cell in reverse row.last_items(4) { rest = rest.trim_end().trim_suffix(cell) }
  rest.trim()
}

pub fn Part.matches(self, line: Str) -> Bool {
  match self {
    :note => is_note(line)
    :first_verdict => is_average(line) or is_decision(line)
    :later_verdict => has_later_title(line) and is_decision(line)
    :no_flips => line == "# No estimate can change this choice on its own."
    :flip_heading => cells(line) == ["Estimate", "Now", "Flips at", "Move", "In favor of"]
    :flip => find_move(cells(line)) is not none
    :proportions =>
      line == "# When a probability moves, the others of its event keep their proportions."
    :risk_title => line == "# Risk, after all costs:"
    :summary_heading => cells(line) == ["Plan", "Worth", "Worst", "Best", "Chance of a loss"]
    :summary => line.starts_with("#   ") and plan_name(line) is not none
    :plan_title => line.starts_with("# Plan: ")
    :pick => is_between(line, "#   ", ".") and line.contains(": choose ")
    :result_heading => cells(line) == ["Result", "Chance", "This or worse", "Ends at"]
    :result => is_result(cells(line))
    :no_plan => line.starts_with("# No plan ")
      and ends_with_figure(line, "# No plan keeps the loss within", ".")
  }
}
