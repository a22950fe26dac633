// The words of a report. Every line is a comment, so that the whole output can be read again, and
// an old report is then known only by its wording, whatever its names and figures.
//
// So each phrase is spelled once, in this module, with the function that writes it beside those
// that recognize it. A new kind of line needs a Part too, or it would be copied as a comment. If
// you change a phrase, the tests have their own spelling of it, and outputs that people have saved
// keep the old one, which is then taken for a comment of theirs.
import unicode
import ./figures
import ./flips { Direction }
import ./what_if { Estimate }

part wording/labels, wording/notes, wording/verdicts, wording/flip_table, wording/risk_section

// Each kind of line, in a report's order. The lines of one stage may be mixed.
pub table Part    | stage: Int | opens_paragraph: Bool {
  note            | 0          | false
  first_verdict   | 1          | true
  later_verdict   | 2          | true
  no_flips        | 2          | false
  flip_heading    | 2          | true
  flip            | 2          | false
  proportions     | 3          | true
  risk_title      | 4          | true
  summary_heading | 5          | true
  summary         | 6          | false
  plan_title      | 7          | true
  pick            | 7          | false
  result_heading  | 7          | true
  result          | 7          | false
  no_plan         | 8          | true
}

pub fn Part.matches(self, line: Str) -> Bool {
  match self {
    :note => is_note(line)
    :first_verdict => is_average(line) or is_decision(line)
    :later_verdict => has_later_title(line) and is_decision(line)
    :no_flips => line == no_flips
    :flip_heading => cells(line) == flip_heading
    :flip => find_move(cells(line)) is not none
    :proportions => line == proportions
    :risk_title => line == risk_title
    :summary_heading => cells(line) == summary_heading
    :summary => line.starts_with(indent) and plan_name(line) is not none
    :plan_title => line.starts_with(plan_title_start)
    :pick => is_pick(line)
    :result_heading => cells(line) == result_heading
    :result => is_result(cells(line))
    :no_plan => is_no_plan(line)
  }
}

// This comes between paragraphs.
pub const separator = "#"

// Every other line starts with one of these.
const margin = "# "
const indent = "#   "

pub fn table_row(padded_cells: Str) -> Text { "{indent}{padded_cells}" }

// A line that isn't indented has none.
fn cells(line: Str) -> List<Str> {
  row = line.strip_prefix(indent) else return []
  row.split_text("  ").map(cell => cell.trim()).filter(cell => cell != "")
}

// If this is a row of flip points or of results, returns all that follows its figures.
pub fn last_column(line: Str) -> Str? {
  row = cells(line)
  last_figure = if is_result(row) { 2 } else { try find_move(row) }
  var rest = line[indent.size..]
  for cell in row[..=last_figure] { rest = rest.trim_start()[cell.size..] }
  rest.trim_start()
}

// Returns the label in the first column of a row of flip points, or of the summary.
pub fn row_label(line: Str) -> Str? {
  row = cells(line)
  if find_move(row) is not none { return row[0].cut_text(estimate_link).1 }
  if row.is_empty() { none } else { plan_name(line) }
}

fn is_between(text: Str, start: Str, end: Str) -> Bool {
  text.strip_prefix(start)?.strip_suffix(end) is not none
}

// Whether the text ends with these words, a figure and then `end`. The words end with a space.
fn ends_with_figure(text: Str, words: Str, end: Str) -> Bool {
  rest = text.strip_suffix(end) else return false
  figure = rest.cut_last(' ').1 else return false
  rest.trim_suffix(figure).ends_with(words) and figures.is_as_printed(figure)
}
