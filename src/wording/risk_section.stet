// The section that --risk adds: a summary, and then each plan's title, picks and results.
part of wording

pub const risk_title = "{margin}Risk, after all costs:"
pub const summary_heading: List<Str> = ["Plan", "Worth", "Worst", "Best", "Chance of a loss"]

pub const best_plan_name = "Best plan"
pub fn limited_plan_name(limit: Str) -> Text { "Within {limit}" }

const plan_title_start = "{margin}Plan: "

pub fn plan_title(name: Str) -> Text { "{plan_title_start}{name}" }

// If this starts like a plan's title, returns the rest, which is its name and any remark.
pub fn after_plan_title_start(line: Str) -> Str? { line.strip_prefix(plan_title_start) }

// Returns the name in a plan's title, or in its row of the summary.
pub fn plan_name(line: Str) -> Str? {
  if after_plan_title_start(line) is some(name) { return name.trim() }
  row = cells(line)
  if row.size < 5 or not row.last_items(4).all(figures.is_as_printed) { return none }
  var rest = line[indent.size..]
  for cell in reverse row.last_items(4) { rest = rest.trim_end().trim_suffix(cell) }
  rest.trim()
}

const tied_end = " (tied){full_stop}"
pub const pick_ends: List<Str> = [full_stop, tied_end]

pub fn pick(title: Str, option: Str, is_tied: Bool) -> Text {
  "{indent}{title}{before_choice}{option}{if is_tied { tied_end } else { full_stop }}"
}

fn is_pick(line: Str) -> Bool {
  is_between(line, indent, full_stop) and line.contains(before_choice)
}

// Returns what follows the first "choose" in a pick.
pub fn from_picked_option(line: Str) -> Str? { line.cut_text(before_choice).1 }

// Whether a name has the words that come before a pick's last name. It may end with them.
pub fn quotes_pick(name: Str) -> Bool { name.contains(before_choice.trim_end()) }

pub const result_heading: List<Str> = ["Result", "Chance", "This or worse", "Ends at"]

fn is_result(row: [Str]) -> Bool {
  row.size > 3 and row[..3].all(figures.is_as_printed) and row[2].ends_with("%")
}

const no_plan_start = "{margin}No plan "
const before_limit = "{no_plan_start}keeps the loss within "

pub fn no_plan(limit: Str) -> Text { "{before_limit}{limit}{full_stop}" }

fn is_no_plan(line: Str) -> Bool {
  line.starts_with(no_plan_start) and ends_with_figure(line, before_limit, full_stop)
}
