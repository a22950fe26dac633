// A verdict is a title, which says where a square or a circle is, and then what that comes to.
part of wording

const title_end = ": "
const after_unnamed = "After "
const after_named = ", after "

pub fn root_title(name: Str) -> Text {
  if name.is_empty() { "At the start" } else { name }
}

// Takes the name of a later square, and the label of the branch that leads to it.
pub fn later_title(name: Str, label: Str) -> Text {
  if name.is_empty() { "{after_unnamed}{label}" } else { "{name}{after_named}{label}" }
}

pub fn verdict_opening(title: Str) -> Text { "{margin}{title}{title_end}" }

fn starts_with_title(line: Str) -> Bool {
  text = line.strip_prefix(margin) else return false
  not text.starts_with(" ") and text.contains(title_end)
}

pub fn has_later_title(line: Str) -> Bool {
  line.trim_prefix(margin).starts_with(after_unnamed) or line.contains(after_named)
}

// If this could be a verdict on a later square of this name, returns it from the title's label on.
pub fn from_label_in_title(verdict: Str, name: Str) -> Str? {
  verdict.strip_prefix(margin)?.strip_prefix(later_title(name, label: ""))
}

// What may follow the first name in that label.
pub const after_name_in_title: List<Str> = [title_end, step_link]

const average_end = " on average."
const before_average = "{title_end}worth "

pub fn average(title: Str, value: Str) -> Text {
  "{margin}{title}{before_average}{value}{average_end}"
}

// Whether this is what a report says of a circle at the root.
pub fn is_average(line: Str) -> Bool {
  starts_with_title(line) and ends_with_figure(line, before_average, average_end)
}

const choose = "choose "
const before_choice = "{title_end}{choose}"
const before_worth = ", worth "
const before_lead = ". That's "
const after_lead = " more than "
const are_tied = " are tied, at "
const is_only_option = " is the only option"
const before_only_worth = "{is_only_option}{before_worth}"
pub const full_stop = "."

pub fn tie(title: Str, best: Str, value: Str) -> Text {
  "{verdict_opening(title)}{best}{are_tied}{value}{full_stop}"
}

pub fn only_option(title: Str, option: Str, value: Str) -> Text {
  "{verdict_opening(title)}{option}{before_only_worth}{value}{full_stop}"
}

pub fn choice(title: Str, best: Str, value: Str, lead: Str, next_best: Str) -> Text {
  chosen = "{margin}{title}{before_choice}{best}{before_worth}{value}"
  "{chosen}{before_lead}{lead}{after_lead}{next_best}{full_stop}"
}

// If this is a verdict with a lead, returns all that follows "more than". A name may have "That's"
// in it too, so each one is tried.
pub fn runners_up(line: Str) -> Str? {
  if not starts_with_title(line) or not line.contains(before_choice) { return none }
  var rest = line
  while rest.cut_text(before_lead) is (before, some(after)) {
    rest = after
    lead = after.cut(' ').0
    has_figures = ends_with_figure(before, before_worth, "") and figures.is_as_printed(lead)
    if has_figures and after[lead.size..].strip_prefix(after_lead) is some(names) { return names }
  }

  none
}

fn is_decision(line: Str) -> Bool {
  if not starts_with_title(line) { return false }
  ends_with_figure(line, are_tied, full_stop)
    or ends_with_figure(line, before_only_worth, full_stop)
    or line.ends_with(full_stop) and runners_up(line) is not none
}

// Takes what follows a verdict's opening, and returns the places where its best option may start.
pub fn from_best_option(rest: Str) -> [Str; 2] { [rest, rest.trim_prefix(choose)] }

// What may follow that option's name: the rest of a tie, or its worth.
pub const after_best_option: List<Str> = [list_link, last_link, before_worth, is_only_option]

// Whether a name has the words that come before a verdict's last names. It may end with them.
pub fn quotes_lead(name: Str) -> Bool {
  name.contains(before_lead) and name.contains(after_lead.trim_end())
}
