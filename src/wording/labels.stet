// What a report calls a branch, as in "Bid > Wait (branch 2)", and how it lists several.
part of wording

pub const step_link = " > "
const list_link = ", "
const last_link = " and "

// What comes between the names of a list, or the steps of a label.
pub const links: List<Text> = [list_link, last_link, step_link]

// This is added to a label that another branch goes by already.
pub const repeat_mark = "*"

const position_start = "branch "
const added_position_start = " ({position_start}"
const added_position_end = ")"
const one_other = "other"
const more_others = "others"

// Positions count from 1.
pub fn unnamed_branch(position: Int) -> Text { "{position_start}{position}" }

pub fn with_position(name: Str, position: Int) -> Text {
  "{name}{added_position_start}{position}{added_position_end}"
}

pub fn others(count: Int) -> Text { count.with_noun(one_other, more_others) }

pub fn list(take names: List<Text>) -> Text {
  last = names.pop() else panic("there's at least one branch to name")
  if names.is_empty() { last } else { "{names.join(list_link)}{last_link}{last}" }
}

// Returns the name in each step of a label.
pub fn names_in_label(label: Str) -> List<Str> {
  label.split_text(step_link).map(step => step.cut_text(added_position_start).0)
}

fn after_number(text: Str, before: Str, after: Str) -> Str? {
  rest = try text.strip_prefix(before)
  (digits, _) = unicode.split_prefix_where(rest, glyph => glyph is '0'..='9' | ',')
  size = digits.trim_end_chars(",").size
  if size == 0 { none } else { rest[size..].strip_prefix(after) }
}

const around_numbers: List<(Text, Text)> = [
  (position_start, ""),
  ("", " {one_other}"),
  ("", " {more_others}"),
]

// If the text starts with what `unnamed_branch` or `others` writes, returns what may be left.
pub fn after_numbered_name(text: Str) -> List<Str> {
  var rests = List<Str>()
  for (before, after) in around_numbers {
    if after_number(text, before, after) is some(rest) { rests.push(rest) }
  }

  rests
}

// If the text starts with what `with_position` adds to a name, returns what's left.
pub fn after_position(text: Str) -> Str? {
  after_number(text, added_position_start, added_position_end)
}
