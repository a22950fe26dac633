// Reads the comments between a redrawn tree and the next one, before any is kept or left out: what
// kind of line each one is, and which of them is the verdict that opens the tree's old report.
// A run is a group of comments with no blank line between them.
import ./page { Comment }
import ./remarks { Names }
import ./sketch { Fork, Tree }
import ./wording { Part }

pub table Kind     | is_verdict: Bool {
  verdict          | true
  remarked_verdict | true   // Someone has added words after its last name.
  next_verdict     | true   // It's the next tree's, and is in the last run above that tree.
  remarked_row     | false  // It's a row or a pick, with words after its last name.
  other            | false
}

pub data Line {
  text: Str,
  kind: Kind,
  starts_run: Bool,  // There's no comment on the line above it.
}

pub data Gap {
  lines: List<Line>,
  names: Names,
  next_comments_at: Int?,  // where the last run of comments starts, if there's a tree below it
  verdict_at: Int?,        // where the report's first verdict is, unless it's gone
}

pub fn read(below: [Comment], root: Fork, next: read Tree?) -> Gap {
  require not below.is_empty()

  names = Names(root, below)
  var lines = List<Line>()
  for at, comment in below {
    starts_run = at == 0 or comment.line != below[at - 1].line + 1
    lines.push(Line { text: comment.text, kind: kind_of(comment.text, names), starts_run })
  }

  var next_comments_at: Int? = none
  if next is some(next_tree) {
    last_run = lines.find_last_where(line => line.starts_run) else panic("the first starts one")
    mark_next_verdicts(edit lines[last_run..], root, next_tree.root, names)
    next_comments_at = last_run
  }

  verdict_at = find_first_verdict(lines, root)
  Gap { lines, names, next_comments_at, verdict_at }
}

pub fn Gap.is_before_verdict(self, at: Int) -> Bool { @verdict_at is some(first) and at < first }

// Whether this is a lone # that has nothing under it to set apart.
pub fn Gap.is_spare_separator(self, at: Int) -> Bool {
  if @lines[at].text != wording.separator { return false }
  under = @lines.get(at + 1) else return true
  under.starts_run or under.text == wording.separator
}

fn kind_of(text: Str, names: Names) -> Kind {
  if names.has_remark(text) {
    if wording.runners_up(text) is none { :remarked_row } else { :remarked_verdict }
  } else {
    if Part.first_verdict.matches(text) { :verdict } else { :other }
  }
}

fn mark_next_verdicts(edit last_run: [Line], root: Fork, next: Fork, names: Names) {
  for edit line in last_run {
    if line.kind.is_verdict and is_on_next_tree(line.text, root, next, names) {
      line.kind = :next_verdict
    }
  }
}

fn verdict_opening(root: Fork) -> Text { wording.verdict_opening(wording.root_title(root.name)) }

// Whether a verdict on one of the squares after this fork could start so.
fn is_on_later_square(verdict: Str, fork: Fork, names: Names) -> Bool {
  for branch in fork.branches {
    :fork(next) = branch.to else continue
    if is_on_later_square(verdict, next, names) { return true }
    rest = wording.from_label_in_title(verdict, next.name) else continue
    if next.kind is :choice and names.starts(rest, wording.after_name_in_title) { return true }
  }

  false
}

// Whether a verdict has the next tree's name, and not this one's too. One name may start with the
// other, as "Q1: Venue" does with "Q1". The longer wins, unless it runs on into an option's name.
fn is_on_next_tree(verdict: Str, root: Fork, next: Fork, names: Names) -> Bool {
  (opening, next_opening) = (verdict_opening(root), verdict_opening(next))
  if not verdict.starts_with(next_opening) { return false }
  if verdict.strip_prefix(opening) is some(rest) {
    is_on_root = opening.size >= next_opening.size
      or wording.from_best_option(rest).any(text => names.starts(text, wording.after_best_option))
    if is_on_root { return false }
  }

  not is_on_later_square(verdict, root, names)
}

// A verdict with a remark may be a copy, so it's only the report's if it's the one above the table.
fn find_verdict(lines: [Line], fits: fn(Str) -> Bool) -> Int? {
  table_at = lines.find_where(line => Part.flip_heading.matches(line.text)) else 0
  plain = lines.find_where(line => line.kind is :verdict and fits(line.text))
  if plain is some(at) and at < table_at { return at }
  lines[..table_at].find_where(
    line => line.kind is :verdict | :remarked_verdict and fits(line.text)
  ) else plain
}

// Prefers a verdict on this root by name. Failing that, the root may have been renamed.
fn find_first_verdict(lines: [Line], root: Fork) -> Int? {
  opening = verdict_opening(root)
  find_verdict(lines, text => text.starts_with(opening)) else find_verdict(
    lines,
    text => not wording.has_later_title(text)
      and wording.is_average(text) == (root.kind is :chance),
  )
}
