// Tells the report that an earlier run left below a tree from the comments that a person wrote
// there. The tree may have been edited since, so the report can't be compared with a new one. Where
// there's doubt a line is kept, since a stale line can be seen and a lost one can't.
import ./page { Comment }
import ./remarks { Names }
import ./sketch { Fork, Tree }
import ./wording { Part }

fn may_follow(part: Part, last: Part) -> Bool {
  match part {
    :first_verdict => false  // A report has just one, which is found beforehand.
    :no_flips => last is :first_verdict | :later_verdict
    :pick => last is :plan_title | :pick
    :proportions | :risk_title | :summary_heading | :no_plan => last.stage < part.stage
    :note | :later_verdict | :flip_heading | :flip | :summary | :plan_title | :result_heading
      | :result => last.stage <= part.stage
  }
}

fn verdict_opening(root: Fork) -> Text { wording.verdict_opening(wording.root_title(root.name)) }

// Whether a verdict on one of the squares after this fork could start so.
fn is_on_later_square(verdict: Str, fork: Fork, names: Names) -> Bool {
  for branch in fork.branches {
    :fork(next) = branch.to else continue
    if is_on_later_square(verdict, next, names) { return true }
    rest = wording.from_label_in_title(verdict, next.name) else continue
    if next.kind is :choice and names.starts(rest, wording.after_name_in_title) { return true }
  }

  false
}

// Whether a verdict has the next tree's name, and not this one's too. One name may start with the
// other, as "Q1: Venue" does with "Q1". The longer wins, unless it runs on into an option's name.
fn is_on_next_tree(verdict: Str, root: Fork, next: Fork, names: Names) -> Bool {
  (opening, next_opening) = (verdict_opening(root), verdict_opening(next))
  if not verdict.starts_with(next_opening) { return false }
  if verdict.strip_prefix(opening) is some(rest) {
    is_on_root = opening.size >= next_opening.size
      or wording.from_best_option(rest).any(text => names.starts(text, wording.after_best_option))
    if is_on_root { return false }
  }

  not is_on_later_square(verdict, root, names)
}

data Line {
  text: Str,
  has_remark: Bool,  // It's kept, but it may still hold its place in the report.
  is_verdict: Bool,
  is_saved: Bool = false,  // It's the next tree's verdict, which was put above that tree.
}

fn read_line(text: Str, names: Names) -> Line {
  has_remark = names.has_remark(text)
  is_verdict = if has_remark {
    wording.runners_up(text) is not none
  } else {
    Part.first_verdict.matches(text)
  }

  Line { text, has_remark, is_verdict }
}

fn Line.may_open_report(self) -> Bool { @is_verdict and not @is_saved }

// A verdict with a remark may be a copy, so it's only the report's if it's the one above the table.
fn find_verdict(lines: [Line], fits: fn(Str) -> Bool) -> Int? {
  table_at = lines.find_where(line => Part.flip_heading.matches(line.text)) else 0
  plain =
    lines.find_where(line => line.may_open_report() and not line.has_remark and fits(line.text))
  if plain is some(at) and at < table_at { return at }
  lines[..table_at].find_where(line => line.may_open_report() and fits(line.text)) else plain
}

// Prefers a verdict on this root by name. Failing that, the root may have been renamed.
fn find_first_verdict(lines: [Line], root: Fork) -> Int? {
  opening = verdict_opening(root)
  find_verdict(lines, text => text.starts_with(opening)) else find_verdict(
    lines,
    text => not wording.has_later_title(text)
      and wording.is_average(text) == (root.kind is :chance),
  )
}

type Sorting {
  kept: List<Comment> = [],
  last: Part? = none,             // the kind of the report's latest line
  is_apart: Bool = true,          // No line of the report has come since the last blank line.
  separator: Int? = none,         // where the latest lone # is in `kept`, if it's since that line
  plans: Map<Text, Int> = Map(),  // how many plans of each name the summary has still to show
}

// Returns what this line is in the report, if it can come next there.
fn Sorting.part_of(self, line: Str) -> Part? {
  last = @last else :note
  for part in Part.all {
    if not may_follow(part, last) or not part.matches(line) { continue }
    can_resume = part is :note or part.opens_paragraph and @separator is not none
    if @is_apart and not can_resume { return none }
    if part is :plan_title and @plans.get(try wording.plan_name(line)) is none | some(0) {
      return none
    }

    return part
  }

  none
}

// Returns the paragraph that this line opens, if it's a verdict or a plan's title with a remark.
fn Sorting.opened_by(self, line: Line, names: Names) -> Part? {
  if @separator is none { return none }
  last = @last else :note
  if wording.after_plan_title_start(line.text) is some(name) and last.stage >= Part.summary.stage {
    rests = names.rests(name)
    return if rests.is_empty() or rests.has("") { none } else { :plan_title }
  }

  is_later_verdict = line.has_remark and line.is_verdict and wording.has_later_title(line.text)
  if is_later_verdict and may_follow(:later_verdict, last) { :later_verdict } else { none }
}

fn Sorting.go_on_to(edit self, part: Part) {
  is_first_line = part is :first_verdict and @last is none
  if part.opens_paragraph and not is_first_line and @separator is some(at) { _ = @kept.remove(at) }
  @last = part
  @is_apart = false
  @separator = none
}

fn Sorting.leave_out(edit self, line: Str, part: Part) {
  if part is :summary | :plan_title {
    name = wording.plan_name(line) else panic("both parts have a name")
    @plans.get_or_insert(name, 0) += if part is :summary { 1 } else { -1 }
  }

  @go_on_to(part)
}

fn Sorting.keep(edit self, comment: Comment) {
  from comment

  if comment.text == wording.separator { @separator = @kept.size }
  @kept.push(comment)
}

// Whether this comment is on the line after the one before it.
fn is_joined(comments: [Comment], at: Int) -> Bool {
  0 < at < comments.size and comments[at].line == comments[at - 1].line + 1
}

fn last_run_start(comments: [Comment]) -> Int {
  var start = comments.size - 1
  while is_joined(comments, start) { start -= 1 }
  start
}

// Whether this is a lone # that has nothing under it to set apart.
fn is_spare_separator(comments: [Comment], at: Int) -> Bool {
  comments[at].text == wording.separator
    and (not is_joined(comments, at + 1) or comments[at + 1].text == wording.separator)
}

// Returns the place in the report that this line holds, if any, and whether the line is kept.
fn Sorting.place(self, line: Line, at: Int, verdict_at: Int?, names: Names) -> (Part?, Bool) {
  if line.is_saved { return (none, true) }
  if verdict_at == at { return (:first_verdict, line.has_remark) }
  if verdict_at is some(first) and at < first {
    return if Part.note.matches(line.text) { (:note, false) } else { (none, true) }
  }

  if not line.has_remark and @part_of(line.text) is some(part) { return (part, false) }
  (@opened_by(line, names), true)
}

// Takes the comments between a tree and the next one, and returns those that aren't its old report.
pub fn removed_from(below: [Comment], tree: Tree, next: read Tree?) -> List<Comment> {
  if not tree.is_redrawn or below.is_empty() { return copy below }
  names = Names(tree.root, below)
  last_run = last_run_start(below)
  var lines = below.map(comment => read_line(comment.text, names))
  if next is some(next_tree) {
    for edit line in lines[last_run..] {
      line.is_saved =
        line.is_verdict and is_on_next_tree(line.text, tree.root, next_tree.root, names)
    }
  }

  verdict_at = find_first_verdict(lines, tree.root)
  var sorting = Sorting {}
  for at, line in lines {
    if not is_joined(below, at) { sorting.is_apart = true }

    // The next tree's comments are printed in the last run, so it stays whatever it says. So does
    // what follows that tree's verdict there, unless this tree's report is in the same run.
    is_rest_saved = next is not none and at == last_run and sorting.last is not none
      or line.is_saved and sorting.is_apart and (verdict_at else 0) <= at
    if is_rest_saved { return sorting.kept + below[at..] }

    // A verdict that has been moved away leaves the # that was between it and the notes.
    follows_notes = sorting.last == :note and not sorting.is_apart and sorting.separator is none
    if verdict_at is none and follows_notes and is_spare_separator(below, at) {
      sorting.go_on_to(:first_verdict)
      continue
    }

    (part, is_kept) = sorting.place(line, at, verdict_at, names)
    if part is some(found) {
      if is_kept { sorting.go_on_to(found) } else { sorting.leave_out(line.text, found) }
    } else if sorting.is_apart and sorting.last is not none | some(:note) and line.is_verdict {
      return sorting.kept + below[at..]  // Someone has saved a copy of a report.
    }

    if is_kept { sorting.keep(below[at]) }
  }

  sorting.kept
}
