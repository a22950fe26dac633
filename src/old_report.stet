// Tells the report that an earlier run left below a tree from the comments that a person wrote
// there. The tree may have been edited since, so the report can't be compared with a new one. Where
// there's doubt a line is kept, since a stale line can be seen and a lost one can't.
import ./page { Comment }
import ./remarks { Names }
import ./report
import ./sketch { Fork, Tree }
import ./wording { Part }

fn may_follow(part: Part, last: Part) -> Bool {
  match part {
    :first_verdict => false  // A report has just one, which is found beforehand.
    :no_flips => last is :first_verdict | :later_verdict
    :pick => last is :plan_title | :pick
    :proportions | :risk_title | :summary_heading | :no_plan => last.stage < part.stage
    :note | :later_verdict | :flip_heading | :flip | :summary | :plan_title | :result_heading
      | :result => last.stage <= part.stage
  }
}

// A line with a remark is kept, but it may still hold its place in the report.
data Line { text: Str, has_remark: Bool, is_verdict: Bool }

fn read_line(text: Str, names: Names) -> Line {
  has_remark = names.has_remark(text)
  is_verdict = if has_remark {
    wording.runners_up(text) is not none
  } else {
    Part.first_verdict.matches(text)
  }

  Line { text, has_remark, is_verdict }
}

// A verdict with a remark may be a copy, so it's only the report's if it's the one above the table.
fn find_verdict(lines: [Line], fits: fn(Str) -> Bool) -> Int? {
  table_at = lines.find_where(line => Part.flip_heading.matches(line.text)) else 0
  plain = lines.find_where(line => line.is_verdict and not line.has_remark and fits(line.text))
  if plain is some(at) and at < table_at { return at }
  lines[..table_at].find_where(line => line.is_verdict and fits(line.text)) else plain
}

// Prefers a verdict on this root by name. Failing that, the root may have been renamed.
fn find_first_verdict(lines: [Line], root: Fork) -> Int? {
  title = "# {report.root_title(root.name)}: "
  find_verdict(lines, text => text.starts_with(title)) else find_verdict(
    lines,
    text => not wording.has_later_title(text)
      and wording.is_average(text) == (root.kind is :chance),
  )
}

type Sorting {
  kept: List<Comment> = [],
  last: Part? = none,             // the kind of the report's latest line
  is_apart: Bool = true,          // No line of the report has come since the last blank line.
  separator: Int? = none,         // where the latest lone # is in `kept`, if it's since that line
  plans: Map<Text, Int> = Map(),  // how many plans of each name the summary has still to show
}

// Returns what this line is in the report, if it can come next there.
fn Sorting.part_of(self, line: Str) -> Part? {
  last = @last else :note
  for part in Part.all {
    if not may_follow(part, last) or not part.matches(line) { continue }
    can_resume = part is :note or part.opens_paragraph and @separator is not none
    if @is_apart and not can_resume { return none }
    if part is :plan_title and @plans.get(try wording.plan_name(line)) is none | some(0) {
      return none
    }

    return part
  }

  none
}

// Returns the paragraph that this line opens, if it's a verdict or a plan's title with a remark.
fn Sorting.opened_by(self, line: Line, names: Names) -> Part? {
  if @separator is none { return none }
  last = @last else :note
  if line.text.strip_prefix("# Plan: ") is some(name) and last.stage >= Part.summary.stage {
    rests = names.rests(name)
    return if rests.is_empty() or rests.has("") { none } else { :plan_title }
  }

  is_later_verdict = line.has_remark and line.is_verdict and wording.has_later_title(line.text)
  if is_later_verdict and may_follow(:later_verdict, last) { :later_verdict } else { none }
}

fn Sorting.go_on_to(edit self, part: Part) {
  is_first_line = part is :first_verdict and @last is none
  if part.opens_paragraph and not is_first_line and @separator is some(at) { _ = @kept.remove(at) }
  @last = part
  @is_apart = false
  @separator = none
}

fn Sorting.leave_out(edit self, line: Str, part: Part) {
  if part is :summary | :plan_title {
    name = wording.plan_name(line) else panic("both parts have a name")
    @plans.get_or_insert(name, 0) += if part is :summary { 1 } else { -1 }
  }

  @go_on_to(part)
}

fn Sorting.keep(edit self, comment: Comment) {
  from comment

  if comment.text == "#" { @separator = @kept.size }
  @kept.push(comment)
}

// Takes the comments between a tree and the next one, and returns those that aren't its old report.
pub fn removed_from(below: [Comment], tree: Tree, has_next_tree: Bool) -> List<Comment> {
  if not tree.is_redrawn { return copy below }
  names = Names(tree.root, below)
  lines = below.map(comment => read_line(comment.text, names))
  verdict_at = find_first_verdict(lines, tree.root)
  var sorting = Sorting {}
  for at, comment in below {
    if at > 0 and comment.line > below[at - 1].line + 1 {
      sorting.is_apart = true

      // The next tree's comments are printed in the last run, so it stays whatever it says.
      is_last_run = below[below.size - 1].line - comment.line == below.size - 1 - at
      if has_next_tree and is_last_run and sorting.last is not none {
        return sorting.kept + below[at..]
      }
    }

    line = lines[at]
    (part, is_mine): (Part?, Bool) = match verdict_at {
      some(first) if at == first => (:first_verdict, line.has_remark)
      some(first) if at < first => if Part.note.matches(line.text) {
        (:note, false)
      } else {
        (none, true)
      }
      _ if not line.has_remark and sorting.part_of(line.text) is some(found) => (found, false)
      else => (sorting.opened_by(line, names), true)
    }

    if part is some(found) {
      if is_mine { sorting.go_on_to(found) } else { sorting.leave_out(line.text, found) }
    } else if sorting.is_apart and sorting.last is not none | some(:note) and line.is_verdict {
      return sorting.kept + below[at..]  // Someone has saved a copy of a report.
    }

    if is_mine { sorting.keep(comment) }
  }

  sorting.kept
}
