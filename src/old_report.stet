// Tells the report that an earlier run left below a tree from the comments that a person wrote
// there. The tree may have been edited since, so the report can't be compared with a new one. Where
// there's doubt a line is kept, since a stale line can be seen and a lost one can't.
import ./old_lines { Gap, Line }
import ./page { Comment }
import ./remarks { Names }
import ./sketch { Tree }
import ./wording { Part }

// Takes the comments between a tree and the next one, and returns those that aren't its old report.
pub fn removed_from(below: [Comment], tree: Tree, next: read Tree?) -> List<Comment> {
  if not tree.is_redrawn or below.is_empty() { return copy below }
  gap = old_lines.read(below, tree.root, next)
  var kept = List<Comment>()
  for at, fate in fates(gap) {
    if fate is not :left_out(_) { kept.push(below[at]) }
  }

  kept
}

type Fate =
  | left_out(Part)          // It's this part of the report, or the # above it.
  | kept_in_place_of(Part)  // It has a remark, but still opens its paragraph of the report.
  | kept(Reason)

// Why a line is someone's comment. Some reasons end the report, and so keep every later line too.
table Reason              | ends_report: Bool {
  // The next tree's comments are printed in the last run, so a report that began above it stops.
  above_next_tree         | true
  // It's the next tree's verdict, and what follows it may have been saved with it.
  saved_with_next_verdict | true
  // It's the next tree's verdict, but this tree's report is in the same run, and may go on.
  next_verdict_in_report  | false
  // Only notes come before a report's verdict.
  before_verdict          | false
  // A verdict after a blank line starts a copy of a report that someone has saved.
  saved_report            | true
  // Someone has added words to it.
  remark                  | false
  // It isn't worded like any line that could come next in a report.
  out_of_place            | false
}

// Goes down the lines, and returns what becomes of each.
fn fates(gap: Gap) -> List<Fate> {
  var progress = Progress {}, found = List<Fate>()
  for at, line in gap.lines {
    if line.starts_run { progress.is_apart = true }
    fate = progress.fate_of(gap, at)
    found.push(fate)
    match fate {
      :kept(reason) if reason.ends_report => {
        found.grow_to(gap.lines.size, fate)
        break
      }
      :kept(_) => if line.text == wording.separator { progress.separator = at }
      :left_out(part) | :kept_in_place_of(part) => {
        if progress.separator_of(part) is some(above) { found[above] = :left_out(part) }
        if fate is :left_out(_) { progress.count_plan(line.text, part) }
        progress.go_on_to(part)
      }
    }
  }

  found
}

// The first rule that fits decides.
fn Progress.fate_of(self, gap: Gap, at: Int) -> Fate {
  line = gap.lines[at]
  if at == gap.next_comments_at and @latest is not none { return :kept(:above_next_tree) }
  if line.kind is :next_verdict {
    is_in_report = not @is_apart or gap.is_before_verdict(at)
    return :kept(if is_in_report { :next_verdict_in_report } else { :saved_with_next_verdict })
  }

  if gap.is_before_verdict(at) {
    return if Part.note.matches(line.text) { :left_out(:note) } else { :kept(:before_verdict) }
  }

  has_remark = line.kind is :remarked_verdict | :remarked_row
  if at == gap.verdict_at {
    return if has_remark { :kept_in_place_of(:first_verdict) } else { :left_out(:first_verdict) }
  }

  if @is_left_by_moved_verdict(gap, at) { return :left_out(:first_verdict) }
  if not has_remark and @next_part(line.text) is some(part) { return :left_out(part) }
  if @opened_with_remark(line, gap.names) is some(part) { return :kept_in_place_of(part) }
  if line.kind.is_verdict and @is_apart and @is_past_notes() { return :kept(:saved_report) }
  :kept(if has_remark { :remark } else { :out_of_place })
}

// How far the report has got, in the lines so far.
type Progress {
  latest: Part? = none,           // the kind of its latest line
  is_apart: Bool = true,          // None of its lines has come since the last blank line.
  separator: Int? = none,         // where the last lone # is, if that came after its latest line
  plans: Map<Text, Int> = Map(),  // how many plans of each name its summary has still to show
}

fn Progress.is_past_notes(self) -> Bool { @latest is not none | some(:note) }

// A verdict that has been moved away leaves the # that was between it and the notes.
fn Progress.is_left_by_moved_verdict(self, gap: Gap, at: Int) -> Bool {
  follows_notes = @latest == :note and not @is_apart and @separator is none
  gap.verdict_at is none and follows_notes and gap.is_spare_separator(at)
}

fn may_follow(part: Part, last: Part) -> Bool {
  match part {
    :first_verdict => false  // A report has just one, which is found beforehand.
    :no_flips => last is :first_verdict | :later_verdict
    :pick => last is :plan_title | :pick
    :proportions | :risk_title | :summary_heading | :no_plan => last.stage < part.stage
    :note | :later_verdict | :flip_heading | :flip | :summary | :plan_title | :result_heading
      | :result => last.stage <= part.stage
  }
}

// Returns what this line is in the report, if it can come next there.
fn Progress.next_part(self, line: Str) -> Part? {
  last = @latest else :note
  for part in Part.all {
    if not may_follow(part, last) or not part.matches(line) { continue }
    can_resume = part is :note or part.opens_paragraph and @separator is not none
    if @is_apart and not can_resume { return none }
    if part is :plan_title and @plans.get(try wording.plan_name(line)) is none | some(0) {
      return none
    }

    return part
  }

  none
}

// Returns the paragraph that this line opens, if it's a verdict or a plan's title with a remark.
fn Progress.opened_with_remark(self, line: Line, names: Names) -> Part? {
  if @separator is none { return none }
  last = @latest else :note
  if wording.after_plan_title_start(line.text) is some(name) and last.stage >= Part.summary.stage {
    rests = names.rests(name)
    return if rests.is_empty() or rests.has("") { none } else { :plan_title }
  }

  is_later_verdict = line.kind is :remarked_verdict and wording.has_later_title(line.text)
  if is_later_verdict and may_follow(:later_verdict, last) { :later_verdict } else { none }
}

// Each paragraph after the first takes one # with it. Returns where this part's is.
fn Progress.separator_of(self, part: Part) -> Int? {
  is_first_line = part is :first_verdict and @latest is none
  if part.opens_paragraph and not is_first_line { @separator } else { none }
}

// A plan's title is only the report's if that plan has a row in the summary.
fn Progress.count_plan(edit self, line: Str, part: Part) {
  if part is not :summary | :plan_title { return }
  name = wording.plan_name(line) else panic("both parts have a name")
  @plans.get_or_insert(name, 0) += if part is :summary { 1 } else { -1 }
}

fn Progress.go_on_to(edit self, part: Part) {
  @latest = part
  @is_apart = false
  @separator = none
}
