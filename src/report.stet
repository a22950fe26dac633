// Says what each decision comes to, and where it would flip. The words are wording.stet's.
import unicode
import ./figures
import ./flips { Flip }
import ./fraction { Fraction, whole }
import ./notes
import ./planner { Prospect }
import ./plans { Plan }
import ./results
import ./rollback { Branch, Fork }
import ./sketch { BranchId }
import ./wording { separator }

part risk

// What to say about risk, at the end of the report.
pub type Risk = left_out | shown | with_limit(max_loss: Fraction)

fn count_names(fork: Fork, edit counts: Map<Text, Int>) {
  for branch in fork.branches {
    counts.increment(branch.name)
    if branch.to is :fork(next) { count_names(next, edit counts) }
  }
}

type Labeling {
  counts: Map<Text, Int>,
  made_up: Set<Text> = Set(),
  labels: Map<BranchId, Text> = Map(),
}

// A name may happen to look like a label, as "branch 2" does, so stars are added until it's new.
fn Labeling.make_up(edit self, take label: Text) -> Text {
  while @counts.get(label) == 1 or @made_up.has(label) { label += wording.repeat_mark }
  @made_up.add(label)
  label
}

// A branch goes by its name if that's unique in the tree, and otherwise by the way to it.
fn Labeling.add_branches(edit self, fork: Fork, prefix: Str) {
  var siblings = Map<Text, Int>()
  for branch in fork.branches { siblings.increment(branch.name) }
  for at, branch in fork.branches {
    label = if branch.name.is_empty() {
      @make_up(prefix + wording.unnamed_branch(at + 1))
    } else if @counts[branch.name] == 1 {
      branch.name
    } else if siblings[branch.name] == 1 {
      @make_up(prefix + branch.name)
    } else {
      @make_up(prefix + wording.with_position(branch.name, at + 1))
    }

    if branch.to is :fork(next) { @add_branches(next, "{label}{wording.step_link}") }
    @labels[branch.id] = label
  }
}

fn label_branches(root: Fork) -> Map<BranchId, Text> {
  var labeling = Labeling { counts: Map() }
  count_names(root, edit labeling.counts)
  labeling.add_branches(root, "")
  labeling.labels
}

type Report {
  labels: Map<BranchId, Text>,
  currency: Text,
  lines: List<Text> = [],
  moves_probability: Bool = false,
}

const most_names = 3

// The drawing shows every value, so a long list is cut short.
fn Report.names(self, branches: [BranchId]) -> Text {
  var names = branches.first_items(most_names).map(id => @labels[id])
  if branches.size > most_names { names.push(wording.others(branches.size - most_names)) }
  wording.list(names)
}

fn Report.amount(self, value: Fraction) -> Text { figures.rounded_amount(value, @currency) }

fn Report.row(self, flip: Flip, favored: Str) -> List<Text> {
  distance = flip.point.sub(flip.now).abs()
  (now, point, size) = if flip.estimate is :probability {
    (
      figures.exact_probability(flip.now),
      figures.rounded_end(flip.point.mul(whole(100)), flip.now.mul(whole(100)), "") + "%",
      wording.points(figures.rounded_percent(distance)),
    )
  } else {
    (
      figures.exact_amount(flip.now, @currency),
      figures.rounded_end(flip.point, flip.now, @currency),
      @amount(distance),
    )
  }

  move = if distance.is_zero() {
    wording.any_move(flip.direction)
  } else {
    wording.move_by(size, flip.direction)
  }

  [wording.estimate_of(flip.estimate, @labels[flip.branch]), now, point, move, favored]
}

fn Report.add_paragraph(edit self, take first_line: Text) {
  @lines.push(separator)
  @lines.push(first_line)
}

fn heading_row(cells: [Str]) -> List<Text> { cells.map(cell => Text(cell)) }

fn Report.add_table(edit self, rows: [List<Text>], alignments: [unicode.Align]) {
  @lines.push(separator)
  for line in unicode.format_table(rows, alignments).lines() {
    @lines.push(wording.table_row(line))
  }
}

// The table always has a row, since each option leads to some payoff that could rise.
fn Report.add_flips(edit self, decision: Fork, best: [BranchId], runners_up: [BranchId]) {
  found = flips.find(decision)
  var rows: List<List<Text>> = [heading_row(wording.flip_heading)]
  for flip in found {
    favored = match flip.favored {
      :option(id) | :leader_of_tie(id) => @labels[id]
      :runners_up => @names(runners_up)
      :rest_of_tie(id) if best is [a, b] => @labels[if a == id { b } else { a }]
      :rest_of_tie(_) => wording.rest_of_tie
    }

    rows.push(@row(flip, favored))
  }

  @add_table(rows, [:left, :right, :right, :left, :left])
  if found.any(flip => flip.estimate is :probability) { @moves_probability = true }
}

fn Report.add_decision(edit self, decision: Fork, title: Str) {
  best = decision.branches.filter(option => decision.is_best(option)).map(option => option.id)
  value = @amount(decision.value)
  runner_up = flips.runner_up_value(decision)
  runners_up =
    decision.branches.filter(option => option.value == runner_up).map(option => option.id)
  verdict = if best.size > 1 {
    wording.tie(title, @names(best), value)
  } else if runner_up is some(second) {
    lead = @amount(decision.value.sub(second))
    wording.choice(title, @names(best), value, lead, @names(runners_up))
  } else {
    wording.only_option(title, @names(best), value)
  }

  @add_paragraph(verdict)
  if decision.branches.size > 1 { @add_flips(decision, best, runners_up) }
}

fn Report.title_after(self, branch: Branch, next: Fork) -> Text {
  wording.later_title(next.name, @labels[branch.id])
}

fn Report.add_later_decisions(edit self, fork: Fork) {
  for branch in fork.branches {
    :fork(next) = branch.to else continue
    if next.kind is :choice { @add_decision(next, @title_after(branch, next)) }
    @add_later_decisions(next)
  }
}

pub fn of(root: Fork, currency: Str, risk: Risk = :left_out) -> Text {
  var report = Report { labels: label_branches(root), currency }
  noted = notes.find(root)
  if not noted.is_empty() { report.lines.append([separator] + noted) }

  title = wording.root_title(root.name)
  match root.kind {
    :choice => report.add_decision(root, title)
    :chance => report.add_paragraph(wording.average(title, report.amount(root.value)))
  }

  report.add_later_decisions(root)
  if report.moves_probability { report.add_paragraph(wording.proportions) }
  if risk is not :left_out { report.add_risk(root, risk) }
  report.lines[1..].map(line => line.trim_end() + "\n").join("")
}
