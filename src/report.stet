// Says in words what each decision comes to, and where it would flip. Every line is a comment, so
// that the whole output can be read again, and wording.stet has to know its form.
import unicode
import ./figures
import ./flips { Flip }
import ./fraction { Fraction, whole }
import ./notes
import ./planner { Prospect }
import ./plans { Plan }
import ./results
import ./rollback { Branch, Fork }
import ./sketch { BranchId }

part risk

// What to say about risk, at the end of the report.
pub type Risk = left_out | shown | with_limit(max_loss: Fraction)

fn count_names(fork: Fork, edit counts: Map<Text, Int>) {
  for branch in fork.branches {
    counts.increment(branch.name)
    if branch.to is :fork(next) { count_names(next, edit counts) }
  }
}

type Labeling {
  counts: Map<Text, Int>,
  made_up: Set<Text> = Set(),
  labels: Map<BranchId, Text> = Map(),
}

// A name may happen to look like a label, as "branch 2" does, so stars are added until it's new.
fn Labeling.make_up(edit self, take label: Text) -> Text {
  while @counts.get(label) == 1 or @made_up.has(label) { label += "*" }
  @made_up.add(label)
  label
}

// A branch goes by its name if that's unique in the tree, and otherwise by the way to it.
fn Labeling.add_branches(edit self, fork: Fork, prefix: Str) {
  var siblings = Map<Text, Int>()
  for branch in fork.branches { siblings.increment(branch.name) }
  for at, branch in fork.branches {
    label = if branch.name.is_empty() {
      @make_up("{prefix}branch {at + 1}")
    } else if @counts[branch.name] == 1 {
      branch.name
    } else if siblings[branch.name] == 1 {
      @make_up(prefix + branch.name)
    } else {
      @make_up("{prefix}{branch.name} (branch {at + 1})")
    }

    if branch.to is :fork(next) { @add_branches(next, "{label} > ") }
    @labels[branch.id] = label
  }
}

fn label_branches(root: Fork) -> Map<BranchId, Text> {
  var labeling = Labeling { counts: Map() }
  count_names(root, edit labeling.counts)
  labeling.add_branches(root, "")
  labeling.labels
}

type Report {
  labels: Map<BranchId, Text>,
  currency: Text,
  lines: List<Text> = [],
  moves_probability: Bool = false,
}

const most_names = 3

// The drawing shows every value, so a long list is cut short.
fn Report.names(self, branches: [BranchId]) -> Text {
  var names = branches.first_items(most_names).map(id => @labels[id])
  if branches.size > most_names {
    names.push((branches.size - most_names).with_noun("other", "others"))
  }

  last = names.pop() else panic("there's at least one branch to name")
  if names.is_empty() { last } else { "{names.join(", ")} and {last}" }
}

fn Report.amount(self, value: Fraction) -> Text { figures.rounded_amount(value, @currency) }

fn Report.row(self, flip: Flip, favored: Str) -> List<Text> {
  distance = flip.point.sub(flip.now).abs()
  (now, point, size) = if flip.estimate is :probability {
    points = figures.rounded_percent(distance)
    (
      figures.exact_probability(flip.now),
      figures.rounded_end(flip.point.mul(whole(100)), flip.now.mul(whole(100)), "") + "%",
      if points == "1" { "1 point" } else { "{points} points" },
    )
  } else {
    (
      figures.exact_amount(flip.now, @currency),
      figures.rounded_end(flip.point, flip.now, @currency),
      @amount(distance),
    )
  }

  way = if flip.direction is :rise { "up" } else { "down" }
  move = if distance.is_zero() { "any {flip.direction.name}" } else { "{way} {size}" }
  ["{flip.estimate.name} of {@labels[flip.branch]}", now, point, move, favored]
}

fn Report.add_table(edit self, rows: [List<Text>], alignments: [unicode.Align]) {
  @lines.push("")
  for line in unicode.format_table(rows, alignments).lines() { @lines.push("  {line}") }
}

// The table always has a row, since each option leads to some payoff that could rise.
fn Report.add_flips(edit self, decision: Fork, best: [BranchId], runners_up: [BranchId]) {
  found = flips.find(decision)
  var rows: List<List<Text>> = [["Estimate", "Now", "Flips at", "Move", "In favor of"]]
  for flip in found {
    favored = match flip.favored {
      :option(id) | :leader_of_tie(id) => @labels[id]
      :runners_up => @names(runners_up)
      :rest_of_tie(id) if best is [a, b] => @labels[if a == id { b } else { a }]
      :rest_of_tie(_) => "the rest of the tie"
    }

    rows.push(@row(flip, favored))
  }

  @add_table(rows, [:left, :right, :right, :left, :left])
  if found.any(flip => flip.estimate is :probability) { @moves_probability = true }
}

fn Report.add_decision(edit self, decision: Fork, title: Str) {
  best = decision.branches.filter(option => decision.is_best(option)).map(option => option.id)
  value = @amount(decision.value)
  runner_up = flips.runner_up_value(decision)
  runners_up =
    decision.branches.filter(option => option.value == runner_up).map(option => option.id)
  verdict = if best.size > 1 {
    "{@names(best)} are tied, at {value}."
  } else if runner_up is some(second) {
    "choose {@names(best)}, worth {value}. That's {@amount(decision.value.sub(second))} more than {@names(runners_up)}."
  } else {
    "{@names(best)} is the only option, worth {value}."
  }

  @lines.push("")
  @lines.push("{title}: {verdict}")
  if decision.branches.size > 1 { @add_flips(decision, best, runners_up) }
}

pub fn root_title(name: Str) -> Text {
  if name.is_empty() { "At the start" } else { name }
}

fn Report.title_after(self, branch: Branch, next: Fork) -> Text {
  after = @labels[branch.id]
  if next.name.is_empty() { "After {after}" } else { "{next.name}, after {after}" }
}

fn Report.add_later_decisions(edit self, fork: Fork) {
  for branch in fork.branches {
    :fork(next) = branch.to else continue
    if next.kind is :choice { @add_decision(next, @title_after(branch, next)) }
    @add_later_decisions(next)
  }
}

pub fn of(root: Fork, currency: Str, risk: Risk = :left_out) -> Text {
  var report = Report { labels: label_branches(root), currency }
  noted = notes.find(root)
  if not noted.is_empty() { report.lines.append([""] + noted) }

  title = root_title(root.name)
  match root.kind {
    :choice => report.add_decision(root, title)
    :chance => report.lines.append(["", "{title}: worth {report.amount(root.value)} on average."])
  }

  report.add_later_decisions(root)
  if report.moves_probability {
    report.lines.append([
      "",
      "When a probability moves, the others of its event keep their proportions.",
    ])
  }

  if risk is not :left_out { report.add_risk(root, risk) }
  report.lines[1..].map(line => "# {line}".trim_end() + "\n").join("")
}
