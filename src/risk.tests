// These tests compare the printed risk section with the slow model of plans.
import ./answer
import ./by_hand
import ./every_plan { Listed }
import ./helpers { any_tree, name_by_id, name_of }
import ./printed { between, cells, expect_number, next_line, report_lines }

// The plans that one row of the risk table is the best of, and how many of its picks have no line.
type Heading { name: Text, rivals: List<Listed>, unlisted_picks: Size = 0 }

// Finds the title of each square, by its first option.
fn add_titles(fork: sketch.Fork, title: Str, edit titles: Map<BranchId, Text>) {
  titles[fork.branches[0].id] = title
  for branch in fork.branches {
    if branch.to is :fork(next) { add_titles(next, "After {branch.name}", edit titles) }
  }
}

fn expect_in_full(text: Str, value: Fraction, currency: Str) {
  expect not text.starts_with("~")
  expect_number(text, value, currency)
}

fn expect_percent(text: Str, chance: Fraction) {
  expect_number(between(text, "", "%"), chance.mul(whole(100)), "")
}

fn expect_summary(row: Str, heading: Heading, currency: Str) {
  plan = every_plan.best(heading.rivals)
  amounts = every_plan.amounts(plan.ways)
  [plan_name, worth, worst, best, loss] = cells(row) else panic("{row} doesn't have five cells")
  expect plan_name == heading.name
  expect_number(worth, plan.worth(), currency)
  expect_in_full(worst, amounts[0], currency)
  expect_in_full(best, amounts[amounts.size - 1], currency)
  expect_percent(loss, plan.chance_that(amount => amount.is_below(whole(0))))
}

fn tip_names(tips: [BranchId]) -> Text {
  match tips.map(id => name_of(id)) {
    [a] => a
    [a, b] => "{a} and {b}"
    [a, b, c] => "{a}, {b} and {c}"
    [a, b, c, _] => "{a}, {b}, {c} and 1 other"
    [a, b, c, ..] => "{a}, {b}, {c} and {tips.size - 3} others"
    [] => panic("a result has a tip")
  }
}

fn expect_block(heading: Heading, root: sketch.Fork, edit lines: Deque<Text>, currency: Str) {
  var titles = Map<BranchId, Text>()
  add_titles(root, "At the start", edit titles)
  plan = every_plan.best(heading.rivals)
  expect next_line(edit lines) == "Plan: {heading.name}"
  for pick in plan.picks[heading.unlisted_picks..] {
    mark = if plan.has_tie(pick, heading.rivals) { " (tied)" } else { "" }
    expect next_line(edit lines) == "{titles[pick.square]}: choose {name_of(pick.option)}{mark}."
  }

  expect cells(next_line(edit lines)) == ["Result", "Chance", "This or worse", "Ends at"]
  for amount in every_plan.amounts(plan.ways) {
    row = next_line(edit lines)
    [shown, chance, or_worse, tips] = cells(row) else panic("{row} doesn't have four cells")
    expect_in_full(shown, amount, currency)
    expect_percent(chance, plan.chance_that(other => other == amount))
    expect_percent(or_worse, plan.chance_that(other => not amount.is_below(other)))
    expect tips == tip_names(plan.tips_with(amount))
  }
}

fn expect_risk(section: Str, root: sketch.Fork, max_loss: Int?, currency: Str) {
  var headings: List<Heading> = match root.kind {
    :choice => root.branches.map(option => Heading {
      name: option.name,
      rivals: every_plan.starting_with(root, option),
      unlisted_picks: 1,
    })
    :chance => [Heading { name: "Best plan", rivals: every_plan.all(root) }]
  }

  var lines = report_lines(section)
  if max_loss is some(limit) {
    rivals = every_plan.within(root, whole(limit))
    if rivals.is_empty() {
      expect lines.pop_back() == "No plan keeps the loss within {currency}{limit}."
    } else {
      headings.push(Heading { name: "Within {currency}{limit}", rivals })
    }
  }

  expect next_line(edit lines) == "Risk, after all costs:"
  expect cells(next_line(edit lines)) == ["Plan", "Worth", "Worst", "Best", "Chance of a loss"]
  for heading in headings { expect_summary(next_line(edit lines), heading, currency) }
  for heading in headings { expect_block(heading, root, edit lines, currency) }
  expect lines.is_empty()
}

test "the risk section is the model's, changes nothing before it, and reads back" {
  set_time_limit(120s)
  seed = u32(each(0..1000))
  var drawn = any_tree(seed, is_deep: seed % 4 == 0)
  name_by_id(edit drawn)
  input = by_hand.drawing(drawn, seed + 1)
  max_loss = if seed % 7 == 6 { none } else { some(Int(seed % 7)) }
  risk: Risk = if max_loss is some(limit) { :with_limit(whole(limit)) } else { :shown }
  found = answer.of(input, :box, risk)
  section = between(found.output, answer.of(input, :box).output, "")
  expect section.lines().all(line => line == "#" or line.starts_with("# "))
  expect_risk(section, drawn, max_loss, if input.has('$') { "$" } else { "" })
  expect answer.of(found.output, :box, risk) == found
}

test "results are shown in full, and a loss too small or too rare to round to counts" {
  input = """
          0.00001%
    ( )+-------------- 1,000.0000001
       |  1,000.0000002
       +-------------- 1,234.56789
    """

  lines = answer.of(input, :ascii, :with_limit(whole(0))).output.lines()
  expect lines.any(
    line => cells(line) == ["#", "Best plan", "~1,234.57", "-0.0000001", "1,234.56789", "0.00001%"]
  )
  expect lines.last() == "# No plan keeps the loss within 0."
}
