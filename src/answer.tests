// These tests go from a hand-drawn tree to the printed text, and compare every number and mark in
// it with the slow model, and every row of its tables with the proved flips.
import ./by_hand
import ./flips { Flip }
import ./fraction { whole }
import ./helpers { any_tree, model_marks, model_probability, model_value, name_by_id, name_of }
import ./page { Page }
import ./printed { between, cells, expect_number, next_line, report_lines }
import ./sketch { BranchId }
import ./trace

// What's printed for one branch: the last glyph of its line, and the text above it.
type Printed { line: Char = ' ', above: Text = "" }

fn printed_branches(output: Str) -> Map<BranchId, Printed> {
  sheet = Page(output)
  tracing = trace.follow_trees(sheet)
  var found = Map<BranchId, Printed>()
  for row in 1..sheet.height() {
    for column in 0..sheet.width(row) {
      :branch(id, _) = tracing.use_at(row, column) else continue
      edit shown = found.get_or_insert(id, Printed {})
      shown.line = sheet.glyph(row, column)
      shown.above += sheet.text(page.cell(row - 1, column))
    }
  }

  found
}

fn expect_drawing(fork: sketch.Fork, shown: Map<BranchId, Printed>, currency: Str) {
  for at, branch in fork.branches {
    is_best = fork.kind is :choice and model_marks(fork)[at]
    expect (shown[branch.id].line is '=' | '═') == is_best
    (odds, some(worth)) = shown[branch.id].above.trim().cut_text("worth ") else panic("no value")
    expect_number(
      between(worth, "", if is_best { " (best)" } else { "" }),
      model_value(branch),
      currency,
    )
    if fork.kind is :choice {
      expect odds == ""
    } else {
      share = between(odds, "", if branch.probability is none { " (filled in)  " } else { "  " })
      expect figures.parse(share)?.value == model_probability(fork, branch)
    }

    if branch.to is :fork(next) { expect_drawing(next, shown, currency) }
  }
}

fn names(options: [sketch.Branch]) -> Text {
  match options {
    [a, b, c] => "{a.name}, {b.name} and {c.name}"
    else => options.map(option => option.name).join(" and ")
  }
}

// The options that exactly this many others beat.
fn beaten_by(count: Int, decision: sketch.Fork) -> List<sketch.Branch> {
  values = decision.branches.map(option => model_value(option))
  decision.branches.filter(
    option => values.count(value => model_value(option).is_below(value)) == count
  )
}

fn expect_verdict(verdict: Str, decision: sketch.Fork, currency: Str) {
  (best, runners_up) = (beaten_by(0, decision), beaten_by(1, decision))
  value = model_value(best[0])
  if best.size > 1 {
    expect_number(between(verdict, "{names(best)} are tied, at ", "."), value, currency)
  } else if runners_up.is_empty() {
    expect_number(
      between(verdict, "{names(best)} is the only option, worth ", "."),
      value,
      currency,
    )
  } else {
    amounts = between(verdict, "choose {names(best)}, worth ", " more than {names(runners_up)}.")
    (worth, some(lead)) = amounts.cut_text(". That's ") else panic("no lead in {verdict}")
    expect_number(worth, value, currency)
    expect_number(lead, value.sub(model_value(runners_up[0])), currency)
  }
}

fn favored_names(flip: Flip, decision: sketch.Fork) -> Text {
  match flip.favored {
    :option(id) | :leader_of_tie(id) => name_of(id)
    :runners_up => names(beaten_by(1, decision))
    :rest_of_tie(id) => {
      rest = beaten_by(0, decision).filter(option => option.id != id)
      if rest.size == 1 { names(rest) } else { "the rest of the tie" }
    }
  }
}

fn expect_row(row: Str, flip: Flip, decision: sketch.Fork, currency: Str) {
  [estimate, now, point, move, favored] = cells(row) else panic("{row} doesn't have five cells")
  expect estimate == "{flip.estimate.name} of {name_of(flip.branch)}"
  expect figures.parse(now)?.value == flip.now
  expect favored == favored_names(flip, decision)

  is_share = flip.estimate is :probability
  (scale, sign) = if is_share { (whole(100), "") } else { (whole(1), currency) }
  expect_number(between(point, "", if is_share { "%" } else { "" }), flip.point.mul(scale), sign)
  shown = figures.parse(point.trim_prefix("~"))?.value else panic("{point} isn't a number")
  if flip.point == flip.now {
    expect move == "any {flip.direction.name}"
    expect point == now or now.has('/')
    return
  }

  expect shown != flip.now and shown.is_below(flip.now) == flip.point.is_below(flip.now)
  distance = flip.point.sub(flip.now).abs().mul(scale)
  unit = if not is_share { "" } else if distance == whole(1) { " point" } else { " points" }
  way = if flip.now.is_below(flip.point) { "up " } else { "down " }
  expect_number(between(move, way, unit), distance, sign)
}

// Takes the lines about this fork and those after it from the front of `lines`.
fn expect_report(fork: sketch.Fork, title: Str, edit lines: Deque<Text>, currency: Str) {
  if fork.kind is :choice {
    expect_verdict(between(next_line(edit lines), "{title}: ", ""), fork, currency)
    found = flips.find(rollback.work_back(fork))
    expect found.is_empty() == (fork.branches.size == 1)
    if not found.is_empty() {
      expect next_line(edit lines).starts_with("Estimate  ")
      for flip in found { expect_row(next_line(edit lines), flip, fork, currency) }
    }
  }

  for branch in fork.branches {
    if branch.to is :fork(next) {
      expect_report(next, "After {branch.name}", edit lines, currency)
    }
  }
}

test "every value, mark and row that's printed is the one that was worked out" {
  set_time_limit(120s)
  seed = u32(each(0..600))
  var drawn = any_tree(seed, is_deep: seed % 4 == 0)
  name_by_id(edit drawn)
  input = by_hand.drawing(drawn, seed + 1)
  currency = if input.has('$') { "$" } else { "" }
  found = of(input, if seed % 3 == 0 { :ascii } else { :box })
  expect found.problems.is_empty()
  expect_drawing(drawn, printed_branches(found.output), currency)

  var lines = report_lines(found.output)
  if drawn.kind is :chance {
    average = between(next_line(edit lines), "At the start: worth ", " on average.")
    expect_number(average, model_value(helpers.branch(:fork(drawn))), currency)
  }

  expect_report(drawn, "At the start", edit lines, currency)
  if found.output.contains("  probability of ") {
    expect next_line(edit lines).starts_with("When a probability moves")
  }

  expect lines.is_empty()
}

test "however close a choice is, each flip point is shown on its own side of the estimate" {
  close = ["0.99999", "0.999996", "0.9999949", "0.333333", "0.33333349", "0.00001", "0.000010001"]
  (share, sure) = (each(close), each(close))
  input = """
                     {share}
    [ ]+-- B0 --( )+-- B1 -- 1
       |           +-- B2 -- 0
       +-- B3 -- {sure}
    """

  var lines = report_lines(of(input, :ascii).output)
  expect_report(reader.read_trees(input)[0].root, "At the start", edit lines, "")
}

test "a lead that's too small to show still decides the choice" {
  lines = of("[ ]+-- A -- 1000.0000001\n   +-- B -- 1000.0000002", :ascii).output.lines()
  expect lines.filter(line => line.contains("worth ~1,000")).map(line => line.contains("(best)"))
    == [false, true, false]
  expect lines.has("# At the start: choose B, worth ~1,000. That's 0.0000001 more than A.")
}

test "a total that only rounds to 100% is rejected" {
  found = of("      33.3333333333333333333333%\n( )+------ 1\n   |  2/3\n   +------ 2", :ascii)
  expect found.output == "" and found.problems.size == 1
}
