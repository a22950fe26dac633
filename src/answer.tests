// These tests go from a hand-drawn tree to the printed text, and compare every number and mark in
// it with the slow model, and every row of its tables with the proved flips.
import random
import ./by_hand
import ./flips { Flip }
import ./fraction { Fraction, whole }
import ./helpers {
  any_tree, model_marks, model_probability, model_value, name_by_id, name_of, risks,
}
import ./page { Page }
import ./printed { between, cells, expect_number, next_line, report_lines, split_output }
import ./sketch { BranchId }
import ./trace

// What's printed for one branch: the last glyph of its line, and the text above it.
type Printed { line: Char = ' ', above: Text = "" }

fn printed_branches(output: Str) -> Map<BranchId, Printed> {
  sheet = Page(output)
  tracing = trace.follow_trees(sheet)
  var found = Map<BranchId, Printed>()
  for row in 1..sheet.height() {
    for column in 0..sheet.width(row) {
      :branch(id, _) = tracing.use_at(row, column) else continue
      edit shown = found.get_or_insert(id, Printed {})
      shown.line = sheet.glyph(row, column)
      shown.above += sheet.text(page.cell(row - 1, column))
    }
  }

  found
}

fn expect_drawing(fork: sketch.Fork, shown: Map<BranchId, Printed>, currency: Str) {
  for at, branch in fork.branches {
    is_best = fork.kind is :choice and model_marks(fork)[at]
    expect (shown[branch.id].line is '=' | '═') == is_best
    (odds, some(worth)) = shown[branch.id].above.trim().cut_text("worth ") else panic("no value")
    expect_number(
      between(worth, "", if is_best { " (best)" } else { "" }),
      model_value(branch),
      currency,
    )
    if fork.kind is :choice {
      expect odds == ""
    } else {
      share = between(odds, "", if branch.probability is none { " (filled in)  " } else { "  " })
      expect figures.parse(share)?.value == model_probability(fork, branch)
    }

    if branch.to is :fork(next) { expect_drawing(next, shown, currency) }
  }
}

fn names(options: [sketch.Branch]) -> Text {
  match options {
    [a, b, c] => "{a.name}, {b.name} and {c.name}"
    else => options.map(option => option.name).join(" and ")
  }
}

// The options that exactly this many others beat.
fn beaten_by(count: Int, decision: sketch.Fork) -> List<sketch.Branch> {
  values = decision.branches.map(option => model_value(option))
  decision.branches.filter(
    option => values.count(value => model_value(option).is_below(value)) == count
  )
}

fn expect_verdict(verdict: Str, decision: sketch.Fork, currency: Str) {
  (best, runners_up) = (beaten_by(0, decision), beaten_by(1, decision))
  value = model_value(best[0])
  if best.size > 1 {
    expect_number(between(verdict, "{names(best)} are tied, at ", "."), value, currency)
  } else if runners_up.is_empty() {
    expect_number(
      between(verdict, "{names(best)} is the only option, worth ", "."),
      value,
      currency,
    )
  } else {
    amounts = between(verdict, "choose {names(best)}, worth ", " more than {names(runners_up)}.")
    (worth, some(lead)) = amounts.cut_text(". That's ") else panic("no lead in {verdict}")
    expect_number(worth, value, currency)
    expect_number(lead, value.sub(model_value(runners_up[0])), currency)
  }
}

fn favored_names(flip: Flip, decision: sketch.Fork) -> Text {
  match flip.favored {
    :option(id) | :leader_of_tie(id) => name_of(id)
    :runners_up => names(beaten_by(1, decision))
    :rest_of_tie(id) => {
      rest = beaten_by(0, decision).filter(option => option.id != id)
      if rest.size == 1 { names(rest) } else { "the rest of the tie" }
    }
  }
}

fn expect_row(row: Str, flip: Flip, decision: sketch.Fork, currency: Str) {
  [estimate, now, point, move, favored] = cells(row) else panic("{row} doesn't have five cells")
  expect estimate == "{flip.estimate.name} of {name_of(flip.branch)}"
  expect figures.parse(now)?.value == flip.now
  expect favored == favored_names(flip, decision)

  is_share = flip.estimate is :probability
  (scale, sign) = if is_share { (whole(100), "") } else { (whole(1), currency) }
  expect_number(between(point, "", if is_share { "%" } else { "" }), flip.point.mul(scale), sign)
  shown = figures.parse(point.trim_prefix("~"))?.value else panic("{point} isn't a number")
  if flip.point == flip.now {
    expect move == "any {flip.direction.name}"
    expect point == now or now.has('/')
    return
  }

  expect shown != flip.now and shown.is_below(flip.now) == flip.point.is_below(flip.now)
  distance = flip.point.sub(flip.now).abs().mul(scale)
  unit = if not is_share { "" } else if distance == whole(1) { " point" } else { " points" }
  way = if flip.now.is_below(flip.point) { "up " } else { "down " }
  expect_number(between(move, way, unit), distance, sign)
}

// Takes the lines about this fork and those after it from the front of `lines`.
fn expect_report(fork: sketch.Fork, title: Str, edit lines: Deque<Text>, currency: Str) {
  if fork.kind is :choice {
    expect_verdict(between(next_line(edit lines), "{title}: ", ""), fork, currency)
    found = flips.find(rollback.work_back(fork))
    expect found.is_empty() == (fork.branches.size == 1)
    if not found.is_empty() {
      expect next_line(edit lines).starts_with("Estimate  ")
      for flip in found { expect_row(next_line(edit lines), flip, fork, currency) }
    }
  }

  for branch in fork.branches {
    if branch.to is :fork(next) {
      expect_report(next, "After {branch.name}", edit lines, currency)
    }
  }
}

test "every value, mark and row that's printed is the one that was worked out" {
  set_time_limit(120s)
  seed = u32(each(0..600))
  var drawn = any_tree(seed, is_deep: seed % 4 == 0)
  name_by_id(edit drawn)
  input = by_hand.drawing(drawn, seed + 1)
  currency = if input.has('$') { "$" } else { "" }
  found = of(input, if seed % 3 == 0 { :ascii } else { :box })
  expect found.problems.is_empty()
  expect_drawing(drawn, printed_branches(found.output), currency)

  var lines = report_lines(found.output)
  if drawn.kind is :chance {
    average = between(next_line(edit lines), "At the start: worth ", " on average.")
    expect_number(average, model_value(helpers.branch(:fork(drawn))), currency)
  }

  expect_report(drawn, "At the start", edit lines, currency)
  if found.output.contains("  probability of ") {
    expect next_line(edit lines).starts_with("When a probability moves")
  }

  expect lines.is_empty()
}

test "however close a choice is, each flip point is shown on its own side of the estimate" {
  close = ["0.99999", "0.999996", "0.9999949", "0.333333", "0.33333349", "0.00001", "0.000010001"]
  (share, sure) = (each(close), each(close))
  input = """
                     {share}
    [ ]+-- B0 --( )+-- B1 -- 1
       |           +-- B2 -- 0
       +-- B3 -- {sure}
    """

  var lines = report_lines(of(input, :ascii).output)
  expect_report(reader.read_trees(input)[0].root, "At the start", edit lines, "")
}

fn expect_same_again(drawing: Str) {
  first = of(drawing, each(Style.all))
  expect first.problems.is_empty()
  expect of(first.output, :ascii) == of(drawing, :ascii)

  with_risk = of(drawing, :ascii, :with_limit(whole(0)))
  expect of(with_risk.output, :ascii, :with_limit(whole(0))) == with_risk
}

test "the output can be run again when a name has a dash or brackets" {
  expect_same_again(
    each(
      "      Win - 30%\n( )+------------ 100\n   +------------ 0",
      "      (Win) 30%\n( )+------------ 100\n   +------------ 0",
      "      (no bid)\n[ ]+------------ 100\n   +------------ 0",
      "1) Launch ( )--- 100",
      "      [☺]\u{fe0f}\n[ ]------------ 100",
    )
  )
}

const name_parts: List<Text> = [
  "Win", "Win", "5", " ", " ", "-", "=", "_", "(", ")", "[", "]", "(a)", "[b]", "+", "<", "/", "?",
  ".", "#", "契",
]

// Each * is somewhere that a name can go.
const any_name_places: List<Text> = [
  "      *\n[ ]+------------------------------ 1\n   +-- 2",
  "      * 30%\n( )+------------------------------ 1\n   +-- 2",
  "      30% *\n( )+------------------------------ 1\n   +-- 2",
  "      * ( 30% )\n( )+------------------------------ 1\n   +-- 2",
  "      30% $ *k\n( )+------------------------------ 1\n   +-- 2",
  "[ ]-- * -- 1\n   5",
  "[ ]-- *  -- 1\n   5",
  "[ ]--(*)-- 1",
  "[ ]--[*]-- 1",
  "* ( )-- 1",
  "* [ ]-- 1",
]

test "whatever name is accepted, the output gives the same answer again" {
  set_time_limit(120s)
  var dice = random.new(u32(each(0..600))), written = ""
  for _ in 0..=dice.below(4) { written += name_parts[dice.below(name_parts.size)] }
  drawing = each(any_name_places).replace("*", written)
  if of(drawing, :ascii).problems.is_empty() { expect_same_again(drawing) }
}

test "a lead that's too small to show still decides the choice" {
  lines = of("[ ]+-- A -- 1000.0000001\n   +-- B -- 1000.0000002", :ascii).output.lines()
  expect lines.filter(line => line.contains("worth ~1,000")).map(line => line.contains("(best)"))
    == [false, true, false]
  expect lines.has("# At the start: choose B, worth ~1,000. That's 0.0000001 more than A.")
}

test "a total that only rounds to 100% is rejected" {
  found = of("      33.3333333333333333333333%\n( )+------ 1\n   |  2/3\n   +------ 2", :ascii)
  expect found.output == "" and found.problems.size == 1
}

const rejected_tree = "( )+-- 1\n   +-- 2"

// Half of these are lines of the tree's own report, which are the easiest to lose.
fn any_comments(edit dice: random.Rng, drawing: Str) -> List<Text> {
  plain: List<Text> = ["#", "## Again", "# cost $20k, or 30%", "# [ ]-- 9", "#\tworth 5 (best)"]
  reported = of(drawing, :box, :shown).output.lines().filter(line => line.starts_with("#"))
  var chosen = List<Text>()
  for _ in 0..dice.below(5) {
    if reported.is_empty() or dice.below(2) == 0 {
      chosen.push(plain[dice.below(plain.size)])
    } else {
      chosen.push(reported[dice.below(reported.size)])
    }
  }

  chosen
}

fn scattered(edit dice: random.Rng, lines: [Text]) -> Text {
  var text = ""
  for line in lines {
    text += "{" ".repeat(dice.below(3))}{line}{"\t".repeat(dice.below(2))}\n"
    text += "\n".repeat(dice.below(3))
  }

  text
}

test "each comment is printed once above its own tree, changes nothing else, and reads back" {
  set_time_limit(120s)
  seed = u32(each(0..400))
  style: Style = if seed % 2 == 0 { :ascii } else { :box }
  risk = risks[seed % 3]
  var dice = random.new(seed), input = "", expected = List<Text>(), rejections = 0
  for later_trees in reverse 0..1 + dice.below(3) {
    is_rejected = dice.below(5) == 0
    tree_seed = u32(dice.below(1000))
    drawing = if is_rejected {
      rejected_tree
    } else {
      by_hand.drawing(any_tree(tree_seed, is_deep: false), seed)
    }

    above = any_comments(edit dice, drawing)
    below = if later_trees == 0 { any_comments(edit dice, drawing) } else { [] }
    input += "{scattered(edit dice, above)}{drawing}\n\n{scattered(edit dice, below)}"
    if is_rejected {
      rejections += 1
      continue
    }

    mine = above + below
    opening = if mine.is_empty() { "" } else { "{mine.join("\n")}\n\n" }
    expected.push(opening + of(drawing, style, risk).output)
  }

  found = of(input, style, risk)
  expect found.output == expected.join("\n") and found.problems.size == rejections
  for next_risk in risks {
    expect of(found.output, style, next_risk).output == of(input, style, next_risk).output
  }
}

const report_words: List<Text> = [
  "Plan",
  "Plan: A",
  "Note",
  "After A",
  "A, after B",
  "A: choose B.",
  "Within 0",
  "Best plan",
  "worth 5 on average.",
  "A: worth 5 on average.",
  "A. That's 1 more than B",
  "A are tied, at 1.",
  "cost of A",
  "Estimate",
  "Result",
  "up A",
  "# A",
  "A\u{d4e}  B",
  "A \u{903} B",
  "A $5, 10% off",
]

test "an old report is left out even if its names are like a report's own words" {
  set_time_limit(120s)
  (outer, inner) = (each(report_words), each(report_words))
  gap = " ".repeat(page.text_width(outer) + 2)
  drawing = "[{outer}]+-- {inner} --[{inner}]-- {outer} -- 1\n{gap}+-- Other -- 0\n"
  expect_same_again("{drawing}\n# Mine\n{drawing}")
}

test "an old report is left out if a branch's name has joined up with the space beside it" {
  (first, second) = (each("\u{903}A", "A\u{d4e}"), each("\u{903}B", "B\u{d4e}"))
  expect_same_again("[ ]+-- {first}  -- 1\n   +-- {second}  -- 1\n   +-- C -- {each(0, 2)}")
}

const remarks: List<Text> = [
  " Agreed in May.",
  " ok",
  "   <- quote runs out in June",
  "\t(too much for us)",
  ", which hurts",
  " and we go bust.",
  " Sam says: choose Win.",
  " Agreed, after the audit.",
  " Last year: worth 5 on average.",
  "  1  2  3  4",
]

// Goes by how report.stet and risk.stet end their lines, and not by what wording.stet recognizes.
fn ends_with_name(line: Str) -> Bool {
  row = cells(line)
  line.contains(": choose ")
    or line.starts_with("# Plan: ")
    or row.size > 4
      and row[row.size - 1] is not "In favor of" | "Chance of a loss" | "Ends at"
      and not line.ends_with("%")
}

// Adds a remark to some of the lines that end with a name, and returns those lines too.
fn with_remarks(edit dice: random.Rng, written: Str) -> (Text, Text) {
  var all = "", remarked = ""
  one_in = 1 + dice.below(6)
  for line in written.lines() {
    all += line
    if ends_with_name(line) and dice.below(one_in) == 0 {
      remark = remarks[dice.below(remarks.size)]
      all += remark
      remarked += "{line}{remark}\n"
    }

    all += "\n"
  }

  (all, remarked)
}

// Changes the figures, and adds options and reorders them, so that most labels change too.
fn revise(edit fork: sketch.Fork, edit dice: random.Rng) {
  if fork.kind is :choice and dice.below(2) == 0 {
    fork.branches.insert(0, helpers.branch(helpers.pays(9), name: fork.branches[0].name))
  }

  for edit branch in fork.branches {
    branch.cost = whole(dice.below(9))
    if edit branch.to is :fork(next) { revise(edit next, edit dice) }
  }
}

fn with_comments(mine: Str, output: Str) -> Text {
  if mine.is_empty() { output } else { "{mine}\n{output}" }
}

test "just the lines that I've added to are copied from a report, whatever else I've changed" {
  set_time_limit(120s)
  seed = u32(each(0..500))
  var dice = random.new(seed), drawn = any_tree(seed, is_deep: seed % 4 == 0)
  (_, written) = split_output(of(by_hand.drawing(drawn, seed), :box, risks[seed % 3]).output)
  (annotated, mine) = with_remarks(edit dice, written)
  if dice.below(2) == 0 { revise(edit drawn, edit dice) }

  risk = risks[dice.below(3)]
  fresh = of(by_hand.drawing(drawn, seed), :box, risk).output
  expected = with_comments(mine, fresh)
  expect of("{split_output(fresh).0}\n\n{annotated}", :box, risk).output == expected
  expect of(expected, :box, risk).output == expected
}

// Some start like others, or like the title of a later square.
const root_names: List<Text> = ["", "Deal", "Deal 2", "Deal: Win", "Plan", "After trial", "Note"]

test "a verdict that's moved to just above its tree stays there, and the rest of its report goes" {
  set_time_limit(120s)
  seed = u32(each(0..600))
  risk = risks[seed % 3]
  var dice = random.new(seed), unused = copy root_names, input = "", expected = List<Text>()
  for _ in 0..2 + dice.below(3) {
    var drawn = any_tree(u32(dice.below(1000)), is_deep: false)
    drawn.name = unused.remove(dice.below(unused.size))
    fresh = of(by_hand.drawing(drawn, seed), :box, risk).output
    (drawing, written) = split_output(fresh)
    verdict = written.lines().first_where(line => line != "#" and not line.contains("only part of"))
      else panic("there's no verdict")
    is_moved = dice.below(4) > 0
    saved = if is_moved {
      verdict + ["", "", " Agreed.", " (May)"][dice.below(4)] + "\n"
    } else {
      ""
    }

    mine = ["", "# Before\n"][dice.below(2)] + saved + ["", "# After\n"][dice.below(2)]

    // A # that's directly above a comment of mine could be mine too.
    gap = "\n".repeat(if input.ends_with("#\n") { 1 } else { dice.below(3) })
    input += "{gap}{mine}{"\n".repeat(dice.below(2))}{drawing}\n\n"
    input += if is_moved { written.replace_first("{verdict}\n", "") } else { written }
    expected.push(with_comments(mine, fresh))
  }

  output = expected.join("\n")
  expect of(input, :box, risk).output == output
  expect of(output, :box, risk).output == output
}

test "a tree's own verdicts are left out, even if they could have the next tree's name" {
  first = each(
    "[Deal]+-- Win --[ ]-- Go -- 2\n      +-- Lose --[Price]-- Go -- 1",
    "[Deal]-- Win: big -- 2",
    "[Deal]+-- Win: big -- 2\n      +-- Lose -- 1",
    "[Deal: Win]-- Go -- 2",
    "[ ]-- Go -- 2",
  )
  name = each("", "Deal", "Deal: Win", "Deal: choose Win", "After Win", "Price, after Lose")
  expect_same_again("{first}\n\n[{name}]-- Go -- 3")
}

test "a line of a report that's given a second # is kept, wherever it is and whatever is deleted" {
  set_time_limit(120s)
  seed = u32(each(0..300))
  var dice = random.new(seed)
  fresh = of(by_hand.drawing(any_tree(seed, is_deep: false), seed), :box, :shown).output
  (drawing, written) = split_output(fresh)
  var edited = "", saved = List<Text>()
  for line in written.lines() {
    match dice.below(6) {
      0 | 1 => {
        saved.push("#{line}")
        edited += "#{line}\n"
      }
      2 => edited += "\n".repeat(dice.below(2))
      else => edited += "{line}\n"
    }
  }

  output = of("{drawing}\n\n{edited}{each("", fresh)}", :box).output
  expect output.lines().filter(line => line.starts_with("##")) == saved.map(line => line[..])
  expect of(output, :box).output == output
}
