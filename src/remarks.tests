// These tests add remarks to the lines of a report, which are then kept as comments.
import random
import ./answer
import ./by_hand
import ./fraction { whole }
import ./helpers { any_tree, risks }
import ./old_report { first_verdict, kept, redrawn, venue }
import ./printed { cells, split_output, with_comments }

test "a copy of the verdict with a remark is kept wherever it's put, and the report isn't" {
  (drawing, written) = redrawn(venue)
  lines = written.lines().map(line => "{line}\n")
  mine = "{first_verdict(written)} {each("Agreed.", "(agreed)")}\n"
  at = each(0..=lines.size)
  expect kept(drawing, lines[..at].join("") + mine + lines[at..].join("")) == mine
}

test "a verdict with a remark doesn't give its place to a comment, or to a saved report" {
  (drawing, written) = redrawn(venue)
  verdict = first_verdict(written)
  mine = "{verdict} {each("Agreed.", "(agreed)")}\n# Lunch: A is the only option, worth 5.\n"
  expect kept(drawing, "{written.replace("{verdict}\n", mine)}\n{written}") == mine + written
}

test "a remark is kept after a list of names, even if all but the last have been renamed" {
  options = ["Go", "A", "B", "C"].map(name => "+-- {name} -- {if name == "Go" { 9 } else { 1 }}")
  (drawing, written) = redrawn("[ ]{options.join("\n   ")}")
  edited = drawing.replace(" A ", " X ").replace(" B ", " Y ")
  remarked = written.replace("A, B and C", "A, B and C, says Sam")
  expect kept(edited, written) == ""
  expect kept(edited, remarked).lines() == remarked.lines().filter(line => line.contains("Sam"))
}

test "the end of a name that's been shortened isn't taken for a remark" {
  (drawing, written) = redrawn("[ ]+-- Bid low -- 9\n   +-- Walk away -- 1")
  expect kept(drawing.replace(" low ", " ====").replace(" away ", " -----"), written) == ""
}

test "the last step of a label isn't taken for a remark once it's been renamed" {
  inner = "+-- Wait -- 2\n               +-- Wait -- 1"
  (drawing, written) = redrawn("[ ]-- Bid --[ ]{inner}")
  expect written.contains("Bid > Wait (branch 2)")
  expect kept(
    drawing.replace("Wait", "Hold"),
    written.replace("of Bid > Wait (branch 2)", "of Bid"),
  ) == ""
}

test "a remark is kept whatever the names are like" {
  name = each("Bid", "Bid, or not", "R and D > 5", "Step 1: choose one", "Plan", "Inc.", "branch 1")
  gap = " ".repeat(name.size + 2)
  (drawing, written) = redrawn("[{name}]+-- {name} -- 9\n{gap}+-- {name} low -- 1")
  lines = written.lines().filter(
    line => line.trim_suffix(".").ends_with(" {name}")
      or line.ends_with("{name}")
      or line.ends_with("low.")
  )
  line = each(lines)
  remarked = line + each(" Check this.", "  low")
  expect kept(drawing, written.replace("{line}\n", "{remarked}\n"))
    == "{remarked}\n".repeat(written.count("{line}\n"))
}

const remarks: List<Text> = [
  " Agreed in May.",
  " ok",
  "   <- quote runs out in June",
  "\t(too much for us)",
  ", which hurts",
  " and we go bust.",
  " Sam says: choose Win.",
  " Agreed, after the audit.",
  " Last year: worth 5 on average.",
  "  1  2  3  4",
]

// Spells out how a report's lines end, apart from wording.stet, which is what it checks.
fn ends_with_name(line: Str) -> Bool {
  row = cells(line)
  line.contains(": choose ")
    or line.starts_with("# Plan: ")
    or row.size > 4
      and row[row.size - 1] is not "In favor of" | "Chance of a loss" | "Ends at"
      and not line.ends_with("%")
}

// Adds a remark to some of the lines that end with a name, and returns those lines too.
fn with_remarks(edit dice: random.Rng, written: Str) -> (Text, Text) {
  var all = "", remarked = ""
  one_in = 1 + dice.below(6)
  for line in written.lines() {
    all += line
    if ends_with_name(line) and dice.below(one_in) == 0 {
      remark = remarks[dice.below(remarks.size)]
      all += remark
      remarked += "{line}{remark}\n"
    }

    all += "\n"
  }

  (all, remarked)
}

// Changes the figures, and adds options and reorders them, so that most labels change too.
fn revise(edit fork: sketch.Fork, edit dice: random.Rng) {
  if fork.kind is :choice and dice.below(2) == 0 {
    fork.branches.insert(0, helpers.branch(helpers.pays(9), name: fork.branches[0].name))
  }

  for edit branch in fork.branches {
    branch.cost = whole(dice.below(9))
    if edit branch.to is :fork(next) { revise(edit next, edit dice) }
  }
}

test "just the lines that I've added to are copied from a report, whatever else I've changed" {
  set_time_limit(120s)
  seed = u32(each(0..500))
  var dice = random.new(seed), drawn = any_tree(seed, is_deep: seed % 4 == 0)
  (_, written) = split_output(answer.of(by_hand.drawing(drawn, seed), :box, risks[seed % 3]).output)
  (annotated, mine) = with_remarks(edit dice, written)
  if dice.below(2) == 0 { revise(edit drawn, edit dice) }

  risk = risks[dice.below(3)]
  fresh = answer.of(by_hand.drawing(drawn, seed), :box, risk).output
  expected = with_comments(mine, fresh)
  expect answer.of("{split_output(fresh).0}\n\n{annotated}", :box, risk).output == expected
  expect answer.of(expected, :box, risk).output == expected
}
