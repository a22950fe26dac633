// These tests try the names that are refused, first on their own and then in drawings.
import ./by_hand
import ./fraction
import ./helpers { any_tree }
import ./reader { described, forget_places, trees_if_readable, with_sibling }
import ./sketch

pub const name_or_probability =
  "this could be a name or a probability: put the probability, or a ?, above the line"

pub const name_or_cost = "this could be a name or a cost: put the cost, or a 0, below the line"

test "a name that might hold a probability is refused" {
  expect is_refused_for_probability(
    each("Lose 50%", "Lose(50 %)", "Lose 150%", "Lose 50 Percent", "Lose:.5")
  )
  expect is_refused_for_probability(
    each("Lose 0.5.", "Lose 0,5", "1/2, lose", "Lose (P = 1)", "p=0")
  )
}

expect not is_refused_for_probability(
  each("", "Tier 1", "Plan 2.5", "Open 24/7", "At $0.50", "0.5M units", "and/or...")
)

expect not is_refused_for_probability(
  each("Win in 2027", "Sell 50 in 2 days", "Last chance", "Last chance $5k", "Buy / lease")
)

expect is_refused_for_cost(each("cost20k", "Go (cost ~1,500).", "Cost of bid: $5", "costs 20 000"))

expect not is_refused_for_cost(
  each("", "Cost overrun", "Low cost 30%", "Low cost plan 2", "Costco $5k")
)

test "the word percent needs no number to be refused, but pct does" {
  expect is_refused_for_probability(each("five percent", "5 percentage points", "5pct.", "5 PCT"))
  expect not is_refused_for_probability(each("PCT filing", "5 pctl"))
}

test "a probability that's been taken for a name is never filled in" {
  expect with_sibling("", each(" Lose 50% --", " Lose 0.5 --", " (1/2) lose --", " p=0.5 --"))
    == "5:8: {name_or_probability}"
  expect with_sibling(each("Lose 150%", "Lose:50%", "Lose -0.5"), "------")
    == "4:7: {name_or_probability}"
  expect with_sibling("", each("-(Lose 50%)--", "-[Lose 50%]--")) == "5:8: {name_or_probability}"
}

test "a name may have a percentage in it, once the probability is beyond doubt" {
  expect with_sibling("70%", " Down 5% --") == "(Win@30%:1 Down 5%@70%:0)"
  expect with_sibling("?", " Down 5% --") == "(Win@30%:1 Down 5%:0)"
  expect described("[ ]-- Offer 5% off -- 1") == "[Offer 5% off:1]"
}

test "a cost that's been taken for a name is never left uncharged" {
  expect described("[ ]+-- cost $20k -- $30k\n   +-- Pass -- $15k") == "1:8: {name_or_cost}"
  expect described("      30% cost $5k\n( )+------- $30k\n   +------- $15k")
    == "1:7: {name_or_cost}"
}

test "a probability that a word processor has turned into ½ is never overruled" {
  expect with_sibling(each("Lose ½", "Lose 1 in 2"), "------------") == "4:7: {name_or_probability}"
  expect described("[ ]+------- 1000\n   |  ５００\n   +------- 600")
    .starts_with("2:7: expected one figure")
}

fn all_branches(fork: sketch.Fork) -> List<sketch.Branch> {
  fork.branches.flat_map(branch => match branch.to {
    :payoff(_) => [branch]
    :fork(next) => [branch] + all_branches(next)
  })
}

fn put_branch(edit fork: sketch.Fork, changed: sketch.Branch) {
  for edit branch in fork.branches {
    if branch.id == changed.id {
      branch = changed
    } else if edit branch.to is :fork(next) {
      put_branch(edit next, changed)
    }
  }
}

// Makes a tree, and picks one of its branches.
fn tree_and_branch(seed: u32) -> (sketch.Fork, sketch.Branch) {
  drawn = any_tree(seed, is_deep: false)
  branches = all_branches(drawn)
  (drawn, branches[seed % branches.size])
}

// Draws the tree by hand and reads it. Returns none if it's reported.
fn read_back(drawn: sketch.Fork, seed: u32) -> sketch.Fork? {
  var trees = try trees_if_readable(by_hand.drawing(drawn, seed))
  expect trees.size == 1
  forget_places(edit trees[0].root)
  trees[0].root
}

test "what's called a cost is reported wherever a name can go, unless the branch has its cost" {
  seed = u32(each(0..40))
  words = each("Go, cost $20k", "Go (Cost: 500)", "Go costs 5", "Go cost=€2", "Go, $5 cost")
  var (drawn, branch) = tree_and_branch(seed)
  if each(false, true) and edit branch.to is :fork(next) {
    next.name = words
  } else {
    branch.name = words
  }

  branch.cost = none
  put_branch(edit drawn, branch)
  expect read_back(drawn, seed) is none

  branch.cost = fraction.whole(0)
  put_branch(edit drawn, branch)
  expect read_back(drawn, seed) == drawn
}

test "a root has no branch to charge, so its name can't hold a cost" {
  expect described(each("Invest, cost $20k --[ ]-- 1", "[Invest (cost $20k)]-- 1"))
    .ends_with("this could be a name or a cost: put a cost below a branch, or a title in a comment")
}

test "a probability that can't be read is reported, wherever it is, and never filled in" {
  seed = u32(each(0..60))
  var (drawn, branch) = tree_and_branch(seed)
  if branch.probability is none { return }
  spelling = each(
    "½",
    "⅔",
    "1\u{2044}2",
    "０.５",
    "５０％",
    "٠.٥",
    "1 / 2",
    "1 in 2",
    "2 out of 3",
    "50 pct",
    "odds 2:1",
    "p 50",
  )
  branch.name = each(spelling, "No {spelling}")
  branch.probability = none
  put_branch(edit drawn, branch)

  // A ? above the line would say that this is just a name, so it's rubbed out. A bare cost of 0 or
  // 1 in the same gap would then be the probability, so no cost is that small.
  for other in all_branches(drawn) {
    put_branch(edit drawn, sketch.Branch {
      ..other,
      cost: other.cost.map(cost => cost.add(fraction.whole(2))),
    })
  }

  drawing = by_hand.drawing(drawn, seed).replace("?", " ")
  expect trees_if_readable(drawing) is none
}

// Each * is some words in a name, with what may be around them.
const around_several_words: List<Text> = [
  "*", "Flood *", "* flood", "A *-year flood", "Flood (*)", "Flood [*]", "Flood, *.", "Flood ~*?",
  "Flood \"*\"", "Flood */year",
]

const long_line = "-".repeat(70)

// The name might hold a probability, so it's refused until one, or a ?, is written beside it.
fn expect_in_doubt(name: Str) {
  expect with_sibling(name, long_line) == "4:7: {name_or_probability}"
  expect with_sibling("", " {name}  --") == "5:8: {name_or_probability}"
  expect with_sibling("", "-({name})--") == "5:8: {name_or_probability}"
  expect with_sibling("?  {name}", long_line) == "(Win@30%:1 {name}:0)"
  expect with_sibling("{name}  {each("70%", "0.7")}", long_line) == "(Win@30%:1 {name}@70%:0)"
  expect with_sibling("70% {name}", long_line) == "(Win@30%:1 {name}@70%:0)"
}

test "a number of percent in words is part of a name, whatever the number, and is never overruled" {
  set_time_limit(120s)
  number = each("5", "0.5", ".25", "1.0", "0.0", "1/4", "12 1/2", "p=0.5", "(0.5)")
  sign = each("percent", "PERCENT", "per cent", "Per Cent", "per-cent", "pct", "Pct", "％")
  expect_in_doubt("No " + each(around_several_words).replace("*", "{number} {sign}"))
}

test "a word that only starts like percent leaves the number before it a probability" {
  words = each("per century", "per year", "Percentile", "percentage points", "pctl", "per")
  expect with_sibling("Flood 0.7 {words}", long_line) == "(Win@30%:1 Flood {words}@70%:0)"
}

// A and B are the numbers.
const odds_forms: List<Text> = [
  "A in B",
  "A-in-B",
  "A IN-B",
  "A\u{2011}in\u{2011}B",
  "A chance in B",
  "A Chances in B",
  "A-chance-in-B",
  "A out of B",
  "A-out-of-B",
  "A chances out of B",
  "A / B",
  "A:B",
]

// Each has its value in tenths.
const odds_numbers: List<(Text, Int)> = [
  ("0", 0),
  ("1/5", 2),
  ("0.5", 5),
  (".8", 8),
  ("1", 10),
  ("1.0", 10),
  ("2.5", 25),
  ("3", 30),
  ("10", 100),
  ("100", 1000),
  ("1,000", 10_000),
  ("２５０", 2500),
]

fn odds_name(form: Str, top: Str, bottom: Str, around: Str) -> Text {
  "No " + around.replace("*", form.replace("A", top).replace("B", bottom))
}

fn expect_plain(name: Str) {
  expect with_sibling(name, long_line) == "(Win@30%:1 {name}:0)"
  expect with_sibling("", " {name}  --") == "(Win@30%:1 {name}:0)"
}

test "odds are never overruled or misread, if their numbers make a fraction from 0 to 1" {
  set_time_limit(120s)
  ((top, above), (bottom, below)) = (each(odds_numbers), each(odds_numbers))
  at = each(0..odds_forms.size)
  name = odds_name(
    odds_forms[at],
    top,
    bottom,
    around_several_words[(at + above) % around_several_words.size],
  )
  if 0 < below and above <= below {
    expect_in_doubt(name)
  } else if above > 10 and below > 10 and not odds_forms[at].has('/') {
    expect_plain(name)
  }
}

test "odds are noticed whatever is around them, and may start with the word one" {
  set_time_limit(120s)
  (form, around) = (each(odds_forms), each(around_several_words))
  top = if form.has(':') { "1" } else { each("1", "p=1", "one", "One") }
  expect_in_doubt(odds_name(form, top, each("100", "10k"), around))
}

test "other numbers in a name aren't odds" {
  expect_plain(
    each(
      "Phase 1: 100 units",
      "Launch Q1-in-2027",
      "Pay $1 in 100",
      "Pay 2k in 2027",
      "Someone in 100",
      "Flood one in ten",
      "Flood 1 in 0",
      "P-51 sells",
      "Last-chance-5",
    )
  )
  expect with_sibling("Lose 70% in 2027", long_line) == "(Win@30%:1 Lose in 2027@70%:0)"
}
