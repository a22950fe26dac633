import ./by_hand
import ./helpers { any_tree }
import ./refusals { name_or_cost, name_or_probability }

fn outline(fork: sketch.Fork) -> Text {
  branches = fork.branches.map(branch => {
    var text = branch.name
    if branch.probability is some(share) { text += "@{figures.exact_probability(share)}" }
    if branch.cost is some(cost) { text += "-{figures.exact_amount(cost, "")}" }
    match branch.to {
      :payoff(payoff) => "{text}:{figures.exact_amount(payoff, "")}"
      :fork(next) => "{text}:{outline(next)}"
    }
  })

  if fork.kind is :choice { "[{branches.join(" ")}]" } else { "({branches.join(" ")})" }
}

// Returns the outline of each tree, or the problems.
fn described(drawing: Str) -> Text {
  trees = read_trees(drawing) catch Unreadable(e) {
    return e.problems.map(p => "{p.place.line}:{p.place.column}: {p.message}").join("\n")
  }

  trees.map(tree => tree.currency + outline(tree.root)).join(" ")
}

test "figures and names are attached to their own branches" {
  drawing = """
    # A comment
                          Win 30%
                      +------------- $500
       +-- Bid ---( )-+     40
       |   20         +-- Lose -- 0
    [ ]+
       | Pass
       +------- 5
    """

  expect described(drawing) == "$[Bid-20:(Win@30%-40:500 Lose:0) Pass:5]"
}

test "between two outcomes, a small bare number takes the place that's free" {
  expect described("( )+-- a ------- 1\n   |  0.7\n   +-- b ------- 2") == "(a:1 b@70%:2)"
  expect described("( )+-- a ------- 1\n   |  0.7  40%\n   +-- b ------- 2") == "(a-0.7:1 b@40%:2)"
  expect described("( )+-- a ------- 1\n   |  0.7  40\n   +-- b ------- 2") == "(a-40:1 b@70%:2)"
  expect described("( )+-- a ------- 1\n   |  0.7  ?\n   +-- b ------- 2") == "(a-0.7:1 b:2)"
}

test "of two small bare numbers between outcomes, neither is guessed to be the probability" {
  expect described("( )+-- a ------- 1\n   |  0.7  0.4\n   +-- b ------- 2")
    == "2:12: two numbers here could each be a probability or a cost: add a %, or the word cost"
}

test "a character that can't be seen doesn't break a drawing, or become a name" {
  expect described("[ ]-- A\u{200b} --[ ]-+-- 1\n              +-- 2") == "[A:[:1 :2]]"
  expect described("[ ]+------- 9\n   |  \u{3000}\n   +------- 3") == "[:9 :3]"
}

test "figures line up with wide characters and tabs" {
  expect described("[ ]-- 契約契約 --( )-- 9\n\t\t    1") == "[契約契約:(-1:9)]"
}

expect described("[ ]-- $1\n\n[ ]-- €2") == "$[:1] €[:2]"
expect described("\n# nothing here\n") == ""

test "a tree counts as redrawn if any of its own branches has a value" {
  drawing = """
        worth a try
    [ ]------------ 1

              worth 2 (best)
    [ ]---[ ]--------------- 2

    [ ]-- worth 3 -- 3
    """

  expect read_trees(drawing).map(tree => tree.is_redrawn) == [false, true, false]
}

test "nothing is dropped" {
  expect described("[ ]------ 9\n    1  2") == "2:8: the branch above this already has a cost"
  expect described("    1%  2%\n( )------- 9")
    == "1:9: the branch below this already has a probability"
  expect described("    a\n[ ]-- b -- 9") == "1:5: the branch below this already has a name"
  expect described("    a  b\n[ ]------ 9") == "1:8: the branch below this already has a name"
  expect described("[ ]--( )-- 9\n    50000").starts_with("2:5: this reaches across two branches")
  expect described("[ ]-- €9\n   $1") == "1:7: this tree has amounts in both $ and €"
  expect described("[ ]+-- a -- 1\n\n   +-- b -- 2") == "3:4: this isn't joined to the tree"
}

fn with_sibling(above: Str, line: Str) -> Text {
  described("      30%\n( )+-- Win -- 1\n   |\n   |  {above}\n   +--{line} 0")
}

test "a probability that's been taken for a name is never filled in" {
  expect with_sibling("", each(" Lose 50% --", " Lose 0.5 --", " (1/2) lose --", " p=0.5 --"))
    == "5:8: {name_or_probability}"
  expect with_sibling(each("Lose 150%", "Lose:50%", "Lose -0.5"), "------")
    == "4:7: {name_or_probability}"
  expect with_sibling("", each("-(Lose 50%)--", "-[Lose 50%]--")) == "5:8: {name_or_probability}"
}

test "a name may have a percentage in it, once the probability is beyond doubt" {
  expect with_sibling("70%", " Down 5% --") == "(Win@30%:1 Down 5%@70%:0)"
  expect with_sibling("?", " Down 5% --") == "(Win@30%:1 Down 5%:0)"
  expect described("[ ]-- Offer 5% off -- 1") == "[Offer 5% off:1]"
}

test "a cost that's been taken for a name is never left uncharged" {
  expect described("[ ]+-- cost $20k -- $30k\n   +-- Pass -- $15k") == "1:8: {name_or_cost}"
  expect described("      30% cost $5k\n( )+------- $30k\n   +------- $15k")
    == "1:7: {name_or_cost}"
}

test "an amount with a space in it is never the probability of the branch below" {
  expect described("      50%\n( )+-- Win -- $3M\n   |  cost 0.5 M\n   +--------- 0")
    == "3:7: this could be an amount or a probability: write it as in $0.5M or 50%, with two spaces before any name"
}

test "a ? in the place of a cost is never dropped" {
  expect described("[ ]+-- Bid -- $30k\n   |   ?\n   +-- Pass -- $15k")
    == "2:8: a ? can only stand for a probability, above a branch from a circle"
  expect described("( )+-- Win -- 3\n   |  ?  70%\n   +--------- 0")
    == "2:7: the branch below this already has a probability, and a cost can't be a ?"
}

test "a probability that a word processor has turned into ½ is never overruled" {
  expect with_sibling(each("Lose ½", "Lose 1 in 2"), "------------") == "4:7: {name_or_probability}"
  expect described("[ ]+------- 1000\n   |  ５００\n   +------- 600")
    .starts_with("2:7: expected one figure")
}

test "a figure to the left of a root is never taken for its name" {
  expect described("$20k --[ ]+-- $30k\n          +-- 0")
    == "1:1: a figure can't be to the left of a root: put it beside a branch, or a name in the brackets"
  expect described(
    "[ ]+-- A -- 10\n   +-- B -- 12\n       5        [ ]+-- 3\n                   +-- 4"
  ).starts_with("3:8: ")
}

test "a figure in brackets that touches the first fan is taken for a circle, and reported" {
  expect described("(0.40)\n    +-- 1\n(Win)\n    +-- 2")
    == "1:1: a figure can't be on the line: put a probability above it, or a cost below it"
}

test "every loose figure is reported" {
  expect described("[ ]---- 9  8\n\n    5").lines().map(line => Text(line.first_bytes(4)))
    == ["1:12", "3:5:"]
}

const sample = """
                              Win 30%
                          +------------ $500
                          |     40
           +-- Bid ---( )-+       .2
           |   20         +-- Tie ----[ ]--+-- 7
  Deal [ ]-+              |                |
           |              +-- Lose -- -9   +-- 8
           |
           +-- Pass -- 5
  """

fn with_glyph(row: Int, column: Int, glyph: Str) -> Text {
  var lines = (sample + "\n\n").lines().map(line => line.pad_end(60))
  lines[row] = "{lines[row][..column]}{glyph}{lines[row][column + 1..]}"
  lines.join("\n")
}

fn trees_if_readable(text: Str) -> List<sketch.Tree>? {
  read_trees(text) catch _ { none }
}

test "a digit that's added anywhere shows in the tree, or is reported" {
  original = read_trees(sample)
  for row, line in (sample + "\n\n").lines() {
    for column, glyph in line.pad_end(60).bytes {
      if glyph == ' ' {
        expect trees_if_readable(with_glyph(row, column, "3")) != original
      }
    }
  }
}

test "any mark that's written below a branch shows in the tree, or is reported" {
  (shape, odds) = each(("[ ]", ""), ("( )", "50%"), ("( )", "0.5"), ("( )", "?"))
  drawing = "{shape}+------------ 1\n   |  X  {odds}\n   +------------ 2\n      9  Y"
  (slot, unused) = each(("X", "Y"), ("Y", "X"))
  original = read_trees(drawing.replace("X", " ").replace("Y", " "))
  mark = Char(u8(each(33..127)))
  expect trees_if_readable(drawing.replace(unused, " ").replace(slot, "{mark}")) != original
}

test "a gap in a line never makes a different tree" {
  original = described(sample)
  expect original == "$[Bid-20:(Win@30%-40:500 Tie@20%:[:7 :8] Lose:-9) Pass:5]"
  for row, line in sample.lines() {
    for column, glyph in line.bytes {
      if glyph is not '-' | '|' | '+' or line[column..].starts_with("-9") { continue }
      damaged = with_glyph(row, column, " ")
      if trees_if_readable(damaged) is not none { expect described(damaged) == original }
    }
  }
}

// A generated tree's forks are all at line 1, column 1.
fn forget_places(edit fork: sketch.Fork) {
  fork.place = sketch.Place { line: 1, column: 1 }
  for edit branch in fork.branches {
    if edit branch.to is :fork(next) { forget_places(edit next) }
  }
}

// The ids are compared too, so no two branches share one, as the proof of the flips supposes.
test "every figure and name goes to its own branch, however the tree is drawn" {
  set_time_limit(120s)
  seed = u32(each(0..2000))
  drawn = any_tree(seed, is_deep: seed % 4 == 0)
  var trees = read_trees(by_hand.drawing(drawn, seed + 1))
  expect trees.size == 1
  forget_places(edit trees[0].root)
  expect trees[0].root == drawn
}

fn all_branches(fork: sketch.Fork) -> List<sketch.Branch> {
  fork.branches.flat_map(branch => match branch.to {
    :payoff(_) => [branch]
    :fork(next) => [branch] + all_branches(next)
  })
}

fn put_branch(edit fork: sketch.Fork, changed: sketch.Branch) {
  for edit branch in fork.branches {
    if branch.id == changed.id {
      branch = changed
    } else if edit branch.to is :fork(next) {
      put_branch(edit next, changed)
    }
  }
}

// Makes a tree, and picks one of its branches.
fn tree_and_branch(seed: u32) -> (sketch.Fork, sketch.Branch) {
  drawn = any_tree(seed, is_deep: false)
  branches = all_branches(drawn)
  (drawn, branches[seed % branches.size])
}

// Draws the tree by hand and reads it. Returns none if it's reported.
fn read_back(drawn: sketch.Fork, seed: u32) -> sketch.Fork? {
  var trees = try trees_if_readable(by_hand.drawing(drawn, seed))
  expect trees.size == 1
  forget_places(edit trees[0].root)
  trees[0].root
}

test "what's called a cost is reported wherever a name can go, unless the branch has its cost" {
  seed = u32(each(0..40))
  words = each("Go, cost $20k", "Go (Cost: 500)", "Go costs 5", "Go cost=€2", "Go, $5 cost")
  var (drawn, branch) = tree_and_branch(seed)
  if each(false, true) and edit branch.to is :fork(next) {
    next.name = words
  } else {
    branch.name = words
  }

  branch.cost = none
  put_branch(edit drawn, branch)
  expect read_back(drawn, seed) is none

  branch.cost = fraction.whole(0)
  put_branch(edit drawn, branch)
  expect read_back(drawn, seed) == drawn
}

test "a probability can be edited in the output without moving what follows it" {
  expect with_sibling("?   (filled in)  worth 0", "-".repeat(30)) == "(Win@30%:1 :0)"
  expect with_sibling("70%   (filled in)  worth 0", "-".repeat(30)) == "(Win@30%:1 @70%:0)"
}

test "a root has no branch to charge, so its name can't hold a cost" {
  expect described(each("Invest, cost $20k --[ ]-- 1", "[Invest (cost $20k)]-- 1"))
    .ends_with("this could be a name or a cost: put a cost below a branch, or a title in a comment")
}

test "a probability that can't be read is reported, wherever it is, and never filled in" {
  seed = u32(each(0..60))
  var (drawn, branch) = tree_and_branch(seed)
  if branch.probability is none { return }
  spelling = each(
    "½",
    "⅔",
    "1\u{2044}2",
    "０.５",
    "５０％",
    "٠.٥",
    "1 / 2",
    "1 in 2",
    "2 out of 3",
    "50 pct",
    "odds 2:1",
    "p 50",
  )
  branch.name = each(spelling, "No {spelling}")
  branch.probability = none
  put_branch(edit drawn, branch)

  // A ? above the line would say that this is just a name, so it's rubbed out. A bare cost of 0 or
  // 1 in the same gap would then be the probability, so no cost is that small.
  for other in all_branches(drawn) {
    put_branch(edit drawn, sketch.Branch {
      ..other,
      cost: other.cost.map(cost => cost.add(fraction.whole(2))),
    })
  }

  drawing = by_hand.drawing(drawn, seed).replace("?", " ")
  expect trees_if_readable(drawing) is none
}

test "a number in any script is never the name of the branch below it" {
  number = each("５００", "٥٠٠", "५००", "½", "fee ５", "fee ¾")
  expect trees_if_readable("[ ]+--------- 1000\n   |  {number}\n   +--------- 600") is none
}

expect described("[ ]+--------- 1\n   |  CO₂ per m²\n   +--------- 2") == "[:1 CO₂ per m²:2]"

test "wherever a second tree is put, the first keeps all that was drawn for it" {
  first = """
          Win 30%
    ( )+------------ 10
       |  Lose
       +------------ 12
          cost 5
    """

  (top, left) = (each(0..10), each(0..24))
  var rows = "\n\n{first}\n\n\n\n\n".lines().map(line => Text(line))
  if max(rows[top].size, rows[top + 1].size) > left { return }
  rows[top] = rows[top].pad_end(left) + "[ ]+-- 3"
  rows[top + 1] = rows[top + 1].pad_end(left) + "   +-- 4"

  both = rows.join("\n")
  is_apart = top == 0 or top > 6
  if is_apart or trees_if_readable(both) is not none {
    expect described(both).contains(described(first)) and described(both).contains("[:3 :4]")
  }
}

test "any figure to the left of a root is reported, and any words there are its name" {
  (before, after) = (each("", "Deal  "), each(" ", " --", "  Deal "))
  tree = "[ ]+-- 1\n"
  (figure, is_name) =
    each(("$20k", false), ("500", false), ("(30%)", false), ("cost 5", false), ("Q3 2027", true))
  title = "{before}{figure}{after}"
  found = trees_if_readable("{title}{tree}{" ".repeat(title.size + 3)}+-- 2")
  expect (found is not none) == is_name
}

// Each * is some words in a name, with what may be around them.
const around_several_words: List<Text> = [
  "*", "Flood *", "* flood", "A *-year flood", "Flood (*)", "Flood [*]", "Flood, *.", "Flood ~*?",
  "Flood \"*\"", "Flood */year",
]

const long_line = "-".repeat(70)

// The name might hold a probability, so it's refused until one, or a ?, is written beside it.
fn expect_in_doubt(name: Str) {
  expect with_sibling(name, long_line) == "4:7: {name_or_probability}"
  expect with_sibling("", " {name}  --") == "5:8: {name_or_probability}"
  expect with_sibling("", "-({name})--") == "5:8: {name_or_probability}"
  expect with_sibling("?  {name}", long_line) == "(Win@30%:1 {name}:0)"
  expect with_sibling("{name}  {each("70%", "0.7")}", long_line) == "(Win@30%:1 {name}@70%:0)"
  expect with_sibling("70% {name}", long_line) == "(Win@30%:1 {name}@70%:0)"
}

test "a number of percent in words is part of a name, whatever the number, and is never overruled" {
  set_time_limit(120s)
  number = each("5", "0.5", ".25", "1.0", "0.0", "1/4", "12 1/2", "p=0.5", "(0.5)")
  sign = each("percent", "PERCENT", "per cent", "Per Cent", "per-cent", "pct", "Pct", "％")
  expect_in_doubt("No " + each(around_several_words).replace("*", "{number} {sign}"))
}

test "a word that only starts like percent leaves the number before it a probability" {
  words = each("per century", "per year", "Percentile", "percentage points", "pctl", "per")
  expect with_sibling("Flood 0.7 {words}", long_line) == "(Win@30%:1 Flood {words}@70%:0)"
}

// A and B are the numbers.
const odds_forms: List<Text> = [
  "A in B",
  "A-in-B",
  "A IN-B",
  "A\u{2011}in\u{2011}B",
  "A chance in B",
  "A Chances in B",
  "A-chance-in-B",
  "A out of B",
  "A-out-of-B",
  "A chances out of B",
  "A / B",
  "A:B",
]

// Each has its value in tenths.
const odds_numbers: List<(Text, Int)> = [
  ("0", 0),
  ("1/5", 2),
  ("0.5", 5),
  (".8", 8),
  ("1", 10),
  ("1.0", 10),
  ("2.5", 25),
  ("3", 30),
  ("10", 100),
  ("100", 1000),
  ("1,000", 10_000),
  ("２５０", 2500),
]

fn odds_name(form: Str, top: Str, bottom: Str, around: Str) -> Text {
  "No " + around.replace("*", form.replace("A", top).replace("B", bottom))
}

fn expect_plain(name: Str) {
  expect with_sibling(name, long_line) == "(Win@30%:1 {name}:0)"
  expect with_sibling("", " {name}  --") == "(Win@30%:1 {name}:0)"
}

test "odds are never overruled or misread, if their numbers make a fraction from 0 to 1" {
  set_time_limit(120s)
  ((top, above), (bottom, below)) = (each(odds_numbers), each(odds_numbers))
  at = each(0..odds_forms.size)
  name = odds_name(
    odds_forms[at],
    top,
    bottom,
    around_several_words[(at + above) % around_several_words.size],
  )
  if 0 < below and above <= below {
    expect_in_doubt(name)
  } else if above > 10 and below > 10 and not odds_forms[at].has('/') {
    expect_plain(name)
  }
}

test "odds are noticed whatever is around them, and may start with the word one" {
  set_time_limit(120s)
  (form, around) = (each(odds_forms), each(around_several_words))
  top = if form.has(':') { "1" } else { each("1", "p=1", "one", "One") }
  expect_in_doubt(odds_name(form, top, each("100", "10k"), around))
}

test "other numbers in a name aren't odds" {
  expect_plain(
    each(
      "Phase 1: 100 units",
      "Launch Q1-in-2027",
      "Pay $1 in 100",
      "Pay 2k in 2027",
      "Someone in 100",
      "Flood one in ten",
      "Flood 1 in 0",
      "P-51 sells",
      "Last-chance-5",
    )
  )
  expect with_sibling("Lose 70% in 2027", long_line) == "(Win@30%:1 Lose in 2027@70%:0)"
}
