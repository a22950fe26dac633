import ./by_hand
import ./helpers { any_tree }

fn outline(fork: sketch.Fork) -> Text {
  branches = fork.branches.map(branch => {
    var text = branch.name
    if branch.probability is some(share) { text += "@{figures.exact_probability(share)}" }
    if branch.cost is some(cost) { text += "-{figures.exact_amount(cost, "")}" }
    match branch.to {
      :payoff(payoff) => "{text}:{figures.exact_amount(payoff, "")}"
      :fork(next) => "{text}:{outline(next)}"
    }
  })

  if fork.kind is :choice { "[{branches.join(" ")}]" } else { "({branches.join(" ")})" }
}

// Returns the outline of each tree, or the problems.
pub fn described(drawing: Str) -> Text {
  trees = read_trees(drawing) catch Unreadable(e) {
    return e.problems.map(p => "{p.place.line}:{p.place.column}: {p.message}").join("\n")
  }

  trees.map(tree => tree.currency + outline(tree.root)).join(" ")
}

test "figures and names are attached to their own branches" {
  drawing = """
    # A comment
                          Win 30%
                      +------------- $500
       +-- Bid ---( )-+     40
       |   20         +-- Lose -- 0
    [ ]+
       | Pass
       +------- 5
    """

  expect described(drawing) == "$[Bid-20:(Win@30%-40:500 Lose:0) Pass:5]"
}

test "between two outcomes, a small bare number takes the place that's free" {
  expect described("( )+-- a ------- 1\n   |  0.7\n   +-- b ------- 2") == "(a:1 b@70%:2)"
  expect described("( )+-- a ------- 1\n   |  0.7  40%\n   +-- b ------- 2") == "(a-0.7:1 b@40%:2)"
  expect described("( )+-- a ------- 1\n   |  0.7  40\n   +-- b ------- 2") == "(a-40:1 b@70%:2)"
  expect described("( )+-- a ------- 1\n   |  0.7  ?\n   +-- b ------- 2") == "(a-0.7:1 b:2)"
}

test "of two small bare numbers between outcomes, neither is guessed to be the probability" {
  expect described("( )+-- a ------- 1\n   |  0.7  0.4\n   +-- b ------- 2")
    == "2:12: two numbers here could each be a probability or a cost: add a %, or the word cost"
}

test "a character that can't be seen doesn't break a drawing, or become a name" {
  expect described("[ ]-- A\u{200b} --[ ]-+-- 1\n              +-- 2") == "[A:[:1 :2]]"
  expect described("[ ]+------- 9\n   |  \u{3000}\n   +------- 3") == "[:9 :3]"
}

test "figures line up with wide characters and tabs" {
  expect described("[ ]-- 契約契約 --( )-- 9\n\t\t    1") == "[契約契約:(-1:9)]"
}

expect described("[ ]-- $1\n\n[ ]-- €2") == "$[:1] €[:2]"
expect described("\n# nothing here\n") == ""

test "a tree counts as redrawn if any of its own branches has a value" {
  drawing = """
        worth a try
    [ ]------------ 1

              worth 2 (best)
    [ ]---[ ]--------------- 2

    [ ]-- worth 3 -- 3
    """

  expect read_trees(drawing).map(tree => tree.is_redrawn) == [false, true, false]
}

test "nothing is dropped" {
  expect described("[ ]------ 9\n    1  2") == "2:8: the branch above this already has a cost"
  expect described("    1%  2%\n( )------- 9")
    == "1:9: the branch below this already has a probability"
  expect described("    a\n[ ]-- b -- 9") == "1:5: the branch below this already has a name"
  expect described("    a  b\n[ ]------ 9") == "1:8: the branch below this already has a name"
  expect described("[ ]--( )-- 9\n    50000").starts_with("2:5: this reaches across two branches")
  expect described("[ ]-- €9\n   $1") == "1:7: this tree has amounts in both $ and €"
  expect described("[ ]+-- a -- 1\n\n   +-- b -- 2") == "3:4: this isn't joined to the tree"
}

// Describes a circle whose first outcome is 30%, and whose second has this line and text above it.
pub fn with_sibling(above: Str, line: Str) -> Text {
  described("      30%\n( )+-- Win -- 1\n   |\n   |  {above}\n   +--{line} 0")
}

test "an amount with a space in it is never the probability of the branch below" {
  expect described("      50%\n( )+-- Win -- $3M\n   |  cost 0.5 M\n   +--------- 0")
    == "3:7: this could be an amount or a probability: write it as in $0.5M or 50%, with two spaces before any name"
}

test "a ? in the place of a cost is never dropped" {
  expect described("[ ]+-- Bid -- $30k\n   |   ?\n   +-- Pass -- $15k")
    == "2:8: a ? can only stand for a probability, above a branch from a circle"
  expect described("( )+-- Win -- 3\n   |  ?  70%\n   +--------- 0")
    == "2:7: the branch below this already has a probability, and a cost can't be a ?"
}

test "a figure to the left of a root is never taken for its name" {
  expect described("$20k --[ ]+-- $30k\n          +-- 0")
    == "1:1: a figure can't be to the left of a root: put it beside a branch, or a name in the brackets"
  expect described(
    "[ ]+-- A -- 10\n   +-- B -- 12\n       5        [ ]+-- 3\n                   +-- 4"
  ).starts_with("3:8: ")
}

test "a figure in brackets that touches the first fan is taken for a circle, and reported" {
  expect described("(0.40)\n    +-- 1\n(Win)\n    +-- 2")
    == "1:1: a figure can't be on the line: put a probability above it, or a cost below it"
}

test "every loose figure is reported" {
  expect described("[ ]---- 9  8\n\n    5").lines().map(line => Text(line.first_bytes(4)))
    == ["1:12", "3:5:"]
}

const sample = """
                              Win 30%
                          +------------ $500
                          |     40
           +-- Bid ---( )-+       .2
           |   20         +-- Tie ----[ ]--+-- 7
  Deal [ ]-+              |                |
           |              +-- Lose -- -9   +-- 8
           |
           +-- Pass -- 5
  """

fn with_glyph(row: Int, column: Int, glyph: Str) -> Text {
  var lines = (sample + "\n\n").lines().map(line => line.pad_end(60))
  lines[row] = "{lines[row][..column]}{glyph}{lines[row][column + 1..]}"
  lines.join("\n")
}

pub fn trees_if_readable(text: Str) -> List<sketch.Tree>? {
  read_trees(text) catch _ { none }
}

test "a digit that's added anywhere shows in the tree, or is reported" {
  original = read_trees(sample)
  for row, line in (sample + "\n\n").lines() {
    for column, glyph in line.pad_end(60).bytes {
      if glyph == ' ' {
        expect trees_if_readable(with_glyph(row, column, "3")) != original
      }
    }
  }
}

test "any mark that's written below a branch shows in the tree, or is reported" {
  (shape, odds) = each(("[ ]", ""), ("( )", "50%"), ("( )", "0.5"), ("( )", "?"))
  drawing = "{shape}+------------ 1\n   |  X  {odds}\n   +------------ 2\n      9  Y"
  (slot, unused) = each(("X", "Y"), ("Y", "X"))
  original = read_trees(drawing.replace("X", " ").replace("Y", " "))
  mark = Char(u8(each(33..127)))
  expect trees_if_readable(drawing.replace(unused, " ").replace(slot, "{mark}")) != original
}

test "a gap in a line never makes a different tree" {
  original = described(sample)
  expect original == "$[Bid-20:(Win@30%-40:500 Tie@20%:[:7 :8] Lose:-9) Pass:5]"
  for row, line in sample.lines() {
    for column, glyph in line.bytes {
      if glyph is not '-' | '|' | '+' or line[column..].starts_with("-9") { continue }
      damaged = with_glyph(row, column, " ")
      if trees_if_readable(damaged) is not none { expect described(damaged) == original }
    }
  }
}

// A generated tree's forks are all at line 1, column 1.
pub fn forget_places(edit fork: sketch.Fork) {
  fork.place = sketch.Place { line: 1, column: 1 }
  for edit branch in fork.branches {
    if edit branch.to is :fork(next) { forget_places(edit next) }
  }
}

// The ids are compared too, so no two branches share one, as the proof of the flips supposes.
test "every figure and name goes to its own branch, however the tree is drawn" {
  set_time_limit(120s)
  seed = u32(each(0..2000))
  drawn = any_tree(seed, is_deep: seed % 4 == 0)
  var trees = read_trees(by_hand.drawing(drawn, seed + 1))
  expect trees.size == 1
  forget_places(edit trees[0].root)
  expect trees[0].root == drawn
}

test "a probability can be edited in the output without moving what follows it" {
  expect with_sibling("?   (filled in)  worth 0", "-".repeat(30)) == "(Win@30%:1 :0)"
  expect with_sibling("70%   (filled in)  worth 0", "-".repeat(30)) == "(Win@30%:1 @70%:0)"
}

test "a number in any script is never the name of the branch below it" {
  number = each("５００", "٥٠٠", "५००", "½", "fee ５", "fee ¾")
  expect trees_if_readable("[ ]+--------- 1000\n   |  {number}\n   +--------- 600") is none
}

expect described("[ ]+--------- 1\n   |  CO₂ per m²\n   +--------- 2") == "[:1 CO₂ per m²:2]"

test "wherever a second tree is put, the first keeps all that was drawn for it" {
  first = """
          Win 30%
    ( )+------------ 10
       |  Lose
       +------------ 12
          cost 5
    """

  (top, left) = (each(0..10), each(0..24))
  var rows = "\n\n{first}\n\n\n\n\n".lines().map(line => Text(line))
  if max(rows[top].size, rows[top + 1].size) > left { return }
  rows[top] = rows[top].pad_end(left) + "[ ]+-- 3"
  rows[top + 1] = rows[top + 1].pad_end(left) + "   +-- 4"

  both = rows.join("\n")
  is_apart = top == 0 or top > 6
  if is_apart or trees_if_readable(both) is not none {
    expect described(both).contains(described(first)) and described(both).contains("[:3 :4]")
  }
}

test "any figure to the left of a root is reported, and any words there are its name" {
  (before, after) = (each("", "Deal  "), each(" ", " --", "  Deal "))
  tree = "[ ]+-- 1\n"
  (figure, is_name) =
    each(("$20k", false), ("500", false), ("(30%)", false), ("cost 5", false), ("Q3 2027", true))
  title = "{before}{figure}{after}"
  found = trees_if_readable("{title}{tree}{" ".repeat(title.size + 3)}+-- 2")
  expect (found is not none) == is_name
}
