// These tests put comments around generated trees, and look for them in the output.
import random
import ./answer
import ./by_hand
import ./helpers { any_tree, risks }
import ./redraw { Style }

const rejected_tree = "( )+-- 1\n   +-- 2"

// Half of these are lines of the tree's own report, which are the easiest to lose.
fn any_comments(edit dice: random.Rng, drawing: Str) -> List<Text> {
  plain: List<Text> = ["#", "## Again", "# cost $20k, or 30%", "# [ ]-- 9", "#\tworth 5 (best)"]
  reported = answer.of(drawing, :box, :shown).output.lines().filter(line => line.starts_with("#"))
  var chosen = List<Text>()
  for _ in 0..dice.below(5) {
    if reported.is_empty() or dice.below(2) == 0 {
      chosen.push(plain[dice.below(plain.size)])
    } else {
      chosen.push(reported[dice.below(reported.size)])
    }
  }

  chosen
}

fn scattered(edit dice: random.Rng, lines: [Text]) -> Text {
  var text = ""
  for line in lines {
    text += "{" ".repeat(dice.below(3))}{line}{"\t".repeat(dice.below(2))}\n"
    text += "\n".repeat(dice.below(3))
  }

  text
}

test "each comment is printed once above its own tree, changes nothing else, and reads back" {
  set_time_limit(120s)
  seed = u32(each(0..400))
  style: Style = if seed % 2 == 0 { :ascii } else { :box }
  risk = risks[seed % 3]
  var dice = random.new(seed), input = "", expected = List<Text>(), rejections = 0
  for later_trees in reverse 0..1 + dice.below(3) {
    is_rejected = dice.below(5) == 0
    tree_seed = u32(dice.below(1000))
    drawing = if is_rejected {
      rejected_tree
    } else {
      by_hand.drawing(any_tree(tree_seed, is_deep: false), seed)
    }

    above = any_comments(edit dice, drawing)
    below = if later_trees == 0 { any_comments(edit dice, drawing) } else { [] }
    input += "{scattered(edit dice, above)}{drawing}\n\n{scattered(edit dice, below)}"
    if is_rejected {
      rejections += 1
      continue
    }

    mine = above + below
    opening = if mine.is_empty() { "" } else { "{mine.join("\n")}\n\n" }
    expected.push(opening + answer.of(drawing, style, risk).output)
  }

  found = answer.of(input, style, risk)
  expect found.output == expected.join("\n") and found.problems.size == rejections
  for next_risk in risks {
    expect answer.of(found.output, style, next_risk).output
      == answer.of(input, style, next_risk).output
  }
}
