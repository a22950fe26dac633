// These tests save lines of a report, by copying them, moving them or giving them a second #.
import random
import ./answer
import ./by_hand
import ./helpers { any_tree, risks }
import ./old_report { demo, kept, next_tree, redrawn, venue }
import ./printed { split_output, with_comments }

test "a copy of a report, or of any line of it, is kept after a blank line" {
  (drawing, written) = redrawn(venue)
  (short, _) = written.cut_text(each("#\n# After Full", "#\n# Risk"))
  expect kept(drawing, "{short}\n{written}") == written
  for line in written.lines() { expect kept(drawing, "{short}\n{line}") == "{line}\n" }
}

test "the comments just above another tree are kept, even if the report could go on with them" {
  (drawing, written) = redrawn(venue)
  (short, _) = written.cut_text("#\n# Risk")
  expect kept(drawing, "{short}\n{written[short.size..]}", has_next_tree: true)
    == written[short.size..]
}

test "the next tree's verdict is kept wherever it's put in a report that's just above that tree" {
  (drawing, written) = redrawn(venue)
  lines = written.lines().map(line => "{line}\n")
  mine =
    "# Food: choose {each("Dinner", "Dinner, after all")}, worth 6. That's 2 more than Buffet.\n"
  at = each(0..=lines.size)
  expect kept(drawing, lines[..at].join("") + mine + lines[at..].join(""), has_next_tree: true)
    == mine
}

test "a table that's saved with the next tree's verdict is kept with it" {
  (_, saved) = redrawn(next_tree)
  expect kept(redrawn(each(venue, demo)).0, saved, has_next_tree: true) == saved
}

// Some start like others, or like the title of a later square.
const root_names: List<Text> = ["", "Deal", "Deal 2", "Deal: Win", "Plan", "After trial", "Note"]

test "a verdict that's moved to just above its tree stays there, and the rest of its report goes" {
  set_time_limit(120s)
  seed = u32(each(0..600))
  risk = risks[seed % 3]
  var dice = random.new(seed), unused = copy root_names, input = "", expected = List<Text>()
  for _ in 0..2 + dice.below(3) {
    var drawn = any_tree(u32(dice.below(1000)), is_deep: false)
    drawn.name = unused.remove(dice.below(unused.size))
    fresh = answer.of(by_hand.drawing(drawn, seed), :box, risk).output
    (drawing, written) = split_output(fresh)
    verdict = written.lines().first_where(line => line != "#" and not line.contains("only part of"))
      else panic("there's no verdict")
    is_moved = dice.below(4) > 0
    saved = if is_moved {
      verdict + ["", "", " Agreed.", " (May)"][dice.below(4)] + "\n"
    } else {
      ""
    }

    mine = ["", "# Before\n"][dice.below(2)] + saved + ["", "# After\n"][dice.below(2)]

    // A # that's directly above a comment of mine could be mine too.
    gap = "\n".repeat(if input.ends_with("#\n") { 1 } else { dice.below(3) })
    input += "{gap}{mine}{"\n".repeat(dice.below(2))}{drawing}\n\n"
    input += if is_moved { written.replace_first("{verdict}\n", "") } else { written }
    expected.push(with_comments(mine, fresh))
  }

  output = expected.join("\n")
  expect answer.of(input, :box, risk).output == output
  expect answer.of(output, :box, risk).output == output
}

test "a line of a report that's given a second # is kept, wherever it is and whatever is deleted" {
  set_time_limit(120s)
  seed = u32(each(0..300))
  var dice = random.new(seed)
  fresh = answer.of(by_hand.drawing(any_tree(seed, is_deep: false), seed), :box, :shown).output
  (drawing, written) = split_output(fresh)
  var edited = "", saved = List<Text>()
  for line in written.lines() {
    match dice.below(6) {
      0 | 1 => {
        saved.push("#{line}")
        edited += "#{line}\n"
      }
      2 => edited += "\n".repeat(dice.below(2))
      else => edited += "{line}\n"
    }
  }

  output = answer.of("{drawing}\n\n{edited}{each("", fresh)}", :box).output
  expect output.lines().filter(line => line.starts_with("##")) == saved.map(line => line[..])
  expect answer.of(output, :box).output == output
}
