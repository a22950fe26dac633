// These tests tell an old report from the comments among it. Those on remarks are in remarks.tests,
// and those on lines that someone has saved are in saved_lines.tests.
import ./answer
import ./fraction { whole }
import ./printed { split_output }
import ./reader

pub const venue = """
                               30%
  [Venue]+-- Hotel ($4k) --( )+-- Full --[ ]+-- Bar -- 9
         |                    |             +-- Dry -- 9
         |                    +-- Empty -- -2
         +-- Office --[ ]-- Lobby -- 1
  """

pub const next_tree = "[Food]+-- Buffet -- 4\n      +-- Dinner -- 6"
pub const demo = "(Demo)-- Signs -- $50k"

// Returns the drawing and the report, which has every section.
pub fn redrawn(sketch: Str) -> (Text, Text) {
  split_output(answer.of(sketch, :ascii, :with_limit(whole(0))).output)
}

pub fn kept(drawing: Str, below: Str, has_next_tree: Bool = false) -> Text {
  trees = reader.read_trees(if has_next_tree { "{drawing}\n\n{next_tree}" } else { drawing })
  found = removed_from(page.comments(below), trees[0], trees.get(1))
  found.map(comment => comment.printed()).join("")
}

test "a report is left out, even if its tree has been edited" {
  (drawing, written) = redrawn(each(venue, demo))
  (before, after) =
    each(("", ""), ("30%", "40%"), ("Venue", "Place"), ("Demo", "Talk"), ("Bar", "Pub"))
  edited = if before == "" { drawing } else { drawing.replace(before, after) }
  expect kept(edited, written, each(false, true)) == ""
}

test "a report is left out after a square is changed to a circle" {
  (drawing, written) = redrawn("[Bid]-- Win -- 5")
  expect kept(drawing.replace("[Bid]", "(Bid)"), written) == ""
}

test "the line that no estimate can change a choice is left out after a verdict, and only there" {
  (drawing, _) = redrawn(next_tree)
  verdict = "# Food: choose Dinner, worth 6. That's 2 more than Buffet.\n"
  no_flips = "# No estimate can change this choice on its own.\n"
  expect kept(drawing, verdict + no_flips) == ""
  expect kept(drawing, no_flips + verdict) == no_flips
}

test "a tree that was drawn by hand has no report" {
  (_, written) = redrawn(venue)
  expect kept(venue, written) == written
}

test "a comment is kept wherever it's put in a report" {
  (drawing, written) = redrawn(venue)
  lines = written.lines().map(line => "{line}\n")
  mine = each(
    "# Ask Finance.\n",
    "#\n",
    "#\n# Note: twice\n#\n# Note: twice\n",
    "# Plan: call them\n",
    "#   cost of Hotel  4,000  from the quote\n",
    "# Last year: worth 90,000 on average.\n",
  )

  // Nothing shows which of two lone #s between paragraphs is the report's, so those are counted.
  for at in 0..=lines.size {
    below = lines[..at].join("") + mine + lines[at..].join("")
    expect kept(drawing, below, has_next_tree: true).replace("#\n", "") == mine.replace("#\n", "")
    expect kept(drawing, below).count("#\n") == mine.count("#\n")
  }
}

test "a comment may take the place of a lone #, or stand apart between paragraphs" {
  (drawing, written) = redrawn(venue)
  mine = each("# Mine\n", "#\n\n# Mine\n\n", "\n# Mine\n\n#\n")
  expect kept(drawing, written.replace("\n#\n", "\n{mine}"))
    == "# Mine\n".repeat(written.count("\n#\n"))
}

test "what's left of a report is left out, when any one paragraph has been deleted" {
  (drawing, written) = redrawn(venue)
  var paragraphs = written.split_text("\n#\n")
  gone = paragraphs.remove(each(0..paragraphs.size))

  // Only the summary shows that a plan's title isn't a comment such as "# Plan: call them".
  expected = if gone.contains("Chance of a loss") {
    paragraphs.filter(paragraph => paragraph.starts_with("# Plan: ")).map(text => "#\n{text}\n")
  } else {
    []
  }

  expect kept(drawing, paragraphs.join("\n#\n")).replace("#\n", "")
    == expected.join("").replace("#\n", "")
}

test "a line that's been reworded is kept, and the rest of its report isn't" {
  (drawing, written) = redrawn(venue)
  verdict = first_verdict(written)
  reworded = verdict.replace("choose", "go with")
  expect kept(drawing, written.replace(verdict, reworded)) == "#\n{reworded}\n"
  expect kept(drawing, written.replace(verdict, "{verdict} Really?")) == "{verdict} Really?\n"
}

pub fn first_verdict(written: Str) -> Str {
  written.lines().first_where(line => line.starts_with("# Venue: ")) else panic("none")
}

// Returns the fate of each line below a redrawn [Food], which has [Drink] after it.
fn fates_of(below: [Str]) -> List<Fate> {
  trees = reader.read_trees("{redrawn(next_tree).0}\n\n[Drink]-- Tea -- 1")
  text = below.join("\n")
  fates(old_lines.read(page.comments(text), trees[0].root, trees.get(1)))
}

test "each line that's kept has its reason" {
  food = "# Food: choose Dinner, worth 6. That's 2 more than Buffet."
  drink = "# Drink: Tea is the only option, worth 1."
  row = "#   payoff of Dinner  6  4  down 2  Buffet"
  expect fates_of(["# Mine", food, drink, "{row} (firm)", "# Mine", row]) == [
    :kept(:before_verdict),
    :left_out(:first_verdict),
    :kept(:next_verdict_in_report),
    :kept(:remark),
    :kept(:out_of_place),
    :left_out(:flip),
  ]
  expect fates_of(["{food} Agreed.", "#", "#   Estimate  Now  Flips at  Move  In favor of"])
    == [:kept_in_place_of(:first_verdict), :left_out(:flip_heading), :left_out(:flip_heading)]
  expect fates_of([food, "", "# Mine", row])[1..] == [:kept(:above_next_tree); 2]
  expect fates_of([drink, row]) == [:kept(:saved_with_next_verdict); 2]
  expect fates_of([food, "", food, row, "", "# Mine"])[1..] == [:kept(:saved_report); 3]
}
