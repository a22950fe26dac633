import ./answer
import ./by_hand
import ./fraction { whole }
import ./helpers { any_tree }

fn parts(line: Str) -> List<Part> { Part.all.filter(part => part.matches(line)) }

test "a verdict is known by its wording, whatever its names" {
  expect parts(
    each(
      "# Demo: worth ~-€3.33 on average.",
      "# Deal: choose Pursue, worth $130,000. That's $130,000 more than Walk away.",
      "# Q: A: choose Go. That's it, worth 2. That's 1 more than No. That's all.",
      "# At the start: A, B, C and 2 others are tied, at 0.",
      "# Deal: Pursue is the only option, worth -5.",
    )
  ) == [:first_verdict]
  expect parts("# {each("After Win", "Price, after Win")}: A and B are tied, at 0.")
    == [:first_verdict, :later_verdict]
}

test "a table's row is known by its cells" {
  expect parts("#   probability of Win   1/3   ~66.67%  up ~33.33 points  Walk away") == [:flip]
  expect parts("#   cost of A\u{d4e}  B   $5   $5  any rise  C") == [:flip]
  expect parts("#   Bid low  $148,400  -$55,000  $415,000      58%") == [:summary]
  expect parts("#    -$55,000     18%            18%  Bid low > Lose") == [:result]
  expect plan_name(each("#   Bid low  1  1  1  0%", "# Plan: Bid low")) == "Bid low"
}

test "a comment that only starts or ends like a report's line has no form" {
  expect parts(
    each(
      "#",
      "# Note: ask Finance.",
      "# Note: the amount in \"Bid\" is a guess.",
      "# Deal: choose by Monday.",
      "# Deal: choose Pursue, worth a try. That's far more than I'd hoped.",
      "# Deal: choose Pursue, worth $5. That's $5 more than Walk away. Check this!",
      "# Last year: worth $90k on average.",
      "## Demo: worth $20,000 on average.",
      "# A and B are tied, at 5.",
      "#   cost of Hotel  €4,000  from the quote",
      "#   cost of Hotel  €4,000  €6,000  in June  firm",
      "#   2024  2025  2026  sales",
      "# No plan keeps the loss within reason.",
    )
  ).is_empty()
}

test "every line of every report has a form" {
  seed = u32(each(0..200))
  drawing = by_hand.drawing(any_tree(seed, is_deep: seed % 4 == 0), seed + 1)
  for line in answer.of(drawing, :box, :with_limit(whole(Int(seed % 3)))).output.lines() {
    if line.starts_with("# ") { expect not parts(line).is_empty() }
  }
}
