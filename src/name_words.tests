fn joined(words: [Text]) -> Text { words.join("|") }

expect joined(bare("Bid(20k), No.5 Win-30% -1,5M ½")) == "Bid|20k|No|5|Win|30%|-1,5M|1/2"

test "odds keep their sign, and a hyphen in them is no minus sign" {
  expect joined(odds_pieces("1:100")) == "1|in|100" and joined(bare("1:100")) == "1|100"
  expect joined(odds_pieces("/")) == "in" and bare("/").is_empty()
  expect joined(odds_pieces("-100")) == "100" and joined(bare("-100")) == "-100"
}

test "a number is found even if it's joined to a letter or a sign" {
  word = each("Lose0.5", "-0.5")
  expect number_runs(word).has("0.5") and not bare(word).has("0.5")
}

test "a word is found even if it's joined to a digit" {
  expect letter_runs("Q3cost").has("cost") and not bare("Q3cost").has("cost")
}

test "a hyphen doesn't come between a label and its figure" {
  expect labels_and_figures("Go (cost: 500).") == ["Go", "cost", "500"]
  expect labels_and_figures("Low-cost 2") == ["Low-cost", "2"]
  expect joined(bare("Low-cost 2")) == "Low|cost|2"
}

test "a word beside a number isn't cut" {
  expect trimmed("(B-grade),") == "b-grade" and joined(bare("B-grade")) == "B|grade"
}
