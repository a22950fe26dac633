pub const name_or_probability =
  "this could be a name or a probability: put the probability, or a ?, above the line"

pub const name_or_cost = "this could be a name or a cost: put the cost, or a 0, below the line"

test "a name that might hold a probability is refused" {
  expect is_refused_for_probability(
    each("Lose 50%", "Lose(50 %)", "Lose 150%", "Lose 50 Percent", "Lose:.5")
  )
  expect is_refused_for_probability(
    each("Lose 0.5.", "Lose 0,5", "1/2, lose", "Lose (P = 1)", "p=0")
  )
}

expect not is_refused_for_probability(
  each("", "Tier 1", "Plan 2.5", "Open 24/7", "At $0.50", "0.5M units", "and/or...")
)

expect not is_refused_for_probability(
  each("Win in 2027", "Sell 50 in 2 days", "Last chance", "Last chance $5k", "Buy / lease")
)

expect is_refused_for_cost(each("cost20k", "Go (cost ~1,500).", "Cost of bid: $5", "costs 20 000"))

expect not is_refused_for_cost(
  each("", "Cost overrun", "Low cost 30%", "Low cost plan 2", "Costco $5k")
)

test "the word percent needs no number to be refused, but pct does" {
  expect is_refused_for_probability(each("five percent", "5 percentage points", "5pct.", "5 PCT"))
  expect not is_refused_for_probability(each("PCT filing", "5 pctl"))
}
