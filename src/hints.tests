test "a name may hint at a probability" {
  expect at_probability(each("Lose 50%", "Lose(50 %)", "Lose 150%", "Lose 50 Percent", "Lose:.5"))
  expect at_probability(each("Lose 0.5.", "Lose 0,5", "1/2, lose", "Lose (P = 1)", "p=0"))
}

expect not at_probability(
  each("", "Tier 1", "Plan 2.5", "Open 24/7", "At $0.50", "0.5M units", "and/or...")
)

expect not at_probability(
  each("Win in 2027", "Sell 50 in 2 days", "Last chance", "Last chance $5k", "Buy / lease")
)

expect at_cost(each("cost20k", "Go (cost ~1,500).", "Cost of bid: $5", "costs 20 000"))
expect not at_cost(each("", "Cost overrun", "Low cost 30%", "Low cost plan 2", "Costco $5k"))
