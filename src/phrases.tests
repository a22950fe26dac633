import ./fraction { whole }
import ./helpers { ratio }

const above_outcome = Neighbors { has_over: false, under: :chance }
const above_option = Neighbors { has_over: false, under: :choice }
const below_branch = Neighbors { has_over: true, under: none }
const between_outcomes = Neighbors { has_over: true, under: :chance }
const between_options = Neighbors { has_over: true, under: :choice }

test "a probability is above its branch" {
  expect read(each("25%", "0.25", "1/4", "(.25)", "p=0.25", "P = 25%"), above_outcome)
    == [:probability(ratio(1, 4))]
  expect read(each("25%", "1/4", "p=0.25"), between_outcomes) == [:probability(ratio(1, 4))]
}

test "a cost is below its branch" {
  phrase = each("2,000", "$2k", "(2000)", "cost 2k", "Cost: $2,000")
  expect read(phrase, each(below_branch, between_options, between_outcomes)) is [:cost(cost)]
    and cost.value == whole(2000)
}

test "a small number between branches is only in doubt above an outcome" {
  expect read("0.5", between_outcomes) is [:probability_or_cost(_)]
  expect read("0.5", between_options) is [:cost(_)]
  expect read(each("$0.50", "cost 0.5"), between_outcomes) is [:cost(_)]
}

test "a name is above its branch" {
  expect read(each("Win big 25%", "Win big (0.25)", "1/4 Win big"), between_outcomes)
    == [:probability(ratio(1, 4)), :name("Win big")]
  expect read("Tier 1", above_outcome) == [:name("Tier 1")]
  expect read("Discount 10%", above_option) == [:name("Discount 10%")]
  expect read("worth a try", above_option) == [:name("worth a try")]
}

test "a value that an earlier run worked out is skipped" {
  expect read(each("worth ~-$3.33", "worth 5 (best)"), above_outcome) == [:value]
}

test "a figure that no run would have written there isn't skipped" {
  expect read("worth 500", below_branch) fails Misfit.not_a_cost
  expect read("worth 25%", above_outcome) == [:probability(ratio(1, 4)), :name("worth")]
}

test "a probability that was filled in is kept, unless it's been taken out" {
  expect read("2/3 (filled in)", above_outcome) == [:filled_in(ratio(2, 3))]
  expect read("0.5 (filled in)", between_outcomes) == [:filled_in(ratio(1, 2))]
  expect read(each("?", "? (filled in)", "(filled in)"), above_outcome) == [:left_out]
  expect read(
    each("50 (filled in)", "$1 (filled in)"),
    between_outcomes,
  ) fails Misfit.not_a_probability
  expect read("5O% (filled in)", above_outcome) fails Misfit.not_a_figure
  expect read("50% (filled in)", above_option) fails Misfit.probability_of_option
  expect read("50% (filled in)", below_branch) fails Misfit.probability_below
}

expect read("5", Neighbors { has_over: false, under: none }) fails Misfit.unattached
expect read("3O%", above_outcome) fails Misfit.not_a_figure
expect read("20 000", above_option) fails Misfit.not_a_figure
expect read("Win 25 %", above_outcome) == [:probability(ratio(1, 4)), :name("Win")]
expect read("1,5", between_options) fails Misfit.not_a_figure
expect read("legal 500", below_branch) fails Misfit.not_a_cost
expect read("legal 500", between_options) fails Misfit.name_or_cost
expect read("p=$1", below_branch) fails Misfit.not_a_cost
expect read("cost 30%", below_branch) fails Misfit.not_a_cost
expect read("$500", above_outcome) fails Misfit.cost_above
expect read("-500", below_branch) fails Misfit.negative_cost
expect read("30%", below_branch) fails Misfit.probability_below
expect read("30%", between_options) fails Misfit.probability_of_option
expect read("30", above_outcome) fails Misfit.not_a_probability
expect read("130%", between_outcomes) fails Misfit.not_a_probability
expect read("-0.1", above_outcome) fails Misfit.not_a_probability

test "a number that's marked as money is a cost or is reported, however it's spaced" {
  (before, after) = each(
    ("cost ", ""),
    ("Costs: ", ""),
    ("$ ", ""),
    ("USD ", ""),
    ("", " €"),
    ("", " M€"),
    ("", " k"),
    ("", " M"),
    ("", " bn."),
    ("about ", " Million"),
    ("(cost ", " m)"),
  )

  phrase = "{before}{each("0.5", ".25", "1.0", "1/2")}{after}{each("", " extra")}"
  found = read(phrase, each(between_outcomes, above_outcome)) catch _ { return }
  expect found is [:cost(_)]
}

test "words beside a probability don't make it money" {
  words = each("Low cost", "Cost overrun", "Plan B", "Win $5M", "Millions")
  expect read("{words} {each("25%", "0.25", "p=0.25")}", above_outcome)
    == [:probability(ratio(1, 4)), :name(words)]
  expect read(each("25% B", "p=0.25 B", "B 0.25"), between_outcomes)
    == [:probability(ratio(1, 4)), :name("B")]
}
