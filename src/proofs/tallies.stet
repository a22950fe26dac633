// Sorting results and joining equal ones changes neither their total chance nor their average.
part of results

proof fn one_splits_off(results: [Result], at: Int) {
  require 0 <= at < results.size

  spec one = results[at]
  claim total_chance(results) == plus(total_chance(results.without(at)), one.chance.exactly())
  claim average(results)
    == plus(average(results.without(at)), times(one.chance.exactly(), one.amount.exactly()))

  (before, last) = (results[..results.size - 1], results[results.size - 1])
  if at < before.size {
    one_splits_off(before, at)
    exact.last_terms_swap(
      total_chance(before.without(at)),
      one.chance.exactly(),
      last.chance.exactly(),
    )
    exact.last_terms_swap(
      average(before.without(at)),
      times(one.chance.exactly(), one.amount.exactly()),
      times(last.chance.exactly(), last.amount.exactly()),
    )
  }
}

proof fn order_is_ignored(a: [Result], b: [Result]) {
  require is_permutation(a, b)
  decreases a.size
  claim total_chance(a) == total_chance(b), average(a) == average(b)

  if a.last() is some(last) {
    at = b.find_where(other => identical(other, last)) else b.size
    one_splits_off(b, at)
    order_is_ignored(a[..a.size - 1], b.without(at))
  }
}

proof fn chances_join(results: [Result], ending: Result) {
  require results.size > 0

  spec before = results[..results.size - 1]
  spec chance = plus(results[results.size - 1].chance.exactly(), ending.chance.exactly())
  spec amount = results[results.size - 1].amount.exactly()
  claim plus(total_chance(before), chance) == plus(total_chance(results), ending.chance.exactly())
  claim plus(average(before), times(chance, amount))
    == plus(average(results), times(ending.chance.exactly(), amount))

  (first, second) = (results[results.size - 1].chance.exactly(), ending.chance.exactly())

  // Both sums are regrouped in the same way, and then the amount is factored out of the average.
  exact.plus_associates(total_chance(before), first, second)
  exact.plus_associates(average(before), times(first, amount), times(second, amount))
  exact.times_distributes(amount, first, second)
}
