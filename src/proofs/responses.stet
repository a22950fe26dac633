// How a fork's value responds to a change in one estimate after it.
part of what_if

// Which of the fork's branches has this id or leads to it. It's past the end if none does.
pub spec fn holder(fork: Fork, id: BranchId) -> Int {
  opaque

  claim 0 <= result <= fork.branches.size
  claim (result == fork.branches.size) == (count_after(fork, id) == 0)
  claim if count_after(fork, id) <= 1 {
    every at, branch in fork.branches {
      count_from(branch, id) == if at == result { 1 } else { 0 }
    }
  }

  fork.branches.find_where(branch => count_from(branch, id) > 0) else fork.branches.size
}

spec fn shares_of(branches: [Branch]) -> [Exactly] {
  branches.map(branch => branch.probability.exactly())
}

spec fn values_of(branches: [Branch]) -> [Exactly] {
  branches.map(branch => branch.value.exactly())
}

proof fn weighted_sums_agree(branches: [Branch]) {
  claim weighted(shares_of(branches), values_of(branches)) == rollback.weighted_sum(branches)

  if branches.size > 0 {
    before = branches[..branches.size - 1]
    weighted_sums_agree(before)
  }
}

pub proof fn branch_is_unaffected(branch: Branch, change: Change) {
  require count_from(branch, change.branch) == 0
  claim value_if(branch, change) == branch.value.exactly()

  if branch.to is :fork(next) { fork_is_unaffected(next, change) }
}

pub proof fn fork_is_unaffected(fork: Fork, change: Change) {
  require count_after(fork, change.branch) == 0
  claim worth_if(fork, change) == fork.value.exactly()

  prove every branch in fork.branches { count_from(branch, change.branch) == 0 }
  prove every branch in fork.branches { value_if(branch, change) == branch.value.exactly() } by {
    branch_is_unaffected(branch, change)
  }

  prove fork.branches.map(branch => value_if(branch, change)) == values_of(fork.branches)
  prove shares_if(fork, change) == shares_of(fork.branches)

  weighted_sums_agree(fork.branches)
}

// The weighted sum of all the values but one.
spec fn weighted_without(weights: [Exactly], values: [Exactly], left_out: Int) -> Exactly {
  if weights.size == 0 or values.size == 0 { return whole_number(0) }
  before = weighted_without(weights[..weights.size - 1], values[..values.size - 1], left_out)
  if weights.size - 1 == left_out { return before }
  plus(before, times(weights[weights.size - 1], values[values.size - 1]))
}

proof fn one_term_splits_off(weights: [Exactly], values: [Exactly], at: Int) {
  require weights.size == values.size, at >= 0
  claim weighted(weights, values)
    == if at < weights.size {
      plus(weighted_without(weights, values, at), times(weights[at], values[at]))
    } else {
      weighted_without(weights, values, at)
    }

  last = weights.size - 1
  if last >= 0 {
    one_term_splits_off(weights[..last], values[..last], at)
    if at < last {
      exact.last_terms_swap(
        weighted_without(weights[..last], values[..last], at),
        times(weights[at], values[at]),
        times(weights[last], values[last]),
      )
    }
  }
}

proof fn other_terms_scale(
  weights: [Exactly],
  values: [Exactly],
  new_weights: [Exactly],
  new_values: [Exactly],
  at: Int,
  factor: Exactly,
) {
  require weights.size == values.size,
    new_weights.size == values.size,
    new_values.size == values.size
  require every i in 0..values.size {
    i == at or new_weights[i] == times(factor, weights[i]) and new_values[i] == values[i]
  }

  claim weighted_without(new_weights, new_values, at)
    == times(factor, weighted_without(weights, values, at))

  last = weights.size - 1
  if last >= 0 {
    other_terms_scale(
      weights[..last],
      values[..last],
      new_weights[..last],
      new_values[..last],
      at,
      factor,
    )
    exact.times_distributes(
      factor,
      weighted_without(weights[..last], values[..last], at),
      times(weights[last], values[last]),
    )
    exact.times_associates(factor, weights[last], values[last])
  }
}

// What the other outcomes add to the event's value.
pub spec fn others_part(event: Fork, at: Int) -> Exactly {
  opaque
  weighted_without(shares_of(event.branches), values_of(event.branches), at)
}

pub proof fn others_are_unaffected(fork: Fork, change: Change) {
  require count_after(fork, change.branch) <= 1
  claim every at, branch in fork.branches {
    at == holder(fork, change.branch) or value_if(branch, change) == branch.value.exactly()
  } by {
    branch_is_unaffected(branch, change)
  }
}

pub proof fn event_is_a_line(event: Fork, at: Int) {
  require event.kind is :chance, 0 <= at < event.branches.size
  claim event.value.exactly() == exact.line(
    others_part(event, at),
    event.branches[at].probability.exactly(),
    event.branches[at].value.exactly(),
  )

  outcome = event.branches[at]
  weighted_sums_agree(event.branches)
  one_term_splits_off(shares_of(event.branches), values_of(event.branches), at)
  exact.plus_commutes(
    others_part(event, at),
    times(outcome.probability.exactly(), outcome.value.exactly()),
  )
}

pub spec fn moves_probability(event: Fork, outcome: Branch, change: Change) -> Bool {
  change.is_of(outcome, :probability) and event.branches.size > 1
}

// An event's value is a straight line in each outcome's value.
pub proof fn event_follows_outcome(event: Fork, at: Int, change: Change) {
  require event.kind is :chance, 0 <= at < event.branches.size
  require count_after(event, change.branch) <= 1, holder(event, change.branch) == at
  require not moves_probability(event, event.branches[at], change)

  spec outcome = event.branches[at]
  claim event.value.exactly()
    == exact.line(others_part(event, at), outcome.probability.exactly(), outcome.value.exactly())
  claim worth_if(event, change)
    == exact.line(others_part(event, at), outcome.probability.exactly(), value_if(outcome, change))

  shares = shares_of(event.branches)
  values = event.branches.map(branch => value_if(branch, change))
  event_is_a_line(event, at)
  others_are_unaffected(event, change)
  only_the_holder_has_the_id(event, change.branch)
  prove shares_if(event, change) == shares
  prove every share in shares { times(whole_number(1), share) == share } by {
    exact.times_zero_and_one(share)
  }

  other_terms_scale(shares, values_of(event.branches), shares, values, at, whole_number(1))
  exact.times_zero_and_one(others_part(event, at))
  one_term_splits_off(shares, values, at)
  exact.plus_commutes(others_part(event, at), times(shares[at], values[at]))
}

proof fn total_is_at_least(shares: [Fraction], first: Int, second: Int) {
  require every share in shares { not is_less(share.exactly(), whole_number(0)) }
  require 0 <= first < second
  claim not is_less(odds.total(shares), whole_number(0))
  claim if first < shares.size { not is_less(odds.total(shares), shares[first].exactly()) }
  claim if second < shares.size {
    not is_less(odds.total(shares), plus(shares[first].exactly(), shares[second].exactly()))
  }

  if shares.size > 0 {
    before = odds.total(shares[..shares.size - 1])
    last = shares[shares.size - 1].exactly()
    total_is_at_least(shares[..shares.size - 1], first, second)
    exact.adding_never_lowers(before, last)
    exact.adding_never_lowers(last, before)
    if first < shares.size {
      exact.plus_keeps_order(before, shares[first].exactly(), last)
    }
  }
}

proof fn one_certainty_leaves_nothing(event: Fork, at: Int, other: Int) {
  require event.kind is :chance, 0 <= at < event.branches.size, 0 <= other < event.branches.size
  require event.branches[at].probability.exactly() == whole_number(1), other != at
  claim event.branches[other].probability.exactly() == whole_number(0)

  share = event.branches[other].probability.exactly()
  total_is_at_least(
    event.branches.map(branch => branch.probability),
    min(at, other),
    max(at, other),
  )
  exact.adding_never_lowers(whole_number(1), share)
}

proof fn equal_weights_add_up(ones: [Exactly], values: [Exactly], amounts: [Fraction]) {
  require ones.size == amounts.size, values.size == amounts.size
  require every i, amount in amounts {
    ones[i] == whole_number(1) and values[i] == amount.exactly()
  }

  claim weighted(ones, values) == odds.total(amounts)

  last = amounts.size - 1
  if last >= 0 {
    equal_weights_add_up(ones[..last], values[..last], amounts[..last])
    exact.times_zero_and_one(values[last])
  }
}

// The event's value if this outcome's probability were 0.
pub spec fn average_without(event: Fork, outcome: Branch) -> Exactly {
  opaque

  require event.branches.size > 1

  (share, value) = (outcome.probability.exactly(), outcome.value.exactly())
  left = minus(whole_number(1), share)
  if left != whole_number(0) {
    return over(minus(event.value.exactly(), times(share, value)), left)
  }

  sum = odds.total(event.branches.map(branch => branch.value))
  over(minus(sum, value), whole_number(event.branches.size - 1))
}

// What the others add, if they're left with `left` and were not all at 0.
proof fn others_keep_proportions(event: Fork, at: Int, to: Exactly) {
  require event.kind is :chance, 0 <= at < event.branches.size, event.branches.size > 1

  spec left_before = minus(whole_number(1), event.branches[at].probability.exactly())
  spec average = average_without(event, event.branches[at])

  require left_before != whole_number(0)

  claim others_part(event, at) == times(left_before, average)
  claim weighted_without(
    rebalanced(shares_of(event.branches), at, to),
    values_of(event.branches),
    at,
  ) == times(minus(whole_number(1), to), average)

  (shares, values) = (shares_of(event.branches), values_of(event.branches))
  factor = over(minus(whole_number(1), to), left_before)
  event_is_a_line(event, at)
  exact.plus_commutes(times(shares[at], values[at]), others_part(event, at))
  exact.minus_undoes_plus(others_part(event, at), times(shares[at], values[at]))
  prove average == over(others_part(event, at), left_before)
  exact.times_commutes(left_before, average)
  other_terms_scale(shares, values, rebalanced(shares, at, to), values, at, factor)
  exact.times_associates(factor, left_before, average)
}

proof fn others_share_equally(event: Fork, at: Int, to: Exactly) {
  require event.kind is :chance, 0 <= at < event.branches.size, event.branches.size > 1

  spec left_before = minus(whole_number(1), event.branches[at].probability.exactly())
  spec average = average_without(event, event.branches[at])

  require left_before == whole_number(0)

  claim others_part(event, at) == times(left_before, average)
  claim weighted_without(
    rebalanced(shares_of(event.branches), at, to),
    values_of(event.branches),
    at,
  ) == times(minus(whole_number(1), to), average)

  (shares, values) = (shares_of(event.branches), values_of(event.branches))
  exact.difference_shows_order(whole_number(1), shares[at])
  prove every i in 0..shares.size { i == at or shares[i] == whole_number(0) } by {
    one_certainty_leaves_nothing(event, at, i)
  }

  exact.times_zero_and_one(whole_number(0))
  other_terms_scale(shares, values, shares, values, at, whole_number(0))
  exact.times_zero_and_one(others_part(event, at))
  exact.times_zero_and_one(average)

  ones = shares.map(_ => whole_number(1))
  count = whole_number(shares.size - 1)
  factor = over(minus(whole_number(1), to), count)
  equal_weights_add_up(ones, values, event.branches.map(branch => branch.value))
  one_term_splits_off(ones, values, at)
  exact.times_zero_and_one(values[at])
  exact.minus_undoes_plus(weighted_without(ones, values, at), values[at])
  prove average == over(weighted_without(ones, values, at), count)
  exact.times_zero_and_one(factor)
  exact.times_commutes(factor, whole_number(1))
  other_terms_scale(ones, values, rebalanced(shares, at, to), values, at, factor)
  exact.times_commutes(count, average)
  exact.times_associates(factor, count, average)
}

// An event's value is a straight line in each outcome's probability.
pub proof fn event_follows_probability(event: Fork, at: Int, change: Change) {
  require event.kind is :chance, 0 <= at < event.branches.size
  require count_after(event, change.branch) <= 1, holder(event, change.branch) == at
  require moves_probability(event, event.branches[at], change)

  spec outcome = event.branches[at]
  spec average = average_without(event, outcome)
  spec slope = minus(outcome.value.exactly(), average)
  claim value_if(outcome, change) == outcome.value.exactly()
  claim event.value.exactly() == exact.line(average, slope, outcome.probability.exactly())
  claim worth_if(event, change) == exact.line(average, slope, change.to)

  (shares, values) = (shares_of(event.branches), values_of(event.branches))
  if outcome.to is :fork(next) { fork_is_unaffected(next, change) }
  prove value_if(outcome, change) == outcome.value.exactly()
  others_are_unaffected(event, change)
  prove event.branches.map(branch => value_if(branch, change)) == values
  only_the_holder_has_the_id(event, change.branch)
  prove shares_if(event, change) == rebalanced(shares, at, change.to)
  if minus(whole_number(1), shares[at]) == whole_number(0) {
    others_share_equally(event, at, change.to)
  } else {
    others_keep_proportions(event, at, change.to)
  }

  one_term_splits_off(rebalanced(shares, at, change.to), values, at)
  exact.blend_is_a_line(average, values[at], change.to)
  event_is_a_line(event, at)
  exact.plus_commutes(times(shares[at], values[at]), others_part(event, at))
  exact.blend_is_a_line(average, values[at], shares[at])
}

pub proof fn only_the_holder_has_the_id(fork: Fork, id: BranchId) {
  require count_after(fork, id) <= 1
  claim every at, branch in fork.branches { at == holder(fork, id) or branch.id != id } by {
    unfold count_from(branch, id)
  }
}

pub proof fn choice_takes_the_highest(decision: Fork, change: Change) {
  require decision.kind is :choice
  claim any option in decision.branches { value_if(option, change) == worth_if(decision, change) }
  claim every option in decision.branches {
    not is_less(worth_if(decision, change), value_if(option, change))
  }
}
