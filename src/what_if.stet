// What a tree would be worth if one of its estimates were different. This is the meaning of a flip
// point, so it's kept apart from the search for them, and starts again from the tree's figures.
import ./exact { Exactly, is_less, minus, over, plus, times, whole_number }
import ./fraction { Fraction }
import ./odds
import ./rollback { Branch, Fork }
import ./sketch { BranchId }

part proofs/responses

pub type Estimate = probability | cost | payoff

// If the branch has no such estimate, this changes nothing.
pub spec data Change { branch: BranchId, estimate: Estimate, to: Exactly }

pub spec fn Change.is_possible(self) -> Bool {
  match @estimate {
    :probability => not is_less(@to, whole_number(0)) and not is_less(whole_number(1), @to)
    :cost => not is_less(@to, whole_number(0))
    :payoff => true
  }
}

pub spec fn Change.is_of(self, branch: Branch, estimate: Estimate) -> Bool {
  @branch == branch.id and @estimate == estimate
}

// How many branches have this id, counting this one and all that follow it.
pub spec fn count_from(branch: Branch, id: BranchId) -> Int {
  claim result >= 0

  own = if branch.id == id { 1 } else { 0 }
  if branch.to is :fork(next) { own + count_after(next, id) } else { own }
}

pub spec fn count_after(fork: Fork, id: BranchId) -> Int {
  claim result >= 0

  fork.branches.sum(branch => count_from(branch, id))
}

spec fn highest(values: [Exactly]) -> Exactly {
  claim values.size == 0 or values.has(result)
  claim every value in values { not is_less(result, value) }

  last = values.last() else return whole_number(0)
  before = highest(values[..values.size - 1])
  if values.size > 1 and is_less(last, before) { before } else { last }
}

spec fn weighted(weights: [Exactly], values: [Exactly]) -> Exactly {
  if weights.size == 0 or values.size == 0 { return whole_number(0) }
  plus(
    weighted(weights[..weights.size - 1], values[..values.size - 1]),
    times(weights[weights.size - 1], values[values.size - 1]),
  )
}

// The other outcomes keep their proportions, or share equally if they're all at 0.
spec fn rebalanced(shares: [Exactly], moved: Int, to: Exactly) -> [Exactly] {
  require 0 <= moved < shares.size, shares.size > 1

  (left_before, left) = (minus(whole_number(1), shares[moved]), minus(whole_number(1), to))
  others = if left_before == whole_number(0) {
    shares.map(_ => over(left, whole_number(shares.size - 1)))
  } else {
    shares.map(share => times(over(left, left_before), share))
  }

  others.with_item_at(moved, to)
}

spec fn shares_if(event: Fork, change: Change) -> [Exactly] {
  shares = event.branches.map(outcome => outcome.probability.exactly())
  moved =
    event.branches.find_where(outcome => change.is_of(outcome, :probability)) else return shares
  if shares.size > 1 { rebalanced(shares, moved, change.to) } else { shares }
}

pub spec fn value_if(branch: Branch, change: Change) -> Exactly {
  cost = if change.is_of(branch, :cost) and branch.cost is not none {
    change.to
  } else {
    rollback.charge(branch.cost)
  }

  after = match branch.to {
    :payoff(amount) => if change.is_of(branch, :payoff) { change.to } else { amount.exactly() }
    :fork(next) => worth_if(next, change)
  }

  minus(after, cost)
}

pub spec fn worth_if(fork: Fork, change: Change) -> Exactly {
  values = fork.branches.map(branch => value_if(branch, change))
  match fork.kind {
    :choice => highest(values)
    :chance => weighted(shares_if(fork, change), values)
  }
}

// Whether no other option would be worth more.
pub spec fn is_best_if(decision: Fork, option: Branch, change: Change) -> Bool {
  every other in decision.branches {
    not is_less(value_if(option, change), value_if(other, change))
  }
}

// Whether some option would gain its mark or lose it.
pub spec fn changes_choice(decision: Fork, change: Change) -> Bool {
  any option in decision.branches {
    is_best_if(decision, option, change) != decision.marks(option)
  }
}
