// A slow model of plans, as README.md describes them. It lists every plan that a tree has, and
// compares them whole, so it never works backward.
import ./fraction { Fraction, whole }
import ./helpers { model_probability }
import ./sketch { Branch, BranchId, Fork }

pub data Way { tip: BranchId, amount: Fraction, chance: Fraction }

// A square is known by its first option.
pub data Pick { square: BranchId, option: BranchId }

// Both lists are in the order of the page.
pub data Listed { picks: List<Pick> = [], ways: List<Way> = [] }

fn plans_after(taken: Branch, spent_before: Fraction, chance: Fraction) -> List<Listed> {
  spent = spent_before.add(taken.cost else whole(0))
  match taken.to {
    :payoff(paid) => [Listed { ways: [Way { tip: taken.id, amount: paid.sub(spent), chance }] }]
    :fork(next) => plans_from(next, spent, chance)
  }
}

fn plans_from(fork: Fork, spent: Fraction, chance: Fraction) -> List<Listed> {
  if fork.kind is :choice {
    return fork.branches.flat_map(option => {
      first = Pick { square: fork.branches[0].id, option: option.id }
      plans_after(option, spent, chance).map(rest => Listed { ..rest, picks: [first] + rest.picks })
    })
  }

  var plans: List<Listed> = [Listed {}]
  for outcome in fork.branches {
    share = model_probability(fork, outcome)
    if share.is_zero() { continue }
    later = plans_after(outcome, spent, chance.mul(share))
    plans = plans.flat_map(plan => later.map(more => Listed {
      picks: plan.picks + more.picks,
      ways: plan.ways + more.ways,
    }))
  }

  plans
}

// Of two plans, the one with the upper option at the first square where they differ comes first.
pub fn all(root: Fork) -> List<Listed> { plans_from(root, whole(0), whole(1)) }

pub fn starting_with(root: Fork, option: Branch) -> List<Listed> {
  all(root).filter(plan => plan.picks[0].option == option.id)
}

pub fn within(root: Fork, max_loss: Fraction) -> List<Listed> {
  all(root).filter(plan => plan.ways.all(way => not way.amount.add(max_loss).is_negative()))
}

pub fn Listed.worth(self) -> Fraction {
  var sum = whole(0)
  for way in @ways { sum = sum.add(way.amount.mul(way.chance)) }
  sum
}

pub fn Listed.chance_that(self, is_counted: fn(Fraction) -> Bool) -> Fraction {
  var sum = whole(0)
  for way in @ways {
    if is_counted(way.amount) { sum = sum.add(way.chance) }
  }

  sum
}

// Each amount once, lowest first.
pub fn amounts(ways: [Way]) -> List<Fraction> {
  var found = List<Fraction>()
  for way in ways {
    if not found.has(way.amount) {
      found.insert(found.count(lower => lower.is_below(way.amount)), way.amount)
    }
  }

  found
}

pub fn Listed.tips_with(self, amount: Fraction) -> List<BranchId> {
  @ways.filter(way => way.amount == amount).map(way => way.tip)
}

fn Listed.is_better_than(self, other: Listed) -> Bool {
  if @worth() != other.worth() { return other.worth().is_below(@worth()) }
  for amount in amounts(@ways + other.ways) {
    (own, others) = (@chance_that(x => x == amount), other.chance_that(x => x == amount))
    if own != others { return own.is_below(others) }
  }

  false
}

pub fn best(plans: [Listed]) -> Listed {
  var found = plans[0]
  for plan in plans {
    if plan.is_better_than(found) { found = plan }
  }

  found
}

// Whether one of the plans is worth as much as this one, with another option at that square.
pub fn Listed.has_tie(self, pick: Pick, plans: [Listed]) -> Bool {
  plans.any(
    rival => rival.picks.any(other => other.square == pick.square and other.option != pick.option)
      and rival.worth() == @worth()
  )
}
