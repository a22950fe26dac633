// Ways to build trees, and a slow model of their values, for the other modules' tests.
import random
import ./fraction { Fraction, whole }
import ./report { Risk }
import ./sketch { Branch, BranchId, Fork, Kind, Node, Place }

pub fn ratio(top: Int, bottom: Int) -> Fraction {
  whole(top).div(whole(bottom)) else panic("a test divided by 0")
}

pub fn pays(amount: Int) -> Node { :payoff(whole(amount)) }

pub fn branch(
  take to: Node,
  take probability: Fraction? = none,
  cost: Int? = none,
  name: Str = "",
) -> Branch {
  Branch { id: 0, name, probability, cost: cost.map(amount => whole(amount)), to }
}

pub fn fork(kind: Kind, take branches: List<Branch>, name: Str = "") -> Fork {
  Fork { kind, name, place: Place { line: 1, column: 1 }, branches }
}

// Each thing that the options can ask for at the end of a report.
pub const risks: List<Risk> = [:left_out, :shown, :with_limit(whole(1))]

const names: List<Text> = ["", "Win", "Win", "Bid $5 (low)", "Plan 2", "契約 - café"]

// The numbers are small, so that ties, and probabilities of 0 and 1, are common.
fn random_fork(edit dice: random.Rng, levels: Int, is_narrow: Bool) -> Fork {
  // A later choice often hides what follows it, so a narrow tree has fewer of them.
  kind: Kind = if dice.below(if is_narrow { 3 } else { 2 }) == 0 { :choice } else { :chance }
  count = [2, 2, 3, 1][dice.below(4)]
  var weights = List<Int>()
  for _ in 0..count { weights.push(dice.below(4)) }
  if weights.sum() == 0 { weights.fill(1) }

  // The long path is a likely one, or little at its far end would matter.
  spine = if is_narrow { some(dice.below(count)) } else { none }
  if spine is some(at) { weights[at] *= 8 }

  left_blank = dice.below(count + 1)
  var branches = List<Branch>()
  for at, weight in weights {
    probability = if kind is :chance and at != left_blank {
      some(ratio(weight, weights.sum()))
    } else {
      none
    }

    cost = if dice.below(2) == 0 { none } else { some(dice.below(4)) }
    name = names[dice.below(names.size)]
    to: Node = if levels > 1 and (if is_narrow { at == spine } else { dice.below(3) > 0 }) {
      :fork(random_fork(edit dice, levels - 1, is_narrow))
    } else {
      pays(dice.below(7) - 2)
    }

    branches.push(branch(to, probability, cost, name))
  }

  fork(kind, branches, names[dice.below(names.size)])
}

// Makes a tree with no rejected event, and up to three forks on a path.
pub fn generated_tree(seed: u32) -> Fork {
  var dice = random.new(seed)
  numbered(random_fork(edit dice, 3, is_narrow: false))
}

// The same, with four to nine forks, all on one path, which keeps the model quick.
pub fn deep_tree(seed: u32) -> Fork {
  var dice = random.new(seed)
  levels = 4 + dice.below(6)
  numbered(random_fork(edit dice, levels, is_narrow: true))
}

// Makes a tree of either sort.
pub fn any_tree(seed: u32, is_deep: Bool) -> Fork {
  if is_deep { deep_tree(seed) } else { generated_tree(seed) }
}

fn numbered(take root: Fork) -> Fork {
  var count: Size = 0
  number_branches(edit root, edit count)
  root
}

fn number_branches(edit from: Fork, edit count: Size) {
  for edit taken in from.branches {
    taken.id = count
    count += 1
    if edit taken.to is :fork(next) { number_branches(edit next, edit count) }
  }
}

pub fn model_probability(event: Fork, outcome: Branch) -> Fraction {
  var rest = whole(1)
  for other in event.branches { rest = rest.sub(other.probability else whole(0)) }
  outcome.probability else rest
}

// The model doesn't work backward. It carries the costs forward along each path, takes them from
// the payoff at the tip, and returns the average result of every possible plan of choices.
fn plan_results(taken: Branch, spent_before: Fraction) -> List<Fraction> {
  spent = spent_before.add(taken.cost else whole(0))
  next = match taken.to {
    :payoff(amount) => return [amount.sub(spent)]
    :fork(next) => next
  }

  if next.kind is :choice {
    return next.branches.flat_map(option => plan_results(option, spent))
  }

  var plans: List<Fraction> = [whole(0)]
  for outcome in next.branches {
    weighted = plan_results(outcome, spent).map(plan => plan.mul(model_probability(next, outcome)))
    plans = plans.flat_map(plan => weighted.map(more => plan.add(more)))
  }

  plans
}

pub fn model_value(taken: Branch) -> Fraction {
  plans = plan_results(taken, whole(0))
  var best = plans[0]
  for plan in plans {
    if best.is_below(plan) { best = plan }
  }

  best
}

// Says for each option whether it should be marked.
pub fn model_marks(decision: Fork) -> List<Bool> {
  values = decision.branches.map(option => model_value(option))
  values.map(value => not values.any(other => value.is_below(other)))
}

// Gives each branch a name that shows its id, so that a test can tell which one a report means.
pub fn name_by_id(edit from: Fork) {
  from.name = ""
  for edit taken in from.branches {
    taken.name = name_of(taken.id)
    if edit taken.to is :fork(next) { name_by_id(edit next) }
  }
}

pub fn name_of(id: BranchId) -> Text { "B{id}" }
