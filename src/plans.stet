// A plan picks one option at each square that it reaches. This follows one to its results.
import ./exact { Exactly, minus, plus, times, whole_number }
import ./fraction { Fraction, whole }
import ./odds
import ./results { Result, are_affordable, average, is_affordable, total_chance }
import ./rollback { Branch, Fork, charge }

part proofs/endings

// What to do at a fork, and at each fork after it.
pub type Plan =
  | stop  // at a tip, or after an outcome that can't happen
  | pick(at: Size, is_tied: Bool, then: Plan)
  | wait(List<Plan>)  // one for each outcome of a circle

pub spec fn can_happen(outcome: Branch) -> Bool { outcome.probability.exactly() != whole_number(0) }

// Whether the plan picks an option at each square that it reaches.
pub spec fn is_plan_from(fork: Fork, plan: Plan) -> Bool {
  match plan {
    :stop => false
    :pick(at, _, then) =>
      fork.kind is :choice and at < fork.branches.size and is_plan_after(fork.branches[at], then)
    :wait(afterward) => fork.kind is :chance
      and afterward.size == fork.branches.size
      and every at, outcome in fork.branches {
        if can_happen(outcome) { is_plan_after(outcome, afterward[at]) }
      }
  }
}

pub spec fn is_plan_after(branch: Branch, plan: Plan) -> Bool {
  if branch.to is :fork(next) { is_plan_from(next, plan) } else { true }
}

// A plan's average result, when this much was spent on the way to the fork.
pub spec fn worth_from(fork: Fork, plan: Plan, spent: Exactly) -> Exactly {
  match plan {
    :pick(at, _, then) if at < fork.branches.size => worth_after(fork.branches[at], then, spent)
    :wait(afterward) => worth_of_first(fork, afterward, spent, fork.branches.size)
    else => whole_number(0)
  }
}

// What the first few outcomes add to it.
pub spec fn worth_of_first(event: Fork, afterward: [Plan], spent: Exactly, count: Int) -> Exactly {
  if not (0 < count <= event.branches.size and count <= afterward.size) { return whole_number(0) }
  before = worth_of_first(event, afterward, spent, count - 1)
  last = event.branches[count - 1]
  if not can_happen(last) { return before }
  plus(before, times(last.probability.exactly(), worth_after(last, afterward[count - 1], spent)))
}

pub spec fn worth_after(branch: Branch, plan: Plan, spent_before: Exactly) -> Exactly {
  spent = plus(spent_before, charge(branch.cost))
  match branch.to {
    :payoff(amount) => minus(amount.exactly(), spent)
    :fork(next) => worth_from(next, plan, spent)
  }
}

// Whether no tip that the plan can reach loses more than the limit.
pub spec fn keeps_limit_from(fork: Fork, plan: Plan, spent: Exactly, max_loss: Fraction?) -> Bool {
  match plan {
    :pick(at, _, then) if at < fork.branches.size =>
      keeps_limit_after(fork.branches[at], then, spent, max_loss)
    :wait(afterward) if afterward.size == fork.branches.size => every at, outcome in fork.branches {
      if can_happen(outcome) { keeps_limit_after(outcome, afterward[at], spent, max_loss) }
    }
    else => false
  }
}

pub spec fn keeps_limit_after(
  branch: Branch,
  plan: Plan,
  spent_before: Exactly,
  max_loss: Fraction?,
) -> Bool {
  spent = plus(spent_before, charge(branch.cost))
  match branch.to {
    :payoff(amount) => is_affordable(minus(amount.exactly(), spent), max_loss)
    :fork(next) => keeps_limit_from(next, plan, spent, max_loss)
  }
}

fn add_endings_after(
  branch: Branch,
  plan: Plan,
  spent_before: Fraction,
  chance: Fraction,
  edit endings: List<Result>,
) {
  proved require is_plan_after(branch, plan)
  claim total_chance(endings) == plus(total_chance(old endings), chance.exactly())
  claim average(endings) == plus(
    average(old endings),
    times(chance.exactly(), worth_after(branch, plan, spent_before.exactly())),
  )
  claim every max_loss: Fraction? {
    are_affordable(endings, max_loss)
      == (are_affordable(old endings, max_loss)
        and keeps_limit_after(branch, plan, spent_before.exactly(), max_loss))
  }

  spent = spent_before.add(branch.cost else whole(0))
  match branch.to {
    :payoff(amount) => endings.push(Result { amount: amount.sub(spent), chance, tips: [branch.id] })
    :fork(next) => add_endings(next, plan, spent, chance, edit endings)
  }
}

// The fork is reached with this chance, and this much has been spent on the way.
fn add_endings(
  fork: Fork,
  plan: Plan,
  spent: Fraction,
  chance: Fraction,
  edit endings: List<Result>,
) {
  proved require is_plan_from(fork, plan)
  claim total_chance(endings) == plus(total_chance(old endings), chance.exactly())
  claim average(endings)
    == plus(average(old endings), times(chance.exactly(), worth_from(fork, plan, spent.exactly())))
  claim every max_loss: Fraction? {
    are_affordable(endings, max_loss)
      == (are_affordable(old endings, max_loss)
        and keeps_limit_from(fork, plan, spent.exactly(), max_loss))
  }

  proof nothing_is_added_yet(chance.exactly(), endings)
  match plan {
    :stop => panic("a plan covers every fork that it reaches")
    :pick(at, _, then) => add_endings_after(fork.branches[at], then, spent, chance, edit endings)
    :wait(afterward) => for at, outcome in fork.branches {
      invariant has_added_first(
        fork,
        afterward,
        spent.exactly(),
        chance.exactly(),
        at,
        old endings,
        endings,
      )

      proof outcome_adds_its_part(
        fork,
        afterward,
        spent.exactly(),
        chance.exactly(),
        at,
        old endings,
      )
      if outcome.probability.is_zero() { continue }
      outcome_chance = chance.mul(outcome.probability)
      add_endings_after(outcome, afterward[at], spent, outcome_chance, edit endings)
    }
  }
}

// The results of following the plan from this fork, lowest first, with their tips top down.
pub fn results_from(fork: Fork, plan: Plan) -> List<Result> {
  proved require is_plan_from(fork, plan)
  claim total_chance(result) == whole_number(1)
  claim average(result) == worth_from(fork, plan, whole_number(0))
  claim every max_loss: Fraction? {
    are_affordable(result, max_loss) == keeps_limit_from(fork, plan, whole_number(0), max_loss)
  }

  proof exact.zero_and_one_change_nothing(whole_number(1))
  proof exact.zero_and_one_change_nothing(worth_from(fork, plan, whole_number(0)))
  var endings = List<Result>()
  add_endings(fork, plan, whole(0), whole(1), edit endings)
  results.tally(endings)
}

// The same from the start of a branch, supposing that it's taken.
pub fn results_after(branch: Branch, plan: Plan) -> List<Result> {
  proved require is_plan_after(branch, plan)

  var endings = List<Result>()
  add_endings_after(branch, plan, whole(0), whole(1), edit endings)
  results.tally(endings)
}
