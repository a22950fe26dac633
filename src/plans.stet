// A plan picks one option at each square that it reaches. This follows one to its results.
import ./fraction { Fraction, whole }
import ./results { Result }
import ./rollback { Branch, Fork }

// What to do at a fork, and at each fork after it.
pub type Plan =
  | stop  // at a tip, or after an outcome that can't happen
  | pick(at: Size, is_tied: Bool, then: Plan)
  | wait(List<Plan>)  // one for each outcome of a circle

fn add_endings_after(
  branch: Branch,
  plan: Plan,
  spent_before: Fraction,
  chance: Fraction,
  edit endings: List<Result>,
) {
  spent = spent_before.add(branch.cost else whole(0))
  match branch.to {
    :payoff(amount) => endings.push(Result { amount: amount.sub(spent), chance, tips: [branch.id] })
    :fork(next) => add_endings(next, plan, spent, chance, edit endings)
  }
}

// The fork is reached with this chance, and this much has been spent on the way.
fn add_endings(
  fork: Fork,
  plan: Plan,
  spent: Fraction,
  chance: Fraction,
  edit endings: List<Result>,
) {
  match plan {
    :stop => panic("a plan covers every fork that it reaches")
    :pick(at, _, then) => add_endings_after(fork.branches[at], then, spent, chance, edit endings)
    :wait(plans) => for at, outcome in fork.branches {
      if outcome.probability.is_zero() { continue }
      add_endings_after(outcome, plans[at], spent, chance.mul(outcome.probability), edit endings)
    }
  }
}

// The results of following the plan from this fork, lowest first, with their tips top down.
pub fn results_from(fork: Fork, plan: Plan) -> List<Result> {
  var endings = List<Result>()
  add_endings(fork, plan, whole(0), whole(1), edit endings)
  results.tally(endings)
}

// The same from the start of a branch, supposing that it's taken.
pub fn results_after(branch: Branch, plan: Plan) -> List<Result> {
  var endings = List<Result>()
  add_endings_after(branch, plan, whole(0), whole(1), edit endings)
  results.tally(endings)
}
