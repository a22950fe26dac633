// Finds the best plans, working back from the tips.
import ./fraction { Fraction, whole }
import ./plans { Plan }
import ./results { Result }
import ./rollback { Branch, Fork }

// A plan for a whole tree, and what it may come to.
pub type Prospect {
  pub readonly plan: Plan,
  pub readonly worth: Fraction,
  pub readonly results: List<Result>,
}

// A plan for part of a tree. Its worth is its average result, so it counts the costs to its left.
data Rated { plan: Plan, worth: Fraction }

// An option of a square, with the best plan after it.
data Candidate { at: Size, then: Plan }

fn best_after(branch: Branch, spent_before: Fraction) -> Rated {
  spent = spent_before.add(branch.cost else whole(0))
  match branch.to {
    :payoff(amount) => Rated { plan: :stop, worth: amount.sub(spent) }
    :fork(next) => best_from(next, spent)
  }
}

fn best_from(fork: Fork, spent: Fraction) -> Rated {
  match fork.kind {
    :choice => best_at_choice(fork, spent)
    :chance => best_at_event(fork, spent)
  }
}

fn best_at_event(event: Fork, spent: Fraction) -> Rated {
  var afterward = List<Plan>(), worth = whole(0)
  for outcome in event.branches {
    if outcome.probability.is_zero() {
      afterward.push(:stop)
    } else {
      found = best_after(outcome, spent)
      worth = worth.add(outcome.probability.mul(found.worth))
      afterward.push(take found.plan)
    }
  }

  Rated { plan: :wait(afterward), worth }
}

// Returns the position of the safest, or of the first of several that are equally safe.
fn find_safest(decision: Fork, tied: [Candidate]) -> Size {
  var safest: Size = 0, safest_results = List<Result>()
  for at, candidate in tied {
    own = plans.results_after(decision.branches[candidate.at], candidate.then)
    if at == 0 or results.is_safer(own, safest_results) {
      safest = at
      safest_results = own
    }
  }

  safest
}

fn best_at_choice(decision: Fork, spent: Fraction) -> Rated {
  var leaders = List<Candidate>(), worth = whole(0)
  for at, option in decision.branches {
    found = best_after(option, spent)
    if leaders.is_empty() or worth.is_below(found.worth) {
      leaders.clear()
      worth = found.worth
    }

    if found.worth == worth { leaders.push(Candidate { at, then: take found.plan }) }
  }

  is_tied = leaders.size > 1
  chosen = leaders.remove(if is_tied { find_safest(decision, leaders) } else { 0 })
  Rated { plan: :pick(chosen.at, is_tied, take chosen.then), worth }
}

fn prospect_of(root: Fork, take rated: Rated) -> Prospect {
  Prospect { results: plans.results_from(root, rated.plan), plan: rated.plan, worth: rated.worth }
}

pub fn best(root: Fork) -> Prospect { prospect_of(root, best_from(root, whole(0))) }

// The best plan that starts with this option of the root.
pub fn best_with_option(root: Fork, at: Size) -> Prospect {
  require root.kind is :choice, at < root.branches.size

  found = best_after(root.branches[at], whole(0))
  prospect_of(root, Rated { plan: :pick(at, false, take found.plan), worth: found.worth })
}
