// Finds the best plans, working back from the tips.
//
// A limit on the loss applies to each tip by itself, and only one way leads to a tip. So the best
// plan that keeps it is made of the best parts that keep it.
import ./fraction { Fraction, whole }
import ./plans { Plan }
import ./results { Result }
import ./rollback { Branch, Fork }

// A plan for a whole tree, and what it may come to.
pub type Prospect {
  pub readonly plan: Plan,
  pub readonly worth: Fraction,
  pub readonly results: List<Result>,
}

// A plan for part of a tree. Its worth is its average result, so it counts the costs to its left.
data Rated { plan: Plan, worth: Fraction }

// An option of a square, with the best plan after it.
data Candidate { at: Size, then: Plan }

// Returns none if every plan may lose more than the limit, as the functions below do.
fn best_after(branch: Branch, spent_before: Fraction, max_loss: Fraction?) -> Rated? {
  spent = spent_before.add(branch.cost else whole(0))
  match branch.to {
    :payoff(amount) => {
      if max_loss is some(limit) and limit.is_below(spent.sub(amount)) { return none }
      Rated { plan: :stop, worth: amount.sub(spent) }
    }
    :fork(next) => best_from(next, spent, max_loss)
  }
}

fn best_from(fork: Fork, spent: Fraction, max_loss: Fraction?) -> Rated? {
  match fork.kind {
    :choice => best_at_choice(fork, spent, max_loss)
    :chance => best_at_event(fork, spent, max_loss)
  }
}

fn best_at_event(event: Fork, spent: Fraction, max_loss: Fraction?) -> Rated? {
  var afterward = List<Plan>(), worth = whole(0)
  for outcome in event.branches {
    if outcome.probability.is_zero() {
      afterward.push(:stop)
    } else {
      found = try best_after(outcome, spent, max_loss)
      worth = worth.add(outcome.probability.mul(found.worth))
      afterward.push(take found.plan)
    }
  }

  Rated { plan: :wait(afterward), worth }
}

// Returns the position of the safest, or of the first of several that are equally safe.
fn find_safest(decision: Fork, tied: [Candidate]) -> Size {
  var safest: Size = 0, safest_results = List<Result>()
  for at, candidate in tied {
    own = plans.results_after(decision.branches[candidate.at], candidate.then)
    if at == 0 or results.is_safer(own, safest_results) {
      safest = at
      safest_results = own
    }
  }

  safest
}

fn best_at_choice(decision: Fork, spent: Fraction, max_loss: Fraction?) -> Rated? {
  var leaders = List<Candidate>(), worth = whole(0)
  for at, option in decision.branches {
    found = best_after(option, spent, max_loss) else continue
    if leaders.is_empty() or worth.is_below(found.worth) {
      leaders.clear()
      worth = found.worth
    }

    if found.worth == worth { leaders.push(Candidate { at, then: take found.plan }) }
  }

  if leaders.is_empty() { return none }
  is_tied = leaders.size > 1
  chosen = leaders.remove(if is_tied { find_safest(decision, leaders) } else { 0 })
  Rated { plan: :pick(chosen.at, is_tied, take chosen.then), worth }
}

fn prospect_of(root: Fork, take rated: Rated) -> Prospect {
  Prospect { results: plans.results_from(root, rated.plan), plan: rated.plan, worth: rated.worth }
}

pub fn best(root: Fork) -> Prospect {
  prospect_of(root, best_from(root, whole(0), none) else panic("only a limit rules a plan out"))
}

// The best plan that can't lose more than this, or none if every plan can.
pub fn best_within(root: Fork, max_loss: Fraction) -> Prospect? {
  prospect_of(root, try best_from(root, whole(0), max_loss))
}

// The best plan that starts with this option of the root.
pub fn best_with_option(root: Fork, at: Size) -> Prospect {
  require root.kind is :choice, at < root.branches.size

  found = best_after(root.branches[at], whole(0), none) else panic("only a limit rules a plan out")
  prospect_of(root, Rated { plan: :pick(at, false, take found.plan), worth: found.worth })
}
