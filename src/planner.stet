// Finds the best plans, working back from the tips.
//
// A limit on the loss applies to each tip by itself, and only one way leads to a tip. So the best
// plan that keeps it is made of the best parts that keep it.
import ./exact { Exactly, is_less, minus, plus, times, whole_number }
import ./fraction { Fraction, whole }
import ./plans {
  Plan, can_happen, is_plan_after, is_plan_from, keeps_limit_after, keeps_limit_from, worth_after,
  worth_from, worth_of_first,
}
import ./results { Result }
import ./rollback { Branch, Fork }

part proofs/searches

// A plan for a whole tree, and what it may come to.
pub type Prospect {
  pub readonly plan: Plan,
  pub readonly worth: Fraction,
  pub readonly results: List<Result>,
}
  claim results.total_chance(@results) == whole_number(1)
  claim results.average(@results) == @worth.exactly()

// A plan for part of a tree. Its worth is its average result, so it counts the costs to its left.
data Rated { plan: Plan, worth: Fraction }

// An option of a square, with the best plan after it.
data Candidate { at: Size, then: Plan }

// Returns none if every plan may lose more than the limit, as the functions below do.
fn best_after(branch: Branch, spent_before: Fraction, max_loss: Fraction?) -> Rated? {
  claim is_rated_after(branch, result, spent_before.exactly(), max_loss)
  claim is_best_after(branch, result, spent_before.exactly(), max_loss)

  proof exact.minus_twice(
    rollback.worth(branch.to),
    rollback.charge(branch.cost),
    spent_before.exactly(),
  )
  spent = spent_before.add(branch.cost else whole(0))
  match branch.to {
    :payoff(amount) => {
      worth = amount.sub(spent)
      if max_loss is some(limit) and worth.is_below(whole(0).sub(limit)) { return none }
      Rated { plan: :stop, worth }
    }
    :fork(next) => best_from(next, spent, max_loss)
  }
}

fn best_from(fork: Fork, spent: Fraction, max_loss: Fraction?) -> Rated? {
  claim is_rated_from(fork, result, spent.exactly(), max_loss)
  claim is_best_from(fork, result, spent.exactly(), max_loss)

  match fork.kind {
    :choice => best_at_choice(fork, spent, max_loss)
    :chance => best_at_event(fork, spent, max_loss)
  }
}

fn best_at_event(event: Fork, spent: Fraction, max_loss: Fraction?) -> Rated? {
  proved require event.kind is :chance
  claim is_rated_from(event, result, spent.exactly(), max_loss)
  claim is_best_from(event, result, spent.exactly(), max_loss)

  proof drawn_worth_adds_up(event, spent.exactly())
  var afterward = List<Plan>(), worth = whole(0)
  for at, outcome in event.branches {
    invariant afterward.size == at and are_best_so_far(event, afterward, spent.exactly(), max_loss)
    invariant worth.exactly() == worth_of_first(event, afterward, spent.exactly(), at)
    invariant if max_loss is none {
      worth.exactly() == drawn_worth_of_first(event, spent.exactly(), at)
    }

    spec before = afterward
    if outcome.probability.is_zero() {
      afterward.push(:stop)
    } else {
      found = try best_after(outcome, spent, max_loss)
      worth = worth.add(outcome.probability.mul(found.worth))
      afterward.push(take found.plan)
    }

    proof drawn_worth_grows(event, spent.exactly(), at)
    proof later_outcomes_are_ignored(event, before, afterward, spent.exactly(), at)
  }

  proof best_parts_make_the_best(event, afterward, spent.exactly(), max_loss)
  Rated { plan: :wait(afterward), worth }
}

// Returns the position of the safest, or of the first of several that are equally safe.
fn find_safest(decision: Fork, tied: [Candidate]) -> Size {
  proved require tied.size > 0,
    every candidate in tied {
      candidate.at < decision.branches.size
        and is_plan_after(decision.branches[candidate.at], candidate.then)
    }

  claim result < tied.size

  var safest: Size = 0, safest_results = List<Result>()
  for at, candidate in tied {
    own = plans.results_after(decision.branches[candidate.at], candidate.then)
    if at == 0 or results.is_safer(own, safest_results) {
      safest = at
      safest_results = own
    }
  }

  safest
}

fn best_at_choice(decision: Fork, spent: Fraction, max_loss: Fraction?) -> Rated? {
  proved require decision.kind is :choice
  claim is_rated_from(decision, result, spent.exactly(), max_loss)
  claim is_best_from(decision, result, spent.exactly(), max_loss)

  var leaders = List<Candidate>(), worth = whole(0)
  for at, option in decision.branches {
    invariant are_leading(decision, at, leaders, worth, spent.exactly(), max_loss)

    found = best_after(option, spent, max_loss) else continue
    if leaders.is_empty() or worth.is_below(found.worth) {
      leaders.clear()
      worth = found.worth
    }

    if found.worth == worth { leaders.push(Candidate { at, then: take found.plan }) }
  }

  if leaders.is_empty() { return none }
  is_tied = leaders.size > 1
  chosen = leaders.remove(if is_tied { find_safest(decision, leaders) } else { 0 })
  proof spending_keeps_the_best(decision, spent.exactly())
  Rated { plan: :pick(chosen.at, is_tied, take chosen.then), worth }
}

fn prospect_of(root: Fork, take rated: Rated) -> Prospect {
  proved require is_plan_from(root, rated.plan)
  proved require rated.worth.exactly() == worth_from(root, rated.plan, whole_number(0))

  Prospect { results: plans.results_from(root, rated.plan), plan: rated.plan, worth: rated.worth }
}

pub fn best(root: Fork) -> Prospect {
  claim result.worth.exactly() == root.value.exactly()

  proof exact.zero_and_one_change_nothing(root.value.exactly())
  prospect_of(root, best_from(root, whole(0), none) else panic("only a limit rules a plan out"))
}

// The best plan that can't lose more than this, or none if every plan can.
pub fn best_within(root: Fork, max_loss: Fraction) -> Prospect? {
  claim if result is some(found) {
    is_plan_from(root, found.plan)
      and found.worth.exactly() == worth_from(root, found.plan, whole_number(0))
      and keeps_limit_from(root, found.plan, whole_number(0), max_loss)
  }

  // None of the results that are shown loses more than the limit.
  claim if result is some(found) {
    every possible in found.results {
      not is_less(possible.amount.exactly(), minus(whole_number(0), max_loss.exactly()))
    }
  }

  // If any plan keeps the limit, one is found that's worth at least as much.
  claim every rival: Plan {
    if is_plan_from(root, rival) and keeps_limit_from(root, rival, whole_number(0), max_loss) {
      result is some(found)
        and not is_less(found.worth.exactly(), worth_from(root, rival, whole_number(0)))
    }
  }

  prospect_of(root, try best_from(root, whole(0), max_loss))
}

// The best plan that starts with this option of the root.
pub fn best_with_option(root: Fork, at: Size) -> Prospect {
  require root.kind is :choice, at < root.branches.size
  claim result.plan is :pick(first, _, _) and first == at
  claim result.worth.exactly() == root.branches[at].value.exactly()

  proof exact.zero_and_one_change_nothing(root.branches[at].value.exactly())
  found = best_after(root.branches[at], whole(0), none) else panic("only a limit rules a plan out")
  prospect_of(root, Rated { plan: :pick(at, false, take found.plan), worth: found.worth })
}
