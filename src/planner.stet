// Finds the best plans, working back from the tips.
//
// A limit on the loss applies to each tip by itself, and only one way leads to a tip. So the best
// plan that keeps it is made of the best parts that keep it.
import ./exact { Exactly, is_less, minus, plus, times, whole_number }
import ./fraction { Fraction, whole }
import ./plans {
  Plan, can_happen, is_plan_after, is_plan_from, worth_after, worth_from, worth_of_first,
}
import ./results { Result }
import ./rollback { Branch, Fork }

// A plan for a whole tree, and what it may come to.
pub type Prospect {
  pub readonly plan: Plan,
  pub readonly worth: Fraction,
  pub readonly results: List<Result>,
}
  claim results.total_chance(@results) == whole_number(1)
  claim results.average(@results) == @worth.exactly()

// A plan for part of a tree. Its worth is its average result, so it counts the costs to its left.
data Rated { plan: Plan, worth: Fraction }

// An option of a square, with the best plan after it.
data Candidate { at: Size, then: Plan }

// It's a plan for this fork, and has that plan's worth. With no limit there's always one, and it's
// worth what the drawing says, less what was spent.
spec fn is_rated_from(fork: Fork, found: Rated?, spent: Fraction, max_loss: Fraction?) -> Bool {
  rated = found else return max_loss is not none
  is_plan_from(fork, rated.plan)
    and rated.worth.exactly() == worth_from(fork, rated.plan, spent.exactly())
    and if max_loss is none {
      rated.worth.exactly() == minus(fork.value.exactly(), spent.exactly())
    }
}

spec fn is_rated_after(
  branch: Branch,
  found: Rated?,
  spent: Fraction,
  max_loss: Fraction?,
) -> Bool {
  rated = found else return max_loss is not none
  is_plan_after(branch, rated.plan)
    and rated.worth.exactly() == worth_after(branch, rated.plan, spent.exactly())
    and if max_loss is none {
      rated.worth.exactly() == minus(branch.value.exactly(), spent.exactly())
    }
}

// Returns none if every plan may lose more than the limit, as the functions below do.
fn best_after(branch: Branch, spent_before: Fraction, max_loss: Fraction?) -> Rated? {
  claim is_rated_after(branch, result, spent_before, max_loss)

  proof exact.minus_twice(
    rollback.worth(branch.to),
    rollback.charge(branch.cost),
    spent_before.exactly(),
  )
  spent = spent_before.add(branch.cost else whole(0))
  match branch.to {
    :payoff(amount) => {
      if max_loss is some(limit) and limit.is_below(spent.sub(amount)) { return none }
      Rated { plan: :stop, worth: amount.sub(spent) }
    }
    :fork(next) => best_from(next, spent, max_loss)
  }
}

fn best_from(fork: Fork, spent: Fraction, max_loss: Fraction?) -> Rated? {
  claim is_rated_from(fork, result, spent, max_loss)

  match fork.kind {
    :choice => best_at_choice(fork, spent, max_loss)
    :chance => best_at_event(fork, spent, max_loss)
  }
}

fn best_at_event(event: Fork, spent: Fraction, max_loss: Fraction?) -> Rated? {
  proved require event.kind is :chance
  claim is_rated_from(event, result, spent, max_loss)

  proof exact.zero_and_one_change_nothing(spent.exactly())
  proof exact.zero_and_one_change_nothing(whole_number(0))
  var afterward = List<Plan>(), worth = whole(0)
  for at, outcome in event.branches {
    invariant afterward.size == at
    invariant every i in 0..at {
      if can_happen(event.branches[i]) { is_plan_after(event.branches[i], afterward[i]) }
    }

    invariant worth.exactly() == worth_of_first(event, afterward, spent.exactly(), at)
    invariant if max_loss is none {
      worth.exactly() == minus(
        rollback.weighted_sum(event.branches[..at]),
        times(plans.share_of_first(event, at), spent.exactly()),
      )
    }

    spec before = afterward
    proof exact.shifted_sum_grows(
      rollback.weighted_sum(event.branches[..at]),
      plans.share_of_first(event, at),
      outcome.probability.exactly(),
      outcome.value.exactly(),
      spent.exactly(),
    )
    proof exact.zero_and_one_change_nothing(worth.exactly())
    proof exact.zero_and_one_change_nothing(minus(outcome.value.exactly(), spent.exactly()))
    if outcome.probability.is_zero() {
      afterward.push(:stop)
    } else {
      found = try best_after(outcome, spent, max_loss)
      worth = worth.add(outcome.probability.mul(found.worth))
      afterward.push(take found.plan)
    }

    proof later_outcomes_are_ignored(event, before, afterward, spent.exactly(), at)
  }

  Rated { plan: :wait(afterward), worth }
}

proof fn later_outcomes_are_ignored(event: Fork, a: [Plan], b: [Plan], spent: Exactly, count: Int) {
  require 0 <= count <= a.size <= b.size, every i in 0..count { identical(a[i], b[i]) }
  claim worth_of_first(event, a, spent, count) == worth_of_first(event, b, spent, count)

  if count > 0 { later_outcomes_are_ignored(event, a, b, spent, count - 1) }
}

// Returns the position of the safest, or of the first of several that are equally safe.
fn find_safest(decision: Fork, tied: [Candidate]) -> Size {
  proved require tied.size > 0,
    every candidate in tied {
      candidate.at < decision.branches.size
        and is_plan_after(decision.branches[candidate.at], candidate.then)
    }

  claim result < tied.size

  var safest: Size = 0, safest_results = List<Result>()
  for at, candidate in tied {
    own = plans.results_after(decision.branches[candidate.at], candidate.then)
    if at == 0 or results.is_safer(own, safest_results) {
      safest = at
      safest_results = own
    }
  }

  safest
}

fn best_at_choice(decision: Fork, spent: Fraction, max_loss: Fraction?) -> Rated? {
  proved require decision.kind is :choice
  claim is_rated_from(decision, result, spent, max_loss)

  var leaders = List<Candidate>(), worth = whole(0)
  for at, option in decision.branches {
    invariant every leader in leaders {
      leader.at < at
        and is_rated_after(
          decision.branches[leader.at],
          Rated { plan: leader.then, worth },
          spent,
          max_loss,
        )
    }

    invariant if max_loss is none {
      every i in 0..at {
        leaders.size > 0
          and not is_less(
            worth.exactly(),
            minus(decision.branches[i].value.exactly(), spent.exactly()),
          )
      }
    }

    found = best_after(option, spent, max_loss) else continue
    if leaders.is_empty() or worth.is_below(found.worth) {
      leaders.clear()
      worth = found.worth
    }

    if found.worth == worth { leaders.push(Candidate { at, then: take found.plan }) }
  }

  if leaders.is_empty() { return none }
  is_tied = leaders.size > 1
  chosen = leaders.remove(if is_tied { find_safest(decision, leaders) } else { 0 })
  prove every option in decision.branches {
    not is_less(
      minus(decision.value.exactly(), spent.exactly()),
      minus(option.value.exactly(), spent.exactly()),
    )
  } by {
    exact.minus_keeps_order(decision.value.exactly(), option.value.exactly(), spent.exactly())
  }

  Rated { plan: :pick(chosen.at, is_tied, take chosen.then), worth }
}

fn prospect_of(root: Fork, take rated: Rated) -> Prospect {
  proved require is_plan_from(root, rated.plan)
  proved require rated.worth.exactly() == worth_from(root, rated.plan, whole_number(0))

  Prospect { results: plans.results_from(root, rated.plan), plan: rated.plan, worth: rated.worth }
}

pub fn best(root: Fork) -> Prospect {
  claim result.worth.exactly() == root.value.exactly()

  proof exact.zero_and_one_change_nothing(root.value.exactly())
  prospect_of(root, best_from(root, whole(0), none) else panic("only a limit rules a plan out"))
}

// The best plan that can't lose more than this, or none if every plan can.
pub fn best_within(root: Fork, max_loss: Fraction) -> Prospect? {
  prospect_of(root, try best_from(root, whole(0), max_loss))
}

// The best plan that starts with this option of the root.
pub fn best_with_option(root: Fork, at: Size) -> Prospect {
  require root.kind is :choice, at < root.branches.size
  claim result.plan is :pick(first, _, _) and first == at
  claim result.worth.exactly() == root.branches[at].value.exactly()

  proof exact.zero_and_one_change_nothing(root.branches[at].value.exactly())
  found = best_after(root.branches[at], whole(0), none) else panic("only a limit rules a plan out")
  prospect_of(root, Rated { plan: :pick(at, false, take found.plan), worth: found.worth })
}
