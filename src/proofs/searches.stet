// What each step of the search for a plan knows, and why that's enough.
part of planner

// It's a plan for this fork, and has that plan's worth. With no limit there's always one, and it's
// worth what the drawing says, less what was spent.
spec fn is_rated_from(fork: Fork, found: Rated?, spent: Exactly, max_loss: Fraction?) -> Bool {
  rated = found else return max_loss is not none
  is_plan_from(fork, rated.plan)
    and rated.worth.exactly() == worth_from(fork, rated.plan, spent)
    and if max_loss is none { rated.worth.exactly() == minus(fork.value.exactly(), spent) }
}

spec fn is_rated_after(branch: Branch, found: Rated?, spent: Exactly, max_loss: Fraction?) -> Bool {
  rated = found else return max_loss is not none
  is_plan_after(branch, rated.plan)
    and rated.worth.exactly() == worth_after(branch, rated.plan, spent)
    and if max_loss is none {
      rated.worth.exactly() == minus(branch.value.exactly(), spent)
    }
}

// It keeps the limit, and no plan that does is worth more. It's none only if no plan keeps it.
spec fn is_best_from(fork: Fork, found: Rated?, spent: Exactly, max_loss: Fraction?) -> Bool {
  (if found is some(rated) { keeps_limit_from(fork, rated.plan, spent, max_loss) })
    and every rival: Plan {
      if is_plan_from(fork, rival) and keeps_limit_from(fork, rival, spent, max_loss) {
        found is some(rated) and not is_less(rated.worth.exactly(), worth_from(fork, rival, spent))
      }
    }
}

spec fn is_best_after(branch: Branch, found: Rated?, spent: Exactly, max_loss: Fraction?) -> Bool {
  (if found is some(rated) { keeps_limit_after(branch, rated.plan, spent, max_loss) })
    and bounds_rivals(branch, found?.worth.exactly(), spent, max_loss)
}

// No plan that keeps the limit is worth more than this. If it's none, no plan keeps the limit.
spec fn bounds_rivals(branch: Branch, most: Exactly?, spent: Exactly, max_loss: Fraction?) -> Bool {
  every rival: Plan {
    if is_plan_after(branch, rival) and keeps_limit_after(branch, rival, spent, max_loss) {
      most is some(worth) and not is_less(worth, worth_after(branch, rival, spent))
    }
  }
}

// Each outcome so far that can happen has its best plan.
spec fn are_best_so_far(
  event: Fork,
  afterward: [Plan],
  spent: Exactly,
  max_loss: Fraction?,
) -> Bool {
  afterward.size <= event.branches.size and every at, plan in afterward {
    if can_happen(event.branches[at]) {
      is_plan_after(event.branches[at], plan)
        and keeps_limit_after(event.branches[at], plan, spent, max_loss)
        and bounds_rivals(
          event.branches[at],
          worth_after(event.branches[at], plan, spent),
          spent,
          max_loss,
        )
    }
  }
}

// What the drawing says that the first few outcomes add, less their share of what was spent.
spec fn drawn_worth_of_first(event: Fork, spent: Exactly, count: Int) -> Exactly {
  require 0 <= count <= event.branches.size

  minus(
    rollback.weighted_sum(event.branches[..count]),
    times(plans.share_of_first(event, count), spent),
  )
}

proof fn drawn_worth_adds_up(event: Fork, spent: Exactly) {
  require event.kind is :chance
  claim drawn_worth_of_first(event, spent, 0) == whole_number(0)
  claim drawn_worth_of_first(event, spent, event.branches.size)
    == minus(event.value.exactly(), spent)

  exact.zero_and_one_change_nothing(spent)
  exact.zero_and_one_change_nothing(whole_number(0))
}

proof fn drawn_worth_grows(event: Fork, spent: Exactly, at: Int) {
  require 0 <= at < event.branches.size

  spec outcome = event.branches[at]
  spec before = drawn_worth_of_first(event, spent, at)
  claim drawn_worth_of_first(event, spent, at + 1)
    == if can_happen(outcome) {
      plus(before, times(outcome.probability.exactly(), minus(outcome.value.exactly(), spent)))
    } else {
      before
    }

  exact.shifted_sum_grows(
    rollback.weighted_sum(event.branches[..at]),
    plans.share_of_first(event, at),
    outcome.probability.exactly(),
    outcome.value.exactly(),
    spent,
  )
  exact.zero_and_one_change_nothing(before)
  exact.zero_and_one_change_nothing(minus(outcome.value.exactly(), spent))
}

proof fn later_outcomes_are_ignored(event: Fork, a: [Plan], b: [Plan], spent: Exactly, count: Int) {
  require 0 <= count <= a.size <= b.size, every i in 0..count { identical(a[i], b[i]) }
  claim worth_of_first(event, a, spent, count) == worth_of_first(event, b, spent, count)

  if count > 0 { later_outcomes_are_ignored(event, a, b, spent, count - 1) }
}

proof fn better_parts_add_up(event: Fork, own: [Plan], others: [Plan], spent: Exactly, count: Int) {
  require event.kind is :chance, 0 <= count <= event.branches.size
  require own.size == event.branches.size, others.size == event.branches.size
  require every i, outcome in event.branches {
    if can_happen(outcome) {
      not is_less(worth_after(outcome, own[i], spent), worth_after(outcome, others[i], spent))
    }
  }

  claim not is_less(
    worth_of_first(event, own, spent, count),
    worth_of_first(event, others, spent, count),
  )

  if count > 0 {
    last = count - 1
    better_parts_add_up(event, own, others, spent, last)
    if can_happen(event.branches[last]) {
      exact.weighted_step_keeps_order(
        worth_of_first(event, own, spent, last),
        worth_of_first(event, others, spent, last),
        event.branches[last].probability.exactly(),
        worth_after(event.branches[last], own[last], spent),
        worth_after(event.branches[last], others[last], spent),
      )
    }
  }
}

proof fn best_parts_make_the_best(event: Fork, own: [Plan], spent: Exactly, max_loss: Fraction?) {
  require event.kind is :chance, own.size == event.branches.size
  require are_best_so_far(event, own, spent, max_loss)
  claim every rival: Plan {
    if is_plan_from(event, rival) and keeps_limit_from(event, rival, spent, max_loss) {
      not is_less(worth_of_first(event, own, spent, own.size), worth_from(event, rival, spent))
    }
  } by {
    if rival is :wait(others) { better_parts_add_up(event, own, others, spent, own.size) }
  }
}

// The leaders keep the limit and have this worth, and none of the first few options can do better.
spec fn are_leading(
  decision: Fork,
  count: Int,
  leaders: [Candidate],
  worth: Fraction,
  spent: Exactly,
  max_loss: Fraction?,
) -> Bool {
  require 0 <= count <= decision.branches.size

  (options, most) = (decision.branches, if leaders.size > 0 { some(worth.exactly()) } else { none })
  (every leader in leaders {
    leader.at < count
      and is_rated_after(options[leader.at], Rated { plan: leader.then, worth }, spent, max_loss)
      and keeps_limit_after(options[leader.at], leader.then, spent, max_loss)
  })
    and every at in 0..count {
      bounds_rivals(options[at], most, spent, max_loss)
        and if max_loss is none {
          leaders.size > 0
            and not is_less(worth.exactly(), minus(options[at].value.exactly(), spent))
        }
    }
}

proof fn spending_keeps_the_best(decision: Fork, spent: Exactly) {
  require decision.kind is :choice
  claim every option in decision.branches {
    not is_less(minus(decision.value.exactly(), spent), minus(option.value.exactly(), spent))
  } by {
    exact.minus_keeps_order(decision.value.exactly(), option.value.exactly(), spent)
  }
}
