// Why the search finds just the right flips.
//
// Take any one change. Searching a branch or a fork for a goal adds one flip that the change
// reaches if the change makes it meet the goal, and otherwise adds none.
part of flips

spec fn Goal.is_met_by(self, value: Exactly) -> Bool {
  is_past(value, @target.exactly(), @direction, @favored.must_pass())
}

spec fn Goal.promise(self, value: Exactly) -> [Favored] {
  if @is_met_by(value) { [@favored] } else { [] }
}

spec fn promise_of(found: Flip?, change: Change) -> [Favored] {
  if found is some(flip) and flip.is_reached_by(change) { [flip.favored] } else { [] }
}

spec fn is_clear_from(branch: Branch, change: Change) -> Bool {
  change.is_possible() and what_if.count_from(branch, change.branch) <= 1
}

spec fn has_searched(fork: Fork, goal: Goal, before: [Flip], after: [Flip]) -> Bool {
  every change: Change {
    if is_clear_after(fork, change) {
      promised(after, change) == promised(before, change) + goal.promise(worth_if(fork, change))
    }
  }
}

spec fn has_searched_up_to(
  fork: Fork,
  end: Int,
  goal: Goal,
  before: [Flip],
  after: [Flip],
) -> Bool {
  every change: Change {
    if is_clear_after(fork, change) {
      promised(after, change)
        == promised(before, change)
          + if what_if.holder(fork, change.branch) < end {
            goal.promise(worth_if(fork, change))
          } else {
            []
          }
    }
  }
}

// What the search of one of a fork's branches has to add.
spec fn owed_by(fork: Fork, at: Int, goal: Goal, change: Change) -> [Favored] {
  if what_if.holder(fork, change.branch) == at { goal.promise(worth_if(fork, change)) } else { [] }
}

proof fn search_is_complete(fork: Fork, goal: Goal, before: [Flip], after: [Flip]) {
  require not goal.is_met_by(fork.value.exactly())
  require has_searched_up_to(fork, fork.branches.size, goal, before, after)
  claim has_searched(fork, goal, before, after)

  prove every change: Change {
    if what_if.holder(fork, change.branch) == fork.branches.size {
      worth_if(fork, change) == fork.value.exactly()
    }
  } by {
    what_if.fork_is_unaffected(fork, change)
  }
}

spec fn cost_promise(branch: Branch, goal: Goal, change: Change) -> [Favored] {
  if branch.cost is none or not change.is_of(branch, :cost) { return [] }
  goal.promise(minus(rollback.worth(branch.to), change.to))
}

spec fn later_promise(branch: Branch, goal: Goal, change: Change) -> [Favored] {
  match branch.to {
    :payoff(_) => if change.is_of(branch, :payoff) { goal.promise(change.to) } else { [] }
    :fork(next) => goal.promise(worth_if(next, change))
  }
}

proof fn goal_passes_cost(branch: Branch, goal: Goal, next_goal: Goal) {
  require not goal.is_met_by(branch.value.exactly())
  require (next_goal.direction, next_goal.favored) == (goal.direction, goal.favored)
  require next_goal.target.exactly() == plus(goal.target.exactly(), rollback.charge(branch.cost))
  claim not next_goal.is_met_by(rollback.worth(branch.to))
  claim every change: Change {
    if is_clear_from(branch, change) {
      goal.promise(value_if(branch, change))
          == cost_promise(branch, goal, change) + later_promise(branch, next_goal, change)
        and (branch.to is not :fork(_) or branch.to is :fork(next) and is_clear_after(next, change))
    }
  } by {
    exact.terms_change_sides(change.to, rollback.charge(branch.cost), goal.target.exactly())
    if branch.to is :fork(next) {
      exact.terms_change_sides(
        worth_if(next, change),
        rollback.charge(branch.cost),
        goal.target.exactly(),
      )
      if branch.id == change.branch { what_if.fork_is_unaffected(next, change) }
    }
  }

  exact.terms_change_sides(
    rollback.worth(branch.to),
    rollback.charge(branch.cost),
    goal.target.exactly(),
  )
}

spec fn is_runner_up_value(decision: Fork, options: [Branch], found: Fraction?) -> Bool {
  value = found else return every option in options { decision.marks(option) }
  (any option in options {
    not decision.marks(option) and option.value.exactly() == value.exactly()
  })
    and every option in options {
      decision.marks(option) or not is_less(value.exactly(), option.value.exactly())
    }
}

// Whether another option would take over before the best one fell as far as the goal.
spec fn is_held_up(decision: Fork, goal: Goal) -> Bool {
  has_tie(decision) or any option in decision.branches {
    not decision.marks(option)
      and not is_past(
        option.value.exactly(),
        goal.target.exactly(),
        :fall,
        goal.favored.must_pass(),
      )
  }
}

proof fn floor_holds(decision: Fork, goal: Goal) {
  require decision.kind is :choice, goal.direction is :fall, is_held_up(decision, goal)
  require not goal.is_met_by(decision.value.exactly())
  claim every change: Change {
    if is_clear_after(decision, change) { not goal.is_met_by(worth_if(decision, change)) }
  } by {
    what_if.others_are_unaffected(decision, change)
    what_if.choice_takes_the_highest(decision, change)
    prove any at, option in decision.branches {
      at != what_if.holder(decision, change.branch) and not goal.is_met_by(option.value.exactly())
    }
  }
}

proof fn goal_passes_choice(decision: Fork, at: Int, goal: Goal) {
  require decision.kind is :choice, 0 <= at < decision.branches.size
  require not goal.is_met_by(decision.value.exactly()),
    goal.direction is :rise or not is_held_up(decision, goal)

  spec option = decision.branches[at]
  spec is_searched = goal.direction is :rise or decision.marks(option)
  claim if is_searched { not goal.is_met_by(option.value.exactly()) }
  claim every change: Change {
    if is_clear_after(decision, change) {
      is_clear_from(option, change)
        and owed_by(decision, at, goal, change)
          == if is_searched { goal.promise(value_if(option, change)) } else { [] }
    }
  } by {
    what_if.others_are_unaffected(decision, change)
    what_if.choice_takes_the_highest(decision, change)
  }

  prove if is_searched { not goal.is_met_by(option.value.exactly()) }
}

// Whether `value` is past the place where a line through `now` meets the goal. The line has this
// slope, and is at `height` now.
spec fn is_past_crossing(
  value: Exactly,
  now: Exactly,
  height: Exactly,
  slope: Exactly,
  goal: Goal,
) -> Bool {
  opaque

  if slope == whole_number(0) { return false }
  point = plus(now, over(minus(goal.target.exactly(), height), slope))
  direction = if is_less(slope, whole_number(0)) {
    goal.direction.opposite()
  } else {
    goal.direction
  }

  is_past(value, point, direction, goal.favored.must_pass())
}

proof fn line_meets_goal(start: Exactly, slope: Exactly, now: Exactly, value: Exactly, goal: Goal) {
  spec height = exact.line(start, slope, now)

  require not goal.is_met_by(height)

  claim goal.is_met_by(exact.line(start, slope, value))
    == is_past_crossing(value, now, height, slope, goal)

  if slope == whole_number(0) {
    exact.times_zero_and_one(now)
    exact.times_zero_and_one(value)
  } else {
    point = plus(now, over(minus(goal.target.exactly(), height), slope))
    exact.line_is_solved(start, slope, now, goal.target.exactly())
    exact.line_keeps_or_reverses_order(start, slope, point, value)
    exact.line_keeps_or_reverses_order(start, slope, value, point)
  }
}

spec fn is_probability_flip(event: Fork, outcome: Branch, goal: Goal, found: Flip?) -> Bool {
  every change: Change {
    if change.is_possible() {
      promise_of(found, change)
        == if what_if.moves_probability(event, outcome, change)
            and is_past_crossing(
              change.to,
              outcome.probability.exactly(),
              event.value.exactly(),
              minus(outcome.value.exactly(), what_if.average_without(event, outcome)),
              goal,
            ) {
              [goal.favored]
            } else {
              []
            }
    }
  }
}

spec fn is_enough(event: Fork, outcome: Branch, goal: Goal, value: Exactly) -> Bool {
  is_past_crossing(
    value,
    outcome.value.exactly(),
    event.value.exactly(),
    outcome.probability.exactly(),
    goal,
  )
}

proof fn goal_passes_chance(event: Fork, at: Int, goal: Goal, found: Flip?) {
  require event.kind is :chance, 0 <= at < event.branches.size

  spec outcome = event.branches[at]

  require not goal.is_met_by(event.value.exactly()),
    is_probability_flip(event, outcome, goal, found)

  claim not is_enough(event, outcome, goal, outcome.value.exactly())
  claim every change: Change {
    if is_clear_after(event, change) {
      is_clear_from(outcome, change)
        and owed_by(event, at, goal, change)
          == promise_of(found, change)
            + if is_enough(event, outcome, goal, value_if(outcome, change)) {
              [goal.favored]
            } else {
              []
            }
    }
  } by {
    if what_if.holder(event, change.branch) != at {
      // The change is elsewhere, so this outcome owes nothing.
      what_if.others_are_unaffected(event, change)
    } else if what_if.moves_probability(event, outcome, change) {
      what_if.event_follows_probability(event, at, change)
      average = what_if.average_without(event, outcome)
      line_meets_goal(
        average,
        minus(outcome.value.exactly(), average),
        outcome.probability.exactly(),
        change.to,
        goal,
      )
    } else {
      what_if.event_follows_outcome(event, at, change)
      line_meets_goal(
        what_if.others_part(event, at),
        outcome.probability.exactly(),
        outcome.value.exactly(),
        value_if(outcome, change),
        goal,
      )
    }
  }

  what_if.event_is_a_line(event, at)
  line_meets_goal(
    what_if.others_part(event, at),
    outcome.probability.exactly(),
    outcome.value.exactly(),
    outcome.value.exactly(),
    goal,
  )
}

// Who is favored if this option's value becomes `value`, and the others' stay.
spec fn option_verdict(
  decision: Fork,
  option: Branch,
  runner_up: Fraction?,
  value: Exactly,
) -> [Favored] {
  best = decision.value.exactly()
  if not decision.marks(option) {
    return if is_less(value, best) { [] } else { [:option(option.id)] }
  }

  if has_tie(decision) {
    if value == best { return [] }
    return [if is_less(best, value) { :leader_of_tie(option.id) } else { :rest_of_tie(option.id) }]
  }

  if runner_up is some(second) and not is_less(second.exactly(), value) {
    [:runners_up]
  } else {
    []
  }
}

spec fn verdict(decision: Fork, runner_up: Fraction?, change: Change) -> [Favored] {
  opaque

  option = decision.branches.get(what_if.holder(decision, change.branch)) else return []
  option_verdict(decision, option, runner_up, value_if(option, change))
}

proof fn only_the_holder_has_a_verdict(decision: Fork, at: Int, runner_up: Fraction?) {
  require decision.kind is :choice, 0 <= at < decision.branches.size
  require is_runner_up_value(decision, decision.branches, runner_up)

  spec option = decision.branches[at]
  claim every change: Change {
    if is_clear_after(decision, change) {
      is_clear_from(option, change)
        and option_verdict(decision, option, runner_up, value_if(option, change))
          == if what_if.holder(decision, change.branch) == at {
            verdict(decision, runner_up, change)
          } else {
            []
          }
    }
  } by {
    what_if.others_are_unaffected(decision, change)
  }
}

proof fn verdicts_are_right(decision: Fork, runner_up: Fraction?) {
  require decision.kind is :choice, is_runner_up_value(decision, decision.branches, runner_up)
  claim every change: Change {
    if is_clear_after(decision, change) {
      reached = verdict(decision, runner_up, change)
      reached.size == (if what_if.changes_choice(decision, change) { 1 } else { 0 })
        and (what_if.holder(decision, change.branch) < decision.branches.size or reached.size == 0)
        and every favored in reached { is_favored_if(decision, favored, change) }
    }
  } by {
    what_if.others_are_unaffected(decision, change)
  }
}
