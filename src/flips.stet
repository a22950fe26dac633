// Finds how far each estimate can move, on its own, before a choice changes.
//
// A choice changes when one option's value reaches another's. An option's value never falls when
// the value of a branch after it rises, so that target can be carried toward the tips, undoing one
// step of the rollback at a time. Each estimate on the way is then one linear equation.
import ./exact { Exactly, is_less, minus, over, plus, whole_number }
import ./fraction { Fraction, whole }
import ./odds
import ./rollback { Branch, Fork }
import ./sketch { BranchId }
import ./what_if { Change, Estimate, is_best_if, value_if, worth_if }

part proofs/goals

pub type Direction = rise | fall

// The options that a flip is in favor of.
pub type Favored =
  | option(BranchId)
  | runners_up
  | leader_of_tie(BranchId)  // This option pulls ahead of those that it's tied with.
  | rest_of_tie(BranchId)    // This option drops out, and the others stay.

// To break a tie, a value has to get past another, and not just draw level with it.
fn Favored.must_pass(self) -> Bool { self is :leader_of_tie(_) | :rest_of_tie(_) }

// At `point`, the favored options are level with the best. If the choice is tied now, `point` is
// the last value at which it still is, and that may be `now`.
pub type Flip {
  pub readonly branch: BranchId,
  pub readonly estimate: Estimate,
  pub readonly direction: Direction,
  pub readonly now: Fraction,
  pub readonly point: Fraction,
  pub readonly favored: Favored,
}
  // It doesn't take a probability beyond 0 or 1, or a negative cost.
  claim if @estimate is :probability or @estimate is :cost and @direction is :fall {
    limit = whole_number(if @direction is :rise { 1 } else { 0 })
    is_past(limit, @point.exactly(), @direction, @favored.must_pass())
  }

spec fn is_past(value: Exactly, point: Exactly, direction: Direction, must_pass: Bool) -> Bool {
  if value == point { return not must_pass }
  if direction is :rise { is_less(point, value) } else { is_less(value, point) }
}

// Whether the change takes this flip's estimate as far as its point.
spec fn Flip.is_reached_by(self, change: Change) -> Bool {
  (@branch, @estimate) == (change.branch, change.estimate)
    and is_past(change.to, @point.exactly(), @direction, @favored.must_pass())
}

// What the table promises for this change: who is favored by each flip that it reaches.
spec fn promised(flips: [Flip], change: Change) -> [Favored] {
  opaque

  flips.filter(flip => flip.is_reached_by(change)).map(flip => flip.favored)
}

// The estimate can have its new value, and no two branches share its id.
spec fn is_clear_after(fork: Fork, change: Change) -> Bool {
  change.is_possible() and what_if.count_after(fork, change.branch) <= 1
}

// Whether this describes the options that would be best after the change.
spec fn is_favored_if(decision: Fork, favored: Favored, change: Change) -> Bool {
  options = decision.branches
  match favored {
    :option(id) => any option in options {
      option.id == id and not decision.marks(option) and is_best_if(decision, option, change)
    }
    :runners_up => every option in options {
      if is_runner_up(decision, option) { is_best_if(decision, option, change) }
    }
    :leader_of_tie(id) => has_tie(decision) and any at, leader in options {
      leader.id == id
        and decision.marks(leader)
        and every i, option in options { is_best_if(decision, option, change) == (i == at) }
    }
    :rest_of_tie(id) => has_tie(decision) and any at, loser in options {
      loser.id == id and every i, option in options {
        is_best_if(decision, option, change) == (decision.marks(option) and i != at)
      }
    }
  }
}

spec fn has_tie(decision: Fork) -> Bool {
  any i, a in decision.branches {
    any j, b in decision.branches { i != j and decision.marks(a) and decision.marks(b) }
  }
}

// Whether only marked options are worth more than this one, which isn't marked.
spec fn is_runner_up(decision: Fork, option: Branch) -> Bool {
  not decision.marks(option) and every other in decision.branches {
    decision.marks(other) or not is_less(option.value.exactly(), other.value.exactly())
  }
}

// A value that a branch or a fork has to reach.
data Goal { target: Fraction, direction: Direction, favored: Favored }

fn Direction.opposite(self) -> Direction {
  if self is :rise { :fall } else { :rise }
}

// Whether something that can move this way as far as `limit` can meet a goal at `point`.
fn can_reach(point: Fraction, limit: Fraction, direction: Direction, favored: Favored) -> Bool {
  claim result == is_past(limit.exactly(), point.exactly(), direction, favored.must_pass())

  proof fraction.is_compared_by_value(point, limit)
  if point == limit { return not favored.must_pass() }
  if direction is :rise { point.is_below(limit) } else { limit.is_below(point) }
}

// The highest value of an option that isn't marked.
pub fn runner_up_value(decision: Fork) -> Fraction? {
  claim is_runner_up_value(decision, decision.branches, result)

  var highest: Fraction? = none
  for option in decision.branches {
    if decision.is_best(option) { continue }
    if highest is some(value) and not value.is_below(option.value) { continue }
    highest = option.value
  }

  highest
}

fn is_tied(decision: Fork) -> Bool {
  claim result == has_tie(decision)

  decision.branches.count(option => decision.is_best(option)) > 1
}

fn add_flip(take found: Flip?, edit flips: List<Flip>) {
  claim every change: Change {
    promised(flips, change) == promised(old flips, change) + promise_of(old found, change)
  }

  if take found is some(flip) { flips.push(flip) }
}

fn cost_flip(branch: Branch, goal: Goal) -> Flip? {
  claim every change: Change {
    if change.is_possible() {
      promise_of(result, change) == cost_promise(branch, goal, change)
    }
  } by {
    exact.terms_change_sides(rollback.worth(branch.to), change.to, goal.target.exactly())
  }

  cost = try branch.cost
  point = branch.to.value().sub(goal.target)
  if goal.direction is :rise and not can_reach(point, whole(0), :fall, goal.favored) { return none }
  Flip {
    branch: branch.id,
    estimate: :cost,
    direction: goal.direction.opposite(),
    now: cost,
    point,
    favored: goal.favored,
  }
}

fn payoff_flip(branch: Branch, now: Fraction, goal: Goal) -> Flip {
  Flip {
    branch: branch.id,
    estimate: :payoff,
    direction: goal.direction,
    now,
    point: goal.target,
    favored: goal.favored,
  }
}

fn search_branch(branch: Branch, goal: Goal, edit flips: List<Flip>) {
  proved require not goal.is_met_by(branch.value.exactly())
  claim every change: Change {
    if is_clear_from(branch, change) {
      promised(flips, change)
        == promised(old flips, change) + goal.promise(value_if(branch, change))
    }
  }

  add_flip(cost_flip(branch, goal), edit flips)
  before_cost = Goal { ..goal, target: goal.target.add(branch.cost else whole(0)) }
  proof goal_passes_cost(branch, goal, before_cost)
  match branch.to {
    :payoff(now) => add_flip(payoff_flip(branch, now, before_cost), edit flips)
    :fork(next) if next.kind is :choice => search_choice(next, before_cost, edit flips)
    :fork(next) => search_chance(next, before_cost, edit flips)
  }
}

// A later choice's value can only fall until another option takes over.
fn has_floor_above(decision: Fork, goal: Goal) -> Bool {
  claim result == is_held_up(decision, goal)

  is_tied(decision)
    or runner_up_value(decision) is some(floor)
      and not can_reach(goal.target, floor, :fall, goal.favored)
}

// Any option can lift a later choice's value. Only the one best option can lower it, and only
// until the runner-up takes over.
fn search_choice(decision: Fork, goal: Goal, edit flips: List<Flip>) {
  proved require decision.kind is :choice, not goal.is_met_by(decision.value.exactly())
  claim has_searched(decision, goal, old flips, flips)

  if goal.direction is :fall and has_floor_above(decision, goal) {
    proof floor_holds(decision, goal)
    return
  }

  for at, option in decision.branches {
    invariant has_searched_up_to(decision, at, goal, old flips, flips)

    proof goal_passes_choice(decision, at, goal)
    if goal.direction is :rise or decision.is_best(option) {
      search_branch(option, goal, edit flips)
    }
  }

  // A change that's after none of the options leaves the goal unmet.
  proof search_is_complete(decision, goal, old flips, flips)
}

fn search_chance(event: Fork, goal: Goal, edit flips: List<Flip>) {
  proved require event.kind is :chance, not goal.is_met_by(event.value.exactly())
  claim has_searched(event, goal, old flips, flips)

  shift = goal.target.sub(event.value)
  for at, outcome in event.branches {
    invariant has_searched_up_to(event, at, goal, old flips, flips)

    found = probability_flip(event, outcome, goal)
    proof goal_passes_chance(event, at, goal, found)
    add_flip(found, edit flips)

    // Nothing after an outcome that can't happen makes any difference.
    outcome_shift = shift.div(outcome.probability) else continue
    outcome_goal = Goal { ..goal, target: outcome.value.add(outcome_shift) }

    // The outcome meets its goal just when the event meets its own.
    prove every value: Exactly {
      outcome_goal.is_met_by(value) == is_enough(event, outcome, goal, value)
    }

    search_branch(outcome, outcome_goal, edit flips)
  }

  proof search_is_complete(event, goal, old flips, flips)
}

// The event's average value if this outcome doesn't happen, or none if it's the only one. The other
// outcomes keep their proportions, or share equally if they're all at 0.
fn value_without(event: Fork, outcome: Branch) -> Fraction? {
  claim (result is none) == (event.branches.size <= 1)
  claim if result is some(average) { average.exactly() == what_if.average_without(event, outcome) }

  if event.branches.size <= 1 { return none }
  others_part = event.value.sub(outcome.probability.mul(outcome.value))
  if others_part.div(whole(1).sub(outcome.probability)) is some(average) { return average }

  var sum = whole(0)
  for at, other in event.branches {
    invariant sum.exactly() == odds.total(event.branches.map(branch => branch.value)[..at])

    sum = sum.add(other.value)
  }

  sum.sub(outcome.value).div(whole(event.branches.size - 1))
}

fn probability_flip(event: Fork, outcome: Branch, goal: Goal) -> Flip? {
  claim is_probability_flip(event, outcome, goal, result)

  slope = outcome.value.sub(try value_without(event, outcome))
  point = outcome.probability.add(try goal.target.sub(event.value).div(slope))
  direction = if slope.is_negative() { goal.direction.opposite() } else { goal.direction }
  limit = whole(if direction is :rise { 1 } else { 0 })
  if not can_reach(point, limit, direction, goal.favored) { return none }
  Flip {
    branch: outcome.id,
    estimate: :probability,
    direction,
    now: outcome.probability,
    point,
    favored: goal.favored,
  }
}

// Returns the nearest flip in each direction, for every estimate that has one, an option at a time.
pub fn find(decision: Fork) -> List<Flip> {
  require decision.kind is :choice

  // A change of one estimate reaches one flip if it changes the choice, and otherwise none. That
  // flip says who gains by it.
  claim every change: Change {
    if is_clear_after(decision, change) {
      reached = promised(result, change)
      reached.size == (if what_if.changes_choice(decision, change) { 1 } else { 0 })
        and every favored in reached { is_favored_if(decision, favored, change) }
    }
  }

  is_a_tie = is_tied(decision)
  runner_up = runner_up_value(decision)
  var flips = List<Flip>()
  for at, option in decision.branches {
    invariant every change: Change {
      if is_clear_after(decision, change) {
        promised(flips, change)
          == if what_if.holder(decision, change.branch) < at {
            verdict(decision, runner_up, change)
          } else {
            []
          }
      }
    }

    proof only_the_holder_has_a_verdict(decision, at, runner_up)
    rise = Goal { target: copy decision.value, direction: :rise, favored: :option(option.id) }
    if not decision.is_best(option) {
      search_branch(option, rise, edit flips)
    } else if is_a_tie {
      search_branch(option, Goal { ..rise, favored: :leader_of_tie(option.id) }, edit flips)
      search_branch(
        option,
        Goal { ..rise, direction: :fall, favored: :rest_of_tie(option.id) },
        edit flips,
      )
    } else if runner_up is some(target) {
      search_branch(
        option,
        Goal { target: copy target, direction: :fall, favored: :runners_up },
        edit flips,
      )
    }
  }

  proof verdicts_are_right(decision, runner_up)
  flips
}
