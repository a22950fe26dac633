// Finds how far each estimate can move, on its own, before a choice changes.
//
// A choice changes when one option's value reaches another's. An option's value never falls when
// the value of a branch after it rises, so that target can be carried toward the tips, undoing one
// step of the rollback at a time. Each estimate on the way is then one linear equation.
import ./fraction { Fraction, whole }
import ./rollback { Branch, Fork }
import ./sketch { BranchId }
import ./what_if { Estimate }

pub type Direction = rise | fall

// The options that a flip is in favor of.
pub type Favored =
  | option(BranchId)
  | runners_up
  | rest_of_tie(BranchId)  // This option drops out, and the others stay.

// At `point`, the favored options are level with the best. If the choice is tied now, `point` is
// the last value at which it still is, and that may be `now`.
pub data Flip {
  branch: BranchId,
  estimate: Estimate,
  direction: Direction,
  now: Fraction,
  point: Fraction,
  favored: Favored,
}

// A value that a branch or a fork has to reach. To break a tie, it has to get past it.
data Goal { target: Fraction, direction: Direction, must_pass: Bool, favored: Favored }

fn Direction.opposite(self) -> Direction {
  if self is :rise { :fall } else { :rise }
}

// Whether something that can move this way as far as `limit` can meet a goal at `point`.
fn can_reach(point: Fraction, limit: Fraction, direction: Direction, must_pass: Bool) -> Bool {
  if point == limit { return not must_pass }
  if direction is :rise { point.is_below(limit) } else { limit.is_below(point) }
}

// The highest value of an option that isn't marked.
pub fn runner_up_value(decision: Fork) -> Fraction? {
  var highest: Fraction? = none
  for option in decision.branches {
    if decision.is_best(option) { continue }
    if highest is some(value) and not value.is_below(option.value) { continue }
    highest = option.value
  }

  highest
}

fn is_tied(decision: Fork) -> Bool {
  decision.branches.count(option => decision.is_best(option)) > 1
}

fn search_branch(branch: Branch, goal: Goal, edit flips: List<Flip>) {
  if branch.cost is some(cost) {
    point = branch.to.value().sub(goal.target)
    if goal.direction is :fall or can_reach(point, whole(0), :fall, goal.must_pass) {
      flips.push(Flip {
        branch: branch.id,
        estimate: :cost,
        direction: goal.direction.opposite(),
        now: cost,
        point,
        favored: goal.favored,
      })
    }
  }

  target = goal.target.add(branch.cost else whole(0))
  match branch.to {
    :payoff(now) => flips.push(Flip {
      branch: branch.id,
      estimate: :payoff,
      direction: goal.direction,
      now,
      point: target,
      favored: goal.favored,
    })
    :fork(next) if next.kind is :choice => search_choice(next, Goal { ..goal, target }, edit flips)
    :fork(next) => search_chance(next, Goal { ..goal, target }, edit flips)
  }
}

// Any option can lift a later choice's value. Only the one best option can lower it, and only
// until the runner-up takes over.
fn search_choice(decision: Fork, goal: Goal, edit flips: List<Flip>) {
  if goal.direction is :fall {
    if is_tied(decision) { return }
    if runner_up_value(decision) is some(floor)
        and not can_reach(goal.target, floor, :fall, goal.must_pass) {
      return
    }
  }

  for option in decision.branches {
    if goal.direction is :rise or decision.is_best(option) {
      search_branch(option, goal, edit flips)
    }
  }
}

fn search_chance(event: Fork, goal: Goal, edit flips: List<Flip>) {
  shift = goal.target.sub(event.value)
  for outcome in event.branches {
    if probability_flip(event, outcome, goal) is some(flip) { flips.push(flip) }

    // Nothing after an outcome that can't happen makes any difference.
    outcome_shift = shift.div(outcome.probability) else continue
    search_branch(outcome, Goal { ..goal, target: outcome.value.add(outcome_shift) }, edit flips)
  }
}

// The event's average value if this outcome doesn't happen, or none if it's the only one. The other
// outcomes keep their proportions, or share equally if they're all at 0.
fn value_without(event: Fork, outcome: Branch) -> Fraction? {
  others_part = event.value.sub(outcome.probability.mul(outcome.value))
  if others_part.div(whole(1).sub(outcome.probability)) is some(average) { return average }

  var sum = whole(0)
  for other in event.branches { sum = sum.add(other.value) }
  sum.sub(outcome.value).div(whole(event.branches.size - 1))
}

fn probability_flip(event: Fork, outcome: Branch, goal: Goal) -> Flip? {
  slope = outcome.value.sub(try value_without(event, outcome))
  point = outcome.probability.add(try goal.target.sub(event.value).div(slope))
  direction = if slope.is_negative() { goal.direction.opposite() } else { goal.direction }
  limit = whole(if direction is :rise { 1 } else { 0 })
  if not can_reach(point, limit, direction, goal.must_pass) { return none }
  Flip {
    branch: outcome.id,
    estimate: :probability,
    direction,
    now: outcome.probability,
    point,
    favored: goal.favored,
  }
}

// Returns the nearest flip in each direction, for every estimate that has one, an option at a time.
pub fn find(decision: Fork) -> List<Flip> {
  require decision.kind is :choice

  has_tie = is_tied(decision)
  runner_up = runner_up_value(decision)
  var flips = List<Flip>()
  for option in decision.branches {
    overtake = Goal {
      target: copy decision.value,
      direction: :rise,
      must_pass: false,
      favored: :option(option.id),
    }

    if not decision.is_best(option) {
      search_branch(option, overtake, edit flips)
    } else if has_tie {
      search_branch(option, Goal { ..overtake, must_pass: true }, edit flips)
      search_branch(
        option,
        Goal {
          target: copy decision.value,
          direction: :fall,
          must_pass: true,
          favored: :rest_of_tie(option.id),
        },
        edit flips,
      )
    } else if runner_up is some(target) {
      search_branch(
        option,
        Goal { target: copy target, direction: :fall, must_pass: false, favored: :runners_up },
        edit flips,
      )
    }
  }

  flips
}
