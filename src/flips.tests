// The flips are checked by moving the estimate in the sketch, and asking the model what's best.
import ./helpers { deep_tree, generated_tree, model_marks, model_probability, model_value, ratio }
import ./sketch

type Move { branch: BranchId, estimate: Estimate, direction: Direction, now: Fraction }

// Lists both directions of every estimate after this fork.
fn possible_moves(fork: sketch.Fork) -> List<Move> {
  var moves = List<Move>()
  for branch in fork.branches {
    var estimates = List<(Estimate, Fraction)>()
    if fork.kind is :chance and fork.branches.size > 1 {
      estimates.push((:probability, model_probability(fork, branch)))
    }

    if branch.cost is some(cost) { estimates.push((:cost, cost)) }
    match branch.to {
      :payoff(amount) => estimates.push((:payoff, amount))
      :fork(next) => moves.append(possible_moves(next))
    }

    for (estimate, now) in estimates {
      for direction in Direction.all {
        moves.push(Move { branch: branch.id, estimate, direction, now })
      }
    }
  }

  moves
}

fn set_probability(edit event: sketch.Fork, move: Move, value: Fraction) {
  before = event.branches.map(outcome => model_probability(event, outcome))
  for at, edit outcome in event.branches {
    share_of_rest = before[at].div(whole(1).sub(move.now)) else ratio(1, before.size - 1)
    outcome.probability = if outcome.id == move.branch {
      value
    } else {
      whole(1).sub(value).mul(share_of_rest)
    }
  }
}

fn set_estimate(edit fork: sketch.Fork, move: Move, value: Fraction) {
  if move.estimate is :probability and fork.branches.any(branch => branch.id == move.branch) {
    return set_probability(edit fork, move, value)
  }

  for edit branch in fork.branches {
    if branch.id == move.branch and move.estimate is :cost { branch.cost = value }
    if branch.id == move.branch and move.estimate is :payoff { branch.to = :payoff(value) }
    if edit branch.to is :fork(next) { set_estimate(edit next, move, value) }
  }
}

fn marks_at(decision: sketch.Fork, move: Move, value: Fraction) -> List<Bool> {
  var changed = copy decision
  set_estimate(edit changed, move, value)
  model_marks(changed)
}

// As far as the estimate can go, or else far beyond any flip in a generated tree.
fn farthest(move: Move) -> Fraction {
  match (move.estimate, move.direction) {
    (:probability, :rise) => whole(1)
    (:probability | :cost, :fall) => whole(0)
    (:payoff, :fall) => whole(-1_000_000_000_000)
    (_, :rise) => whole(1_000_000_000_000)
  }
}

fn just_beside(point: Fraction, direction: Direction) -> Fraction {
  point.add(ratio(if direction is :rise { 1 } else { -1 }, 1_000_000_000_000_000_000))
}

fn expect_favored(decision: sketch.Fork, flip: Flip, before: [Bool], after: [Bool]) {
  values = decision.branches.map(option => model_value(option))
  for at, option in decision.branches {
    match flip.favored {
      :option(id) => if option.id == id { expect after[at] }
      :leader_of_tie(id) => expect after[at] == (before[at] and option.id == id)
      :rest_of_tie(id) => expect after[at] == (before[at] and option.id != id)
      :runners_up => expect after[at] == (values.count(other => values[at].is_below(other)) <= 1)
    }
  }
}

fn expect_flip(decision: sketch.Fork, move: Move, flip: Flip) {
  marks = model_marks(decision)
  has_tie = marks.count(mark => mark) > 1
  breaks_tie = has_tie and marks_at(decision, move, flip.point) == marks
  first_changed = if breaks_tie { just_beside(flip.point, move.direction) } else { flip.point }
  (low, high) = if move.direction is :rise {
    (move.now, farthest(move))
  } else {
    (farthest(move), move.now)
  }

  expect flip.now == move.now
  expect [flip.point, first_changed].all(
    value => not value.is_below(low) and not high.is_below(value)
  )

  after = marks_at(decision, move, first_changed)
  expect after != marks
  expect_favored(decision, flip, marks, after)
  if flip.point != move.now {
    expect marks_at(decision, move, just_beside(flip.point, move.direction.opposite())) == marks
    expect marks_at(decision, move, move.now.add(flip.point).mul(ratio(1, 2))) == marks
  }
}

fn expect_all_flips(decision: sketch.Fork) {
  flips = find(rollback.work_back(decision))
  var matched = 0
  for move in possible_moves(decision) {
    own = flips.filter(
      flip => (flip.branch, flip.estimate, flip.direction)
        == (move.branch, move.estimate, move.direction)
    )
    expect own.size <= 1
    matched += own.size
    if own is [flip] {
      expect_flip(decision, move, flip)
    } else {
      expect marks_at(decision, move, farthest(move)) == model_marks(decision)
    }
  }

  expect matched == flips.size
}

test "a choice holds up to each flip and changes there, and no other move changes it" {
  set_time_limit(120s)
  for seed in 0..1500 {
    drawn = generated_tree(u32(seed))
    if drawn.kind is :choice { expect_all_flips(drawn) }
  }
}

// How many forks are on the way to this branch.
fn depth_of(fork: sketch.Fork, id: BranchId) -> Int {
  holder = fork.branches.last_where(branch => branch.id <= id) else panic("ids count up")
  if holder.id != id and holder.to is :fork(next) { 1 + depth_of(next, id) } else { 1 }
}

test "the same holds with up to nine forks on a path" {
  set_time_limit(120s)
  var deep_flips = Set<(Estimate, Direction)>()
  for seed in 0..1500 {
    drawn = deep_tree(u32(seed))
    if drawn.kind is not :choice { continue }
    expect_all_flips(drawn)
    for flip in find(rollback.work_back(drawn)) {
      if depth_of(drawn, flip.branch) >= 7 { deep_flips.add((flip.estimate, flip.direction)) }
    }
  }

  // Every kind of estimate was seen to flip both ways, far from the root.
  expect deep_flips.size == 6
}
