import ./helpers { any_tree, branch, fork, model_marks, model_value, pays, ratio }

fn marks(decision: Fork) -> List<Bool> { decision.branches.map(option => decision.is_best(option)) }

test "a cost before a chance event is charged once, however many outcomes follow" {
  bid = fork(:chance, [branch(pays(500), ratio(3, 10), cost: 100), branch(pays(0))])
  deal = work_back(fork(:choice, [branch(:fork(bid), cost: 20), branch(pays(0))]))
  expect deal.branches.map(option => option.value) == [whole(100), whole(0)]
  expect deal.value == whole(100) and marks(deal) == [true, false]
}

test "equal options are both marked, in any order" {
  // In floating point, 0.1 * 3 + 0.2 * 3 + 0.7 * 3 isn't 3.
  gamble = fork(:chance, [1, 2, 7].map(tenths => branch(pays(3), ratio(tenths, 10))))
  var options: List<sketch.Branch> = [branch(:fork(gamble)), branch(pays(4), cost: 1)]
  if each(false, true) { options.reverse() }
  worse_at = each(0..3)
  options.insert(worse_at, branch(pays(2)))
  expect marks(work_back(fork(:choice, options))) == [0, 1, 2].map(at => at != worse_at)
}

test "the smallest loss is the best" {
  expect marks(work_back(fork(:choice, [branch(pays(-5)), branch(pays(-3))]))) == [false, true]
}

test "every rejected event is found, even behind another or on a path that isn't taken" {
  inner = fork(:chance, [branch(pays(1)), branch(pays(2))])
  outer = fork(:chance, [branch(:fork(inner), ratio(1, 2)), branch(pays(2), ratio(1, 4))])
  root = fork(:choice, [branch(pays(100)), branch(:fork(outer))])
  expect work_back(root) fails _
  expect rejected_events(root).map(event => event.reason)
    == [:wrong_total(ratio(3, 4)), :several_missing]
}

fn expect_model(drawn: sketch.Fork, worked: Fork) {
  if drawn.kind is :choice { expect marks(worked) == model_marks(drawn) }
  for at, taken in drawn.branches {
    expect worked.branches[at].value == model_value(taken)
    if (taken.to, worked.branches[at].to) is (:fork(next), :fork(worked_next)) {
      expect_model(next, worked_next)
    }
  }
}

test "each branch is worth what its best plan pays, over all of its paths" (
  seed: u32,
  is_deep: Bool,
) {
  drawn = any_tree(seed, is_deep)
  expect rejected_events(drawn).is_empty()
  expect_model(drawn, work_back(drawn))
}
