import random
import ./every_plan { Listed }
import ./helpers { any_tree, branch, fork, pays, ratio }
import ./sketch { BranchId }

// Each option that the plan picks, and whether it broke a tie.
fn picks(from: Fork, plan: Plan) -> List<(BranchId, Bool)> {
  match plan {
    :stop => []
    :pick(at, is_tied, then) =>
      [(from.branches[at].id, is_tied)] + picks_after(from.branches[at], then)
    :wait(afterward) => {
      var found = List<(BranchId, Bool)>()
      for at, then in afterward { found.append(picks_after(from.branches[at], then)) }
      found
    }
  }
}

fn picks_after(taken: Branch, plan: Plan) -> List<(BranchId, Bool)> {
  if taken.to is :fork(next) { picks(next, plan) } else { [] }
}

fn expect_best_of(rivals: [Listed], root: Fork, found: Prospect) {
  model = every_plan.best(rivals)
  expect found.worth == model.worth()
  expect picks(root, found.plan)
    == model.picks.map(pick => (pick.option, model.has_tie(pick, rivals)))
  expect found.results == every_plan.amounts(model.ways).map(amount => Result {
    amount,
    chance: model.chance_that(own => own == amount),
    tips: model.tips_with(amount),
  })
}

test "each plan is the one that the model picks from all that there are" {
  set_time_limit(120s)
  for seed in 0..1500 {
    drawn = any_tree(u32(seed), is_deep: seed % 3 == 0)
    root = rollback.work_back(drawn)
    expect_best_of(every_plan.all(drawn), root, best(root))
    if drawn.kind is :chance { continue }
    for at, option in drawn.branches {
      expect_best_of(every_plan.starting_with(drawn, option), root, best_with_option(root, at))
    }
  }
}

test "so is the plan within a limit, and there's none only if the model has none" {
  set_time_limit(120s)
  var refused = 0, held_back = 0
  for seed in 0..5000 {
    drawn = any_tree(u32(seed), is_deep: seed % 3 == 0)
    root = rollback.work_back(drawn)
    for max_loss in [0, 1, 2, 3, 5, 8].map(amount => whole(amount)) {
      rivals = every_plan.within(drawn, max_loss)
      if best_within(root, max_loss) is some(found) {
        expect_best_of(rivals, root, found)
        if found.worth != root.value { held_back += 1 }
      } else {
        expect rivals.is_empty()
        refused += 1
      }
    }
  }

  // The limits often mattered, in both ways.
  expect refused > 100 and held_back > 100
}

test "a limit counts the costs before a square, and may be lost exactly" {
  later = fork(:choice, [coin(0, 100), branch(pays(1))])
  root = rollback.work_back(fork(:choice, [branch(:fork(later), cost: 10)]))
  expect best_within(root, whole(10))?.worth == whole(40)
  expect best_within(root, ratio(999_999, 100_000))?.worth == whole(-9)
  expect best_within(root, ratio(899_999, 100_000)) is none
}

fn chances(found: Prospect) -> List<(Fraction, Fraction)> {
  found.results.map(possible => (possible.amount, possible.chance))
}

fn coin(heads: Int, tails: Int) -> sketch.Branch {
  branch(:fork(fork(:chance, [branch(pays(heads), ratio(1, 2)), branch(pays(tails))])))
}

test "a tie goes to the safest option, wherever it is on the page" {
  // All are worth 5. The worst that the safest can do is as bad as the coins' worst, but rarer.
  var options: List<sketch.Branch> = [coin(0, 10), coin(10, 0), coin(-1, 11)]
  safest = fork(:chance, [branch(pays(0), ratio(1, 6)), branch(pays(6))])
  at = each(0..=3)
  options.insert(at, branch(:fork(safest)))
  expect best(rollback.work_back(fork(:choice, options))).plan
    == :pick(at, true, :wait([:stop, :stop]))
}

test "a tie between equally safe options goes to the upper one" {
  root = rollback.work_back(fork(:choice, [branch(pays(1)), coin(0, 10), coin(10, 0)]))
  expect best(root).plan is :pick(1, true, _)
}

fn shuffle_branches(edit from: sketch.Fork, edit dice: random.Rng) {
  dice.shuffle(edit from.branches)
  for edit taken in from.branches {
    if edit taken.to is :fork(next) { shuffle_branches(edit next, edit dice) }
  }
}

test "reordering branches changes no plan's results or chances" {
  set_time_limit(120s)
  for seed in 0..3000 {
    var drawn = any_tree(u32(seed), is_deep: seed % 3 == 0), dice = random.new(u32(seed))
    root = rollback.work_back(drawn)
    shuffle_branches(edit drawn, edit dice)
    reordered = rollback.work_back(drawn)
    expect chances(best(root)) == chances(best(reordered))
    for max_loss in [0, 2, 4].map(amount => whole(amount)) {
      expect best_within(root, max_loss).map(found => chances(found))
        == best_within(reordered, max_loss).map(found => chances(found))
    }

    if root.kind is :chance { continue }
    for at, option in root.branches {
      moved = reordered.branches.find_where(same => same.id == option.id) else panic("it's lost")
      expect chances(best_with_option(root, at)) == chances(best_with_option(reordered, moved))
    }
  }
}

// Pays 5 on average, with this many eighths of a chance at each end.
fn spread(eighths: Int, reach: Int) -> sketch.Branch {
  ends = [5 - reach, 5 + reach].map(amount => branch(pays(amount), ratio(eighths, 8)))
  branch(:fork(fork(:chance, ends + [branch(pays(5))])))
}

test "nor does it when tied options have the same results, with other chances" {
  var options: List<sketch.Branch> = [
    spread(each(0..=4), each(1, 7)),
    spread(each(0..=4), each(1, 7)),
    spread(3, 7),
  ]
  root = rollback.work_back(fork(:choice, options))
  options.reverse()
  reordered = rollback.work_back(fork(:choice, options))
  expect chances(best(root)) == chances(best(reordered))
  expect best_within(root, whole(0)).map(found => chances(found))
    == best_within(reordered, whole(0)).map(found => chances(found))
}
