import ./helpers { ratio }

// Each amount is as likely as any other, and its tip is its position.
fn tally_of(amounts: [Int]) -> List<Result> {
  var endings = List<Result>()
  for tip, amount in amounts {
    endings.push(Result { amount: whole(amount), chance: ratio(1, amounts.size), tips: [tip] })
  }

  tally(endings)
}

test "results go up from the lowest, and equal ones keep their tips in order" {
  expect tally_of([5, -10, 5, 0, 5, -10]) == [
    Result { amount: whole(-10), chance: ratio(1, 3), tips: [1, 5] },
    Result { amount: whole(0), chance: ratio(1, 6), tips: [3] },
    Result { amount: whole(5), chance: ratio(1, 2), tips: [0, 2, 4] },
  ]
}

test "breaking even isn't a loss" {
  expect chance_of_loss(tally_of([0, -1, 7, -2])) == ratio(1, 2)
  expect chance_of_loss(tally_of([0])) == whole(0)
}

test "the lowest amount where the chances differ decides which is safer" {
  // The first has no chance of -1. Then it has less chance of 0, and then less chance of 2.
  (safer, riskier) =
    each(([0, 0, 0, 4], [-1, 1, 2, 2]), ([0, 2, 2, 2], [0, 0, 3, 3]), ([0, 2, 3, 3], [0, 2, 2, 4]))
  expect is_safer(tally_of(safer), tally_of(riskier))
  expect not is_safer(tally_of(riskier), tally_of(safer))
}

test "neither is safer if the chances never differ, however the tips divide them" {
  (few, many) = (tally_of([1, 3]), tally_of([3, 1, 1, 3]))
  expect not is_safer(few, many) and not is_safer(many, few)
}
