// The results that a plan can have, and their chances.
import ./exact { Exactly, is_less, minus, plus, times, whole_number }
import ./fraction { Fraction, whole }
import ./sketch { BranchId }

part proofs/tallies

// The amount is what each of the tips pays, less every cost on the way from the root.
pub data Result { amount: Fraction, chance: Fraction, tips: List<BranchId> }

pub spec fn total_chance(results: [Result]) -> Exactly {
  last = results.last() else return whole_number(0)
  plus(total_chance(results[..results.size - 1]), last.chance.exactly())
}

pub spec fn average(results: [Result]) -> Exactly {
  last = results.last() else return whole_number(0)
  plus(average(results[..results.size - 1]), times(last.chance.exactly(), last.amount.exactly()))
}

// Whether a result loses no more than the limit, if there is one.
pub spec fn is_affordable(amount: Exactly, max_loss: Fraction?) -> Bool {
  if max_loss is some(limit) {
    not is_less(amount, minus(whole_number(0), limit.exactly()))
  } else {
    true
  }
}

pub spec fn are_affordable(results: [Result], max_loss: Fraction?) -> Bool {
  every possible in results { is_affordable(possible.amount.exactly(), max_loss) }
}

// Joins the endings that have the same amount, and puts the lowest first. Their tips stay in order.
pub fn tally(take endings: List<Result>) -> List<Result> {
  claim total_chance(result) == total_chance(old endings), average(result) == average(old endings)
  claim every max_loss: Fraction? {
    are_affordable(result, max_loss) == are_affordable(old endings, max_loss)
  }

  endings.sort_with((a, b) => a.amount.is_below(b.amount))
  proof order_is_ignored(endings, old endings)
  var results = List<Result>()
  for at, ending in endings {
    invariant total_chance(results) == total_chance(endings[..at])
    invariant average(results) == average(endings[..at])
    invariant every max_loss: Fraction? {
      are_affordable(results, max_loss) == are_affordable(endings[..at], max_loss)
    }

    add_ending(ending, edit results)
  }

  results
}

fn add_ending(ending: Result, edit results: List<Result>) {
  claim total_chance(results) == plus(total_chance(old results), ending.chance.exactly())
  claim average(results)
    == plus(average(old results), times(ending.chance.exactly(), ending.amount.exactly()))
  claim every max_loss: Fraction? {
    are_affordable(results, max_loss)
      == (are_affordable(old results, max_loss)
        and is_affordable(ending.amount.exactly(), max_loss))
  }

  if edit results.last() is some(last) and last.amount == ending.amount {
    proof chances_join(old results, ending)
    last.chance = last.chance.add(ending.chance)
    last.tips.extend(ending.tips)
  } else {
    results.push(ending)
  }
}

pub fn chance_of_loss(results: [Result]) -> Fraction {
  var chance = whole(0)
  for possible in results {
    if possible.amount.is_negative() { chance = chance.add(possible.chance) }
  }

  chance
}

// Whether the first tally has the smaller chance, at the lowest amount where their chances differ.
// Both add up to one, so neither runs out before they differ.
pub fn is_safer(results: [Result], others: [Result]) -> Bool {
  for at, own in results {
    other = others[at]

    // The lower amount is missing from the other tally, so there its chance is 0.
    if own.amount != other.amount { return other.amount.is_below(own.amount) }
    if own.chance != other.chance { return own.chance.is_below(other.chance) }
  }

  false
}
