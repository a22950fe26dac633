// The results that a plan can have, and their chances.
import ./fraction { Fraction, whole }
import ./sketch { BranchId }

// A tip that a plan may reach. The amount is its payoff, less every cost on the way from the root.
pub data Ending { tip: BranchId, amount: Fraction, chance: Fraction }

// All the endings that have one amount.
pub data Result { amount: Fraction, chance: Fraction, tips: List<BranchId> }

// Returns a result for each amount, lowest first. Its tips stay in the order of the endings.
pub fn tally(take endings: List<Ending>) -> List<Result> {
  endings.sort_with((a, b) => a.amount.is_below(b.amount))
  var results = List<Result>()
  for ending in endings {
    if edit results.last() is some(last) and last.amount == ending.amount {
      last.chance = last.chance.add(ending.chance)
      last.tips.push(ending.tip)
    } else {
      results.push(Result { amount: ending.amount, chance: ending.chance, tips: [ending.tip] })
    }
  }

  results
}

pub fn chance_of_loss(results: [Result]) -> Fraction {
  var chance = whole(0)
  for possible in results {
    if possible.amount.is_negative() { chance = chance.add(possible.chance) }
  }

  chance
}

// Whether the first tally has the smaller chance, at the lowest amount where their chances differ.
// Both add up to one, so neither runs out before they differ.
pub fn is_safer(results: [Result], others: [Result]) -> Bool {
  for at, own in results {
    other = others[at]

    // The lower amount is missing from the other tally, so there its chance is 0.
    if own.amount != other.amount { return other.amount.is_below(own.amount) }
    if own.chance != other.chance { return own.chance.is_below(other.chance) }
  }

  false
}
