// The rule for the probabilities that leave one chance event.
import ./exact { Exactly, is_less, plus, whole_number }
import ./fraction { Fraction, whole }

pub type Rejection = negative | several_missing | wrong_total(Fraction)

pub spec fn total(shares: [Fraction]) -> Exactly {
  last = shares.last() else return whole_number(0)
  plus(total(shares[..shares.size - 1]), last.exactly())
}

spec fn written_total(written: [Fraction?]) -> Exactly {
  if written.size == 0 { return whole_number(0) }
  before = written_total(written[..written.size - 1])
  if written[written.size - 1] is some(last) { plus(before, last.exactly()) } else { before }
}

pub spec fn is_acceptable(written: [Fraction?]) -> Bool {
  missing = written.count(share => share is none)
  (every share in written {
    if share is some(given) { not is_less(given.exactly(), whole_number(0)) }
  })
    and (missing == 0 and written_total(written) == whole_number(1)
      or missing == 1 and not is_less(whole_number(1), written_total(written)))
}

fn add_up(written: [Fraction?]) -> Fraction {
  claim result.exactly() == written_total(written)

  var sum = whole(0)
  for at, share in written {
    invariant sum.exactly() == written_total(written[..at])

    if share is some(given) { sum = sum.add(given) }
  }

  sum
}

proof fn total_when_filled(written: [Fraction?], filled: [Fraction], rest: Fraction) {
  require filled.size == written.size,
    every at, share in written { filled[at] == (share else rest) }
  require written.count(share => share is none) <= 1
  claim total(filled)
    == if written.count(share => share is none) == 0 {
      written_total(written)
    } else {
      plus(written_total(written), rest.exactly())
    }

  if written.size > 0 {
    total_when_filled(written[..written.size - 1], filled[..filled.size - 1], rest)
    exact.last_terms_swap(
      written_total(written[..written.size - 1]),
      rest.exactly(),
      filled[filled.size - 1].exactly(),
    )
  }
}

// Returns every branch's probability, with a single missing one filled in.
pub fn complete(written: [Fraction?]) -> List<Fraction> {
  claim succeeds == is_acceptable(written)
  claim if succeeds {
    result.size == written.size and total(result) == whole_number(1)
  }

  claim if succeeds {
    every share in result { not is_less(share.exactly(), whole_number(0)) }
  }

  claim if succeeds {
    every at, share in written { share is none or share == result[at] }
  }

  if written.any(share => share is some(given) and given.is_negative()) { fail Rejection.negative }
  missing = written.count(share => share is none)
  if missing > 1 { fail Rejection.several_missing }

  sum = add_up(written)
  rest = whole(1).sub(sum)
  proof exact.difference_shows_order(whole_number(1), sum.exactly())
  if rest.is_negative() or missing == 0 and not rest.is_zero() { fail Rejection.wrong_total(sum) }
  filled = written.map(share => share else rest)
  proof total_when_filled(written, filled, rest)
  proof exact.minus_undoes_plus(whole_number(1), sum.exactly())
  filled
}
