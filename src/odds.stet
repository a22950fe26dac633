// The rule for the probabilities that leave one chance event.
import ./fraction { Exactly, Fraction, equals, is_less, plus, whole, whole_number }

pub type Rejection = negative | several_missing | wrong_total(Fraction)

pub spec fn total(shares: [Fraction]) -> Exactly {
  claim result.bottom > 0

  last = shares.last() else return whole_number(0)
  plus(total(shares[..shares.size - 1]), last.exactly())
}

spec fn written_total(written: [Fraction?]) -> Exactly {
  claim result.bottom > 0

  if written.size == 0 { return whole_number(0) }
  before = written_total(written[..written.size - 1])
  if written[written.size - 1] is some(last) { plus(before, last.exactly()) } else { before }
}

pub spec fn is_acceptable(written: [Fraction?]) -> Bool {
  missing = written.count(share => share is none)
  (every share in written {
    if share is some(given) { given.exactly().top >= 0 }
  })
    and (missing == 0 and equals(written_total(written), whole_number(1))
      or missing == 1 and not is_less(whole_number(1), written_total(written)))
}

fn add_up(written: [Fraction?]) -> Fraction {
  claim equals(result.exactly(), written_total(written))

  var sum = whole(0)
  for at, share in written {
    invariant equals(sum.exactly(), written_total(written[..at]))

    if share is some(given) {
      spec before = sum.exactly()
      sum = sum.add(given)
      proof fraction.equals_is_transitive(
        sum.exactly(),
        plus(before, given.exactly()),
        plus(written_total(written[..at]), given.exactly()),
      )
    }
  }

  sum
}

proof fn total_when_filled(written: [Fraction?], filled: [Fraction], rest: Fraction) {
  require filled.size == written.size,
    every at, share in written { filled[at] == (share else rest) }
  require written.count(share => share is none) <= 1
  claim total(filled)
    == if written.count(share => share is none) == 0 {
      written_total(written)
    } else {
      plus(written_total(written), rest.exactly())
    }

  if written.size > 0 {
    total_when_filled(written[..written.size - 1], filled[..filled.size - 1], rest)
  }
}

// Returns every branch's probability, with a single missing one filled in.
pub fn complete(written: [Fraction?]) -> List<Fraction> {
  claim succeeds == is_acceptable(written)
  claim if succeeds {
    result.size == written.size and equals(total(result), whole_number(1))
  }

  claim if succeeds {
    every share in result { share.exactly().top >= 0 }
  }

  claim if succeeds {
    every at, share in written { share is none or share == result[at] }
  }

  if written.any(share => share is some(given) and given.is_negative()) { fail Rejection.negative }
  missing = written.count(share => share is none)
  if missing > 1 { fail Rejection.several_missing }

  sum = add_up(written)
  rest = whole(1).sub(sum)
  if rest.is_negative() or missing == 0 and not rest.is_zero() { fail Rejection.wrong_total(sum) }
  filled = written.map(share => share else rest)
  proof total_when_filled(written, filled, rest)
  proof fraction.plus_keeps_equal(sum.exactly(), written_total(written), rest.exactly())
  prove equals(plus(sum.exactly(), rest.exactly()), whole_number(1))
  proof fraction.equals_is_transitive(
    plus(written_total(written), rest.exactly()),
    plus(sum.exactly(), rest.exactly()),
    whole_number(1),
  )
  filled
}
