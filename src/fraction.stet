// Exact fractions of any size. Every amount and probability is one, so that three thirds make one,
// and two options that should be equal are equal.
import big { Integer }
import ./divisors { gcd }

// A fraction as claims see it. It isn't reduced, so compare two of them with `equals`.
pub spec data Exactly { top: Int, bottom: Int }

pub spec fn whole_number(n: Int) -> Exactly { Exactly { top: n, bottom: 1 } }

pub spec fn plus(a: Exactly, b: Exactly) -> Exactly {
  Exactly { top: a.top * b.bottom + b.top * a.bottom, bottom: a.bottom * b.bottom }
}

pub spec fn minus(a: Exactly, b: Exactly) -> Exactly {
  Exactly { top: a.top * b.bottom - b.top * a.bottom, bottom: a.bottom * b.bottom }
}

pub spec fn times(a: Exactly, b: Exactly) -> Exactly {
  Exactly { top: a.top * b.top, bottom: a.bottom * b.bottom }
}

pub spec fn equals(a: Exactly, b: Exactly) -> Bool { a.top * b.bottom == b.top * a.bottom }
pub spec fn is_less(a: Exactly, b: Exactly) -> Bool { a.top * b.bottom < b.top * a.bottom }

pub proof fn equals_is_transitive(a: Exactly, b: Exactly, c: Exactly) {
  require b.bottom > 0, equals(a, b), equals(b, c)
  claim equals(a, c)
}

pub proof fn plus_keeps_equal(a: Exactly, b: Exactly, c: Exactly) {
  require equals(a, b)
  claim equals(plus(a, c), plus(b, c))
}

// A sum stays right when its terms are swapped for equal ones.
pub proof fn sum_of_equals(sum: Exactly, a: Exactly, b: Exactly, same_a: Exactly, same_b: Exactly) {
  require a.bottom > 0, b.bottom > 0, same_a.bottom > 0
  require equals(sum, plus(a, b)), equals(a, same_a), equals(b, same_b)
  claim equals(sum, plus(same_a, same_b))
}

pub type Fraction { pub readonly top: Integer, pub readonly bottom: Integer }
  // It's always in lowest terms.
  claim @bottom.value() > 0, gcd(@top.value(), @bottom.value()) == 1

// So `==` compares values, however they were reached.
pub proof fn is_compared_by_value(a: Fraction, b: Fraction) {
  claim (a == b) == equals(a.exactly(), b.exactly())

  divisors.gcd_scales(b.bottom.value(), a.top.value(), a.bottom.value())
  divisors.gcd_scales(a.bottom.value(), b.top.value(), b.bottom.value())
  a.top.equals_by_value(b.top)
  a.bottom.equals_by_value(b.bottom)
}

pub spec fn Fraction.exactly(self) -> Exactly {
  Exactly { top: @top.value(), bottom: @bottom.value() }
}

pub fn whole(n: Int) -> Fraction {
  claim result.exactly() == whole_number(n)

  Fraction { top: Integer.from_int(n), bottom: Integer.from_int(1) }
}

pub fn of_integer(take n: Integer) -> Fraction { Fraction { top: n, bottom: Integer.from_int(1) } }

fn divide_evenly(n: Integer, divisor: Integer) -> Integer {
  proved require divisor.value() > 0, n.value() / divisor.value() * divisor.value() == n.value()
  claim result.value() * divisor.value() == n.value()

  division = n.div_rem_floor(divisor) else panic("a common divisor isn't 0")
  division.quotient
}

fn reduced(take top: Integer, take bottom: Integer) -> Fraction {
  proved require bottom.value() > 0
  claim equals(result.exactly(), Exactly { top: top.value(), bottom: bottom.value() })

  common = divisors.greatest(top, bottom)
  if common.to_int() == 1 { return Fraction { top, bottom } }

  proof divisors.gcd_divides(top.value(), bottom.value())
  (lowest_top, lowest_bottom) = (divide_evenly(top, common), divide_evenly(bottom, common))
  proof divisors.gcd_scales(common.value(), lowest_top.value(), lowest_bottom.value())
  Fraction { top: lowest_top, bottom: lowest_bottom }
}

pub fn Fraction.add(self, other: Fraction) -> Fraction {
  claim equals(result.exactly(), plus(@exactly(), other.exactly()))

  reduced(@top.mul(other.bottom).add(other.top.mul(@bottom)), @bottom.mul(other.bottom))
}

pub fn Fraction.sub(self, other: Fraction) -> Fraction {
  claim equals(result.exactly(), minus(@exactly(), other.exactly()))

  reduced(@top.mul(other.bottom).sub(other.top.mul(@bottom)), @bottom.mul(other.bottom))
}

pub fn Fraction.mul(self, other: Fraction) -> Fraction {
  claim equals(result.exactly(), times(@exactly(), other.exactly()))

  reduced(@top.mul(other.top), @bottom.mul(other.bottom))
}

// Returns none if the divisor is 0.
pub fn Fraction.div(self, divisor: Fraction) -> Fraction? {
  claim (result is none) == (divisor.exactly().top == 0)
  claim if result is some(quotient) {
    equals(times(quotient.exactly(), divisor.exactly()), @exactly())
  }

  if divisor.is_zero() { return none }
  top = @top.mul(divisor.bottom)
  bottom = @bottom.mul(divisor.top)
  if divisor.is_negative() { reduced(top.neg(), bottom.neg()) } else { reduced(top, bottom) }
}

pub fn Fraction.abs(self) -> Fraction { Fraction { top: @top.abs(), bottom: @bottom } }

pub fn Fraction.is_zero(self) -> Bool {
  claim result == (@exactly().top == 0)

  @top.is_zero()
}

pub fn Fraction.is_negative(self) -> Bool {
  claim result == (@exactly().top < 0)

  @top.compare(Integer.from_int(0)) < 0
}

pub fn Fraction.is_below(self, other: Fraction) -> Bool {
  claim result == is_less(@exactly(), other.exactly())

  @top.mul(other.bottom).compare(other.top.mul(@bottom)) < 0
}
