// Exact fractions of any size. Every amount and probability is one, so that three thirds make one,
// and two options that should be equal are equal.
import big { Integer }
import ./divisors { gcd }
import ./exact { Exactly, in_lowest_terms, is_less, minus, over, plus, times, whole_number }

pub type Fraction { pub readonly top: Integer, pub readonly bottom: Integer }
  // It's always in lowest terms.
  claim @bottom.value() > 0, gcd(@top.value(), @bottom.value()) == 1

pub spec fn Fraction.exactly(self) -> Exactly { in_lowest_terms(@top.value(), @bottom.value()) }

// So `==` compares values, however they were reached.
pub proof fn is_compared_by_value(a: Fraction, b: Fraction) {
  claim (a == b) == (a.exactly() == b.exactly())

  a.top.equals_by_value(b.top)
  a.bottom.equals_by_value(b.bottom)
}

pub fn whole(n: Int) -> Fraction {
  claim result.exactly() == whole_number(n)

  Fraction { top: Integer.from_int(n), bottom: Integer.from_int(1) }
}

pub fn of_integer(take n: Integer) -> Fraction { Fraction { top: n, bottom: Integer.from_int(1) } }

fn divide_evenly(n: Integer, divisor: Integer) -> Integer {
  proved require divisor.value() > 0, n.value() / divisor.value() * divisor.value() == n.value()
  claim result.value() * divisor.value() == n.value()

  division = n.div_rem_floor(divisor) else panic("a common divisor isn't 0")
  division.quotient
}

fn reduced(take top: Integer, take bottom: Integer) -> Fraction {
  proved require bottom.value() > 0
  claim result.exactly() == in_lowest_terms(top.value(), bottom.value())
  claim is_reduced(result, top, bottom)

  common = divisors.greatest(top, bottom)
  if common.to_int() == 1 { return Fraction { top, bottom } }

  proof divisors.gcd_divides(top.value(), bottom.value())
  (lowest_top, lowest_bottom) = (divide_evenly(top, common), divide_evenly(bottom, common))
  proof divisors.gcd_scales(common.value(), lowest_top.value(), lowest_bottom.value())
  proof exact.ratios_compare(lowest_top.value(), lowest_bottom.value(), top.value(), bottom.value())
  Fraction { top: lowest_top, bottom: lowest_bottom }
}

pub fn Fraction.add(self, other: Fraction) -> Fraction {
  claim result.exactly() == plus(@exactly(), other.exactly())

  reduced(@top.mul(other.bottom).add(other.top.mul(@bottom)), @bottom.mul(other.bottom))
}

pub fn Fraction.sub(self, other: Fraction) -> Fraction {
  claim result.exactly() == minus(@exactly(), other.exactly())

  reduced(@top.mul(other.bottom).sub(other.top.mul(@bottom)), @bottom.mul(other.bottom))
}

// Whether `lowest` is top / bottom, with their common divisor taken out.
spec fn is_reduced(lowest: Fraction, top: Integer, bottom: Integer) -> Bool {
  common = gcd(top.value(), bottom.value())
  lowest.top.value() * common == top.value() and lowest.bottom.value() * common == bottom.value()
}

proof fn canceling_is_enough(a: Fraction, b: Fraction, left: Fraction, right: Fraction) {
  require is_reduced(left, a.top, b.bottom), is_reduced(right, b.top, a.bottom)

  spec top = left.top.value() * right.top.value()
  spec bottom = left.bottom.value() * right.bottom.value()
  claim gcd(top, bottom) == 1, in_lowest_terms(top, bottom) == times(a.exactly(), b.exactly())

  (left_common, right_common) =
    (gcd(a.top.value(), b.bottom.value()), gcd(b.top.value(), a.bottom.value()))
  divisors.coprime_to_product(left.top.value(), left_common, a.bottom.value())
  divisors.coprime_to_product(right.top.value(), right_common, b.bottom.value())
  divisors.coprime_to_product(right.bottom.value(), right_common, left.top.value())
  divisors.coprime_to_product(left.bottom.value(), left_common, right.top.value())
  divisors.coprime_to_product(left.bottom.value(), right.bottom.value(), left.top.value())
  divisors.coprime_to_product(left.bottom.value(), right.bottom.value(), right.top.value())
  divisors.coprime_to_product(left.top.value(), right.top.value(), bottom)
  exact.ratios_compare(
    top,
    bottom,
    a.top.value() * b.top.value(),
    a.bottom.value() * b.bottom.value(),
  )
}

pub fn Fraction.mul(self, other: Fraction) -> Fraction {
  claim result.exactly() == times(@exactly(), other.exactly())

  if @bottom.to_int() is not none and other.bottom.to_int() is not none {
    return reduced(@top.mul(other.top), @bottom.mul(other.bottom))
  }

  // Canceling first is much faster if one fraction is long and the other short.
  (left, right) = (reduced(@top, other.bottom), reduced(other.top, @bottom))
  proof canceling_is_enough(self, other, left, right)
  Fraction { top: left.top.mul(right.top), bottom: left.bottom.mul(right.bottom) }
}

// Returns none if the divisor is 0.
pub fn Fraction.div(self, divisor: Fraction) -> Fraction? {
  claim (result is none) == (divisor.exactly() == whole_number(0))
  claim if result is some(quotient) { quotient.exactly() == over(@exactly(), divisor.exactly()) }

  if divisor.is_zero() { return none }
  proof exact.sign_is_on_top(divisor.exactly())
  top = if divisor.is_negative() { divisor.bottom.neg() } else { divisor.bottom }
  @mul(Fraction { top, bottom: divisor.top.abs() })
}

pub fn Fraction.abs(self) -> Fraction { Fraction { top: @top.abs(), bottom: @bottom } }

pub fn Fraction.is_zero(self) -> Bool {
  claim result == (@exactly() == whole_number(0))

  @top.is_zero()
}

pub fn Fraction.is_negative(self) -> Bool {
  claim result == is_less(@exactly(), whole_number(0))

  @top.compare(Integer.from_int(0)) < 0
}

pub fn Fraction.is_below(self, other: Fraction) -> Bool {
  claim result == is_less(@exactly(), other.exactly())

  @top.mul(other.bottom).compare(other.top.mul(@bottom)) < 0
}
