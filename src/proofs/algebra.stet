// The laws of arithmetic that other proofs use.
//
// To prove one, work out both sides with unreduced fractions and cross-multiply them. That leaves a
// fact about integers, which the prover finds by itself.
part of exact

spec data Unreduced { top: Int, bottom: Int } where bottom > 0

spec fn Unreduced.value(self) -> Exactly { in_lowest_terms(@top, @bottom) }

pub proof fn ratios_compare(a: Int, b: Int, c: Int, d: Int) {
  require b > 0, d > 0
  claim (in_lowest_terms(a, b) == in_lowest_terms(c, d)) == (a * d == c * b)
  claim is_less(in_lowest_terms(a, b), in_lowest_terms(c, d)) == (a * d < c * b)

  (x, y) = (in_lowest_terms(a, b), in_lowest_terms(c, d))
  divisors.gcd_scales(y.bottom, x.top, x.bottom)
  divisors.gcd_scales(x.bottom, y.top, y.bottom)
  prove (x == y) == (x.top * y.bottom == y.top * x.bottom)
}

proof fn cross_multiply(x: Unreduced, y: Unreduced) {
  claim (x.value() == y.value()) == (x.top * y.bottom == y.top * x.bottom)
  claim is_less(x.value(), y.value()) == (x.top * y.bottom < y.top * x.bottom)

  ratios_compare(x.top, x.bottom, y.top, y.bottom)
}

spec fn Exactly.unreduced(self) -> Unreduced {
  claim result.value() == self

  Unreduced { top: @top, bottom: @bottom }
}

spec fn Unreduced.add(self, other: Unreduced) -> Unreduced {
  claim result.value() == plus(@value(), other.value())

  (x, y) = (@value(), other.value())
  sum = Unreduced { top: @top * other.bottom + other.top * @bottom, bottom: @bottom * other.bottom }
  proof ratios_compare(
    x.top * y.bottom + y.top * x.bottom,
    x.bottom * y.bottom,
    sum.top,
    sum.bottom,
  )
  sum
}

spec fn Unreduced.sub(self, other: Unreduced) -> Unreduced {
  claim result.value() == minus(@value(), other.value())

  (x, y) = (@value(), other.value())
  rest = Unreduced {
    top: @top * other.bottom - other.top * @bottom,
    bottom: @bottom * other.bottom,
  }

  proof ratios_compare(
    x.top * y.bottom - y.top * x.bottom,
    x.bottom * y.bottom,
    rest.top,
    rest.bottom,
  )
  rest
}

spec fn Unreduced.mul(self, other: Unreduced) -> Unreduced {
  claim result.value() == times(@value(), other.value())

  (x, y) = (@value(), other.value())
  proof ratios_compare(x.top * y.top, x.bottom * y.bottom, @top * other.top, @bottom * other.bottom)
  Unreduced { top: @top * other.top, bottom: @bottom * other.bottom }
}

pub proof fn order_is_total(a: Exactly, b: Exactly) {
  about is_less(a, b)
  claim is_less(a, b) == (a != b and not is_less(b, a))

  cross_multiply(a.unreduced(), b.unreduced())
}

pub proof fn order_is_transitive(a: Exactly, b: Exactly, c: Exactly) {
  about is_less(a, b), is_less(b, c)

  require is_less(a, b), is_less(b, c)

  claim is_less(a, c)
}

pub proof fn sign_is_on_top(a: Exactly) {
  claim is_less(a, whole_number(0)) == (a.top < 0), (a == whole_number(0)) == (a.top == 0)
}

pub proof fn plus_commutes(a: Exactly, b: Exactly) { claim plus(a, b) == plus(b, a) }

pub proof fn plus_associates(a: Exactly, b: Exactly, c: Exactly) {
  claim plus(plus(a, b), c) == plus(a, plus(b, c))

  (x, y, z) = (a.unreduced(), b.unreduced(), c.unreduced())
  cross_multiply(x.add(y).add(z), x.add(y.add(z)))
}

pub proof fn last_terms_swap(a: Exactly, b: Exactly, c: Exactly) {
  claim plus(plus(a, b), c) == plus(plus(a, c), b)

  plus_associates(a, b, c)
  plus_associates(a, c, b)
}

pub proof fn minus_undoes_plus(a: Exactly, b: Exactly) {
  claim plus(minus(a, b), b) == a, minus(plus(a, b), b) == a

  (x, y) = (a.unreduced(), b.unreduced())
  cross_multiply(x.sub(y).add(y), x)
  cross_multiply(x.add(y).sub(y), x)
}

pub proof fn difference_shows_order(a: Exactly, b: Exactly) {
  claim is_less(minus(a, b), whole_number(0)) == is_less(a, b)
  claim (minus(a, b) == whole_number(0)) == (a == b)

  (x, y) = (a.unreduced(), b.unreduced())
  cross_multiply(x.sub(y), whole_number(0).unreduced())
}

pub proof fn times_zero_and_one(a: Exactly) {
  claim times(whole_number(0), a) == whole_number(0), times(whole_number(1), a) == a

  cross_multiply(whole_number(0).unreduced().mul(a.unreduced()), whole_number(0).unreduced())
}

pub proof fn times_commutes(a: Exactly, b: Exactly) { claim times(a, b) == times(b, a) }

pub proof fn times_associates(a: Exactly, b: Exactly, c: Exactly) {
  claim times(times(a, b), c) == times(a, times(b, c))

  (x, y, z) = (a.unreduced(), b.unreduced(), c.unreduced())
  cross_multiply(x.mul(y).mul(z), x.mul(y.mul(z)))
}

pub proof fn times_distributes(k: Exactly, a: Exactly, b: Exactly) {
  claim times(k, plus(a, b)) == plus(times(k, a), times(k, b))

  (x, y, z) = (a.unreduced(), b.unreduced(), k.unreduced())
  cross_multiply(z.mul(x.add(y)), z.mul(x).add(z.mul(y)))
}

pub proof fn times_distributes_over_minus(k: Exactly, a: Exactly, b: Exactly) {
  claim times(k, minus(a, b)) == minus(times(k, a), times(k, b))

  times_distributes(k, minus(a, b), b)
  minus_undoes_plus(times(k, minus(a, b)), times(k, b))
}

pub proof fn plus_keeps_order(a: Exactly, b: Exactly, c: Exactly) {
  claim is_less(plus(a, c), plus(b, c)) == is_less(a, b)

  plus_associates(minus(a, b), b, c)
  minus_undoes_plus(minus(a, b), plus(b, c))
  difference_shows_order(a, b)
  difference_shows_order(plus(a, c), plus(b, c))
}

proof fn sign_of_product(k: Exactly, a: Exactly) {
  claim (times(k, a).top < 0) == (k.top < 0 and a.top > 0 or k.top > 0 and a.top < 0)
}

pub proof fn times_keeps_or_reverses_order(k: Exactly, a: Exactly, b: Exactly) {
  require k != whole_number(0)
  claim is_less(times(k, a), times(k, b))
    == if is_less(k, whole_number(0)) { is_less(b, a) } else { is_less(a, b) }

  times_distributes_over_minus(k, a, b)
  difference_shows_order(times(k, a), times(k, b))
  difference_shows_order(a, b)
  sign_of_product(k, minus(a, b))
}

// A straight line through `start` at 0.
pub spec fn line(start: Exactly, slope: Exactly, at: Exactly) -> Exactly {
  plus(times(slope, at), start)
}

pub proof fn line_keeps_or_reverses_order(start: Exactly, slope: Exactly, a: Exactly, b: Exactly) {
  require slope != whole_number(0)
  claim is_less(line(start, slope, a), line(start, slope, b))
    == if is_less(slope, whole_number(0)) { is_less(b, a) } else { is_less(a, b) }

  plus_keeps_order(times(slope, a), times(slope, b), start)
  times_keeps_or_reverses_order(slope, a, b)
}

pub proof fn line_is_solved(start: Exactly, slope: Exactly, now: Exactly, target: Exactly) {
  require slope != whole_number(0)
  claim line(start, slope, plus(now, over(minus(target, line(start, slope, now)), slope))) == target

  gap = minus(target, line(start, slope, now))
  times_distributes(slope, now, over(gap, slope))
  times_commutes(slope, over(gap, slope))
  last_terms_swap(times(slope, now), gap, start)
  minus_undoes_plus(target, line(start, slope, now))
}

pub proof fn blend_is_a_line(a: Exactly, b: Exactly, share: Exactly) {
  claim plus(times(minus(whole_number(1), share), a), times(share, b))
    == line(a, minus(b, a), share)

  rest = minus(whole_number(1), share)
  minus_undoes_plus(b, a)
  times_distributes(share, minus(b, a), a)
  times_distributes(a, rest, share)
  times_commutes(a, whole_number(1))
  times_zero_and_one(a)
  plus_associates(times(rest, a), times(share, minus(b, a)), times(share, a))
  plus_associates(times(share, minus(b, a)), times(rest, a), times(share, a))
}

pub proof fn adding_never_lowers(a: Exactly, b: Exactly) {
  require not is_less(b, whole_number(0))
  claim plus(a, b) == plus(b, a), is_less(a, plus(a, b)) == (b != whole_number(0))
  claim not is_less(plus(a, b), a)
}

pub proof fn terms_change_sides(a: Exactly, b: Exactly, c: Exactly) {
  claim is_less(minus(a, b), c) == is_less(a, plus(c, b)), (minus(a, b) == c) == (a == plus(c, b))
  claim is_less(minus(a, b), c) == is_less(minus(a, c), b), (minus(a, b) == c) == (minus(a, c) == b)

  minus_undoes_plus(b, c)
  plus_keeps_order(minus(a, b), c, b)
}

pub proof fn zero_and_one_change_nothing(a: Exactly) {
  spec zero = whole_number(0)
  claim plus(a, zero) == a, plus(zero, a) == a, minus(a, zero) == a
  claim times(a, whole_number(1)) == a, times(whole_number(1), a) == a
  claim times(a, zero) == zero, times(zero, a) == zero
}

pub proof fn scaled_sum_grows(start: Exactly, k: Exactly, sum: Exactly, term: Exactly) {
  claim plus(plus(start, times(k, sum)), times(k, term)) == plus(start, times(k, plus(sum, term)))

  times_distributes(k, sum, term)
  plus_associates(start, times(k, sum), times(k, term))
}

pub proof fn minus_twice(a: Exactly, b: Exactly, c: Exactly) {
  claim minus(minus(a, b), c) == minus(a, plus(c, b))

  (x, y, z) = (a.unreduced(), b.unreduced(), c.unreduced())
  cross_multiply(x.sub(y).sub(z), x.sub(z.add(y)))
}

pub proof fn minus_keeps_order(a: Exactly, b: Exactly, c: Exactly) {
  claim is_less(minus(a, c), minus(b, c)) == is_less(a, b)

  plus_keeps_order(minus(a, c), minus(b, c), c)
  minus_undoes_plus(a, c)
}

proof fn differences_add_up(a: Exactly, b: Exactly, c: Exactly, d: Exactly) {
  claim plus(minus(a, b), minus(c, d)) == minus(plus(a, c), plus(b, d))

  (w, x, y, z) = (a.unreduced(), b.unreduced(), c.unreduced(), d.unreduced())
  cross_multiply(w.sub(x).add(y.sub(z)), w.add(y).sub(x.add(z)))
}

// A step of a weighted sum, with the same shift taken from each of its values.
pub proof fn shifted_sum_grows(
  sum: Exactly,
  weights: Exactly,
  weight: Exactly,
  value: Exactly,
  shift: Exactly,
) {
  claim plus(minus(sum, times(weights, shift)), times(weight, minus(value, shift)))
    == minus(plus(sum, times(weight, value)), times(plus(weights, weight), shift))

  times_distributes_over_minus(weight, value, shift)
  differences_add_up(sum, times(weights, shift), times(weight, value), times(weight, shift))
  times_distributes(shift, weights, weight)
}

pub proof fn weighted_step_keeps_order(
  sum: Exactly,
  other_sum: Exactly,
  weight: Exactly,
  value: Exactly,
  other_value: Exactly,
) {
  require is_less(whole_number(0), weight),
    not is_less(sum, other_sum),
    not is_less(value, other_value)
  claim not is_less(plus(sum, times(weight, value)), plus(other_sum, times(weight, other_value)))

  (term, other_term) = (times(weight, value), times(weight, other_value))
  times_keeps_or_reverses_order(weight, value, other_value)
  plus_keeps_order(sum, other_sum, term)
  plus_keeps_order(term, other_term, other_sum)
}
