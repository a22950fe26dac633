// The laws of arithmetic that other proofs use.
//
// To prove one, work out both sides with unreduced fractions and cross-multiply them. That leaves a
// fact about integers, which the prover finds by itself.
part of exact

spec data Unreduced { top: Int, bottom: Int } where bottom > 0

spec fn Unreduced.value(self) -> Exactly { in_lowest_terms(@top, @bottom) }

pub proof fn ratios_compare(a: Int, b: Int, c: Int, d: Int) {
  require b > 0, d > 0
  claim (in_lowest_terms(a, b) == in_lowest_terms(c, d)) == (a * d == c * b)
  claim is_less(in_lowest_terms(a, b), in_lowest_terms(c, d)) == (a * d < c * b)

  (x, y) = (in_lowest_terms(a, b), in_lowest_terms(c, d))
  divisors.gcd_scales(y.bottom, x.top, x.bottom)
  divisors.gcd_scales(x.bottom, y.top, y.bottom)
  prove (x == y) == (x.top * y.bottom == y.top * x.bottom)
  unfold is_less(x, y)
}

proof fn cross_multiply(x: Unreduced, y: Unreduced) {
  claim (x.value() == y.value()) == (x.top * y.bottom == y.top * x.bottom)
  claim is_less(x.value(), y.value()) == (x.top * y.bottom < y.top * x.bottom)

  ratios_compare(x.top, x.bottom, y.top, y.bottom)
}

spec fn Exactly.unreduced(self) -> Unreduced {
  claim result.value() == self

  Unreduced { top: @top, bottom: @bottom }
}

spec fn Unreduced.add(self, other: Unreduced) -> Unreduced {
  claim result.value() == plus(@value(), other.value())

  (x, y) = (@value(), other.value())
  sum = Unreduced { top: @top * other.bottom + other.top * @bottom, bottom: @bottom * other.bottom }
  proof ratios_compare(
    x.top * y.bottom + y.top * x.bottom,
    x.bottom * y.bottom,
    sum.top,
    sum.bottom,
  )
  sum
}

spec fn Unreduced.sub(self, other: Unreduced) -> Unreduced {
  claim result.value() == minus(@value(), other.value())

  (x, y) = (@value(), other.value())
  rest = Unreduced {
    top: @top * other.bottom - other.top * @bottom,
    bottom: @bottom * other.bottom,
  }

  proof ratios_compare(
    x.top * y.bottom - y.top * x.bottom,
    x.bottom * y.bottom,
    rest.top,
    rest.bottom,
  )
  rest
}

spec fn Unreduced.mul(self, other: Unreduced) -> Unreduced {
  claim result.value() == times(@value(), other.value())

  (x, y) = (@value(), other.value())
  proof ratios_compare(x.top * y.top, x.bottom * y.bottom, @top * other.top, @bottom * other.bottom)
  Unreduced { top: @top * other.top, bottom: @bottom * other.bottom }
}

pub proof fn order_is_total(a: Exactly, b: Exactly) {
  about is_less(a, b)
  claim is_less(a, b) == (a != b and not is_less(b, a))

  cross_multiply(a.unreduced(), b.unreduced())
  cross_multiply(b.unreduced(), a.unreduced())
}

pub proof fn order_is_transitive(a: Exactly, b: Exactly, c: Exactly) {
  about is_less(a, b), is_less(b, c)

  require is_less(a, b), is_less(b, c)

  claim is_less(a, c)
}

pub proof fn sign_is_on_top(a: Exactly) {
  claim is_less(a, whole_number(0)) == (a.top < 0), (a == whole_number(0)) == (a.top == 0)

  cross_multiply(a.unreduced(), whole_number(0).unreduced())
}

pub proof fn plus_commutes(a: Exactly, b: Exactly) { claim plus(a, b) == plus(b, a) }

pub proof fn plus_associates(a: Exactly, b: Exactly, c: Exactly) {
  claim plus(plus(a, b), c) == plus(a, plus(b, c))

  (x, y, z) = (a.unreduced(), b.unreduced(), c.unreduced())
  cross_multiply(x.add(y).add(z), x.add(y.add(z)))
}

pub proof fn last_terms_swap(a: Exactly, b: Exactly, c: Exactly) {
  claim plus(plus(a, b), c) == plus(plus(a, c), b)

  plus_associates(a, b, c)
  plus_associates(a, c, b)
  plus_commutes(b, c)
}

pub proof fn minus_undoes_plus(a: Exactly, b: Exactly) {
  claim plus(minus(a, b), b) == a, minus(plus(a, b), b) == a

  (x, y) = (a.unreduced(), b.unreduced())
  cross_multiply(x.sub(y).add(y), x)
  cross_multiply(x.add(y).sub(y), x)
}

pub proof fn difference_shows_order(a: Exactly, b: Exactly) {
  claim is_less(minus(a, b), whole_number(0)) == is_less(a, b)
  claim (minus(a, b) == whole_number(0)) == (a == b)

  (x, y) = (a.unreduced(), b.unreduced())
  cross_multiply(x.sub(y), whole_number(0).unreduced())
  cross_multiply(x, y)
}
