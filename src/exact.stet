// Rational numbers as claims see them. None of this is built into the program.
import ./divisors { gcd }

part proofs/algebra

pub spec type Exactly { pub readonly top: Int, pub readonly bottom: Int }
  // It's in lowest terms, so `==` compares values.
  claim @bottom > 0, gcd(@top, @bottom) == 1

pub spec fn in_lowest_terms(top: Int, bottom: Int) -> Exactly {
  opaque

  require bottom > 0
  claim result.top * bottom == top * result.bottom
  claim if gcd(top, bottom) == 1 { result.top == top and result.bottom == bottom }

  common = gcd(top, bottom)
  proof divisors.gcd_divides(top, bottom)
  proof divisors.gcd_scales(common, top / common, bottom / common)
  Exactly { top: top / common, bottom: bottom / common }
}

pub spec fn whole_number(n: Int) -> Exactly { Exactly { top: n, bottom: 1 } }

pub spec fn plus(a: Exactly, b: Exactly) -> Exactly {
  opaque

  in_lowest_terms(a.top * b.bottom + b.top * a.bottom, a.bottom * b.bottom)
}

pub spec fn minus(a: Exactly, b: Exactly) -> Exactly {
  opaque

  in_lowest_terms(a.top * b.bottom - b.top * a.bottom, a.bottom * b.bottom)
}

pub spec fn times(a: Exactly, b: Exactly) -> Exactly {
  opaque

  in_lowest_terms(a.top * b.top, a.bottom * b.bottom)
}

pub spec fn over(a: Exactly, b: Exactly) -> Exactly {
  opaque

  require b != whole_number(0)
  claim times(result, b) == a

  proof sign_is_on_top(b)

  (top, bottom) = if b.top < 0 {
    (-(a.top * b.bottom), -(a.bottom * b.top))
  } else {
    (a.top * b.bottom, a.bottom * b.top)
  }

  proof cross_multiply(Unreduced { top, bottom }.mul(b.unreduced()), a.unreduced())
  in_lowest_terms(top, bottom)
}

pub spec fn is_less(a: Exactly, b: Exactly) -> Bool {
  opaque

  a.top * b.bottom < b.top * a.bottom
}
