// Greatest common divisors. `big` has one too, but it claims nothing about its result.
import big { Integer }

// Euclid's algorithm.
spec fn euclid(a: Int, b: Int) -> Int {
  require a >= 0, b >= 0
  decreases b
  claim result >= 0, (result == 0) == (a == 0 and b == 0)

  if b == 0 { a } else { euclid(b, a % b) }
}

pub spec fn gcd(a: Int, b: Int) -> Int { euclid(max(a, -a), max(b, -b)) }

proof fn euclid_divides(a: Int, b: Int) {
  require a >= 0, b >= 0, a > 0 or b > 0
  decreases b
  claim a / euclid(a, b) * euclid(a, b) == a, b / euclid(a, b) * euclid(a, b) == b

  if b > 0 {
    euclid_divides(b, a % b)
    common = euclid(a, b)
    division_is_unique(a, common, a / b * (b / common) + a % b / common, 0)
  }
}

proof fn euclid_scales(factor: Int, a: Int, b: Int) {
  require factor > 0, a >= 0, b >= 0
  decreases b
  claim euclid(factor * a, factor * b) == factor * euclid(a, b)

  if b > 0 { euclid_scales(factor, b, a % b) }
}

pub proof fn gcd_divides(a: Int, b: Int) {
  require a != 0 or b != 0
  claim a / gcd(a, b) * gcd(a, b) == a, b / gcd(a, b) * gcd(a, b) == b

  euclid_divides(max(a, -a), max(b, -b))
}

pub proof fn gcd_scales(factor: Int, a: Int, b: Int) {
  require factor > 0
  claim gcd(factor * a, factor * b) == factor * gcd(a, b)

  euclid_scales(factor, max(a, -a), max(b, -b))
}

pub proof fn gcd_is_symmetric(a: Int, b: Int) {
  about gcd(a, b)
  claim gcd(a, b) == gcd(b, a)
}

// A product shares no divisor with `c` exactly when neither of its factors does.
pub proof fn coprime_to_product(a: Int, b: Int, c: Int) {
  claim (gcd(a * b, c) == 1) == (gcd(a, c) == 1 and gcd(b, c) == 1)

  if gcd(a * b, c) == 1 {
    coprime_to_factor(a, b, c)
    coprime_to_factor(b, a, c)
  } else if gcd(a, c) == 1 and gcd(b, c) == 1 and b != 0 {
    (size, common) = (max(b, -b), gcd(a * b, c))
    prove gcd(size * a, c) == common
    gcd_divides(size * a, c)
    gcd_scales(size, a, c)
    gcd_scales(common, size * a / common, size * (c / common))
    coprime_to_factor(common, gcd(size * a / common, size * (c / common)), c)
    gcd_scales(common, 1, c / common)
  }
}

proof fn coprime_to_factor(a: Int, b: Int, c: Int) {
  require gcd(a * b, c) == 1
  claim gcd(a, c) == 1

  common = gcd(a, c)
  gcd_divides(a, c)
  gcd_scales(common, a / common * b, c / common)
}

proof fn step_keeps_divisors(a: Int, b: Int, quotient: Int) {
  claim gcd(a - quotient * b, b) >= gcd(a, b)

  if b != 0 {
    gcd_divides(a, b)
    common = gcd(a, b)
    gcd_scales(common, a / common - quotient * (b / common), b / common)
  }
}

// A step of Euclid's algorithm keeps the answer, even if its quotient is wrong.
proof fn any_step_keeps_gcd(a: Int, b: Int, quotient: Int) {
  claim gcd(b, a - quotient * b) == gcd(a, b)

  step_keeps_divisors(a, b, quotient)
  step_keeps_divisors(a - quotient * b, b, -quotient)
}

fn greatest_of_words(a: u64, b: u64) -> u64 {
  claim result == euclid(a, b)

  var larger = a, smaller = b
  while smaller != 0 { larger = replace(edit smaller, larger % smaller) }

  larger
}

// A remainder of Euclid's algorithm, as multiples of the two numbers that it started from.
data Remainder { of_a: Int, of_b: Int }

spec fn Remainder.value(self, a: Integer, b: Integer) -> Int {
  @of_a * a.value() + @of_b * b.value()
}

fn Remainder.size(self, a: Integer, b: Integer) -> Integer {
  claim result.value() == max(@value(a, b), -@value(a, b))

  sum = a.mul_int(@of_a).add(b.mul_int(@of_b))
  (take sum.magnitude).to_integer()
}

const head_bits = 62
const least_head = 1 << 31  // Below this, the dropped bits would outweigh what's left of a head.

fn head(n: Integer, dropped_bits: Size) -> Int {
  Int(n.magnitude.shr(dropped_bits).to_u64() else panic("a head fits in a word"))
}

// Takes many steps at once, and guesses their quotients from the numbers' leading bits, as Lehmer's
// algorithm does. On long numbers that's much faster than dividing for each step.
fn leap(a: Integer, b: Integer) -> (Remainder, Remainder) {
  claim gcd(result.0.value(a, b), result.1.value(a, b)) == gcd(a.value(), b.value())

  bits = max(a.magnitude.bit_length(), b.magnitude.bit_length())
  dropped_bits = max(bits - head_bits, 0)
  var first = Remainder { of_a: 1, of_b: 0 }, first_head = head(a, dropped_bits)
  var second = Remainder { of_a: 0, of_b: 1 }, second_head = head(b, dropped_bits)
  while second_head > least_head {
    // This holds whatever the quotients are, so a wrong guess only costs time.
    invariant gcd(first.value(a, b), second.value(a, b)) == gcd(a.value(), b.value())

    quotient = first_head / second_head
    next = Remainder {
      of_a: first.of_a - quotient * second.of_a,
      of_b: first.of_b - quotient * second.of_b,
    }

    proof any_step_keeps_gcd(first.value(a, b), second.value(a, b), quotient)
    first = replace(edit second, next)
    first_head = replace(edit second_head, first_head - quotient * second_head)
  }

  (first, second)
}

pub fn greatest(a: Integer, b: Integer) -> Integer {
  claim result.value() == gcd(a.value(), b.value())

  if (a.magnitude.to_u64(), b.magnitude.to_u64()) is (some(word), some(other_word)) {
    return big.Nat.from_u64(greatest_of_words(word, other_word)).to_integer()
  }

  var larger = a.abs(), smaller = b.abs()
  while not smaller.is_zero() {
    invariant larger.value() >= 0 and smaller.value() >= 0
    invariant gcd(larger.value(), smaller.value()) == gcd(a.value(), b.value())

    (first, second) = leap(larger, smaller)
    if first.of_b != 0 {
      next = second.size(larger, smaller)
      larger = first.size(larger, smaller)
      smaller = next
    } else {
      division = larger.div_rem_floor(smaller) else panic("the loop stops at 0")
      proof any_step_keeps_gcd(larger.value(), smaller.value(), division.quotient.value())
      larger = replace(edit smaller, take division.remainder)
    }
  }

  larger
}
