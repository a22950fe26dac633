fn expect_agreement(a: Integer, b: Integer) {
  expect greatest(a, b) == a.magnitude.gcd(b.magnitude).to_integer()
}

// The claim covers the calls that return, so these are mainly about overflow and endless loops.
test "it agrees with big's, in one word and in many" (a: Int, b: Int, factor: Int) {
  common = Integer.from_int(factor).pow(each(0, 1, 4))
  expect_agreement(Integer.from_int(a).pow(each(1, 7)).mul(common), common.mul_int(b))
  expect_agreement(Integer.from_int(a).pow(5).mul(common), Integer.from_int(b).pow(5).add(common))
}

test "neighbors in Fibonacci's sequence take the most steps" {
  var a = Integer.from_int(1), b = Integer.from_int(1)
  for _ in 0..400 {
    a = replace(edit b, a.add(b))
    expect_agreement(a, b)
    expect_agreement(b, b)
  }
}
