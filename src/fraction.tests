import ./helpers { ratio }

expect ratio(1, 3).add(ratio(1, 3)).add(ratio(1, 3)) == whole(1)
expect ratio(1, 10).add(ratio(2, 10)) == ratio(3, 10)
expect ratio(1, 2).sub(ratio(3, 4)) == ratio(1, -4)
expect whole(1).div(whole(0)) is none

test "equal values are ==, however they were reached" (top: i32, bottom: i32, factor: i32) {
  if bottom == 0 or factor == 0 { return }
  expect ratio(Int(top) * factor, Int(bottom) * factor) == ratio(top, bottom)
}

test "numbers beyond a machine word stay exact" {
  huge = whole(Int.max_value()).mul(whole(Int.max_value()))
  expect huge.is_below(huge.add(ratio(1, Int.max_value())))
  expect huge.add(ratio(1, 3)).sub(huge) == ratio(1, 3)
}

test "long fractions cancel when they're multiplied" {
  tiny = ratio(3, Int.max_value()).mul(ratio(-1, Int.max_value()))
  expect tiny.mul(ratio(Int.max_value(), 6)) == ratio(-1, Int.max_value()).mul(ratio(1, 2))
  expect tiny.div(tiny) == whole(1) and tiny.mul(whole(0)) == whole(0)
}
