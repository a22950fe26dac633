import ./helpers { ratio }

expect complete([ratio(1, 3), ratio(1, 3), ratio(1, 3)]) == [ratio(1, 3), ratio(1, 3), ratio(1, 3)]
expect complete([ratio(1, 10), none, ratio(1, 5)]) == [ratio(1, 10), ratio(7, 10), ratio(1, 5)]
expect complete([whole(1), none]) == [whole(1), whole(0)]
expect complete([none]) == [whole(1)]

expect complete([ratio(33, 100), ratio(33, 100), ratio(33, 100)]) fails Rejection.wrong_total(
  ratio(99, 100)
)

expect complete([ratio(3, 5), none, ratio(3, 5)]) fails Rejection.wrong_total(ratio(6, 5))
expect complete([]) fails Rejection.wrong_total(whole(0))
expect complete([whole(1), none, none]) fails Rejection.several_missing
expect complete([ratio(3, 2), ratio(-1, 2)]) fails Rejection.negative
