test percent_of {
  100_000, 30          => 30_000
  101, 50              => 51
  100, 0.49            => 0
  999, 0               => 0
  100_000_000_000, 100 => 100_000_000_000
}

test "leftover cents go to the largest remainders, and a tie to the earlier share" {
  expect split(100, [1, 1, 1]) == [34, 33, 33]
  expect split(100, [1, 2, 4]) == [14, 29, 57]
  expect split(2, [0, 1, 1, 1]) == [0, 1, 1, 0]
  expect split(0, [3, 4]) == [0, 0]
}

test "weights may be too large to add up in an Int" {
  expect split(100_000_000_000, [Int.max_value(), Int.max_value(), 1])
    == [50_000_000_000, 50_000_000_000, 0]
}

type Money = Decimal(2)

test "a split agrees with the library's" (amount: Cents, first: Size, others: [Size]) {
  weights = [first + 1] + others.map(weight => Int(weight))
  expected = Money.units(amount).split_by_weights(weights) else panic("some weight is positive")
  expect split(amount, weights).map(share => Int(share)) == expected.map(share => share.units)
}
