expect apportion(100, [50, 30, 20]) == [50, 30, 20]
expect apportion(0, [1, 2]) == [0, 0]

test "what's left over goes to the largest remainders" {
  // The exact shares are 1.43, 2.86 and 5.71.
  expect apportion(10, [1, 2, 4]) == [1, 3, 6]
}

test "a tie goes to the earlier weight" {
  expect apportion(100, [1, 1, 1]) == [34, 33, 33]
  expect apportion(2, [0, 1, 1, 1]) == [0, 1, 1, 0]
}

test "moving one plant would never make a split closer" (total: u16, first: u8, rest: List<u8>) {
  weights = [Int(first) + 1] + rest.map(weight => Int(weight))
  shares = apportion(total, weights)
  whole = weights.sum()
  owed = List.filled_by(weights.size, i => total * weights[i] - shares[i] * whole)
  expect shares.sum() == total
  expect (owed.max() else 0) - (owed.min() else 0) <= whole
}

fn exactly(number: Exact) -> Wish { Wish { exact: number } }

fn parts(number: Parts) -> Wish { Wish { parts: number } }

test "exact numbers come first, and parts share the rest" {
  expect share_out(100, [parts(1), exactly(24), parts(2)]) == [25, 24, 51]
  expect share_out(36, [parts(1), exactly(24), exactly(12)]) == [0, 24, 12]
  expect share_out(36, [exactly(24), exactly(12)]) == [24, 12]
}

test "numbers that come to too many share the total in proportion" {
  expect share_out(30, [parts(100), exactly(24), exactly(12)]) == [0, 20, 10]
  expect share_out(30, [parts(100), exactly(31)]) == [0, 30]
  expect share_out(0, [exactly(24)]) == [0]
}

test "numbers that nothing else makes up share the total in proportion" {
  expect share_out(90, [exactly(24), exactly(12)]) == [60, 30]
}

test "a number above the total counts as the total" {
  most = exactly(Int.max_value())
  expect share_out(250_000_000, [most, parts(1), most]) == [125_000_000, 0, 125_000_000]
  expect share_out(30, [most, exactly(15)]) == [20, 10]
}
