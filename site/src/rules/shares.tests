expect apportion(100, [50, 30, 20]) == [50, 30, 20]
expect apportion(0, [1, 2]) == [0, 0]

test "what's left over goes to the largest remainders" {
  // The exact shares are 1.43, 2.86 and 5.71.
  expect apportion(10, [1, 2, 4]) == [1, 3, 6]
}

test "a tie goes to the earlier weight" {
  expect apportion(100, [1, 1, 1]) == [34, 33, 33]
  expect apportion(2, [0, 1, 1, 1]) == [0, 1, 1, 0]
}

test "moving one plant would never make a split closer" (total: u16, first: u8, rest: List<u8>) {
  weights = [Int(first) + 1] + rest.map(weight => Int(weight))
  shares = apportion(total, weights)
  whole = weights.sum()
  owed = List.filled_by(weights.size, i => total * weights[i] - shares[i] * whole)
  expect shares.sum() == total
  expect (owed.max() else 0) - (owed.min() else 0) <= whole
}
