// Turns proportions into whole plants.

// Splits `total` in proportion to `weights`, by the largest remainder method. Each share is rounded
// down, and what's left goes to those that lost most by it. A tie goes to the earlier weight.
pub fn apportion(total: Int, weights: [Int]) -> List<Int> {
  require total >= 0 and weights.sum() > 0
  require weights.all(weight => weight >= 0)
  claim result.size == weights.size and result.sum() == total
  claim every share in result { share >= 0 }

  // Each share is less than one away from its exact proportion.
  claim every i in 0..weights.size {
    -weights.sum() < total * weights[i] - result[i] * weights.sum() < weights.sum()
  }

  whole = weights.sum()
  var shares = List<Int>(), remainders = List<Int>()
  for at, weight in weights {
    invariant shares.size == at and remainders.size == at
    invariant shares.sum() * whole + remainders.sum() == total * weights[..at].sum()
    invariant every i in 0..at { remainders[i] == total * weights[i] - shares[i] * whole }
    invariant every i in 0..at { shares[i] >= 0 and 0 <= remainders[i] < whole }

    shares.push(total * weight / whole)
    remainders.push(total * weight % whole)
  }

  for given in shares.sum()..total {
    invariant shares.size == weights.size and remainders.size == weights.size
    invariant shares.sum() == given and remainders.sum() == (total - given) * whole
    invariant every i in 0..weights.size { remainders[i] == total * weights[i] - shares[i] * whole }
    invariant every i in 0..weights.size { shares[i] >= 0 and -whole < remainders[i] < whole }

    neediest = position_of_largest(remainders)
    shares[neediest] += 1
    remainders[neediest] -= whole
  }

  shares
}

fn position_of_largest(numbers: [Int]) -> Size {
  require numbers.size > 0
  claim result < numbers.size and every number in numbers { number <= numbers[result] }

  var best: Size = 0
  for at, number in numbers {
    if number > numbers[best] { best = at }
  }

  best
}
