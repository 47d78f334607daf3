// Turns proportions and exact numbers into whole plants.
import ./area { Exact, Parts }

// What's wanted of one species. Its parts only count if it has no exact number.
pub data Wish { exact: Exact? = none, parts: Parts = 0 }

// What the exact numbers leave of the total, which is negative if they come to too many.
pub spec fn rest_of(total: Int, wishes: [Wish]) -> Int {
  total - wishes.sum(it => Int(it.exact else 0))
}

pub spec fn parts_in_use(wishes: [Wish]) -> Int {
  wishes.sum(it => if it.exact is none { Int(it.parts) } else { 0 })
}

// A wish gets its number, or within one of its share of the rest. The exceptions are when there's
// too little room, and none gets more than its number, and when nothing has parts to fill the rest.
pub spec fn is_fair(share: Int, wish: Wish, rest: Int, whole: Int) -> Bool {
  opaque

  match wish.exact {
    some(exact) if rest < 0 => share <= exact
    some(exact) if rest > 0 and whole == 0 => share >= exact
    some(exact) => share == exact
    none if rest < 0 => share == 0
    none => -whole < rest * wish.parts - share * whole < whole
  }
}

// Gives each exact number, and splits the rest of `total` by parts. If the numbers come to too
// many, or leave some that nothing has parts of, `total` is split in proportion to them.
pub fn share_out(total: Int, wishes: [Wish]) -> List<Int> {
  require total >= 0 and wishes.size > 0
  require wishes.all(it => it.exact is not none or it.parts > 0)
  claim result.size == wishes.size and result.sum() == total
  claim every share in result { share >= 0 }
  claim every i, wish in wishes {
    is_fair(result[i], wish, rest_of(total, wishes), parts_in_use(wishes))
  }

  claim if wishes.all(it => it.exact is none) {
    result == apportion(total, wishes.map(it => Int(it.parts)))
  }

  // No wish can have more than the total, and a number far above it would overflow the sums.
  numbers = wishes.map(it => min(Int(it.exact else 0), total))
  parts = wishes.map(it => if it.exact is none { Int(it.parts) } else { 0 })
  left = total - numbers.sum()
  prove parts.sum() == parts_in_use(wishes)
  prove if rest_of(total, wishes) >= 0 {
    every i, it in wishes { numbers[i] == (it.exact else 0) }
  }

  prove if rest_of(total, wishes) >= 0 { left == rest_of(total, wishes) } else { left <= 0 }
  if left >= 0 and parts.sum() > 0 {
    shares = apportion(left, parts)
    return List.filled_by(wishes.size, at => numbers[at] + shares[at])
  }

  if left == 0 { numbers } else { apportion(total, numbers) }
}

// Splits `total` in proportion to `weights`, by the largest remainder method. Each share is rounded
// down, and what's left goes to those that lost most by it. A tie goes to the earlier weight.
pub fn apportion(total: Int, weights: [Int]) -> List<Int> {
  require total >= 0 and weights.sum() > 0
  require weights.all(weight => weight >= 0)
  claim result.size == weights.size and result.sum() == total
  claim every share in result { share >= 0 }

  // Each share is less than one away from its exact proportion.
  claim every i in 0..weights.size {
    -weights.sum() < total * weights[i] - result[i] * weights.sum() < weights.sum()
  }

  whole = weights.sum()
  var shares = List<Int>(), remainders = List<Int>()
  for at, weight in weights {
    invariant shares.size == at and remainders.size == at
    invariant shares.sum() * whole + remainders.sum() == total * weights[..at].sum()
    invariant every i in 0..at { remainders[i] == total * weights[i] - shares[i] * whole }
    invariant every i in 0..at { shares[i] >= 0 and 0 <= remainders[i] < whole }

    shares.push(total * weight / whole)
    remainders.push(total * weight % whole)
  }

  for given in shares.sum()..total {
    invariant shares.size == weights.size and remainders.size == weights.size
    invariant shares.sum() == given and remainders.sum() == (total - given) * whole
    invariant every i in 0..weights.size { remainders[i] == total * weights[i] - shares[i] * whole }
    invariant every i in 0..weights.size { shares[i] >= 0 and -whole < remainders[i] < whole }

    neediest = position_of_largest(remainders)
    shares[neediest] += 1
    remainders[neediest] -= whole
  }

  shares
}

fn position_of_largest(numbers: [Int]) -> Size {
  require numbers.size > 0
  claim result < numbers.size and every number in numbers { number <= numbers[result] }

  var best: Size = 0
  for at, number in numbers {
    if number > numbers[best] { best = at }
  }

  best
}
