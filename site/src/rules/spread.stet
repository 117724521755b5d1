// Divides an amount of money in proportion to some weights, without losing or inventing a cent.
import ./money { add_up }

// Whatever one part loses by being rounded down is carried on to the next.
pub fn spread(amount: Size, weights: [Size]) -> List<Size> {
  proved require amount == 0 or weights.sum() > 0
  claim result.size == weights.size
  claim result.sum() == amount
  claim every i in 0..weights.size { is_fair(result[i], amount, weights[i], weights.sum()) }
  claim every i in 0..weights.size {
    if weights[i] == 0 { result[i] == 0 }
  }

  // A saving that's spread over prices never takes one of them below zero.
  claim if amount <= weights.sum() {
    every i in 0..weights.size { result[i] <= weights[i] }
  }

  if amount == 0 { return List.filled(weights.size, 0) }
  whole = add_up(weights, weight => weight)
  var parts = List<Size>(), carry = 0
  for at, weight in weights {
    // The carry is less than a cent, so each part is within a cent of its due.
    invariant 0 <= carry < whole and parts.sum() * whole + carry == amount * weights[..at].sum()
    invariant every i in 0..at { is_fair(parts[i], amount, weights[i], whole) }

    due = i128(amount) * weight + carry
    parts.push(Int(due / whole))
    carry = Int(due % whole)
  }

  parts
}

pub fn even_parts(amount: Size, count: Int) -> List<Size> {
  claim result.size == max(0, count) and (count <= 0 or result.sum() == amount)

  if count <= 0 { return [] }
  spread(amount, List.filled(count, 1))
}

// A part is fair if it's less than a cent away from `amount * weight / whole`.
pub spec fn is_fair(part: Int, amount: Int, weight: Int, whole: Int) -> Bool {
  if amount == 0 { part == 0 } else { (part - 1) * whole < amount * weight < (part + 1) * whole }
}

expect spread(100, [1, 1, 1]) == [33, 33, 34]
expect spread(300, [950, 0, 550]) == [190, 0, 110]
expect spread(1, [5, 5, 0]) == [0, 1, 0]
expect spread(0, [0, 0]) == [0, 0]
expect spread(4_000_000_000, [3_000_000_000, 1_000_000_000]) == [3_000_000_000, 1_000_000_000]
