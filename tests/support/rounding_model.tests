// The rounding that the models of a tree and of a table share. It uses none of the package's code.

pub fn nearest(weight: Int, numerator: Int, denominator: Int) -> i128 {
  (i128(weight) * numerator + denominator / 2) / denominator
}

// Starts from the nearest numbers. While they don't add up to the total, it moves the one that's
// furthest out in that direction.
pub fn split(parts: [Int], total: Int, numerator: Int, denominator: Int) -> List<Int> {
  var shares = parts.map(part => Int(nearest(part, numerator, denominator)))
  loop {
    excess = shares.sum(share => i128(share)) - total
    if excess == 0 { return shares }
    errors = List.filled_by(parts.size, i => {
      (i128(shares[i]) * denominator - i128(parts[i]) * numerator, i)
    })

    (_, furthest) = errors.sorted()[if excess > 0 { parts.size - 1 } else { 0 }]
    shares[furthest] -= Int(excess.sign())
  }
}
