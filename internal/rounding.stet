// Multiplies weights by a fraction, and rounds them so that they still add up.

import /calltree { Weight }

pub data Fraction { numerator: Weight, denominator: Weight } where denominator > 0

// Scales a weight to the nearest whole number, with a half going up. Returns none if that doesn't
// fit in an Int.
pub fn Fraction.nearest(self, weight: Weight) -> Weight? {
  Weight(try weight.mul_div(@numerator, @denominator, :half_up))
}

// Scales each part, and rounds it up or down so that they add up to `total`. That has to be their
// scaled sum, rounded either way. Those with the largest remainders go up, and in a tie the earlier
// ones. So each goes to its nearest whole number if those add up.
pub fn Fraction.apportion(self, parts: [Weight], total: Weight) -> List<Weight> {
  var shares = List<Weight>.filled_by(parts.size, at => @floor(parts[at]))
  spare = total - shares.sum()
  remainders = List<Weight>.filled_by(parts.size, at => @remainder(parts[at]))
  for at in largest_first(remainders)[..spare] { shares[at] += 1 }
  shares
}

fn Fraction.floor(self, weight: Weight) -> Weight {
  Weight(i128(weight) * @numerator / @denominator)
}

fn Fraction.remainder(self, weight: Weight) -> Weight {
  Weight(i128(weight) * @numerator % @denominator)
}

// Returns the weights' positions. Those that tie stay in order.
fn largest_first(weights: [Weight]) -> List<Size> {
  var order = List<Size>.filled_by(weights.size, at => at)
  order.sort_by_int(at => -weights[at])
  order
}
