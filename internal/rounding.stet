// Multiplies whole numbers by a fraction, and rounds them so that they still add up.

pub type Amount = Int where it >= 0
pub data Fraction { numerator: Amount, denominator: Amount } where denominator > 0

// Scales an amount to the nearest whole number, with a half going up. Returns none if that doesn't
// fit in an Int.
pub fn Fraction.nearest(self, amount: Amount) -> Amount? {
  Amount(try amount.mul_div(@numerator, @denominator, :half_up))
}

// Scales each part, and rounds it up or down so that they add up to `total`. That has to be their
// scaled sum, rounded either way. Those with the largest remainders go up, and in a tie the earlier
// ones. So each goes to its nearest whole number if those add up.
pub fn Fraction.apportion(self, parts: [Amount], total: Amount) -> List<Amount> {
  var shares = List<Amount>.filled_by(parts.size, at => @floor(parts[at]))
  spare = total - shares.sum()
  remainders = List<Amount>.filled_by(parts.size, at => @remainder(parts[at]))
  for at in largest_first(remainders)[..spare] { shares[at] += 1 }
  shares
}

fn Fraction.floor(self, amount: Amount) -> Amount {
  Amount(i128(amount) * @numerator / @denominator)
}

fn Fraction.remainder(self, amount: Amount) -> Amount {
  Amount(i128(amount) * @numerator % @denominator)
}

// Returns the amounts' positions. Those that tie stay in order.
fn largest_first(amounts: [Amount]) -> List<Size> {
  var order = List<Size>.filled_by(amounts.size, at => at)
  order.sort_by_int(at => -amounts[at])
  order
}
