// Multiplies weights by a fraction, and rounds them so that they still add up.

part proofs/apportioning

import ../calltree { Weight }
import ./positions { are_groups, is_largest_first, largest_first, picked, put_at }

pub data Fraction { numerator: Weight, denominator: Weight } where denominator > 0

// How far a rounded number is above a weight's exact scaled value, times the denominator.
pub spec fn Fraction.error(self, weight: Int, rounded: Int) -> Int {
  rounded * @denominator - weight * @numerator
}

// The rounded number is less than a whole unit from the exact value.
pub spec fn Fraction.is_close(self, weight: Int, rounded: Int) -> Bool {
  -@denominator < @error(weight, rounded) < @denominator
}

pub spec fn Fraction.is_nearest(self, weight: Int, rounded: Int) -> Bool {
  -@denominator < 2 * @error(weight, rounded) <= @denominator
}

// Each part is rounded up or down. One that went up has a larger fractional part than any that
// didn't, or has the same and comes first.
pub spec fn Fraction.is_fair(self, parts: [Int], shares: [Int]) -> Bool {
  shares.size == parts.size
    and (every at in 0..parts.size { @is_close(parts[at], shares[at]) })
    and every up in 0..parts.size {
      every down in 0..parts.size {
        gap = @error(parts[up], shares[up]) - @error(parts[down], shares[down])
        gap < @denominator or (gap == @denominator and up < down)
      }
    }
}

// The total is close, and so is the rest of it. It's the nearest whole number if that's true of it.
pub spec fn Fraction.is_total_around(
  self,
  total: Int,
  part: Int,
  rounded_part: Int,
  rounded: Int,
) -> Bool {
  @is_close(total, rounded)
    and rounded >= rounded_part
    and @is_close(total - part, rounded - rounded_part)
    and every other in rounded - 1..rounded + 2 {
      if @is_nearest(total, other) and @is_close(total - part, other - rounded_part) {
        other == rounded
      }
    }
}

// Scales a weight to the nearest whole number, with a half going up. Returns none if that doesn't
// fit in an Int.
pub fn Fraction.checked_round(self, weight: Weight) -> Weight? {
  claim (result is none) == (2 * @error(weight, Int.max_value()) <= -@denominator)
  claim if result is some(rounded) { @is_nearest(weight, rounded) }

  Weight(try weight.mul_div(@numerator, @denominator, :half_up))
}

// The weight's exact scaled value is at most the largest Int, so it can be rounded either way.
pub fn Fraction.fits(self, weight: Weight) -> Bool {
  claim result == (@error(weight, Int.max_value()) >= 0)

  i128(weight) * @numerator <= i128(Int.max_value()) * @denominator
}

// This is `checked_round`, for a weight that's known to fit.
pub fn Fraction.round(self, weight: Weight) -> Weight {
  proved require @fits(weight)
  claim never panics
  claim @is_nearest(weight, result)

  @checked_round(weight) else panic("the weight fits")
}

// Scales a total, one part of which is already rounded. It goes to the nearest whole number, unless
// that would leave the rest of it a whole unit or more from its exact value.
pub fn Fraction.round_total(self, total: Weight, part: Weight, rounded_part: Weight) -> Weight {
  proved require part <= total and @fits(total) and @is_close(part, rounded_part)
  claim never panics
  claim @is_total_around(total, part, rounded_part, result)

  rest = total - part
  rounded_part + (@round(total) - rounded_part).clamp(@floor(rest), @ceiling(rest))
}

// Scales each part, and rounds it up or down so that they add up to `total`. That has to be their
// scaled sum, rounded either way. Those with the largest remainders go up, and in a tie the earlier
// ones. So each goes to its nearest whole number if those add up.
pub fn Fraction.apportion(self, parts: [Weight], total: Weight) -> List<Weight> {
  proved require @is_close(parts.sum(), total)
  claim never panics
  claim result.sum() == total and @is_fair(parts, result)

  prove every part in parts { part * @numerator < (total + 1) * @denominator } by {
    mul_monotonic(part, parts.sum(), @numerator)
  }

  var shares = List<Weight>.filled_by(parts.size, at => @floor(parts[at]))
  remainders = List<Weight>.filled_by(parts.size, at => @remainder(parts[at]))
  spec floors = shares
  proof remainders_add_up(self, parts, floors, remainders)
  prove floors.sum() <= total
  spare = total - shares.sum()
  order = largest_first(remainders)
  proof enough_remainders(remainders, order, spare, @denominator)
  for rank, at in order[..spare] {
    invariant shares.size == parts.size and shares.sum() == floors.sum() + rank
    invariant every i, other in order {
      shares[other] == floors[other] + if i < rank { 1 } else { 0 }
    }

    prove shares[at] <= shares.sum()
    shares[at] += 1
  }

  proof largest_are_fair(self, parts, floors, remainders, order, spare, shares)
  shares
}

// Apportions each total among the parts that its group lists. A part that's in no group gets 0.
pub fn Fraction.apportion_groups(
  self,
  parts: [Weight],
  groups: [List<Size>],
  totals: [Weight],
) -> List<Weight> {
  proved require are_groups(groups, parts.size) and totals.size == groups.size
  proved require every number, group in groups {
    @is_close(picked(parts, group).sum(), totals[number])
  }

  claim never panics
  claim result.size == parts.size
  claim every number, group in groups {
    @is_split(picked(parts, group), totals[number], picked(result, group))
  }

  var shares = List<Weight>.filled(parts.size, 0)
  for number, group in groups {
    spec before = shares
    put_at(edit shares, group, @apportion(group.map(at => parts[at]), totals[number]))
    prove every done in 0..number { picked(shares, groups[done]) == picked(before, groups[done]) }
  }

  shares
}

// The shares are fair, and add up to the total.
pub spec fn Fraction.is_split(self, parts: [Int], total: Int, shares: [Int]) -> Bool {
  shares.sum() == total and @is_fair(parts, shares)
}

fn Fraction.ceiling(self, weight: Weight) -> Weight {
  @floor(weight) + if @remainder(weight) > 0 { 1 } else { 0 }
}

fn Fraction.floor(self, weight: Weight) -> Weight {
  Weight(i128(weight) * @numerator / @denominator)
}

fn Fraction.remainder(self, weight: Weight) -> Weight {
  Weight(i128(weight) * @numerator % @denominator)
}
