// Lemmas about rounding the parts of a total.

part of rounding

spec fn is_division(fraction: Fraction, parts: [Int], floors: [Int], remainders: [Int]) -> Bool {
  parts.size == floors.size == remainders.size and every at in 0..parts.size {
    0 <= remainders[at] < fraction.denominator
      and remainders[at] == -fraction.error(parts[at], floors[at])
  }
}

proof fn remainders_add_up(fraction: Fraction, parts: [Int], floors: [Int], remainders: [Int]) {
  require is_division(fraction, parts, floors, remainders)
  decreases parts.size
  claim remainders.sum() == -fraction.error(parts.sum(), floors.sum())

  if parts.size > 0 {
    remainders_add_up(fraction, parts[1..], floors[1..], remainders[1..])
  }
}

// Each remainder is less than a unit, so the spare units run out before the remainders do. That's
// why a part that's already whole never gets one.
proof fn enough_remainders(remainders: [Int], order: [Int], spare: Int, unit: Int) {
  require is_largest_first(remainders, order), unit > 0
  require every remainder in remainders { 0 <= remainder < unit }
  require (spare - 1) * unit < remainders.sum()
  claim spare <= order.size and every rank in 0..spare { remainders[order[rank]] > 0 }

  sorted = order.map(at => remainders.get(at) else 0)

  // Sorting keeps the sum. The first `spare - 1` fall short of it, so the next one isn't 0.
  prove sorted.sum() == remainders.sum()
  if spare > 0 {
    cut = min(spare - 1, sorted.size)
    sum_bounds(sorted[..cut], remainder => remainder, 0, unit)
    sum_bounds(sorted[cut..], remainder => remainder, 0, sorted[cut])
  }
}

proof fn largest_are_fair(
  fraction: Fraction,
  parts: [Int],
  floors: [Int],
  remainders: [Int],
  order: [Int],
  spare: Int,
  shares: [Int],
) {
  require is_division(fraction, parts, floors, remainders), is_largest_first(remainders, order)
  require spare <= order.size, every rank in 0..spare { remainders[order[rank]] > 0 }
  require shares.size == parts.size
  require every rank, at in order {
    shares[at] == floors[at] + if rank < spare { 1 } else { 0 }
  }

  claim fraction.is_fair(parts, shares)
}

// There's only one fair way to split a total. Two that differed would each round up a part that
// the other didn't, and only one of those parts can have come first.
pub proof fn fair_shares_are_unique(fraction: Fraction, parts: [Int], a: [Int], b: [Int]) {
  require fraction.is_fair(parts, a), fraction.is_fair(parts, b), a.sum() == b.sum()
  claim a == b
}

pub proof fn equal_fractions_round_alike(a: Fraction, b: Fraction, weight: Int, rounded: Int) {
  require a.numerator * b.denominator == b.numerator * a.denominator
  claim a.is_close(weight, rounded) == b.is_close(weight, rounded)
  claim a.is_nearest(weight, rounded) == b.is_nearest(weight, rounded)

  errors_have_one_sign(a, b, weight, rounded - 1)
  errors_have_one_sign(a, b, weight, rounded + 1)
  errors_have_one_sign(a, b, 2 * weight, 2 * rounded - 1)
  errors_have_one_sign(a, b, 2 * weight, 2 * rounded + 1)
}

pub proof fn equal_fractions_split_alike(a: Fraction, b: Fraction, parts: [Int], shares: [Int]) {
  require a.numerator * b.denominator == b.numerator * a.denominator, a.is_fair(parts, shares)
  claim b.is_fair(parts, shares)

  prove every at in 0..parts.size { b.is_close(parts[at], shares[at]) } by {
    equal_fractions_round_alike(a, b, parts[at], shares[at])
  }

  prove every up in 0..parts.size {
    every down in 0..parts.size {
      gap = b.error(parts[up], shares[up]) - b.error(parts[down], shares[down])
      gap < b.denominator or (gap == b.denominator and up < down)
    }
  } by {
    errors_have_one_sign(a, b, parts[up] - parts[down], shares[up] - shares[down] - 1)
  }
}

proof fn errors_have_one_sign(a: Fraction, b: Fraction, weight: Int, rounded: Int) {
  require a.numerator * b.denominator == b.numerator * a.denominator
  claim (a.error(weight, rounded) < 0) == (b.error(weight, rounded) < 0)
  claim (a.error(weight, rounded) > 0) == (b.error(weight, rounded) > 0)

  prove a.error(weight, rounded) * b.denominator == b.error(weight, rounded) * a.denominator
}
