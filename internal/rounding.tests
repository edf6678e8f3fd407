const half = Fraction { numerator: 1, denominator: 2 }
const tenth = Fraction { numerator: 1, denominator: 10 }

expect tenth.checked_round(14) == 1
  and tenth.checked_round(15) == 2
  and tenth.checked_round(25) == 3

test "the parts with the largest remainders round up" {
  expect tenth.apportion([93, 14, 2, 50], 15) == [9, 1, 0, 5]
  expect tenth.apportion([93, 14, 2, 50], 16) == [9, 2, 0, 5]
  expect tenth.apportion([96, 17, 8], 12) == [9, 2, 1]
}

test "a tie goes to the earlier part, and never to one that's already whole" {
  expect half.apportion([2, 1, 3, 1], 3) == [1, 1, 1, 0]
  expect half.apportion([2, 1, 3, 1], 4) == [1, 1, 2, 0]
}

test "the shares add up to a total that was rounded either way" (
  sizes: List<u8>,
  numerator: u8,
  below: u8,
) {
  fraction = Fraction { numerator, denominator: Int(below) + 1 }
  parts = sizes.map(size => Weight(size))
  total = try parts.sum().mul_div(numerator, fraction.denominator, each(Round.floor, Round.ceiling))
  shares = fraction.apportion(parts, total)
  expect shares.sum() == total
  for at, part in parts {
    expect (shares[at] * fraction.denominator - part * numerator).abs() < fraction.denominator
  }
}

expect tenth.fits(Int.max_value())
  and Fraction { numerator: 7, denominator: 7 }.fits(Int.max_value())

// This comes to the largest Int and a third.
expect not Fraction { numerator: 11, denominator: 3 }.fits(2515465100960393402)

test "a total goes to the nearest, unless the rest of it would then be a unit out" {
  expect tenth.round_total(14, 5, 1) == 1 and tenth.round_total(15, 4, 0) == 2

  // The nearest would leave 0 for a rest of 1.1, and 2 for a rest of 1.
  expect tenth.round_total(14, 3, 1) == 2 and tenth.round_total(16, 6, 0) == 1
}

test "each group shares out its own total, and a tie goes to the part that it lists first" {
  expect half.apportion_groups([1, 1, 1, 1, 9], [[2, 0], [], [1, 3]], [1, 0, 1]) == [0, 1, 1, 0, 0]
}
