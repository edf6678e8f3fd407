const half = Fraction { numerator: 1, denominator: 2 }
const tenth = Fraction { numerator: 1, denominator: 10 }

expect tenth.nearest(14) == 1 and tenth.nearest(15) == 2 and tenth.nearest(25) == 3

test "the parts with the largest remainders round up" {
  expect tenth.apportion([93, 14, 2, 50], 15) == [9, 1, 0, 5]
  expect tenth.apportion([93, 14, 2, 50], 16) == [9, 2, 0, 5]
  expect tenth.apportion([96, 17, 8], 12) == [9, 2, 1]
}

test "a tie goes to the earlier part, and never to one that's already whole" {
  expect half.apportion([2, 1, 3, 1], 3) == [1, 1, 1, 0]
  expect half.apportion([2, 1, 3, 1], 4) == [1, 1, 2, 0]
}

test "the shares add up to a total that was rounded either way" (
  sizes: List<u8>,
  numerator: u8,
  below: u8,
) {
  fraction = Fraction { numerator, denominator: Int(below) + 1 }
  parts = sizes.map(size => Weight(size))
  total = try parts.sum().mul_div(numerator, fraction.denominator, each(Round.floor, Round.ceiling))
  shares = fraction.apportion(parts, total)
  expect shares.sum() == total
  for at, part in parts {
    expect (shares[at] * fraction.denominator - part * numerator).abs() < fraction.denominator
  }
}
