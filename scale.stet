// Scales a tree by a fraction.

part of calltree

pub type ScaleError =
  | zero_denominator
  | too_heavy  // The scaled grand total would be more than the largest Int.

ScaleError is Shown {
  fn text(self) -> Text {
    match self {
      :zero_denominator => "the denominator is 0"
      :too_heavy => "{TooHeavy {}}"
    }
  }
}

// Returns a tree with the same paths, and each self weight and total times the fraction. They're
// rounded to the nearest whole number, with a half going up, unless the totals then wouldn't add
// up. In that case some round the other way, though never the grand total.
pub fn Tree.scaled(self, numerator: Weight, denominator: Weight) -> Tree<L> fails ScaleError {
  if denominator == 0 { fail ScaleError.zero_denominator }
  fraction = Fraction { numerator, denominator }
  grand_total = fraction.nearest(@total()) else fail ScaleError.too_heavy

  // Each total is split from the root down. Adding up rounded self weights would add up their
  // errors too.
  var self_weights = List<Weight>(), totals: List<Weight> = [grand_total]
  for at in 0..@size() {
    shares = fraction.apportion(@parts(at), totals[at])
    self_weights.push(shares[0])
    totals.extend(shares[1..])
  }

  Tree { shape: @shape, self_weights, totals }
}

// Returns what a node's total is made of: its self weight, and then its children's totals.
fn Tree.parts(self, at: Size) -> List<Weight> {
  [@self_weights[at]] + @totals[@shape.first_child[at]..@shape.first_child[at + 1]]
}
