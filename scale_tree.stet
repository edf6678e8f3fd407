// Scales a tree by a fraction.

part of calltree

// Returns a tree with the same paths, and each self weight and total times the fraction. They're
// rounded to the nearest whole number, with a half going up, unless the totals then wouldn't add
// up. In that case some round the other way, though never the grand total. To get rows by
// label, scale the tree's table instead, since this tree's table can be far out.
pub fn Tree.scaled(self, numerator: Weight, denominator: Weight) -> Tree<L> fails ScaleError {
  claim fails
    == (denominator == 0 or 2 * @total() * numerator >= (2 * Int.max_value() + 1) * denominator)
  claim if fails error { (error is :zero_denominator) == (denominator == 0) }
  claim if succeeds {
    result.is_scaling_of(self, Fraction { numerator, denominator })
  }

  // However it's rounded, no path comes or goes, and no number is a whole unit out.
  claim if succeeds {
    every path: List<L> { result.has(path) == @has(path) }
  }

  claim if succeeds {
    every at in 0..@size() {
      result.path(at) == @path(at)
        and (result.self_weights[at] * denominator - @self_weights[at] * numerator).abs()
          < denominator
        and (result.totals[at] * denominator - @totals[at] * numerator).abs() < denominator
    }
  }

  if denominator == 0 { fail ScaleError.zero_denominator }
  fraction = Fraction { numerator, denominator }
  grand_total = fraction.checked_round(@total()) else fail ScaleError.too_heavy

  // Each total is split from the root down. Adding up rounded self weights would add up their
  // errors too.
  var self_weights = List<Weight>(), totals: List<Weight> = [grand_total]
  for at in 0..@size() {
    invariant self_weights.size == at
      and totals.size == @shape.first_child[at]
      and totals[root] == grand_total
    invariant self_weights.sum() + totals[at..].sum() == grand_total
    invariant every node, total in totals { fraction.is_close(@totals[node], total) }
    invariant every node in 0..at { is_node_scaled(self, fraction, self_weights, totals, node) }

    shares = fraction.apportion(@parts(at), totals[at])
    proof one_more_scaled_node(self, fraction, self_weights, totals, shares)
    self_weights.push(shares[0])
    totals.extend(shares[1..])
  }

  scaled = Tree { shape: @shape, self_weights, totals }
  prove scaled.is_scaling_of(self, fraction)
  prove every at in 0..@size() {
    fraction.is_close(@self_weights[at], scaled.self_weights[at])
  } by {
    scaling_is_close(scaled, self, fraction, at)
  }

  scaled
}

// If rounding each number to the nearest makes a tree at all, then that's the one that's returned.
pub proof fn scaled_to_nearest<L: Key + Ordered + Copy + Owned>(
  tree: Tree<L>,
  nearest: Tree<L>,
  numerator: Weight,
  denominator: Weight,
) {
  require denominator > 0, nearest.shape == tree.shape

  spec fraction = Fraction { numerator, denominator }

  require every at in 0..tree.size() {
    fraction.is_nearest(tree.self_weights[at], nearest.self_weights[at])
      and fraction.is_nearest(tree.totals[at], nearest.totals[at])
  }

  claim tree.scaled(numerator, denominator) returns scaled and scaled == nearest

  // The nearest numbers are a fair split of each total, and there's only one of those.
  prove nearest.is_scaling_of(tree, fraction)
  mul_monotonic(nearest.total(), Int.max_value(), denominator)
  if tree.scaled(numerator, denominator) returns scaled {
    scalings_agree(scaled, nearest, tree, fraction, tree.size())
  }
}

// Only the trees' and the fractions' values matter. Each fraction is a numerator and a denominator.
pub proof fn scaled_by_value<L: Key + Ordered + Copy + Owned>(
  tree: Tree<L>,
  twin: Tree<L>,
  a: (Weight, Weight),
  b: (Weight, Weight),
) {
  require tree == twin, a.1 > 0, b.1 > 0, a.0 * b.1 == b.0 * a.1
  claim if tree.scaled(a.0, a.1) returns one {
    twin.scaled(b.0, b.1) returns other and one == other
  }

  by_a = Fraction { numerator: a.0, denominator: a.1 }
  by_b = Fraction { numerator: b.0, denominator: b.1 }
  if tree.scaled(a.0, a.1) returns one {
    rounding.equal_fractions_round_alike(by_a, by_b, tree.total(), one.total())
    prove every at in 0..tree.size() { by_b.is_fair(twin.parts_of(at), one.parts_of(at)) } by {
      rounding.equal_fractions_split_alike(by_a, by_b, tree.parts_of(at), one.parts_of(at))
    }

    mul_monotonic(one.total(), Int.max_value(), b.1)
    if twin.scaled(b.0, b.1) returns other { scalings_agree(one, other, twin, by_b, twin.size()) }
  }
}

// Returns what a node's total is made of: its self weight, and then its children's totals.
fn Tree.parts(self, at: Size) -> List<Weight> {
  claim result == @parts_of(at)

  [@self_weights[at]] + @totals[@shape.first_child[at]..@shape.first_child[at + 1]]
}

spec fn Tree.parts_of(self, at: Int) -> [Int] {
  parts_in(at, @shape.first_child, @self_weights, @totals)
}

spec fn parts_in(at: Int, first_child: [Size], self_weights: [Int], totals: [Int]) -> [Int] {
  [self_weights[at]] + totals[first_child[at]..first_child[at + 1]]
}

// The tree has the source's nodes and the nearest grand total, and each total is split fairly.
spec fn Tree.is_scaling_of(self, source: Tree<L>, fraction: Fraction) -> Bool {
  @shape == source.shape
    and fraction.is_nearest(source.total(), @total())
    and every at in 0..@size() { fraction.is_fair(source.parts_of(at), @parts_of(at)) }
}
