// Lemmas about scaling a tree.

part of calltree

// The node's scaled total has been shared out in full, and fairly.
spec fn is_node_scaled<L: Key + Ordered + Copy + Owned>(
  source: Tree<L>,
  fraction: Fraction,
  self_weights: [Weight],
  totals: [Weight],
  at: Int,
) -> Bool {
  0 <= at < min(source.size(), self_weights.size)
    and source.shape.first_child[at + 1] <= totals.size
    and adds_up(at, source.shape.first_child, self_weights, totals)
    and fraction.is_fair(
      source.parts_of(at),
      parts_in(at, source.shape.first_child, self_weights, totals),
    )
}

proof fn one_more_scaled_node<L: Key + Ordered + Copy + Owned>(
  source: Tree<L>,
  fraction: Fraction,
  self_weights: [Weight],
  totals: [Weight],
  shares: [Weight],
) {
  spec at = self_weights.size

  require at < source.size(), totals.size == source.shape.first_child[at]
  require shares.sum() == totals[at], fraction.is_fair(source.parts_of(at), shares)
  require every node, total in totals { fraction.is_close(source.totals[node], total) }
  require every node in 0..at { is_node_scaled(source, fraction, self_weights, totals, node) }

  claim shares[0] + (totals + shares[1..])[at + 1..].sum() == totals[at..].sum()
  claim every node, total in totals + shares[1..] { fraction.is_close(source.totals[node], total) }
  claim every node in 0..at + 1 {
    is_node_scaled(source, fraction, self_weights + [shares[0]], totals + shares[1..], node)
  } by {
    (first, end) = (source.shape.first_child[node], source.shape.first_child[node + 1])
    prove (totals + shares[1..])[first..end]
      == if node < at { totals[first..end] } else { shares[1..] }
    prove [shares[0]] + shares[1..] == shares
    cases node < at
  }
}

// Each number but the grand total is one of some node's parts.
proof fn scaling_is_close<L: Key + Ordered + Copy + Owned>(
  scaled: Tree<L>,
  source: Tree<L>,
  fraction: Fraction,
  at: Int,
) {
  require scaled.is_scaling_of(source, fraction), 0 <= at < source.size()
  claim fraction.is_close(source.self_weights[at], scaled.self_weights[at])
  claim fraction.is_close(source.totals[at], scaled.totals[at])

  if at != root {
    parent = source.shape.parent_of(at)
    part = 1 + at - source.shape.first_child[parent]
    prove fraction.is_close(source.parts_of(parent)[part], scaled.parts_of(parent)[part])
  }
}

// Two scalings agree on the first `done` nodes and their children's totals.
proof fn scalings_agree<L: Key + Ordered + Copy + Owned>(
  a: Tree<L>,
  b: Tree<L>,
  source: Tree<L>,
  fraction: Fraction,
  done: Int,
) {
  require a.is_scaling_of(source, fraction), b.is_scaling_of(source, fraction)
  require 0 <= done <= source.size()
  decreases done
  claim every at in 0..done { a.self_weights[at] == b.self_weights[at] }
  claim every at in 0..source.shape.first_child[done] { a.totals[at] == b.totals[at] }

  if done > 0 {
    last = done - 1
    scalings_agree(a, b, source, fraction, last)
    rounding.fair_shares_are_unique(
      fraction,
      source.parts_of(last),
      a.parts_of(last),
      b.parts_of(last),
    )
  }
}
