// Scales trees with a million nodes, and checks every number.

import calltree { Builder, Tree, Weight }
import random
import ./support/timing { timed }
import ./support/trees { chain }

const node_count = 1_000_000

// This is far more than scaling takes, and far less than it would if it were quadratic.
const time_limit = 10s

// The path `a b a b …`, with the same self weight on every node but the root.
fn alternating(weight: Weight) -> Tree<Int> { chain(node_count, weight, at => at % 2) }

// Each weight is on a top-level node, whose label is its position.
fn fan(weights: [Weight]) -> Tree<Int> {
  var builder = Builder<Int>.new()
  for at, weight in weights { builder.add([at], weight) }
  builder.tree()
}

fn scale(name: Str, tree: Tree<Int>, numerator: Weight, denominator: Weight) -> Tree<Int> {
  timed(name, () => tree.scaled(numerator, denominator), time_limit)
}

// `is_right` is given the path, self weight and total of each node but the root.
fn check(scaled: Tree<Int>, total: Int, is_right: fn([Int], Int, Int) -> Bool) {
  if scaled.size() != node_count + 1 { panic("the paths changed") }
  if scaled.total() != total or scaled.root().self_weight() != 0 { panic("the root is wrong") }
  scaled.walk((path, node) => {
    if path.is_empty() { return }
    if not is_right(path, node.self_weight(), node.total()) { panic("a node is wrong") }
  })
}

fn main() {
  check(scale("DEEP", alternating(6), 2, 3), 4_000_000, (path, self_weight, total) => {
    self_weight == 4 and total == 4 * (node_count + 1 - path.size)
  })

  // Every self weight comes to a half. Every other one wins a tie with the total below it.
  check(scale("DEEP HALVES", alternating(1), 1, 2), 500_000, (path, self_weight, total) => {
    old_total = node_count + 1 - path.size
    self_weight == 1 - old_total % 2 and total == old_total / 2
  })

  ones = List<Weight>.filled(node_count, 1)
  check(scale("WIDE TIES", fan(ones), 1, 1000), 1000, (path, self_weight, total) => {
    self_weight == total and total == if path[0] < 1000 { 1 } else { 0 }
  })

  // The products don't fit in an Int, and their remainders are in no order.
  var rng = random.new(1)
  weights = List.filled_by(node_count, _ => Weight(rng.below(Int.max_value() / node_count)))
  (numerator, denominator) = (Weight(5_700_357_409_661_599_243), Weight(Int.max_value()))
  grand_total = weights.sum().mul_div(numerator, denominator, :half_up) else panic("it shrinks")
  scaled = scale("WIDE HEAVY", fan(weights), numerator, denominator)
  check(scaled, grand_total, (path, self_weight, total) => {
    error = i128(total) * denominator - i128(weights[path[0]]) * numerator
    self_weight == total and error.abs() < denominator
  })
}
