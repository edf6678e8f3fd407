// Times each operation on large trees of awkward shapes, and checks that no weight is lost and
// that siblings are in order.

import calltree { Builder, Order, Recorder, Tree }
import random
import ./support/shares { shares_add_up }
import ./support/timing { timed }
import ./support/trees { chain }

const node_count = 1_000_000

// Two million calls among 2,000 functions, each of which calls up to four others.
fn busy_profile() -> Tree<Text> {
  names = List.filled_by(2000, number => "server::handlers::function_{number}")
  var recorder = Recorder<Text>.new(), rng = random.new(1), stack = List<Int>()
  for time in 0..4 * node_count {
    if rng.below(24) >= stack.size {
      callee = ((stack.last() else 0) * 31 + rng.below(4)) % names.size
      recorder.begin(names[callee], time)
      stack.push(callee)
    } else if stack.pop() is some(callee) {
      recorder.end(names[callee], time)
    }
  }

  recorder.tree_at(recorder.latest)
}

fn wide() -> Tree<Int> {
  var builder = Builder<Int>.new()
  for n in 0..node_count { builder.add([n * 7919 % node_count], n % 10) }
  builder.tree()
}

// One path, whose second half repeats the labels of its first.
fn deep() -> Tree<Int> {
  Tree<Int>.of_paths([(List.filled_by(node_count, n => n % (node_count / 2)), 9)])
}

// Recursion with weight at every level, which is the worst case for inverting.
fn recursion() -> Tree<Int> { chain(5000, 1, _ => 1) }

// Checks that each node is found by its path, and is walked in its place among its siblings.
fn check_order<L: Key + Ordered + Copy + Owned>(tree: Tree<L>, order: Order) {
  var earlier = List<(Int, L)>()  // The key of the latest node at each depth of the current path.
  var count = 0
  tree.walk(order: order, visit: (path, node) => {
    count += 1
    label = path.last() else return
    key = (if order is :heaviest_first { -node.total() } else { 0 }, label)
    if earlier.get(path.size - 1) is some(sibling) and sibling >= key {
      panic("siblings are out of order")
    }

    earlier.truncate(path.size - 1)
    earlier.push(key)

    // A search takes a step for each label, so only leaves are looked up.
    if node.is_leaf() and tree.find(path)?.total() != node.total() { panic("a path wasn't found") }
  })

  if count != tree.size() { panic("the walk missed a node") }
}

fn exercise<L: Key + Ordered + Copy + Owned>(tree: Tree<L>) {
  label = tree.root().children()[0].label() else panic("only the root has no label")
  focus = timed("focused", () => tree.focused(label))
  inverted = timed("inverted", () => tree.inverted())
  table = timed("label_table", () => tree.label_table())
  totals = [
    focus.tree.total() + focus.left_out.total(),
    timed("merged", () => tree.merged(tree)).total() - tree.total(),
    timed("pruned", () => tree.pruned(5)).total(),
    inverted.total(),
    timed("collapsed", () => tree.collapsed()).total(),
    timed("collapsed_direct", () => tree.collapsed_direct()).total(),
    timed("walk", () => {
      var sum = 0
      tree.walk((_, node) => { sum += node.self_weight() }, :heaviest_first)
      sum
    }),
    timed("compare_each", () => {
      var sum = focus.tree.total()
      focus.tree.compare_each(tree, (_, change) => { sum += change.self_change() })
      sum
    }),
    table.root_self_weight + table.rows().sum(row => row.self_weight()),
    (table.find(label)?.total() else panic("a label has no row")) + focus.left_out.total(),
  ]

  if not timed("callers, callees", () => table.rows(:by_total).all(shares_add_up)) {
    panic("a row's shares don't add up")
  }

  if totals.any(total => total != tree.total()) { panic("the grand total changed") }
  for order in Order.all { check_order(tree, order) }
  Console.print(
    "  on {tree.size().with_commas()} nodes, which invert to {inverted.size().with_commas()}"
  )
}

fn main() {
  exercise(timed("BUSY PROFILE", busy_profile))
  exercise(timed("WIDE", wide))
  exercise(timed("DEEP", deep))
  exercise(timed("RECURSION", recursion))
}
