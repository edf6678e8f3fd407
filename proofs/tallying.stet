// Terms and lemmas for the proofs of tally.stet.

part of calltree

// The set has the paths that go through a node with the key.
spec fn Tree.is_set_under(self, keys: [Size?], key: Int, set: [Bool]) -> Bool {
  keys.size == @size() and set.size == @size() and not set[root] and every at in 1..@size() {
    set[at] == (set[@shape.parent_of(at)] or is_key(keys[at], key))
  }
}

// The switches with this number start and stop exactly this set.
spec fn Tree.is_switched(self, switches: [Switch], number: Int, set: [Bool]) -> Bool {
  switches.size == @size() and set.size == @size() and not set[root] and every at in 1..@size() {
    is_switch(switches[at], number, set[@shape.parent_of(at)], set[at])
  }
}

spec fn is_switch(switch: Switch, number: Int, has_parent: Bool, has_child: Bool) -> Bool {
  is_key(switch.starts, number) == (has_child and not has_parent)
    and is_key(switch.stops, number) == (has_parent and not has_child)
}

// What `tally` has for a set once the nodes before `end` are done.
spec fn Tree.tallied(self, set: [Bool], end: Int) -> Int {
  opaque

  require set.size == @size(), 1 <= end <= @size()

  sum_of_set(@totals, set, end) - sum_below_set(self, set, end)
}

proof fn one_more_switch<L: Key + Ordered + Copy + Owned>(tree: Tree<L>, set: [Bool], at: Int) {
  require set.size == tree.size(), 1 <= at < tree.size()
  claim tree.tallied(set, at + 1)
    == tree.tallied(set, at)
      + (if set[at] { tree.totals[at] } else { 0 })
      - (if set[tree.shape.parent_of(at)] { tree.totals[at] } else { 0 })
}

proof fn ends_of_tally<L: Key + Ordered + Copy + Owned>(tree: Tree<L>, set: [Bool]) {
  require set.size == tree.size(), not set[root]
  claim tree.tallied(set, 1) == 0
  claim tree.tallied(set, tree.size()) == tree.weight_of_set(set)

  totals_of_set(tree, set, tree.size())
}

// A part of a tally is the whole tally of another set, in which each later node follows its parent.
proof fn tally_fits<L: Key + Ordered + Copy + Owned>(tree: Tree<L>, set: [Bool], end: Int) {
  require set.size == tree.size(), not set[root], 1 <= end <= tree.size()
  claim 0 <= tree.tallied(set, end) <= tree.total()

  other = range_list(0, tree.size()).map(at => set[last_done(tree, at, end)])
  same_tally(tree, set, other, end, tree.size())
  ends_of_tally(tree, other)
}

// The nearest node, from this one up, that's before `end`.
spec fn last_done<L: Key + Ordered + Copy + Owned>(tree: Tree<L>, at: Int, end: Int) -> Int {
  require 0 <= at < tree.size(), end >= 1
  decreases at
  claim 0 <= result <= at

  if at < end { at } else { last_done(tree, tree.shape.parent_of(at), end) }
}

proof fn same_tally<L: Key + Ordered + Copy + Owned>(
  tree: Tree<L>,
  set: [Bool],
  other: [Bool],
  end: Int,
  done: Int,
) {
  require set.size == other.size == tree.size(), 1 <= end <= tree.size(), 1 <= done <= tree.size()
  require not set[root], every at in 0..end { other[at] == set[at] }
  require every at in end..tree.size() { other[at] == other[tree.shape.parent_of(at)] }
  decreases done
  claim tree.tallied(other, done) == tree.tallied(set, min(end, done))

  if done > 1 {
    same_tally(tree, set, other, end, done - 1)
    one_more_switch(tree, other, done - 1)
  }
}

proof fn nearest_finds_set<L: Key + Ordered + Copy + Owned>(
  tree: Tree<L>,
  keys: [Size?],
  key: Int,
  set: [Bool],
  at: Int,
) {
  require tree.is_set_under(keys, key, set), 0 <= at < tree.size()
  decreases at
  claim set[at] == (ancestors.nearest_from(tree.shape, keys, at, key) != root)

  if at != root {
    nearest_finds_set(tree, keys, key, set, tree.shape.parent_of(at))
  }
}
