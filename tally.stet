// Adds up the weights of many overlapping sets of paths at once, with a few steps for each node.

part of calltree

// Each node has a key below `count`, or none. For each key, adds up its nodes' self weights.
fn Tree.self_weights_by(self, keys: [Size?], count: Size) -> List<Weight> {
  var sums = List<Weight>.filled(count, 0)
  for at, weight in @self_weights {
    if keys[at] is some(key) { sums[key] += weight }
  }

  sums
}

// For each key, adds up the weights of the paths that go through a node with it, each path once.
fn Tree.totals_by(self, keys: [Size?], count: Size) -> List<Weight> {
  @tally(count, starting_once(keys, ancestors.nearest(@shape, keys, keys, count)))
}

// A node's path is in the same sets as its parent's, but for one that starts at the node and one
// that stops there. The root's path is in no set.
data Switch { starts: Size? = none, stops: Size? = none }

// Starts each node's set, unless `earlier` has a node above it, and never stops one.
fn starting_once(sets: [Size?], earlier: [Size]) -> List<Switch> {
  List.filled_by(sets.size, at => Switch {
    starts: if earlier[at] == root { sets[at] } else { none },
  })
}

// Returns the weight of each of `count` sets of paths. A parent comes before its children, so each
// sum is always the weight of some paths, and can't overflow.
fn Tree.tally(self, count: Size, switches: [Switch]) -> List<Weight> {
  var sums = List<Weight>.filled(count, 0)
  for at in 1..@size() {
    if switches[at].starts is some(set) { sums[set] += @totals[at] }
    if switches[at].stops is some(set) { sums[set] -= @totals[at] }
  }

  sums
}
