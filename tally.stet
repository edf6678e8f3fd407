// Adds up the weights of many overlapping sets of paths at once, with a few steps for each node.

part of calltree

// Each node has a key below `count`, or none. For each key, adds up its nodes' self weights.
fn Tree.self_weights_by(self, keys: [Size?], count: Size) -> List<Weight> {
  var sums = List<Weight>.filled(count, 0)
  for at, weight in @self_weights {
    if keys[at] is some(key) { sums[key] += weight }
  }

  sums
}

// For each key, adds up the weights of the paths that go through a node with it, each path once.
fn Tree.totals_by(self, keys: [Size?], count: Size) -> List<Weight> {
  earlier = ancestors.nearest(@shape, keys, keys, count)
  var sums = List<Weight>.filled(count, 0)
  for at, total in @totals {
    if earlier[at] == root and keys[at] is some(key) { sums[key] += total }
  }

  sums
}
