// Adds up the weights of many overlapping sets of paths at once, with a few steps for each node.

part of calltree

// Each node but the root has a key below `count`. For each key, adds up its nodes' self weights.
fn Tree.self_weights_by(self, keys: [Size?], count: Size) -> List<Weight> {
  proved require are_keys(keys, @size(), count)
  proved require every at, key in keys { (key is none) == (at == root) }
  claim never panics
  claim result.size == count and @self_weights[root] + result.sum() == @total()
  claim every key, sum in result { sum == @weight_of_set(keys.map(found => is_key(found, key))) }

  var sums = List<Weight>.filled(count, 0)
  for at, weight in @self_weights {
    invariant sums.size == count
      and sums.sum() + (if at > 0 { @self_weights[root] } else { 0 }) == @self_weights[..at].sum()
    invariant every key, sum in sums {
      sum == sum_of_set(@self_weights, keys.map(found => is_key(found, key)), at)
    }

    if keys[at] is some(key) { sums[key] += weight }
  }

  sums
}

// For each key, adds up the weights of the paths that go through a node with it, each path once.
fn Tree.totals_by(self, keys: [Size?], count: Size, sets: PathSets) -> List<Weight> {
  proved require are_keys(keys, @size(), count) and sets.size == count
  proved require every key, set in sets { @is_set_under(keys, key, set) }
  claim never panics
  claim result.size == count and every key, set in sets { result[key] == @weight_of_set(set) }

  earlier = ancestors.nearest(@shape, keys, keys, count)
  prove every key, set in sets {
    every at in 1..@size() {
      if is_key(keys[at], key) { set[@shape.parent_of(at)] == (earlier[at] != root) }
    }
  } by {
    nearest_finds_set(self, keys, key, set, @shape.parent_of(at))
  }

  @tally(count, starting_once(keys, earlier), sets)
}

// A node's path is in the same sets as its parent's, but for one that starts at the node and one
// that stops there. The root's path is in no set.
data Switch { starts: Size? = none, stops: Size? = none }

// Starts the set of each node's key, unless `earlier` has a node above it, and never stops one.
fn starting_once(keys: [Size?], earlier: [Size]) -> List<Switch> {
  List.filled_by(keys.size, at => Switch {
    starts: if earlier[at] == root { keys[at] } else { none },
  })
}

// Returns the weight of each of `count` sets of paths. A parent comes before its children, so each
// sum is always the weight of some paths, and can't overflow.
fn Tree.tally(self, count: Size, switches: [Switch], sets: PathSets) -> List<Weight> {
  proved require every each in switches {
    is_none_or_below(each.starts, count) and is_none_or_below(each.stops, count)
  }

  proved require sets.size == count
    and every number, set in sets { @is_switched(switches, number, set) }
  proved require switches.size == @size()
  claim never panics
  claim result.size == count and every number, set in sets { result[number] == @weight_of_set(set) }

  prove every set in sets {
    @tallied(set, 1) == 0 and @tallied(set, @size()) == @weight_of_set(set)
  } by {
    ends_of_tally(self, set)
  }

  var sums = List<Weight>.filled(count, 0)
  for at in 1..@size() {
    invariant sums.size == count and every number, set in sets { sums[number] == @tallied(set, at) }

    prove every number, set in sets {
      0 <= @tallied(set, at + 1) <= @total()
        and @tallied(set, at + 1)
          == sums[number]
            + (if is_key(switches[at].starts, number) { @totals[at] } else { 0 })
            - (if is_key(switches[at].stops, number) { @totals[at] } else { 0 })
    } by {
      one_more_switch(self, set, at)
      tally_fits(self, set, at + 1)
    }

    if switches[at].starts is some(number) { sums[number] += @totals[at] }
    if switches[at].stops is some(number) { sums[number] -= @totals[at] }
  }

  sums
}
