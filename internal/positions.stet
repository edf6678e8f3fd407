// Lists of positions in another list, which sort or group its items without moving them.

import ../calltree { Weight }

// The weights that are at the positions, in their order.
pub spec fn picked(weights: [Int], positions: [Int]) -> [Int] {
  positions.map(at => weights.get(at) else 0)
}

pub fn put_at(edit weights: List<Weight>, positions: [Size], values: [Weight]) {
  proved require positions.size == values.size and positions.all_distinct(at => at)
  proved require every at in positions { at < weights.size }
  claim never panics
  claim weights.size == old weights.size and picked(weights, positions) == values
  claim every at in 0..weights.size { positions.has(at) or weights[at] == (old weights)[at] }

  for i, at in positions { weights[at] = values[i] }
}

// Returns the weights' positions. Those that tie stay in order.
pub fn largest_first(weights: [Weight]) -> List<Size> {
  claim never panics
  claim is_largest_first(weights, result)

  var order = List<Size>.filled_by(weights.size, at => at)
  spec unsorted = order
  order.sort_by_int(at => -weights[at])
  prove every at in 0..weights.size { unsorted[at] == at and order.has(at) }
  order
}

pub spec fn is_largest_first(weights: [Int], order: [Int]) -> Bool {
  order.size == weights.size
    and is_permutation(order, range_list(0, weights.size))
    and (every at in order { 0 <= at < weights.size })
    and (every at in 0..weights.size { order.has(at) })
    and every later in 0..order.size {
      every earlier in 0..later {
        (a, b) = (order[earlier], order[later])
        weights[a] > weights[b] or (weights[a] == weights[b] and a < b)
      }
    }
}

pub proof fn sum_in_any_order(weights: [Int], positions: [Int]) {
  require is_permutation(positions, range_list(0, weights.size))
  claim every at in positions { 0 <= at < weights.size }
  claim positions.size == weights.size and every at in 0..weights.size { positions.has(at) }
  claim picked(weights, positions).sum() == weights.sum()
}

pub spec fn is_key(found: Size?, key: Int) -> Bool { found is some(number) and number == key }

// None passes any bound, since it's never used as a position. It's the root's row, for one.
pub spec fn is_none_or_below(key: Size?, count: Int) -> Bool {
  if key is some(number) { number < count }
}

pub spec fn are_keys(keys: [Size?], size: Int, count: Int) -> Bool {
  keys.size == size and every key in keys { is_none_or_below(key, count) }
}

// For each key below `count`, lists where it is among `keys`.
pub fn positions_by(keys: [Size?], count: Size) -> List<List<Size>> {
  claim are_positions(result, keys, count)

  var positions = List<List<Size>>.filled(count, [])
  for at in 0..keys.size {
    if keys[at] is some(key) { positions[key].push(at) }
  }

  positions
}

// Each key's list has exactly its positions among `keys`, once each.
pub spec fn are_positions(positions: [List<Size>], keys: [Size?], count: Int) -> Bool {
  positions.size == count and every key, listed in positions {
    listed.all_distinct(at => at)
      and (every at in listed { at < keys.size and is_key(keys[at], key) })
      and every at, found in keys {
        if is_key(found, key) {
          any other in listed { other == at }
        }
      }
  }
}

// The groups list positions below `count`, and none of them twice.
pub spec fn are_groups(groups: [List<Size>], count: Int) -> Bool {
  every number, group in groups {
    group.all_distinct(at => at) and every at in group {
      at < count and every other in 0..groups.size { other == number or not groups[other].has(at) }
    }
  }
}

// Sorts each list of positions by the ranks that are at those positions.
pub fn each_sorted(groups: [List<Size>], ranks: [Int]) -> List<List<Size>> {
  proved require every group in groups {
    every at in group { at < ranks.size }
  }

  claim never panics
  claim result.size == groups.size and every number, group in result {
    is_permutation(group, groups[number]) and is_rising(picked(ranks, group))
  }

  groups.map(group => group.sorted_by(at => ranks[at]))
}

pub spec fn is_rising(ranks: [Int]) -> Bool {
  every at in 1..ranks.size { ranks[at - 1] <= ranks[at] }
}

// Putting each key's positions in another order changes nothing else about them.
pub proof fn same_positions(
  groups: [List<Size>],
  sorted: [List<Size>],
  keys: [Size?],
  weights: [Int],
) {
  require are_positions(groups, keys, groups.size), sorted.size == groups.size
  require every number, group in sorted { is_permutation(group, groups[number]) }
  claim are_positions(sorted, keys, groups.size)
  claim are_groups(sorted, keys.size)
  claim every number, group in sorted {
    picked(weights, group).sum() == picked(weights, groups[number]).sum()
  }
}
