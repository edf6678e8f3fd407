// Searches above every node at once.

import ./paths { Shape, root }
import ./positions { are_keys, is_key }

// The nearest node, from this one up, that has the key, or else the root.
pub spec fn nearest_from<L: Key + Ordered + Copy + Owned>(
  shape: Shape<L>,
  keys: [Size?],
  node: Int,
  key: Int,
) -> Int {
  require 0 <= node < shape.size(), keys.size == shape.size()
  decreases node
  claim 0 <= result <= node and (result == root or is_key(keys[result], key))

  if node == root or is_key(keys[node], key) { return node }
  nearest_from(shape, keys, shape.parent_of(node), key)
}

pub spec fn is_found<L: Key + Ordered + Copy + Owned>(
  shape: Shape<L>,
  keys: [Size?],
  wanted: [Size?],
  found: [Size],
  node: Int,
) -> Bool {
  if wanted[node] is some(key) {
    found[node] == nearest_from(shape, keys, shape.parent_of(node), key)
  } else {
    true
  }
}

// `keys` and `wanted` have a number below `count` for each node, or none. For each node, this
// returns the nearest one above it that has the key that it wants, or the root if there's none. It
// takes constant time for each, however deep they are.
pub fn nearest<L: Key + Ordered + Copy + Owned>(
  shape: Shape<L>,
  keys: [Size?],
  wanted: [Size?],
  count: Size,
) -> List<Size> {
  proved require are_keys(keys, shape.size(), count) and are_keys(wanted, shape.size(), count)
  claim never panics
  claim result.size == shape.size() and every node in result { node < shape.size() }
  claim every node in 1..shape.size() { is_found(shape, keys, wanted, result, node) }

  var found = List<Size>.filled(shape.size(), root)

  // For each key, the last node on the current path that has it.
  var latest = List<Size>.filled(count, root), current: Size = root

  // What each node replaced in `latest`, which is put back once its descendants are done.
  var hidden = List<Size>.filled(shape.size(), root)
  visits = shape.depth_first()
  for done, visit in visits[1..] {
    invariant current == visits[done].node
      and found.size == shape.size()
      and hidden.size == shape.size()
      and latest.size == count
    invariant every node in found { node < shape.size() }
    invariant every key, node in latest { node == nearest_from(shape, keys, current, key) }
    invariant can_undo(shape, keys, hidden, current)
    invariant every at in 1..done + 1 { is_found(shape, keys, wanted, found, visits[at].node) }

    while current != shape.parent(visit.node) {
      invariant current < shape.size()
        and paths.hangs_from(shape, visit.node, current)
        and latest.size == count
      invariant every key, node in latest { node == nearest_from(shape, keys, current, key) }
      invariant can_undo(shape, keys, hidden, current)
      decreases current

      if keys[current] is some(key) { latest[key] = hidden[current] }
      current = shape.parent(current)
    }

    current = visit.node
    if wanted[current] is some(key) { found[current] = latest[key] }
    if keys[current] is some(key) { hidden[current] = replace(edit latest[key], current) }
  }

  found
}

// `hidden` is right for each node on the current path.
spec fn can_undo<L: Key + Ordered + Copy + Owned>(
  shape: Shape<L>,
  keys: [Size?],
  hidden: [Size],
  current: Int,
) -> Bool {
  every node in 1..shape.size() {
    if shape.paths()[node].is_prefix_of(shape.paths()[current]) {
      is_found(shape, keys, keys, hidden, node)
    }
  }
}
