// Searches above every node at once.

import ./paths { Shape, root }

// `keys` and `wanted` have a number below `count` for each node, or none. For each node, this
// returns the nearest one above it that has the key that it wants, or the root if there's none. It
// takes constant time for each, however deep they are.
pub fn nearest<L: Key + Ordered + Copy + Owned>(
  shape: Shape<L>,
  keys: [Size?],
  wanted: [Size?],
  count: Size,
) -> List<Size> {
  var found = List<Size>.filled(shape.size(), root)

  // For each key, the last node on the current path that has it.
  var latest = List<Size>.filled(count, root), current: Size = root

  // What each node replaced in `latest`, which is put back once its descendants are done.
  var hidden = List<Size>.filled(shape.size(), root)
  visits = shape.depth_first()
  for visit in visits[1..] {
    while current != shape.parent(visit.node) {
      decreases current

      if keys[current] is some(key) { latest[key] = hidden[current] }
      current = shape.parent(current)
    }

    current = visit.node
    if wanted[current] is some(key) { found[current] = latest[key] }
    if keys[current] is some(key) { hidden[current] = replace(edit latest[key], current) }
  }

  found
}
