// Finds where labels recur. A node's collapsed path is its parent's and then its own label, unless
// that label is there already. Then the node closes a loop, and the path is cut back to that label.

import ./paths { Shape, root }

// What visiting a node overwrote, which is put back once its descendants are done.
type Undo { node: Size, slot: Size, latest: Size }

// For each node that closes a loop, returns the ancestor that has the same collapsed path. For any
// other node, returns the node itself. It takes constant time for each, however deep they are.
pub fn loop_starts<L: Key + Ordered + Copy + Owned>(shape: Shape<L>) -> List<Size> {
  var starts = List<Size>.filled(shape.size(), root)
  var lengths = List<Size>.filled(shape.size(), 0)  // The length of each node's collapsed path.

  // The nodes of the current collapsed path, by position. Those past its length are stale.
  var slots = List<Size>.filled(shape.size(), root)

  // For each label, the nearest ancestor that has it, or the root if there's none.
  var latest = List<Size>.filled(shape.size(), root)
  var undos = List<Undo>()
  for visit in shape.depth_first()[1..] {
    for undo in reverse undos[visit.depth - 1..] {
      slots[lengths[undo.node]] = undo.slot
      latest[shape.label_number(undo.node)] = undo.latest
    }

    undos.truncate(visit.depth - 1)
    node = visit.node
    length = lengths[shape.parent(node)]
    earlier = replace(edit latest[shape.label_number(node)], node)

    // An earlier occurrence doesn't count if it was inside a loop that has since been cut out.
    is_loop = earlier != root and lengths[earlier] <= length and slots[lengths[earlier]] == earlier
    starts[node] = if is_loop { earlier } else { node }
    lengths[node] = if is_loop { lengths[earlier] } else { length + 1 }
    undos.push(Undo { node, slot: replace(edit slots[lengths[node]], node), latest: earlier })
  }

  starts
}
