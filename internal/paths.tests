fn table_of(paths: [List<u8>]) -> PathTable<u8> {
  var table = PathTable<u8>.new()
  for path in paths {
    var at: Size = root
    for label in path { at = table.extend(at, label % 4) }
  }

  table
}

test "a path keeps its number" {
  var table = PathTable<Text>.new()
  main = table.extend(root, "main")
  inner = table.extend(main, "main")
  expect main != inner and table.extend(root, "main") == main and table.size() == 3
}

test "nodes are laid out level by level, with siblings in order" {
  layout = table_of([[2, 1], [1], [2, 0]]).lay_out()
  expect layout.nodes == [0, 2, 4, 1, 3]
  expect layout.shape.first_child == [1, 3, 3, 5, 5, 5]
  expect layout.shape.child(2, 1) == 4 and layout.shape.child(2, 2) is none
}

test "the order in which paths arrive doesn't change their shape" (paths: List<List<u8>>) {
  shape = table_of(paths).lay_out().shape
  expect shape == table_of(paths.sorted()).lay_out().shape
  for node in 1..shape.size() {
    expect shape.child(shape.parent(node), shape.label(node)) == node
  }
}
