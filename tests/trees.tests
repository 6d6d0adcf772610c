import treesketch { Tree }

test "a tree's nodes are numbered in document order" {
  tree = Tree("a", [Tree("b", [Tree("c"), Tree("d")]), Tree("e")])
  nodes = List.filled_by(tree.size(), node => node)
  expect nodes.map(node => tree.value(node)) == ["a", "b", "c", "d", "e"]
  expect nodes.map(node => tree.end(node)) == [5, 4, 3, 4, 5]
  expect nodes.map(node => tree.parent(node)) == [none, 0, 1, 1, 0]
  expect nodes.map(node => tree.children(node)) == [[1, 4], [2, 3], [], [], []]
}

test "a root alone is a tree" {
  tree = Tree(7)
  expect tree.size() == 1 and tree.value(0) == 7 and tree.end(0) == 1
  expect tree.parent(0) is none and tree.children(0).is_empty()
}
