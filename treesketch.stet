// Finds the smallest branches of a document that contain a rough pattern tree.

pub module

import ./shape { Shape }

// An ordered tree, for a pattern or a document. A node is named by its number in document order:
// the root is 0, and each node comes just before its descendants.
pub type Tree<T> { shape: Shape, values: List<T> }

// Returns a tree with this root and these children, as in `Tree("ul", [Tree("li"), Tree("li")])`.
pub fn Tree.new(take value: T, take children: List<Tree<T>> = []) -> Tree<T> {
  var shape = Shape.new(), values: List<T> = [value]
  for child in take children {
    shape.add_child(child.shape)
    values.append(take child.values)
  }

  Tree { shape, values }
}

// Returns the number of nodes, which is at least 1.
pub fn Tree.size(self) -> Size { @shape.size() }

pub fn Tree.value(self, node: Size) -> read T {
  require node < @size()

  @values[node]
}

// Returns the first number after the node's branch, so `node + 1..tree.end(node)` are its
// descendants.
pub fn Tree.end(self, node: Size) -> Size {
  require node < @size()

  @shape.ends[node]
}

// Returns none for the root.
pub fn Tree.parent(self, node: Size) -> Size? {
  require node < @size()

  if node == 0 { none } else { @shape.parents[node] }
}

// Returns the node's children, from left to right.
pub fn Tree.children(self, node: Size) -> List<Size> {
  require node < @size()

  var children = List<Size>(), child = node + 1
  while child < @end(node) {
    children.push(child)
    child = @end(child)
  }

  children
}
