// How a tree's nodes are linked, without their values.
//
// Nodes are numbered in document order: the root is 0, and a node comes just before its
// descendants. So a branch is a range of numbers, and nothing that walks a tree has to recurse.

// A node's branch is node..ends[node]. The root has no parent, and its entry in `parents` is 0.
pub type Shape { pub readonly ends: List<Size>, pub readonly parents: List<Size> }

// Returns the shape of a tree that has only a root.
pub fn Shape.new() -> Shape { Shape { ends: [1], parents: [0] } }

pub fn Shape.size(self) -> Size { @ends.size }

// Makes a whole tree the root's last child.
pub fn Shape.add_child(edit self, child: Shape) {
  offset = @ends.size
  for node in 0..child.size() {
    @ends.push(offset + child.ends[node])
    @parents.push(if node == 0 { 0 } else { offset + child.parents[node] })
  }

  @ends[0] = @ends.size
}
