// How a tree's nodes are linked, without their values.
//
// Nodes are numbered in document order: the root is 0, and a node comes just before its
// descendants. So a branch is a range of numbers, and nothing that walks a tree has to recurse.

// A node's branch is node..ends[node]. The root has no parent, and its entry in `parents` is 0.
pub type Shape { pub readonly ends: List<Size>, pub readonly parents: List<Size> }

// Returns the shape of a tree that has only a root.
pub fn Shape.new() -> Shape { Shape { ends: [1], parents: [0] } }

pub fn Shape.size(self) -> Size { @ends.size }

// Makes a whole tree the root's last child.
pub fn Shape.add_child(edit self, child: Shape) {
  offset = @ends.size
  for node in 0..child.size() {
    @ends.push(offset + child.ends[node])
    @parents.push(if node == 0 { 0 } else { offset + child.parents[node] })
  }

  @ends[0] = @ends.size
}

// A shape that's being built in document order. The open nodes are `current` and its ancestors, and
// their entries in `ends` are 0 until they're closed.
pub type Draft { ends: List<Size>, parents: List<Size>, pub readonly current: Size }

// Returns a draft that has only a root, which stays open until the draft is finished.
pub fn Draft.new() -> Draft { Draft { ends: [0], parents: [0], current: 0 } }

pub fn Draft.size(self) -> Size { @ends.size }

// Adds a last child to the current node, and makes that child current.
pub fn Draft.open(edit self) {
  @parents.push(@current)
  @current = @ends.size
  @ends.push(0)
}

pub fn Draft.close(edit self) {
  require @current != 0

  @ends[@current] = @ends.size
  @current = @parents[@current]
}

pub fn Draft.finish(take self) -> Shape {
  require @current == 0

  var ends = take @ends
  ends[0] = ends.size
  Shape { ends, parents: take @parents }
}
