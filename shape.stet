// How a tree's nodes are linked, without their values.
//
// Nodes are numbered in document order: the root is 0, and a node comes just before its
// descendants. So a branch is a range of numbers, and nothing that walks a tree has to recurse.

// A node's branch is node..ends[node]. The root has no parent, and its entry in `parents` is 0.
pub type Shape { pub readonly ends: List<Size>, pub readonly parents: List<Size> }
  claim @ends.size >= 1 and @parents.size == @ends.size and @ends[0] == @ends.size
  claim every node in 0..@ends.size { node < @ends[node] <= @ends.size }

  // Branches nest, and a node's parent is the nearest of its ancestors.
  claim every node in 1..@ends.size { @parents[node] < node < @ends[@parents[node]] }
  claim every upper in 0..@ends.size {
    every lower in upper + 1..@ends[upper] {
      @ends[lower] <= @ends[upper] and upper <= @parents[lower]
    }
  }

// Returns the shape of a tree that has only a root.
pub fn Shape.new() -> Shape { Shape { ends: [1], parents: [0] } }

pub fn Shape.size(self) -> Size { @ends.size }

pub spec fn Shape.is_child(self, node: Int, parent: Int) -> Bool {
  0 < node < @size() and @parents[node] == parent
}

// Makes a whole tree the root's last child.
pub fn Shape.add_child(edit self, child: Shape) {
  spec start = (old self).size()

  claim @size() == start + child.size()
  claim every node in 0..start { @parents[node] == (old @parents)[node] }
  claim @parents[start] == 0
  claim every node in 1..child.size() { @parents[start + node] == start + child.parents[node] }

  offset = @ends.size
  for node in 0..child.size() {
    @ends.push(offset + child.ends[node])
    @parents.push(if node == 0 { 0 } else { offset + child.parents[node] })
  }

  @ends[0] = @ends.size
}

// A shape that's being built in document order. The open nodes are `current` and its ancestors, and
// their entries in `ends` are 0 until they're closed.
pub type Draft {
  pub readonly ends: List<Size>,
  pub readonly parents: List<Size>,
  pub readonly current: Size,
}
  claim @parents.size == @ends.size and @current < @ends.size
  claim @ends[0] == 0 and @ends[@current] == 0
  claim every node in 0..@ends.size {
    if @ends[node] == 0 { node <= @current } else { node < @ends[node] <= @ends.size }
  }

  // These are Shape's claims, with an open node's branch taken to have no end.
  claim every node in 1..@ends.size {
    @parents[node] < node and (@ends[@parents[node]] == 0 or node < @ends[@parents[node]])
  }
  claim every upper in 0..@ends.size {
    every lower in upper + 1..@ends.size {
      (if @ends[upper] == 0 or lower < @ends[upper] { upper <= @parents[lower] })
        and if lower < @ends[upper] { 0 < @ends[lower] <= @ends[upper] }
    }
  }

// Returns a draft that has only a root, which stays open until the draft is finished.
pub fn Draft.new() -> Draft { Draft { ends: [0], parents: [0], current: 0 } }

pub fn Draft.size(self) -> Size { @ends.size }

pub spec fn Draft.is_open(self, node: Size) -> Bool { node < @ends.size and @ends[node] == 0 }

// Adds a last child to the current node, and makes that child current.
pub fn Draft.open(edit self) {
  @parents.push(@current)
  @current = @ends.size
  @ends.push(0)
}

pub fn Draft.close(edit self) {
  require @current != 0

  @ends[@current] = @ends.size
  @current = @parents[@current]
}

pub fn Draft.finish(take self) -> Shape {
  require @current == 0

  var ends = take @ends
  ends[0] = ends.size
  Shape { ends, parents: take @parents }
}
