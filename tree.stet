// The trees that patterns and documents are made of.

part of treesketch

// An ordered tree, for a pattern or a document. A node is named by its number in document order:
// the root is 0, and each node comes just before its descendants.
pub type Tree<T> { shape: Shape, values: List<T> }
  claim @values.size == @shape.size()

Tree is Equal

// Returns a tree with this root and these children, as in `Tree("ul", [Tree("li"), Tree("li")])`.
// It takes time for each node of the children, so make a deep document with `of` or a Builder.
pub fn Tree.new(take value: T, take children: List<Tree<T>> = []) -> Tree<T> {
  // The root comes first, then the whole of each child in turn, and nothing else.
  claim identical(result.value(0), old value)
  claim result.size() == 1 + total_size(old children)
  claim every i, child in old children {
    result.has_child_at(1 + total_size((old children)[..i]), child)
  }

  var shape = Shape.new(), values: List<T> = [value]
  for done, child in take children {
    invariant shape.size() == 1 + total_size((old children)[..done]), values.size == shape.size()
    invariant every i in 0..done {
      holds_child(shape, values, 1 + total_size((old children)[..i]), (old children)[i])
    }

    shape.add_child(child.shape)
    values.append(take child.values)
  }

  Tree { shape, values }
}

// Returns the tree that's reached from `root`, for data that's already a tree of some other type.
// The values should be cheap handles to that data, such as ids or borrows. It doesn't recurse, so
// any depth will do, but the data mustn't have a cycle.
pub fn Tree.of<T: Copy, E>(take root: T, children_of: fn(take T) -> List<T> fails E) -> Tree<T>
    fails E {
  // Every node's children have just the values that were listed for it, in that order.
  claim if succeeds {
    identical(result.value(0), old root) and every node in 0..result.size() {
      children_of(result.value(node)) returns listed
        and identical(listed, result.child_values(node, result.size()))
    }
  }

  // `children_of` takes its argument so that T can be a borrow, which the children then outlive.
  var draft = Draft.new(), values = List<T>()

  // The nodes that are still to be added, each with its parent's number. The next one is last.
  var waiting = List<(Size, T)>(), value = take root
  loop {
    // The newest node is current, and `value` is its value. Each child that was listed for an
    // earlier node has either been added or is waiting.
    invariant draft.size() == values.size + 1, draft.current == values.size
    invariant can_be_added(waiting, draft), every entry in waiting { entry.0 < values.size }
    invariant none_is_lost(children_of, values.size, draft.parents, values + [value], waiting)

    var children = children_of(value)
    spec listed = children
    spec earlier = waiting
    proof none_wait(waiting, draft.current)
    proof none_added(draft.parents, values + [value], draft.current)
    while children.pop() is some(child) {
      invariant can_be_added(waiting, draft)
      invariant identical(children + waiting_for(waiting, draft.current), listed)
      invariant every node in 0..values.size {
        identical(waiting_for(waiting, node), waiting_for(earlier, node))
      }

      waiting.push((draft.current, child))
    }

    values.push(value)
    prove none_is_lost(children_of, values.size, draft.parents, values, waiting)

    spec links = draft.parents
    (parent, next) = waiting.pop() else break
    while draft.current > parent {
      invariant draft.parents == links, draft.is_open(parent), can_be_added(waiting, draft)

      draft.close()
    }

    draft.open()
    value = next
  }

  spec links = draft.parents
  while draft.current > 0 {
    invariant draft.parents == links

    draft.close()
  }

  tree = Tree { shape: draft.finish(), values }
  proof all_were_added(tree)
  tree
}

// Returns the number of nodes, which is at least 1.
pub fn Tree.size(self) -> Size { @shape.size() }

pub fn Tree.value(self, node: Size) -> read T {
  require node < @size()

  @values[node]
}

// Returns the first number after the node's branch, so `node + 1..tree.end(node)` are its
// descendants.
pub fn Tree.end(self, node: Size) -> Size {
  require node < @size()

  // The branch has just the nodes whose chain of parents leads here.
  claim result <= @size()
  claim every other in 0..@size() { (node <= other < result) == @climbs_to(other, node) }

  @shape.ends[node]
}

// Returns none for the root.
pub fn Tree.parent(self, node: Size) -> Size? {
  require node < @size()
  claim if result is some(parent) { parent < node } else { node == 0 }

  if node == 0 { none } else { @shape.parents[node] }
}

// Returns the node's children, from left to right.
pub fn Tree.children(self, node: Size) -> List<Size> {
  require node < @size()

  // It lists just the nodes that have this parent, each once and in order.
  claim every other: Size {
    result.has(other) == (other < @size() and @parent(other) == node)
  }

  claim every i in 1..result.size { @is_left_of(result[i - 1], result[i]) }
  claim identical(result.map(child => @value(child)), @child_values(node, @size()))

  var children = List<Size>(), child = node + 1
  while child < @end(node) {
    invariant node < child <= @end(node), child == @end(node) or @parent(child) == node
    invariant every other: Size {
      children.has(other) == (other < child and @parent(other) == node)
    }

    invariant every i in 0..children.size { @is_left_of(children[i], child) }
    invariant every i in 1..children.size { @is_left_of(children[i - 1], children[i]) }
    invariant identical(children.map(done => @value(done)), @child_values(node, child))

    proof no_children_in(self, node, child + 1, @end(child))
    children.push(child)
    child = @end(child)
  }

  children
}

// The claims above are written in terms of these definitions, which are never compiled.

// Whether following the links from `lower` to its parent, any number of times, reaches `upper`.
pub spec fn Tree.climbs_to(self, lower: Size, upper: Size) -> Bool {
  require lower < @size()
  decreases lower

  lower == upper or (@parent(lower) is some(parent) and @climbs_to(parent, upper))
}

pub spec fn total_size<T>(trees: [Tree<T>]) -> Int { trees.sum(tree => tree.size()) }

// Whether the root has a child at `start`, and the nodes from there have `child`'s values and
// links.
pub spec fn Tree.has_child_at(self, start: Int, child: Tree<T>) -> Bool {
  1 <= start and start + child.size() <= @size() and every node in 0..child.size() {
    identical(@value(start + node), child.value(node))
      and @parent(start + node)
        == (if child.parent(node) is some(parent) { start + parent } else { 0 })
  }
}

// Returns the values of the nodes before `stop` that have this parent, in document order.
pub spec fn Tree.child_values(self, parent: Size, stop: Size) -> [T] {
  require stop <= @size()
  decreases stop

  if stop == 0 { return [] }
  earlier = @child_values(parent, stop - 1)
  if @parent(stop - 1) == parent { earlier + [@value(stop - 1)] } else { earlier }
}

internal spec fn Tree.links(self) -> Shape { @shape }

pub spec fn Tree.is_above(self, upper: Size, lower: Size) -> Bool {
  upper < @size() and upper < lower < @end(upper)
}

pub spec fn Tree.is_left_of(self, left: Size, right: Size) -> Bool {
  left < @size() and @end(left) <= right
}
