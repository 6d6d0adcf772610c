// Why a tree that's made has the nodes that were described. Nothing here is compiled.

part of treesketch

// `Tree.has_child_at`, for a shape and values that haven't been put together yet.
spec fn holds_child<T>(shape: Shape, values: [T], start: Int, child: Tree<T>) -> Bool {
  values.size == shape.size()
    and 1 <= start
    and start + child.size() <= shape.size()
    and every node in 0..child.size() {
      identical(values[start + node], child.values[node])
        and shape.parents[start + node]
          == (if node == 0 { 0 } else { start + child.shape.parents[node] })
    }
}

// Returns the values of the children that the node has been given so far.
spec fn added_to<T: Exact>(parents: [Size], values: [T], node: Int) -> [T] {
  decreases values.size

  last = values.size - 1
  if last < 1 or parents.size != values.size { return [] }
  earlier = added_to(parents[..last], values[..last], node)
  if parents[last] == node { earlier + [values[last]] } else { earlier }
}

// Returns the values of the node's children that are still waiting, in the order they'll be added.
spec fn waiting_for<T: Exact>(waiting: [(Size, T)], node: Int) -> [T] {
  decreases waiting.size

  (parent, value) = waiting.last() else return []
  later = waiting_for(waiting[..waiting.size - 1], node)
  if parent == node { [value] + later } else { later }
}

// Whether each of the first `count` nodes has its listed children, between those that it has been
// given and those that are waiting.
spec fn none_is_lost<T: Copy, E>(
  children_of: fn(take T) -> List<T> fails E,
  count: Int,
  parents: [Size],
  values: [T],
  waiting: [(Size, T)],
) -> Bool {
  count <= values.size and every node in 0..count {
    children_of(values[node]) returns listed
      and identical(listed, added_to(parents, values, node) + waiting_for(waiting, node))
  }
}

// Whether each waiting node's parent is open, and will stay open until that node's turn.
spec fn can_be_added<T: Exact>(waiting: [(Size, T)], draft: Draft) -> Bool {
  every i in 0..waiting.size {
    draft.is_open(waiting[i].0) and every j in i..waiting.size { waiting[i].0 <= waiting[j].0 }
  }
}

proof fn none_wait<T: Exact>(waiting: [(Size, T)], node: Int) {
  require every entry in waiting { entry.0 != node }
  claim waiting_for(waiting, node).size == 0
}

proof fn none_added<T: Exact>(parents: [Size], values: [T], node: Int) {
  require every i in 1..parents.size { parents[i] != node }
  claim added_to(parents, values, node).size == 0
}

// In a finished tree, the children that were added to a node are all of its children.
proof fn all_were_added<T>(tree: Tree<T>) {
  claim every node in 0..tree.size() {
    identical(tree.child_values(node, tree.size()), added_to(tree.shape.parents, tree.values, node))
  } by {
    were_added_before(tree, node, tree.size())
  }
}

proof fn were_added_before<T>(tree: Tree<T>, node: Size, stop: Size) {
  require stop <= tree.size()
  decreases stop
  claim identical(
    tree.child_values(node, stop),
    added_to(tree.shape.parents[..stop], tree.values[..stop], node),
  )

  if stop > 0 { were_added_before(tree, node, stop - 1) }
}

proof fn no_children_in<T>(tree: Tree<T>, node: Size, from: Size, to: Size) {
  require from <= to <= tree.size(), every other in from..to { tree.parent(other) != node }
  decreases to
  claim identical(tree.child_values(node, to), tree.child_values(node, from))

  if from < to { no_children_in(tree, node, from, to - 1) }
}
