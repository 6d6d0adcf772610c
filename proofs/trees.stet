// Why a tree that's made has the nodes that were described. Nothing here is compiled.

part of treesketch

// `Tree.has_child_at`, for a shape and values that haven't been put together yet.
spec fn holds_child<T>(shape: Shape, values: [T], start: Int, child: Tree<T>) -> Bool {
  values.size == shape.size()
    and 1 <= start
    and start + child.size() <= shape.size()
    and every node in 0..child.size() {
      identical(values[start + node], child.values[node])
        and shape.parents[start + node]
          == (if node == 0 { 0 } else { start + child.shape.parents[node] })
    }
}
