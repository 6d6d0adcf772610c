// Makes a tree one node at a time.

part of treesketch

// Builds a tree from a parser's events, in constant time for each node. The root is open from the
// start, and `finish` closes it.
pub type Builder<T> { draft: Draft, values: List<T> }
  claim @values.size == @draft.size()

// A Builder's calls of `open` and `close` didn't pair up. `left_open` has the innermost open node.
pub type Unbalanced = nothing_to_close | left_open(Size)

Unbalanced is Shown {
  fn text(self) -> Text {
    match self {
      :nothing_to_close => "a node was closed, but none had been opened"
      :left_open(node) => "node {node} was opened, but never closed"
    }
  }
}

pub fn Builder.new(take root: T) -> Builder<T> {
  claim result.size() == 1 and identical(result.value(0), old root) and result.current() == 0

  Builder { draft: Draft.new(), values: [root] }
}

// Returns the innermost open node, which will be the parent of the next node that's added.
pub fn Builder.current(self) -> Size { @draft.current }

// Adds a node and returns its number. Until it's closed, new nodes go inside it.
pub fn Builder.open(edit self, take value: T) -> ignorable Size {
  claim @has_added(old self, result, old value) and @current() == result

  @draft.open()
  @values.push(value)
  @draft.current
}

// Closes the innermost open node. It fails, and changes nothing, if that's the root.
pub fn Builder.close(edit self) fails Unbalanced {
  claim @size() == (old self).size() and @keeps_nodes_of(old self)
  claim if @parent((old self).current()) is some(parent) {
    succeeds and @current() == parent
  } else {
    fails :nothing_to_close and identical(self, old self)
  }

  if @draft.current == 0 { fail :nothing_to_close }
  @draft.close()
}

// Adds a node that has no children, and returns its number.
pub fn Builder.leaf(edit self, take value: T) -> ignorable Size {
  claim @has_added(old self, result, old value) and @current() == (old self).current()

  node = @open(value)
  @draft.close()
  node
}

// Returns the tree, or fails if any node but the root is still open, as in a file that was cut off.
pub fn Builder.finish(take self) -> Tree<T> fails Unbalanced {
  spec built = old self

  claim if built.current() == 0 {
    succeeds
  } else {
    fails :left_open(node) and node == built.current()
  }

  claim if succeeds {
    result.size() == built.size() and every node in 0..built.size() {
      identical(result.value(node), built.value(node)) and result.parent(node) == built.parent(node)
    }
  }

  if @draft.current != 0 { fail :left_open(@draft.current) }
  Tree { shape: (take @draft).finish(), values: take @values }
}

// The claims above are written in terms of these definitions, which are never compiled.

// These three read the nodes that a builder has so far.
pub spec fn Builder.size(self) -> Size { @draft.size() }

pub spec fn Builder.value(self, node: Size) -> read T {
  require node < @size()

  @values[node]
}

pub spec fn Builder.parent(self, node: Size) -> Size? {
  require node < @size()

  if node == 0 { none } else { @draft.parents[node] }
}

pub spec fn Builder.keeps_nodes_of(self, before: Builder<T>) -> Bool {
  before.size() <= @size() and every node in 0..before.size() {
    identical(@value(node), before.value(node)) and @parent(node) == before.parent(node)
  }
}

// Whether the only change to the nodes is a new last one, inside the node that was current.
pub spec fn Builder.has_added(self, before: Builder<T>, node: Size, value: T) -> Bool {
  @keeps_nodes_of(before)
    and node == before.size()
    and @size() == node + 1
    and identical(@value(node), value)
    and @parent(node) == before.current()
}
