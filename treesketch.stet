// Finds the smallest branches of a document that contain a rough pattern tree.

pub module

part patterns, reading, proofs/trees

import ./copies { Copies }
import ./marks { Role, are_allowed, has_required_member }
import ./search { Problem }
import ./settle { all_copies, is_true_match }
import ./shape { Draft, Shape }

// One place where a pattern was found. `nodes[part]` is the document's node for that part of the
// pattern, and `branch()` is the first of those, which the pattern's root matched.
pub type Match = search.Match

// Returns a match for each of the smallest branches that contain the pattern, in document order. A
// branch contains the pattern if deleting some of its nodes could leave the pattern, where a
// deleted node's children take its place. Of the matches that fit in a branch, the one that
// finishes earliest is returned.
//
// `matches(part, node)` says whether a node of the document may stand for a part of the pattern.
// It's called once for each pair, and if it fails, then so does the search.
//
// With a `limit`, it returns only that many of the first matches, and stops calling `matches` once
// it has them. If the last one's branch ends after n nodes, it asks about none beyond the first 2n.
pub fn find<Part, Node, E>(
  pattern: Tree<Part>,
  document: Tree<Node>,
  matches: fn(Part, Node) -> Bool fails E,
  limit: Size? = none,
) -> List<Match> fails E {
  claim if succeeds {
    every found in result { is_match(pattern, document, matches, found.nodes) }
  }

  claim if succeeds { are_in_order(document, result) }

  claim if succeeds and limit is some(most) { result.size <= most }

  // If the limit is reached, the test isn't asked beyond twice the end of the last result.
  claim if succeeds and result.size == limit {
    every ask(_, _, node) returned _ {
      result.last() is some(last) and node < 2 * document.end(last.branch())
    }
  }

  // Only reaching the limit can keep a failure of the test from being met.
  claim if succeeds and result.size != limit {
    has_no_failures(pattern, document, matches, document.size(), 0)
  }

  // Any match at all has a result within its branch, unless the limit was reached to its left. It
  // has no result above it, and doesn't finish sooner.
  claim if succeeds {
    every rival: List<Size> {
      if is_match(pattern, document, matches, rival) {
        (has_one_within(document, result, rival[0])
            or (result.size == limit
              and every found in result { document.is_left_of(found.branch(), rival[0]) }))
          and every found in result {
            not document.is_above(found.branch(), rival[0])
              and finishes_no_later(pattern, document, found.nodes, rival)
          }
      }
    }
  }

  problem = problem_of(pattern, List.filled(pattern.size(), Role {}), document, matches, limit)
  all = problem.solve(limit)
  proof search.first_matches_are_final(problem, limit, all)
  prove every rival: List<Size> {
    if is_match(pattern, document, matches, rival) { problem.may_match(rival) }
  }

  all
}

// An ordered tree, for a pattern or a document. A node is named by its number in document order:
// the root is 0, and each node comes just before its descendants.
pub type Tree<T> { shape: Shape, values: List<T> }
  claim @values.size == @shape.size()

Tree is Equal

// Returns a tree with this root and these children, as in `Tree("ul", [Tree("li"), Tree("li")])`.
// It takes time for each node of the children, so make a deep document with `of` or a Builder.
pub fn Tree.new(take value: T, take children: List<Tree<T>> = []) -> Tree<T> {
  // The root comes first, then the whole of each child in turn, and nothing else.
  claim identical(result.value(0), old value)
  claim result.size() == 1 + total_size(old children)
  claim every i, child in old children {
    result.has_child_at(1 + total_size((old children)[..i]), child)
  }

  var shape = Shape.new(), values: List<T> = [value]
  for done, child in take children {
    invariant shape.size() == 1 + total_size((old children)[..done]), values.size == shape.size()
    invariant every i in 0..done {
      holds_child(shape, values, 1 + total_size((old children)[..i]), (old children)[i])
    }

    shape.add_child(child.shape)
    values.append(take child.values)
  }

  Tree { shape, values }
}

// Returns the tree that's reached from `root`, for data that's already a tree of some other type.
// The values should be cheap handles to that data, such as ids or borrows. It doesn't recurse, so
// any depth will do, but the data mustn't have a cycle.
pub fn Tree.of<T: Copy, E>(take root: T, children_of: fn(take T) -> List<T> fails E) -> Tree<T>
    fails E {
  // Every node's children have just the values that were listed for it, in that order.
  claim if succeeds {
    identical(result.value(0), old root) and every node in 0..result.size() {
      children_of(result.value(node)) returns listed
        and identical(listed, result.child_values(node, result.size()))
    }
  }

  // `children_of` takes its argument so that T can be a borrow, which the children then outlive.
  var draft = Draft.new(), values = List<T>()

  // The nodes that are still to be added, each with its parent's number. The next one is last.
  var waiting = List<(Size, T)>(), value = take root
  loop {
    // The newest node is current, and `value` is its value. Each child that was listed for an
    // earlier node has either been added or is waiting.
    invariant draft.size() == values.size + 1, draft.current == values.size
    invariant can_be_added(waiting, draft), every entry in waiting { entry.0 < values.size }
    invariant none_is_lost(children_of, values.size, draft.parents, values + [value], waiting)

    var children = children_of(value)
    spec listed = children
    spec earlier = waiting
    proof none_wait(waiting, draft.current)
    proof none_added(draft.parents, values + [value], draft.current)
    while children.pop() is some(child) {
      invariant can_be_added(waiting, draft)
      invariant identical(children + waiting_for(waiting, draft.current), listed)
      invariant every node in 0..values.size {
        identical(waiting_for(waiting, node), waiting_for(earlier, node))
      }

      waiting.push((draft.current, child))
    }

    values.push(value)
    prove none_is_lost(children_of, values.size, draft.parents, values, waiting)

    spec links = draft.parents
    (parent, next) = waiting.pop() else break
    while draft.current > parent {
      invariant draft.parents == links, draft.is_open(parent), can_be_added(waiting, draft)

      draft.close()
    }

    draft.open()
    value = next
  }

  spec links = draft.parents
  while draft.current > 0 {
    invariant draft.parents == links

    draft.close()
  }

  tree = Tree { shape: draft.finish(), values }
  proof all_were_added(tree)
  tree
}

// Returns the number of nodes, which is at least 1.
pub fn Tree.size(self) -> Size { @shape.size() }

pub fn Tree.value(self, node: Size) -> read T {
  require node < @size()

  @values[node]
}

// Returns the first number after the node's branch, so `node + 1..tree.end(node)` are its
// descendants.
pub fn Tree.end(self, node: Size) -> Size {
  require node < @size()

  // The branch has just the nodes whose chain of parents leads here.
  claim result <= @size()
  claim every other in 0..@size() { (node <= other < result) == @climbs_to(other, node) }

  @shape.ends[node]
}

// Returns none for the root.
pub fn Tree.parent(self, node: Size) -> Size? {
  require node < @size()
  claim if result is some(parent) { parent < node } else { node == 0 }

  if node == 0 { none } else { @shape.parents[node] }
}

// Returns the node's children, from left to right.
pub fn Tree.children(self, node: Size) -> List<Size> {
  require node < @size()

  // It lists just the nodes that have this parent, each once and in order.
  claim every other: Size {
    result.has(other) == (other < @size() and @parent(other) == node)
  }

  claim every i in 1..result.size { @is_left_of(result[i - 1], result[i]) }
  claim identical(result.map(child => @value(child)), @child_values(node, @size()))

  var children = List<Size>(), child = node + 1
  while child < @end(node) {
    invariant node < child <= @end(node), child == @end(node) or @parent(child) == node
    invariant every other: Size {
      children.has(other) == (other < child and @parent(other) == node)
    }

    invariant every i in 0..children.size { @is_left_of(children[i], child) }
    invariant every i in 1..children.size { @is_left_of(children[i - 1], children[i]) }
    invariant identical(children.map(done => @value(done)), @child_values(node, child))

    proof no_children_in(self, node, child + 1, @end(child))
    children.push(child)
    child = @end(child)
  }

  children
}

// Builds a tree from a parser's events, in constant time for each node. The root is open from the
// start, and `finish` closes it.
pub type Builder<T> { draft: Draft, values: List<T> }
  claim @values.size == @draft.size()

// A Builder's calls of `open` and `close` didn't pair up. `left_open` has the innermost open node.
pub type Unbalanced = nothing_to_close | left_open(Size)

Unbalanced is Shown {
  fn text(self) -> Text {
    match self {
      :nothing_to_close => "a node was closed, but none had been opened"
      :left_open(node) => "node {node} was opened, but never closed"
    }
  }
}

pub fn Builder.new(take root: T) -> Builder<T> {
  claim result.size() == 1 and identical(result.value(0), old root) and result.current() == 0

  Builder { draft: Draft.new(), values: [root] }
}

// Returns the innermost open node, which will be the parent of the next node that's added.
pub fn Builder.current(self) -> Size { @draft.current }

// Adds a node and returns its number. Until it's closed, new nodes go inside it.
pub fn Builder.open(edit self, take value: T) -> ignorable Size {
  claim @has_added(old self, result, old value) and @current() == result

  @draft.open()
  @values.push(value)
  @draft.current
}

// Closes the innermost open node. It fails, and changes nothing, if that's the root.
pub fn Builder.close(edit self) fails Unbalanced {
  claim @size() == (old self).size() and @keeps_nodes_of(old self)
  claim if @parent((old self).current()) is some(parent) {
    succeeds and @current() == parent
  } else {
    fails :nothing_to_close and identical(self, old self)
  }

  if @draft.current == 0 { fail :nothing_to_close }
  @draft.close()
}

// Adds a node that has no children, and returns its number.
pub fn Builder.leaf(edit self, take value: T) -> ignorable Size {
  claim @has_added(old self, result, old value) and @current() == (old self).current()

  node = @open(value)
  @draft.close()
  node
}

// Returns the tree, or fails if any node but the root is still open, as in a file that was cut off.
pub fn Builder.finish(take self) -> Tree<T> fails Unbalanced {
  spec built = old self

  claim if built.current() == 0 {
    succeeds
  } else {
    fails :left_open(node) and node == built.current()
  }

  claim if succeeds {
    result.size() == built.size() and every node in 0..built.size() {
      identical(result.value(node), built.value(node)) and result.parent(node) == built.parent(node)
    }
  }

  if @draft.current != 0 { fail :left_open(@draft.current) }
  Tree { shape: (take @draft).finish(), values: take @values }
}

// The claims above are written in terms of these definitions, which are never compiled.

// Whether following the links from `lower` to its parent, any number of times, reaches `upper`.
pub spec fn Tree.climbs_to(self, lower: Size, upper: Size) -> Bool {
  require lower < @size()
  decreases lower

  lower == upper or (@parent(lower) is some(parent) and @climbs_to(parent, upper))
}

pub spec fn total_size<T>(trees: [Tree<T>]) -> Int { trees.sum(tree => tree.size()) }

// Whether the root has a child at `start`, and the nodes from there have `child`'s values and
// links.
pub spec fn Tree.has_child_at(self, start: Int, child: Tree<T>) -> Bool {
  1 <= start and start + child.size() <= @size() and every node in 0..child.size() {
    identical(@value(start + node), child.value(node))
      and @parent(start + node)
        == (if child.parent(node) is some(parent) { start + parent } else { 0 })
  }
}

// Returns the values of the nodes before `stop` that have this parent, in document order.
pub spec fn Tree.child_values(self, parent: Size, stop: Size) -> [T] {
  require stop <= @size()
  decreases stop

  if stop == 0 { return [] }
  earlier = @child_values(parent, stop - 1)
  if @parent(stop - 1) == parent { earlier + [@value(stop - 1)] } else { earlier }
}

// These three read the nodes that a builder has so far.
pub spec fn Builder.size(self) -> Size { @draft.size() }

pub spec fn Builder.value(self, node: Size) -> read T {
  require node < @size()

  @values[node]
}

pub spec fn Builder.parent(self, node: Size) -> Size? {
  require node < @size()

  if node == 0 { none } else { @draft.parents[node] }
}

pub spec fn Builder.keeps_nodes_of(self, before: Builder<T>) -> Bool {
  before.size() <= @size() and every node in 0..before.size() {
    identical(@value(node), before.value(node)) and @parent(node) == before.parent(node)
  }
}

// Whether the only change to the nodes is a new last one, inside the node that was current.
pub spec fn Builder.has_added(self, before: Builder<T>, node: Size, value: T) -> Bool {
  @keeps_nodes_of(before)
    and node == before.size()
    and @size() == node + 1
    and identical(@value(node), value)
    and @parent(node) == before.current()
}

internal spec fn Tree.links(self) -> Shape { @shape }

pub spec fn Tree.is_above(self, upper: Size, lower: Size) -> Bool {
  upper < @size() and upper < lower < @end(upper)
}

pub spec fn Tree.is_left_of(self, left: Size, right: Size) -> Bool {
  left < @size() and @end(left) <= right
}

// Whether each part has a node of its own that passes the test, and the nodes have exactly the
// parts' ancestry and order.
pub spec fn is_match<Part, Node, E>(
  pattern: Tree<Part>,
  document: Tree<Node>,
  matches: fn(Part, Node) -> Bool fails E,
  nodes: [Size],
) -> Bool {
  nodes.size == pattern.size()
    and (every part, node in nodes {
      node < document.size() and matches(pattern.value(part), document.value(node)) returns true
    })
    and every a in 0..nodes.size {
      every b in 0..nodes.size {
        (a == b) == (nodes[a] == nodes[b])
          and pattern.is_above(a, b) == document.is_above(nodes[a], nodes[b])
          and pattern.is_left_of(a, b) == document.is_left_of(nodes[a], nodes[b])
      }
    }
}

// Whether the branches go from left to right, so that none is repeated or inside another.
pub spec fn are_in_order<Node>(document: Tree<Node>, all: [Match]) -> Bool {
  every i in 0..all.size {
    every j in i + 1..all.size { document.is_left_of(all[i].branch(), all[j].branch()) }
  }
}

pub spec fn has_one_within<Node>(document: Tree<Node>, all: [Match], branch: Size) -> Bool {
  any found in all {
    found.branch() == branch or document.is_above(branch, found.branch())
  }
}

// Whether, wherever two matches have the same node for a part, none of that part's children
// finishes later in the first. A node finishes after its descendants and those to its left.
pub spec fn finishes_no_later<Part, Node>(
  pattern: Tree<Part>,
  document: Tree<Node>,
  nodes: [Size],
  rival: [Size],
) -> Bool {
  require nodes.size == pattern.size(), rival.size == pattern.size()

  every part in 0..nodes.size {
    if pattern.parent(part) is some(parent) and nodes[parent] == rival[parent] {
      nodes[part] == rival[part]
        or document.is_left_of(nodes[part], rival[part])
        or document.is_above(rival[part], nodes[part])
    }
  }
}
