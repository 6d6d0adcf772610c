// Patterns whose parts may be optional, repeat or form groups.

part of treesketch

// A pattern for `find_copies`. Write one with `one`, `optional`, `repeated`, `any_number` and
// `group`. It's an ordinary tree, so its parts and groups are numbered together in the order that
// they're written, and a deep one can be made by a Builder or `Tree.of`.
pub type Pattern<T> = Tree<Piece<T>>

pub type Piece<T> = part(Mark, T) | group(Mark)

// How many copies are allowed: `:one`, `:optional`, `:repeated` or `:any_number`.
pub type Mark = marks.Mark

// Returns a part that has exactly one copy.
pub fn one<T>(take value: T, take children: List<Pattern<T>> = []) -> Pattern<T> {
  Tree(:part(:one, value), children)
}

// Returns a part that has one copy or none.
pub fn optional<T>(take value: T, take children: List<Pattern<T>> = []) -> Pattern<T> {
  Tree(:part(:optional, value), children)
}

// Returns a part that has one copy or more.
pub fn repeated<T>(take value: T, take children: List<Pattern<T>> = []) -> Pattern<T> {
  Tree(:part(:repeated, value), children)
}

// Returns a part that's both optional and repeated.
pub fn any_number<T>(take value: T, take children: List<Pattern<T>> = []) -> Pattern<T> {
  Tree(:part(:any_number, value), children)
}

// Returns a run of siblings that has no node of its own. At least one of them has to be required.
pub fn group<T>(mark: Mark, take members: List<Pattern<T>>) -> Pattern<T> {
  Tree(:group(mark), members)
}

// Why a pattern was refused. `no_required_member` has the group's number.
pub type BadPattern = root_is_group | root_is_marked | no_required_member(Size)

BadPattern is Shown {
  fn text(self) -> Text {
    match self {
      :root_is_group => "the pattern's root is a group, but a branch needs a node"
      :root_is_marked => "the pattern's root is optional or repeated, but a branch has one root"
      :no_required_member(part) => "part {part} of the pattern is a group with no required member"
    }
  }
}

// Like `find`, for a pattern with marks and groups. It returns the root's copy for each of the
// smallest branches that contain the pattern's core, in document order. The core leaves out all
// that's optional, has one copy of all that repeats, and puts each group's members in its place.
//
// From left to right, a copy's children each get as many copies as their marks allow, while there's
// room for all that's required or already counted. A group's copies are counted before its members.
//
// `matches(part, node)` is called once for each pair, and never for a group. If it fails, then so
// does the search. A `limit` stops it early, as it does `find`.
pub fn find_copies<Part, Node, E>(
  pattern: Pattern<Part>,
  document: Tree<Node>,
  matches: fn(Part, Node) -> Bool fails E,
  limit: Size? = none,
) -> List<Occurrence> fails BadPattern | E {
  claim if not is_allowed(pattern) { fails }
  claim if succeeds {
    every root in result {
      root.at == 0 and is_written_match(pattern, document, matches, root.all.value)
    }
  }

  claim if succeeds {
    every i in 0..result.size {
      every j in i + 1..result.size { document.is_left_of(result[i].branch(), result[j].branch()) }
    }
  }

  claim if succeeds and limit is some(most) { result.size <= most }

  // If the limit is reached, the test isn't asked beyond twice the end of the last result.
  claim if succeeds and result.size == limit {
    every ask(_, _, node) returned _ {
      result.last() is some(last) and node < 2 * document.end(last.branch())
    }
  }

  // Only reaching the limit can keep a failure of the test from being met.
  claim if succeeds and result.size != limit {
    has_no_failures(
      pattern,
      document,
      (piece, node) => piece.accepts(node, matches),
      document.size(),
      0,
    )
  }

  // Any match at all, with any counts, has a result within its branch and none above it, unless the
  // limit was reached to its left. It doesn't finish sooner than a result, and isn't one with a
  // copy added.
  claim if succeeds {
    every rival: Copies {
      if is_written_match(pattern, document, matches, rival) {
        (rival.is_no_deeper_than(result.map(root => root.all.value), document.shape)
            or (result.size == limit
              and rival.is_right_of(result.map(root => root.all.value), document.shape)))
          and every root in result {
            not rival.finishes_before(root.all.value, document.shape)
              and not rival.adds_to(root.all.value)
          }
      }
    }
  }

  roles = checked_roles(pattern)
  problem =
    problem_of(pattern, roles, document, (piece, node) => piece.accepts(node, matches), limit)
  shape = Frozen.of(pattern.shape)
  var roots = List<Occurrence>()
  results = all_copies(problem, limit)
  proof settle.first_copies_are_final(problem, limit, results)
  spec settled = results
  for done, copies in take results {
    invariant roots.size == done
    invariant every i in 0..done {
      roots[i].at == 0 and identical(roots[i].all.value, settled[i])
    }

    roots.push(Occurrence {
      pattern: shape,
      roles: proof_only(problem.roles),
      all: Frozen.of(copies),
      at: 0,
    })
  }

  prove identical(roots.map(root => root.all.value), settled)
  prove every copies: Copies {
    if is_true_match(problem, copies) { is_written_match(pattern, document, matches, copies) }
  }

  prove every copies: Copies {
    if is_written_match(pattern, document, matches, copies) {
      settle.may_be_true_match(problem, copies)
    }
  }

  roots
}

// One copy of a part or a group. It shares the rest of its result, so it's cheap to pass and keep.
pub type Occurrence {
  pattern: Frozen<Shape>,
  roles: ProofOnly<List<Role>>,
  all: Frozen<Copies>,
  at: Size,
}
  claim @all.value.writes_out(@pattern.value, @roles)
  claim @at < @all.parts.size and @all.nodes.size == @all.parts.size and @all.nodes[0] is not none

// Returns the document's node for this copy, or none for a group's.
pub fn Occurrence.node(self) -> Size? { @all.nodes[@at] }

// Returns the root of the branch that this copy is in, which is the node of the pattern's root.
pub fn Occurrence.branch(self) -> Size { @all.nodes[0] else panic("the root isn't a group") }

// Returns this copy's own copies of one of its children or members, in document order. `child` is
// that part's number in the pattern. Any other number panics, so that it isn't taken for a part
// that's absent.
pub fn Occurrence.copies(self, child: Size) -> List<Occurrence> {
  require @has_child(child)

  // It lists just this copy's copies of that child, each once and in order.
  claim every inner in result {
    identical(inner.all.value, @all.value) and @all.value.is_copy_in(inner.at, @at, child)
  }

  claim every other in 0..@all.parts.size {
    if @all.value.is_copy_in(other, @at, child) {
      any inner in result { inner.at == other }
    }
  }

  claim every i in 1..result.size { result[i - 1].at < result[i].at }

  // The copies inside this one come child by child, and a part's descendants are numbered before
  // its next sibling. So there's no need to walk past the copies of the earlier children.
  end = @all.shape.ends[@at]
  var at = @at + 1 + @all.parts[@at + 1..end].partition_point(part => part < child)
  proof @all.value.first_copy_is_at(@pattern.value, @roles, @at, child, at)
  var copies = List<Occurrence>()
  while at < end and @all.parts[at] == child {
    invariant at == end or (@all.shape.is_child(at, @at) and child <= @all.parts[at])
    invariant every inner in copies {
      identical(inner.all.value, @all.value)
        and @all.value.is_copy_in(inner.at, @at, child)
        and inner.at < at
    }

    invariant every other in 0..at {
      if @all.value.is_copy_in(other, @at, child) {
        any inner in copies { inner.at == other }
      }
    }

    invariant every i in 1..copies.size { copies[i - 1].at < copies[i].at }
    decreases end - at

    copies.push(Occurrence { ..self, at })
    at = @all.shape.ends[at]
  }

  copies
}

fn Occurrence.has_child(self, child: Size) -> Bool {
  0 < child < @pattern.value.size() and @pattern.parents[child] == @all.parts[@at]
}

fn Piece.role(self) -> Role {
  match self {
    :part(mark, _) => Role { mark, is_group: false }
    :group(mark) => Role { mark, is_group: true }
  }
}

// A group has no node, so the user's test isn't called for it.
fn Piece.accepts<T, Node, E>(self, node: Node, matches: fn(T, Node) -> Bool fails E) -> Bool
    fails E {
  self is :part(_, value) and matches(value, node)
}

// Returns the role of each part, or fails if the pattern has to be refused.
fn checked_roles<T>(pattern: Pattern<T>) -> List<Role> fails BadPattern {
  claim succeeds == is_allowed(pattern)
  claim if succeeds { result == roles_of(pattern) }

  roles = pattern.values.map(piece => piece.role())
  if roles[0].is_group { fail :root_is_group }
  if roles[0].mark != :one { fail :root_is_marked }

  // A copy of such a group would need no nodes, so there would be room for any number of them.
  for part, role in roles {
    invariant every earlier in 0..part {
      if roles[earlier].is_group { has_required_member(roles, pattern.shape, earlier) }
    }

    if role.is_group and not pattern.children(part).any(member => roles[member].mark.is_required) {
      fail :no_required_member(part)
    }
  }

  roles
}

// The claims above are written in terms of these definitions, and those in copies.stet.

// Whether the root is a part with no mark, and each group has a required member.
pub spec fn is_allowed<T>(pattern: Pattern<T>) -> Bool {
  are_allowed(roles_of(pattern), pattern.shape)
}

// Returns all the copies of the result that this one is in.
internal spec fn Occurrence.whole(self) -> Copies { @all.value }

spec fn roles_of<T>(pattern: Pattern<T>) -> [Role] { pattern.values.map(piece => piece.role()) }

// Whether the copies write the pattern out as its marks allow, and their nodes match that.
internal spec fn is_written_match<Part, Node, E>(
  pattern: Pattern<Part>,
  document: Tree<Node>,
  matches: fn(Part, Node) -> Bool fails E,
  copies: Copies,
) -> Bool {
  copies.writes_out(pattern.shape, roles_of(pattern))
    and copies.lies_in(document.shape, roles_of(pattern))
    and every at in 0..copies.parts.size {
      if copies.nodes[at] is some(node) {
        passes(pattern, document, matches, copies.parts[at], node)
      }
    }
}

spec fn passes<Part, Node, E>(
  pattern: Pattern<Part>,
  document: Tree<Node>,
  matches: fn(Part, Node) -> Bool fails E,
  part: Size,
  node: Size,
) -> Bool {
  require part < pattern.size(), node < document.size()

  pattern.value(part) is :part(_, value) and matches(value, document.value(node)) returns true
}
