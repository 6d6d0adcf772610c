// Patterns whose parts may be optional, repeat or form groups.

part of treesketch

// A pattern for `find_copies`. Write one with `one`, `optional`, `repeated`, `any_number` and
// `group`. It's an ordinary tree, so its parts and groups are numbered together in the order that
// they're written, and a deep one can be made by a Builder or `Tree.of`.
pub type Pattern<T> = Tree<Piece<T>>

pub type Piece<T> = part(Mark, T) | group(Mark)

// How many copies are allowed: `:one`, `:optional`, `:repeated` or `:any_number`.
pub type Mark = marks.Mark

// Returns a part that has exactly one copy.
pub fn one<T>(take value: T, take children: List<Pattern<T>> = []) -> Pattern<T> {
  Tree(:part(:one, value), children)
}

// Returns a part that has one copy or none.
pub fn optional<T>(take value: T, take children: List<Pattern<T>> = []) -> Pattern<T> {
  Tree(:part(:optional, value), children)
}

// Returns a part that has one copy or more.
pub fn repeated<T>(take value: T, take children: List<Pattern<T>> = []) -> Pattern<T> {
  Tree(:part(:repeated, value), children)
}

// Returns a part that's both optional and repeated.
pub fn any_number<T>(take value: T, take children: List<Pattern<T>> = []) -> Pattern<T> {
  Tree(:part(:any_number, value), children)
}

// Returns a run of siblings that has no node of its own. At least one of them has to be required.
pub fn group<T>(mark: Mark, take members: List<Pattern<T>>) -> Pattern<T> {
  Tree(:group(mark), members)
}

// Why a pattern was refused. `no_required_member` has the group's number.
pub type BadPattern = root_is_group | root_is_marked | no_required_member(Size)

BadPattern is Shown {
  fn text(self) -> Text {
    match self {
      :root_is_group => "the pattern's root is a group, but a branch needs a node"
      :root_is_marked => "the pattern's root is optional or repeated, but a branch has one root"
      :no_required_member(part) => "part {part} of the pattern is a group with no required member"
    }
  }
}

// Like `find`, for a pattern with marks and groups. It returns the root's copy for each of the
// smallest branches that contain the pattern's core, in document order. The core leaves out all
// that's optional, has one copy of all that repeats, and puts each group's members in its place.
//
// From left to right, a copy's children each get as many copies as their marks allow, while there's
// room for all that's required or already counted. A group's copies are counted before its members.
//
// `matches(part, node)` is called once for each pair, and never for a group. If it fails, then so
// does the search.
pub fn find_copies<Part, Node, E>(
  pattern: Pattern<Part>,
  document: Tree<Node>,
  matches: fn(Part, Node) -> Bool fails E,
) -> List<Occurrence> fails BadPattern | E {
  problem = problem_of(pattern, document, matches)
  shape = Frozen.of(pattern.shape)
  var roots = List<Occurrence>()
  for copies in take all_copies(problem) {
    roots.push(Occurrence { pattern: shape, all: Frozen.of(copies), at: 0 })
  }

  roots
}

// One copy of a part or a group. It shares the rest of its result, so it's cheap to pass and keep.
pub type Occurrence { pattern: Frozen<Shape>, all: Frozen<Copies>, at: Size }

// Returns the document's node for this copy, or none for a group's.
pub fn Occurrence.node(self) -> Size? { @all.nodes[@at] }

// Returns the root of the branch that this copy is in, which is the node of the pattern's root.
pub fn Occurrence.branch(self) -> Size { @all.nodes[0] else panic("the root isn't a group") }

// Returns this copy's own copies of one of its children or members, in document order. `child` is
// that part's number in the pattern. Any other number panics, so that it isn't taken for a part
// that's absent.
pub fn Occurrence.copies(self, child: Size) -> List<Occurrence> {
  require @has_child(child)

  // The copies inside this one come child by child, and a part's descendants are numbered before
  // its next sibling. So there's no need to walk past the copies of the earlier children.
  end = @all.shape.ends[@at]
  var at = @at + 1 + @all.parts[@at + 1..end].partition_point(part => part < child)
  var copies = List<Occurrence>()
  while at < end and @all.parts[at] == child {
    copies.push(Occurrence { ..self, at })
    at = @all.shape.ends[at]
  }

  copies
}

fn Occurrence.has_child(self, child: Size) -> Bool {
  0 < child < @pattern.value.size() and @pattern.parents[child] == @all.parts[@at]
}

fn Piece.role(self) -> Role {
  match self {
    :part(mark, _) => Role { mark, is_group: false }
    :group(mark) => Role { mark, is_group: true }
  }
}

// Returns the role of each part, or fails if the pattern has to be refused.
fn checked_roles<T>(pattern: Pattern<T>) -> List<Role> fails BadPattern {
  roles = pattern.values.map(piece => piece.role())
  if roles[0].is_group { fail :root_is_group }
  if roles[0].mark != :one { fail :root_is_marked }

  // A copy of such a group would need no nodes, so there would be room for any number of them.
  for part, role in roles {
    if role.is_group and not pattern.children(part).any(member => roles[member].mark.is_required) {
      fail :no_required_member(part)
    }
  }

  roles
}

// Checks the pattern, and then asks the test about each pair of a part and a node.
fn problem_of<Part, Node, E>(
  pattern: Pattern<Part>,
  document: Tree<Node>,
  matches: fn(Part, Node) -> Bool fails E,
) -> Problem fails BadPattern | E {
  var problem = Problem(pattern.shape, checked_roles(pattern), document.shape)
  for node in 0..document.size() {
    for part in 0..pattern.size() {
      if pattern.value(part) is :part(_, value) and matches(value, document.value(node)) {
        problem.allow(part, node)
      }
    }
  }

  problem
}
