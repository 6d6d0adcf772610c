// Patterns whose parts may be optional, repeat or form groups, and which of them are refused.

part of treesketch

// A pattern for `find_copies`. Write one with `one`, `optional`, `repeated`, `any_number` and
// `group`. It's an ordinary tree, so its parts and groups are numbered together in the order that
// they're written, and a deep one can be made by a Builder or `Tree.of`.
pub type Pattern<T> = Tree<Piece<T>>

pub type Piece<T> = part(Mark, T) | group(Mark)

// How many copies are allowed: `:one`, `:optional`, `:repeated` or `:any_number`.
pub type Mark = marks.Mark

// Returns a part that has exactly one copy.
pub fn one<T>(take value: T, take children: List<Pattern<T>> = []) -> Pattern<T> {
  Tree(:part(:one, value), children)
}

// Returns a part that has one copy or none.
pub fn optional<T>(take value: T, take children: List<Pattern<T>> = []) -> Pattern<T> {
  Tree(:part(:optional, value), children)
}

// Returns a part that has one copy or more.
pub fn repeated<T>(take value: T, take children: List<Pattern<T>> = []) -> Pattern<T> {
  Tree(:part(:repeated, value), children)
}

// Returns a part that's both optional and repeated.
pub fn any_number<T>(take value: T, take children: List<Pattern<T>> = []) -> Pattern<T> {
  Tree(:part(:any_number, value), children)
}

// Returns a run of siblings that has no node of its own. At least one of them has to be required.
pub fn group<T>(mark: Mark, take members: List<Pattern<T>>) -> Pattern<T> {
  Tree(:group(mark), members)
}

// Why a pattern was refused. `no_required_member` has the group's number.
pub type BadPattern = root_is_group | root_is_marked | no_required_member(Size)

BadPattern is Shown {
  fn text(self) -> Text {
    match self {
      :root_is_group => "the pattern's root is a group, but a branch needs a node"
      :root_is_marked => "the pattern's root is optional or repeated, but a branch has one root"
      :no_required_member(part) => "part {part} of the pattern is a group with no required member"
    }
  }
}

fn Piece.role(self) -> Role {
  match self {
    :part(mark, _) => Role { mark, is_group: false }
    :group(mark) => Role { mark, is_group: true }
  }
}

// Returns the role of each part, or fails if the pattern has to be refused.
fn checked_roles<T>(pattern: Pattern<T>) -> List<Role> fails BadPattern {
  claim succeeds == is_allowed(pattern)
  claim if succeeds { result == roles_of(pattern) }

  roles = pattern.values.map(piece => piece.role())
  if roles[0].is_group { fail :root_is_group }
  if roles[0].mark != :one { fail :root_is_marked }

  // A copy of such a group would need no nodes, so there would be room for any number of them.
  for part, role in roles {
    invariant every earlier in 0..part {
      if roles[earlier].is_group { has_required_member(roles, pattern.shape, earlier) }
    }

    if role.is_group and not pattern.children(part).any(member => roles[member].mark.is_required) {
      fail :no_required_member(part)
    }
  }

  roles
}

// The claims above are written in terms of these definitions, and those in marks.stet.

// Whether the root is a part with no mark, and each group has a required member.
pub spec fn is_allowed<T>(pattern: Pattern<T>) -> Bool {
  are_allowed(roles_of(pattern), pattern.shape)
}

spec fn roles_of<T>(pattern: Pattern<T>) -> [Role] { pattern.values.map(piece => piece.role()) }
