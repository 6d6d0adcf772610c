// What follows from writing a pattern out. Nothing here is compiled.

part of written_out

// Returns the child of `outer` that is `inner` or has it inside.
pub spec fn Copies.child_toward(
  self,
  pattern: Shape,
  roles: [Role],
  outer: Int,
  inner: Int,
) -> Int {
  opaque

  require @writes_out(pattern, roles), 0 <= outer < inner < @parts.size, inner < @shape.ends[outer]
  decreases inner
  claim @shape.is_child(result, outer)
    and result <= inner < @shape.ends[result]
    and @parts[outer] < @parts[result] <= @parts[inner]
    and pattern.ends[@parts[inner]] <= pattern.ends[@parts[result]]

  parent = @shape.parents[inner]
  if parent == outer { inner } else { @child_toward(pattern, roles, outer, parent) }
}

// Where the parts inside `outer` go from below `child` to at least that, its copies start.
pub proof fn Copies.first_copy_is_at(
  self,
  pattern: Shape,
  roles: [Role],
  outer: Int,
  child: Int,
  at: Int,
) {
  require @writes_out(pattern, roles), 0 <= outer < @parts.size, outer < at <= @shape.ends[outer]
  require pattern.is_child(child, @parts[outer])
  require at == outer + 1 or @parts[at - 1] < child
  require at == @shape.ends[outer] or child <= @parts[at]
  claim at == @shape.ends[outer] or @shape.is_child(at, outer)
  claim every other in 0..at { not @is_copy_in(other, outer, child) }

  if at == outer + 1 { return }
  left = @child_toward(pattern, roles, outer, at - 1)
  if at < @shape.ends[left] { prove @child_toward(pattern, roles, outer, at) == left }
}

// Inside a copy's parent, nothing before it is of a later sibling, or after it of an earlier one.
pub proof fn Copies.parts_are_sorted(self, pattern: Shape, roles: [Role], at: Int) {
  require @writes_out(pattern, roles), 0 < at < @parts.size

  spec outer = @shape.parents[at]

  claim every other in outer + 1..@shape.ends[outer] {
    (if other < @shape.ends[at] { @parts[other] < pattern.ends[@parts[at]] })
      and if at <= other { @parts[at] <= @parts[other] }
  } by {
    prove @shape.is_child(@child_toward(pattern, roles, outer, other), outer)
  }
}

pub proof fn Copies.keeps_parent(self, other: Copies, added: Int, at: Int) {
  require @adds_at(other, added), 0 < at < other.shape.size()
  claim @shape.parents[@renumbered(added, at)] == @renumbered(added, other.shape.parents[at])

  // Each tree's parent is an ancestor in the other tree.
  parent = @shape.parents[@renumbered(added, at)]
  original = if parent < added { parent } else { parent + added - @shape.ends[added] }
  prove @renumbered(added, original) == parent
}
