// A pattern written out with the copies that it has in one branch.

part proofs/written_out

import ./marks { Role }
import ./shape { Shape }

// The copies make a tree, in which the one with the number `at` is a copy of `parts[at]`, and has
// `nodes[at]` unless it's a group's.
pub data Copies { shape: Shape, parts: List<Size>, nodes: List<Size?> }

// Whether this is the pattern with some number of copies of each part that its mark allows.
pub spec fn Copies.writes_out(self, pattern: Shape, roles: [Role]) -> Bool {
  @parts.size == @shape.size()
    and follows_pattern(pattern, roles, @shape.parents, @parts)
    and every at, part in @parts {
      every child in 0..pattern.size() {
        if pattern.is_child(child, part) and roles[child].mark.is_required {
          has_copy(@shape.parents, @parts, at, child)
        }
      }
    }
}

// Whether each copy is inside one of its part's parent, and the copies there are in the pattern's
// order, with no second copy of a part that doesn't repeat.
pub spec fn follows_pattern(pattern: Shape, roles: [Role], parents: [Size], parts: [Size]) -> Bool {
  roles.size == pattern.size()
    and parents.size == parts.size
    and parts.size >= 1
    and parts[0] == 0
    and (every at in 1..parts.size {
      parents[at] < at and pattern.is_child(parts[at], parts[parents[at]])
    })
    and every first in 1..parts.size {
      every second in first + 1..parts.size {
        if parents[first] == parents[second] { may_follow(roles, parts[first], parts[second]) }
      }
    }
}

pub spec fn may_follow(roles: [Role], first: Size, second: Size) -> Bool {
  second < roles.size and (first < second or (first == second and roles[second].mark.repeats))
}

pub spec fn has_copy(parents: [Size], parts: [Size], outer: Int, child: Int) -> Bool {
  require parents.size == parts.size

  any inner in 1..parts.size { parents[inner] == outer and parts[inner] == child }
}

// Whether every copy but a group's has a node of its own, and those have the copies' ancestry and
// order.
pub spec fn Copies.lies_in(self, document: Shape, roles: [Role]) -> Bool {
  @parts.size == @shape.size()
    and have_nodes(document, roles, @parts, @nodes)
    and every first in 0..@nodes.size {
      every second in first + 1..@nodes.size {
        if @nodes[first] is some(a) and @nodes[second] is some(b) {
          a < b and (second < @shape.ends[first]) == (b < document.ends[a])
        }
      }
    }
}

pub spec fn have_nodes(document: Shape, roles: [Role], parts: [Size], nodes: [Size?]) -> Bool {
  nodes.size == parts.size and every at in 0..parts.size {
    parts[at] < roles.size
      and (nodes[at] is none) == roles[parts[at]].is_group
      and if nodes[at] is some(node) { node < document.size() }
  }
}

// Whether `inner` is one of the copies of `child` that belong to `outer`.
pub spec fn Copies.is_copy_in(self, inner: Int, outer: Int, child: Int) -> Bool {
  @shape.is_child(inner, outer) and inner < @parts.size and @parts[inner] == child
}

// Returns the root's node, which any match has.
pub spec fn Copies.branch(self) -> Size {
  if @nodes.size > 0 and @nodes[0] is some(node) { node } else { 0 }
}

// Whether this one's branch is the other's, or is inside it.
pub spec fn Copies.is_within(self, other: Copies, document: Shape) -> Bool {
  other.branch() < document.size() and other.branch() <= @branch() < document.ends[other.branch()]
}

// Whether one of the results is within this one's branch, and none is above it.
pub spec fn Copies.is_no_deeper_than(self, results: [Copies], document: Shape) -> Bool {
  opaque

  (any other in results { other.is_within(self, document) }) and every other in results {
    if @is_within(other, document) { @branch() == other.branch() }
  }
}

// Whether all the results end before this one's branch starts.
pub spec fn Copies.is_right_of(self, results: [Copies], document: Shape) -> Bool {
  opaque

  every other in results {
    other.branch() < document.size() and document.ends[other.branch()] <= @branch()
  }
}

// Whether this has the same copies in the same branch as the other, and the first of them that has
// a different node finishes earlier here.
pub spec fn Copies.finishes_before(self, other: Copies, document: Shape) -> Bool {
  opaque

  any at in 1..other.nodes.size { @overtakes_at(other, document, at) }
}

pub spec fn Copies.overtakes_at(self, other: Copies, document: Shape, at: Int) -> Bool {
  require 0 <= at < other.nodes.size

  identical(@shape, other.shape)
    and @parts == other.parts
    and @nodes.size == other.nodes.size
    and (every earlier in 0..at { @nodes[earlier] == other.nodes[earlier] })
    and @nodes[at] is some(a)
    and other.nodes[at] is some(b)
    and max(a, b) < document.size()
    and (document.ends[a] <= b or b < a < document.ends[b])
}

// Whether this is the other with one more copy, and whatever is inside that.
pub spec fn Copies.adds_to(self, other: Copies) -> Bool {
  opaque

  any added in 1..@parts.size { @adds_at(other, added) }
}

// Whether the copies outside `added` have just the other's parts, nodes and ancestry.
pub spec fn Copies.adds_at(self, other: Copies, added: Int) -> Bool {
  size = other.shape.size()
  0 < added < @shape.size()
    and @renumbered(added, size) == @shape.size()
    and added <= size
    and @parts.size == @shape.size()
    and @nodes.size == @shape.size()
    and other.parts.size == size
    and other.nodes.size == size
    and (every at in 0..size {
      @parts[@renumbered(added, at)] == other.parts[at]
        and @nodes[@renumbered(added, at)] == other.nodes[at]
    })
    and every first in 0..size {
      every second in first + 1..size {
        (second < other.shape.ends[first])
          == (@renumbered(added, second) < @shape.ends[@renumbered(added, first)])
      }
    }
}

// Returns a copy's number here, given the one that it would have without `added`.
pub spec fn Copies.renumbered(self, added: Int, at: Int) -> Int {
  require 0 <= added < @shape.size()

  if at < added { at } else { at + @shape.ends[added] - added }
}
