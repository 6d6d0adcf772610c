// How a user reads a result of `find_copies`.

part of treesketch

// One copy of a part or a group. It shares the rest of its result, so it's cheap to pass and keep.
pub type Occurrence {
  pattern: Frozen<Shape>,
  roles: ProofOnly<List<Role>>,
  all: Frozen<Copies>,
  at: Size,
}
  claim @all.value.writes_out(@pattern.value, @roles)
  claim @at < @all.parts.size and @all.nodes.size == @all.parts.size and @all.nodes[0] is not none

// Returns the document's node for this copy, or none for a group's.
pub fn Occurrence.node(self) -> Size? { @all.nodes[@at] }

// Returns the root of the branch that this copy is in, which is the node of the pattern's root.
pub fn Occurrence.branch(self) -> Size { @all.nodes[0] else panic("the root isn't a group") }

// Returns this copy's own copies of one of its children or members, in document order. `child` is
// that part's number in the pattern. Any other number panics, so that it isn't taken for a part
// that's absent.
pub fn Occurrence.copies(self, child: Size) -> List<Occurrence> {
  require @has_child(child)

  // It lists just this copy's copies of that child, each once and in order.
  claim every inner in result {
    identical(inner.all.value, @all.value) and @all.value.is_copy_in(inner.at, @at, child)
  }

  claim every other in 0..@all.parts.size {
    if @all.value.is_copy_in(other, @at, child) {
      any inner in result { inner.at == other }
    }
  }

  claim every i in 1..result.size { result[i - 1].at < result[i].at }

  // The copies inside this one come child by child, and a part's descendants are numbered before
  // its next sibling. So there's no need to walk past the copies of the earlier children.
  end = @all.shape.ends[@at]
  var at = @at + 1 + @all.parts[@at + 1..end].partition_point(part => part < child)
  proof @all.value.first_copy_is_at(@pattern.value, @roles, @at, child, at)
  var copies = List<Occurrence>()
  while at < end and @all.parts[at] == child {
    invariant at == end or (@all.shape.is_child(at, @at) and child <= @all.parts[at])
    invariant every inner in copies {
      identical(inner.all.value, @all.value)
        and @all.value.is_copy_in(inner.at, @at, child)
        and inner.at < at
    }

    invariant every other in 0..at {
      if @all.value.is_copy_in(other, @at, child) {
        any inner in copies { inner.at == other }
      }
    }

    invariant every i in 1..copies.size { copies[i - 1].at < copies[i].at }
    decreases end - at

    copies.push(Occurrence { ..self, at })
    at = @all.shape.ends[at]
  }

  copies
}

fn Occurrence.has_child(self, child: Size) -> Bool {
  0 < child < @pattern.value.size() and @pattern.parents[child] == @all.parts[@at]
}

// Returns all the copies of the result that this one is in.
internal spec fn Occurrence.whole(self) -> Copies { @all.value }
