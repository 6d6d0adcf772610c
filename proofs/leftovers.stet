// Why no copy can be added to a result. Nothing here is compiled.

part of settle

spec fn is_finished(problem: Problem, progress: Progress, copies: Copies) -> Bool {
  are_allowed(problem.roles, problem.pattern)
    and progress.has_deadlines(problem)
    and is_thorough(problem, progress, [])
    and progress.has_become(copies)
    and is_true_match(problem, copies)
}

// Whether a new copy inside `outer`, just before the one at `next`, could end at `to`.
spec fn is_free_until(problem: Problem, copies: Copies, next: Int, outer: Int, to: Int) -> Bool {
  opaque

  require is_true_match(problem, copies)

  every at in 0..copies.nodes.size {
    if copies.nodes[at] is some(node) {
      (if next <= at { to <= node })
        and if at <= outer < copies.shape.ends[at] { to <= problem.document.ends[node] }
    }
  }
}

proof fn ends_are_nested(
  problem: Problem,
  progress: Progress,
  copies: Copies,
  outer: Size,
  inner: Size,
) {
  require is_finished(problem, progress, copies),
    outer <= inner < copies.parts.size,
    inner < copies.shape.ends[outer]
  decreases inner
  claim progress.end_of(problem, inner) <= progress.end_of(problem, outer)

  if inner == outer { return }
  ends_are_nested(problem, progress, copies, outer, copies.shape.parents[inner])
}

// A copy starts no later than its deadline allows.
proof fn starts_in_time(
  problem: Problem,
  progress: Progress,
  copies: Copies,
  at: Size,
  from: Size,
) {
  require is_finished(problem, progress, copies),
    0 < at < copies.parts.size,
    from <= progress.deadlines[at]
  require every inner in at..copies.nodes.size {
    if copies.nodes[inner] is some(node) { from <= node }
  }

  claim from <= copy_start(problem, copies.parts[at], progress.deadlines[at])

  prove every inner in at..copies.shape.ends[at] {
    lies_within(problem, copies.nodes[inner], from, progress.deadlines[at])
  } by {
    ends_are_nested(problem, progress, copies, at, inner)
  }

  copy_has_core(problem, copies, at, from, progress.deadlines[at])
}

// The room past a copy's deadline is needed for those after it, so what's free there ends by the
// deadline.
proof fn deadline_is_needed(
  problem: Problem,
  progress: Progress,
  copies: Copies,
  at: Size,
  to: Size,
) {
  require is_finished(problem, progress, copies), 0 < at < copies.parts.size
  require is_free_until(problem, copies, copies.shape.ends[at], copies.shape.parents[at], to)
  decreases (copies.shape.parents[at], copies.parts.size - at)
  claim to <= progress.deadlines[at]

  outer = copies.shape.parents[at]
  part = copies.parts[at]
  copies.parts_are_sorted(problem.pattern, problem.roles, at)
  last_deadline_is_needed(problem, progress, copies, copies.shape.ends[at], outer, part, to)
  prove every later in at + 1..copies.parts.size {
    if progress.is_copy_in(later, outer, part) {
      to <= copy_start(problem, part, progress.deadlines[later])
    }
  } by {
    deadline_is_needed(problem, progress, copies, later, to)
    starts_in_time(problem, progress, copies, later, to)
  }
}

proof fn last_deadline_is_needed(
  problem: Problem,
  progress: Progress,
  copies: Copies,
  next: Size,
  outer: Size,
  child: Size,
  to: Size,
) {
  require is_finished(problem, progress, copies),
    outer < copies.parts.size,
    next <= copies.shape.ends[outer]
  require problem.pattern.is_child(child, copies.parts[outer]),
    is_free_until(problem, copies, next, outer, to)
  require every inner in outer + 1..next { copies.parts[inner] < problem.pattern.ends[child] }
  decreases (outer, 0)
  claim to <= progress.last_deadline(problem, outer, child)

  end = progress.end_of(problem, outer)
  if copies.nodes[outer] is none { deadline_is_needed(problem, progress, copies, outer, to) }
  prove every inner in max(next, outer)..copies.shape.ends[outer] {
    lies_within(problem, copies.nodes[inner], to, end)
  } by {
    ends_are_nested(problem, progress, copies, outer, inner)
  }

  children_have_cores(problem, copies, outer, problem.pattern.ends[child], to, end)
}

// A copy that repeats reaches past where its deadline would have let it start. If it didn't, then
// nor would the one before it, and so on, and there would have been room for one before the first.
proof fn fills_its_room(problem: Problem, progress: Progress, copies: Copies, at: Size) {
  require is_finished(problem, progress, copies),
    0 < at < copies.parts.size,
    problem.roles[copies.parts[at]].mark.repeats
  decreases at

  spec outer = copies.shape.parents[at]
  spec part = copies.parts[at]
  spec start = copy_start(problem, part, progress.deadlines[at])

  claim progress.is_taken(problem, copies.shape.ends[at], outer, start)

  if progress.is_taken(problem, copies.shape.ends[at], outer, start) { return }
  sooner = copy_start(problem, part, start)
  could_start_sooner(problem, progress, copies, at, start)
  prove every earlier in 1..at {
    if progress.is_copy_in(earlier, outer, part) { progress.deadlines[earlier] != start }
  } by {
    fills_its_room(problem, progress, copies, earlier)
  }

  is_still_taken(problem, progress, copies, at, outer, part, sooner)
}

// If a copy ends by `to`, then the copies before it leave room for its core to.
proof fn could_start_sooner(
  problem: Problem,
  progress: Progress,
  copies: Copies,
  at: Size,
  to: Int,
) {
  require progress.has_become(copies),
    is_true_match(problem, copies),
    0 < at < copies.parts.size,
    -1 <= to

  spec outer = copies.shape.parents[at]

  require not progress.is_taken(problem, copies.shape.ends[at], outer, to)

  claim not progress.is_taken(problem, at, outer, copy_start(problem, copies.parts[at], to))

  prove every earlier in 0..at {
    not progress.covers(problem, earlier, outer, copy_start(problem, copies.parts[at], to))
  } by {
    if copies.nodes[earlier] is some(node) {
      from = if progress.encloses(earlier, outer) { node + 1 } else { problem.document.ends[node] }

      copy_has_core(problem, copies, at, from, to)
    }
  }
}

proof fn is_still_taken(
  problem: Problem,
  progress: Progress,
  copies: Copies,
  next: Size,
  outer: Size,
  child: Size,
  position: Int,
) {
  require progress.has_become(copies),
    copies.parts.size == copies.shape.size(),
    outer < copies.parts.size
  require next == copies.shape.ends[outer]
    or (copies.shape.is_child(next, outer) and child <= copies.parts[next])
  claim if progress.was_taken(problem, outer, child, position) {
    progress.is_taken(problem, next, outer, position)
  }
}

// Whether the pattern allows a new copy of the child inside `outer`, just before the one at `next`.
spec fn may_add(problem: Problem, copies: Copies, next: Size, outer: Size, child: Size) -> Bool {
  copies.parts.size == copies.shape.size()
    and outer < copies.parts.size
    and problem.pattern.is_child(child, copies.parts[outer])
    and (next == copies.shape.ends[outer] or copies.shape.is_child(next, outer))
    and every at in 1..copies.parts.size {
      if copies.shape.parents[at] == outer {
        if at < next {
          may_follow(problem.roles, copies.parts[at], child)
        } else {
          may_follow(problem.roles, child, copies.parts[at])
        }
      }
    }
}

// Follows the chain of deadlines to the left, until it reaches the new copy's place.
proof fn chain_has_no_room(
  problem: Problem,
  progress: Progress,
  copies: Copies,
  next: Size,
  outer: Size,
  child: Size,
  to: Size,
  stop: Size,
  deadline: Int,
) {
  require is_finished(problem, progress, copies), may_add(problem, copies, next, outer, child)
  require is_free_until(problem, copies, next, outer, to)
  require to <= deadline, progress.has_tried(problem, stop, outer, child, deadline)
  decreases stop
  claim progress.is_taken(problem, next, outer, copy_start(problem, child, to))

  start = copy_start(problem, child, deadline)
  run_start_rises(problem, child + 1, problem.pattern.ends[child], to, deadline)
  is_still_taken(problem, progress, copies, next, outer, child, start)
  prove every at in 1..stop {
    if progress.is_copy_in(at, outer, child) and progress.deadlines[at] == deadline {
      progress.is_taken(problem, next, outer, copy_start(problem, child, to))
    }
  } by {
    if at < next {
      fills_its_room(problem, progress, copies, at)
    } else {
      starts_in_time(problem, progress, copies, at, to)
      chain_has_no_room(problem, progress, copies, next, outer, child, to, at, start)
    }
  }
}

// A new copy that ended in time would have to start at a position that's taken.
proof fn no_room_is_left(
  problem: Problem,
  progress: Progress,
  copies: Copies,
  next: Size,
  outer: Size,
  child: Size,
  to: Size,
) {
  require is_finished(problem, progress, copies), may_add(problem, copies, next, outer, child)
  require is_free_until(problem, copies, next, outer, to)
  claim progress.is_taken(problem, next, outer, copy_start(problem, child, to))

  prove every inner in outer + 1..next { copies.parts[inner] < problem.pattern.ends[child] } by {
    prove copies.parts[copies.child_toward(problem.pattern, problem.roles, outer, inner)] <= child
  }

  last_deadline_is_needed(problem, progress, copies, next, outer, child, to)
  deadline = progress.last_deadline(problem, outer, child)
  chain_has_no_room(problem, progress, copies, next, outer, child, to, copies.parts.size, deadline)
}

// Returns where the nodes of the copies in first..stop have all ended, or 0 if they have none.
spec fn last_end(problem: Problem, copies: Copies, first: Size, stop: Size) -> Size {
  opaque

  require is_true_match(problem, copies), stop <= copies.nodes.size
  decreases stop
  claim every at in first..stop { lies_within(problem, copies.nodes[at], 0, result) }
  claim result == 0 or any at in first..stop {
    copies.nodes[at] is some(node) and result == problem.document.ends[node]
  }

  if stop <= first { return 0 }
  earlier = last_end(problem, copies, first, stop - 1)
  if copies.nodes[stop - 1] is some(node) {
    max(earlier, problem.document.ends[node])
  } else {
    earlier
  }
}

// A match with an added copy shows that the pattern allows it there.
proof fn added_copy_is_allowed(problem: Problem, copies: Copies, rival: Copies, added: Size) {
  require is_true_match(problem, copies),
    is_true_match(problem, rival),
    rival.adds_at(copies, added)
  claim may_add(problem, copies, added, rival.shape.parents[added], rival.parts[added])

  outer = rival.shape.parents[added]
  prove every at in 1..copies.parts.size {
    rival.shape.parents[rival.renumbered(added, at)]
      == rival.renumbered(added, copies.shape.parents[at])
  } by {
    rival.keeps_parent(copies, added, at)
  }

  prove rival.renumbered(added, outer) == outer and rival.renumbered(added, added - 1) == added - 1
}

proof fn nothing_is_left(
  problem: Problem,
  progress: Progress,
  copies: Copies,
  rival: Copies,
  added: Size,
) {
  require is_finished(problem, progress, copies), is_true_match(problem, rival)
  claim not rival.adds_at(copies, added)

  if not rival.adds_at(copies, added) { return }
  outer = rival.shape.parents[added]
  to = last_end(problem, rival, added, rival.shape.ends[added])
  added_copy_is_allowed(problem, copies, rival, added)
  added_copy_has_room(problem, progress, copies, rival, added)
  no_room_is_left(problem, progress, copies, added, outer, rival.parts[added], to)
}

// It also shows that the other copies leave room for it.
proof fn added_copy_has_room(
  problem: Problem,
  progress: Progress,
  copies: Copies,
  rival: Copies,
  added: Size,
) {
  require progress.has_become(copies),
    is_true_match(problem, copies),
    is_true_match(problem, rival),
    rival.adds_at(copies, added)
  require are_allowed(problem.roles, problem.pattern)

  spec outer = rival.shape.parents[added]
  spec to = last_end(problem, rival, added, rival.shape.ends[added])
  spec start = copy_start(problem, rival.parts[added], to)

  claim is_free_until(problem, copies, added, outer, to)
  claim not progress.is_taken(problem, added, outer, start)

  prove every at in 0..added {
    (at <= outer < copies.shape.ends[at]) == (added < rival.shape.ends[at])
      and copies.nodes[at] == rival.nodes[at]
  } by {
    prove rival.renumbered(added, at) == at and rival.renumbered(added, outer) == outer
  }

  prove every at in 0..added { not progress.covers(problem, at, outer, start) } by {
    if copies.nodes[at] is some(node) {
      from = if added < rival.shape.ends[at] { node + 1 } else { problem.document.ends[node] }

      // The added copy has a node, or else its core would need no room.
      copy_has_core(problem, rival, added, 0, to)
      copy_needs_room(problem, rival.parts[added], to)
      copy_has_core(problem, rival, added, from, to)
    }
  }
}
