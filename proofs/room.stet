// How much room a core needs. Nothing here is compiled.
//
// Each position here may be -1, which means that there's no room at all.

part of settle

// Returns the last node before `before` where the part fits, of those that end by `to`.
spec fn last_fit_before(problem: Problem, part: Int, to: Int, before: Int) -> Int {
  opaque

  require 0 <= part < problem.pattern.size()
  decreases max(before, 0)
  claim result == -1
    or (result < before and problem.fits_at(part, result) and problem.document.ends[result] <= to)
  claim every node in 0..before {
    if problem.fits_at(part, node) and problem.document.ends[node] <= to { node <= result }
  }

  if before <= 0 { return -1 }
  if problem.fits_at(part, before - 1) and problem.document.ends[before - 1] <= to {
    return before - 1
  }

  last_fit_before(problem, part, to, before - 1)
}

spec fn last_fit(problem: Problem, part: Int, to: Int) -> Int {
  require 0 <= part < problem.pattern.size()

  last_fit_before(problem, part, to, to)
}

// Returns how late the cores of the required siblings in part..stop can start, and still end by
// `to`.
spec fn run_start(problem: Problem, part: Int, stop: Int, to: Int) -> Int {
  opaque

  require 0 <= part, stop <= problem.pattern.size(), -1 <= to
  decreases max(problem.pattern.size() - part, 0)
  claim -1 <= result <= to

  if part >= stop { return to }
  sibling = problem.pattern.ends[part]
  if not problem.roles[part].mark.is_required { return run_start(problem, sibling, stop, to) }
  if problem.roles[part].is_group { return run_start(problem, part + 1, stop, to) }
  last_fit(problem, part, run_start(problem, sibling, stop, to))
}

// The same for all of a part's children or members.
spec fn children_start(problem: Problem, part: Int, to: Int) -> Int {
  require 0 <= part < problem.pattern.size(), -1 <= to

  run_start(problem, part + 1, problem.pattern.ends[part], to)
}

// The same for the siblings after a part.
spec fn rest_start(problem: Problem, part: Int, to: Int) -> Int {
  require 0 < part < problem.pattern.size(), -1 <= to

  run_start(
    problem,
    problem.pattern.ends[part],
    problem.pattern.ends[problem.pattern.parents[part]],
    to,
  )
}

// The same for one copy of a part, whatever its mark.
spec fn copy_start(problem: Problem, part: Int, to: Int) -> Int {
  opaque

  require 0 <= part < problem.pattern.size(), -1 <= to
  claim -1 <= result <= to

  if problem.roles[part].is_group {
    children_start(problem, part, to)
  } else {
    last_fit(problem, part, to)
  }
}

// Working from the right finds room just when there's any way to fit.
proof fn fits_until_start(problem: Problem, part: Int, stop: Int, to: Int) {
  require 0 <= part, stop <= problem.pattern.size(), 0 <= to <= problem.document.size()
  decreases max(problem.pattern.size() - part, 0)
  claim every from in 0..=to {
    problem.fit_between(part, stop, from, to) == (from <= run_start(problem, part, stop, to))
  }

  if part >= stop { return }
  fits_until_start(problem, problem.pattern.ends[part], stop, to)
  if problem.roles[part].is_group { fits_until_start(problem, part + 1, stop, to) }
}

proof fn run_start_rises(problem: Problem, part: Int, stop: Int, low: Int, high: Int) {
  require 0 <= part, stop <= problem.pattern.size(), -1 <= low <= high
  decreases max(problem.pattern.size() - part, 0)
  claim run_start(problem, part, stop, low) <= run_start(problem, part, stop, high)

  if part >= stop { return }
  run_start_rises(problem, problem.pattern.ends[part], stop, low, high)
  run_start_rises(problem, part + 1, stop, low, high)
}

// A run can be cut anywhere that isn't inside one of its parts.
proof fn run_splits(problem: Problem, part: Int, cut: Int, stop: Int, to: Int) {
  require 0 <= part <= cut <= stop <= problem.pattern.size(), -1 <= to
  require every other in part..cut { problem.pattern.ends[other] <= cut }
  decreases cut - part
  claim run_start(problem, part, stop, to)
    == run_start(problem, part, cut, run_start(problem, cut, stop, to))

  if part == cut { return }
  run_splits(problem, problem.pattern.ends[part], cut, stop, to)
  run_splits(problem, part + 1, cut, stop, to)
}

// Returns how late a child and the siblings after it can start.
spec fn child_start(problem: Problem, child: Int, to: Int) -> Int {
  require 0 < child < problem.pattern.size(), -1 <= to

  deadline = rest_start(problem, child, to)
  if problem.roles[child].mark.is_required {
    copy_start(problem, child, deadline)
  } else {
    deadline
  }
}

proof fn child_takes_its_turn(problem: Problem, child: Int, to: Int) {
  require 0 < child < problem.pattern.size(), -1 <= to

  spec parent = problem.pattern.parents[child]
  spec stop = problem.pattern.ends[parent]

  claim run_start(problem, child, stop, to) == child_start(problem, child, to)
  claim children_start(problem, parent, to) <= child_start(problem, child, to)
  claim every left in 1..child {
    if problem.pattern.parents[left] == parent {
      rest_start(problem, left, to) <= child_start(problem, child, to)
    }
  } by {
    run_splits(problem, problem.pattern.ends[left], child, stop, to)
  }

  run_splits(problem, child + 1, problem.pattern.ends[child], stop, to)
  run_splits(problem, parent + 1, child, stop, to)
}

// Each group has a required member, so every copy takes up at least one node.
proof fn copy_needs_room(problem: Problem, part: Int, to: Int) {
  require are_allowed(problem.roles, problem.pattern), 0 <= part < problem.pattern.size(), 0 <= to
  decreases problem.pattern.size() - part
  claim copy_start(problem, part, to) < to

  prove every member in part + 1..problem.pattern.size() {
    if problem.pattern.parents[member] == part and problem.roles[member].mark.is_required {
      children_start(problem, part, to) < to
    }
  } by {
    child_takes_its_turn(problem, member, to)
    copy_needs_room(problem, member, to)
  }
}

// What `next_required` has for a position.
spec fn first_required(problem: Problem, part: Int) -> Int {
  opaque

  require 0 <= part <= problem.pattern.size()
  decreases problem.pattern.size() - part
  claim part <= result <= problem.pattern.size()
  claim result == problem.pattern.size() or problem.roles[result].is_in_core()

  if part == problem.pattern.size() { return part }
  if not problem.roles[part].mark.is_required {
    return first_required(problem, problem.pattern.ends[part])
  }

  if problem.roles[part].is_group { first_required(problem, part + 1) } else { part }
}

proof fn skipping_keeps_start(problem: Problem, part: Int, stop: Int, to: Int) {
  require 0 <= part <= problem.pattern.size(), stop <= problem.pattern.size(), -1 <= to
  decreases problem.pattern.size() - part
  claim run_start(problem, part, stop, to)
    == run_start(problem, first_required(problem, part), stop, to)

  if part >= stop { return }
  skipping_keeps_start(problem, problem.pattern.ends[part], stop, to)
  skipping_keeps_start(problem, part + 1, stop, to)
}

// Returns where the rest of a group starts in the pattern, after some of its core's members.
spec fn after_members(problem: Problem, group: Int, members: [Size], count: Int) -> Int {
  require 0 <= count <= members.size, every member in members { member < problem.pattern.size() }

  if count == 0 { group + 1 } else { problem.pattern.ends[members[count - 1]] }
}

spec fn starts_core(problem: Problem, group: Int, members: [Size]) -> Bool {
  require 0 <= group < problem.pattern.size()

  (every member in members { member < problem.pattern.ends[group] })
    and every i, member in members {
      member == first_required(problem, after_members(problem, group, members, i))
    }
}

spec fn members_start(problem: Problem, group: Int, members: [Size], first: Int, to: Int) -> Int {
  require 0 <= group < problem.pattern.size(),
    starts_core(problem, group, members),
    0 <= first <= members.size,
    -1 <= to

  run_start(problem, after_members(problem, group, members, first), problem.pattern.ends[group], to)
}

proof fn member_takes_its_turn(problem: Problem, group: Int, members: [Size], i: Int, to: Int) {
  require 0 <= group < problem.pattern.size(),
    starts_core(problem, group, members),
    0 <= i < members.size,
    -1 <= to
  decreases i
  claim members_start(problem, group, members, i, to)
    == last_fit(problem, members[i], members_start(problem, group, members, i + 1, to))
  claim children_start(problem, group, to) <= members_start(problem, group, members, i, to)

  skipping_keeps_start(
    problem,
    after_members(problem, group, members, i),
    problem.pattern.ends[group],
    to,
  )
  if i > 0 { member_takes_its_turn(problem, group, members, i - 1, to) }
}

// Whether these are the children of `parent` that come before `stop`, each ending where the next
// starts.
spec fn are_children(pattern: Shape, parent: Int, children: [Size], stop: Int) -> Bool {
  require stop <= pattern.size()

  children.size < stop
    and (every i, child in children {
      pattern.is_child(child, parent)
        and pattern.ends[child] == (if i + 1 < children.size { children[i + 1] } else { stop })
        and child < stop
        and every earlier in 0..i { children[earlier] < child }
    })
    and every child in 1..stop {
      if pattern.parents[child] == parent { children.has(child) }
    }
}

spec fn Guide.is_right(self) -> Bool {
  pattern = @problem.pattern
  are_allowed(@problem.roles, pattern)
    and @problem.has_spots(@spots, 0)
    and @children.size == pattern.size()
    and (every part, children in @children {
      are_children(pattern, part, children, pattern.ends[part])
    })
    and @next_required.size == pattern.size() + 1
    and every part, next in @next_required { next == first_required(@problem, part) }
}
