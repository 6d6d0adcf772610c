// Why no other match has a smaller branch, or finishes earlier. Nothing here is compiled.

part of settle

spec fn lies_within(problem: Problem, node: Size?, from: Int, to: Int) -> Bool {
  if node is some(at) {
    from <= at < problem.document.size() and problem.document.ends[at] <= to
  } else {
    true
  }
}

// In any match, a copy includes its part's core, so that fits wherever the copy does.
proof fn copy_has_core(problem: Problem, copies: Copies, at: Int, from: Int, to: Int) {
  require is_true_match(problem, copies), 0 <= at < copies.parts.size, 0 <= from <= to
  require every inner in at..copies.shape.ends[at] {
    lies_within(problem, copies.nodes[inner], from, to)
  }

  decreases (copies.parts.size - at, problem.pattern.size() + 2)
  claim from <= copy_start(problem, copies.parts[at], to)

  if copies.nodes[at] is none {
    children_have_cores(problem, copies, at, copies.parts[at] + 1, from, to)
  } else {
    node_has_core(problem, copies, at)
  }
}

proof fn node_has_core(problem: Problem, copies: Copies, at: Int) {
  require is_true_match(problem, copies), 0 <= at < copies.parts.size
  decreases (copies.parts.size - at, problem.pattern.size() + 1)
  claim if copies.nodes[at] is some(node) { problem.fits_at(copies.parts[at], node) }

  if copies.nodes[at] is some(node) {
    part = copies.parts[at]
    children_have_cores(problem, copies, at, part + 1, node + 1, problem.document.ends[node])
    fits_until_start(problem, part + 1, problem.pattern.ends[part], problem.document.ends[node])
  }
}

proof fn children_have_cores(
  problem: Problem,
  copies: Copies,
  outer: Int,
  child: Int,
  from: Int,
  to: Int,
) {
  require is_true_match(problem, copies), 0 <= outer < copies.parts.size, 0 <= from <= to
  require child == problem.pattern.ends[copies.parts[outer]]
    or problem.pattern.is_child(child, copies.parts[outer])
  require every inner in outer + 1..copies.shape.ends[outer] {
    if child <= copies.parts[inner] { lies_within(problem, copies.nodes[inner], from, to) }
  }

  decreases (copies.parts.size - outer, problem.pattern.size() - child)
  claim from <= run_start(problem, child, problem.pattern.ends[copies.parts[outer]], to)

  if child == problem.pattern.ends[copies.parts[outer]] { return }
  sibling = problem.pattern.ends[child]
  deadline = rest_start(problem, child, to)
  child_takes_its_turn(problem, child, to)
  children_have_cores(problem, copies, outer, sibling, from, to)
  prove every at in 1..copies.parts.size {
    if copies.is_copy_in(at, outer, child) { from <= copy_start(problem, child, deadline) }
  } by {
    copies.parts_are_sorted(problem.pattern, problem.roles, at)
    prove every inner in at..copies.shape.ends[at] {
      lies_within(problem, copies.nodes[inner], from, deadline)
    } by {
      if copies.nodes[inner] is some(node) {
        children_have_cores(problem, copies, outer, sibling, problem.document.ends[node], to)
      }
    }

    copy_has_core(problem, copies, at, from, deadline)
  }
}

// Whether the copy `at` keeps a later one inside `outer` from starting at this position.
spec fn Progress.covers(self, problem: Problem, at: Int, outer: Int, position: Int) -> Bool {
  0 <= at < @nodes.size
    and @nodes[at] is some(node)
    and node < problem.document.size()
    and position < if @encloses(at, outer) { node + 1 } else { problem.document.ends[node] }
}

// Whether any of the copies before `stop` does.
spec fn Progress.is_taken(self, problem: Problem, stop: Int, outer: Int, position: Int) -> Bool {
  opaque

  any at in 0..stop { @covers(problem, at, outer, position) }
}

// `from` is the first position that isn't taken, and each copy has the first spot that wasn't.
spec fn Progress.is_greedy(self, problem: Problem) -> Bool {
  opaque

  require @is_written(problem)

  @is_taken(problem, @parts.size, @draft.current, @from - 1)
    and every at in 1..@parts.size { @has_first_spot(problem, at) }
}

spec fn Progress.has_first_spot(self, problem: Problem, at: Int) -> Bool {
  opaque

  require @is_written(problem), 0 < at < @parts.size

  node = @nodes[at] else return true
  problem.is_spot(@parts[at], node) and every other in 0..node {
    if problem.is_spot(@parts[at], other) { @is_taken(problem, at, @draft.parents[at], other) }
  }
}

// Whether the copies that there were before are unchanged, though some may have been closed.
spec fn Progress.extends(self, problem: Problem, before: Progress) -> Bool {
  @is_written(problem)
    and before.is_written(problem)
    and before.parts.size <= @parts.size
    and (every at in 0..before.parts.size {
      @parts[at] == before.parts[at]
        and @nodes[at] == before.nodes[at]
        and @draft.parents[at] == before.draft.parents[at]
    })
    and every outer in 0..before.parts.size {
      @draft.ends[outer] == before.draft.ends[outer]
        or (before.draft.ends[outer] == 0 and @draft.ends[outer] >= before.parts.size)
    }
}

proof fn stays_taken(
  problem: Problem,
  before: Progress,
  after: Progress,
  stop: Int,
  outer: Int,
  position: Int,
) {
  require after.extends(problem, before),
    outer < before.parts.size,
    before.is_taken(problem, stop, outer, position)
  claim after.is_taken(problem, stop, outer, position)
}

proof fn spots_stay_first(problem: Problem, before: Progress, after: Progress) {
  require after.extends(problem, before), before.is_greedy(problem)
  claim every at in 1..before.parts.size { after.has_first_spot(problem, at) } by {
    parent = before.draft.parents[at]
    prove every other in 0..problem.document.size() {
      if before.is_taken(problem, at, parent, other) { after.is_taken(problem, at, parent, other) }
    }
  }
}

proof fn closing_is_greedy(problem: Problem, before: Progress, after: Progress) {
  require before.is_written(problem),
    before.is_greedy(problem),
    after.has_closed(problem, before),
    before.draft.current > 0
  claim after.extends(problem, before) and after.is_greedy(problem)

  spots_stay_first(problem, before, after)
}

proof fn opening_is_greedy(
  problem: Problem,
  before: Progress,
  after: Progress,
  task: Task,
  end: Size,
) {
  require before.is_written(problem), after.is_written(problem), before.is_greedy(problem)
  require task.part < problem.pattern.size(), after.has_opened(problem, before, task, end)
  claim after.extends(problem, before) and after.is_greedy(problem)

  at = before.parts.size
  spots_stay_first(problem, before, after)
  stays_taken(problem, before, after, at, task.parent, before.from - 1)
}

// A rival's node has a spot in its branch, and the copies before it haven't taken that spot.
proof fn greedy_is_earliest(problem: Problem, progress: Progress, copies: Copies, rival: Copies) {
  require progress.is_written(problem),
    progress.is_greedy(problem),
    progress.has_become(copies),
    is_true_match(problem, rival)
  claim not rival.finishes_before(copies, problem.document)

  prove every at in 1..copies.nodes.size {
    not rival.overtakes_at(copies, problem.document, at)
  } by {
    if rival.overtakes_at(copies, problem.document, at) and rival.nodes[at] is some(node) {
      node_has_core(problem, rival, at)
      spot = problem.spot_in(rival.parts[at], node, problem.document.ends[node])
      prove every earlier in 0..at {
        not progress.covers(problem, earlier, progress.draft.parents[at], spot)
      }

      prove progress.has_first_spot(problem, at)
    }
  }
}

// The root's core fits at any match's branch, so it has a spot in there.
proof fn rivals_have_spots(problem: Problem, limit: Size?, kept: [Copies]) {
  require kept.size == problem.kept_branches(limit).size,
    every i, copies in kept { copies.branch() == problem.branches()[i] }
  claim every rival: Copies {
    if is_true_match(problem, rival) { is_found_or_cut(problem, limit, rival, kept) }
  } by {
    node_has_core(problem, rival, 0)
    spot = problem.spot_in(0, rival.branch(), problem.document.ends[rival.branch()])
    if problem.branches().find(spot) is some(at) {
      if at < kept.size {
        prove kept[at].is_within(rival, problem.document)
      } else {
        prove every copies in kept { copies.branch() < spot }
      }
    }
  }
}

proof fn finishing_is_best(problem: Problem, progress: Progress, copies: Copies) {
  require is_on_track(problem, progress, []), progress.has_become(copies)
  require are_allowed(problem.roles, problem.pattern)
  claim is_best_match(problem, copies)

  finishing_is_sound(problem, progress, copies)
  prove every rival: Copies {
    if is_true_match(problem, rival) {
      not rival.finishes_before(copies, problem.document) and not rival.adds_to(copies)
    }
  } by {
    greedy_is_earliest(problem, progress, copies, rival)
    prove every added in 1..rival.parts.size { not rival.adds_at(copies, added) } by {
      nothing_is_left(problem, progress, copies, rival, added)
    }
  }
}

// Whether the copies would be a true match, if their nodes past the horizon passed the test.
pub spec fn may_be_true_match(problem: Problem, copies: Copies) -> Bool {
  opaque

  copies.writes_out(problem.pattern, problem.roles)
    and copies.lies_in(problem.document, problem.roles)
    and copies.nodes[0] is not none
    and every at in 0..copies.parts.size {
      if copies.nodes[at] is some(node) and node < problem.horizon {
        problem.candidates[copies.parts[at]].has(node)
      }
    }
}

// A rival that could displace a result is within that result's branch, so it ends by the horizon
// too.
internal proof fn first_copies_are_final(problem: Problem, limit: Size?, kept: [Copies]) {
  require problem.has_read_enough(limit), every copies in kept { is_best_match(problem, copies) }
  require kept.size == problem.kept_branches(limit).size,
    every i, copies in kept { copies.branch() == problem.branches()[i] }
  require every rival: Copies {
    if is_true_match(problem, rival) { is_found_or_cut(problem, limit, rival, kept) }
  }

  claim every rival: Copies {
    if may_be_true_match(problem, rival) {
      is_found_or_cut(problem, limit, rival, kept) and every copies in kept {
        not rival.finishes_before(copies, problem.document) and not rival.adds_to(copies)
      }
    }
  } by {
    search.kept_branches_are_read(problem, limit)
    prove every copies in kept {
      if rival.finishes_before(copies, problem.document) or rival.adds_to(copies) {
        rival.branch() == copies.branch()
      }
    }
  }
}
