// Why the nodes past the horizon can't change a result that ends by it. Nothing here is compiled.

part of search

// Returns the root's spots that start before `stop`.
spec fn Problem.branches_before(self, stop: Size) -> [Size] {
  decreases stop
  claim every node in result { node < stop and @is_spot(0, node) }
  claim every node in 0..stop {
    if @is_spot(0, node) { result.has(node) }
  }

  claim ascend(result)

  if stop == 0 { return [] }
  earlier = @branches_before(stop - 1)
  if @is_spot(0, stop - 1) { earlier + [stop - 1] } else { earlier }
}

internal spec fn ascend(nodes: [Size]) -> Bool {
  every i in 0..nodes.size {
    every j in i + 1..nodes.size { nodes[i] < nodes[j] }
  }
}

// If two ascending lists have the same numbers up to one of them, they have it at the same place.
proof fn ascents_agree(first: [Size], second: [Size], at: Int) {
  require ascend(first), ascend(second), 0 <= at < first.size
  require every i in 0..=at { second.has(first[i]) }
  require every node in second {
    if node <= first[at] { first.has(node) }
  }

  decreases at
  claim at < second.size and second[at] == first[at]

  if at > 0 { ascents_agree(first, second, at - 1) }
}

internal proof fn spots_are_branches(problem: Problem, spots: [Size]) {
  require every node: Size { spots.has(node) == problem.is_spot(0, node) }
  require every i in 1..spots.size { spots[i - 1] < spots[i] }
  claim spots == problem.branches()

  branches = problem.branches()
  prove every at in 0..spots.size { at < branches.size and branches[at] == spots[at] }

  if branches.size > 0 { ascents_agree(branches, spots, branches.size - 1) }
}

proof fn fitting_is_local(
  first: Problem,
  second: Problem,
  part: Int,
  stop: Int,
  from: Int,
  to: Int,
) {
  require 0 <= part, stop <= first.pattern.size(), 0 <= from, to <= first.document.size()
  require first.agrees_before(second, to)
  decreases max(first.pattern.size() - part, 0)
  claim first.fit_between(part, stop, from, to) == second.fit_between(part, stop, from, to)

  if part >= stop { return }
  sibling = first.pattern.ends[part]
  ends = first.document.ends
  fitting_is_local(first, second, sibling, stop, from, to)
  fitting_is_local(first, second, part + 1, stop, from, to)
  prove every node in from..to {
    if ends[node] <= to {
      first.fit_between(part + 1, sibling, node + 1, ends[node])
          == second.fit_between(part + 1, sibling, node + 1, ends[node])
        and first.fit_between(sibling, stop, ends[node], to)
          == second.fit_between(sibling, stop, ends[node], to)
    }
  } by {
    fitting_is_local(first, second, part + 1, sibling, node + 1, ends[node])
    fitting_is_local(first, second, sibling, stop, ends[node], to)
  }
}

// If too few results end by `stop`, then no candidates from there on can change that.
proof fn stays_short(before: Problem, after: Problem, count: Size, stop: Int) {
  require stop <= before.document.size(), after.agrees_before(before, stop)
  claim if after.has_results_by(count, stop) { before.has_results_by(count, stop) }

  if count == 0 or not after.has_results_by(count, stop) { return }
  ends = before.document.ends
  last = after.branches()[count - 1]
  prove every node in 0..stop {
    if ends[node] <= stop { after.fits_at(0, node) == before.fits_at(0, node) }
  } by {
    fitting_is_local(after, before, 1, after.pattern.size(), node + 1, ends[node])
  }

  // An earlier node that doesn't end by then is above the last result, so it's a spot of neither.
  prove after.is_spot(0, last), before.is_spot(0, last)
  prove every node in 0..=last { after.is_spot(0, node) == before.is_spot(0, node) }
  ascents_agree(after.branches(), before.branches(), count - 1)
}

internal proof fn stays_frugal(before: Problem, after: Problem, limit: Size?, from: Size) {
  require before.is_frugal(limit),
    after.horizon == before.horizon,
    after.agrees_before(before, from)
  require limit is none or before.horizon / 2 <= from
  claim after.is_frugal(limit)

  if limit is some(most) { stays_short(before, after, most, before.horizon / 2) }
}

// The results that are kept end by the horizon.
internal proof fn kept_branches_are_read(problem: Problem, limit: Size?) {
  require problem.has_read_enough(limit)
  claim every i, branch in problem.branches() {
    if i < (limit else problem.branches().size) { problem.document.ends[branch] <= problem.horizon }
  }
}

// Whether these nodes would be a match, if those past the horizon passed the test.
pub spec fn Problem.may_match(self, nodes: [Size]) -> Bool {
  nodes.size == @pattern.size()
    and (every part, node in nodes {
      node < @document.size() and (node >= @horizon or @candidates[part].has(node))
    })
    and @keeps_shape(nodes)
}

// A rival that shares a part's node with a match could lend it the nodes for that part's
// descendants. Those are all before the horizon, so the earliest match has already been compared
// with them.
proof fn earliest_is_final(problem: Problem, nodes: List<Size>, rival: [Size], part: Int) {
  require problem.is_match(nodes), problem.is_earliest(nodes), problem.may_match(rival)
  require problem.document.ends[nodes[0]] <= problem.horizon, 0 < part < nodes.size
  require rival[problem.pattern.parents[part]] == nodes[problem.pattern.parents[part]]
  claim problem.document.ends[nodes[part]] <= rival[part]
    or rival[part] <= nodes[part] < problem.document.ends[rival[part]]

  parent = problem.pattern.parents[part]
  stop = problem.pattern.ends[parent]
  mixed = List.filled_by(nodes.size, at => if parent <= at < stop { rival[at] } else { nodes[at] })
  prove every at in parent..stop {
    nodes[parent] <= rival[at] < problem.document.ends[nodes[parent]]
  }

  prove problem.document.ends[nodes[parent]] <= problem.horizon
  prove problem.keeps_shape(mixed)
  prove problem.is_match(mixed)
  prove mixed[parent] == nodes[parent], mixed[part] == rival[part]
}

// The root fits at any match's branch, so it has a spot in there.
proof fn matches_have_spots(problem: Problem, limit: Size?, kept: [Match]) {
  require problem.is_plain(), every found in kept { problem.is_match(found.nodes) }
  require kept.size == problem.kept_branches(limit).size,
    every i, found in kept { found.branch() == problem.branches()[i] }
  claim every rival: List<Size> {
    if problem.is_match(rival) { problem.is_found_or_cut(rival[0], kept, limit) }
  } by {
    matched_parts_fit(problem, rival, 0)
    spot = problem.spot_in(0, rival[0], problem.document.ends[rival[0]])
    prove problem.branches().has(spot)
    if problem.branches().find(spot) is some(at) {
      if at < kept.size {
        prove kept[at].branch() == spot
      } else {
        prove every found in kept { found.branch() < spot }
      }
    }
  }
}

internal proof fn first_matches_are_final(problem: Problem, limit: Size?, kept: [Match]) {
  require problem.has_read_enough(limit),
    every found in kept {
      problem.is_match(found.nodes) and problem.is_earliest(found.nodes)
    }

  require kept.size == problem.kept_branches(limit).size,
    every i, found in kept { found.branch() == problem.branches()[i] }
  require every rival: List<Size> {
    if problem.is_match(rival) { problem.is_found_or_cut(rival[0], kept, limit) }
  }

  claim every rival: List<Size> {
    if problem.may_match(rival) { problem.is_outdone(rival, kept, limit) }
  } by {
    ends = problem.document.ends
    prove every found in kept { ends[found.branch()] <= problem.horizon }

    // A rival that ends by the horizon was seen, and one that doesn't can't be inside a result.
    prove if ends[rival[0]] <= problem.horizon { problem.is_match(rival) }
    prove every found in kept {
      every part in 1..rival.size {
        if rival[problem.pattern.parents[part]] == found.nodes[problem.pattern.parents[part]] {
          ends[found.nodes[part]] <= rival[part]
            or rival[part] <= found.nodes[part] < ends[rival[part]]
        }
      }
    } by {
      earliest_is_final(problem, found.nodes, rival, part)
    }
  }
}

// What `find` claims of any match, in the terms of a problem.
pub spec fn Problem.is_outdone(self, rival: [Size], kept: [Match], limit: Size?) -> Bool {
  require @may_match(rival), every found in kept { @is_match(found.nodes) }

  ends = @document.ends
  @is_found_or_cut(rival[0], kept, limit) and every found in kept {
    not (found.branch() < rival[0] < ends[found.branch()]) and every part in 1..rival.size {
      if rival[@pattern.parents[part]] == found.nodes[@pattern.parents[part]] {
        ends[found.nodes[part]] <= rival[part]
          or rival[part] <= found.nodes[part] < ends[rival[part]]
      }
    }
  }
}
