// Why the search is right. Nothing here is compiled.

part of search

// Whether the cores of the required siblings from `part` up to `stop` fit in the branches that lie
// within from..to. It tries every node for every part.
pub spec fn Problem.fit_between(self, part: Int, stop: Int, from: Int, to: Int) -> Bool {
  require 0 <= part, stop <= @pattern.size(), 0 <= from, to <= @document.size()
  decreases max(@pattern.size() - part, 0)

  if part >= stop { return true }
  if not @roles[part].mark.is_required { return @fit_between(@pattern.ends[part], stop, from, to) }
  if @roles[part].is_group { return @fit_between(part + 1, stop, from, to) }

  any node in from..to {
    @candidates[part].has(node)
      and @document.ends[node] <= to
      and @fit_between(part + 1, @pattern.ends[part], node + 1, @document.ends[node])
      and @fit_between(@pattern.ends[part], stop, @document.ends[node], to)
  }
}

// What fits in a stretch fits in any wider one.
proof fn fits_in_more(
  problem: Problem,
  part: Int,
  stop: Int,
  from: Int,
  to: Int,
  low: Int,
  high: Int,
) {
  require 0 <= part,
    stop <= problem.pattern.size(),
    0 <= low <= from,
    to <= high <= problem.document.size()
  require problem.fit_between(part, stop, from, to)
  decreases max(problem.pattern.size() - part, 0)
  claim problem.fit_between(part, stop, low, high)

  if part >= stop { return }
  sibling = problem.pattern.ends[part]
  ends = problem.document.ends
  if not problem.roles[part].mark.is_required {
    fits_in_more(problem, sibling, stop, from, to, low, high)
  } else if problem.roles[part].is_group {
    fits_in_more(problem, part + 1, stop, from, to, low, high)
  } else {
    prove every node in from..to {
      if problem.fit_between(sibling, stop, ends[node], to) {
        problem.fit_between(sibling, stop, ends[node], high)
      }
    } by {
      fits_in_more(problem, sibling, stop, ends[node], to, ends[node], high)
    }
  }
}

// Whether the node can stand for the part, with the part's descendants below it.
pub spec fn Problem.fits_at(self, part: Int, node: Int) -> Bool {
  require 0 <= part < @pattern.size()

  0 <= node < @document.size()
    and @candidates[part].has(node)
    and @fit_between(part + 1, @pattern.ends[part], node + 1, @document.ends[node])
}

pub spec fn Problem.is_spot(self, part: Int, node: Int) -> Bool {
  require 0 <= part < @pattern.size()

  @fits_at(part, node)
    and every lower in node + 1..@document.ends[node] { not @fits_at(part, lower) }
}

// Whether `spots` is right for the parts from `first` on.
pub spec fn Problem.has_spots(self, spots: [BitSet], first: Int) -> Bool {
  require 0 <= first

  spots.size == @pattern.size() and every part in first..spots.size {
    every node: Int { spots[part].has(node) == @is_spot(part, node) }
  }
}

pub spec fn is_first(spots: BitSet, from: Size, next: Size?) -> Bool {
  (if next is some(spot) { from <= spot and spots.has(spot) }) and every other: Int {
    if other >= from and spots.has(other) { next is some(spot) and spot <= other }
  }
}

spec fn is_true(last: Gap?, spots: BitSet) -> Bool {
  if last is some(gap) { is_first(spots, gap.from, gap.next) } else { true }
}

spec fn are_true(gaps: [Gap?], spots: [BitSet]) -> Bool {
  gaps.size == spots.size and every part in 0..gaps.size { is_true(gaps[part], spots[part]) }
}

// Returns a spot in the branch of a node where the part fits: the last node there that fits.
pub spec fn Problem.spot_in(self, part: Int, node: Int, before: Int) -> Int {
  require 0 <= part < @pattern.size(), @fits_at(part, node), node < before <= @document.ends[node]
  require every later in before..@document.ends[node] { not @fits_at(part, later) }
  decreases before
  claim node <= result < @document.ends[node] and @is_spot(part, result)

  if @fits_at(part, before - 1) { before - 1 } else { @spot_in(part, node, before - 1) }
}

// Wherever a part fits at `from` or later, its first spot from there finishes no later.
proof fn first_spot_finishes_first(
  problem: Problem,
  spots: BitSet,
  part: Int,
  from: Size,
  next: Size?,
  node: Int,
) {
  require 0 <= part < problem.pattern.size()
  require every other: Int { spots.has(other) == problem.is_spot(part, other) }
  require is_first(spots, from, next), from <= node, problem.fits_at(part, node)
  claim next is some(spot)
    and spot < problem.document.size()
    and problem.document.ends[spot] <= problem.document.ends[node]
    and (node <= spot or problem.document.ends[spot] <= node)

  inner = problem.spot_in(part, node, problem.document.ends[node])
  prove spots.has(inner)
}

// Giving a part its first spot never loses a way to fit it and its later siblings.
proof fn first_spot_is_best(
  problem: Problem,
  spots: BitSet,
  part: Int,
  stop: Int,
  from: Size,
  to: Int,
  next: Size?,
) {
  require 0 <= part < stop <= problem.pattern.size(), to <= problem.document.size()
  require problem.roles[part].is_in_core()
  require every other: Int { spots.has(other) == problem.is_spot(part, other) }
  require is_first(spots, from, next)
  claim problem.fit_between(part, stop, from, to)
    == (next is some(spot)
      and problem.document.ends[spot] <= to
      and problem.fit_between(problem.pattern.ends[part], stop, problem.document.ends[spot], to))

  ends = problem.document.ends
  sibling = problem.pattern.ends[part]
  prove every node in from..to {
    if problem.fits_at(part, node)
        and ends[node] <= to
        and problem.fit_between(sibling, stop, ends[node], to) {
      next is some(spot) and ends[spot] <= to and problem.fit_between(sibling, stop, ends[spot], to)
    }
  } by {
    first_spot_finishes_first(problem, spots, part, from, next, node)
    if next is some(spot) {
      fits_in_more(problem, sibling, stop, ends[node], to, ends[spot], to)
    }
  }
}

// Whether `child` is the parent's first child that's `from` or later, or else the parent's end.
spec fn Problem.is_next_child(self, parent: Int, child: Int, from: Int) -> Bool {
  require 0 <= parent < @pattern.size(), 1 <= from

  parent < child <= @pattern.ends[parent]
    and (child == @pattern.ends[parent] or (from <= child and @pattern.parents[child] == parent))
    and every other in from..child { @pattern.parents[other] != parent }
}

// In any match, each part fits at its node.
proof fn matched_parts_fit(problem: Problem, nodes: [Size], part: Int) {
  require problem.is_plain(), problem.is_match(nodes), 0 <= part < nodes.size
  claim problem.fits_at(part, nodes[part])

  matched_children_fit(problem, nodes, part, part + 1, nodes[part] + 1)
}

proof fn matched_children_fit(problem: Problem, nodes: [Size], parent: Int, child: Int, from: Int) {
  require problem.is_plain(), problem.is_match(nodes), 0 <= parent < child <= nodes.size, 0 <= from
  require child >= problem.pattern.ends[parent] or from <= nodes[child]
  decreases nodes.size - child
  claim problem.fit_between(
    child,
    problem.pattern.ends[parent],
    from,
    problem.document.ends[nodes[parent]],
  )

  if child < problem.pattern.ends[parent] {
    matched_children_fit(problem, nodes, child, child + 1, nodes[child] + 1)
    matched_children_fit(
      problem,
      nodes,
      parent,
      problem.pattern.ends[child],
      problem.document.ends[nodes[child]],
    )
  }
}
