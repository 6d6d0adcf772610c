// Ordered tree inclusion. A *part* is a node of the pattern, and a *node* is one of the document.
//
// The search rests on one observation, due to Kilpeläinen and Mannila: of the places where a part
// could go, the one that finishes earliest leaves the most room for the parts to its right. That
// place is always one of the part's *spots*: a node where the part fits with all of its
// descendants, and which has no other such node below it. So the search finds each part's spots
// from those of its children, and never has to backtrack. The root's spots are the answer.
//
// If the pattern has marks or groups, only a part's *core* has to fit. That leaves out whatever is
// optional below the part, has one copy of whatever repeats, and puts each group's members in its
// place.
//
// Whether a node is a spot depends only on its own branch. So a search with a limit can look at
// just the nodes before some *horizon*, and the spots that end by then are the whole document's
// first.

part proofs/horizon, proofs/search

import bitset { BitSet }
import ./marks { Role }
import ./shape { Shape }

// One place where a pattern was found. `nodes[part]` is the document's node for that node of the
// pattern, so the nodes are in the order that the pattern is written in.
pub data Match { nodes: List<Size> } where nodes.size >= 1

// Returns the root of the branch, which is the node that the pattern's root matched.
pub fn Match.branch(self) -> Size { @nodes[0] }

// `candidates[part]` has the nodes before the horizon that passed the user's test for that part.
pub type Problem {
  pub readonly pattern: read Shape,
  pub readonly roles: List<Role>,
  pub readonly document: read Shape,
  pub readonly horizon: Size,
  pub readonly candidates: List<BitSet>,
} where horizon <= document.size()
  claim @candidates.size == @pattern.size() and @roles.size == @pattern.size()
  claim every part in 0..@candidates.size {
    every node: Int {
      if @candidates[part].has(node) { 0 <= node < @horizon }
    }
  }

// Returns a problem in which no part has any candidates yet.
internal fn Problem.new(pattern: Shape, take roles: List<Role>, document: Shape) -> Problem {
  proved require roles.size == pattern.size()
  claim result.pattern.size() == pattern.size(), result.document.size() == document.size()

  candidates = List.filled(pattern.size(), BitSet.new())
  Problem { pattern, roles, document, horizon: 0, candidates }
}

// Returns an empty set with room for each node before the horizon. One that grew as they were added
// would keep doubling, and could take twice the memory.
fn no_nodes(horizon: Size) -> BitSet {
  claim every node: Int { not result.has(node) }

  BitSet.of_words(List.filled(horizon.ceil_div(64), u64(0)))
}

// Moves the horizon on, and returns where it was. The caller then adds the candidates between the
// two. It returns none if there are no more nodes, or the first `limit` results are already
// certain.
pub fn Problem.advance(edit self, limit: Size?) -> Size? {
  // The callers' guards need this short claim, although the next one includes it.
  claim @document.size() == (old self).document.size()
  claim @agrees_before(old self, @document.size())
  claim if result is some(start) {
    start == old @horizon and start < @horizon
  } else {
    @horizon == old @horizon and @has_read_enough(limit)
  }

  claim if limit is not none and result is some(start) { @horizon / 2 <= start }
  claim if (old self).is_frugal(limit) { @is_frugal(limit) }

  from = @horizon
  if from == @document.size() or (limit is some(most) and @has_results(most)) { return none }

  // The last result that's wanted ends after `from`, so doubling reads less than twice as far as
  // that needs. It also keeps the total work of all the rounds in proportion to the last one's.
  horizon = if limit is none { @document.size() } else { min(2 * from + 1, @document.size()) }
  for edit nodes in @candidates {
    var wider = no_nodes(horizon)
    if from > 0 { wider.add_all(nodes) }
    nodes = wider
  }

  @horizon = horizon
  proof stays_short(old self, self, limit else 0, from)
  from
}

// Whether this many of the root's spots end by the horizon. One that ends later can't be counted,
// as the rest of its branch may have a smaller match, or more copies.
fn Problem.has_results(self, count: Size) -> Bool {
  claim result == @has_results_by(count, @horizon)

  if count == 0 { return true }
  branches = @all_spots()[0].list()
  proof spots_are_branches(self, branches)
  count <= branches.size and @document.ends[branches[count - 1]] <= @horizon
}

pub fn Problem.allow(edit self, part: Size, node: Size) {
  require part < @pattern.size(), node < @horizon

  @candidates[part].add(node)
}

// Whether the two are the same problem, but for their candidates from `stop` on.
pub spec fn Problem.agrees_before(self, other: Problem, stop: Int) -> Bool {
  identical(@pattern, other.pattern)
    and @roles == other.roles
    and identical(@document, other.document)
    and every part in 0..@pattern.size() {
      every node in 0..stop {
        @candidates[part].has(node) == other.candidates[part].has(node)
      }
    }
}

// Returns the root's spots, in order.
pub spec fn Problem.branches(self) -> [Size] { @branches_before(@document.size()) }

// Returns as many of those as the limit asks for.
pub spec fn Problem.kept_branches(self, limit: Size?) -> [Size] {
  @branches()[..min(@branches().size, limit else @branches().size)]
}

pub spec fn Problem.has_results_by(self, count: Size, stop: Int) -> Bool {
  count == 0 or (count <= @branches().size and @document.ends[@branches()[count - 1]] <= stop)
}

pub spec fn Problem.has_read_enough(self, limit: Size?) -> Bool {
  @horizon == @document.size() or (limit is some(most) and @has_results_by(most, @horizon))
}

// Whether half of the nodes before the horizon would have been too few to reach the limit.
pub spec fn Problem.is_frugal(self, limit: Size?) -> Bool {
  if limit is some(most) and @horizon > 0 { not @has_results_by(most, @horizon / 2) } else { true }
}

// Whether the pattern is its own core.
pub spec fn Problem.is_plain(self) -> Bool {
  every role in @roles { role.is_in_core() }
}

// Whether each part has a candidate for its node, and the nodes have the parts' order and ancestry.
pub spec fn Problem.is_match(self, nodes: [Size]) -> Bool {
  nodes.size == @pattern.size()
    and (every part in 0..nodes.size {
      nodes[part] < @document.size() and @candidates[part].has(nodes[part])
    })
    and @keeps_shape(nodes)
}

// The same order and ancestry, for as many parts as have a node.
pub spec fn Problem.keeps_shape(self, nodes: [Size]) -> Bool {
  require nodes.size <= @pattern.size(), every node in nodes { node < @document.size() }

  every first in 0..nodes.size {
    every second in first + 1..nodes.size {
      nodes[first] < nodes[second]
        and (second < @pattern.ends[first]) == (nodes[second] < @document.ends[nodes[first]])
    }
  }
}

// Whether each part that has a node finishes no later than in any other match that has the same
// node for its parent. That is, it's to the left of the rival's node, or within that node's branch.
pub spec fn Problem.is_earliest(self, nodes: [Size]) -> Bool {
  require nodes.size <= @pattern.size(), every node in nodes { node < @document.size() }

  every rival: List<Size> {
    every part in 1..nodes.size {
      if @is_match(rival) and rival[@pattern.parents[part]] == nodes[@pattern.parents[part]] {
        @document.ends[nodes[part]] <= rival[part]
          or rival[part] <= nodes[part] < @document.ends[rival[part]]
      }
    }
  }
}

// Whether there's a result within this branch, or the limit was reached to its left.
pub spec fn Problem.is_found_or_cut(self, branch: Size, kept: [Match], limit: Size?) -> Bool {
  require branch < @document.size(), every found in kept { @is_match(found.nodes) }

  (any found in kept { branch <= found.branch() < @document.ends[branch] })
    or (kept.size == limit and every found in kept { @document.ends[found.branch()] <= branch })
}

// Returns the branches that get a result, which are the root's first spots, up to the limit. One
// after those may run far past the horizon, so both searches drop it before they place any parts.
internal fn Problem.first_branches(self, spots: [BitSet], limit: Size?) -> List<Size> {
  proved require @has_spots(spots, 0), @has_read_enough(limit)
  claim result == @kept_branches(limit)
  claim every branch in result { @is_spot(0, branch) and @document.ends[branch] <= @horizon }

  // No spot is inside another, so each branch ends before the next one starts.
  claim every i in 0..result.size {
    every j in i + 1..result.size { @document.ends[result[i]] <= result[j] }
  }

  var branches = spots[0].list()
  proof spots_are_branches(self, branches)
  if limit is some(most) { branches.truncate(most) }
  branches
}

// Returns the earliest match in each of the smallest branches that contain the pattern, up to the
// limit.
internal fn Problem.solve(self, limit: Size?) -> List<Match> {
  proved require @is_plain(), @has_read_enough(limit)
  claim every found in result { @is_match(found.nodes) and @is_earliest(found.nodes) }
  claim result.size == @kept_branches(limit).size,
    every i, found in result { found.branch() == @branches()[i] }
  claim every i in 0..result.size {
    every j in i + 1..result.size { @document.ends[result[i].branch()] <= result[j].branch() }
  }

  claim every rival: List<Size> {
    if @is_match(rival) { @is_found_or_cut(rival[0], result, limit) }
  }

  claim never panics
  claim terminates

  spots = @all_spots()
  branches = @first_branches(spots, limit)
  var all = List<Match>()
  for branch in branches { all.push(Match { nodes: @place_parts(spots, branch) }) }

  proof matches_have_spots(self, limit, all)
  all
}

// Returns each part's spots.
pub fn Problem.all_spots(self) -> List<BitSet> {
  claim @has_spots(result, 0)

  var spots = List.filled(@pattern.size(), BitSet.new())
  var gaps = List.filled<Gap?>(@pattern.size(), none)

  // A part's descendants come after it, so in reverse they're done first.
  for part in reverse 0..@pattern.size() {
    // The later parts have their spots, and nothing has been remembered about the others.
    invariant @has_spots(spots, part), are_true(gaps, spots)
    invariant every earlier in 0..part { gaps[earlier] is none }

    spots[part] = @spots_of(part, spots, edit gaps)
  }

  spots
}

fn Problem.spots_of(self, part: Size, spots: [BitSet], edit gaps: [Gap?]) -> BitSet {
  proved require part < @pattern.size(), @has_spots(spots, part + 1), are_true(gaps, spots)
  claim every node: Int { result.has(node) == @is_spot(part, node) }
  claim are_true(gaps, spots), every earlier in 0..=part { gaps[earlier] == (old gaps)[earlier] }

  var found = no_nodes(@horizon), latest: Size? = none, from: Size = 0
  while @candidates[part].first_from(from) is some(node) {
    decreases @document.size() - from

    // `latest` is the last node so far that fits. It's kept until one below it turns out to fit
    // too.
    invariant if latest is some(last) { last < from and @fits_at(part, last) }
    invariant every other in 0..from {
      if @fits_at(part, other) { latest is some(last) and other <= last }
    }

    invariant every other: Int {
      found.has(other)
        == (other < from and @fits_at(part, other) and (latest == other or @is_spot(part, other)))
    }

    from = node + 1
    if not @children_fit(part, node, spots, edit gaps) { continue }

    // The nodes that are kept don't overlap, so only the latest can be an ancestor of this one.
    if latest is some(outer) and node < @document.ends[outer] { found.remove(outer) }
    found.add(node)
    latest = node
  }

  found
}

// Whether the children in the part's core fit below the node, side by side and in order.
fn Problem.children_fit(self, part: Size, node: Size, spots: [BitSet], edit gaps: [Gap?]) -> Bool {
  proved require part < @pattern.size(), node < @document.size()
  proved require @has_spots(spots, part + 1), are_true(gaps, spots)
  claim result == @fit_between(part + 1, @pattern.ends[part], node + 1, @document.ends[node])
  claim are_true(gaps, spots), every earlier in 0..=part { gaps[earlier] == (old gaps)[earlier] }

  var child = part + 1, from = node + 1
  while child < @pattern.ends[part] {
    invariant part < child <= @pattern.ends[part], node < from <= @document.ends[node]
    invariant are_true(gaps, spots)
    invariant every earlier in 0..=part { gaps[earlier] == (old gaps)[earlier] }
    invariant @fit_between(part + 1, @pattern.ends[part], node + 1, @document.ends[node])
      == @fit_between(child, @pattern.ends[part], from, @document.ends[node])

    if not @roles[child].mark.is_required {
      child = @pattern.ends[child]
      continue
    }

    // A group's members come right after it, and end where it does.
    if @roles[child].is_group {
      child += 1
      continue
    }

    next = next_spot(spots[child], from, edit gaps[child])
    proof first_spot_is_best(
      self,
      spots[child],
      child,
      @pattern.ends[part],
      from,
      @document.ends[node],
      next,
    )
    spot = next else return false
    from = @document.ends[spot]
    if from > @document.ends[node] { return false }
    child = @pattern.ends[child]
  }

  true
}

// A stretch of the document that has been searched: the first spot at `from` or later is `next`.
data Gap { from: Size, next: Size? }

// Returns the first spot at `from` or later. Successive calls for a part never move backward, so
// remembering the last gap means that its spots are scanned only once. Without that, many
// candidates ahead of one distant spot would take quadratic time.
fn next_spot(spots: BitSet, from: Size, edit last: Gap?) -> Size? {
  proved require is_true(last, spots)
  claim is_first(spots, from, result), is_true(last, spots)

  if last is some(gap) and gap.from <= from <= (gap.next else from) { return gap.next }

  next = spots.first_from(from)
  last = Gap { from, next }
  next
}

// Returns the node of each part, given one of the root's spots. Each part takes the first spot that
// its parent's branch has left.
fn Problem.place_parts(self, spots: [BitSet], branch: Size) -> List<Size> {
  proved require @is_plain(), @has_spots(spots, 0), @is_spot(0, branch)
  claim @is_match(result) and @is_earliest(result) and result[0] == branch

  // `free[part]` is where the next child of that part may start, and `waiting[part]` is that child.
  var nodes: List<Size> = [branch], free: List<Size> = [branch + 1]
  spec var waiting: List<Int> = [1]
  for part in 1..@pattern.size() {
    invariant nodes.size == part and free.size == part and waiting.size == part

    // The parts that are placed fit at their nodes, and have the pattern's shape.
    invariant every placed in 0..part { @fits_at(placed, nodes[placed]) }
    invariant @keeps_shape(nodes)
    invariant every placed in 0..part { @is_next_child(placed, waiting[placed], part) }
    invariant every placed in 0..part {
      nodes[placed] < free[placed] <= @document.ends[nodes[placed]]
    }

    invariant every placed in 0..part {
      every lower in placed + 1..min(part, @pattern.ends[placed]) {
        @document.ends[nodes[lower]] <= free[placed]
      }
    }

    // Each part's remaining children still fit in what's left of its node's branch.
    invariant every placed in 0..part {
      @fit_between(
        waiting[placed],
        @pattern.ends[placed],
        free[placed],
        @document.ends[nodes[placed]],
      )
    }

    // No rival can start a part's next child before `free`, so none can do better than its first
    // spot.
    invariant @is_earliest(nodes)
    invariant every rival: List<Size> {
      every placed in 0..part {
        if @is_match(rival)
            and rival[placed] == nodes[placed]
            and waiting[placed] < @pattern.ends[placed] {
          free[placed] <= rival[waiting[placed]]
        }
      }
    }

    parent = @pattern.parents[part]
    prove waiting[parent] == part
    next = spots[part].first_from(free[parent])
    proof first_spot_is_best(
      self,
      spots[part],
      part,
      @pattern.ends[parent],
      free[parent],
      @document.ends[nodes[parent]],
      next,
    )
    prove next is some(spot) and @document.ends[spot] <= @document.ends[nodes[parent]]
    node = next else panic("a spot has room for its part's children")

    // A rival's node for this part is one where it fits, and the first spot finishes no later.
    prove every rival: List<Size> {
      if @is_match(rival) and rival[parent] == nodes[parent] {
        @document.ends[node] <= rival[part] or rival[part] <= node < @document.ends[rival[part]]
      }
    } by {
      matched_parts_fit(self, rival, part)
      first_spot_finishes_first(self, spots[part], part, free[parent], next, rival[part])
    }

    free[parent] = @document.ends[node]
    nodes.push(node)
    free.push(node + 1)
    spec waiting = waiting.with_item_at(parent, @pattern.ends[part]) + [part + 1]
  }

  nodes
}
