// Ordered tree inclusion. A *part* is a node of the pattern, and a *node* is one of the document.
//
// The search rests on one observation, due to Kilpeläinen and Mannila: of the places where a part
// could go, the one that finishes earliest leaves the most room for the parts to its right. That
// place is always one of the part's *spots*: a node where the part fits with all of its
// descendants, and which has no other such node below it. So the search finds each part's spots
// from those of its children, and never has to backtrack. The root's spots are the answer.

import bitset { BitSet }
import ./shape { Shape }

// `candidates[part]` has the nodes that passed the user's test for that part.
pub data Problem { pattern: read Shape, document: read Shape, candidates: List<BitSet> }

// Returns the node of each part, for each of the smallest branches that contain the pattern.
pub fn Problem.solve(self) -> List<List<Size>> {
  spots = @all_spots()
  spots[0].list().map(branch => @place_parts(spots, branch))
}

// Returns each part's spots.
fn Problem.all_spots(self) -> List<BitSet> {
  var spots = List.filled(@pattern.size(), BitSet.new())
  var gaps = List.filled<Gap?>(@pattern.size(), none)

  // A part's descendants come after it, so in reverse they're done first.
  for part in reverse 0..@pattern.size() { spots[part] = @spots_of(part, spots, edit gaps) }

  spots
}

fn Problem.spots_of(self, part: Size, spots: [BitSet], edit gaps: [Gap?]) -> BitSet {
  var found = BitSet.new(), latest: Size? = none
  for node in @candidates[part].iter() {
    if not @children_fit(part, node, spots, edit gaps) { continue }

    // The nodes that are kept don't overlap, so only the latest can be an ancestor of this one.
    if latest is some(outer) and node < @document.ends[outer] { found.remove(outer) }
    found.add(node)
    latest = node
  }

  found
}

// Whether the part's children fit below the node, side by side and in order.
fn Problem.children_fit(self, part: Size, node: Size, spots: [BitSet], edit gaps: [Gap?]) -> Bool {
  var child = part + 1, from = node + 1
  while child < @pattern.ends[part] {
    spot = next_spot(spots[child], from, edit gaps[child]) else return false
    from = @document.ends[spot]
    if from > @document.ends[node] { return false }
    child = @pattern.ends[child]
  }

  true
}

// A stretch of the document that has been searched: the first spot at `from` or later is `next`.
data Gap { from: Size, next: Size? }

// Returns the first spot at `from` or later. Successive calls for a part never move backward, so
// remembering the last gap means that its spots are scanned only once. Without that, many
// candidates ahead of one distant spot would take quadratic time.
fn next_spot(spots: BitSet, from: Size, edit last: Gap?) -> Size? {
  if last is some(gap) and gap.from <= from <= (gap.next else from) { return gap.next }

  next = spots.first_from(from)
  last = Gap { from, next }
  next
}

// Returns the node of each part, given one of the root's spots. Each part takes the first spot that
// its parent's branch has left.
fn Problem.place_parts(self, spots: [BitSet], branch: Size) -> List<Size> {
  // `free[part]` is where the next child of that part may start.
  var nodes: List<Size> = [branch], free: List<Size> = [branch + 1]
  for part in 1..@pattern.size() {
    parent = @pattern.parents[part]
    node =
      spots[part].first_from(free[parent]) else panic("a spot has room for its part's children")
    free[parent] = @document.ends[node]
    nodes.push(node)
    free.push(node + 1)
  }

  nodes
}
