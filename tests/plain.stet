// A plain search for documents that are too large to try every deletion on. It shares no code with
// the package, and isn't greedy as that is: it lists every place where each part could go, and only
// then chooses, from right to left. model.tests checks it against the model.
//
// A tree is given as the depth of each node, in document order. A search takes time for each pair
// of a node and one of its ancestors, so it's slow on a deep document.

type Search {
  children: List<List<Int>>,
  depths: [Int],
  ends: List<Int>,

  // `fits[part][node]` says whether the node can stand for the part, with its descendants below.
  fits: List<List<Bool>>,
}

// Returns the nodes of each match. `passes` gets the numbers of a part and a node.
pub fn matches(pattern: [Int], document: [Int], passes: fn(Int, Int) -> Bool) -> List<List<Int>> {
  var search = Search {
    children: List.filled_by(pattern.size, part => children_of(pattern, part)),
    depths: document,
    ends: List.filled_by(document.size, node => end_of(document, node)),
    fits: List.filled(pattern.size, List<Bool>()),
  }

  for part in reverse 0..pattern.size {
    search.fits[part] = List.filled_by(document.size, node => {
      passes(part, node) and search.places(part, node).all(options => not options.is_empty())
    })
  }

  var all = List<List<Int>>()
  for node, fits in search.fits[0] {
    if fits and not search.fits[0][node + 1..search.ends[node]].has(true) {
      var nodes = List.filled(pattern.size, 0)
      search.choose(0, node, edit nodes)
      all.push(nodes)
    }
  }

  all
}

fn end_of(depths: [Int], node: Int) -> Int {
  node
    + 1
    + (depths[node + 1..].find_where(depth => depth <= depths[node]) else depths.size - node - 1)
}

fn children_of(depths: [Int], node: Int) -> List<Int> {
  var children = List<Int>()
  for lower in node + 1..end_of(depths, node) {
    if depths[lower] == depths[node] + 1 { children.push(lower) }
  }

  children
}

// Returns, for each of the part's children, every place below the node where it fits, to the right
// of some place for the child before it.
fn Search.places(self, part: Int, node: Int) -> List<List<Int>> {
  var places = List<List<Int>>()
  for child in @children[part] {
    var options = List<Int>()
    for lower in node + 1..@ends[node] {
      if not @fits[child][lower] { continue }
      if places.last() is some(lefts) and not lefts.any(left => @ends[left] <= lower) { continue }
      options.push(lower)
    }

    places.push(options)
  }

  places
}

// Gives the last child the place that finishes first, and each one before it the place that
// finishes first of those to the left.
fn Search.choose(self, part: Int, node: Int, edit nodes: [Int]) {
  nodes[part] = node
  var deadline = @ends[node]
  for i, options in reverse @places(part, node) {
    // A node finishes after its descendants and the nodes to its left, and this counts them.
    best = options
        .filter(lower => @ends[lower] <= deadline)
        .min_by(lower => @ends[lower] - 1 - @depths[lower])
      else panic("each place leaves room")

    // allow(may-not-terminate): each call goes one level down the pattern.
    @choose(@children[part][i], best, edit nodes)
    deadline = best
  }
}
