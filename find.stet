// The search for a pattern that has no marks or groups.

part of treesketch

// Returns a match for each of the smallest branches that contain the pattern, in document order. A
// branch contains the pattern if deleting some of its nodes could leave the pattern, where a
// deleted node's children take its place. Of the matches that fit in a branch, the one that
// finishes earliest is returned.
//
// `matches(part, node)` says whether a node of the document may stand for a part of the pattern.
// It's called once for each pair, and if it fails, then so does the search.
//
// With a `limit`, it returns only that many of the first matches, and stops calling `matches` once
// it has them. If the last one's branch ends after n nodes, it asks about none beyond the first 2n.
pub fn find<Part, Node, E>(
  pattern: Tree<Part>,
  document: Tree<Node>,
  matches: fn(Part, Node) -> Bool fails E,
  limit: Size? = none,
) -> List<Match> fails E {
  claim if succeeds {
    every found in result { is_match(pattern, document, matches, found.nodes) }
  }

  claim if succeeds { are_in_order(document, result) }

  claim if succeeds and limit is some(most) { result.size <= most }

  // If the limit is reached, the test isn't asked beyond twice the end of the last result.
  claim if succeeds and result.size == limit {
    every ask(_, _, node) returned _ {
      result.last() is some(last) and node < 2 * document.end(last.branch())
    }
  }

  // Only reaching the limit can keep a failure of the test from being met.
  claim if succeeds and result.size != limit {
    has_no_failures(pattern, document, matches, document.size(), 0)
  }

  // Any match at all has a result within its branch, unless the limit was reached to its left. It
  // has no result above it, and doesn't finish sooner.
  claim if succeeds {
    every rival: List<Size> {
      if is_match(pattern, document, matches, rival) {
        (has_one_within(document, result, rival[0])
            or (result.size == limit
              and every found in result { document.is_left_of(found.branch(), rival[0]) }))
          and every found in result {
            not document.is_above(found.branch(), rival[0])
              and finishes_no_later(pattern, document, found.nodes, rival)
          }
      }
    }
  }

  problem = problem_of(pattern, List.filled(pattern.size(), Role {}), document, matches, limit)
  all = problem.solve(limit)
  proof search.first_matches_are_final(problem, limit, all)
  prove every rival: List<Size> {
    if is_match(pattern, document, matches, rival) { problem.may_match(rival) }
  }

  all
}

// The claims above are written in terms of these definitions, which are never compiled.

// Whether each part has a node of its own that passes the test, and the nodes have exactly the
// parts' ancestry and order.
pub spec fn is_match<Part, Node, E>(
  pattern: Tree<Part>,
  document: Tree<Node>,
  matches: fn(Part, Node) -> Bool fails E,
  nodes: [Size],
) -> Bool {
  nodes.size == pattern.size()
    and (every part, node in nodes {
      node < document.size() and matches(pattern.value(part), document.value(node)) returns true
    })
    and every a in 0..nodes.size {
      every b in 0..nodes.size {
        (a == b) == (nodes[a] == nodes[b])
          and pattern.is_above(a, b) == document.is_above(nodes[a], nodes[b])
          and pattern.is_left_of(a, b) == document.is_left_of(nodes[a], nodes[b])
      }
    }
}

// Whether the branches go from left to right, so that none is repeated or inside another.
pub spec fn are_in_order<Node>(document: Tree<Node>, all: [Match]) -> Bool {
  every i in 0..all.size {
    every j in i + 1..all.size { document.is_left_of(all[i].branch(), all[j].branch()) }
  }
}

pub spec fn has_one_within<Node>(document: Tree<Node>, all: [Match], branch: Size) -> Bool {
  any found in all {
    found.branch() == branch or document.is_above(branch, found.branch())
  }
}

// Whether, wherever two matches have the same node for a part, none of that part's children
// finishes later in the first. A node finishes after its descendants and those to its left.
pub spec fn finishes_no_later<Part, Node>(
  pattern: Tree<Part>,
  document: Tree<Node>,
  nodes: [Size],
  rival: [Size],
) -> Bool {
  require nodes.size == pattern.size(), rival.size == pattern.size()

  every part in 0..nodes.size {
    if pattern.parent(part) is some(parent) and nodes[parent] == rival[parent] {
      nodes[part] == rival[part]
        or document.is_left_of(nodes[part], rival[part])
        or document.is_above(rival[part], nodes[part])
    }
  }
}
