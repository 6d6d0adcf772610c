// The search for a pattern with marks and groups.

part of treesketch

// Like `find`, for a pattern with marks and groups. It returns the root's copy for each of the
// smallest branches that contain the pattern's core, in document order. The core leaves out all
// that's optional, has one copy of all that repeats, and puts each group's members in its place.
//
// From left to right, a copy's children each get as many copies as their marks allow, while there's
// room for all that's required or already counted. A group's copies are counted before its members.
//
// `matches(part, node)` is called once for each pair, and never for a group. If it fails, then so
// does the search. A `limit` stops it early, as it does `find`.
pub fn find_copies<Part, Node, E>(
  pattern: Pattern<Part>,
  document: Tree<Node>,
  matches: fn(Part, Node) -> Bool fails E,
  limit: Size? = none,
) -> List<Occurrence> fails BadPattern | E {
  claim if not is_allowed(pattern) { fails }
  claim if succeeds {
    every root in result {
      root.at == 0 and is_written_match(pattern, document, matches, root.all.value)
    }
  }

  claim if succeeds {
    every i in 0..result.size {
      every j in i + 1..result.size { document.is_left_of(result[i].branch(), result[j].branch()) }
    }
  }

  claim if succeeds and limit is some(most) { result.size <= most }

  // If the limit is reached, the test isn't asked beyond twice the end of the last result.
  claim if succeeds and result.size == limit {
    every ask(_, _, node) returned _ {
      result.last() is some(last) and node < 2 * document.end(last.branch())
    }
  }

  // Only reaching the limit can keep a failure of the test from being met.
  claim if succeeds and result.size != limit {
    has_no_failures(
      pattern,
      document,
      (piece, node) => piece.accepts(node, matches),
      document.size(),
      0,
    )
  }

  // Any match at all, with any counts, has a result within its branch and none above it, unless the
  // limit was reached to its left. It doesn't finish sooner than a result, and isn't one with a
  // copy added.
  claim if succeeds {
    every rival: Copies {
      if is_written_match(pattern, document, matches, rival) {
        (rival.is_no_deeper_than(result.map(root => root.all.value), document.shape)
            or (result.size == limit
              and rival.is_right_of(result.map(root => root.all.value), document.shape)))
          and every root in result {
            not rival.finishes_before(root.all.value, document.shape)
              and not rival.adds_to(root.all.value)
          }
      }
    }
  }

  roles = checked_roles(pattern)
  problem =
    problem_of(pattern, roles, document, (piece, node) => piece.accepts(node, matches), limit)
  shape = Frozen.of(pattern.shape)
  var roots = List<Occurrence>()
  results = all_copies(problem, limit)
  proof settle.first_copies_are_final(problem, limit, results)
  spec settled = results
  for done, copies in take results {
    invariant roots.size == done
    invariant every i in 0..done {
      roots[i].at == 0 and identical(roots[i].all.value, settled[i])
    }

    roots.push(Occurrence {
      pattern: shape,
      roles: proof_only(problem.roles),
      all: Frozen.of(copies),
      at: 0,
    })
  }

  prove identical(roots.map(root => root.all.value), settled)
  prove every copies: Copies {
    if is_true_match(problem, copies) { is_written_match(pattern, document, matches, copies) }
  }

  prove every copies: Copies {
    if is_written_match(pattern, document, matches, copies) {
      settle.may_be_true_match(problem, copies)
    }
  }

  roots
}

// A group has no node, so the user's test isn't called for it.
fn Piece.accepts<T, Node, E>(self, node: Node, matches: fn(T, Node) -> Bool fails E) -> Bool
    fails E {
  self is :part(_, value) and matches(value, node)
}

// The claims above are written in terms of these definitions, and those in written_out.stet.

// Whether the copies write the pattern out as its marks allow, and their nodes match that.
internal spec fn is_written_match<Part, Node, E>(
  pattern: Pattern<Part>,
  document: Tree<Node>,
  matches: fn(Part, Node) -> Bool fails E,
  copies: Copies,
) -> Bool {
  copies.writes_out(pattern.shape, roles_of(pattern))
    and copies.lies_in(document.shape, roles_of(pattern))
    and every at in 0..copies.parts.size {
      if copies.nodes[at] is some(node) {
        passes(pattern, document, matches, copies.parts[at], node)
      }
    }
}

spec fn passes<Part, Node, E>(
  pattern: Pattern<Part>,
  document: Tree<Node>,
  matches: fn(Part, Node) -> Bool fails E,
  part: Size,
  node: Size,
) -> Bool {
  require part < pattern.size(), node < document.size()

  pattern.value(part) is :part(_, value) and matches(value, document.value(node)) returns true
}
