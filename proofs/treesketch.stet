// Ties the search's claims, which are about sets of candidates, to the user's trees and test.

part of treesketch

// Whether the candidates are the test's answers, for the pairs that come before this one.
spec fn has_answers<Part, Node, E>(
  problem: Problem,
  pattern: Tree<Part>,
  document: Tree<Node>,
  matches: fn(Part, Node) -> Bool fails E,
  next_node: Int,
  next_part: Int,
) -> Bool {
  identical(problem.pattern, pattern.shape)
    and identical(problem.document, document.shape)
    and every part in 0..pattern.size() {
      every node in 0..document.size() {
        problem.candidates[part].has(node)
          == ((node < next_node or (node == next_node and part < next_part))
            and matches(pattern.value(part), document.value(node)) returns true)
      }
    }
}

proof fn means_the_same<Part, Node, E>(
  problem: Problem,
  pattern: Tree<Part>,
  document: Tree<Node>,
  matches: fn(Part, Node) -> Bool fails E,
  nodes: [Size],
) {
  require has_answers(problem, pattern, document, matches, document.size(), 0)
  claim is_match(pattern, document, matches, nodes) == problem.is_match(nodes)
}

proof fn solves_the_same<Part, Node, E>(
  problem: Problem,
  pattern: Tree<Part>,
  document: Tree<Node>,
  matches: fn(Part, Node) -> Bool fails E,
  all: [Match],
) {
  require has_answers(problem, pattern, document, matches, document.size(), 0)
  require problem.is_solved_by(all)
  claim every found in all { is_match(pattern, document, matches, found.nodes) } by {
    means_the_same(problem, pattern, document, matches, found.nodes)
  }

  claim are_in_order(document, all)
  claim every rival: List<Size> {
    if is_match(pattern, document, matches, rival) {
      has_one_within(document, all, rival[0]) and every found in all {
        not document.is_above(found.branch(), rival[0])
          and finishes_no_later(pattern, document, found.nodes, rival)
      }
    }
  } by {
    means_the_same(problem, pattern, document, matches, rival)
    beats_rival(problem, pattern, document, all, rival)
  }
}

proof fn beats_rival<Part, Node>(
  problem: Problem,
  pattern: Tree<Part>,
  document: Tree<Node>,
  all: [Match],
  rival: List<Size>,
) {
  require identical(problem.pattern, pattern.shape), identical(problem.document, document.shape)
  require problem.is_solved_by(all), problem.is_match(rival)
  claim has_one_within(document, all, rival[0])
  claim every found in all { not document.is_above(found.branch(), rival[0]) }
  claim every found in all { finishes_no_later(pattern, document, found.nodes, rival) }
}
