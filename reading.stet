// Reads a document for either search, by asking the user's test about its nodes.

part of treesketch

// Asks the test about each node and part, as far into the document as the limit needs.
fn problem_of<Part, Node, E>(
  pattern: Tree<Part>,
  take roles: List<Role>,
  document: Tree<Node>,
  matches: fn(Part, Node) -> Bool fails E,
  limit: Size?,
) -> Problem fails E {
  proved require roles.size == pattern.size()
  claim if succeeds {
    result.roles == old roles
      and has_answers(result, pattern, document, matches, result.horizon, 0)
      and has_no_failures(pattern, document, matches, result.horizon, 0)
      and result.has_read_enough(limit)
      and result.is_frugal(limit)
      and every ask(_, _, node) returned _ { node < result.horizon }
  }

  var problem = Problem(pattern.shape, roles, document.shape)
  while problem.advance(limit) is some(from) {
    invariant has_answers(problem, pattern, document, matches, problem.horizon, 0)
    invariant has_no_failures(pattern, document, matches, problem.horizon, 0)
    invariant problem.roles == old roles, problem.is_frugal(limit)
    invariant every ask(_, _, asked) returned _ { asked < problem.horizon }
    decreases document.size() - problem.horizon

    spec advanced = problem
    for node in from..problem.horizon {
      for part in 0..pattern.size() {
        invariant problem.agrees_before(advanced, from)
        invariant has_answers(problem, pattern, document, matches, node, part)
        invariant has_no_failures(pattern, document, matches, node, part)

        if ask(pattern.value(part), document, node, matches) { problem.allow(part, node) }
      }
    }

    proof search.stays_frugal(advanced, problem, limit, from)
  }

  problem
}

// Every call of the user's test goes through here, so that claims can say which nodes it's asked
// about.
fn ask<Part, Node, E>(
  part: Part,
  document: Tree<Node>,
  node: Size,
  matches: fn(Part, Node) -> Bool fails E,
) -> Bool fails E {
  require node < document.size()

  matches(part, document.value(node))
}

// Whether the test fails for none of the pairs that come before this one.
spec fn has_no_failures<Part, Node, E>(
  pattern: Tree<Part>,
  document: Tree<Node>,
  matches: fn(Part, Node) -> Bool fails E,
  next_node: Int,
  next_part: Int,
) -> Bool {
  every node in 0..document.size() {
    every part in 0..pattern.size() {
      if node < next_node or (node == next_node and part < next_part) {
        matches(pattern.value(part), document.value(node)) returns _
      }
    }
  }
}

// Whether the candidates are the test's answers, for the pairs that come before this one.
spec fn has_answers<Part, Node, E>(
  problem: Problem,
  pattern: Tree<Part>,
  document: Tree<Node>,
  matches: fn(Part, Node) -> Bool fails E,
  next_node: Int,
  next_part: Int,
) -> Bool {
  identical(problem.pattern, pattern.shape)
    and identical(problem.document, document.shape)
    and every part in 0..pattern.size() {
      every node in 0..document.size() {
        problem.candidates[part].has(node)
          == ((node < next_node or (node == next_node and part < next_part))
            and matches(pattern.value(part), document.value(node)) returns true)
      }
    }
}
