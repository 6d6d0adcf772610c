// This file is only here for its proofs. It has no "pub module" line, so the package's users can't
// import it.

// This covers the whole package, through the import below. Don't move it to treesketch.stet: a
// user's release would then have to prove the generic code's guards without the claims, and fail.
must only panic explicitly

part proofs/deleting, proofs/limits

import ./search { ascend }
import ./shape { Shape }
import ./treesketch {
  BadPattern, Match, Occurrence, Pattern, Tree, find, find_copies, is_match, is_written_match,
}
import ./written_out { Copies }

// The claims of `find` are proved for the tests that it's given. This one looks its answers up in a
// table, so it stands for every test that depends only on the two values.
pub fn find_by_table(
  pattern: Tree<Int>,
  document: Tree<Int>,
  passing: Set<(Int, Int)>,
  limit: Size?,
) -> List<Match> {
  claim never panics
  claim terminates

  find(pattern, document, (part, node) => passing.has((part, node)), limit)
}

pub data NoAnswer { part: Int, node: Int }

// The same for a test that can fail, which this one does for any pair that isn't in its table.
pub fn find_by_partial_table(
  pattern: Tree<Int>,
  document: Tree<Int>,
  answers: Map<(Int, Int), Bool>,
  limit: Size?,
) -> List<Match> fails NoAnswer {
  claim never panics
  claim terminates

  spec has_all_answers = every node in 0..document.size() {
    every part in 0..pattern.size() { answers.has((pattern.value(part), document.value(node))) }
  }

  // The search passes on the test's own failure, and only misses one by reaching its limit.
  claim if fails NoAnswer { part, node } { not answers.has((part, node)) }
  claim if has_all_answers { succeeds } else { fails or result.size == limit }

  find(
    pattern,
    document,
    (part, node) => answers.get((part, node)) else fail NoAnswer { part, node },
    limit,
  )
}

// The same two, for `find_copies`.
pub fn find_copies_by_table(
  pattern: Pattern<Int>,
  document: Tree<Int>,
  passing: Set<(Int, Int)>,
  limit: Size?,
) -> List<Occurrence> fails BadPattern {
  claim never panics
  claim terminates
  claim succeeds == treesketch.is_allowed(pattern)

  find_copies(pattern, document, (part, node) => passing.has((part, node)), limit)
}

pub fn find_copies_by_partial_table(
  pattern: Pattern<Int>,
  document: Tree<Int>,
  answers: Map<(Int, Int), Bool>,
  limit: Size?,
) -> List<Occurrence> fails BadPattern | NoAnswer {
  claim never panics
  claim terminates
  claim if fails NoAnswer { part, node } { not answers.has((part, node)) }
  claim if fails BadPattern(_) { not treesketch.is_allowed(pattern) }

  spec has_all_answers = every node in 0..document.size() {
    every part in 0..pattern.size() {
      if pattern.value(part) is :part(_, value) { answers.has((value, document.value(node))) }
    }
  }

  claim if not treesketch.is_allowed(pattern) {
    fails
  } else if has_all_answers {
    succeeds
  } else {
    fails or result.size == limit
  }

  find_copies(
    pattern,
    document,
    (part, node) => answers.get((part, node)) else fail NoAnswer { part, node },
    limit,
  )
}

// A limit gives the first results of the whole list, and as many as it asks for if there are that
// many.
pub fn limit_keeps_first(
  pattern: Tree<Int>,
  document: Tree<Int>,
  passing: Set<(Int, Int)>,
  limit: Size,
) -> Bool {
  claim result

  all = find(pattern, document, (part, node) => passing.has((part, node)))
  first = find(pattern, document, (part, node) => passing.has((part, node)), limit)
  spec all_branches = all.map(found => found.branch())
  spec first_branches = first.map(found => found.branch())
  prove every found in first { all_branches.has(found.branch()) } by {
    prove is_match(pattern, document, (part, node) => passing.has((part, node)), found.nodes)
    prove every other in all { not document.is_above(found.branch(), other.branch()) } by {
      prove is_match(pattern, document, (part, node) => passing.has((part, node)), other.nodes)
    }
  }

  prove every found in all { is_kept_or_cut(first_branches, limit, found.branch()) } by {
    prove is_match(pattern, document, (part, node) => passing.has((part, node)), found.nodes)
    prove every other in first { not document.is_above(found.branch(), other.branch()) } by {
      prove is_match(pattern, document, (part, node) => passing.has((part, node)), other.nodes)
    }
  }

  proof ascent_is_cut_short(first_branches, all_branches, limit)
  prove every i, found in first { found.nodes == all[i].nodes } by {
    prove is_match(pattern, document, (part, node) => passing.has((part, node)), found.nodes)
    prove is_match(pattern, document, (part, node) => passing.has((part, node)), all[i].nodes)
    earliest_is_unique(pattern, document, found.nodes, all[i].nodes, pattern.size())
  }

  first == all.first_items(limit)
}

// The same for the branches of `find_copies`. Its claims leave open which part gets a node that
// several could use, so they can't show that the copies are the same too.
pub fn limit_keeps_first_branches(
  pattern: Pattern<Int>,
  document: Tree<Int>,
  passing: Set<(Int, Int)>,
  limit: Size,
) -> Bool fails BadPattern {
  claim if succeeds { result }

  all = find_copies(pattern, document, (part, node) => passing.has((part, node)))
  first = find_copies(pattern, document, (part, node) => passing.has((part, node)), limit)
  all_branches = all.map(root => root.branch())
  first_branches = first.map(root => root.branch())
  spec whole = all.map(root => root.whole())
  spec kept = first.map(root => root.whole())
  proof same_branches_are_kept(document.links(), kept, whole, limit)
  prove all_branches == branches_of(whole), first_branches == branches_of(kept)
  proof ascent_is_cut_short(first_branches, all_branches, limit)
  first_branches == all_branches.first_items(limit)
}

// A pattern is found in a document that's just like it, at the very same nodes. This claim isn't
// worded by `is_match`, so it would fail if that became too strict or too loose along with the
// code.
pub fn find_itself(tree: Tree<Int>) -> List<Match> {
  claim result.size == 1 and result[0].branch() == 0 and result[0].nodes.size == tree.size()
  claim every part, node in result[0].nodes { node == part }

  all = find(tree, tree, (part, node) => part == node)
  spec same = List.filled_by(tree.size(), node => node)
  prove is_match(tree, tree, (part, node) => part == node, same)
  prove every found in all {
    every part, node in found.nodes { node == part }
  } by {
    ascent_is_bounded(found.nodes, tree.size())
  }

  all
}

// Ascending numbers below a bound each leave room for the ones before and after them.
proof fn ascent_is_bounded(numbers: [Size], bound: Int) {
  require every i in 1..numbers.size { numbers[i - 1] < numbers[i] }
  require every number in numbers { number < bound }
  claim every i, number in numbers { i <= number <= bound - (numbers.size - i) }
}

// Adding wrappers or unrelated nodes never makes a pattern stop being found. `moved` gives the
// place in `after` of each node of `before`. It keeps their values, ancestry and order, and `after`
// may have any other nodes, anywhere.
pub fn survives_additions(
  pattern: Tree<Int>,
  before: Tree<Int>,
  after: Tree<Int>,
  moved: [Size],
  passing: Set<(Int, Int)>,
) -> Bool {
  proved require is_match(before, after, (original, node) => original == node, moved)
  claim result

  found_before = find(pattern, before, (part, node) => passing.has((part, node)))
  found_after = find(pattern, after, (part, node) => passing.has((part, node)))
  if found_before.is_empty() { return true }

  spec carried = found_before[0].nodes.map(node => moved[node])
  prove is_match(pattern, after, (part, node) => passing.has((part, node)), carried)
  not found_after.is_empty()
}

// The same for a pattern with marks and groups. `find_copies_by_table` says when its search
// succeeds.
pub fn copies_survive_additions(
  pattern: Pattern<Int>,
  before: Tree<Int>,
  after: Tree<Int>,
  moved: [Size],
  passing: Set<(Int, Int)>,
) -> Bool fails BadPattern {
  proved require is_match(before, after, (original, node) => original == node, moved)
  claim if succeeds { result }

  found_before = find_copies(pattern, before, (part, node) => passing.has((part, node)))
  found_after = find_copies(pattern, after, (part, node) => passing.has((part, node)))
  if found_before.is_empty() { return true }

  spec first = found_before[0].whole()
  spec carried = Copies { ..first, nodes: first.nodes.map(node => moved_node(moved, node)) }
  prove is_written_match(pattern, after, (part, node) => passing.has((part, node)), carried)
  not found_after.is_empty()
}

spec fn moved_node(moved: [Size], node: Size?) -> Size? {
  if node is some(at) and at < moved.size { moved[at] } else { none }
}

// The claims of `find_copies` say that no match adds to a result or finishes before it, which would
// be empty if those never held. These are matches of s([h p?]+) in s(h p p h), for which they do.
pub proof fn rivals_are_recognized(all: Copies, no_first: Copies, no_price: Copies, late: Copies) {
  require all.shape.ends == [6, 4, 3, 4, 6, 6], all.parts == [0, 1, 2, 3, 1, 2]
  require all.nodes == [0, none, 1, 2, none, 4]
  require no_first.shape.ends == [3, 3, 3], no_first.parts == [0, 1, 2]
  require no_first.nodes == [0, none, 4]
  require no_price.shape.ends == [5, 3, 3, 5, 5], no_price.parts == [0, 1, 2, 1, 2]
  require no_price.nodes == [0, none, 1, none, 4]
  require identical(late.shape, all.shape), late.parts == all.parts
  require late.nodes == [0, none, 1, 3, none, 4]
  claim all.adds_to(no_first)
  claim all.adds_to(no_price)
  claim every document: Shape {
    if document.ends == [5, 2, 3, 4, 5] { all.finishes_before(late, document) }
  }
}

// `Tree.of` gives each node the children that were listed for it, as `children` and `value` read
// them. The table stands for any function that depends only on the value.
pub fn reads_back(root: Int, table: Map<Int, List<Int>>, node: Size) -> Bool {
  claim result

  tree = Tree.of(root, value => table.get(value) else [])
  node >= tree.size()
    or tree.children(node).map(child => tree.value(child)) == (table.get(tree.value(node)) else [])
}

// The spec asks whether deleting nodes could leave the pattern, and the claims of `find` ask
// whether some nodes have its ancestry and order. Those are the same question.
pub proof fn matching_is_deleting(
  pattern: Tree<Int>,
  document: Tree<Int>,
  passing: Set<(Int, Int)>,
  kept: [Size],
) {
  claim is_match(pattern, document, (part, node) => passing.has((part, node)), kept)
    == (leaves_shape(document, kept, pattern)
      and every part, node in kept { passing.has((pattern.value(part), document.value(node))) })

  // Only this direction needs an induction, up the chain of parents.
  if leaves_shape(document, kept, pattern) { deleting_keeps_ancestry(document, kept, pattern) }
}

// Whether deleting all of the document's nodes but these leaves a tree with the pattern's links.
// The nodes that are kept stay in document order, so `kept[part]` gets the number `part`.
pub spec fn leaves_shape(document: Tree<Int>, kept: [Size], pattern: Tree<Int>) -> Bool {
  kept.size == pattern.size() and every part, node in kept {
    node < document.size()
      and (every earlier in 0..part { kept[earlier] < node })
      and parent_after_deleting(document, kept, node)
        == (if pattern.parent(part) is some(parent) { kept[parent] } else { none })
  }
}

// A deleted node's children take its place, so a node moves up until its parent is one that's kept.
pub spec fn parent_after_deleting(document: Tree<Int>, kept: [Size], node: Size) -> Size? {
  require node < document.size()
  decreases node

  // That's the nearest of its ancestors that are kept.
  claim if result is some(upper) { kept.has(upper) and document.is_above(upper, node) }
  claim every other in kept {
    if document.is_above(other, node) { result is some(upper) and other <= upper }
  }

  parent = try document.parent(node)
  if kept.has(parent) { parent } else { parent_after_deleting(document, kept, parent) }
}
