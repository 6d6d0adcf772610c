// This file is only here for its proofs. It has no "pub module" line, so the package's users can't
// import it.
import ./treesketch { Match, Tree, find, is_match }

// The claims of `find` are proved for the tests that it's given. This one looks its answers up in a
// table, so it stands for every test that depends only on the two values.
pub fn find_by_table(
  pattern: Tree<Int>,
  document: Tree<Int>,
  passing: Set<(Int, Int)>,
) -> List<Match> {
  find(pattern, document, (part, node) => passing.has((part, node)))
}

// Adding wrappers or unrelated nodes never makes a pattern stop being found. `moved` gives the
// place in `after` of each node of `before`. It keeps their values, ancestry and order, and `after`
// may have any other nodes, anywhere.
pub fn survives_additions(
  pattern: Tree<Int>,
  before: Tree<Int>,
  after: Tree<Int>,
  moved: [Size],
  passing: Set<(Int, Int)>,
) -> Bool {
  proved require is_match(before, after, (original, node) => original == node, moved)
  claim result

  found_before = find(pattern, before, (part, node) => passing.has((part, node)))
  found_after = find(pattern, after, (part, node) => passing.has((part, node)))
  if found_before.is_empty() { return true }

  spec carried = found_before[0].nodes.map(node => moved[node])
  prove is_match(pattern, after, (part, node) => passing.has((part, node)), carried)
  not found_after.is_empty()
}

// `Tree.of` gives each node the children that were listed for it, as `children` and `value` read
// them. The table stands for any function that depends only on the value.
pub fn reads_back(root: Int, table: Map<Int, List<Int>>, node: Size) -> Bool {
  claim result

  tree = Tree.of(root, value => table.get(value) else [])
  node >= tree.size()
    or tree.children(node).map(child => tree.value(child)) == (table.get(tree.value(node)) else [])
}
