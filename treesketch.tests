import ./tests/notation { sketch, tree }

fn spots(pattern: Str, document: Str) -> List<List<Size>> {
  parts = sketch(pattern)
  nodes = tree(document)
  problem = problem_of(
    parts,
    checked_roles(parts),
    nodes,
    (piece, node) => piece is :part(_, label) and label == node,
    none,
  )
  problem.all_spots().map(set => set.list())
}

test "a part's spots are where its own core fits" {
  expect spots("s(h p?)", "s(s(h) p)") == [[1], [2], [3]]
  expect spots("s(d(h+ p?)*)", "s(d(p) d(h))") == [[0], [3], [4], [2]]
  expect spots("s([h [k p]? p]+)", "x(s(p h) s(h p))") == [[4], [], [3, 5], [], [], [2, 6], [2, 6]]
}
