import ./tests/notation { sketch, tree }

test "parts and groups are numbered as they're written" {
  record = group(:repeated, [one('h'), any_number('p')])
  pattern =
    one('s', [record, optional('d', [one('k')]), repeated('r', [any_number('c', [one('x')])])])
  expect pattern == sketch("s([h p*]+ d(k)? r(c(x)*)+)")
  expect List.filled_by(pattern.size(), part => pattern.value(part)) == [
    :part(:one, 's'),
    :group(:repeated),
    :part(:one, 'h'),
    :part(:any_number, 'p'),
    :part(:optional, 'd'),
    :part(:one, 'k'),
    :part(:repeated, 'r'),
    :part(:any_number, 'c'),
    :part(:one, 'x'),
  ]
  expect pattern.children(0) == [1, 4, 6] and pattern.children(1) == [2, 3]
}

test "a root that's marked or is a group is refused" {
  expect checked_roles(sketch(each("s(h)+", "s?", "s(h)*"))) fails :root_is_marked
  expect checked_roles(sketch(each("[h p]", "[h]+"))) fails :root_is_group
}

test "a group with no required member is refused" {
  expect checked_roles(
    sketch(each("s([h? p*]+)", "s([])", "s([[h]?])", "s([d(h)*])"))
  ) fails :no_required_member(1)
  expect checked_roles(sketch("s(d([h [p?]])? [])")) fails :no_required_member(4)
}

test "a group's required member may repeat, or be a group" {
  _ = checked_roles(sketch(each("s([h? p+]*)", "s([[h]])", "s([p? [h]+]?)")))
}

fn spots(pattern: Str, document: Str) -> List<List<Size>> {
  parts = sketch(pattern)
  nodes = tree(document)
  problem = problem_of(
    parts,
    checked_roles(parts),
    nodes,
    (piece, node) => piece is :part(_, label) and label == node,
    none,
  )
  problem.all_spots().map(set => set.list())
}

test "a part's spots are where its own core fits" {
  expect spots("s(h p?)", "s(s(h) p)") == [[1], [2], [3]]
  expect spots("s(d(h+ p?)*)", "s(d(p) d(h))") == [[0], [3], [4], [2]]
  expect spots("s([h [k p]? p]+)", "x(s(p h) s(h p))") == [[4], [], [3, 5], [], [], [2, 6], [2, 6]]
}
