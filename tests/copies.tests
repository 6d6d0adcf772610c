import treesketch { find, find_copies }
import ./notation { sketch, tree }
import ./searches { Unreadable, copies_found }

test "an optional part leaves room" {
  expect copies_found("s(h p? p)", "b(s(h p p) s(h p) s(h))") == ["s1(h2 p3 p4)", "s5(h6 p7)"]

  roots = find_copies(sketch("s(h p? p)"), tree("b(s(h p p) s(h p) s(h))"), (a, b) => a == b)
  expect roots.map(root => root.branch()) == [1, 5]
  expect roots.map(root => root.copies(2).map(price => price.node())) == [[3], []]
  expect roots.map(root => root.copies(3).map(price => price.node())) == [[4], [7]]
  expect roots[1].copies(3)[0].branch() == 5
}

test "a repeated part leaves room, and its copies stay side by side" {
  expect copies_found("s(h p+ p)", "s(h p d(p p) p)") == ["s0(h1 p2 p4 p5 p6)"]
  expect copies_found("s(p*)", "s(p(p) p)") == ["s0(p2 p3)"]

  roots = find_copies(sketch("s(h p+ p)"), tree("s(h p d(p p) p)"), (a, b) => a == b)
  expect roots[0].copies(2).map(price => price.node()) == [2, 4, 5]
}

test "repeats nest" {
  expect copies_found("t(r(c+)+)", "t(r(c c) r d(r(c)))") == ["t0(r1(c2 c3) r6(c7))"]
}

test "a flat page is split into records" {
  expect copies_found("s([h p*]+)", "s(h p p h d(h p) p)") == ["s0([h1 p2 p3] [h4] [h6 p7 p8])"]
}

test "a record that lacks a required member takes it from a later one, as README.md warns" {
  page = "s(h p h x h h p p h x)"
  expect copies_found("s([h p+]+)", page) == ["s0([h1 p2] [h3 p7 p8])"]
  expect copies_found("s([h p* x?]+)", page) == ["s0([h1 p2] [h3 x4] [h5] [h6 p7 p8] [h9 x10])"]
}

test "an optional part is left out if it's in another order, as README.md warns" {
  expect copies_found("s([h p? x?]+)", "s(h x p)") == ["s0([h1 p3])"]
}

test "an inner section with a heading hides the records around it, as README.md warns" {
  expect copies_found("s([h p*]+)", "s(h p h p s(h))") == ["s5([h6])"]
}

test "an optional part is missed if its parent takes an inner node, as README.md warns" {
  expect copies_found("s(d(h p?))", "s(d(d(h) p))") == ["s0(d2(h3))"]
}

test "a group with no mark has one copy" {
  pattern = "s([h p?] k*)"
  document = "b(s(h p h p k) s(h))"
  expect copies_found(pattern, document) == ["s1([h2 p3] k6)", "s7([h8])"]

  groups = find_copies(sketch(pattern), tree(document), (part, node) => part == node)
    .flat_map(root => root.copies(1))
  expect groups.map(inner => (inner.node(), inner.branch())) == [(none, 1), (none, 7)]
}

test "groups nest" {
  expect copies_found("s([h [k p*]*]+)", "s(h k p k h p k p)")
    == ["s0([h1 [k2 p3] [k4]] [h5 [k7 p8]])"]
}

test "the left goes first, and a group is whole or absent" {
  expect copies_found("s(a? b?)", "s(b a)") == ["s0(a2)"]
  expect copies_found("s(h [a b]?)", "s(h a)") == ["s0(h1)"]
}

test "a group's copies are counted before its members, and those before what's to its right" {
  expect copies_found("s([p+]+)", "s(p p p)") == ["s0([p1] [p2] [p3])"]
  expect copies_found("s([h p*]+ k?)", "s(h p h k p)") == ["s0([h1 p2] [h3 p5])"]
  expect copies_found("s([k? h]+)", "s(h k h)") == ["s0([h1] [k2 h3])"]
  expect copies_found("s([k? h]?)", "s(h k h)") == ["s0([k2 h3])"]
}

test "the core chooses" {
  expect copies_found("s(h p?)", "s(s(h) p)") == ["s1(h2)"]
  expect copies_found("s(d(h p?))", "s(d(h) d(h p))") == ["s0(d1(h2))"]
  expect copies_found("s(h p+)", "s(h)").is_empty()
}

test "a limit gives the first few results" {
  expect copies_found("s(h p? p)", "b(s(h p p) s(h p) s(h p))", limit: 2)
    == ["s1(h2 p3 p4)", "s5(h6 p7)"]
}

test "a limit of 1 finds a document of one node" {
  expect copies_found("a(b*)", "a", limit: 1) == ["a0"]
}

test "a limit loses no copies from the end of the last result" {
  gap = each(0..40)
  expect copies_found("s(h p*)", "b(s(h {"x ".repeat(gap)}p) s(h))", limit: 1)
    == ["s1(h2 p{gap + 3})"]
}

test "the test is called once for each node and each part as written, and never for a group" {
  var pairs = List<Text>()
  _ = find_copies(sketch("a([b c*]+)"), tree("x(y z)"), (part, node) => {
    pairs.push("{part}{node}")
    true
  })

  expect pairs.sorted() == ["ax", "ay", "az", "bx", "by", "bz", "cx", "cy", "cz"]
}

test "a test's failure is passed on, even from an optional part" {
  expect find_copies(sketch("a(b?)"), tree("a(x y)"), (part, node) => {
    if part == 'b' and node == 'y' { fail Unreadable { asked: node } }
    part == node
  }) fails Unreadable { asked: 'y' }
}

fn fail_twice(part: Char, node: Char) -> Bool {
  if (part, node) is ('b', 'x') | ('a', 'y') { fail Unreadable { asked: (part, node) } }
  part == node
}

test "of two calls that would fail, the one for the earlier node fails either search" {
  document = tree("x(y z)")
  expect find(tree("a(b)"), document, fail_twice) fails Unreadable { asked: ('b', 'x') }
  expect find_copies(sketch("a([b]+)"), document, fail_twice) fails Unreadable { asked: ('b', 'x') }
}
