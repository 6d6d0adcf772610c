import treesketch { Tree, find }
import ./notation { tree }
import ./searches { Unreadable, found }

test "wrappers and extra siblings are skipped" {
  expect found("s(h p p)", "s(h p p)") == [[0, 1, 2, 3]]
  expect found("s(h p p)", "x(s(x x(h(x)) x(x(p) x p) x))") == [[1, 4, 8, 10]]
}

test "left-to-right order is kept" {
  expect found("s(h p)", "s(p h)").is_empty()
  expect found("s(h p)", "s(p h p)") == [[0, 2, 3]]
}

test "ancestry is neither lost nor added" {
  expect found("s(h(p))", "s(h p)").is_empty()
  expect found("s(h p)", "s(h(p))").is_empty()
  expect found("s(h(p) p)", "s(h(p p))").is_empty()
  expect found("s(h p)", "x(s(h) p)").is_empty()
}

test "no node stands for two parts" {
  expect found("s(p p)", "s(p)").is_empty()
  expect found("a(a)", "a").is_empty()
  expect found(".(. .)", "a(b(c))").is_empty()
}

test "only the smallest branches are returned" {
  expect found("a", "a(a(a) b a)") == [[2], [4]]
  expect found("s(p)", "s(p s(p) p)") == [[2, 3]]
  expect found("s(p)", "x(s(p) x(x(s(p))))") == [[1, 2], [5, 6]]
}

test "an inner branch that has only some of the pattern doesn't hide the outer one" {
  expect found("s(h p)", "s(s(h) s(p))") == [[0, 2, 4]]
}

test "the match that finishes earliest is returned" {
  expect found("s(p p)", "s(p p p)") == [[0, 1, 2]]
  expect found("s(a(b))", "s(a a(b) a(b))") == [[0, 2, 3]]
  expect found("s(p)", "s(p(p) p)") == [[0, 2]]
  expect found("a(b(c))", "a(b(c b(c)))") == [[0, 3, 4]]
}

test "the first node that passes is passed over if it leaves no room" {
  expect found("s(a b)", "s(a(a b))") == [[0, 2, 3]]
}

test "a pattern's values can be of another type than a document's" {
  at_least = Tree(0, [Tree(4), Tree(2)])
  words = Tree("list", [Tree("to"), Tree("three"), Tree("a"), Tree("be")])
  [only] = find(at_least, words, (size, word) => word.size >= size) else panic("not one match")
  expect only.branch() == 0
  expect only.nodes.map(node => words.value(node)) == ["list", "three", "be"]
}

test "the test is called once for each pair" {
  var pairs = List<Text>()
  _ = find(tree("a(b)"), tree("x(y z)"), (part, node) => {
    pairs.push("{part}{node}")
    true
  })

  expect pairs.sorted() == ["ax", "ay", "az", "bx", "by", "bz"]
}

test "a test's failure is passed on" {
  expect find(tree("a"), tree("a(x a)"), (part, node) => {
    if node == 'x' { fail Unreadable { asked: node } }
    part == node
  }) fails Unreadable { asked: 'x' }
}
