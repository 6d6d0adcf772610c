// Searches documents of millions of nodes, including the shapes that would make a careless search
// overflow its stack or take quadratic time. It checks every node of every match, and how long the
// search took.
import random
import treesketch { Tree, find }
import ../tests/notation { nested, tree, wide }
import ../tests/plain
import ../tests/samples { numbered_tree, random_depths }
import ../tests/timing { Stopwatch, WrongAnswer, WrongCalls }

const size = 2_000_000

fn check<T>(
  case: Str,
  pattern: Tree<T>,
  document: Tree<T>,
  matches: fn(T, T) -> Bool,
  expected: [List<Int>],
) {
  // A part takes about 10 ms, so this leaves room for a slow machine, but not for quadratic time.
  watch = Stopwatch("{case}, with {pattern.size()} parts", 1s * pattern.size())
  var calls = 0
  found = find(pattern, document, (part, node) => {
    calls += 1
    matches(part, node)
  })

  watch.report()
  if found.map(one => one.nodes.map(Int)) != expected { fail WrongAnswer { case } }
  if calls != pattern.size() * document.size() { fail WrongCalls { case, calls } }
}

// In a pattern, a . matches any node.
fn search(case: Str, pattern: Tree<Char>, document: Tree<Char>, expected: [List<Int>]) {
  check(case, pattern, document, (part, node) => part == '.' or part == node, expected)
}

// No two branches of this document are alike, and the plain search says what's in them. A part
// passes on one node in `rarity`.
fn search_irregular(case: Str, pattern: [Int], rarity: Int) {
  var rng = random.new(rarity)
  document = random_depths(edit rng, size, 0.45)
  passing = List.filled_by(pattern.size, _ => List.filled_by(size, _ => rng.below(rarity) == 0))
  expected = plain.matches(pattern, document, (part, node) => passing[part][node])
  if expected.size < 100 { panic("the sample has too few matches to show anything") }

  check(
    case,
    numbered_tree(pattern),
    numbered_tree(document),
    (part, node) => passing[part][node],
    expected,
  )
}

fn numbers(from: Size, to: Size) -> List<Int> { List.filled_by(to - from, i => from + i) }

fn main() {
  offer = tree("s(h p p)")
  catalog = tree("x({"s(x(h) x(x(p) x p x) x)".repeat(size / 10)})")
  offers: List<List<Int>> =
    List.filled_by(size / 10, i => [10 * i + 1, 10 * i + 3, 10 * i + 6, 10 * i + 8])
  search("a catalog", offer, catalog, offers)
  search_irregular("irregular, with many matches", [0, 1, 2, 1, 1], 2)
  search_irregular("irregular, with few matches", [0, 1, 2, 2, 1, 2, 3], 12)

  // Every node of the chain could be the section, and all are far from the heading.
  search("deep", offer, tree(nested("s(", "hpp", ")", size)), [numbers(size - 1, size + 3)])
  search("deep, with no match", offer, tree(nested("s(", "php", ")", size)), [])
  search("wide, with no match", offer, tree("x({"s".repeat(size)} h p p)"), [])

  // A part that fits nowhere has a set of spots that's empty, but as long as the document.
  search("deep, with no heading", offer, tree(nested("s(", "pp", ")", size)), [])

  search("a wide pattern of wildcards", wide('.', 99), wide('x', size), [numbers(0, 100)])

  deep = tree(nested("x(", "", ")", size))
  wildcards = tree(nested(".(", "", ")", 100))
  search("a deep pattern of wildcards", wildcards, deep, [numbers(size - 100, size)])

  by_ids = Tree.of(1, id => if id < size { [id + 1] } else { [] })
  check("a chain of ids", Tree(1, [Tree(size)]), by_ids, (part, node) => part == node, [
    [0, size - 1],
  ])
  if by_ids.size() != size or by_ids.end(1) != size { fail WrongAnswer { case: "a chain of ids" } }
}
