// Searches documents of millions of nodes, including the shapes that would make a careless search
// overflow its stack or take quadratic time. It checks each answer, and how long it took.
import treesketch { Builder, Match, Tree, find }

const size = 2_000_000

data WrongAnswer { case: Text }
data TooSlow { case: Text }

fn search(case: Str, pattern: Tree<Char>, document: Tree<Char>, count: Int, last: [Size]) {
  start = Clock.monotonic()
  found: List<Match> = find(pattern, document, (part, node) => part == '*' or part == node)
  took = Clock.monotonic() - start

  Console.print("{case}: {pattern.size()} parts, {document.size()} nodes, {took.ms()} ms")
  if found.size != count or (found.last() is some(final) and final.nodes != last) {
    fail WrongAnswer { case }
  }

  // A part takes about 10 ms, so this leaves room for a slow machine, but not for quadratic time.
  if took > 1s * pattern.size() { fail TooSlow { case } }
}

fn numbers(from: Size, to: Size) -> List<Size> { List.filled_by(to - from, i => Size(from + i)) }

// One line of descent, with the given leaves at its foot.
fn chain(label: Char, length: Size, leaves: Str) -> Tree<Char> {
  var builder = Builder(label)
  for _ in 1..length { builder.open(label) }
  for leaf in leaves.chars { builder.leaf(leaf) }
  while builder.current() != 0 { builder.close() }
  builder.finish()
}

// Sections of ten nodes each: s(x(h) x(x(p) x p x) x).
fn catalog() -> Tree<Char> {
  prices = Tree('x', [Tree('x', [Tree('p')]), Tree('x'), Tree('p'), Tree('x')])
  section = Tree('s', [Tree('x', [Tree('h')]), prices, Tree('x')])
  Tree('x', List.filled(size / 10, section))
}

fn main() {
  offer = Tree('s', [Tree('h'), Tree('p'), Tree('p')])
  last = size - 9
  search("a catalog", offer, catalog(), size / 10, [last, last + 2, last + 5, last + 7])

  // Every node of the chain could be the section, and all are far from the heading.
  search("deep", offer, chain('s', size, "hpp"), 1, numbers(size - 1, size + 3))
  search("deep, with no match", offer, chain('s', size, "php"), 0, [])
  search("wide, with no match", offer, chain('x', 1, "s".repeat(size) + "hpp"), 0, [])

  wide = chain('x', 1, "x".repeat(size))
  search("a wide pattern of wildcards", chain('*', 1, "*".repeat(99)), wide, 1, numbers(0, 100))

  deep = chain('x', size, "")
  search("a deep pattern of wildcards", chain('*', 100, ""), deep, 1, numbers(size - 100, size))

  by_ids = Tree.of(1, id => if id < size { [id + 1] } else { [] })
  if by_ids.size() != size or by_ids.end(1) != size { fail WrongAnswer { case: "a chain of ids" } }
}
