// Collects copies from documents of millions of nodes, including the shapes that would make a
// careless search overflow its stack or take quadratic time. It checks the number of copies of each
// part, each copy's node, and how long it took to find and read them.
import treesketch { Occurrence, find_copies }
import ../tests/notation { nested, sketch, tree }
import ../tests/timing { Stopwatch, WrongAnswer, WrongCalls }

const records = 500_000

// A part has this many copies in all, spread evenly over its parent's. They're `step` nodes apart.
data Expected { count: Size, first: Size? = none, step: Size = 0 }

fn spaced(first: Size, step: Size) -> Expected { Expected { count: records, first, step } }
fn only(node: Size) -> Expected { Expected { count: 1, first: node } }

const absent = Expected { count: 0 }
const each_record = Expected { count: records }

fn check(case: Str, pattern_text: Str, document_text: Str, expected: [Expected]) {
  pattern = sketch(pattern_text)
  document = tree(document_text)
  var calls = 0
  watch = Stopwatch(case)
  var copies = List.filled(pattern.size(), List<Occurrence>())
  copies[0] = find_copies(pattern, document, (part, node) => {
    calls += 1
    part == node
  })

  var tested_parts = 0
  for part, wanted in expected {
    if pattern.value(part) is :part(_, _) { tested_parts += 1 }
    if pattern.parent(part) is some(parent) {
      lists = copies[parent].map(outer => outer.copies(part))
      if lists.any(list => list.size * lists.size != wanted.count) { fail wrong(case, part) }

      copies[part] = lists.flat_map(list => list)
    }

    nodes = List.filled_by(wanted.count, i => wanted.first.map(first => first + i * wanted.step))
    if copies[part].map(inner => inner.node().map(Int)) != nodes { fail wrong(case, part) }
  }

  if calls != tested_parts * document.size() { fail WrongCalls { case, calls } }
  watch.report()
}

fn wrong(case: Str, part: Int) -> WrongAnswer { WrongAnswer { case: "{case}, part {part}" } }

fn flat_page() {
  case = "a flat page"
  pattern = sketch("s([h p*]+)")
  page = tree("s({"hpp".repeat(records)})")
  watch = Stopwatch(case)
  [root] = find_copies(pattern, page, (part, node) => part == node) else fail wrong(case, 0)
  offers = root.copies(1)
  if root.branch() != 0 or offers.size != records { fail wrong(case, 1) }
  for i, offer in offers {
    if offer.copies(2).map(h => h.node()) != [3 * i + 1] { fail wrong(case, 2) }
    if offer.copies(3).map(p => p.node()) != [3 * i + 2, 3 * i + 3] { fail wrong(case, 3) }
  }

  watch.report()
}

// Reading one child mustn't walk through the copies of the others.
fn footer_of_each_price() {
  case = "a footer that's read for each price"
  page = tree("s({"p".repeat(records)} f)")
  watch = Stopwatch(case)
  roots = find_copies(sketch("s(p+ f)"), page, (part, node) => part == node)
  if roots[0].copies(1).count(_ => roots[0].copies(2)[0].node() == records + 1) != records {
    fail wrong(case, 2)
  }

  watch.report()
}

fn main() {
  flat_page()
  footer_of_each_price()

  // Each record looks for a part whose only spots are far away, at both ends of the page.
  check("a rare optional part", "s(a [h k?]+ z)", "s(k a {"hxxxxxxx".repeat(records)} z k)", [
    only(0),
    only(2),
    each_record,
    spaced(3, 8),
    absent,
    only(8 * records + 3),
  ])

  check("a group that's never whole", "s([h [k p]*]+)", "s({"hppp".repeat(records)})", [
    only(0),
    each_record,
    spaced(1, 4),
    absent,
    absent,
    absent,
  ])

  check("many branches", "s(h k? p+)", "x({"s(h x p)".repeat(records)})", [
    spaced(1, 4),
    spaced(2, 4),
    absent,
    spaced(4, 4),
  ])

  check("a deep document", "s(p*)", "s({nested("p(", "", ")", 4 * records)})", [
    only(0),
    only(4 * records),
  ])

  check(
    "deeply nested parts",
    "s({nested("s(", "", ")+", 5000)})",
    nested("s(", "", ")", 5001),
    List.filled_by(5001, only),
  )

  check(
    "deeply nested groups",
    "s({nested("[", "p", "]+", records)})",
    "s(p p p)",
    [only(0)]
      + List.filled(records, Expected { count: 3 })
      + [Expected { count: 3, first: 1, step: 1 }],
  )
}
