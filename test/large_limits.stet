// Gives both searches a limit on documents of millions of nodes. It checks every node of each
// result, how far and how often the test was asked, and how long the search took.
import treesketch { Tree, find, find_copies, one, repeated }
import ../tests/notation { nested, sketch, tree }
import ../tests/timing { Stopwatch, TooSlow, WrongAnswer }

const records = 500_000

data AskedTooFar { case: Text, node: Int }
data AskedTwice { case: Text, node: Int }

// Searches for s(h p) by `find`, or for s(h p+) by `find_copies`. Each part's and node's value is
// its number.
fn search<E>(
  page: Tree<Size>,
  is_marked: Bool,
  limit: Size,
  matches: fn(Int, Size) -> Bool fails E,
) -> List<List<Size>> {
  if not is_marked {
    return find(Tree(0, [Tree(1), Tree(2)]), page, matches, limit).map(found => found.nodes)
  }

  find_copies(one(0, [one(1), repeated(2)]), page, matches, limit)
    .map(root => ([root] + root.copies(1) + root.copies(2)).filter_map(inner => inner.node()))
}

fn check(name: Str, page: Tree<Char>, limit: Size, expected: [List<Size>]) {
  numbers = Tree<Size>.of(0, node => page.children(node))
  allowed = if expected.size == limit { 2 * page.end(expected[limit - 1][0]) } else { page.size() }
  for is_marked in [false, true] {
    case = "{name}, by {if is_marked { "find_copies" } else { "find" }}"
    var asked = List.filled(page.size(), [false; 3])
    watch = Stopwatch(case)
    found = search(numbers, is_marked, limit, (part, node) => {
      if node >= allowed { fail AskedTooFar { case, node } }
      if replace(edit asked[node][part], true) { fail AskedTwice { case, node } }
      page.value(node) == ['s', 'h', 'p'][part]
    })

    watch.report()
    if found != expected { fail WrongAnswer { case } }
  }
}

fn first_offers(count: Size) -> List<List<Size>> {
  List.filled_by(count, i => [3 * i + 1, 3 * i + 2, 3 * i + 3])
}

fn check_short_record_before_long_one() {
  case = "a short record before a long one, a thousand times"
  pattern = sketch("s(h p {"k?".repeat(100)})")
  page = tree("b(s(hp) s(hp{"x".repeat(2_000_000)}))")
  watch = Stopwatch(case)
  for _ in 0..1000 {
    [root] = find_copies(pattern, page, (part, node) => part == node, limit: 1)
      else fail WrongAnswer { case }
    inside =
      pattern.children(0).flat_map(part => root.copies(part)).filter_map(inner => inner.node())
    if root.branch() != 1 or inside != [2, 3] { fail WrongAnswer { case } }
    watch.check()
  }

  watch.report()
}

// Times both searches, with parts of every kind. The best of many tries ignores a busy machine.
fn best_time(page: Tree<Char>, limit: Size) -> Duration {
  case = "a timed search"
  plain = tree("s(h p)")
  marked = sketch("s(k? [h p(k*)+ k?]+)")

  var times = List<Duration>()
  for _ in 0..20 {
    watch = Stopwatch(case)

    // One search is only a few ticks of the clock.
    for _ in 0..25 {
      count = find(plain, page, (part, node) => part == node, limit).size
        + find_copies(marked, page, (part, node) => part == node, limit).size
      if count != 2 * limit { fail WrongAnswer { case } }
    }

    times.push(watch.elapsed())
  }

  times.min() else panic("there were tries")
}

// Puts a wide or a deep run of nodes at each _, which comes after the last result that's wanted.
// Making that run 5,000 times as long mustn't slow the searches down.
fn check_unasked_nodes_take_no_time(limit: Size) {
  results = "s(hp)".repeat(limit)
  for rest in ["_", "s(_hp)", "s(h(_)p)", "s(h_p)", "s(hp(_))", "s(hp_)", "s(hp_hp)", "s(s(hp)_)"] {
    for (opening, closing) in [("x", ""), ("hpk", ""), ("s(hp)", ""), ("p(", ")"), ("s(hp", ")")] {
      [short, long] = [100, 500_000].map(count => {
        run = nested(opening, "", closing, count)
        best_time(tree("b(s({results}{rest.replace("_", run)}))"), limit)
      }) else panic("there are two sizes")

      if long > short * 5 {
        fail TooSlow { case: "{results} and {rest}, full of {opening}: {long} against {short}" }
      }
    }
  }
}

fn main() {
  offers = tree("b({"s(hp)".repeat(records)})")
  check("the first ten", offers, 10, first_offers(10))
  check("the first third", offers, records / 3, first_offers(records / 3))
  check("fewer than the limit", offers, records + 1, first_offers(records))

  late = tree("b({"s(h)".repeat(records)} s(hp))")
  check("a late result", late, 1, [[1_000_001, 1_000_002, 1_000_003]])

  // Each section looks like a result, until the one inside it has been read.
  deep = tree("b({nested("s(hp", "", ")", records)})")
  check("ever smaller branches", deep, 1, [[3 * records - 2, 3 * records - 1, 3 * records]])

  // The outer section passes the root's test, and doesn't end until the page does.
  wrapped = tree("b(s({"s(hp)".repeat(records)}))")
  check("a wrapped page", wrapped, 1, [[2, 3, 4]])

  check_short_record_before_long_one()

  // These stop reading at different places in the record that comes next.
  for limit in [1, 2, 3] { check_unasked_nodes_take_no_time(limit) }
}
