// README.md says that a search takes two bits for each pair of a part and a node, and about 128
// bytes for each part, besides its results. This counts all that it asks for, even if that's freed.
import sim
import treesketch { Tree, find, find_copies, one }
import ./notation { sketch, tree, wide }

test "a search takes two bits of memory for each pair" {
  parts = each(2, 20)

  // A list that doubles as it grows wastes the most just past a power of two.
  nodes = each(100, 4096, 4097, 50_000, 65_537)
  pattern = wide('x', parts - 1)
  document = wide('x', nodes - 1)

  // Every pair passes, and every leaf is a spot for each leaf of the pattern, so no set is sparse.
  var count = 0
  bytes = sim.bytes_allocated(() => { count = find(pattern, document, (_, _) => true).size })
  expect count == 1
  expect bytes <= parts * nodes * 2 / 8 + parts * 128 + 256
}

fn bytes_for_ten_results(nodes: Size) -> Int {
  document = wide('x', nodes - 1)
  var count = 0
  bytes = sim.bytes_allocated(() => {
    count += find(Tree(0), document, (_, _) => true, limit: 10).size
    count += find_copies(one(0), document, (_, _) => true, limit: 10).size
  })

  expect count == 20
  bytes
}

test "a search that stops at its limit takes no memory for the rest of the document" {
  expect bytes_for_ten_results(65_537) == bytes_for_ten_results(100)
}

// The page has two short records and then `rest`, with that many leaves in place of its _.
fn bytes_for_two_records(rest: Str, leaves: Size) -> Int {
  page = tree("b(s(h p) s(h p) {rest.replace("_", "p".repeat(leaves))})")
  plain = tree("s(h p)")
  marked = sketch("s([h p+]+)")
  var count = 0
  bytes = sim.bytes_allocated(() => {
    count += find(plain, page, (part, node) => part == node, limit: 2).size
    count += find_copies(marked, page, (part, node) => part == node, limit: 2).size
  })

  expect count == 4
  bytes
}

test "nor does it for the rest of a record that it has begun to read" {
  rest = each("s(h _)", "s(_ h p)", "s(h p(_))", "s(s(h p) _)")
  expect bytes_for_two_records(rest, 10_000) == bytes_for_two_records(rest, 100)
}
