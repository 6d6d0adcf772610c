// Compares the search with the plain one, on documents that the model can't reach. The search keeps
// 64 nodes to a word and remembers the gaps between its spots, and only these exercise that.
import random
import treesketch { find }
import ./plain
import ./samples { numbered_tree, random_depths }

// Checks one random pattern and document, and returns the number of matches.
fn compare(seed: Int) -> Int {
  var rng = random.new(seed)
  pattern = random_depths(edit rng, rng.between(1, 10), rng.float())
  document = random_depths(edit rng, rng.between(16, 600), 0.1 + 0.6 * rng.float())

  // Some parts pass almost everywhere, and some so rarely that whole words are empty.
  var passing = List<List<Bool>>()
  for _ in pattern {
    share = rng.choice([1.0, 0.9, 0.5, 0.5, 0.2, 0.05, 0.01]) else panic("the list isn't empty")
    passing.push(List.filled_by(document.size, _ => rng.chance(share)))
  }

  found = find(numbered_tree(pattern), numbered_tree(document), (part, node) => passing[part][node])
  expected = plain.matches(pattern, document, (part, node) => passing[part][node])
  expect found.map(one => one.nodes.map(Int)) == expected
  found.size
}

test "documents of hundreds of nodes agree with the plain search" (seed: Int) { _ = compare(seed) }

test "those documents often have no match, one match and many" {
  counts = List.filled_by(200, seed => compare(seed))
  expect counts.count(n => n == 0) >= 20
  expect counts.count(n => n == 1) >= 10
  expect counts.count(n => n >= 5) >= 20
}
