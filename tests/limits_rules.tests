// Checks NOTES.md's rules for limits on random searches, against the same search with no limit.
import random
import treesketch { Tree, find, find_copies }
import ./marked { Entry, Sample, random_sample }

// `plain` searches by `find`, for the sample's pattern without its marks and with groups as parts.
type Kind = plain | marked

fn search<E>(
  sample: Sample,
  kind: Kind,
  limit: Size?,
  passes: fn(Int, Int) -> Bool fails E,
) -> List<List<Entry>> {
  match kind {
    :marked => find_copies(sample.pattern, sample.document, passes, limit)
      .map(root => sample.entries(0, root))
    :plain => {
      parts = Tree<Int>.of(0, part => sample.pattern.children(part).map(Int))
      find(parts, sample.document, passes, limit)
        .map(found => List.filled_by(parts.size(), part => Entry { part, node: found.nodes[part] }))
    }
  }
}

data Call { part: Int, node: Int }

// Returns whether the search had to stop short of the document's end.
fn check(seed: Int, kind: Kind) -> Bool {
  var rng = random.new(seed)
  sample = random_sample(rng.below(1 << 30), 6, 400)
  all = search(sample, kind, none, (part, node) => sample.passing[part][node])
  limit = rng.between(1, all.size + 1)

  var calls = List<Call>()
  first = search(sample, kind, limit, (part, node) => {
    calls.push(Call { part, node })
    sample.passing[part][node]
  })

  expect first == all.first_items(limit)
  expect Set.of(calls).size == calls.size

  // Any of those calls can fail the search, even one that was only reading ahead.
  bad = rng.choice(calls) else panic("the test is asked about the root")
  expect search(sample, kind, limit, (part, node) => {
    if bad == (Call { part, node }) { fail bad }
    sample.passing[part][node]
  }) fails Call(failure) and failure == bad

  if first.size < limit { return false }
  allowed = 2 * sample.document.end(first[limit - 1][0].node else panic("the root has a node"))
  expect calls.all(call => call.node < allowed)
  allowed < sample.document.size()
}

test "a search with a limit keeps the rules" (seed: Int, kind: Kind) { _ = check(seed, kind) }

test "thousands of them do, and many have to stop early" {
  set_time_limit(120s)
  kind = each(Kind.all)
  expect List.filled_by(3000, seed => check(seed, kind)).count(stopped => stopped) >= 200
}
