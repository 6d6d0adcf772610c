// Checks the rules in NOTES.md, without counting any copies. It writes patterns out with no marks
// or groups, and asks `find` about them.
import treesketch { find }
import ./marked { Entry, Sample, random_sample }
import ./samples { numbered_tree }

// Returns the core of one copy, with no nodes chosen.
fn core_of(sample: Sample, part: Int) -> List<Entry> {
  var entries: List<Entry> = [Entry { part, node: none }]
  for child in sample.pattern.children(part) {
    if not sample.allows(child, 0) { entries.append(core_of(sample, child)) }
  }

  entries
}

fn depth_without_groups(sample: Sample, part: Int) -> Int {
  parent = sample.pattern.parent(part) else return 0
  depth_without_groups(sample, parent) + if sample.is_group(parent) { 0 } else { 1 }
}

// Returns the nodes of each match of these copies, in which those that have a node keep it.
fn matches_of(sample: Sample, entries: [Entry]) -> List<List<Int>> {
  kept = entries.filter(entry => not sample.is_group(entry.part))
  pattern = numbered_tree(kept.map(entry => depth_without_groups(sample, entry.part)))
  all = find(pattern, sample.document, (at, node) => {
    sample.passing[kept[at].part][node] and (kept[at].node else node) == node
  })

  all.map(found => found.nodes.map(Int))
}

// Whether the entry at `at` is inside the copy at `outer`, given that those between them are.
fn is_inside(sample: Sample, entries: [Entry], outer: Int, at: Int) -> Bool {
  part = entries[outer].part
  entries.get(at) is some(entry) and part < entry.part < sample.pattern.end(part)
}

// Returns where each of the child's copies starts in the copy at `outer`, and then where they end.
fn boundaries(sample: Sample, entries: [Entry], outer: Int, child: Int) -> List<Int> {
  var starts = List<Int>(), at = outer + 1
  while is_inside(sample, entries, outer, at) and entries[at].part < sample.pattern.end(child) {
    if entries[at].part == child { starts.push(at) }
    at += 1
  }

  starts + [at]
}

fn check(sample: Sample) {
  // The branches are the core's.
  results = sample.searched()
  expect results.filter_map(entries => entries[0].node)
    == matches_of(sample, core_of(sample, 0)).map(nodes => nodes[0])

  for entries in results {
    // It's a true match, and the earliest in its branch.
    unplaced = entries[..1] + entries[1..].map(entry => Entry { ..entry, node: none })
    expect matches_of(sample, unplaced) == [entries.filter_map(entry => entry.node)]

    // Each count is allowed, and another copy is either not allowed or has no room anywhere.
    for outer, entry in entries {
      for child in sample.pattern.children(entry.part) {
        gaps = boundaries(sample, entries, outer, child)
        expect sample.allows(child, gaps.size - 1)
        if not sample.allows(child, gaps.size) { continue }
        for at in gaps {
          expect matches_of(sample, entries[..at] + core_of(sample, child) + entries[at..])
            .is_empty()
        }
      }
    }
  }
}

test "results keep the rules on documents of hundreds of nodes" (seed: Int) {
  set_time_limit(120s)
  check(random_sample(seed, 10, 200))
}

test "results keep the rules on thousands of small documents" {
  set_time_limit(120s)
  for seed in 0..3000 { check(random_sample(seed, 12, 30)) }
}
