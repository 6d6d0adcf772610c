// Compares `find_copies` with a slow model that follows README.md's three steps word for word. To
// see whether there's room, it tries every node for every part.
import ./marked { Entry, Sample, random_sample }

// Returns the parts that stand side by side in the core of one copy.
fn core_of(sample: Sample, part: Int) -> List<Int> {
  if sample.is_group(part) { required_of(sample, sample.pattern.children(part)) } else { [part] }
}

fn required_of(sample: Sample, siblings: [Size]) -> List<Int> {
  siblings.filter(part => not sample.allows(part, 0)).flat_map(part => core_of(sample, part))
}

fn core_fits(sample: Sample, part: Int, node: Int) -> Bool {
  children = required_of(sample, sample.pattern.children(part))
  sample.passing[part][node] and has_room(sample, children, node + 1, sample.document.end(node))
}

fn has_room(sample: Sample, parts: [Int], from: Int, to: Int) -> Bool {
  if parts.is_empty() { return true }
  for node in from..to {
    if core_fits(sample, parts[0], node)
        and has_room(sample, parts[1..], sample.document.end(node), to) {
      return true
    }
  }

  false
}

// Steps 1 and 2. Adds the siblings' copies to `counted`, and leaves room inside the node for
// `after`.
fn count(sample: Sample, siblings: [Size], node: Int, edit counted: List<Int>, after: [Int]) {
  for i, part in siblings {
    before = counted.filter(earlier => not sample.is_group(earlier))
    rest = required_of(sample, siblings[i + 1..]) + after
    var copies = 0
    while sample.allows(part, copies + 1)
        and has_room(
          sample,
          before + cores(sample, part, copies + 1) + rest,
          node + 1,
          sample.document.end(node),
        ) {
      copies += 1
    }

    for later in reverse 0..copies {
      counted.push(part)
      if sample.is_group(part) {
        count(
          sample,
          sample.pattern.children(part),
          node,
          edit counted,
          cores(sample, part, later) + rest,
        )
      }
    }
  }
}

fn cores(sample: Sample, part: Int, copies: Int) -> List<Int> {
  List.filled(copies, part).flat_map(same => core_of(sample, same))
}

fn settled(sample: Sample, part: Int, node: Int) -> List<Entry> {
  document = sample.document
  var counted = List<Int>()
  count(sample, sample.pattern.children(part), node, edit counted, [])

  // Step 3. Of nodes that end together, the innermost closes first.
  var entries: List<Entry> = [Entry { part, node }], from = node + 1
  for child in counted {
    if sample.is_group(child) {
      entries.push(Entry { part: child, node: none })
      continue
    }

    chosen = places(sample, child, from, document.end(node))
        .min_by(lower => (document.end(lower), -lower))
      else panic("there was room")
    entries.append(settled(sample, child, chosen))
    from = document.end(chosen)
  }

  entries
}

fn places(sample: Sample, part: Int, from: Int, to: Int) -> List<Int> {
  List.filled_by(to - from, i => from + i).filter(node => core_fits(sample, part, node))
}

fn model(sample: Sample) -> List<List<Entry>> {
  places(sample, 0, 0, sample.document.size())
    .filter(branch => places(sample, 0, branch + 1, sample.document.end(branch)).is_empty())
    .map(branch => settled(sample, 0, branch))
}

test "generated patterns agree with the model" (seed: Int) {
  drawn = random_sample(seed, 10, 16)
  expect drawn.searched() == model(drawn)
}

test "thousands of small patterns agree with the model, and many have groups that repeat and nest" {
  set_time_limit(120s)
  var several = 0, repeating = 0, nested = 0
  for seed in 0..20_000 {
    drawn = random_sample(seed, 8, 13)
    results = drawn.searched()
    expect results == model(drawn)

    groups =
      (results.first() else continue).filter(entry => entry.node is none).map(entry => entry.part)
    if results.size > 1 { several += 1 }
    if Set.of(groups).size < groups.size { repeating += 1 }
    if groups.any(part => drawn.pattern.parent(part) is some(parent) and groups.has(parent)) {
      nested += 1
    }
  }

  expect several >= 200 and repeating >= 200 and nested >= 50
}
