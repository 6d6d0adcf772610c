// Compares the search with a slow model that follows the spec's words: it tries every way to delete
// nodes from the document, and sees whether the pattern is left. The plain search, which judges the
// larger documents, has to agree with it too.
import treesketch { find }
import ./plain
import ./outline { Line, all_outlines, end_of, outline, tree_of }

fn is_above(lines: [Line], upper: Int, lower: Int) -> Bool { upper < lower < end_of(lines, upper) }

// Returns every ascending list of `count` numbers below `bound`.
fn choices(count: Int, bound: Int) -> List<List<Int>> {
  if count == 0 { return [[]] }

  var all = List<List<Int>>()
  for last in 0..bound {
    for start in choices(count - 1, last) { all.push(start + [last]) }
  }

  all
}

// Once the other nodes are deleted, a node's depth is the number of its ancestors that were kept.
fn leaves_pattern(
  pattern: [Line],
  document: [Line],
  kept: [Int],
  matches: fn(u8, u8) -> Bool,
) -> Bool {
  every part, node in kept {
    matches(pattern[part].label, document[node].label)
      and pattern[part].depth == kept.count(other => is_above(document, other, node))
  }
}

// Returns how many nodes finish before this one: its descendants, and those to its left.
fn finish_rank(lines: [Line], node: Int) -> Int { end_of(lines, node) - 1 - lines[node].depth }

fn model(pattern: [Line], document: [Line], matches: fn(u8, u8) -> Bool) -> List<List<Int>> {
  ways = choices(pattern.size, document.size)
    .filter(kept => leaves_pattern(pattern, document, kept, matches))

  var results = List<List<Int>>()
  for branch in 0..document.size {
    if ways.any(way => is_above(document, branch, way[0])) { continue }

    // The match whose last part finishes first wins, and a tie goes to the part before that.
    here = ways.filter(way => way[0] == branch)
    last_first =
      List.filled_by(pattern.size, part => part).sorted_by(part => -finish_rank(pattern, part))
    if here.min_by(way => last_first.map(part => finish_rank(document, way[part]))) is some(way) {
      results.push(way)
    }
  }

  results
}

fn searched(pattern: [Line], document: [Line], matches: fn(u8, u8) -> Bool) -> List<List<Int>> {
  find(tree_of(pattern), tree_of(document), matches).map(found => found.nodes.map(Int))
}

fn plainly(pattern: [Line], document: [Line], matches: fn(u8, u8) -> Bool) -> List<List<Int>> {
  plain.matches(pattern.map(line => line.depth), document.map(line => line.depth), (part, node) => {
    matches(pattern[part].label, document[node].label)
  })
}

test "every small pattern and document of two labels agrees with the model" {
  set_time_limit(120s)
  documents = all_outlines(each(1..=5), 2)
  for pattern in all_outlines(each(1..=4), 2) {
    for document in documents {
      expected = model(pattern, document, (part, node) => part == node)
      expect searched(pattern, document, (part, node) => part == node) == expected
      expect plainly(pattern, document, (part, node) => part == node) == expected
    }
  }
}

test "every small pair of shapes agrees with the model, when any node matches" {
  set_time_limit(120s)
  documents = all_outlines(each(1..=8), 1)
  for pattern in all_outlines(each(1..=5), 1) {
    for document in documents {
      expected = model(pattern, document, (_, _) => true)
      expect searched(pattern, document, (_, _) => true) == expected
      expect plainly(pattern, document, (_, _) => true) == expected
    }
  }
}

// The model is exponential, so these bound its work.
type PatternLines = List<(u8, u8)> where it.size <= 4
type DocumentLines = List<(u8, u8)> where it.size <= 14

// A part's label picks one bit of a node's label, so this can be any test at all.
fn is_allowed(part: u8, node: u8) -> Bool { ((node >> (part % 8)) & 1) == 0 }

test "generated trees agree with the model" (parts: PatternLines, root: u8, nodes: DocumentLines) {
  pattern = outline(0, parts)
  document = outline(root, nodes)
  expected = model(pattern, document, is_allowed)
  expect searched(pattern, document, is_allowed) == expected
  expect plainly(pattern, document, is_allowed) == expected
}
