// A document changes around a pattern, and the pattern still has to be found.
import treesketch { find }
import ./outline { Line, end_of, outline, tree_of }

// A new node goes in front of the one at `at`, and takes in that many siblings from there on. With
// none it's an unrelated leaf, and otherwise it's a wrapper. A new leaf can also be a last child.
type Change = wrap(u16, u8, u8) | append_child(u16, u8)

fn apply(edit lines: List<Line>, change: Change) {
  match change {
    :wrap(pick, siblings, label) => {
      at = Int(pick) % lines.size
      depth = lines[at].depth
      var end = at
      for _ in 0..if at == 0 { 1 } else { siblings % 4 } {
        if end < lines.size and lines[end].depth == depth { end = end_of(lines, end) }
      }

      for edit line in lines[at..end] { line.depth += 1 }
      lines.insert(at, Line { depth, label })
    }
    :append_child(pick, label) => {
      parent = Int(pick) % lines.size
      lines.insert(end_of(lines, parent), Line { depth: lines[parent].depth + 1, label })
    }
  }
}

// With only three kinds of node, the new ones often look like parts of the pattern.
fn is_alike(part: u8, node: u8) -> Bool { part % 3 == node % 3 }

test "adding nodes never loses the pattern" (
  root: u8,
  parts: List<(u8, u8)>,
  changes: List<Change>,
) {
  var document = outline(root, parts)
  pattern = tree_of(document)
  var count = find(pattern, pattern, is_alike).size
  expect count == 1

  for change in changes {
    apply(edit document, change)
    new_count = find(pattern, tree_of(document), is_alike).size
    expect new_count >= count
    count = new_count
  }
}
