// Trees for generated tests. An outline lists a tree's nodes in document order, each with its
// depth, as a table of contents does.
import treesketch { Tree }

pub data Line { depth: Int, label: u8 }

// Makes an outline of any list, by letting each line after the root go at most one level deeper
// than the one before it.
pub fn outline(root: u8, rest: [(u8, u8)]) -> List<Line> {
  var lines: List<Line> = [Line { depth: 0, label: root }]
  for (rise, label) in rest {
    deepest = lines[lines.size - 1].depth + 1
    lines.push(Line { depth: deepest - Int(rise) % deepest, label })
  }

  lines
}

// Returns every outline of this many lines, whose labels are below `labels`.
pub fn all_outlines(size: Int, labels: u8) -> List<List<Line>> {
  if size == 0 { return [[]] }

  var outlines = List<List<Line>>()
  for start in all_outlines(size - 1, labels) {
    depths = if start.last() is some(line) { (1, line.depth + 1) } else { (0, 0) }
    for depth in depths.0..=depths.1 {
      for label in 0..labels { outlines.push(start + [Line { depth, label }]) }
    }
  }

  outlines
}

// Returns the first line that comes after this one and isn't indented under it.
pub fn end_of(lines: [Line], at: Int) -> Int {
  var end = at + 1
  while end < lines.size and lines[end].depth > lines[at].depth { end += 1 }
  end
}

pub fn tree_of(lines: [Line], root: Int = 0) -> Tree<u8> {
  var children = List<Tree<u8>>()
  for at in root + 1..end_of(lines, root) {
    if lines[at].depth == lines[root].depth + 1 { children.push(tree_of(lines, at)) }
  }

  Tree(lines[root].label, children)
}
