// Searches of trees that are written in the notation, and a failure for their tests.
import treesketch { Occurrence, Pattern, find, find_copies }
import ./notation { sketch, tree }

// A failure of the user's test, which says what that was asked about.
pub data Unreadable<T> { asked: T }

// Returns the nodes of each match that `find` gives. In a pattern, a . matches any node.
pub fn found(pattern: Str, document: Str, limit: Size? = none) -> List<List<Size>> {
  find(tree(pattern), tree(document), (part, node) => part == '.' or part == node, limit)
    .map(each_match => each_match.nodes)
}

// Writes each result of `find_copies` as its pattern would be written, with a label and a node for
// each copy.
pub fn copies_found(pattern: Str, document: Str, limit: Size? = none) -> List<Text> {
  parts = sketch(pattern)
  find_copies(parts, tree(document), (part, node) => part == node, limit)
    .map(root => written(parts, 0, root))
}

fn written(pattern: Pattern<Char>, part: Size, occurrence: Occurrence) -> Text {
  inside = pattern.children(part)
    .flat_map(child => occurrence.copies(child).map(inner => written(pattern, child, inner)))
    .join(" ")
  :part(_, label) = pattern.value(part) else {
    expect occurrence.node() is none
    return "[{inside}]"
  }

  node = occurrence.node() else panic("a part has a node")
  if inside.is_empty() { "{label}{node}" } else { "{label}{node}({inside})" }
}
