// A short way for tests and scripts to write trees, of any size or depth. In "a(b c(d))", a has the
// children b and c. Each label is one character, so the spaces can be left out.
import treesketch { Mark, Pattern, Piece, Tree }
import ./samples { tree_by_depths }

pub data BadNotation { reason: Text }

pub fn tree(text: Str) -> Tree<Char> {
  items = items_of(text)
  if items.any(item => item.mark != :one) { fail BadNotation { reason: "a tree has no marks" } }
  labels = items.map(item => item.label else fail BadNotation { reason: "a tree has no groups" })
  tree_by_depths(items.map(item => item.depth), node => labels[node])
}

// A pattern can also have groups, as in "[a b]", and the marks ?, + and * after a part or a group.
pub fn sketch(text: Str) -> Pattern<Char> {
  items = items_of(text)
  tree_by_depths<Piece<Char>>(items.map(item => item.depth), part => match items[part].label {
    some(label) => :part(items[part].mark, label)
    none => :group(items[part].mark)
  })
}

// Returns a root with this many leaves, all with the same label.
pub fn wide(label: Char, leaves: Size) -> Tree<Char> { tree("{label}({"{label}".repeat(leaves)})") }

// Writes a line of descent, so `nested("a(", "b", ")", 2)` is "a(a(b))".
pub fn nested(opening: Str, inside: Str, closing: Str, depth: Size) -> Text {
  "{opening.repeat(depth)}{inside}{closing.repeat(depth)}"
}

// A group has no label.
data Item { label: Char?, depth: Int, mark: Mark = :one }

fn items_of(text: Str) -> List<Item> {
  // `latest` is the item that a mark or a ( would belong to.
  var items = List<Item>(), open = List<Size>(), latest: Size = 0
  for symbol in text.chars {
    match symbol {
      ' ' => {}
      '(' | '?' | '+' | '*' if items.is_empty() => fail BadNotation { reason: "a label is missing" }
      '(' => open.push(latest)
      ')' | ']' => latest = open.pop()
        else fail BadNotation { reason: "a bracket was never opened" }
      '?' => items[latest].mark = :optional
      '+' => items[latest].mark = :repeated
      '*' => items[latest].mark = :any_number
      else => {
        latest = items.size
        items.push(Item { label: if symbol == '[' { none } else { symbol }, depth: open.size })
        if symbol == '[' { open.push(latest) }
      }
    }
  }

  if not open.is_empty() { fail BadNotation { reason: "a bracket was never closed" } }
  if items.count(item => item.depth == 0) != 1 {
    fail BadNotation { reason: "there has to be one root" }
  }

  items
}
