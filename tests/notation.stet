// A short way for tests and scripts to write trees, of any size or depth. In "a(b c(d))", a has the
// children b and c. Each label is one character, so the spaces can be left out.
import treesketch { Mark, Pattern, Piece, Tree }
import ./samples { tree_by_depths }

pub fn tree(text: Str) -> Tree<Char> {
  read(text, item => {
    if item.label is some(label) and item.mark == :one { return label }
    panic("only a sketch has marks and groups")
  })
}

// A pattern can also have groups, as in "[a b]", and the marks ?, + and * after a part or a group.
pub fn sketch(text: Str) -> Pattern<Char> {
  read<Piece<Char>>(text, item => match item.label {
    some(label) => :part(item.mark, label)
    none => :group(item.mark)
  })
}

// Returns a root with this many leaves, all with the same label.
pub fn wide(label: Char, leaves: Size) -> Tree<Char> { tree("{label}({"{label}".repeat(leaves)})") }

// Writes a line of descent, so `nested("a(", "b", ")", 2)` is "a(a(b))".
pub fn nested(opening: Str, inside: Str, closing: Str, depth: Size) -> Text {
  "{opening.repeat(depth)}{inside}{closing.repeat(depth)}"
}

// A group has no label.
data Item { label: Char?, depth: Int, mark: Mark = :one }

fn read<T>(text: Str, value_of: fn(Item) -> T) -> Tree<T> {
  // `latest` is the item that a mark or a ( would belong to.
  var items = List<Item>(), open = List<Size>(), latest: Size = 0
  for symbol in text.chars {
    match symbol {
      ' ' => {}
      '(' => open.push(latest)
      ')' | ']' => latest = open.pop() else panic("a bracket was never opened")
      '?' => items[latest].mark = :optional
      '+' => items[latest].mark = :repeated
      '*' => items[latest].mark = :any_number
      else => {
        latest = items.size
        items.push(Item { label: if symbol == '[' { none } else { symbol }, depth: open.size })
        if symbol == '[' { open.push(latest) }
      }
    }
  }

  if not open.is_empty() { panic("a bracket was never closed") }
  tree_by_depths(items.map(item => item.depth), at => value_of(items[at]))
}
