// A short way for tests to write trees. In "a(b c(d))", a has the children b and c.
import treesketch { Tree }

pub fn tree(text: Str) -> Tree<Char> {
  var rest = text.char_list().reversed()
  root = read_tree(edit rest)
  expect rest.is_empty()
  root
}

fn read_tree(edit rest: List<Char>) -> Tree<Char> {
  label = rest.pop() else panic("a label is missing")
  var children = List<Tree<Char>>()
  if rest.last() == '(' {
    while rest.pop() != ')' { children.push(read_tree(edit rest)) }
  }

  Tree(label, children)
}
