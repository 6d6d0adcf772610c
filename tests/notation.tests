// A short way for tests to write trees. In "a(b c(d))", a has the children b and c.
import treesketch { Mark, Pattern, Tree, any_number, group, one, optional, repeated }

pub fn tree(text: Str) -> Tree<Char> {
  var rest = text.char_list().reversed()
  root = read_tree(edit rest)
  expect rest.is_empty()
  root
}

fn read_tree(edit rest: List<Char>) -> Tree<Char> {
  label = rest.pop() else panic("a label is missing")
  var children = List<Tree<Char>>()
  if rest.last() == '(' {
    while rest.pop() != ')' { children.push(read_tree(edit rest)) }
  }

  Tree(label, children)
}

// A pattern can also have groups, as in "[a b]", and the marks ?, + and * after a part or a group.
pub fn sketch(text: Str) -> Pattern<Char> {
  var rest = text.char_list().reversed()
  root = read_sketch(edit rest)
  expect rest.is_empty()
  root
}

fn read_sketch(edit rest: List<Char>) -> Pattern<Char> {
  if rest.is_empty() { panic("a label is missing") }
  label = if rest.last() == '[' { none } else { rest.pop() }
  var children = List<Pattern<Char>>()
  if skip(edit rest, '(') or skip(edit rest, '[') {
    while not skip(edit rest, if label is none { ']' } else { ')' }) {
      children.push(read_sketch(edit rest))
      _ = skip(edit rest, ' ')
    }
  }

  mark = read_mark(edit rest)
  value = label else return group(mark, children)
  match mark {
    :one => one(value, children)
    :optional => optional(value, children)
    :repeated => repeated(value, children)
    :any_number => any_number(value, children)
  }
}

fn read_mark(edit rest: List<Char>) -> Mark {
  if skip(edit rest, '?') { return :optional }
  if skip(edit rest, '+') { return :repeated }
  if skip(edit rest, '*') { :any_number } else { :one }
}

fn skip(edit rest: List<Char>, wanted: Char) -> Bool {
  if rest.last() != wanted { return false }
  _ = rest.pop()
  true
}
