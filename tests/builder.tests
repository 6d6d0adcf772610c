import treesketch { Builder, Tree }
import ./notation { tree }
import ./outline { outline, tree_of }

test "a builder numbers its nodes as the tree does" {
  var builder = Builder('a')
  expect builder.open('b') == 1
  expect builder.leaf('c') == 2 and builder.current() == 1
  builder.close()
  expect builder.leaf('d') == 3 and builder.current() == 0
  expect builder.finish() == tree("a(b(c) d)")
}

test "the root can't be closed, and trying to changes nothing" {
  var builder = Builder('a')
  expect builder.close() fails :nothing_to_close
  builder.leaf('b')
  expect builder.finish() == tree("a(b)")
}

test "a tree that was cut off is refused" {
  var builder = Builder('a')
  builder.open('b')
  builder.open('c')
  builder.leaf('d')
  expect builder.finish() fails :left_open(2)
}

test "the failures say what went wrong" {
  expect "{treesketch.Unbalanced.nothing_to_close}" == "a node was closed, but none had been opened"
  expect "{treesketch.Unbalanced.left_open(2)}" == "node 2 was opened, but never closed"
}

test "a builder makes the same tree as nested calls do" (root: u8, rest: List<(u8, u8)>) {
  lines = outline(root, rest)
  var builder = Builder(root), depth = 0
  for line in lines[1..] {
    for _ in line.depth..=depth { builder.close() }
    builder.open(line.label)
    depth = line.depth
  }

  for _ in 0..depth { builder.close() }
  expect builder.finish() == tree_of(lines)
}
