import treesketch { Builder, Tree }
import ./outline { outline, tree_of }

test "a builder numbers its nodes as the tree does" {
  var builder = Builder('a')
  expect builder.open('b') == 1
  expect builder.leaf('c') == 2 and builder.current() == 1
  builder.close()
  expect builder.leaf('d') == 3 and builder.current() == 0
  expect builder.finish() == Tree('a', [Tree('b', [Tree('c')]), Tree('d')])
}

test "the root can't be closed, and trying to changes nothing" {
  var builder = Builder('a')
  expect builder.close() fails :nothing_to_close
  builder.leaf('b')
  expect builder.finish() == Tree('a', [Tree('b')])
}

test "a tree that was cut off is refused" {
  var builder = Builder('a')
  builder.open('b')
  builder.open('c')
  builder.leaf('d')
  expect builder.finish() fails :left_open(2)
}

test "the failures say what went wrong" {
  expect "{treesketch.Unbalanced.nothing_to_close}" == "a node was closed, but none had been opened"
  expect "{treesketch.Unbalanced.left_open(2)}" == "node 2 was opened, but never closed"
}

test "a builder makes the same tree as nested calls do" (root: u8, rest: List<(u8, u8)>) {
  lines = outline(root, rest)
  var builder = Builder(root), depth = 0
  for line in lines[1..] {
    for _ in line.depth..=depth { builder.close() }
    builder.open(line.label)
    depth = line.depth
  }

  for _ in 0..depth { builder.close() }
  expect builder.finish() == tree_of(lines)
}

type Event = open(u8) | leaf(u8) | close

// This reads the tree back node by node, so it doesn't rest on `==`.
test "a builder agrees with a stack of open nodes, however its calls pair up" (
  events: List<Event>,
  closes_the_rest: Bool,
) {
  var builder = Builder(u8(0)), open: List<Size> = [0]
  var values: List<u8> = [0], parents: List<Size?> = [none]
  for event in events {
    match event {
      :open(value) | :leaf(value) => {
        node = if event is :open(_) { builder.open(value) } else { builder.leaf(value) }
        expect node == values.size
        values.push(value)
        parents.push(open.last())
        if event is :open(_) { open.push(node) }
      }
      :close if open.size == 1 => expect builder.close() fails :nothing_to_close
      :close => {
        builder.close()
        _ = open.pop()
      }
    }

    expect builder.current() == open.last()
  }

  if open.size > 1 and not closes_the_rest {
    expect builder.finish() fails :left_open(node) and node == open.last()
    return
  }

  for _ in 1..open.size { builder.close() }
  built = builder.finish()
  expect List.filled_by(built.size(), node => built.value(node)) == values
  expect List.filled_by(built.size(), node => built.parent(node)) == parents
}
