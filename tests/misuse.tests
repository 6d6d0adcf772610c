// A number that isn't one of a tree's nodes panics, and never gets an answer.
import sim
import tasks
import treesketch { Tree, find_copies }
import ./notation { sketch, tree }

type Reader = value | parent | children | end

fn read(tree: Tree<Char>, reader: Reader, node: Int) {
  match reader {
    :value => _ = tree.value(node)
    :parent => _ = tree.parent(node)
    :children => _ = tree.children(node)
    :end => _ = tree.end(node)
  }
}

test "a number that isn't one of a tree's nodes panics" {
  document = tree(each("a", "a(b(c) d)"))
  reader = each(Reader.all)
  outside = each(-1, document.size(), document.size() + 1, 1 << 32, Int.max_value())

  // The nodes at both ends can be read, so it's the number that causes the panic.
  tasks.isolated(() => read(document, reader, 0))
  tasks.isolated(() => read(document, reader, document.size() - 1))

  sim.allow_panics(1)
  expect tasks.isolated(() => read(document, reader, outside)) fails tasks.StopReport {
    reason: :panic,
    ..,
  }
}

test "asking a copy for a part that isn't its child panics" {
  roots = find_copies(sketch("s([h(k?) p?]+ d?)"), tree("s(h(k))"), (part, node) => part == node)
  offer = roots[0].copies(1)[0]
  expect offer.copies(2).size == 1 and offer.copies(4).is_empty()

  other = each(-1, 0, 1, 3, 5, 6, Int.max_value())
  sim.allow_panics(2)
  expect tasks.isolated(() => offer.copies(other).size) fails tasks.StopReport {
    reason: :panic,
    ..,
  }

  expect tasks.isolated(() => roots[0].copies(0).size) fails tasks.StopReport { reason: :panic, .. }
}
