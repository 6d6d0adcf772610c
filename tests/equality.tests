// Two trees are == if they have the same shape and equal values. Other tests rest on that.
import treesketch { Builder, Tree }
import ./notation { tree }
import ./outline { all_outlines, outline, tree_of }

test "trees that differ in their shape, a value or their size are unequal" {
  original = tree("a(b(c) d)")
  expect original == tree("a(b(c) d)")
  expect original != tree(each("a(b c d)", "a(b(c d))", "a(b c(d))", "a(b(c(d)))"))
  expect original != tree(each("x(b(c) d)", "a(b(x) d)", "a(b(c) x)", "a(d b(c))"))
  expect original != tree(each("a", "a(b(c))", "a(b(c) d d)"))
}

test "two small trees are equal just when their outlines are" {
  outlines = [1, 2, 3, 4].flat_map(size => all_outlines(size, 2))
  for first in outlines {
    for second in outlines {
      expect (tree_of(first) == tree_of(second)) == (first == second)
    }
  }
}

test "one changed value anywhere makes a tree unequal" (rest: List<(u8, u8)>, pick: u16) {
  lines = outline(0, rest)
  var changed = copy lines
  changed[Int(pick) % lines.size].label +%= 1
  expect tree_of(changed) != tree_of(lines)
}

test "equality doesn't depend on how a tree was made" {
  var builder = Builder(1)
  builder.leaf(2)
  builder.leaf(3)
  followed = Tree.of(1, id => if id == 1 { [2, 3] } else { [] })
  expect builder.finish() == followed and followed == Tree(1, [Tree(2), Tree(3)])
}
