test "text that isn't a tree is refused" {
  expect tree(each("", "(", "?", "a)", "a(b", "a b", "a(b?)", "a([b])")) fails BadNotation { .. }
}
