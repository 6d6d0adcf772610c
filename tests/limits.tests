import treesketch { Tree, find, find_copies }
import ./notation { sketch, tree }
import ./searches { Unreadable, found }

const sections = "b(s(h p) s(h) s(h d(p)) s(h p))"

test "a limit gives the first few results" {
  expect found("s(h p)", sections, 1) == [[1, 2, 3]]
  expect found("s(h p)", sections, 2) == [[1, 2, 3], [6, 7, 9]]
}

test "if there are no more results than the limit, it gives them all" {
  expect found("s(h p)", sections, each(3, 10, 1 << 56)) == [[1, 2, 3], [6, 7, 9], [10, 11, 12]]
  expect found("s(h p)", "b(s(h) s(p h))", 1).is_empty()
  expect found("a", "a", 1) == [[0]]
}

test "a limit of 0 gives nothing, and never calls the test" {
  expect find(tree("s(h p)"), tree("s(h p)"), (_, _) => panic("it was called"), limit: 0).is_empty()
  expect find_copies(sketch("s(h p)"), tree("s(h p)"), (_, _) => panic("it was called"), limit: 0)
    .is_empty()
}

test "a branch isn't a result if a smaller one turns up late inside it" {
  gap = each(0..40)
  expect found("s(p)", "s(p {"x ".repeat(gap)}s(p))", 1) == [[gap + 2, gap + 3]]
}

// Returns the first ten branches of s(h p), where one b holds it many times over. Each node's value
// is its number.
fn first_ten(is_unreadable: fn(Int) -> Bool) -> List<Size> {
  page = Tree(0, List.filled_by(100, i => Tree(3 * i + 1, [Tree(3 * i + 2), Tree(3 * i + 3)])))
  all = find(Tree(0, [Tree(1), Tree(2)]), page, (part, node) => {
    if is_unreadable(node) { fail Unreadable { asked: node } }
    node > 0 and (node - 1) % 3 == part
  }, limit: 10)

  all.map(one => one.branch())
}

test "a failure far down the page is never met" {
  expect first_ten(node => node >= 62) == [1, 4, 7, 10, 13, 16, 19, 22, 25, 28]
}

test "a failure before the last result ends is passed on" {
  bad = each(2, 30)
  expect first_ten(node => node == bad) fails Unreadable { asked } and asked == bad
}
