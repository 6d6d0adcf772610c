// How patterns with marks and groups are written, and which of them are refused.
import treesketch { BadPattern, any_number, find_copies, group, one, optional, repeated }
import ./notation { sketch, tree }

test "parts and groups are numbered as they're written" {
  record = group(:repeated, [one('h'), any_number('p')])
  pattern =
    one('s', [record, optional('d', [one('k')]), repeated('r', [any_number('c', [one('x')])])])
  expect pattern == sketch("s([h p*]+ d(k)? r(c(x)*)+)")
  expect List.filled_by(pattern.size(), part => pattern.value(part)) == [
    :part(:one, 's'),
    :group(:repeated),
    :part(:one, 'h'),
    :part(:any_number, 'p'),
    :part(:optional, 'd'),
    :part(:one, 'k'),
    :part(:repeated, 'r'),
    :part(:any_number, 'c'),
    :part(:one, 'x'),
  ]
  expect pattern.children(0) == [1, 4, 6] and pattern.children(1) == [2, 3]
}

// Returns why the pattern is refused, which has to happen before the test is called.
fn refusal(pattern: Str) -> BadPattern {
  limit = each<Size?>(none, 0, 1)
  _ = find_copies(
    sketch(pattern),
    tree("s(h p)"),
    (_, _) => panic("it was called"),
    limit,
  ) catch BadPattern(reason) {
    return reason
  }

  panic("the pattern was accepted")
}

test "a root that's marked or is a group is refused" {
  expect refusal(each("s(h)+", "s?", "s(h)*")) == :root_is_marked
  expect refusal(each("[h p]", "[h]+")) == :root_is_group
}

test "a group with no required member is refused" {
  expect refusal(each("s([h? p*]+)", "s([])", "s([[h]?])", "s([d(h)*])")) == :no_required_member(1)
}

test "of several faults, the first is reported" {
  expect refusal("[p?]+") == :root_is_group
  expect refusal("s([p?])+") == :root_is_marked
  expect refusal("s(d([h [p?]])? [])") == :no_required_member(4)
}

test "a refusal says why" {
  expect "{refusal("s(h)+")}".contains("root is optional or repeated")
  expect "{refusal("[h p]")}".contains("root is a group")
  expect "{refusal("s([])")}".contains("part 1 of the pattern is a group with no required member")
}

test "a group's required member may repeat, or be a group" {
  pattern = sketch(each("s([h? p+]*)", "s([[h]])", "s([p? [h]+]?)"))
  expect find_copies(pattern, tree("s(h p)"), (part, node) => part == node).size == 1
}
