// Random patterns with marks and groups, and a flat form of their results.
import random
import treesketch { Builder, Mark, Occurrence, Pattern, Piece, Tree, find_copies }
import ./samples { numbered_tree, random_depths }

// Each part's and node's value is its number, and `passing[part][node]` is the test.
pub data Sample { pattern: Pattern<Int>, document: Tree<Int>, passing: List<List<Bool>> }

// A result is a list of these, with each copy before those that are inside it.
pub data Entry { part: Int, node: Int? }

pub fn random_sample(seed: Int, most_parts: Size, most_nodes: Size) -> Sample {
  var rng = random.new(seed)
  shape =
    numbered_tree(random_depths(edit rng, rng.between(2, most_parts), 0.2 + 0.6 * rng.float()))
  document = numbered_tree(random_depths(edit rng, rng.between(2, most_nodes), 0.6 * rng.float()))
  marks = List.filled_by(shape.size(), _ => Mark.all[rng.below(4)])

  var builder = Builder<Piece<Int>>(:part(:one, 0))
  for part in 1..shape.size() {
    while shape.parent(part) != builder.current() { builder.close() }
    can_be_group = shape.children(part).any(member => marks[member] is :one | :repeated)
    builder.open(
      if can_be_group and rng.chance(0.7) { :group(marks[part]) } else { :part(marks[part], part) }
    )
  }

  while builder.current() != 0 { builder.close() }

  var passing = List<List<Bool>>()
  for _ in marks {
    share = rng.choice([1.0, 0.8, 0.5, 0.3, 0.1]) else panic("the list isn't empty")
    passing.push(List.filled_by(document.size(), _ => rng.chance(share)))
  }

  // The smallest branches seldom have room for many copies, so some samples have just one large
  // one.
  if rng.chance(0.5) {
    passing[0] = List.filled_by(document.size(), node => node == 0)
  }

  Sample { pattern: builder.finish(), document, passing }
}

pub fn Sample.searched(self) -> List<List<Entry>> {
  find_copies(@pattern, @document, (part, node) => @passing[part][node])
    .map(root => @entries(0, root))
}

pub fn Sample.entries(self, part: Int, occurrence: Occurrence) -> List<Entry> {
  var entries: List<Entry> = [Entry { part, node: occurrence.node().map(Int) }]
  for child in @pattern.children(part) {
    for inner in occurrence.copies(child) { entries.append(@entries(child, inner)) }
  }

  entries
}

pub fn Sample.is_group(self, part: Int) -> Bool { @pattern.value(part) is :group(_) }

pub fn Sample.allows(self, part: Int, count: Int) -> Bool {
  match @pattern.value(part) {
    :part(mark, _) | :group(mark) => match mark {
      :one => count == 1
      :optional => count <= 1
      :repeated => count >= 1
      :any_number => true
    }
  }
}
