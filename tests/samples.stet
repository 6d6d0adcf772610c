// Trees of any size that are given by their depths, for the tests and the scripts.
import random { Rng }
import treesketch { Builder, Tree }

// Returns the depth of each node, in document order. `nesting` is the chance that a node is the
// child of the one before it. The others climb a level or two, so the depth stays small if it's
// under a half.
pub fn random_depths(edit rng: Rng, size: Size, nesting: F64) -> List<Int> {
  var depths: List<Int> = [0], depth = 0
  for _ in 1..size {
    depth = if rng.chance(nesting) { depth + 1 } else { max(depth - rng.below(3), 1) }
    depths.push(depth)
  }

  depths
}

// Returns a tree with these depths, in which each node's value is its number.
pub fn numbered_tree(depths: [Int]) -> Tree<Int> { tree_by_depths(depths, node => node) }

pub fn tree_by_depths<T>(depths: [Int], value_of: fn(Int) -> T) -> Tree<T> {
  var builder = Builder(value_of(0))
  for node in 1..depths.size {
    for _ in depths[node]..=depths[node - 1] { builder.close() }
    builder.open(value_of(node))
  }

  while builder.current() != 0 { builder.close() }
  builder.finish()
}
