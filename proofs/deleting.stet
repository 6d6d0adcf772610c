// Why a match is the same as what deleting nodes leaves. Nothing here is compiled.

part of proved

proof fn deleting_keeps_ancestry(document: Tree<Int>, kept: [Size], pattern: Tree<Int>) {
  require leaves_shape(document, kept, pattern)
  claim every lower in 0..kept.size {
    every upper in 0..kept.size {
      pattern.is_above(upper, lower) == document.is_above(kept[upper], kept[lower])
    }
  } by {
    keeps_ancestors(document, kept, pattern, lower)
  }
}

proof fn keeps_ancestors(document: Tree<Int>, kept: [Size], pattern: Tree<Int>, part: Size) {
  require leaves_shape(document, kept, pattern), part < kept.size
  decreases part
  claim every upper in 0..kept.size {
    pattern.is_above(upper, part) == document.is_above(kept[upper], kept[part])
  }

  if pattern.parent(part) is some(parent) { keeps_ancestors(document, kept, pattern, parent) }
}
