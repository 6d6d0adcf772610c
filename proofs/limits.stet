// Why a limit gives the start of the whole list. Nothing here is compiled.

part of proved

// Whether the branch was kept, or the limit was reached before it.
spec fn is_kept_or_cut(kept: [Size], limit: Size, branch: Size) -> Bool {
  kept.has(branch) or (kept.size == limit and every other in kept { other < branch })
}

proof fn ascent_is_cut_short(kept: [Size], all: [Size], limit: Size) {
  require ascend(kept), ascend(all), kept.size <= limit
  require every branch in kept { all.has(branch) }
  require every branch in all { is_kept_or_cut(kept, limit, branch) }
  claim kept == all[..min(limit, all.size)]

  prove every at in 0..kept.size { at < all.size and all[at] == kept[at] }
}

// Two matches in one branch, of which neither finishes later, have the same nodes.
proof fn earliest_is_unique(
  pattern: Tree<Int>,
  document: Tree<Int>,
  first: [Size],
  second: [Size],
  stop: Size,
) {
  require first.size == pattern.size(),
    second.size == pattern.size(),
    stop <= pattern.size(),
    first[0] == second[0]
  require treesketch.finishes_no_later(pattern, document, first, second)
  require treesketch.finishes_no_later(pattern, document, second, first)
  decreases stop
  claim every part in 0..stop { first[part] == second[part] }

  if stop > 0 {
    earliest_is_unique(pattern, document, first, second, stop - 1)
  }
}

spec fn branches_of(results: [Copies]) -> [Size] { results.map(copies => copies.branch()) }

// Each search's results are rivals of the other's, so neither can have a smaller branch.
proof fn same_branches_are_kept(document: Shape, kept: [Copies], all: [Copies], limit: Size) {
  require every copies in kept { copies.is_no_deeper_than(all, document) }
  require every copies in all {
    copies.is_no_deeper_than(kept, document)
      or (kept.size == limit and copies.is_right_of(kept, document))
  }

  claim every copies in kept { branches_of(all).has(copies.branch()) }
  claim every copies in all { is_kept_or_cut(branches_of(kept), limit, copies.branch()) }
}
