// Finds the smallest branches of a document that contain a rough pattern tree.
//
// Users import this module, and can use whatever its parts mark `pub`. The two searches are in
// find.stet and find_copies.stet.

pub module

part builder, find, find_copies, occurrence, patterns, reading, tree, proofs/tree

import ./marks { Role, are_allowed, has_required_member }
import ./search { Problem }
import ./settle { all_copies, is_true_match }
import ./shape { Draft, Shape }
import ./written_out { Copies }

// This alias is here, and not in find.stet, so that `stet doc` lists its field and method.

// One place where a pattern was found. `nodes[part]` is the document's node for that part of the
// pattern, and `branch()` is the first of those, which the pattern's root matched.
pub type Match = search.Match
