// Finds the smallest branches of a document that contain a rough pattern tree.

pub module

part builder, find, patterns, reading, tree, proofs/tree

import ./copies { Copies }
import ./marks { Role, are_allowed, has_required_member }
import ./search { Problem }
import ./settle { all_copies, is_true_match }
import ./shape { Draft, Shape }
