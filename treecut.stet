// Cuts a weighted tree into the fewest connected pieces under a size limit, or into a given number
// of balanced ones, or packs it into pages that siblings share, and joins them again.

pub module

// Each job lists its code, then the terms that its claims use, and then its lemmas.

// Building a tree.
part src/tree, src/rows
part src/row_rules
part proofs/rows/walk, proofs/rows/refusals

// Pieces and their labels, which the other jobs share.
part src/piece, src/labels
part src/rules, src/link_rules
part proofs/piece/links, proofs/piece/fit, proofs/piece/each_node_once, proofs/labels/entries

// Splitting.
part src/split
part proofs/split/pieces

// Packing.
part src/pack, src/lay_out
part src/pack_rules
part proofs/needs/lower_bound, proofs/lay_out/steps, proofs/lay_out/packing

// Joining.
part src/join, src/join_error, src/numbers, src/assemble, src/runs, src/faults
part proofs/join/edits, proofs/join/size, proofs/numbers/lost_or_repeated
part proofs/assemble/any_pieces, proofs/assemble/whole_pieces, proofs/assemble/mixed_pieces
part proofs/runs/spreading, proofs/faults/blame

import bytes { Bytes }
import json { Json }
import ./proofs/fewest/greedy
import ./proofs/lay_out/pending
import ./proofs/needs/totals
import ./proofs/pages/paging
import ./src/balanced { balanced_cuts }
import ./src/cut_rules
import ./src/fewest { fewest_cuts }
import ./src/groups { Groups, describe_group, first_heaviest, starts_just_at }
import ./src/need_rules
import ./src/needs { group_needs }
import ./src/pages { Entry, Limits }
import ./src/plan { Plan, plan_pages }
import ./src/shape
import ./src/shape_rules {
  are_children, children_of, group_of, group_weight, groups_fit, is_tree, members_of, parent_of,
  unpinned_total,
}

// A node's position in its tree. The root is 0, and a parent's id is less than its children's.
pub type Id = shape.Id

// How much room a node takes, in any unit. It may be 0.
pub type Weight = shape.Weight

// A node's parent, its weight, and whether its link to that parent must stay uncut.
pub type Node = shape.Node
