// Cuts a weighted tree into the fewest connected pieces under a size limit, or into a given number
// of balanced ones, or packs it into pages that siblings share, and joins them again.

pub module

part src/tree, src/rows, src/piece, src/split, src/pack, src/lay_out
part src/runs, src/labels, src/join, src/join_error, src/numbers, src/assemble, src/faults
part src/rules, src/link_rules, src/pack_rules, src/row_rules
part proofs/walking, proofs/refusing, proofs/layout
part proofs/spreading, proofs/fitting
part proofs/numbering
part proofs/rejoining
part proofs/assembly
part proofs/mixing
part proofs/blaming
part proofs/editing
part proofs/listing
part proofs/reaching, proofs/laying, proofs/packing, proofs/needing

import bytes { Bytes }
import json { Json }
import ./proofs/greedy
import ./proofs/paging
import ./proofs/pending
import ./proofs/totals
import ./src/balanced { balanced_cuts }
import ./src/cut_rules
import ./src/fewest { fewest_cuts }
import ./src/groups { Groups, describe_group, first_heaviest, starts_just_at }
import ./src/need_rules
import ./src/needs { group_needs }
import ./src/pages { Entry, Limits }
import ./src/plan { Plan, plan_pages }
import ./src/shape
import ./src/shape_rules {
  are_children, children_of, group_of, group_weight, groups_fit, is_tree, members_of, parent_of,
  unpinned_total,
}

// A node's position in its tree. The root is 0, and a parent's id is less than its children's.
pub type Id = shape.Id

// How much room a node takes, in any unit. It may be 0.
pub type Weight = shape.Weight

// A node's parent, its weight, and whether its link to that parent must stay uncut.
pub type Node = shape.Node
