// A tree without its values, which is all that choosing the cuts needs.

pub type Id = Size
pub type Weight = Int where it >= 0

// A pinned node always stays in the same piece as its parent. Only the root has no parent.
pub data Node { parent: Id?, weight: Weight, is_pinned: Bool }

// The root comes first, and every other node comes after its parent. So a loop that runs backward
// goes from the leaves upward, and nothing has to recurse, however deep the tree is.
pub spec fn is_tree(nodes: [Node]) -> Bool {
  nodes.size > 0
    and nodes[0].parent is none
    and not nodes[0].is_pinned
    and every id in 1..nodes.size { nodes[id].parent is some(parent) and parent < id }
}
