// A tree's parents, children and uncuttable groups, for the claims.

import ./shape { Id, Node, max_weight }

// The root comes first, and every other node comes after its parent. So a loop that runs backward
// goes from the leaves upward, and nothing has to recurse, however deep the tree is.
pub spec fn is_tree(nodes: [Node]) -> Bool {
  nodes.size > 0
    and nodes[0].parent is none
    and not nodes[0].is_pinned
    and every id in 1..nodes.size { nodes[id].parent is some(parent) and parent < id }
}

// The weights add up to an Int, so no sum of some of them can overflow.
pub spec fn has_int_total(nodes: [Node]) -> Bool { nodes.sum(node => node.weight) <= max_weight }

// A node's parent, or -1 if it has none.
pub spec fn parent_of(nodes: [Node], id: Int) -> Int {
  claim result == -1 or 0 <= result < id < nodes.size

  if 0 <= id < nodes.size and nodes[id].parent is some(parent) and parent < id {
    parent
  } else {
    -1
  }
}

// The top node of the uncuttable group that a node is in.
pub spec fn group_of(nodes: [Node], id: Int) -> Int {
  claim result <= id and (id < 0 or result >= 0)
  claim if is_tree(nodes) and 0 <= id < nodes.size { not nodes[result].is_pinned }
  decreases max(id, 0)

  parent = parent_of(nodes, id)
  if parent >= 0 and nodes[id].is_pinned { group_of(nodes, parent) } else { id }
}

pub spec fn group_weight(nodes: [Node], group: Int) -> Int {
  claim result >= 0

  range_list(0, nodes.size)
    .sum(id => if group_of(nodes, id) == group { nodes[id].weight } else { 0 })
}

// The group that a group hangs from. It's -1 for the root, and for a node that's pinned.
pub spec fn group_above(nodes: [Node], id: Int) -> Int {
  claim result == -1 or 0 <= result < id < nodes.size

  parent = parent_of(nodes, id)
  if parent < 0 or nodes[id].is_pinned { -1 } else { group_of(nodes, parent) }
}

pub spec fn groups_fit(nodes: [Node], capacity: Int) -> Bool {
  every group in 0..nodes.size { group_weight(nodes, group) <= capacity }
}

// The number of groups.
pub spec fn unpinned_total(nodes: [Node]) -> Int { nodes.count(node => not node.is_pinned) }

// A node's children, among the ids before `end`.
pub spec fn children_of(nodes: [Node], id: Int, end: Int) -> [Int] {
  claim every child in result { 0 <= child < end and parent_of(nodes, child) == id }
  claim every child in 0..end {
    if parent_of(nodes, child) == id { result.has(child) }
  }

  claim every j in 0..result.size {
    every i in 0..j { result[i] < result[j] }
  }

  claim if id >= 0 and end <= id + 1 { result.size == 0 }
  decreases max(end, 0)

  if end <= 0 { return [] }
  earlier = children_of(nodes, id, end - 1)
  if parent_of(nodes, end - 1) == id { earlier + [end - 1] } else { earlier }
}

// `children` lists just each node's children.
pub spec fn are_children(nodes: [Node], children: [List<Id>]) -> Bool {
  children.size == nodes.size
    and every id, listed in children { listed == children_of(nodes, id, nodes.size) }
}

pub spec fn members_of(nodes: [Node], group: Int) -> [Int] {
  range_list(0, nodes.size).filter(id => group_of(nodes, id) == group)
}

// `members` lists just each group's nodes.
pub spec fn are_members(nodes: [Node], members: [List<Id>]) -> Bool {
  members.size == nodes.size
    and every group, listed in members { listed == members_of(nodes, group) }
}
