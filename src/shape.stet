// A tree without its values, which is all that choosing the cuts needs.

pub type Id = Size
pub type Weight = Int where it >= 0

// A `proved require` has to use this in place of `Int.max_value()`. With the call, it's only proved
// given that the call returns, which isn't enough for a caller's `must not panic`.
pub const max_weight: Weight = Int.max_value()

// A pinned node always stays in the same piece as its parent. Only the root has no parent.
pub data Node { parent: Id?, weight: Weight, is_pinned: Bool }

// The root comes first, and every other node comes after its parent. So a loop that runs backward
// goes from the leaves upward, and nothing has to recurse, however deep the tree is.
pub spec fn is_tree(nodes: [Node]) -> Bool {
  nodes.size > 0
    and nodes[0].parent is none
    and not nodes[0].is_pinned
    and every id in 1..nodes.size { nodes[id].parent is some(parent) and parent < id }
}

// The weights add up to an Int, so no sum of some of them can overflow.
pub spec fn has_int_total(nodes: [Node]) -> Bool { nodes.sum(node => node.weight) <= max_weight }

// The claims speak of a way to cut a tree as a list `starts`, indexed by Id, that says which nodes
// start a piece. The root always does, and any other node does if the link to its parent is cut.
// Every division into connected pieces is one of these.
pub spec fn is_cutting(nodes: [Node], starts: [Bool]) -> Bool {
  starts.size == nodes.size
    and starts.size > 0
    and starts[0]
    and every id in 0..nodes.size { not (nodes[id].is_pinned and starts[id]) }
}

pub spec fn piece_total(starts: [Bool]) -> Int { starts.count(is_start => is_start) }

// Each of the listed nodes starts a piece.
pub spec fn starts_at(starts: [Bool], listed: [Int]) -> Bool {
  every id in listed { starts.get(id) == true }
}

// A node's parent, or -1 if it has none.
pub spec fn parent_of(nodes: [Node], id: Int) -> Int {
  claim result == -1 or 0 <= result < id < nodes.size

  if 0 <= id < nodes.size and nodes[id].parent is some(parent) and parent < id {
    parent
  } else {
    -1
  }
}

// The top node of the piece that a node is in.
pub spec fn top_of(nodes: [Node], starts: [Bool], id: Int) -> Int {
  claim result <= id and (id < 0 or result >= 0)
  decreases max(id, 0)

  parent = parent_of(nodes, id)
  if parent < 0 or starts.get(id) == true { id } else { top_of(nodes, starts, parent) }
}

pub spec fn piece_weight(nodes: [Node], starts: [Bool], top: Int) -> Int {
  range_list(0, nodes.size)
    .sum(id => if top_of(nodes, starts, id) == top { nodes[id].weight } else { 0 })
}

// No piece weighs more than the capacity.
pub spec fn fits(nodes: [Node], starts: [Bool], capacity: Int) -> Bool {
  every top in 0..nodes.size { piece_weight(nodes, starts, top) <= capacity }
}

// The top node of the uncuttable group that a node is in.
pub spec fn group_of(nodes: [Node], id: Int) -> Int {
  claim result <= id and (id < 0 or result >= 0)
  claim if is_tree(nodes) and 0 <= id < nodes.size { not nodes[result].is_pinned }
  decreases max(id, 0)

  parent = parent_of(nodes, id)
  if parent >= 0 and nodes[id].is_pinned { group_of(nodes, parent) } else { id }
}

pub spec fn group_weight(nodes: [Node], group: Int) -> Int {
  claim result >= 0

  range_list(0, nodes.size)
    .sum(id => if group_of(nodes, id) == group { nodes[id].weight } else { 0 })
}

// The group that a group hangs from. It's -1 for the root, and for a node that's pinned.
pub spec fn group_above(nodes: [Node], id: Int) -> Int {
  claim result == -1 or 0 <= result < id < nodes.size

  parent = parent_of(nodes, id)
  if parent < 0 or nodes[id].is_pinned { -1 } else { group_of(nodes, parent) }
}

pub spec fn groups_fit(nodes: [Node], capacity: Int) -> Bool {
  every group in 0..nodes.size { group_weight(nodes, group) <= capacity }
}

// No way of cutting the tree at each of the listed nodes keeps every piece within the capacity.
pub spec fn nothing_fits(nodes: [Node], listed: [Int], capacity: Int) -> Bool {
  every other: List<Bool> {
    not (is_cutting(nodes, other) and starts_at(other, listed) and fits(nodes, other, capacity))
  }
}

// Any such way that does keep within it makes at least `count` pieces.
pub spec fn needs_pieces(nodes: [Node], listed: [Int], capacity: Int, count: Int) -> Bool {
  every other: List<Bool> {
    if is_cutting(nodes, other) and starts_at(other, listed) and fits(nodes, other, capacity) {
      count <= piece_total(other)
    }
  }
}

// Whatever limit some way of making at most `count` pieces can meet, these cuts meet too.
pub spec fn is_lightest(nodes: [Node], starts: [Bool], count: Int) -> Bool {
  every other: List<Bool> {
    every limit: Int {
      if is_cutting(nodes, other) and piece_total(other) <= count and fits(nodes, other, limit) {
        fits(nodes, starts, limit)
      }
    }
  }
}

// The number of groups.
pub spec fn unpinned_total(nodes: [Node]) -> Int { nodes.count(node => not node.is_pinned) }

// A node's children, among the ids before `end`.
pub spec fn children_of(nodes: [Node], id: Int, end: Int) -> [Int] {
  claim every child in result { 0 <= child < end and parent_of(nodes, child) == id }
  claim every child in 0..end {
    if parent_of(nodes, child) == id { result.has(child) }
  }

  claim every j in 0..result.size {
    every i in 0..j { result[i] < result[j] }
  }

  claim if id >= 0 and end <= id + 1 { result.size == 0 }
  decreases max(end, 0)

  if end <= 0 { return [] }
  earlier = children_of(nodes, id, end - 1)
  if parent_of(nodes, end - 1) == id { earlier + [end - 1] } else { earlier }
}

// `children` lists just each node's children.
pub spec fn are_children(nodes: [Node], children: [List<Id>]) -> Bool {
  children.size == nodes.size
    and every id, listed in children { listed == children_of(nodes, id, nodes.size) }
}

pub spec fn members_of(nodes: [Node], group: Int) -> [Int] {
  range_list(0, nodes.size).filter(id => group_of(nodes, id) == group)
}

// `members` lists just each group's nodes.
pub spec fn are_members(nodes: [Node], members: [List<Id>]) -> Bool {
  members.size == nodes.size
    and every group, listed in members { listed == members_of(nodes, group) }
}

// A node's own weight, and that of all that's below it.
pub spec fn whole_weight(nodes: [Node], id: Int) -> Int {
  claim result >= 0

  (nodes.get(id)?.weight else 0) + weight_below(nodes, id, id + 1)
}

// The whole weights of a node's children, counting only those whose ids are `from` or more.
pub spec fn weight_below(nodes: [Node], id: Int, from: Int) -> Int {
  claim result >= 0
  decreases max(nodes.size - from, 0)

  if not 0 <= from < nodes.size { return 0 }
  later = weight_below(nodes, id, from + 1)
  if parent_of(nodes, from) != id { return later }
  later + nodes[from].weight + weight_below(nodes, from, from + 1)
}

// The whole weight of each of a node's children, or none for one that's pinned.
pub spec fn weights_below(nodes: [Node], id: Int) -> [Int?] {
  children_of(nodes, id, nodes.size)
    .map(child => if nodes[child].is_pinned { none } else { some(whole_weight(nodes, child)) })
}

// The weight of the unpinned children that come just before the position `end`.
pub spec fn stretch_before(weights: [Int?], end: Int) -> Int {
  decreases max(end, 0)

  if 0 < end <= weights.size and weights[end - 1] is some(weight) {
    stretch_before(weights, end - 1) + weight
  } else {
    0
  }
}

// What the stretches need that a pinned child has ended, before the position `end`. Each needs a
// stub or its whole weight, whichever is less.
pub spec fn ended_need(weights: [Int?], stub_weight: Int, end: Int) -> Int {
  decreases max(end, 0)

  if not 0 < end <= weights.size { return 0 }
  ended_need(weights, stub_weight, end - 1)
    + if weights[end - 1] is none { min(stub_weight, stretch_before(weights, end - 1)) } else { 0 }
}

// The last child ends a stretch too.
pub spec fn stretches_need(weights: [Int?], stub_weight: Int) -> Int {
  ended_need(weights, stub_weight, weights.size)
    + min(stub_weight, stretch_before(weights, weights.size))
}

pub spec fn node_need(nodes: [Node], id: Int, stub_weight: Int) -> Int {
  (nodes.get(id)?.weight else 0) + stretches_need(weights_below(nodes, id), stub_weight)
}

// The room that a group needs when the tree is packed.
pub spec fn group_need(nodes: [Node], group: Int, stub_weight: Int) -> Int {
  members_of(nodes, group).sum(id => node_need(nodes, id, stub_weight))
}
