// How much room a group needs, for the claims on packing.

import ./shape { Node }
import ./shape_rules { children_of, members_of, parent_of }

// A node's own weight, and that of all that's below it.
pub spec fn whole_weight(nodes: [Node], id: Int) -> Int {
  claim result >= 0

  (nodes.get(id)?.weight else 0) + weight_below(nodes, id, id + 1)
}

// The whole weights of a node's children, counting only those whose ids are `from` or more.
pub spec fn weight_below(nodes: [Node], id: Int, from: Int) -> Int {
  claim result >= 0
  decreases max(nodes.size - from, 0)

  if not 0 <= from < nodes.size { return 0 }
  later = weight_below(nodes, id, from + 1)
  if parent_of(nodes, from) != id { return later }
  later + nodes[from].weight + weight_below(nodes, from, from + 1)
}

// The whole weight of each of a node's children, or none for one that's pinned.
pub spec fn weights_below(nodes: [Node], id: Int) -> [Int?] {
  children_of(nodes, id, nodes.size)
    .map(child => if nodes[child].is_pinned { none } else { some(whole_weight(nodes, child)) })
}

// The weight of the unpinned children that come just before the position `end`.
pub spec fn stretch_before(weights: [Int?], end: Int) -> Int {
  decreases max(end, 0)

  if 0 < end <= weights.size and weights[end - 1] is some(weight) {
    stretch_before(weights, end - 1) + weight
  } else {
    0
  }
}

// What the stretches need that a pinned child has ended, before the position `end`. Each needs a
// stub or its whole weight, whichever is less.
pub spec fn ended_need(weights: [Int?], stub_weight: Int, end: Int) -> Int {
  decreases max(end, 0)

  if not 0 < end <= weights.size { return 0 }
  ended_need(weights, stub_weight, end - 1)
    + if weights[end - 1] is none { min(stub_weight, stretch_before(weights, end - 1)) } else { 0 }
}

// The last child ends a stretch too.
pub spec fn stretches_need(weights: [Int?], stub_weight: Int) -> Int {
  ended_need(weights, stub_weight, weights.size)
    + min(stub_weight, stretch_before(weights, weights.size))
}

pub spec fn node_need(nodes: [Node], id: Int, stub_weight: Int) -> Int {
  (nodes.get(id)?.weight else 0) + stretches_need(weights_below(nodes, id), stub_weight)
}

// The room that a group needs when the tree is packed.
pub spec fn group_need(nodes: [Node], group: Int, stub_weight: Int) -> Int {
  members_of(nodes, group).sum(id => node_need(nodes, id, stub_weight))
}
