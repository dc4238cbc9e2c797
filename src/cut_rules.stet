// Ways to cut a tree, and what makes one the best, for the claims on splitting.

import ./shape { Node }
import ./shape_rules { parent_of }

// The claims speak of a way to cut a tree as a list `starts`, indexed by Id, that says which nodes
// start a piece. The root always does, and any other node does if the link to its parent is cut.
// Every division into connected pieces is one of these.
pub spec fn is_cutting(nodes: [Node], starts: [Bool]) -> Bool {
  starts.size == nodes.size
    and starts.size > 0
    and starts[0]
    and every id in 0..nodes.size { not (nodes[id].is_pinned and starts[id]) }
}

pub spec fn piece_total(starts: [Bool]) -> Int { starts.count(is_start => is_start) }

// Each of the listed nodes starts a piece.
pub spec fn starts_at(starts: [Bool], listed: [Int]) -> Bool {
  every id in listed { starts.get(id) == true }
}

// The top node of the piece that a node is in.
pub spec fn top_of(nodes: [Node], starts: [Bool], id: Int) -> Int {
  claim result <= id and (id < 0 or result >= 0)
  decreases max(id, 0)

  parent = parent_of(nodes, id)
  if parent < 0 or starts.get(id) == true { id } else { top_of(nodes, starts, parent) }
}

pub spec fn piece_weight(nodes: [Node], starts: [Bool], top: Int) -> Int {
  range_list(0, nodes.size)
    .sum(id => if top_of(nodes, starts, id) == top { nodes[id].weight } else { 0 })
}

// No piece weighs more than the capacity.
pub spec fn fits(nodes: [Node], starts: [Bool], capacity: Int) -> Bool {
  every top in 0..nodes.size { piece_weight(nodes, starts, top) <= capacity }
}

// No way of cutting the tree at each of the listed nodes keeps every piece within the capacity.
pub spec fn nothing_fits(nodes: [Node], listed: [Int], capacity: Int) -> Bool {
  every other: List<Bool> {
    not (is_cutting(nodes, other) and starts_at(other, listed) and fits(nodes, other, capacity))
  }
}

// Any such way that does keep within it makes at least `count` pieces.
pub spec fn needs_pieces(nodes: [Node], listed: [Int], capacity: Int, count: Int) -> Bool {
  every other: List<Bool> {
    if is_cutting(nodes, other) and starts_at(other, listed) and fits(nodes, other, capacity) {
      count <= piece_total(other)
    }
  }
}

// Whatever limit some way of making at most `count` pieces can meet, these cuts meet too.
pub spec fn is_lightest(nodes: [Node], starts: [Bool], count: Int) -> Bool {
  every other: List<Bool> {
    every limit: Int {
      if is_cutting(nodes, other) and piece_total(other) <= count and fits(nodes, other, limit) {
        fits(nodes, starts, limit)
      }
    }
  }
}
