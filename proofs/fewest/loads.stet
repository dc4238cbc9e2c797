// The search works from the leaves upward, on loads, while the claims are about the weights of
// pieces. These lemmas tie the two together, for any way to cut a tree.

import ../../src/cut_rules { fits, is_cutting, piece_weight, top_of }
import ../../src/shape { Node }
import ../../src/shape_rules { group_above, group_of, group_weight, parent_of }

// A group's own weight, and that of all that's still attached below it.
pub spec fn load_of(nodes: [Node], starts: [Bool], group: Int) -> Int {
  group_weight(nodes, group) + attached(nodes, starts, group, group + 1)
}

// The loads of a group's uncut children, counting only those whose ids are `from` or more.
pub spec fn attached(nodes: [Node], starts: [Bool], group: Int, from: Int) -> Int {
  claim result >= 0
  decreases max(nodes.size - from, 0)

  if from >= nodes.size { return 0 }
  later = attached(nodes, starts, group, from + 1)
  if group_above(nodes, from) != group or starts.get(from) == true { return later }
  later + group_weight(nodes, from) + attached(nodes, starts, from, from + 1)
}

// A group's children all come after it.
pub proof fn children_come_later(nodes: [Node], starts: [Bool], group: Int, from: Int) {
  require 0 <= group and from <= group + 1
  claim attached(nodes, starts, group, from) == attached(nodes, starts, group, group + 1)
  decreases group + 1 - from

  if from <= group { children_come_later(nodes, starts, group, from + 1) }
}

// The group that holds a node's weight, once each uncut group from `from` on has handed its load to
// the one above.
spec fn holder(nodes: [Node], starts: [Bool], from: Int, id: Int) -> Int {
  decreases max(id, 0)

  parent = parent_of(nodes, id)
  if parent >= 0 and (nodes[id].is_pinned or (id >= from and starts.get(id) != true)) {
    holder(nodes, starts, from, parent)
  } else {
    id
  }
}

spec fn hands_up(nodes: [Node], starts: [Bool], id: Int) -> Bool {
  group_above(nodes, id) >= 0 and starts.get(id) != true
}

proof fn holder_at_first(nodes: [Node], starts: [Bool], from: Int, id: Int) {
  require 0 <= id < from
  claim holder(nodes, starts, from, id) == group_of(nodes, id)
  decreases id

  if parent_of(nodes, id) >= 0 { holder_at_first(nodes, starts, from, parent_of(nodes, id)) }
}

proof fn holder_step(nodes: [Node], starts: [Bool], from: Int, id: Int) {
  require 0 <= id, 0 <= from

  spec before = holder(nodes, starts, from + 1, id)
  claim holder(nodes, starts, from, id)
    == if before == from and hands_up(nodes, starts, from) {
      group_above(nodes, from)
    } else {
      before
    }

  decreases id

  parent = parent_of(nodes, id)
  if parent >= 0 {
    holder_step(nodes, starts, from, parent)
    if id == from { holder_at_first(nodes, starts, from, parent) }
  }
}

// How much of the first `end` nodes' weight a group holds at that stage.
spec fn held(nodes: [Node], starts: [Bool], from: Int, group: Int, end: Int) -> Int {
  require end <= nodes.size

  range_list(0, end)
    .sum(id => if holder(nodes, starts, from, id) == group { nodes[id].weight } else { 0 })
}

proof fn held_step(nodes: [Node], starts: [Bool], from: Int, group: Int, end: Int) {
  require 0 <= from, 0 <= end <= nodes.size

  spec before = held(nodes, starts, from + 1, group, end)
  spec handed = if hands_up(nodes, starts, from) {
    held(nodes, starts, from + 1, from, end)
  } else {
    0
  }

  claim held(nodes, starts, from, group, end)
    == if group == from {
      before - handed
    } else if group == group_above(nodes, from) {
      before + handed
    } else {
      before
    }

  decreases end

  if end > 0 {
    held_step(nodes, starts, from, group, end - 1)
    holder_step(nodes, starts, from, end - 1)
  }
}

proof fn held_is_load(nodes: [Node], starts: [Bool], from: Int, group: Int) {
  require 0 <= from <= nodes.size, 0 <= group
  claim held(nodes, starts, from, group, nodes.size)
    == if group >= from and hands_up(nodes, starts, group) {
      0
    } else {
      group_weight(nodes, group) + attached(nodes, starts, group, from)
    }

  decreases nodes.size - from

  if from == nodes.size {
    // Nothing has been handed up yet, so each group holds just its own nodes.
    prove every id in 0..nodes.size { holder(nodes, starts, from, id) == group_of(nodes, id) }
  } else {
    held_is_load(nodes, starts, from + 1, group)
    held_is_load(nodes, starts, from + 1, from)
    held_step(nodes, starts, from, group, nodes.size)
  }
}

// A piece weighs what its top group's load is.
pub proof fn piece_weight_is_load(nodes: [Node], starts: [Bool], group: Int) {
  require is_cutting(nodes, starts), 0 <= group
  claim piece_weight(nodes, starts, group)
    == if hands_up(nodes, starts, group) { 0 } else { load_of(nodes, starts, group) }

  held_is_load(nodes, starts, 0, group)
  children_come_later(nodes, starts, group, 0)
  prove every id in 0..nodes.size { holder(nodes, starts, 0, id) == top_of(nodes, starts, id) }
}

// An uncut child's load is part of its parent's.
pub proof fn child_is_attached(nodes: [Node], starts: [Bool], child: Int, from: Int) {
  require group_above(nodes, child) >= 0, starts.get(child) != true, from <= child
  claim load_of(nodes, starts, child) <= attached(nodes, starts, group_above(nodes, child), from)
  decreases child - from

  if from < child { child_is_attached(nodes, starts, child, from + 1) }
}

pub spec fn loads_fit(nodes: [Node], starts: [Bool], capacity: Int) -> Bool {
  every group in 0..nodes.size { load_of(nodes, starts, group) <= capacity }
}

pub proof fn load_fits(nodes: [Node], starts: [Bool], capacity: Int, group: Int) {
  require is_cutting(nodes, starts), fits(nodes, starts, capacity), 0 <= group < nodes.size
  claim load_of(nodes, starts, group) <= capacity
  decreases group

  piece_weight_is_load(nodes, starts, group)
  if hands_up(nodes, starts, group) {
    load_fits(nodes, starts, capacity, group_above(nodes, group))
    child_is_attached(nodes, starts, group, group_above(nodes, group) + 1)
  }
}

pub proof fn pieces_fit_when_loads_do(nodes: [Node], starts: [Bool], capacity: Int) {
  require is_cutting(nodes, starts)
  claim fits(nodes, starts, capacity) == loads_fit(nodes, starts, capacity)

  if fits(nodes, starts, capacity) {
    prove every group in 0..nodes.size { load_of(nodes, starts, group) <= capacity } by {
      load_fits(nodes, starts, capacity, group)
    }
  }

  if loads_fit(nodes, starts, capacity) {
    prove every top in 0..nodes.size { piece_weight(nodes, starts, top) <= capacity } by {
      piece_weight_is_load(nodes, starts, top)
    }
  }
}

// More cuts below a group never add to its load, and cuts elsewhere don't change it.
pub proof fn cuts_only_lighten(nodes: [Node], fewer: [Bool], more: [Bool], group: Int, from: Int) {
  require fewer.size == nodes.size, more.size == nodes.size, 0 <= group
  require every id in 0..nodes.size {
    if group_above(nodes, id) >= group and fewer[id] { more[id] }
  }

  claim attached(nodes, more, group, from) <= attached(nodes, fewer, group, from)
  decreases max(nodes.size - from, 0)

  if from < nodes.size {
    cuts_only_lighten(nodes, fewer, more, group, from + 1)
    if group_above(nodes, from) == group { cuts_only_lighten(nodes, fewer, more, from, from + 1) }
  }
}
