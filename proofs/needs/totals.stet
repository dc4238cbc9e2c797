// An amount that's handed up from children to parents ends as the sum over all of them.

import ../../src/need_rules {
  ended_need, group_need, node_need, stretch_before, weight_below, weights_below, whole_weight,
}
import ../../src/shape { Node }
import ../../src/shape_rules {
  children_of, group_of, has_int_total, is_tree, members_of, parent_of,
}

// The sum of an amount over a node's children, counting only those whose ids are `from` or more.
pub spec fn children_sum(nodes: [Node], id: Int, amount: fn(Int) -> Int, from: Int) -> Int {
  range_list(from, nodes.size)
    .sum(child => if parent_of(nodes, child) == id { amount(child) } else { 0 })
}

pub proof fn sum_of_children(nodes: [Node], id: Int, amount: fn(Int) -> Int) {
  require 0 <= id < nodes.size
  claim children_of(nodes, id, nodes.size).sum(amount) == children_sum(nodes, id, amount, id + 1)

  sum_of_first_children(nodes, id, amount, nodes.size)
}

proof fn sum_of_first_children(nodes: [Node], id: Int, amount: fn(Int) -> Int, end: Int) {
  require 0 <= id < end
  claim children_of(nodes, id, end).sum(amount)
    == range_list(id + 1, end)
      .sum(child => if parent_of(nodes, child) == id { amount(child) } else { 0 })
  decreases end

  if end > id + 1 { sum_of_first_children(nodes, id, amount, end - 1) }
}

proof fn weight_below_is_a_sum(nodes: [Node], id: Int, from: Int) {
  require 0 <= from <= nodes.size
  claim weight_below(nodes, id, from)
    == children_sum(nodes, id, child => whole_weight(nodes, child), from)
  decreases nodes.size - from

  if from < nodes.size { weight_below_is_a_sum(nodes, id, from + 1) }
}

pub proof fn whole_adds_children(nodes: [Node], id: Int) {
  require 0 <= id < nodes.size
  claim whole_weight(nodes, id)
    == nodes[id].weight
      + children_of(nodes, id, nodes.size).sum(child => whole_weight(nodes, child))

  weight_below_is_a_sum(nodes, id, id + 1)
  sum_of_children(nodes, id, child => whole_weight(nodes, child))
}

// What's held at `start..`, by nodes that are inside a set and have no parent inside it from `from`
// on.
spec fn held_by_tops(nodes: [Node], inside: [Bool], held: [Int], from: Int, start: Int) -> Int {
  require inside.size == nodes.size, held.size == nodes.size, 0 <= from, 0 <= start
  decreases max(nodes.size - start, 0)

  if start >= nodes.size { return 0 }
  parent = parent_of(nodes, start)
  is_top = inside[start] and not (parent >= from and inside[parent])
  held_by_tops(nodes, inside, held, from, start + 1) + if is_top { held[start] } else { 0 }
}

spec fn if_inside(inside: [Bool], amounts: [Int], id: Int) -> Int {
  if inside.get(id) == true { amounts.get(id) else 0 } else { 0 }
}

proof fn one_more_takes_its_children(
  nodes: [Node],
  inside: [Bool],
  held: [Int],
  from: Int,
  start: Int,
) {
  require inside.size == nodes.size, held.size == nodes.size, 0 <= from < start <= nodes.size
  claim held_by_tops(nodes, inside, held, from + 1, start)
    == held_by_tops(nodes, inside, held, from, start)
      + if inside[from] {
        children_sum(nodes, from, child => if_inside(inside, held, child), start)
      } else {
        0
      }

  decreases nodes.size - start

  if start < nodes.size {
    one_more_takes_its_children(nodes, inside, held, from, start + 1)
  }
}

proof fn tops_hold_all(nodes: [Node], inside: [Bool], own: [Int], held: [Int], from: Int) {
  require inside.size == nodes.size,
    own.size == nodes.size,
    held.size == nodes.size,
    0 <= from <= nodes.size
  require every id in 0..nodes.size {
    if inside[id] {
      held[id]
        == own[id] + children_of(nodes, id, nodes.size).sum(child => if_inside(inside, held, child))
    }
  }

  claim held_by_tops(nodes, inside, held, from, from)
    == range_list(from, nodes.size).sum(id => if_inside(inside, own, id))
  decreases nodes.size - from

  if from < nodes.size {
    tops_hold_all(nodes, inside, own, held, from + 1)
    one_more_takes_its_children(nodes, inside, held, from, from + 1)
    sum_of_children(nodes, from, child => if_inside(inside, held, child))
  }
}

// If every other node that's inside has its parent inside, `top` holds it all.
proof fn only_top_holds(nodes: [Node], inside: [Bool], held: [Int], top: Int, start: Int) {
  require inside.size == nodes.size,
    held.size == nodes.size,
    0 <= top < nodes.size,
    top <= start,
    inside[top]
  require every id in top + 1..nodes.size {
    if inside[id] { parent_of(nodes, id) >= top and inside[parent_of(nodes, id)] }
  }

  claim held_by_tops(nodes, inside, held, top, start) == if start == top { held[top] } else { 0 }
  decreases max(nodes.size - start, 0)

  if start < nodes.size { only_top_holds(nodes, inside, held, top, start + 1) }
}

pub proof fn none_holds_more_than_all(
  nodes: [Node],
  own: fn(Int) -> Int,
  held: fn(Int) -> Int,
  id: Int,
) {
  require 0 <= id < nodes.size
  require every at in 0..nodes.size {
    own(at) >= 0
      and held(at) >= 0
      and held(at) == own(at) + children_of(nodes, at, nodes.size).sum(held)
  }

  claim held(id) <= range_list(0, nodes.size).sum(own)

  inside = range_list(0, nodes.size).map(_ => true)
  owns = range_list(0, nodes.size).map(own)
  helds = range_list(0, nodes.size).map(held)
  prove every at in 0..nodes.size {
    helds[at]
      == owns[at] + children_of(nodes, at, nodes.size).sum(child => if_inside(inside, helds, child))
  } by {
    sum_same(children_of(nodes, at, nodes.size), child => if_inside(inside, helds, child), held)
  }

  tops_hold_all(nodes, inside, owns, helds, id)
  prove every start in 0..=nodes.size { held_by_tops(nodes, inside, helds, id, start) >= 0 }
  prove held(id) <= range_list(id, nodes.size).sum(own)
}

pub proof fn whole_is_an_int(nodes: [Node], id: Int) {
  require has_int_total(nodes), 0 <= id < nodes.size
  claim whole_weight(nodes, id) <= Int.max_value()

  prove every at in 0..nodes.size {
    whole_weight(nodes, at)
      == nodes[at].weight
        + children_of(nodes, at, nodes.size).sum(child => whole_weight(nodes, child))
  } by {
    whole_adds_children(nodes, at)
  }

  none_holds_more_than_all(
    nodes,
    at => nodes.get(at)?.weight else 0,
    at => whole_weight(nodes, at),
    id,
  )
}

// The sum of an amount over a node's pinned children.
pub spec fn pinned_sum(nodes: [Node], id: Int, amount: fn(Int) -> Int) -> Int {
  children_of(nodes, id, nodes.size)
    .sum(child => if nodes[child].is_pinned { amount(child) } else { 0 })
}

pub proof fn top_holds_its_group(
  nodes: [Node],
  own: fn(Int) -> Int,
  held: fn(Int) -> Int,
  group: Int,
) {
  require is_tree(nodes), 0 <= group < nodes.size, not nodes[group].is_pinned
  require every id in 0..nodes.size { held(id) == own(id) + pinned_sum(nodes, id, held) }
  claim held(group) == members_of(nodes, group).sum(own)

  inside = range_list(0, nodes.size).map(id => group_of(nodes, id) == group)
  owns = range_list(0, nodes.size).map(own)
  helds = range_list(0, nodes.size).map(held)
  prove every id in 0..nodes.size {
    if inside[id] {
      helds[id]
        == owns[id]
          + children_of(nodes, id, nodes.size).sum(child => if_inside(inside, helds, child))
    }
  } by {
    prove every child in children_of(nodes, id, nodes.size) {
      nodes[child].is_pinned == inside[child]
    }

    prove pinned_sum(nodes, id, held)
      == children_of(nodes, id, nodes.size).sum(child => if_inside(inside, helds, child))
  }

  tops_hold_all(nodes, inside, owns, helds, group)
  only_top_holds(nodes, inside, helds, group, group)
  prove range_list(0, group).sum(id => if_inside(inside, owns, id)) == 0
  prove held(group) == range_list(0, nodes.size).sum(id => if_inside(inside, owns, id))
  prove held(group)
    == range_list(0, nodes.size).sum(id => if group_of(nodes, id) == group { own(id) } else { 0 })
}

// A node's weight, and the whole weights of its children that aren't pinned.
pub spec fn loose_weight(nodes: [Node], id: Int) -> Int {
  (nodes.get(id)?.weight else 0) + weights_below(nodes, id).sum(weight => weight else 0)
}

pub proof fn whole_is_in_parts(nodes: [Node], id: Int) {
  require 0 <= id < nodes.size
  claim whole_weight(nodes, id)
    == loose_weight(nodes, id) + pinned_sum(nodes, id, at => whole_weight(nodes, at))
  claim loose_weight(nodes, id) <= whole_weight(nodes, id)

  whole_adds_children(nodes, id)
}

pub proof fn whole_of_group(nodes: [Node], group: Int) {
  require is_tree(nodes), has_int_total(nodes), 0 <= group < nodes.size
  claim members_of(nodes, group).sum(id => loose_weight(nodes, id))
    <= whole_weight(nodes, group)
    <= Int.max_value()

  whole_is_an_int(nodes, group)
  if not nodes[group].is_pinned {
    prove every id in 0..nodes.size {
      whole_weight(nodes, id)
        == loose_weight(nodes, id) + pinned_sum(nodes, id, at => whole_weight(nodes, at))
    } by {
      whole_is_in_parts(nodes, id)
    }

    top_holds_its_group(nodes, id => loose_weight(nodes, id), id => whole_weight(nodes, id), group)
  }
}

// Stretches never need more than they weigh.
pub proof fn need_is_within_weight(weights: [Int?], stub_weight: Int, end: Int) {
  require 0 <= end <= weights.size, stub_weight >= 0
  require every weight in weights { (weight else 0) >= 0 }
  claim ended_need(weights, stub_weight, end) >= 0 and stretch_before(weights, end) >= 0
  claim ended_need(weights, stub_weight, end) + stretch_before(weights, end)
    <= weights[..end].sum(weight => weight else 0)
  decreases end

  if end > 0 { need_is_within_weight(weights, stub_weight, end - 1) }
}

pub proof fn node_need_is_within_weight(nodes: [Node], id: Int, stub_weight: Int) {
  require 0 <= id < nodes.size, stub_weight >= 0
  claim 0 <= node_need(nodes, id, stub_weight) <= loose_weight(nodes, id)

  need_is_within_weight(weights_below(nodes, id), stub_weight, weights_below(nodes, id).size)
}

pub proof fn group_need_is_an_int(nodes: [Node], group: Int, stub_weight: Int) {
  require is_tree(nodes), has_int_total(nodes), 0 <= group < nodes.size, stub_weight >= 0
  claim group_need(nodes, group, stub_weight) <= Int.max_value()

  whole_of_group(nodes, group)
  prove every id in members_of(nodes, group) {
    node_need(nodes, id, stub_weight) <= loose_weight(nodes, id)
  } by {
    node_need_is_within_weight(nodes, id, stub_weight)
  }
}

pub spec fn are_no_heavier(lighter: [Int?], heavier: [Int?]) -> Bool {
  lighter.size == heavier.size and every at, weight in lighter {
    (weight is none) == (heavier[at] is none) and (weight else 0) <= (heavier[at] else 0)
  }
}

pub proof fn lighter_needs_less(lighter: [Int?], heavier: [Int?], stub_weight: Int, end: Int) {
  require are_no_heavier(lighter, heavier), 0 <= end <= lighter.size
  claim stretch_before(lighter, end) <= stretch_before(heavier, end)
  claim ended_need(lighter, stub_weight, end) <= ended_need(heavier, stub_weight, end)
  claim lighter[..end].sum(weight => weight else 0) <= heavier[..end].sum(weight => weight else 0)
  decreases end

  if end > 0 { lighter_needs_less(lighter, heavier, stub_weight, end - 1) }
}
