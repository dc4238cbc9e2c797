// The least room that each uncuttable group needs when a tree is packed.

import ../proofs/needs/totals {
  group_need_is_an_int, node_need_is_within_weight, whole_adds_children, whole_is_an_int,
  whole_is_in_parts,
}
import ./need_rules {
  ended_need, group_need, node_need, stretch_before, stretches_need, weights_below, whole_weight,
}
import ./shape { Id, Node, Weight, max_weight }
import ./shape_rules { are_children, are_members, has_int_total, is_tree }

// It's indexed by Id, and is 0 for a pinned node, which isn't a group.
pub fn group_needs(
  nodes: [Node],
  children: [List<Id>],
  members: [List<Id>],
  stub_weight: Weight,
) -> List<Weight> {
  proved require is_tree(nodes) and has_int_total(nodes)
  proved require are_children(nodes, children) and are_members(nodes, members)
  claim never panics
  claim result.size == nodes.size
  claim every group, need in result { need == group_need(nodes, group, stub_weight) }

  var wholes = List.filled(nodes.size, Weight(0)), needs = List.filled(nodes.size, Weight(0))
  for id in reverse 0..nodes.size {
    invariant every done in id..nodes.size {
      wholes[done] == whole_weight(nodes, done)
        and needs[done] == node_need(nodes, done, stub_weight)
    }

    prove every child in children[id] { id < child < nodes.size }
    proof whole_is_an_int(nodes, id)
    proof whole_is_in_parts(nodes, id)
    proof whole_adds_children(nodes, id)
    proof node_need_is_within_weight(nodes, id, stub_weight)
    prove children[id].sum(child => wholes.get(child) else 0)
      == children[id].sum(child => whole_weight(nodes, child))
    below = weights_of(nodes, children[id], wholes)
    prove below == weights_below(nodes, id)
    needs[id] = nodes[id].weight + need_of_stretches(below, stub_weight)
    wholes[id] = nodes[id].weight + sum_at(children[id], wholes)
  }

  var totals = List<Weight>()
  for group, listed in members {
    invariant totals.size == group
    invariant every done, total in totals { total == group_need(nodes, done, stub_weight) }

    prove every id in listed { id < nodes.size }
    proof group_need_is_an_int(nodes, group, stub_weight)
    prove listed.sum(id => needs.get(id) else 0) == group_need(nodes, group, stub_weight)
    totals.push(sum_at(listed, needs))
  }

  totals
}

fn sum_at(ids: [Id], weights: [Weight]) -> Weight {
  proved require every id in ids { id < weights.size }
  proved require ids.sum(id => weights.get(id) else 0) <= max_weight
  claim never panics
  claim result == ids.sum(id => weights.get(id) else 0)

  ids.sum(id => weights[id])
}

// Looks up each child's weight, or gives none for one that's pinned.
pub fn weights_of(nodes: [Node], children: [Id], weights: [Weight]) -> List<Weight?> {
  proved require weights.size == nodes.size and every child in children { child < nodes.size }
  claim result.size == children.size and every at, child in children {
    result[at] == if nodes[child].is_pinned { none } else { some(weights[child]) }
  }

  children.map(child => if nodes[child].is_pinned { none } else { weights[child] })
}

fn need_of_stretches(weights: [Weight?], stub_weight: Weight) -> Weight {
  proved require weights.sum(weight => weight else 0) <= max_weight
  claim result == stretches_need(weights, stub_weight)

  var need: Weight = 0, stretch: Weight = 0
  for at, child in weights {
    invariant need == ended_need(weights, stub_weight, at)
      and stretch == stretch_before(weights, at)
    invariant need + stretch <= weights[..at].sum(weight => weight else 0)

    if child is some(weight) {
      stretch += weight
    } else {
      need += min(stub_weight, stretch)
      stretch = 0
    }
  }

  need + min(stub_weight, stretch)
}
