// What a plan has to be, for the pieces that are laid out from it to keep packing's rules.

import ../../src/need_rules { node_need, stretches_need, weights_below, whole_weight }
import ../../src/pages { Entry, Limits }
import ../../src/plan { Plan }
import ../../src/shape { Node, Weight }
import ../../src/shape_rules { children_of, group_of, has_int_total, is_tree, members_of }
import ../needs/totals {
  lighter_needs_less, loose_weight, whole_is_an_int, whole_is_in_parts, whole_of_group,
}
import ../pages/paging { costs_at_most_its_loads, is_tight, lists_all, total }

// The load of each of a node's children, or none for one that's pinned.
pub spec fn loads_below(nodes: [Node], loads: [Weight], id: Int) -> [Weight?] {
  children_of(nodes, id, nodes.size)
    .map(child => if nodes[child].is_pinned { none } else { loads.get(child) })
}

// What a node adds to its piece, apart from its pinned children.
pub spec fn own_load(nodes: [Node], lists: [List<Entry>], id: Int, limits: Limits) -> Int {
  if 0 <= id < nodes.size and id < lists.size {
    nodes[id].weight + total(lists[id], limits)
  } else {
    0
  }
}

// Each group from `from` on has its lists and its load, and no room for any page that it leads to.
pub spec fn is_planned_from(nodes: [Node], plan: Plan, limits: Limits, from: Int) -> Bool {
  plan.lists.size == nodes.size
    and plan.loads.size == nodes.size
    and (every id in 0..nodes.size {
      if group_of(nodes, id) >= from {
        lists_all(plan.lists[id], loads_below(nodes, plan.loads, id), limits)
          and is_tight(plan.lists[id], limits.capacity - plan.loads[group_of(nodes, id)], limits)
      }
    })
    and every group in max(from, 0)..nodes.size {
      plan.loads[group]
          == members_of(nodes, group).sum(id => own_load(nodes, plan.lists, id, limits))
        and plan.loads[group] <= min(limits.capacity, whole_weight(nodes, group))
    }
}

// A child's load is at most its whole weight, so its stretch needs no more than the rule allows.
pub proof fn loads_are_light(nodes: [Node], plan: Plan, limits: Limits, from: Int, id: Int) {
  require has_int_total(nodes),
    is_planned_from(nodes, plan, limits, from),
    from <= id + 1,
    0 <= id < nodes.size

  spec loads = loads_below(nodes, plan.loads, id)
  claim every load in loads { (load else 0) <= limits.capacity }
  claim nodes[id].weight + loads.sum(load => load else 0)
    <= loose_weight(nodes, id)
    <= Int.max_value()
  claim nodes[id].weight + stretches_need(loads, limits.stub) <= node_need(nodes, id, limits.stub)

  lighter_needs_less(loads, weights_below(nodes, id), limits.stub, loads.size)
  whole_is_in_parts(nodes, id)
  whole_is_an_int(nodes, id)
}

// These lists, one for each of the group's members, are right for a group with this load.
pub spec fn is_group_plan(
  nodes: [Node],
  loads: [Weight],
  group: Int,
  lists: [List<Entry>],
  load: Int,
  limits: Limits,
) -> Bool {
  members = members_of(nodes, group)
  lists.size == members.size
    and (every at, id in members {
      lists_all(lists[at], loads_below(nodes, loads, id), limits)
        and is_tight(lists[at], limits.capacity - load, limits)
    })
    and load == members.sum(id => nodes[id].weight) + lists.sum(list => total(list, limits))
    and load <= limits.capacity
}

// If each member, with its list, is within some limit, then the group is within their sum.
pub proof fn members_add_up(
  nodes: [Node],
  members: [Int],
  lists: [List<Entry>],
  limits: Limits,
  most: fn(Int) -> Int,
) {
  require lists.size == members.size
  require every at, id in members {
    0 <= id < nodes.size and nodes[id].weight + total(lists[at], limits) <= most(id)
  }

  claim members.sum(id => nodes[id].weight) + lists.sum(list => total(list, limits))
    <= members.sum(most)
  claim if every at, id in members { nodes[id].weight + total(lists[at], limits) == most(id) } {
    members.sum(id => nodes[id].weight) + lists.sum(list => total(list, limits))
      == members.sum(most)
  }

  decreases members.size

  if members.size > 0 {
    members_add_up(nodes, members[..members.size - 1], lists[..members.size - 1], limits, most)
  }
}

pub proof fn plan_one_more(
  nodes: [Node],
  before: Plan,
  after: Plan,
  limits: Limits,
  group: Int,
  lists: [List<Entry>],
  load: Weight,
) {
  require is_tree(nodes), has_int_total(nodes), 0 <= group < nodes.size
  require is_planned_from(nodes, before, limits, group + 1)
  require is_group_plan(nodes, before.loads, group, lists, load, limits)
  require after.loads == before.loads.with_item_at(group, load), after.lists.size == nodes.size
  require every at, id in members_of(nodes, group) { identical(after.lists[id], lists[at]) }
  require every id in 0..nodes.size {
    group_of(nodes, id) == group or identical(after.lists[id], before.lists[id])
  }

  claim is_planned_from(nodes, after, limits, group)

  members = members_of(nodes, group)
  prove every id in group..nodes.size {
    loads_below(nodes, after.loads, id) == loads_below(nodes, before.loads, id)
  }

  prove every id in 0..nodes.size {
    if group_of(nodes, id) == group {
      lists_all(after.lists[id], loads_below(nodes, after.loads, id), limits)
        and is_tight(after.lists[id], limits.capacity - load, limits)
    }
  } by {
    prove members.has(id)
  }

  prove every later in group + 1..nodes.size {
    members_of(nodes, later).sum(id => own_load(nodes, after.lists, id, limits))
      == members_of(nodes, later).sum(id => own_load(nodes, before.lists, id, limits))
  }

  members_add_up(nodes, members, lists, limits, id => own_load(nodes, after.lists, id, limits))
  prove every at, id in members {
    nodes[id].weight + total(lists[at], limits) <= loose_weight(nodes, id)
  } by {
    loads = loads_below(nodes, before.loads, id)
    loads_are_light(nodes, before, limits, group + 1, id)
    costs_at_most_its_loads(lists[at], loads, limits, 0, loads.size)
  }

  members_add_up(nodes, members, lists, limits, id => loose_weight(nodes, id))
  whole_of_group(nodes, group)
}
