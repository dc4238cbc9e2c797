// The weight and the work that are still to come, while pieces are laid out from a plan.

import ../../src/pages { Entry }
import ../../src/plan { Plan }
import ../../src/shape { Node }
import ../../src/shape_rules { children_of, group_of, is_tree, parent_of }
import ../needs/totals { children_sum, pinned_sum, sum_of_children, top_holds_its_group }
import ../pages/paging {
  are_unpinned, carries, carry, chain_goes_up, covers, entry_size, is_list, is_sound, size_of,
  total,
}
import ../plan/planning { is_planned_from, loads_below, own_load }

pub spec fn is_plan(nodes: [Node], plan: Plan) -> Bool {
  is_tree(nodes) and is_planned_from(nodes, plan, plan.limits, 0)
}

pub spec fn siblings_of(nodes: [Node], parent: Int) -> [Int] {
  children_of(nodes, parent, nodes.size)
}

// The entries stand for the children of `parent` at `from..to`.
pub spec fn is_part(
  nodes: [Node],
  plan: Plan,
  parent: Int,
  entries: [Entry],
  from: Int,
  to: Int,
) -> Bool {
  0 <= parent < nodes.size
    and 0 <= from <= to <= siblings_of(nodes, parent).size
    and is_list(entries, plan.limits)
    and covers(entries, from, to)
    and carry(entries, loads_below(nodes, plan.loads, parent))
}

// What a node adds to its piece, along with all that's pinned to it.
pub spec fn held(nodes: [Node], plan: Plan, id: Int) -> Int {
  claim result >= 0

  own_load(nodes, plan.lists, id, plan.limits) + held_below(nodes, plan, id, id + 1)
}

spec fn held_below(nodes: [Node], plan: Plan, id: Int, from: Int) -> Int {
  claim result >= 0
  decreases max(nodes.size - from, 0)

  if not 0 <= from < nodes.size { return 0 }
  later = held_below(nodes, plan, id, from + 1)
  if parent_of(nodes, from) != id or not nodes[from].is_pinned { return later }
  later + own_load(nodes, plan.lists, from, plan.limits) + held_below(nodes, plan, from, from + 1)
}

spec fn held_if_pinned(nodes: [Node], plan: Plan, id: Int) -> Int {
  if nodes.get(id)?.is_pinned == true { held(nodes, plan, id) } else { 0 }
}

// How many nodes and entries there are, at and below a node.
pub spec fn work(nodes: [Node], plan: Plan, id: Int) -> Int {
  claim result > 0

  own_work(plan, id) + work_below(nodes, plan, id, id + 1)
}

spec fn own_work(plan: Plan, id: Int) -> Int {
  claim result > 0

  if 0 <= id < plan.lists.size { 1 + size_of(plan.lists[id]) } else { 1 }
}

spec fn work_below(nodes: [Node], plan: Plan, id: Int, from: Int) -> Int {
  claim result >= 0
  decreases max(nodes.size - from, 0)

  if not 0 <= from < nodes.size { return 0 }
  later = work_below(nodes, plan, id, from + 1)
  if parent_of(nodes, from) != id { return later }
  later + own_work(plan, from) + work_below(nodes, plan, from, from + 1)
}

// The same, for the children of `parent` at `from..to`.
pub spec fn work_between(nodes: [Node], plan: Plan, parent: Int, from: Int, to: Int) -> Int {
  claim result >= 0

  siblings = siblings_of(nodes, parent)
  if 0 <= from <= to <= siblings.size {
    siblings[from..to].sum(id => work(nodes, plan, id))
  } else {
    0
  }
}

proof fn below_are_sums(nodes: [Node], plan: Plan, id: Int, from: Int) {
  require 0 <= from <= nodes.size
  claim held_below(nodes, plan, id, from)
    == children_sum(nodes, id, child => held_if_pinned(nodes, plan, child), from)
  claim work_below(nodes, plan, id, from)
    == children_sum(nodes, id, child => work(nodes, plan, child), from)
  decreases nodes.size - from

  if from < nodes.size { below_are_sums(nodes, plan, id, from + 1) }
}

proof fn node_adds_children(nodes: [Node], plan: Plan, id: Int) {
  spec siblings = siblings_of(nodes, id)

  require 0 <= id < nodes.size

  claim held(nodes, plan, id)
    == own_load(nodes, plan.lists, id, plan.limits)
      + siblings.sum(child => held_if_pinned(nodes, plan, child))
  claim work(nodes, plan, id)
    == own_work(plan, id) + siblings.sum(child => work(nodes, plan, child))

  below_are_sums(nodes, plan, id, id + 1)
  sum_of_children(nodes, id, child => held_if_pinned(nodes, plan, child))
  sum_of_children(nodes, id, child => work(nodes, plan, child))
}

pub proof fn top_holds_its_load(nodes: [Node], plan: Plan, group: Int) {
  require is_plan(nodes, plan), 0 <= group < nodes.size, not nodes[group].is_pinned
  claim held(nodes, plan, group) == plan.loads[group] and group_of(nodes, group) == group

  prove every id in 0..nodes.size {
    held(nodes, plan, id)
      == own_load(nodes, plan.lists, id, plan.limits)
        + pinned_sum(nodes, id, child => held(nodes, plan, child))
  } by {
    node_adds_children(nodes, plan, id)
  }

  top_holds_its_group(
    nodes,
    id => own_load(nodes, plan.lists, id, plan.limits),
    id => held(nodes, plan, id),
    group,
  )
}

// The ids of the children that are there.
pub spec fn ids_in(entries: [Entry], siblings: [Int]) -> [Int] {
  last = entries.last() else return []
  earlier = ids_in(entries[..entries.size - 1], siblings)
  if last.page is none { earlier + [siblings.get(last.from) else 0] } else { earlier }
}

pub spec fn stubs_in(entries: [Entry], plan: Plan) -> Int {
  entries.sum(entry => if entry.page is none { 0 } else { plan.limits.stub })
}

pub spec fn page_work(nodes: [Node], plan: Plan, parent: Int, stub: Entry) -> Int {
  claim result > 0

  entry_size(stub) + work_between(nodes, plan, parent, stub.from, stub.to)
}

pub spec fn work_in_pages(nodes: [Node], plan: Plan, parent: Int, entries: [Entry]) -> Int {
  entries.sum(entry => if entry.page is none { 0 } else { page_work(nodes, plan, parent, entry) })
}

proof fn part_hands_on(
  nodes: [Node],
  plan: Plan,
  parent: Int,
  entries: [Entry],
  from: Int,
  to: Int,
) {
  spec siblings = siblings_of(nodes, parent)
  spec ids = ids_in(entries, siblings)

  require is_plan(nodes, plan), is_part(nodes, plan, parent, entries, from, to)

  claim every id in ids { siblings[from..to].has(id) }
  claim ids.sum(id => held(nodes, plan, id)) + stubs_in(entries, plan)
    == total(entries, plan.limits) + siblings[from..to].sum(id => held_if_pinned(nodes, plan, id))
  claim ids.sum(id => work(nodes, plan, id)) + work_in_pages(nodes, plan, parent, entries)
    <= size_of(entries) + work_between(nodes, plan, parent, from, to)

  decreases entries.size

  if entries.last() is some(last) {
    chain_goes_up(entries, from, to)
    part_hands_on(nodes, plan, parent, entries[..entries.size - 1], from, last.from)
    prove is_sound(last, plan.limits) and carries(last, loads_below(nodes, plan.loads, parent))
    prove siblings[from..to] == siblings[from..last.from] + siblings[last.from..to]
    if last.page is none {
      child = siblings[last.from]
      prove siblings[last.from..to] == [child]
      if not nodes[child].is_pinned { top_holds_its_load(nodes, plan, child) }
    } else {
      none_is_pinned(nodes, plan, parent, last.from, to)
    }
  }
}

pub proof fn none_is_pinned(nodes: [Node], plan: Plan, parent: Int, from: Int, to: Int) {
  spec siblings = siblings_of(nodes, parent)

  require 0 <= from <= to <= siblings.size,
    are_unpinned(loads_below(nodes, plan.loads, parent), from, to)

  claim every at in from..to { not nodes[siblings[at]].is_pinned }
  claim siblings[from..to].sum(id => held_if_pinned(nodes, plan, id)) == 0
}

// Listing a node's children hands on all of its weight but its own, and less than all of its work.
pub proof fn node_hands_on(nodes: [Node], plan: Plan, id: Int) {
  require is_plan(nodes, plan), 0 <= id < nodes.size

  spec list = plan.lists[id]
  spec ids = ids_in(list, siblings_of(nodes, id))
  claim is_part(nodes, plan, id, list, 0, siblings_of(nodes, id).size)
  claim every child in ids {
    0 <= child < nodes.size
      and plan.loads[group_of(nodes, child)]
        <= max(plan.loads[group_of(nodes, id)], held(nodes, plan, id))
  }

  claim held(nodes, plan, id)
    == nodes[id].weight + stubs_in(list, plan) + ids.sum(child => held(nodes, plan, child))
  claim work(nodes, plan, id)
    > ids.sum(child => work(nodes, plan, child)) + work_in_pages(nodes, plan, id, list)

  node_adds_children(nodes, plan, id)
  part_hands_on(nodes, plan, id, list, 0, siblings_of(nodes, id).size)
  prove every child in ids {
    0 <= child < nodes.size
      and plan.loads[group_of(nodes, child)]
        <= max(plan.loads[group_of(nodes, id)], held(nodes, plan, id))
  } by {
    prove held(nodes, plan, child) <= ids.sum(each => held(nodes, plan, each))
    if not nodes[child].is_pinned { top_holds_its_load(nodes, plan, child) }
  }
}

pub spec fn is_page(nodes: [Node], plan: Plan, parent: Int, stub: Entry) -> Bool {
  0 <= parent < nodes.size
    and stub.page is not none
    and is_sound(stub, plan.limits)
    and carries(stub, loads_below(nodes, plan.loads, parent))
}

pub proof fn page_is_part(nodes: [Node], plan: Plan, parent: Int, stub: Entry) {
  require is_page(nodes, plan, parent, stub)
  claim stub.from < stub.to <= siblings_of(nodes, parent).size
  claim stub.page is some(page)
    and page.value.size > 0
    and is_part(nodes, plan, parent, page.value, stub.from, stub.to)
  claim every at in stub.from..stub.to { not nodes[siblings_of(nodes, parent)[at]].is_pinned }
}

// So does listing a page's run.
pub proof fn page_hands_on(nodes: [Node], plan: Plan, parent: Int, stub: Entry, entries: [Entry]) {
  spec ids = ids_in(entries, siblings_of(nodes, parent))

  require is_plan(nodes, plan), is_page(nodes, plan, parent, stub)
  require stub.page is some(page) and identical(page.value, entries)

  claim every id in ids { 0 <= id < nodes.size and not nodes[id].is_pinned }
  claim stub.weight == stubs_in(entries, plan) + ids.sum(id => held(nodes, plan, id))
  claim page_work(nodes, plan, parent, stub)
    > ids.sum(id => work(nodes, plan, id)) + work_in_pages(nodes, plan, parent, entries)

  page_is_part(nodes, plan, parent, stub)
  part_hands_on(nodes, plan, parent, entries, stub.from, stub.to)
}
