// Chooses the pages for a whole tree, from the leaves upward. Each group starts with the lightest
// lists that its nodes can have, and then takes back the pages that it has room for.

import ../proofs/pages/paging { lists_all, total }
import ../proofs/plan/planning {
  is_group_plan, is_planned_from, loads_are_light, loads_below, members_add_up, plan_one_more,
}
import ./need_rules { group_need, node_need }
import ./needs { weights_of }
import ./pages { Entry, Limits, cost_of, lightest_list, open_lightest }
import ./shape { Id, Node, Weight }
import ./shape_rules { are_children, are_members, has_int_total, is_tree, members_of }

// Each list is indexed by Id.
pub data Plan {
  limits: Limits,
  // How each node lists its children.
  lists: List<List<Entry>>,
  // What each group adds to the piece that it's in: its nodes, and all that their lists cost.
  loads: List<Weight>,
}

pub fn plan_pages(
  nodes: [Node],
  children: [List<Id>],
  members: [List<Id>],
  limits: Limits,
) -> Plan {
  proved require is_tree(nodes) and has_int_total(nodes)
  proved require are_children(nodes, children) and are_members(nodes, members)
  proved require every group in 0..nodes.size {
    group_need(nodes, group, limits.stub) <= limits.capacity
  }

  claim never panics
  claim terminates
  claim result.limits == limits and is_planned_from(nodes, result, limits, 0)

  var plan = Plan {
    limits,
    lists: List.filled(nodes.size, List<Entry>()),
    loads: List.filled(nodes.size, Weight(0)),
  }

  for group in reverse 0..nodes.size {
    invariant plan.limits == limits and is_planned_from(nodes, plan, limits, group)

    spec before = plan
    (lists, load) = plan_group(nodes, children, group, members[group], plan)
    store_lists(edit plan.lists, members[group], lists)
    plan.loads[group] = load
    proof plan_one_more(nodes, before, plan, limits, group, lists, load)
  }

  plan
}

// Returns a list for each member of a group, and the group's load. The groups below it are planned.
fn plan_group(
  nodes: [Node],
  children: [List<Id>],
  group: Id,
  members: [Id],
  plan: Plan,
) -> (List<List<Entry>>, Weight) {
  proved require has_int_total(nodes) and are_children(nodes, children)
  proved require members == members_of(nodes, group)
    and is_planned_from(nodes, plan, plan.limits, group + 1)
  proved require group_need(nodes, group, plan.limits.stub) <= plan.limits.capacity
  claim never panics
  claim is_group_plan(nodes, plan.loads, group, result.0, result.1, plan.limits)

  limits = plan.limits
  prove every id in members { group <= id < nodes.size }
  loads = members.map(id => weights_of(nodes, children[id], plan.loads))
  prove every at, id in members { loads[at] == loads_below(nodes, plan.loads, id) }

  var lists = List<List<Entry>>()
  for at, below in loads {
    invariant lists.size == at and every done, list in lists {
      lists_all(list, loads[done], limits)
        and nodes[members[done]].weight + total(list, limits)
          <= node_need(nodes, members[done], limits.stub)
    }

    proof loads_are_light(nodes, plan, limits, group + 1, members[at])
    lists.push(lightest_list(below, limits))
  }

  proof members_add_up(nodes, members, lists, limits, id => node_need(nodes, id, limits.stub))
  var room: Weight = limits.capacity
  for at, id in members {
    invariant room
      == limits.capacity
        - members[..at].sum(done => nodes[done].weight)
        - lists[..at].sum(list => total(list, limits))

    prove members[..at + 1].sum(done => nodes[done].weight)
      <= members.sum(each => nodes[each].weight)
    prove lists[..at + 1].sum(list => total(list, limits)) <= lists.sum(list => total(list, limits))
    room -= nodes[id].weight + cost_of(lists[at], limits)
  }

  open_lightest(edit lists, limits, edit room)
  prove every at, list in lists { lists_all(list, loads[at], limits) }
  (lists, limits.capacity - room)
}

fn store_lists(edit stored: [List<Entry>], ids: [Id], lists: [List<Entry>]) {
  proved require lists.size == ids.size and ids.strictly_sorted((a, b) => a < b)
  proved require every id in ids { id < stored.size }
  claim every at, id in ids { identical(stored[id], lists[at]) }
  claim every id, list in stored { ids.has(id) or identical(list, (old stored)[id]) }

  for at, id in ids { stored[id] = lists[at] }
}
