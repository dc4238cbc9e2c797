// Chooses the pages for a whole tree, from the leaves upward. Each group starts with the lightest
// lists that its nodes can have, and then takes back the pages that it has room for.

import ./groups { Groups }
import ./pages { Entry, Limits, cost_of, lightest_list, open_lightest }
import ./shape { Id, Node, Weight }

// Each list is indexed by Id.
pub data Plan {
  // How each node lists its children.
  lists: List<List<Entry>>,
  // What each group adds to the piece that it's in: its nodes, and all that their lists cost.
  loads: List<Weight>,
}

pub fn plan_pages(groups: Groups, children: [List<Id>], limits: Limits) -> Plan {
  nodes = groups.nodes
  members = groups.all_members()
  var plan = Plan {
    lists: List.filled(nodes.size, List<Entry>()),
    loads: List.filled(nodes.size, Weight(0)),
  }

  for group in reverse 0..nodes.size {
    var lists = members[group].map(id => {
      lightest_list(loads_of(nodes, children[id], plan.loads), limits)
    })

    var room: Weight =
      limits.capacity - groups.weights[group] - lists.sum(list => cost_of(list, limits))
    open_lightest(edit lists, limits, edit room)
    plan.loads[group] = limits.capacity - room
    for at, id in members[group] { plan.lists[id] = lists[at] }
  }

  plan
}

fn loads_of(nodes: [Node], children: [Id], loads: [Weight]) -> List<Weight?> {
  children.map(child => if nodes[child].is_pinned { none } else { loads[child] })
}
