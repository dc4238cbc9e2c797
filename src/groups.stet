// A group is a node that isn't pinned, together with all that's pinned to it from below. It can't
// be cut, so the search for cuts treats it as one node. It goes by the id of its top node.

import ./shape { Id, Node, Weight }

// Each list is indexed by Id. A pinned node isn't a group, so its weight here is 0 and it has no
// children.
pub data Groups {
  // The group that each node is in.
  tops: List<Id>,
  weights: List<Weight>,
  // The groups that hang from any node of this one.
  children: List<List<Id>>,
}

pub fn Groups.of(nodes: [Node]) -> Groups {
  var tops = List<Id>()
  var weights = List.filled(nodes.size, Weight(0))
  var children = List.filled(nodes.size, List<Id>())
  for id, node in nodes {
    var top = id
    if node.parent is some(parent) {
      if node.is_pinned { top = tops[parent] } else { children[tops[parent]].push(id) }
    }

    tops.push(top)
    weights[top] += node.weight
  }

  Groups { tops, weights, children }
}

// If several are as heavy, this is the first of them.
pub fn Groups.heaviest(self) -> Id {
  @weights.find_max_by(weight => weight) else panic("the root is always in a group")
}

pub fn Groups.members(self, group: Id) -> List<Id> {
  var members = List<Id>()
  for id, top in @tops {
    if top == group { members.push(id) }
  }

  members
}
