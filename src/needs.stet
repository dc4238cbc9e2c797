// The least room that each uncuttable group needs when a tree is packed.

import ./groups { Groups }
import ./shape { Id, Weight }

// It's indexed by Id, and is 0 for a pinned node, which isn't a group.
pub fn group_needs(groups: Groups, children: [List<Id>], stub_weight: Weight) -> List<Weight> {
  nodes = groups.nodes

  // A node's whole weight is its own, and that of all that's below it.
  var wholes = List.filled(nodes.size, Weight(0))
  var needs = List.filled(nodes.size, Weight(0))
  for id in reverse 0..nodes.size {
    var whole = nodes[id].weight, need = nodes[id].weight, stretch: Weight = 0
    for child in children[id] {
      whole += wholes[child]
      if nodes[child].is_pinned {
        need += min(stub_weight, stretch)
        stretch = 0
      } else {
        stretch += wholes[child]
      }
    }

    wholes[id] = whole
    needs[groups.tops[id]] += need + min(stub_weight, stretch)
  }

  needs
}
