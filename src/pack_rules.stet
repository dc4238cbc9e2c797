// What it means for some pieces to be a good packing of a tree, for the claims on `pack`.

part of treecut

// It lists all of one group's nodes, gives what they need, and no other group needs more. In a tie,
// it's the first.
pub spec fn names_neediest_group(nodes: [Node], stub_weight: Int, named: NoRoom) -> Bool {
  (every group in 0..nodes.size { shape.group_need(nodes, group, stub_weight) <= named.needed })
    and any group in 0..nodes.size {
      named.needed == shape.group_need(nodes, group, stub_weight)
        and (every earlier in 0..group {
          shape.group_need(nodes, earlier, stub_weight) < named.needed
        })
        and named.nodes == shape.members_of(nodes, group)
    }
}
