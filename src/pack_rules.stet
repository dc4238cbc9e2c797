// What it means for some pieces to be a good packing of a tree, for the claims on `pack`.

part of treecut

// It lists all of one group's nodes, gives what they need, and no other group needs more. In a tie,
// it's the first.
pub spec fn names_neediest_group(nodes: [Node], stub_weight: Int, named: NoRoom) -> Bool {
  (every group in 0..nodes.size { shape.group_need(nodes, group, stub_weight) <= named.needed })
    and any group in 0..nodes.size {
      named.needed == shape.group_need(nodes, group, stub_weight)
        and (every earlier in 0..group {
          shape.group_need(nodes, earlier, stub_weight) < named.needed
        })
        and named.nodes == shape.members_of(nodes, group)
    }
}

// Each pinned node has its parent in the same piece.
pub spec fn keeps_pins<T: Owned>(nodes: [Node], piece: Piece<T>) -> Bool {
  every node in piece.nodes {
    if node.is_pinned {
      any above in piece.nodes { above.id == shape.parent_of(nodes, node.id) }
    }
  }
}

// Following any of its links to the end reaches as many children as the link says.
pub spec fn has_true_counts<T: Owned>(pieces: [Piece<T>], piece: Piece<T>) -> Bool {
  every parent: Id {
    every link: Child {
      if has_link(piece, parent, link) {
        places_behind(pieces, piece.number, link).size == stated_count([link])
      }
    }
  }
}
