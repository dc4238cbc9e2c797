// What it means for some pieces to be a good packing of a tree, for the claims on `pack`.

part of treecut

// It lists all of one group's nodes, gives what they need, and no other group needs more. In a tie,
// it's the first.
pub spec fn names_neediest_group(nodes: [Node], stub_weight: Int, named: NoRoom) -> Bool {
  (every group in 0..nodes.size {
    need_rules.group_need(nodes, group, stub_weight) <= named.needed
  })
    and any group in 0..nodes.size {
      named.needed == need_rules.group_need(nodes, group, stub_weight)
        and (every earlier in 0..group {
          need_rules.group_need(nodes, earlier, stub_weight) < named.needed
        })
        and named.nodes == members_of(nodes, group)
    }
}

// Each pinned node has its parent in the same piece.
pub spec fn keeps_pins<T: Owned>(nodes: [Node], piece: Piece<T>) -> Bool {
  every node in piece.nodes {
    if node.is_pinned {
      any above in piece.nodes { above.id == parent_of(nodes, node.id) }
    }
  }
}

// Following any of its links to the end reaches as many children as the link says.
pub spec fn has_true_counts<T: Owned>(pieces: [Piece<T>], piece: Piece<T>) -> Bool {
  every parent: Id {
    every link: Child {
      if has_link(piece, parent, link) {
        places_behind(pieces, piece.number, link).size == stated_count([link])
      }
    }
  }
}

spec fn stubs_weight(links: [Child], stub_weight: Int) -> Int {
  claim stub_weight < 0 or result >= 0

  links.sum(link => if link is :here(_) { 0 } else { stub_weight })
}

spec fn nodes_weight<T: Owned>(nodes: [PieceNode<T>], stub_weight: Int) -> Int {
  claim stub_weight < 0 or result >= 0

  nodes.sum(node => node.weight + stubs_weight(node.children, stub_weight))
}

// A piece weighs its nodes plus its stubs.
pub spec fn packed_weight<T: Owned>(piece: Piece<T>, stub_weight: Int) -> Int {
  nodes_weight(piece.nodes, stub_weight)
    + if piece.run is some(run) { stubs_weight(run.children, stub_weight) } else { 0 }
}

// The pieces hold the tree, each but the first has a run, and none is over the capacity.
pub spec fn is_packing_of<T: Owned>(
  tree: Tree<T>,
  pieces: [Piece<T>],
  capacity: Int,
  stub_weight: Int,
) -> Bool {
  hold_in_order(tree, pieces) and every piece in pieces {
    (piece.run is none) == (piece.number == 0)
      and piece.weight == packed_weight(piece, stub_weight)
      and piece.weight <= capacity
  }
}

// None of the piece's lists wastes a page.
pub spec fn is_frugal<T: Owned>(
  pieces: [Piece<T>],
  piece: Piece<T>,
  capacity: Int,
  stub_weight: Int,
) -> Bool {
  (every node in piece.nodes {
    wastes_no_page(pieces, piece, node.children, capacity, stub_weight)
  })
    and if piece.run is some(run) {
      wastes_no_page(pieces, piece, run.children, capacity, stub_weight)
    }
}

// Each stub is for a run, whose piece wouldn't fit in the stub's place, or with the next stub's.
spec fn wastes_no_page<T: Owned>(
  pieces: [Piece<T>],
  holder: Piece<T>,
  links: [Child],
  capacity: Int,
  stub_weight: Int,
) -> Bool {
  every at, link in links {
    link is not :stub(_)
      and if link is :run(number, _) {
        number < pieces.size
          and holder.weight - stub_weight + pieces[number].weight > capacity
          and if at + 1 < links.size and links[at + 1] is :run(next, _) {
            next < pieces.size and pieces[number].weight + pieces[next].weight > capacity
          }
      }
  }
}
