// Why the pieces of a split fit together, as packed pieces are defined to.

part of treecut

// Any other node has a lower one in its piece, which is its parent.
proof fn top_is_lowest<T: Owned>(nodes: [Node], piece: Piece<T>) {
  require is_connected(nodes, piece)
  claim every node in piece.nodes { piece.nodes[0].id <= node.id }

  if piece.nodes.find_min_by(node => node.id) is some(lowest) { prove lowest == 0 }
}

// Each link leads straight to one child.
spec fn keeps_plain_links<T: Owned>(nodes: [Node], pieces: [Piece<T>]) -> Bool {
  every piece in pieces {
    every node in piece.nodes {
      ids = children_of(nodes, node.id, nodes.size)
      node.children.size == ids.size and every at, link in node.children {
        id_at(pieces, target_of(link, piece.number)) == ids[at]
      }
    }
  }
}

proof fn links_are_plain<T: Owned>(nodes: [Node], pieces: [Piece<T>]) {
  require not are_packed(pieces)
  claim keeps_links(nodes, pieces) == keeps_plain_links(nodes, pieces)

  prove every piece in pieces {
    every node in piece.nodes {
      targets = targets_of(pieces, piece.number, node.children)
      targets.size == node.children.size
        and every at, link in node.children { targets[at] == target_of(link, piece.number) }
    }
  }
}

spec fn hold_as_split<T: Owned>(nodes: [Node], pieces: [Piece<T>]) -> Bool {
  is_tree(nodes)
    and is_numbered(pieces)
    and pieces.size > 0
    and pieces[0].nodes[0].id == root
    and not are_packed(pieces)
    and has_each_node_once(pieces, nodes.size)
    and keeps_plain_links(nodes, pieces)
    and every piece in pieces {
      is_connected(nodes, piece) and knows_parent(nodes, piece) and not piece.nodes[0].is_pinned
    }
}

proof fn piece_has_stub<T: Owned>(nodes: [Node], pieces: [Piece<T>], number: Size) {
  require hold_as_split(nodes, pieces), 0 < number < pieces.size
  claim any holder in pieces { holds_stub(holder, pieces[number]) }

  top = pieces[number].nodes[0].id
  prove id_at(pieces, Place { piece: number, index: 0 }) == top
  prove id_at(pieces, Place { piece: 0, index: 0 }) == 0
  parent = parent_of(nodes, top)
  prove 0 <= parent < top
  top_is_lowest(nodes, pieces[number])
  prove every place: Place {
    if id_at(pieces, place) == parent { holds_stub(pieces[place.piece], pieces[number]) }
  } by {
    // The parent is lower than the top, so it's in another piece, and its link has to be a stub.
    prove place.piece != number
    above = pieces[place.piece].nodes[place.index]
    if children_of(nodes, parent, nodes.size).find(top) is some(at) {
      prove id_at(pieces, target_of(above.children[at], place.piece)) == top
      prove lists_stub(above.id, above.children, pieces[number])
    }
  }
}

proof fn node_is_listed<T: Owned>(nodes: [Node], pieces: [Piece<T>], place: Place) {
  require hold_as_split(nodes, pieces), id_at(pieces, place) >= 0, place.index > 0
  claim any parent: Id { has_link(pieces[place.piece], parent, :here(place.index)) }

  piece = pieces[place.piece]
  id = id_at(pieces, place)
  parent = parent_of(nodes, id)
  if piece.nodes.first_where(node => node.id == parent) is some(above)
      and children_of(nodes, parent, nodes.size).find(id) is some(at) {
    prove has_link(piece, above.id, :here(place.index))
  }
}

proof fn split_piece_fits<T: Owned>(nodes: [Node], pieces: [Piece<T>], number: Size) {
  require hold_as_split(nodes, pieces), number < pieces.size
  claim is_held_in(pieces, pieces[number])
  claim has_true_links(pieces, pieces[number])
  claim has_single_parents(pieces[number])

  piece = pieces[number]
  if number > 0 { piece_has_stub(nodes, pieces, number) }
  prove every node in piece.nodes {
    every at, link in node.children {
      parent_of(nodes, id_at(pieces, target_of(link, number))) == node.id
        and is_true_link(pieces, number, node.id, link)
    }
  } by {
    prove id_at(pieces, target_of(link, number)) == children_of(nodes, node.id, nodes.size)[at]
  }

  prove every index in 1..piece.nodes.size {
    any parent: Id { has_link(piece, parent, :here(index)) }
  } by {
    node_is_listed(nodes, pieces, Place { piece: number, index })
  }
}

proof fn whole_pieces_fit<T: Owned>(tree: Tree<T>, pieces: [Piece<T>]) {
  require hold_tree(tree, pieces)
  claim fit_together(pieces)

  if not are_packed(pieces) {
    links_are_plain(tree.nodes, pieces)
    prove every piece in pieces {
      is_held_in(pieces, piece) and has_true_links(pieces, piece) and has_single_parents(piece)
    } by {
      split_piece_fits(tree.nodes, pieces, piece.number)
    }
  }
}
