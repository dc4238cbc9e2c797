// Why pieces that fit together, and keep a tree's links, have each of its nodes just once.

part of treecut

// Only the root is the top of a piece, so every other node is listed under a parent.
spec fn hang_from_root<T: Owned>(nodes: [Node], pieces: [Piece<T>]) -> Bool {
  is_tree(nodes)
    and is_numbered(pieces)
    and pieces.size > 0
    and pieces[0].nodes[0].id == root
    and fit_together(pieces)
    and keeps_links(nodes, pieces)
    and every piece in pieces {
      (piece.number == 0 or piece.run is not none)
        and every node in piece.nodes { node.id < nodes.size }
    }
}

proof fn node_has_a_place<T: Owned>(nodes: [Node], pieces: [Piece<T>], id: Int) {
  require hang_from_root(nodes, pieces), 0 <= id < nodes.size
  claim any place: Place { id_at(pieces, place) == id }
  decreases id

  if id == 0 {
    prove id_at(pieces, Place { piece: 0, index: 0 }) == id
  } else {
    parent = parent_of(nodes, id)
    node_has_a_place(nodes, pieces, parent)
    prove every from: Place {
      if id_at(pieces, from) == parent {
        any place: Place { id_at(pieces, place) == id }
      }
    } by {
      targets = targets_of(pieces, from.piece, pieces[from.piece].nodes[from.index].children)
      if children_of(nodes, parent, nodes.size).find(id) is some(at) {
        prove id_at(pieces, targets[at]) == id
      }
    }
  }
}

proof fn place_has_a_parent<T: Owned>(nodes: [Node], pieces: [Piece<T>], place: Place) {
  require hang_from_root(nodes, pieces), id_at(pieces, place) >= 0
  require place.piece > 0 or place.index > 0
  claim any from: Place {
    id_at(pieces, from) == parent_of(nodes, id_at(pieces, place))
      and leads_from(pieces, from, place)
  }

  prove every parent: Id {
    if has_link(pieces[place.piece], parent, :here(place.index)) {
      any from: Place {
        id_at(pieces, from) == parent_of(nodes, id_at(pieces, place))
          and leads_from(pieces, from, place)
      }
    }
  } by {
    listed_is_reached(pieces, place, parent)
    listed_is_child(nodes, pieces, place, parent)
  }
}

// Their parents share a place too, and its links lead to each id only once.
proof fn node_has_one_place<T: Owned>(nodes: [Node], pieces: [Piece<T>], a: Place, b: Place) {
  spec id = id_at(pieces, a)

  require hang_from_root(nodes, pieces), id >= 0, id_at(pieces, b) == id

  claim a == b

  decreases id

  if a.piece > 0 or a.index > 0 { place_has_a_parent(nodes, pieces, a) }
  if b.piece > 0 or b.index > 0 { place_has_a_parent(nodes, pieces, b) }
  parent = parent_of(nodes, id)
  prove every above_a: Place {
    every above_b: Place {
      if id_at(pieces, above_a) == parent
          and id_at(pieces, above_b) == parent
          and leads_from(pieces, above_a, a)
          and leads_from(pieces, above_b, b) {
        a == b
      }
    }
  } by {
    node_has_one_place(nodes, pieces, above_a, above_b)
  }
}

spec fn ids_in_pieces<T: Owned>(pieces: [Piece<T>], end: Int) -> [Int] {
  decreases max(end, 0)

  if not 0 < end <= pieces.size { return [] }
  ids_in_pieces(pieces, end - 1) + pieces[end - 1].nodes.map(node => Int(node.id))
}

proof fn ids_are_distinct<T: Owned>(pieces: [Piece<T>], size: Int, end: Int) {
  spec ids = ids_in_pieces(pieces, end)

  require is_numbered(pieces), has_each_node_once(pieces, size), 0 <= end <= pieces.size

  claim ids.size == pieces[..end].sum(piece => piece.nodes.size) and ids.all_distinct(id => id)
  claim every id in ids {
    id >= 0 and any place: Place { place.piece < end and id_at(pieces, place) == id }
  }

  claim every place: Place {
    if place.piece < end and id_at(pieces, place) >= 0 { ids.has(id_at(pieces, place)) }
  }

  decreases end

  if end > 0 {
    ids_are_distinct(pieces, size, end - 1)
    piece = pieces[end - 1]
    earlier = ids_in_pieces(pieces, end - 1)
    prove every index, node in piece.nodes {
      id_at(pieces, Place { piece: piece.number, index }) == node.id
        and ids[earlier.size + index] == node.id
    }
  }
}

proof fn each_node_hangs_once<T: Owned>(nodes: [Node], pieces: [Piece<T>]) {
  require hang_from_root(nodes, pieces)
  claim has_each_node_once(pieces, nodes.size)
  claim pieces.sum(piece => piece.nodes.size) == nodes.size

  prove every id in 0..nodes.size {
    any place: Place { id_at(pieces, place) == id }
  } by {
    node_has_a_place(nodes, pieces, id)
  }

  prove every a: Place {
    every b: Place {
      if id_at(pieces, a) >= 0 and id_at(pieces, a) == id_at(pieces, b) { a == b }
    }
  } by {
    node_has_one_place(nodes, pieces, a, b)
  }

  ids = ids_in_pieces(pieces, pieces.size)
  ids_are_distinct(pieces, nodes.size, pieces.size)
  pigeonhole_in_range(ids, id => id, 0, nodes.size)
  pigeonhole(range_list(0, nodes.size), id => id, ids)
}

// Pieces that hold a tree cut no pinned link, and their stubs' counts are true. That goes for those
// that `pack` returns, and for any that `join` accepts.
pub proof fn whole_pieces_keep_pins_and_counts(tree: Tree<Text>, pieces: [Piece<Text>]) {
  require hold_tree(tree, pieces)
  claim every piece in pieces { keeps_pins(tree.nodes, piece) }
  claim every piece in pieces { has_true_counts(pieces, piece) }

  whole_pieces_fit(tree, pieces)
  prove every piece in pieces {
    every node in piece.nodes {
      if node.is_pinned {
        any above in piece.nodes { above.id == parent_of(tree.nodes, node.id) }
      }
    }
  } by {
    own_piece_agrees(tree, pieces, piece.number)
    prove has_single_parents(piece) and has_true_links(pieces, piece)
  }

  prove every piece in pieces {
    every parent: Id {
      every link: Child {
        if has_link(piece, parent, link) {
          places_behind(pieces, piece.number, link).size == stated_count([link])
        }
      }
    }
  } by {
    counts_are_true(pieces, piece.number, parent, [link])
  }
}
