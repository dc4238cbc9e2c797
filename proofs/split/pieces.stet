// Why `Tree.pieces` makes pieces of its tree. Each definition is about the nodes placed so far.

part of treecut

// `places` and the pieces' ids are each other's inverse.
spec fn is_placed<T: Owned>(pieces: [Piece<T>], places: [Place]) -> Bool {
  (every id, place in places { id_at(pieces, place) == id }) and every number, piece in pieces {
    every index, node in piece.nodes {
      node.id < places.size and places[node.id].piece == number and places[node.id].index == index
    }
  }
}

// A node starts a piece, or else is in its parent's.
spec fn follows_cuts(nodes: [Node], starts: [Bool], places: [Place]) -> Bool {
  places.size <= starts.size and every id, place in places {
    (place.index == 0) == starts[id]
      and (starts[id]
        or (parent_of(nodes, id) >= 0 and place.piece == places[parent_of(nodes, id)].piece))
  }
}

spec fn knows_tops<T: Owned>(
  nodes: [Node],
  starts: [Bool],
  pieces: [Piece<T>],
  places: [Place],
) -> Bool {
  every id, place in places {
    id_at(pieces, Place { piece: place.piece, index: 0 }) == cut_rules.top_of(nodes, starts, id)
  }
}

spec fn weight_so_far(nodes: [Node], starts: [Bool], top: Int, end: Int) -> Int {
  require end <= nodes.size
  claim if top >= end { result == 0 }

  range_list(0, end)
    .sum(id => if cut_rules.top_of(nodes, starts, id) == top { nodes[id].weight } else { 0 })
}

spec fn is_linked<T: Owned>(nodes: [Node], pieces: [Piece<T>], places: [Place]) -> Bool {
  every piece in pieces {
    every node in piece.nodes {
      points_at(places, piece.number, node.children, children_of(nodes, node.id, places.size))
    }
  }
}

spec fn points_at(places: [Place], piece: Size, links: [Child], ids: [Int]) -> Bool {
  links.size == ids.size
    and every at, link in links { places.get(ids[at]) == target_of(link, piece) }
}

proof fn layout_is_whole<T: Owned>(
  tree: Tree<T>,
  starts: [Bool],
  pieces: [Piece<T>],
  places: [Place],
) {
  require cut_rules.is_cutting(tree.nodes, starts), places.size == tree.nodes.size
  require is_numbered(pieces), is_placed(pieces, places), follows_cuts(tree.nodes, starts, places)
  require copies_nodes(tree, pieces), is_linked(tree.nodes, pieces, places)
  require not are_packed(pieces)
  claim has_each_node_once(pieces, tree.nodes.size)
  claim keeps_links(tree.nodes, pieces)
  claim every piece in pieces {
    is_connected(tree.nodes, piece) and not piece.nodes[0].is_pinned
  }

  links_are_plain(tree.nodes, pieces)
}
