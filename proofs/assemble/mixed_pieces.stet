// Why pieces from different splits or packings of one tree can't hold any other tree.

part of treecut

// What a piece says of its tree, whichever split or packing it's from.
spec fn agrees_with<T: Owned>(tree: Tree<T>, piece: Piece<T>) -> Bool {
  (piece.run is not none or knows_parent(tree.nodes, piece)) and every index, node in piece.nodes {
    node.id < tree.nodes.size
      and identical(node.value, tree.values[node.id])
      and node.weight == tree.nodes[node.id].weight
      and node.is_pinned == tree.nodes[node.id].is_pinned
      and stated_count(node.children) == children_of(tree.nodes, node.id, tree.nodes.size).size
      and every parent: Id {
        if has_link(piece, parent, :here(index)) { parent_of(tree.nodes, node.id) == parent }
      }
  }
}

proof fn own_piece_agrees<T: Owned>(tree: Tree<T>, pieces: [Piece<T>], number: Size) {
  require hold_tree(tree, pieces), number < pieces.size
  claim agrees_with(tree, pieces[number])

  piece = pieces[number]
  whole_pieces_fit(tree, pieces)
  prove every node in piece.nodes {
    stated_count(node.children) == children_of(tree.nodes, node.id, tree.nodes.size).size
  } by {
    counts_are_true(pieces, number, node.id, node.children)
  }

  prove every index, node in piece.nodes {
    every parent: Id {
      if has_link(piece, parent, :here(index)) { parent_of(tree.nodes, node.id) == parent }
    }
  } by {
    listed_is_child(tree.nodes, pieces, Place { piece: number, index }, parent)
  }
}

proof fn piece_agrees<T: Owned>(tree: Tree<T>, piece: Piece<T>) {
  require is_a_piece_of(tree, piece)
  claim agrees_with(tree, piece)

  prove every pieces: List<Piece<T>> {
    if hold_tree(tree, pieces) and are_among([piece], pieces) { agrees_with(tree, piece) }
  } by {
    own_piece_agrees(tree, pieces, piece.number)
  }
}

// Two trees that a piece agrees with are the same at each of its nodes.
proof fn has_same_node<T: Owned>(tree: Tree<T>, joined: Tree<T>, piece: Piece<T>, index: Size) {
  require index < piece.nodes.size, has_single_parents(piece)
  require agrees_with(tree, piece), agrees_with(joined, piece)
  claim is_same_at(tree, joined, piece.nodes[index].id)
}

spec fn is_same_at<T: Owned>(tree: Tree<T>, joined: Tree<T>, id: Int) -> Bool {
  0 <= id < tree.nodes.size
    and id < joined.nodes.size
    and joined.nodes[id] == tree.nodes[id]
    and identical(joined.values[id], tree.values[id])
    and children_of(joined.nodes, id, joined.nodes.size).size
      == children_of(tree.nodes, id, tree.nodes.size).size
}

proof fn children_only_grow(short: [Node], long: [Node], parent: Int, end: Int) {
  require 0 <= end <= long.size, short.is_prefix_of(long)
  claim if end <= short.size {
    children_of(short, parent, end) == children_of(long, parent, end)
  }

  claim if end > short.size and parent_of(long, short.size) == parent {
    children_of(short, parent, short.size).size < children_of(long, parent, end).size
  }

  decreases end

  if end > 0 { children_only_grow(short, long, parent, end - 1) }
}

proof fn mix_is_same_tree<T: Owned>(tree: Tree<T>, joined: Tree<T>, pieces: [Piece<T>]) {
  require hold_tree(joined, pieces), every piece in pieces { is_a_piece_of(tree, piece) }
  claim identical(joined, tree)

  whole_pieces_fit(joined, pieces)

  // Each node has the same parent in both trees, so the joined one is the start of the other.
  prove every place: Place {
    if id_at(pieces, place) >= 0 { is_same_at(tree, joined, id_at(pieces, place)) }
  } by {
    piece_agrees(tree, pieces[place.piece])
    own_piece_agrees(joined, pieces, place.piece)
    has_same_node(tree, joined, pieces[place.piece], place.index)
  }

  prove every id in 0..joined.nodes.size {
    id < tree.nodes.size and joined.nodes[id] == tree.nodes[id]
  }

  // If a node were left out, the first such node's parent would have a link too many.
  if joined.nodes.size < tree.nodes.size {
    parent = parent_of(tree.nodes, joined.nodes.size)
    children_only_grow(joined.nodes, tree.nodes, parent, tree.nodes.size)
    prove any place: Place { id_at(pieces, place) == parent }
  }
}
