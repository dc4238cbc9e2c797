// Why pieces from different splits of one tree can't hold any other tree.

part of treecut

// What a piece says of its tree, whichever split it's from.
spec fn agrees_with<T: Owned>(tree: Tree<T>, piece: Piece<T>) -> Bool {
  knows_parent(tree.nodes, piece)
    and (every node in piece.nodes {
      node.id < tree.nodes.size
        and identical(node.value, tree.values[node.id])
        and node.weight == tree.nodes[node.id].weight
        and node.is_pinned == tree.nodes[node.id].is_pinned
        and node.children.size == shape.children_of(tree.nodes, node.id, tree.nodes.size).size
    })
    and every index in 1..piece.nodes.size {
      is_linked_from(piece, index, shape.parent_of(tree.nodes, piece.nodes[index].id))
    }
}

spec fn is_linked_from<T: Owned>(piece: Piece<T>, index: Int, parent: Int) -> Bool {
  any above in piece.nodes {
    above.id == parent and any link in above.children { link is :here(at) and at == index }
  }
}

proof fn piece_agrees<T: Owned>(tree: Tree<T>, piece: Piece<T>) {
  require is_a_piece_of(tree, piece)
  claim agrees_with(tree, piece)

  prove every pieces: List<Piece<T>> {
    if hold_tree(tree, pieces) and are_among([piece], pieces) { agrees_with(tree, piece) }
  } by {
    prove every index in 1..piece.nodes.size {
      is_linked_from(piece, index, shape.parent_of(tree.nodes, piece.nodes[index].id))
    } by {
      id = piece.nodes[index].id
      parent = shape.parent_of(tree.nodes, id)
      prove id_at(pieces, Place { piece: piece.number, index }) == id
      if piece.nodes.first_where(node => node.id == parent) is some(above)
          and shape.children_of(tree.nodes, parent, tree.nodes.size).find(id) is some(at) {
        prove id_at(pieces, target_of(above.children[at], piece.number)) == id
      }
    }
  }
}

proof fn has_same_parent<T: Owned>(
  tree: Tree<T>,
  joined: Tree<T>,
  pieces: [Piece<T>],
  place: Place,
) {
  spec id = id_at(pieces, place)

  require hold_tree(joined, pieces), id >= 0, agrees_with(tree, pieces[place.piece])

  claim shape.parent_of(joined.nodes, id) == shape.parent_of(tree.nodes, id)

  prove every above in pieces[place.piece].nodes {
    every at, link in above.children {
      if link == :here(place.index) { shape.parent_of(joined.nodes, id) == above.id }
    }
  } by {
    prove shape.children_of(joined.nodes, above.id, joined.nodes.size)[at] == id
  }
}

proof fn children_only_grow(short: [Node], long: [Node], parent: Int, end: Int) {
  require 0 <= end <= long.size, short.is_prefix_of(long)
  claim if end <= short.size {
    shape.children_of(short, parent, end) == shape.children_of(long, parent, end)
  }

  claim if end > short.size and shape.parent_of(long, short.size) == parent {
    shape.children_of(short, parent, short.size).size < shape.children_of(long, parent, end).size
  }

  decreases end

  if end > 0 { children_only_grow(short, long, parent, end - 1) }
}

proof fn mix_is_same_tree<T: Owned>(tree: Tree<T>, joined: Tree<T>, pieces: [Piece<T>]) {
  require hold_tree(joined, pieces), every piece in pieces { is_a_piece_of(tree, piece) }
  claim identical(joined, tree)

  prove every piece in pieces { agrees_with(tree, piece) } by { piece_agrees(tree, piece) }

  // Each node has the same parent in both trees, so the joined one is the start of the other.
  prove every place: Place {
    id = id_at(pieces, place)
    if id >= 0 {
      shape.parent_of(joined.nodes, id) == shape.parent_of(tree.nodes, id)
    }
  } by {
    if id_at(pieces, place) >= 0 { has_same_parent(tree, joined, pieces, place) }
  }

  prove every place: Place {
    id = id_at(pieces, place)
    if id >= 0 {
      id < tree.nodes.size
        and id < joined.nodes.size
        and joined.nodes[id] == tree.nodes[id]
        and identical(joined.values[id], tree.values[id])
        and shape.children_of(joined.nodes, id, joined.nodes.size).size
          == shape.children_of(tree.nodes, id, tree.nodes.size).size
    }
  }

  prove every id in 0..joined.nodes.size {
    id < tree.nodes.size and joined.nodes[id] == tree.nodes[id]
  }

  // If a node were left out, the first such node's parent would have a link too many.
  if joined.nodes.size < tree.nodes.size {
    parent = shape.parent_of(tree.nodes, joined.nodes.size)
    children_only_grow(joined.nodes, tree.nodes, parent, tree.nodes.size)
    prove any place: Place { id_at(pieces, place) == parent }
  }
}
