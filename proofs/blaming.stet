// Why a piece that's blamed is damaged, or has a neighbor that is.

part of treecut

// Whatever tree these pieces were split from, this one or a neighbor has changed since.
spec fn is_near_damage<T: Owned>(pieces: [Piece<T>], number: Size) -> Bool {
  every tree: Tree<T> {
    every original: List<Piece<T>> {
      if hold_tree(tree, original) { not is_intact_with_neighbors(pieces, original, number) }
    }
  }
}

spec fn holds_stub<T: Owned>(node: PieceNode<T>, piece: Piece<T>) -> Bool {
  piece.parent == node.id and node.children.has(:stub(piece.number))
}

spec fn has_stub_in<T: Owned>(holders: [Piece<T>], piece: Piece<T>) -> Bool {
  any holder in holders {
    any node in holder.nodes { holds_stub(node, piece) }
  }
}

// Any other node has a lower one in its piece, which is its parent.
proof fn top_is_lowest<T: Owned>(nodes: [Node], piece: Piece<T>) {
  require is_connected(nodes, piece)
  claim every node in piece.nodes { piece.nodes[0].id <= node.id }

  if piece.nodes.find_min_by(node => node.id) is some(lowest) { prove lowest == 0 }
}

proof fn piece_has_stub<T: Owned>(tree: Tree<T>, pieces: [Piece<T>], number: Size) {
  require hold_tree(tree, pieces), 0 < number < pieces.size
  claim has_stub_in(pieces, pieces[number])

  top = pieces[number].nodes[0].id
  prove id_at(pieces, Place { piece: number, index: 0 }) == top
  prove id_at(pieces, Place { piece: 0, index: 0 }) == 0
  parent = shape.parent_of(tree.nodes, top)
  prove 0 <= parent < top
  top_is_lowest(tree.nodes, pieces[number])
  prove every place: Place {
    if id_at(pieces, place) == parent {
      holds_stub(pieces[place.piece].nodes[place.index], pieces[number])
    }
  } by {
    // The parent is lower than the top, so it's in another piece, and its link has to be a stub.
    prove place.piece != number
  }
}

// The piece has the root, or hangs from a stub in its parent.
spec fn is_held_in<T: Owned>(pieces: [Piece<T>], piece: Piece<T>) -> Bool {
  piece.nodes.first() is some(top)
    and not top.is_pinned
    and if piece.number == 0 {
      piece.parent is none and top.id == root
    } else {
      has_stub_in(pieces, piece)
    }
}

proof fn loose_is_near_damage<T: Owned>(pieces: [Piece<T>], at: Size) {
  require at < pieces.size, not is_held_in(pieces, pieces[at])
  claim is_near_damage(pieces, pieces[at].number)

  number = pieces[at].number
  prove every tree: Tree<T> {
    every original: List<Piece<T>> {
      if hold_tree(tree, original) and is_intact_with_neighbors(pieces, original, number) {
        is_held_in(pieces, pieces[at])
      }
    }
  } by {
    if number > 0 { piece_has_stub(tree, original, number) }
  }
}

// The links of this piece are those of a tree with these nodes.
spec fn has_links_of<T: Owned>(nodes: [Node], pieces: [Piece<T>], number: Size) -> Bool {
  piece = pieces.get(number) else return false
  (every node in piece.nodes {
    lead_to(pieces, number, node.children, shape.children_of(nodes, node.id, nodes.size))
      and every link in node.children {
        if link is :stub(other) { other < pieces.size and pieces[other].parent == node.id }
      }
  })
    and every index in 1..piece.nodes.size {
      is_linked_from(piece, index, shape.parent_of(nodes, piece.nodes[index].id))
    }
}

proof fn intact_has_links<T: Owned>(
  tree: Tree<T>,
  original: [Piece<T>],
  pieces: [Piece<T>],
  number: Size,
) {
  require hold_tree(tree, original), is_numbered(pieces)
  require is_intact_with_neighbors(pieces, original, number)
  claim has_links_of(tree.nodes, pieces, number)

  piece = original[number]
  prove number < pieces.size and identical(pieces[number], piece)
  prove are_among([piece], original)
  piece_agrees(tree, piece)
  prove every node in piece.nodes {
    every at, link in node.children {
      if link is :stub(other) {
        other < pieces.size
          and other < original.size
          and identical(pieces[other], original[other])
          and original[other].parent == node.id
      }
    }
  } by {
    prove id_at(original, target_of(link, number))
      == shape.children_of(tree.nodes, node.id, tree.nodes.size)[at]
  }
}

proof fn unlinked_is_near_damage<T: Owned>(pieces: [Piece<T>], number: Size) {
  require is_numbered(pieces), every nodes: List<Node> { not has_links_of(nodes, pieces, number) }
  claim is_near_damage(pieces, number)

  prove every tree: Tree<T> {
    every original: List<Piece<T>> {
      if hold_tree(tree, original) and is_intact_with_neighbors(pieces, original, number) {
        has_links_of(tree.nodes, pieces, number)
      }
    }
  } by {
    intact_has_links(tree, original, pieces, number)
  }
}

// Each parent that has been found so far is the tree's.
spec fn are_parents<T: Owned>(whole: [Node], nodes: [PieceNode<T>], parents: [Id?]) -> Bool {
  parents.size == nodes.size and every index, found in parents {
    if found is some(parent) { parent == shape.parent_of(whole, nodes[index].id) }
  }
}

// A parent has been found for each node of the piece that these links lead to.
spec fn has_marked(links: [Child], parents: [Id?]) -> Bool {
  every link in links {
    if link is :here(index) { index < parents.size and parents[index] is not none }
  }
}
