// Why a piece that's blamed is damaged, or has a neighbor that is.

part of treecut

// Whatever tree these pieces were split from, this one or a neighbor has changed since.
spec fn is_near_damage<T: Owned>(pieces: [Piece<T>], number: Size) -> Bool {
  every tree: Tree<T> {
    every original: List<Piece<T>> {
      if hold_tree(tree, original) { not is_intact_with_neighbors(pieces, original, number) }
    }
  }
}

proof fn loose_is_near_damage<T: Owned>(pieces: [Piece<T>], at: Size) {
  require at < pieces.size, not is_held_in(pieces, pieces[at])
  claim is_near_damage(pieces, pieces[at].number)

  number = pieces[at].number
  prove every tree: Tree<T> {
    every original: List<Piece<T>> {
      if hold_tree(tree, original) and is_intact_with_neighbors(pieces, original, number) {
        is_held_in(pieces, pieces[at])
      }
    }
  } by {
    whole_pieces_fit(tree, original)
  }
}

proof fn intact_list_is_true<T: Owned>(
  original: [Piece<T>],
  pieces: [Piece<T>],
  number: Size,
  parent: Id,
  links: [Child],
) {
  require is_numbered(pieces), is_intact(pieces, original, number)
  require is_true_list(original, number, parent, links)
  require every other: Size {
    if other < original.size and has_stub_among(links, other) { is_intact(pieces, original, other) }
  }

  claim every link in links {
    first_id(pieces, number, link) == first_id(original, number, link)
      and last_id(pieces, number, link) == last_id(original, number, link)
  }

  claim is_true_list(pieces, number, parent, links)
}

proof fn intact_has_links<T: Owned>(original: [Piece<T>], pieces: [Piece<T>], number: Size) {
  require is_numbered(original), fit_together(original), is_numbered(pieces)
  require is_intact_with_neighbors(pieces, original, number)
  claim number < pieces.size and identical(pieces[number], original[number])
  claim has_true_links(pieces, original[number])

  piece = original[number]

  prove every node in piece.nodes { is_true_list(pieces, number, node.id, node.children) } by {
    intact_list_is_true(original, pieces, number, node.id, node.children)
  }

  if piece.run is some(run) and piece.parent is some(parent) {
    intact_list_is_true(original, pieces, number, parent, run.children)
  }
}

proof fn unlinked_is_near_damage<T: Owned>(pieces: [Piece<T>], number: Size) {
  require is_numbered(pieces), number < pieces.size
  require not (has_true_links(pieces, pieces[number]) and has_single_parents(pieces[number]))
  claim is_near_damage(pieces, number)

  prove every tree: Tree<T> {
    every original: List<Piece<T>> {
      if hold_tree(tree, original) and is_intact_with_neighbors(pieces, original, number) {
        has_true_links(pieces, pieces[number]) and has_single_parents(pieces[number])
      }
    }
  } by {
    whole_pieces_fit(tree, original)
    intact_has_links(original, pieces, number)
  }
}

// The run, or one of the first `end` nodes, lists the node at this index under this parent.
spec fn has_listed<T: Owned>(piece: Piece<T>, end: Int, parent: Id, index: Size) -> Bool {
  (piece.run is some(run) and piece.parent == parent and run.children.has(:here(index)))
    or any at in 0..min(end, piece.nodes.size) {
      piece.nodes[at].id == parent and piece.nodes[at].children.has(:here(index))
    }
}

spec fn stay_within(links: [Child], size: Int) -> Bool {
  every link in links {
    if link is :here(index) { index < size }
  }
}
