// Why the claims on `join` still apply after workers have changed values and weights.

part of treecut

// Those claims are about pieces that hold some tree, and edited pieces hold the edited tree.
pub proof fn edits_hold_a_tree(
  tree: Tree<Text>,
  pieces: [Piece<Text>],
  changed: Tree<Text>,
  edited: [Piece<Text>],
) {
  require hold_in_order(tree, pieces),
    are_edits_of(edited, pieces),
    has_edits(changed, tree, edited)
  claim hold_in_order(changed, edited)
  claim if share_a_label(pieces) { share_a_label(edited) }
  claim if record_size(tree, pieces) { not expect_more(changed, edited) }
  claim every number, piece in pieces {
    if is_in_order_of_id(piece) { is_in_order_of_id(edited[number]) }
  }

  same_links_hold(tree, pieces, changed, edited)
}

proof fn same_links_hold<T: Owned>(
  tree: Tree<T>,
  pieces: [Piece<T>],
  changed: Tree<T>,
  edited: [Piece<T>],
) {
  require hold_in_order(tree, pieces), have_same_links(edited, pieces)
  require has_edits(changed, tree, edited)
  claim hold_in_order(changed, edited)

  size = tree.nodes.size
  prove every id: Int { parent_of(changed.nodes, id) == parent_of(tree.nodes, id) }

  prove every id: Int {
    children_of(changed.nodes, id, size) == children_of(tree.nodes, id, size)
  }

  prove edited.map(piece => piece.nodes.size) == pieces.map(piece => piece.nodes.size)
  prove has_each_node_once(edited, size)
  prove every piece in edited {
    every node in piece.nodes {
      targets_of(edited, piece.number, node.children)
        == targets_of(pieces, piece.number, node.children)
    }
  } by {
    edits_move_no_target(pieces, edited, piece.number, node.children)
  }

  prove keeps_links(changed.nodes, edited)
  prove every piece in edited { piece.run is not none or is_connected(changed.nodes, piece) }
  whole_pieces_fit(tree, pieces)
  prove fit_together(edited) by { edits_still_fit(pieces, edited) }
}

proof fn edits_move_no_target<T: Owned>(
  pieces: [Piece<T>],
  edited: [Piece<T>],
  piece: Size,
  links: [Child],
) {
  require have_same_links(edited, pieces)
  claim targets_of(edited, piece, links) == targets_of(pieces, piece, links)
  decreases max(pieces.size - piece, 0)

  prove every link in links {
    places_behind(edited, piece, link) == places_behind(pieces, piece, link)
  } by {
    if link is :run(number, _)
        and piece < number < pieces.size
        and pieces[number].run is some(run) {
      edits_move_no_target(pieces, edited, number, run.children)
    }
  }
}

proof fn edits_still_fit<T: Owned>(pieces: [Piece<T>], edited: [Piece<T>]) {
  require have_same_links(edited, pieces), fit_together(pieces)
  claim fit_together(edited)

  prove every place: Place { id_at(edited, place) == id_at(pieces, place) }
  prove every number, piece in edited { is_held_in(edited, piece) } by {
    prove is_held_in(pieces, pieces[number])
    if pieces.find_where(holder => holds_stub(holder, pieces[number])) is some(at) {
      prove holds_stub(edited[at], piece)
    }
  }

  prove every number, piece in edited { has_true_links(edited, piece) } by {
    prove has_true_links(pieces, pieces[number])
  }

  prove every number, piece in edited { has_single_parents(piece) } by {
    prove has_single_parents(pieces[number])
    prove every parent: Id {
      every link: Child {
        has_link(piece, parent, link) == has_link(pieces[number], parent, link)
      }
    }
  }
}
