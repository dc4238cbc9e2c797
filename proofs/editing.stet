// Why the claims on `join` still apply after workers have changed values and weights.

part of treecut

// Those claims are about pieces that hold some tree, and edited pieces hold the edited tree.
pub proof fn edits_hold_a_tree(
  tree: Tree<Text>,
  pieces: [Piece<Text>],
  changed: Tree<Text>,
  edited: [Piece<Text>],
) {
  require hold_in_order(tree, pieces),
    are_edits_of(edited, pieces),
    has_edits(changed, tree, edited)
  claim hold_in_order(changed, edited)
  claim if share_a_label(pieces) { share_a_label(edited) }

  size = tree.nodes.size
  prove every id: Int {
    shape.parent_of(changed.nodes, id) == shape.parent_of(tree.nodes, id)
  }

  prove every id: Int {
    shape.children_of(changed.nodes, id, size) == shape.children_of(tree.nodes, id, size)
  }

  prove edited.map(piece => piece.nodes.size) == pieces.map(piece => piece.nodes.size)
  prove has_each_node_once(edited, size)
  prove keeps_links(changed.nodes, edited)
  prove every piece in edited { is_connected(changed.nodes, piece) }
}
