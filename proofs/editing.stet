// Why the claims on `join` still apply after workers have changed values and weights.

part of treecut

proof fn same_children(a: [Node], b: [Node], id: Int, end: Int) {
  require a.size == b.size, every at, node in a { node.parent == b[at].parent }
  claim shape.children_of(a, id, end) == shape.children_of(b, id, end)
  decreases max(end, 0)

  if end > 0 { same_children(a, b, id, end - 1) }
}

// Those claims are about pieces that hold some tree, and edited pieces hold the edited tree.
pub proof fn edits_hold_a_tree(
  tree: Tree<Text>,
  pieces: [Piece<Text>],
  changed: Tree<Text>,
  edited: [Piece<Text>],
) {
  require hold_in_order(tree, pieces),
    are_edits_of(edited, pieces),
    has_edits(changed, tree, edited)
  claim hold_in_order(changed, edited)

  size = tree.nodes.size
  prove every place: Place { id_at(edited, place) == id_at(pieces, place) }
  prove every id: Int {
    shape.parent_of(changed.nodes, id) == shape.parent_of(tree.nodes, id)
  }

  prove every id: Int {
    shape.children_of(changed.nodes, id, size) == shape.children_of(tree.nodes, id, size)
  } by {
    same_children(changed.nodes, tree.nodes, id, size)
  }

  prove edited.map(piece => piece.nodes.size) == pieces.map(piece => piece.nodes.size)
  prove has_each_node_once(edited, size)
  prove keeps_links(changed.nodes, edited)
  prove every piece in edited { is_connected(changed.nodes, piece) }
}
