// Why the node that `check_size` names is the lowest that's missing.

part of treecut

// A tree's pieces have just the ids below its size.
proof fn next_id_is_missing<T: Owned>(tree: Tree<T>, pieces: [Piece<T>]) {
  require hold_tree(tree, pieces)
  claim is_lowest_missing(pieces, tree.nodes.size)

  prove every place: Place {
    if id_at(pieces, place) >= 0 { nodes_with_id(pieces, id_at(pieces, place)) > 0 }
  }
}
