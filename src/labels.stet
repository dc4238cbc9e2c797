// Labels, by which a caller says which tree and version some pieces are from.

part of treecut

// The label goes on once the pieces are made, so it can't change them.
fn with_label<T: Owned>(take pieces: List<Piece<T>>, label: Str?) -> List<Piece<T>> {
  for edit piece in pieces { piece.label = label }
  pieces
}
