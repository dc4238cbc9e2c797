// Helpers that several files of tests share.

import treecut { Piece }

pub fn ids(pieces: [Piece<Text>]) -> List<List<Int>> {
  pieces.map(piece => piece.nodes.map(node => Int(node.id)))
}
