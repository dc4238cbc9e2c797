// Helpers that several files of tests share.

import treecut { JoinError, Piece, Tree, Weight, join }
import ./pack_model { lists_in }

pub fn ids(pieces: [Piece<Text>]) -> List<List<Int>> {
  pieces.map(piece => piece.nodes.map(node => Int(node.id)))
}

pub fn weights(pieces: [Piece<Text>]) -> List<Int> { pieces.map(piece => Int(piece.weight)) }

pub fn least_split_capacity(tree: Tree<Text>) -> Weight {
  _ = tree.split(0) catch refusal { return refusal.weight }
  0
}

// Splits a tree at a capacity that's a little over the least that will do.
pub fn pieces_of(tree: Tree<Text>, spare: u8) -> List<Piece<Text>> {
  tree.split(least_split_capacity(tree) + spare % 8)
}

// The tree that `join` gives, or else its error's message.
pub fn outcome(pieces: [Piece<Text>]) -> (Tree<Text>?, Text) {
  tree = join(pieces) catch fault { return (none, "{fault}") }
  (tree, "")
}

pub fn has_stub(piece: Piece<Text>, number: Size) -> Bool {
  links = lists_in(piece).flat_map(list => list)
  links.any(link => link is :stub(other) | :run(other, _) and other == number)
}

// If `join` says that a node of this tree's pieces is missing or repeated, it really is.
pub fn expect_node_fault_is_real(tree: Tree<Text>, pieces: [Piece<Text>], fault: JoinError) {
  held = ids(pieces).flat_map(listed => listed)
  if fault is :repeated_node(id) { expect held.count(other => other == id) > 1 }
  if fault is :missing_node(id) {
    expect not held.has(id) and (id < tree.nodes.size or held.any(other => other > id))
    expect every lower in 0..id { held.has(lower) }
  }
}
