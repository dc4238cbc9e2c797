// Laws about splitting and then joining, and the other calls at the type that they're proved for.
// This file has no "pub module" line, so the package's users can't import it.

import ./treecut { Id, Piece, Row, Tree, Weight, join }

pub fn join_pages(tree: Tree<Text>, capacity: Weight, shuffled: List<Piece<Text>>) -> Tree<Text> {
  claim if tree.split(capacity) returns pieces and is_permutation(shuffled, pieces) {
    succeeds and result == tree
  }

  join(shuffled)
}

pub fn join_shares(tree: Tree<Text>, count: Int, shuffled: List<Piece<Text>>) -> Tree<Text> {
  claim if tree.split_into(count) returns pieces and is_permutation(shuffled, pieces) {
    succeeds and result == tree
  }

  join(shuffled)
}

// A generic function is only proved for the types that something calls it with.
pub fn list_children(tree: Tree<Text>) -> List<List<Id>> { tree.children() }

pub fn read_rows(rows: [Row<Text>]) -> (Tree<Text>, List<Id>) { Tree.from_rows(rows) }
