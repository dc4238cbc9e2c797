// Laws about splitting and then joining, and the other calls at the type that they're proved for.
// This file has no "pub module" line, so the package's users can't import it.

import ./treecut {
  Id, Piece, Row, Tree, Weight, are_relabeled, groups_need_room, has_remains_of, hold_tree, join,
  packed_weight, root,
}

pub fn join_pages(
  tree: Tree<Text>,
  capacity: Weight,
  label: Str?,
  shuffled: List<Piece<Text>>,
) -> Tree<Text> {
  claim if tree.split(capacity, label) returns pieces and is_permutation(shuffled, pieces) {
    succeeds and result == tree
  }

  join(shuffled)
}

pub fn join_chapters(
  tree: Tree<Text>,
  ids: [Int],
  capacity: Weight,
  label: Str?,
  shuffled: List<Piece<Text>>,
) -> Tree<Text> {
  claim if tree.split_at(ids, capacity, label) returns pieces and is_permutation(shuffled, pieces) {
    succeeds and result == tree
  }

  join(shuffled)
}

pub fn join_shares(
  tree: Tree<Text>,
  count: Int,
  label: Str?,
  shuffled: List<Piece<Text>>,
) -> Tree<Text> {
  claim if tree.split_into(count, label) returns pieces and is_permutation(shuffled, pieces) {
    succeeds and result == tree
  }

  join(shuffled)
}

pub fn join_packed(
  tree: Tree<Text>,
  capacity: Weight,
  stub_weight: Weight,
  label: Str?,
  shuffled: List<Piece<Text>>,
) -> Tree<Text> {
  claim if tree.pack(capacity, stub_weight, label) returns pieces
      and is_permutation(shuffled, pieces) {
    succeeds and result == tree
  }

  join(shuffled)
}

// Whatever is given along with piece 0, joining never makes a smaller tree than that piece is from.
pub fn join_remains(tree: Tree<Text>, label: Str?, given: List<Piece<Text>>) -> Tree<Text> {
  spec is_no_smaller = fails or result.nodes.size >= tree.nodes.size

  claim every capacity: Weight {
    if tree.split(capacity, label) returns pieces and has_remains_of(given, pieces[0]) {
      is_no_smaller
    }
  }

  claim every ids: List<Int>, capacity: Weight {
    if tree.split_at(ids, capacity, label) returns pieces and has_remains_of(given, pieces[0]) {
      is_no_smaller
    }
  }

  claim every count: Int {
    if tree.split_into(count, label) returns pieces and has_remains_of(given, pieces[0]) {
      is_no_smaller
    }
  }

  claim every capacity: Weight, stub_weight: Weight {
    if tree.pack(capacity, stub_weight, label) returns pieces and has_remains_of(given, pieces[0]) {
      is_no_smaller
    }
  }

  join(given)
}

// If the stub's weight is allowed, and any pieces at all would do, packing isn't refused.
pub proof fn packs_if_any_pieces_would_do(
  tree: Tree<Text>,
  pieces: [Piece<Text>],
  capacity: Weight,
  stub_weight: Weight,
  label: Str?,
) {
  require 2 * stub_weight <= capacity, hold_tree(tree, pieces)
  require every piece in pieces { packed_weight(piece, stub_weight) <= capacity }
  claim tree.pack(capacity, stub_weight, label).size > 0

  groups_need_room(tree, pieces, capacity, stub_weight)
}

pub proof fn empty_list_changes_nothing(tree: Tree<Text>, capacity: Weight, label: Str?) {
  claim if tree.split(capacity, label) returns plain {
    tree.split_at([], capacity, label) returns listed and identical(listed, plain)
  }
}

// Two lists give the same pieces if they have the same ids, in any order, with any repeats, and
// with or without the root.
pub proof fn only_the_ids_matter(
  tree: Tree<Text>,
  a: [Int],
  b: [Int],
  capacity: Weight,
  label: Str?,
) {
  require every id: Int { id == root or a.has(id) == b.has(id) }
  claim if tree.split_at(a, capacity, label) returns first {
    tree.split_at(b, capacity, label) returns second and identical(second, first)
  }
}

// A label changes no cut, number or weight.
pub proof fn label_changes_no_page(tree: Tree<Text>, capacity: Weight, label: Str?) {
  claim if tree.split(capacity) returns plain {
    tree.split(capacity, label) returns labeled and are_relabeled(labeled, plain, label)
  }
}

pub proof fn label_changes_no_chapter(tree: Tree<Text>, ids: [Int], capacity: Weight, label: Str?) {
  claim if tree.split_at(ids, capacity) returns plain {
    tree.split_at(ids, capacity, label) returns labeled and are_relabeled(labeled, plain, label)
  }
}

pub proof fn label_changes_no_share(tree: Tree<Text>, count: Int, label: Str?) {
  claim if tree.split_into(count) returns plain {
    tree.split_into(count, label) returns labeled and are_relabeled(labeled, plain, label)
  }
}

pub proof fn label_changes_no_packing(
  tree: Tree<Text>,
  capacity: Weight,
  stub_weight: Weight,
  label: Str?,
) {
  claim if tree.pack(capacity, stub_weight) returns plain {
    tree.pack(capacity, stub_weight, label) returns labeled and are_relabeled(labeled, plain, label)
  }
}

// A generic function is only proved for the types that something calls it with.
pub fn list_children(tree: Tree<Text>) -> List<List<Id>> { tree.children() }

pub fn read_rows(rows: [Row<Text>]) -> (Tree<Text>, List<Id>) { Tree.from_rows(rows) }
