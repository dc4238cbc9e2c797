// Joining pieces that have lost some nodes, though the links that are left all fit.

import treecut { JoinError, LabelEntry, Piece, Tree, WeightOverflow, join, root }
import ./damage { Damage, damaged_versions, lose }
import ./helpers { ids, outcome, pieces_of }
import ./pack_model { least_pack_capacity }
import ./routes { delivered }
import ./trees { Sketch, SmallSketch, path, star, tree_of }

test "a chapter that has lost its paragraphs is refused, even if it's the last" {
  var book = Tree<Text>.new("Book", 1)
  for _ in 0..3 {
    chapter = book.add(root, "Chapter", 1)
    for _ in 0..100 { _ = book.add(chapter, "Paragraph", 1) }
  }

  var pieces = book.split_at([1, 102, 203], 200, "v1")
  expect pieces.size == 4 and join(pieces) == book

  first = each(103, 204)
  for id in first..first + 100 { lose(edit pieces, id) }
  expect join(pieces) fails JoinError.missing_node(first)
}

// One of the ways to cut a path of six nodes in two.
fn halves(label: Str?) -> List<Piece<Text>> {
  tree = path([1, 1, 1, 1, 1, 1])
  each(tree.split(3, label), tree.split_into(2, label), tree.pack(4, 1, label))
}

test "the loss of the last node is noticed, however the pieces were made and sent" {
  var pieces = halves(each(none, "v1"))
  lose(edit pieces, 5)
  expect join(delivered(pieces)) fails JoinError.missing_node(5)
}

test "a worker may change every value and weight, and leave the totals" {
  var pieces = halves(each(none, "v1"))
  for edit piece in pieces {
    for edit node in piece.nodes { (node.value, node.weight) = ("done {node.id}", 0) }
  }

  joined = join(delivered(pieces))
  expect joined.nodes == path([0, 0, 0, 0, 0, 0]).nodes
  expect joined.values == List.filled_by(6, id => "done {id}")
}

test "the lowest node that a lone piece has lost is named" {
  var pieces = star([1, 1, 1, 1]).split(10)
  expect ids(pieces) == [[0, 1, 2, 3]]

  lost: List<Size> = each([3], [2], [2, 3])
  for id in lost { lose(edit pieces, id) }
  lowest = lost[0]
  expect join(pieces) fails JoinError.missing_node(lowest)
}

// The pieces of a path with this many nodes, cut below its root.
fn cut_path(size: Size, label: Str? = none) -> List<Piece<Text>> {
  path(List.filled(size, 1)).split_at([1], 10, label)
}

test "a stale piece is refused if it leaves the tree smaller than piece 0's" {
  expect join([cut_path(2)[0], cut_path(3)[1]]) == path([1, 1, 1])
  expect join([cut_path(3)[0], cut_path(2)[1]]) fails JoinError.missing_node(2)
}

// These three show the limit that README.md gives: unlabeled pieces that fit are joined, unless
// they make a smaller tree than piece 0 came from.
test "another tree's piece is joined if it fits and is large enough, even into a third tree" {
  ours = path([2, 1, 1]).split(2)
  theirs = star([9, 7, 8]).split(9)
  expect ids(ours) == [[0], [1, 2]] and ids(theirs) == [[0], [1], [2]]
  expect join([ours[0], theirs[1]]) fails JoinError.missing_node(2)
  expect join([ours[0], path([9, 4, 5]).split(9)[1]]) == path([2, 4, 5])
}

test "a stale piece, from before the tree grew, is joined only with a stale piece 0" {
  var tree = path([2, 1])
  stale = tree.split(2)
  _ = tree.add(1, "n2", 1)
  expect join([tree.split(2)[0], stale[1]]) fails JoinError.missing_node(2)
  expect join(stale) == path([2, 1])
}

test "the loss of the last node goes unnoticed only if its link and the tree's size are too" {
  var pieces = path([1, 2, 3]).split(6)
  _ = pieces[0].nodes.pop()
  expect join(pieces) fails JoinError.mismatched(0)

  _ = pieces[0].nodes[1].children.pop()
  expect join(pieces) fails JoinError.missing_node(2)

  pieces[0].tree_size = none
  expect join(pieces) == path([1, 2])
}

test "different labels are reported ahead of a lost node" {
  (ours, theirs) = each((2, 3), (3, 2))
  entries: List<LabelEntry> = [
    LabelEntry { label: "a", numbers: [0] },
    LabelEntry { label: "b", numbers: [1] },
  ]

  given = [cut_path(ours, "a")[0], cut_path(theirs, "b")[1]]
  expect join(given) fails JoinError.mixed_labels(entries)
}

test "only piece 0's word on the tree's size counts" {
  var pieces = cut_path(2)
  pieces[1].tree_size = 3
  expect join(pieces) == path([1, 1])
}

test "a tree's size that has been altered is refused only if it's too large" {
  tree = path([1, 1, 1, 1, 1, 1])
  var pieces = tree.split(3)
  pieces[0].tree_size = each(7, 1 << 56)
  expect join(pieces) fails JoinError.missing_node(6)

  pieces[0].tree_size = each(0, 5)
  expect join(pieces) == tree
}

// Cuts a tree in each of the four ways.
fn cuts_of(tree: Tree<Text>, pick: u8) -> List<List<Piece<Text>>> {
  (stub_weight, id) = (Int(pick) % 3, Int(pick) % tree.nodes.size)
  capacity = least_pack_capacity(tree, stub_weight) + pick % 4
  [
    tree.split(capacity),
    tree.split_at(if tree.nodes[id].is_pinned { [] } else { [id] }, capacity),
    tree.split_into(1 + Int(pick) % tree.most_pieces()),
    tree.pack(capacity, stub_weight),
  ]
}

// The pieces hold one version of a tree, but piece 0 was made for another.
test "pieces join only if they have as many nodes as piece 0's tree had" (
  sketch: Sketch,
  kept: u8,
  pick: u8,
) {
  twigs = sketch.twigs[..Int(kept) % (sketch.twigs.size + 1)]
  versions = [tree_of(sketch), tree_of(Sketch { ..sketch, twigs })]
  (first, held) = (versions[each(0, 1)], versions[each(0, 1)])
  size = held.nodes.size
  for ours in cuts_of(first, pick) {
    for theirs in cuts_of(held, pick) {
      given = theirs[1..] + [Piece { ..ours[0], nodes: theirs[0].nodes }]
      if size < first.nodes.size {
        expect join(given) fails JoinError.missing_node(size)
      } else {
        expect join(given) == held
      }
    }
  }
}

test "the tree's size changes no error, and refuses only a tree that's smaller" (
  sketch: SmallSketch,
  spare: u8,
  changes: List<Damage>,
) {
  tree = tree_of(sketch)
  for given in damaged_versions(pieces_of(tree, spare), changes) {
    unsized = outcome(given.map(piece => Piece { ..piece, tree_size: none }))
    if unsized.0 is some(joined) and joined.nodes.size < tree.nodes.size {
      size = joined.nodes.size
      expect join(given) fails JoinError.missing_node(size)
    } else {
      expect outcome(given) == unsized
    }
  }
}

test "weights that overflow are reported ahead of a lost last node" {
  var pieces = path([1, 1, 1]).split(3)
  _ = pieces[0].nodes.pop()
  _ = pieces[0].nodes[1].children.pop()
  pieces[0].nodes[1].weight = Int.max_value()
  expect join(pieces) fails WeightOverflow {}
}
