import random
import treecut { JoinError, Overweight, PinnedNode, Tree, UnknownNode, join, root }
import ./helpers { ids, least_split_capacity, weights }
import ./model { expect_pieces_of, outcomes }
import ./routes { delivered }
import ./trees { Sketch, SmallSketch, path, star, tree_of }

test "a listed node starts a piece, even if it would fit in the one above" {
  tree = star([1, 2, 3, 4])
  expect ids(tree.split_at([], 10)) == [[0, 1, 2, 3]]
  expect ids(tree.split_at([2], 10)) == [[0, 1, 3], [2]]
  expect weights(tree.split_at([2], 10)) == [7, 3]
  expect weights(tree.split_at([1, 2, 3], 10)) == [1, 2, 3, 4]
}

test "order, repeats and the root make no difference" {
  tree = star([1, 2, 3, 4])
  expect tree.split_at([3, 0, 1, 2, 3], 10) == tree.split_at([1, 2, 3], 10)
  expect ids(tree.split_at([root], 10)) == [[0, 1, 2, 3]]
}

test "other cuts are made where the capacity calls for them, above or below" {
  tree = path([1, 1, 1, 1, 1, 1])
  expect weights(tree.split_at([3], 3)) == [3, 3]
  expect ids(tree.split_at([1], 3)) == [[0], [1, 2], [3, 4, 5]]
  expect weights(tree.split_at([2, 4], 3)) == [2, 2, 2]
  expect ids(tree.split_at([5], 3)) == [[0, 1], [2, 3, 4], [5]]
}

test "a listed node's cut can stand in for one that the capacity called for" {
  tree = star([4, 5, 4, 1])
  expect weights(tree.split_at([], 10)) == [9, 5]
  expect ids(tree.split_at([2], 10)) == [[0, 1, 3], [2]]
  expect weights(tree.split_at([2], 10)) == [10, 4]
}

test "a listed node starts a piece that weighs nothing" {
  expect weights(path([1, 0, 0]).split_at([1, 2], 1)) == [1, 0, 0]
  expect weights(path([0, 1]).split_at([1], 1)) == [0, 1]
}

test "the lowest unknown id is named, ahead of a refusal for weight" {
  tree = star([1, 2, 3, 4])
  expect tree.split_at([9, 4, 2], each(10, 3)) fails UnknownNode { id: 4 }
  expect tree.split_at([4, -1, -7, 2], 10) fails UnknownNode { id: -7 }
  expect tree.split_at([Int.max_value(), Int.min_value()], 10) fails UnknownNode {
    id: Int.min_value(),
  }

  expect tree.split_at([2], 3) fails Overweight { nodes: [3], weight: 4, capacity: 3 }
}

test "a listed node that's pinned is refused last, and its link is never cut" {
  var tree = Tree<Text>.new("book", 1)
  figure = tree.add(root, "figure", 2)
  caption = tree.add(figure, "caption", 1, is_pinned: true)
  credit = tree.add(caption, "credit", 1, is_pinned: true)
  link = tree.add(credit, "link", 1)

  expect tree.split_at([link, credit, caption, figure], 10) fails PinnedNode { id: caption }
  expect tree.split_at([caption, 5], 10) fails UnknownNode { id: 5 }
  expect tree.split_at([caption], 3) fails Overweight {
    nodes: [figure, caption, credit],
    weight: 4,
    capacity: 3,
  }

  expect ids(tree.split_at([figure, link], 10)) == [[0], [1, 2, 3], [4]]
}

expect "{UnknownNode { id: 4 }}" == "there is no node 4 to start a piece"
expect "{PinnedNode { id: 2 }}" == "node 2 can't start a piece, since it's pinned to its parent"

test "the pieces are labeled, stored and joined like any split's, and don't record the list" {
  tree = star([1, 2, 3, 4])
  pieces = tree.split_at([1, 2, 3], 10, label: "a")
  expect pieces.map(piece => piece.label) == ["a", "a", "a", "a"]
  expect pieces == tree.split_into(4, "a")

  joined = join(delivered(pieces))
  expect joined == tree and joined.split(10).size == 1
  expect join([pieces[0], pieces[1], pieces[3]]) fails JoinError.missing(2)
}

// Turns any numbers into ids of nodes that aren't pinned.
fn unpinned_ids(tree: Tree<Text>, picks: [u8]) -> List<Int> {
  picks.map(pick => Int(pick) % tree.nodes.size).filter(id => not tree.nodes[id].is_pinned)
}

test "no other cuts at the listed nodes give fewer pieces" (sketch: SmallSketch, picks: [u8; 3]) {
  tree = tree_of(sketch)
  listed = unpinned_ids(tree, picks[..each(1..=3)])
  all = outcomes(tree.nodes, listed)
  for capacity in 0..=tree.total_weight {
    fewest = all.filter(way => way.heaviest <= capacity).map(way => way.count).min()
    pieces = tree.split_at(listed, capacity) catch Overweight(refusal) {
      expect fewest is none
      expect tree.split(capacity) fails Overweight {
        nodes: refusal.nodes,
        weight: refusal.weight,
        capacity,
      }

      continue
    }

    expect pieces.size == fewest and pieces.all(piece => piece.weight <= capacity)
    expect listed.all(id => pieces.any(piece => piece.nodes[0].id == id))
    expect_pieces_of(tree, pieces)
  }
}

test "a node is refused just if no cuts could start a piece there" (sketch: SmallSketch) {
  tree = tree_of(sketch)
  for id in 0..tree.nodes.size {
    if outcomes(tree.nodes, [id]).is_empty() {
      expect tree.split_at([id], tree.total_weight) fails PinnedNode { id }
    } else {
      expect tree.split_at([id], tree.total_weight).last()?.nodes[0].id == id
    }
  }
}

test "an empty list gives just the pieces of a split" (sketch: Sketch, spare: u8, label: Text?) {
  tree = tree_of(sketch)
  capacity = least_split_capacity(tree) + spare % 16
  expect tree.split_at([], capacity, label) == tree.split(capacity, label)
}

test "any order of a list gives the same pieces" (sketch: Sketch, picks: List<u8>, seed: u64) {
  tree = tree_of(sketch)
  var rng = random.new(seed)
  capacity = least_split_capacity(tree) + rng.below(16)
  listed = unpinned_ids(tree, picks)
  pieces = tree.split_at(listed, capacity)
  expect_pieces_of(tree, pieces)
  expect join(pieces.reversed()) == tree

  var jumbled = listed + listed + [0]
  rng.shuffle(edit jumbled)
  expect tree.split_at(jumbled, capacity) == pieces
}
