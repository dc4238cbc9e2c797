import treecut { Overweight, Tree, root }
import ./helpers { ids, least_split_capacity }
import ./model { expect_pieces_of, outcomes }
import ./trees { Sketch, SmallSketch, path, star, tree_of }

test "a tree that fits exactly stays whole" {
  expect ids(path([1, 2, 3]).split(6)) == [[0, 1, 2]]
  expect ids(path([0]).split(0)) == [[0]]
}

test "the heaviest children are cut first, and stubs stand in their places" {
  pieces = star([1, 2, 5, 1, 4]).split(5)
  expect ids(pieces) == [[0, 1, 3], [2], [4]]
  expect pieces[0].nodes[0].children == [:here(1), :stub(1), :here(2), :stub(2)]
}

test "a cut is chosen among the children of a whole pinned group" {
  var tree = Tree<Text>.new("table", 3)
  header = tree.add(root, "header", 1, is_pinned: true)
  _ = tree.add(header, "logo", 4)
  _ = tree.add(root, "row", 2)
  expect ids(tree.split(6)) == [[0, 1, 3], [2]]
}

test "the heaviest group that doesn't fit is named" {
  var tree = Tree<Text>.new("book", 6)
  figure = tree.add(root, "figure", 4)
  _ = tree.add(root, "text", 1)
  caption = tree.add(figure, "caption", 3, is_pinned: true)
  expect tree.split(5) fails Overweight { nodes: [figure, caption], weight: 7, capacity: 5 }
  expect tree.split(7).size == 2
}

expect "{Overweight { nodes: [4], weight: 7, capacity: 5 }}"
  == "node 4 weighs 7, which is over the capacity of 5"

expect "{Overweight { nodes: [1, 3], weight: 7, capacity: 5 }}"
  == "the group of 2 nodes pinned together at node 1 weighs 7, which is over the capacity of 5"

test "weights near the largest Int don't overflow" {
  half = Int.max_value() / 2
  expect ids(star([1, half, half]).split(Int.max_value())) == [[0, 1, 2]]
  expect ids(star([1, half, half]).split(Int.max_value() - 1)) == [[0, 2], [1]]
}

test "at every capacity, no other cuts give fewer pieces" (sketch: SmallSketch) {
  tree = tree_of(sketch)
  all = outcomes(tree.nodes)
  for capacity in 0..=tree.total_weight {
    fewest = all.filter(way => way.heaviest <= capacity).map(way => way.count).min()
    pieces = tree.split(capacity) catch refusal {
      expect fewest is none and refusal.weight == all.map(way => way.heaviest).min()
      expect refusal.weight == refusal.nodes.sum(id => tree.nodes[id].weight)
      expect not tree.nodes[refusal.nodes[0]].is_pinned
      for id, node in tree.nodes {
        is_held = node.is_pinned and node.parent is some(parent) and refusal.nodes.has(parent)
        expect refusal.nodes[1..].has(id) == is_held
      }

      continue
    }

    expect pieces.size == fewest and pieces.all(piece => piece.weight <= capacity)
    expect_pieces_of(tree, pieces)
  }
}

test "a larger tree's pieces hold it all, and fit" (sketch: Sketch, spare: u8) {
  tree = tree_of(sketch)
  capacity = least_split_capacity(tree) + spare % 16
  pieces = tree.split(capacity)
  expect pieces.all(piece => piece.weight <= capacity)
  expect_pieces_of(tree, pieces)
}
