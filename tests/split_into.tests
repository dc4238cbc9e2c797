import treecut { ImpossibleCount, join, root }
import ./helpers { ids, weights }
import ./model { expect_pieces_of, outcomes }
import ./trees { Sketch, SmallSketch, path, star, tree_of }

test "a path is divided where the heaviest piece is lightest" {
  expect ids(path([1, 2, 3, 4, 5, 6, 7, 8, 9]).split_into(3)) == [[0, 1, 2, 3, 4], [5, 6], [7, 8]]
}

test "one huge node doesn't leave the other pieces uneven" {
  expect weights(path([100, 1, 1, 1, 1, 1, 1, 1, 1, 1]).split_into(4)) == [100, 3, 3, 3]
}

test "a wide tree can't be split evenly, but can be packed evenly" {
  tree = star(List.filled(1001, 1))
  expect weights(tree.split_into(4)) == [998, 1, 1, 1]
  expect weights(tree.pack(251, stub_weight: 0)) == [248, 251, 251, 251]
}

test "a spare piece halves one of the heaviest" {
  tree = path(List.filled(36, 1))
  expect weights(tree.split_into(6)) == [6, 6, 6, 6, 6, 6]
  expect weights(tree.split_into(7)) == [3, 3, 6, 6, 6, 6, 6]
}

test "spare pieces leave a lighter piece whole" {
  tree = path(List.filled(17, 1))
  expect weights(tree.split_into(6)) == [2, 3, 3, 3, 3, 3]
  expect weights(tree.split_into(7)).sorted() == [1, 2, 2, 3, 3, 3, 3]
  expect weights(tree.split_into(8)).sorted() == [1, 1, 2, 2, 2, 3, 3, 3]
}

test "a piece whose middle link is pinned is halved at the next best" {
  var tree = path([1])
  for id in 1..36 { _ = tree.add(id - 1, "n{id}", 1, is_pinned: id % 6 == 3) }
  expect weights(tree.split_into(7)).sorted() == [2, 4, 6, 6, 6, 6, 6]
}

test "weightless children don't use up pieces" {
  var tree = star([100, 0, 0, 0, 1])
  for _ in 0..5 { _ = tree.add(tree.nodes.size - 1, "link", 1) }
  expect weights(tree.split_into(3)) == [100, 3, 3]
  expect weights(tree.split_into(4)) == [100, 2, 2, 2]
}

test "a weightless root doesn't use up a piece" {
  tree = path([0, 100, 1, 1, 1, 1, 1, 1])
  expect weights(tree.split_into(3)) == [100, 3, 3]
  expect weights(tree.split_into(4)) == [100, 2, 2, 2]
}

test "a weightless tree still gives as many pieces as were asked for" {
  count = each(1..=5)
  expect star([0, 0, 0, 0, 0]).split_into(count).size == count
}

test "weights near the largest Int don't overflow" {
  half = Int.max_value() / 2
  expect weights(path([half, 1, half]).split_into(1)) == [Int.max_value()]
  expect weights(path([half, 1, half]).split_into(2)) == [half, half + 1]
}

test "a count that the links don't allow is refused" {
  var tree = star([1, 1])
  _ = tree.add(root, "pinned", 1, is_pinned: true)
  count = each(Int.min_value(), -1, 0, 3, Int.max_value())
  expect tree.split_into(count) fails ImpossibleCount { count, most: 2 }
}

expect "{ImpossibleCount { count: 3, most: 2 }}"
  == "the number of pieces must be from 1 to 2, and not 3"

test "at every count, no other cuts make the heaviest piece lighter" (sketch: SmallSketch) {
  tree = tree_of(sketch)
  all = outcomes(tree.nodes)
  for count in 0..=tree.nodes.size + 1 {
    lightest = all.filter(way => way.count == count).map(way => way.heaviest).min()
    pieces = tree.split_into(count) catch _ {
      expect lightest is none
      continue
    }

    expect pieces.size == count and weights(pieces).max() == lightest
    expect_pieces_of(tree, pieces)
  }
}

test "when one group is the heaviest piece, the next is as light as it can be" (
  sketch: SmallSketch,
  pick: u8,
  extra: u8,
) {
  var tree = tree_of(sketch)
  _ = tree.add(Int(pick) % tree.nodes.size, "heavy", extra % 40, is_pinned: true)
  all = outcomes(tree.nodes)
  heaviest_group = all.map(way => way.heaviest).min()
  for count in 2..=tree.most_pieces() {
    ways = all.filter(way => way.count == count and way.heaviest == heaviest_group)
    lightest = ways.map(way => way.runner_up).min() else continue
    expect weights(tree.split_into(count)).sorted()[count - 2] == lightest
  }
}

test "no piece is weightless if other cuts would give each some weight" (sketch: SmallSketch) {
  tree = tree_of(sketch)
  all = outcomes(tree.nodes)
  for count in 1..=tree.most_pieces() {
    if all.any(way => way.count == count and way.lightest > 0) {
      expect not weights(tree.split_into(count)).has(0)
    }
  }
}

test "a larger tree's balanced pieces join again" (sketch: Sketch, pick: u8) {
  tree = tree_of(sketch)
  count = 1 + Int(pick) % tree.most_pieces()
  pieces = tree.split_into(count)
  expect pieces.size == count and join(pieces.reversed()) == tree
  expect_pieces_of(tree, pieces)
}
