// Writing pieces as JSON and as bytes, and reading them back.

import json
import treecut { Piece, Tree, join }
import ./pack_model { least_pack_capacity }
import ./routes { Route, sent }
import ./trees { Sketch, path, star, tree_of, trees_of }

fn expect_round_trips(tree: Tree<Text>, pieces: [Piece<Text>]) {
  for route in Route.all {
    arrived = sent(pieces, route)
    expect arrived == pieces and join(arrived) == tree
  }
}

test "pieces that were sent as JSON or as bytes join again" (sketch: Sketch, pick: u8) {
  tree = tree_of(sketch)
  pieces = tree.split_into(1 + Int(pick) % tree.most_pieces())
  expect_round_trips(tree, pieces)
}

test "a label is read back as it was written" (label: Text?) {
  pieces = star([2, 2, 2]).split_into(3, each(label, "a", "", none))
  for route in Route.all { expect sent(pieces, route) == pieces }
}

test "packed pieces survive JSON and bytes" (sketch: Sketch) {
  for tree in trees_of(sketch) + [star([8, 10, 10, 10, 10])] {
    expect_round_trips(tree, tree.pack(least_pack_capacity(tree, 2), 2, "a"))
  }
}

test "a negative weight can't be read" {
  text = json.encode(path([7]).split(7)[0])
  expect json.try_decode<Piece<Text>>(text) is not none
  expect json.try_decode<Piece<Text>>(text.replace("7", "-7")) is none
}
