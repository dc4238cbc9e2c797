import bytes
import codec
import json
import treecut { Child, Piece, PieceNode, Run, Tree, join }
import ./pack_model { least_pack_capacity }
import ./routes { Route, sent }
import ./trees { Sketch, path, star, tree_of, trees_of }

fn expect_round_trips(tree: Tree<Text>, pieces: [Piece<Text>]) {
  for route in Route.all {
    arrived = sent(pieces, route)
    expect arrived == pieces and join(arrived) == tree
  }
}

test "pieces that were sent as JSON or as bytes join again" (sketch: Sketch, pick: u8) {
  tree = tree_of(sketch)
  pieces = tree.split_into(1 + Int(pick) % tree.most_pieces())
  expect_round_trips(tree, pieces)
}

test "a label is read back as it was written" (label: Text?) {
  pieces = star([2, 2, 2]).split_into(3, each(label, "a", "", none))
  for route in Route.all { expect sent(pieces, route) == pieces }
}

test "a piece's JSON shows its links, and only piece 0's has the tree's size" {
  pieces = path([1, 2, 3]).split(3)
  expect json.encode(pieces[0])
    == `{"number":0,"weight":3,"nodes":[`
      + `{"id":0,"value":"n0","weight":1,"is_pinned":false,"children":[{"here":1}]},`
      + `{"id":1,"value":"n1","weight":2,"is_pinned":false,"children":[{"stub":1}]}],`
      + `"tree_size":3}`
  expect json.encode(pieces[1])
    == `{"number":1,"parent":1,"weight":3,"nodes":[`
      + `{"id":2,"value":"n2","weight":3,"is_pinned":false,"children":[]}]}`
}

// Users keep pieces on disk, and a round trip wouldn't notice a renamed field or case.
fn stored_piece() -> Piece<Text> {
  children: List<Child> = [:here(1), :stub(3)]
  top = PieceNode<Text> { id: 5, value: "a", weight: 6, is_pinned: false, children }
  leaf = PieceNode<Text> { id: 8, value: "b", weight: 7, is_pinned: true, children: [] }
  Piece { number: 2, parent: 4, weight: 13, nodes: [top, leaf] }
}

test "a piece that was stored as JSON can still be read" {
  stored = `{"number":2,"parent":4,"weight":13,"nodes":[`
    + `{"id":5,"value":"a","weight":6,"is_pinned":false,"children":[{"here":1},{"stub":3}]},`
    + `{"id":8,"value":"b","weight":7,"is_pinned":true,"children":[]}]}`
  expect json.decode<Piece<Text>>(stored) == stored_piece()
}

test "a piece that was stored as bytes can still be read" {
  hex = "843016766b14c119ce0402a2054a2bd85d94917bae19ce0005416162c1f04401c1b90103060108416260070d"
  stored = codec.from_hex(hex) else panic("the sample is valid hex")
  expect bytes.try_decode<Piece<Text>>(stored) == stored_piece()
}

test "a piece that was stored with a label can still be read" {
  labeled = Piece { ..stored_piece(), label: "v7" }
  text = json.encode(stored_piece()).trim_suffix("}") + `,"label":"v7"}`
  expect json.decode<Piece<Text>>(text) == labeled

  hex = "853016766b14c119ce6ae10402a2054a2bd85d94917bae19ce0005416162c1f04401c1b901030601084162"
    + "60070d427637"
  stored = codec.from_hex(hex) else panic("the sample is valid hex")
  expect bytes.try_decode<Piece<Text>>(stored) == labeled
}

test "a list of pieces that was stored as bytes, before there were labels, can still be read" {
  hex = "a2043016766b14c119cee000a1054a2bd85d94917bae19ce0000426e3061c1b9010101"
    + "010001a1054a2bd85d94917bae19ce0001426e31600202"
  stored = codec.from_hex(hex) else panic("the sample is valid hex")
  expect bytes.try_decode<List<Piece<Text>>>(stored)
    == path([1, 2]).split(2).map(piece => Piece { ..piece, tree_size: none })
}

test "packed pieces survive JSON and bytes" (sketch: Sketch) {
  for tree in trees_of(sketch) + [star([8, 10, 10, 10, 10])] {
    expect_round_trips(tree, tree.pack(least_pack_capacity(tree, 2), 2, "a"))
  }
}

test "a packed piece that was stored can still be read" {
  run = Run { first: 5, last: 9, count: 4, children: [:run(3, 3), :here(0)] }
  leaf = PieceNode<Text> { id: 9, value: "b", weight: 7, is_pinned: false, children: [] }
  packed = Piece<Text> { number: 2, parent: 4, weight: 8, nodes: [leaf], run: Box.of(run) }
  text = `{"number":2,"parent":4,"weight":8,"nodes":[`
    + `{"id":9,"value":"b","weight":7,"is_pinned":false,"children":[]}],`
    + `"run":{"first":5,"last":9,"count":4,"children":[{"run":[3,3]},{"here":0}]}}`
  expect json.decode<Piece<Text>>(text) == packed and json.encode(packed) == text

  hex = "8630160764766b14c119ce6ae10484c0907baef8bb45e40562c207640303c1f04400090402a1054a2bd85d94"
    + "917bae19ce00094162600708e0"
  stored = codec.from_hex(hex) else panic("the sample is valid hex")
  expect bytes.try_decode<Piece<Text>>(stored) == packed
}

test "a negative weight can't be read" {
  text = json.encode(path([7]).split(7)[0])
  expect json.try_decode<Piece<Text>>(text) is not none
  expect json.try_decode<Piece<Text>>(text.replace("7", "-7")) is none
}
