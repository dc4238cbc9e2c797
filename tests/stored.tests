// Samples of stored pieces. Users keep pieces on disk, and a round trip wouldn't notice a renamed
// field or case.

import bytes { Bytes }
import codec
import json
import treecut { Child, Piece, PieceNode, Run, join }
import ./damage { lose }
import ./routes { delivered }
import ./trees { path }

fn from_hex<T: Owned + Bytes<bytes.Anywhere>>(hex: Str) -> T {
  stored = codec.from_hex(hex) else panic("the sample is valid hex")
  bytes.try_decode<T>(stored) else panic("the sample can't be read")
}

test "a piece's JSON shows its links, and only piece 0's has the tree's size" {
  pieces = path([1, 2, 3]).split(3)
  expect json.encode(pieces[0])
    == `{"number":0,"weight":3,"nodes":[`
      + `{"id":0,"value":"n0","weight":1,"is_pinned":false,"children":[{"here":1}]},`
      + `{"id":1,"value":"n1","weight":2,"is_pinned":false,"children":[{"stub":1}]}],`
      + `"tree_size":3}`
  expect json.encode(pieces[1])
    == `{"number":1,"parent":1,"weight":3,"nodes":[`
      + `{"id":2,"value":"n2","weight":3,"is_pinned":false,"children":[]}]}`
}

fn stored_piece() -> Piece<Text> {
  children: List<Child> = [:here(1), :stub(3)]
  top = PieceNode<Text> { id: 5, value: "a", weight: 6, is_pinned: false, children }
  leaf = PieceNode<Text> { id: 8, value: "b", weight: 7, is_pinned: true, children: [] }
  Piece { number: 2, parent: 4, weight: 13, nodes: [top, leaf] }
}

test "a piece that was stored as JSON can still be read" {
  stored = `{"number":2,"parent":4,"weight":13,"nodes":[`
    + `{"id":5,"value":"a","weight":6,"is_pinned":false,"children":[{"here":1},{"stub":3}]},`
    + `{"id":8,"value":"b","weight":7,"is_pinned":true,"children":[]}]}`
  expect json.decode<Piece<Text>>(stored) == stored_piece()
}

test "a piece that was stored as bytes can still be read" {
  hex = "843016766b14c119ce0402a2054a2bd85d94917bae19ce0005416162c1f04401c1b90103060108416260070d"
  expect from_hex<Piece<Text>>(hex) == stored_piece()
}

test "a piece that was stored with a label can still be read" {
  labeled = Piece { ..stored_piece(), label: "v7" }
  text = json.encode(stored_piece()).trim_suffix("}") + `,"label":"v7"}`
  expect json.decode<Piece<Text>>(text) == labeled

  hex = "853016766b14c119ce6ae10402a2054a2bd85d94917bae19ce0005416162c1f04401c1b901030601084162"
    + "60070d427637"
  expect from_hex<Piece<Text>>(hex) == labeled
}

test "a list of pieces that was stored as bytes, before there were labels, can still be read" {
  hex = "a2043016766b14c119cee000a1054a2bd85d94917bae19ce0000426e3061c1b9010101"
    + "010001a1054a2bd85d94917bae19ce0001426e31600202"
  expect from_hex<List<Piece<Text>>>(hex)
    == path([1, 2]).split(2).map(piece => Piece { ..piece, tree_size: none })
}

test "a packed piece that was stored can still be read" {
  run = Run { first: 5, last: 9, count: 4, children: [:run(3, 3), :here(0)] }
  leaf = PieceNode<Text> { id: 9, value: "b", weight: 7, is_pinned: false, children: [] }
  packed = Piece<Text> { number: 2, parent: 4, weight: 8, nodes: [leaf], run: Box.of(run) }
  text = `{"number":2,"parent":4,"weight":8,"nodes":[`
    + `{"id":9,"value":"b","weight":7,"is_pinned":false,"children":[]}],`
    + `"run":{"first":5,"last":9,"count":4,"children":[{"run":[3,3]},{"here":0}]}}`
  expect json.decode<Piece<Text>>(text) == packed and json.encode(packed) == text

  hex = "8630160764766b14c119ce6ae10484c0907baef8bb45e40562c207640303c1f04400090402a1054a2bd85d94"
    + "917bae19ce00094162600708e0"
  expect from_hex<Piece<Text>>(hex) == packed
}

// A path of six nodes, split at a capacity of 3, as it was written before there was a `tree_size`.
fn stored_earlier() -> List<Piece<Text>> {
  texts = [
    `{"number":0,"weight":3,"nodes":[`
      + `{"id":0,"value":"n0","weight":1,"is_pinned":false,"children":[{"here":1}]},`
      + `{"id":1,"value":"n1","weight":1,"is_pinned":false,"children":[{"here":2}]},`
      + `{"id":2,"value":"n2","weight":1,"is_pinned":false,"children":[{"stub":1}]}]}`,
    `{"number":1,"parent":2,"weight":3,"nodes":[`
      + `{"id":3,"value":"n3","weight":1,"is_pinned":false,"children":[{"here":1}]},`
      + `{"id":4,"value":"n4","weight":1,"is_pinned":false,"children":[{"here":2}]},`
      + `{"id":5,"value":"n5","weight":1,"is_pinned":false,"children":[]}]}`,
  ]

  hexes = [
    "8630160764766b14c119ce6ae1e0e000a3054a2bd85d94917bae19ce0000426e3061c1f04401010001426e31"
      + "61c1f04402010002426e3261c1b901010103e0",
    "8630160764766b14c119ce6ae102e001a3054a2bd85d94917bae19ce0003426e3361c1f04401010004426e34"
      + "61c1f04402010005426e35600103e0",
  ]

  each(
    texts.map(text => json.decode<Piece<Text>>(text)),
    hexes.map(hex => from_hex<Piece<Text>>(hex)),
  )
}

test "pieces that were stored without the tree's size join as they did" {
  var pieces = stored_earlier()
  expect join(delivered(pieces)) == path([1, 1, 1, 1, 1, 1])

  lose(edit pieces, 5)
  expect join(delivered(pieces)) == path([1, 1, 1, 1, 1])
}

// A round trip wouldn't notice if the field were renamed, and old pieces would then go unchecked.
test "a piece 0 that was stored with the tree's size can still be read" {
  first = path([1, 1]).split_at([1], 10)[0]
  text = `{"number":0,"weight":1,"nodes":[`
    + `{"id":0,"value":"n0","weight":1,"is_pinned":false,"children":[{"stub":1}]}],"tree_size":2}`
  expect json.decode<Piece<Text>>(text) == first

  hex = "874f0830160764766b14c119ce6ae102e0e000a1054a2bd85d94917bae19ce0000426e3061c1b901010101e0"
  expect from_hex<Piece<Text>>(hex) == first
}
