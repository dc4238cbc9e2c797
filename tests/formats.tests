import bytes
import json
import treecut { Piece, join }
import ./model { Sketch, path, tree_of }

test "pieces that were sent as JSON or as bytes join again" (sketch: Sketch, pick: u8) {
  tree = tree_of(sketch)
  pieces = tree.split_into(1 + Int(pick) % tree.most_pieces())
  expect join(pieces.map(piece => json.decode<Piece<Text>>(json.encode(piece)))) == tree
  expect pieces.map(piece => bytes.try_decode<Piece<Text>>(bytes.encode(piece)))
    == pieces.map(piece => some(piece))
}

test "a piece's JSON shows its links" {
  expect json.encode(path([1, 2, 3]).split(3)[0])
    == `{"number":0,"weight":3,"nodes":[`
      + `{"id":0,"value":"n0","weight":1,"is_pinned":false,"children":[{"here":1}]},`
      + `{"id":1,"value":"n1","weight":2,"is_pinned":false,"children":[{"stub":1}]}]}`
}

test "a negative weight can't be read" {
  text = json.encode(path([7]).split(7)[0])
  expect json.try_decode<Piece<Text>>(text) is not none
  expect json.try_decode<Piece<Text>>(text.replace("7", "-7")) is none
}
