import treecut { Piece }
import ./model { Sketch, star, tree_of }

fn relabeled(pieces: [Piece<Text>], label: Text?) -> List<Piece<Text>> {
  pieces.map(piece => Piece { ..piece, label })
}

test "every piece carries its split's label, or has none" {
  tree = star([2, 2, 2])
  expect tree.split(2, "a").map(piece => piece.label) == ["a", "a", "a"]
  expect tree.split_into(2, label: "").map(piece => piece.label) == ["", ""]
  expect (tree.split(2) + tree.split_into(3)).all(piece => piece.label is none)
  expect relabeled(tree.split_into(3, "a"), none) == tree.split_into(3)
}

test "a label changes no cut, number or weight" (sketch: Sketch, pick: u8, label: Text) {
  tree = tree_of(sketch)
  count = 1 + Int(pick) % tree.most_pieces()
  shares = tree.split_into(count)
  expect tree.split_into(count, label) == relabeled(shares, label)

  capacity = shares.map(piece => piece.weight).max() else panic("a tree has a piece")
  expect tree.split(capacity, label) == relabeled(tree.split(capacity), label)
}
