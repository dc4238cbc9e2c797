// The trees of a million nodes that test/'s programs use, and their checks.

import random
import treecut { Piece, Row, Tree }

pub const size = 1_000_000

pub type Shape = path | star | even_star | binary | bushy | pinned | weightless

pub fn rows_of(shape: Shape) -> List<Row<Int>> {
  var rng = random.new(1), rows = List<Row<Int>>()
  for id in 0..size { rows.push(draw_row(shape, id, edit rng)) }
  rows
}

// Adds the same nodes one at a time, which takes little more memory than the tree itself.
pub fn tree_of(shape: Shape) -> Tree<Int> {
  var rng = random.new(1)
  var tree = Tree<Int>.new(0, draw_row(shape, 0, edit rng).weight)
  for id in 1..size {
    row = draw_row(shape, id, edit rng)
    parent = row.parent else panic("only the root has no parent")
    _ = tree.add(parent, row.value, row.weight, row.is_pinned)
  }

  tree
}

fn draw_row(shape: Shape, id: Size, edit rng: random.Rng) -> Row<Int> {
  parent: Int? = if id == 0 {
    none
  } else {
    match shape {
      :path => id - 1
      :star | :even_star | :weightless => 0
      :binary => (id - 1) / 2
      :bushy | :pinned => rng.below(id)
    }
  }

  weight = match shape {
    :path | :even_star | :binary => 1
    :star | :bushy | :pinned => 1 + rng.below(1000)
    :weightless => 0
  }

  Row { parent, value: id, weight, is_pinned: shape is :pinned and rng.below(4) == 0 }
}

pub data Wrong { what: Text }

pub fn check(is_right: Bool, what: Str) {
  if not is_right { fail Wrong { what } }
}

pub fn heaviest(pieces: [Piece<Int>]) -> Int {
  pieces.map(piece => piece.weight).max() else panic("a tree has a piece")
}
