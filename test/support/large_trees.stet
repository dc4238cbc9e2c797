// The trees of a million nodes that test/'s programs use, and their checks.

import random
import treecut { Piece, Row }

pub const size = 1_000_000

pub type Shape = path | star | binary | bushy | pinned | weightless

pub fn rows_of(shape: Shape) -> List<Row<Int>> {
  var rng = random.new(1), rows = List<Row<Int>>()
  for id in 0..size {
    parent: Int? = if id == 0 {
      none
    } else {
      match shape {
        :path => id - 1
        :star | :weightless => 0
        :binary => (id - 1) / 2
        :bushy | :pinned => rng.below(id)
      }
    }

    weight = match shape {
      :path | :binary => 1
      :star | :bushy | :pinned => 1 + rng.below(1000)
      :weightless => 0
    }

    rows.push(Row { parent, value: id, weight, is_pinned: shape is :pinned and rng.below(4) == 0 })
  }

  rows
}

pub data Wrong { what: Text }

pub fn check(is_right: Bool, what: Str) {
  if not is_right { fail Wrong { what } }
}

pub fn heaviest(pieces: [Piece<Int>]) -> Int {
  pieces.map(piece => piece.weight).max() else panic("a tree has a piece")
}
