// The ways that pieces can reach `join`.

import bytes
import json
import treecut { Piece }

pub type Route = direct | json | bytes

pub fn sent(pieces: [Piece<Text>], route: Route) -> List<Piece<Text>> {
  pieces.map(piece => match route {
    :direct => piece
    :json => json.decode<Piece<Text>>(json.encode(piece))
    :bytes => bytes.try_decode<Piece<Text>>(bytes.encode(piece)) else panic("it was just written")
  })
}

// Tries each route, with the pieces in order and reversed.
pub fn delivered(pieces: [Piece<Text>]) -> List<Piece<Text>> {
  arrived = sent(pieces, each(Route.all))
  each(arrived, arrived.reversed())
}
