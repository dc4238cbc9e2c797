// Splits trees of a million nodes at long lists of ids, and prints how long each call took.

import random
import treecut { Tree, Weight, join }
import ./support/large_trees { Shape, check, heaviest, rows_of, size }

// Splits a tree at these ids and joins it again, and returns the number of pieces.
fn try_list(what: Str, tree: Tree<Int>, ids: [Int], capacity: Weight) -> Size {
  start = Clock.monotonic()
  pieces = tree.split_at(ids, capacity)
  Console.print("{what} in {pieces.size}: split_at {(Clock.monotonic() - start).ms()} ms")

  tops = Set.of(pieces.map(piece => Int(piece.nodes[0].id)))
  check(ids.all(id => tops.has(id)), "the top nodes of {what}")
  check(heaviest(pieces) <= capacity and join(pieces.reversed()) == tree, "the pieces of {what}")
  pieces.size
}

fn main() {
  every_id = List.filled_by(size, id => Int(id))
  (path, _) = Tree.from_rows(rows_of(:path))
  spaced = every_id.filter(id => id % 150 == 0)
  check(try_list("path, at every 150th", path, spaced, 100) == 13_333, "a spaced list's pieces")
  check(try_list("path, at every id", path, every_id, 100) == size, "a full list's pieces")

  var rng = random.new(1)
  for shape in Shape.all {
    (tree, _) = Tree.from_rows(rows_of(shape))
    drawn = List.filled_by(size, _ => Int(rng.below(size)))
    _ = try_list(
      "{shape}, at random",
      tree,
      drawn.filter(id => not tree.nodes[id].is_pinned),
      100_000,
    )
  }
}
