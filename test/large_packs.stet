// Packs and joins trees of a million nodes, and prints how long each call took.

import treecut { Piece, Tree, Weight, join, root }
import ./support/large_trees { Shape, check, heaviest, rows_of, size }

// Packs a tree and joins it again, and returns the pieces.
fn try_packing(what: Str, tree: Tree<Int>, capacity: Weight, stub: Weight) -> List<Piece<Int>> {
  start = Clock.monotonic()
  pieces = tree.pack(capacity, stub)
  after_packing = Clock.monotonic()
  joined = join(pieces.reversed())
  after_joining = Clock.monotonic()

  check(joined == tree and heaviest(pieces) <= capacity, "the packed pieces of {what}")
  Console.print(
    "{what} packed in {pieces.size}: pack {(after_packing - start).ms()} ms, "
      + "join {(after_joining - after_packing).ms()} ms"
  )

  pieces
}

// How many pieces below piece 0 the deepest one is.
fn depth_of(pieces: [Piece<Int>]) -> Int {
  var depths = List.filled(pieces.size, 0)
  for piece in pieces {
    for child in piece.nodes.flat_map(node => node.children) + (piece.run?.children else []) {
      if child is :run(number, _) { depths[number] = depths[piece.number] + 1 }
    }
  }

  depths.max() else panic("a tree has a piece")
}

fn try_wide_and_deep() {
  var wide = Tree<Int>.new(0, 10), deep = Tree<Int>.new(0, 1), pinned = Tree<Int>.new(0, 0)
  for id in 1..size {
    _ = wide.add(root, id, 90)
    _ = deep.add(id - 1, id, 1)

    // Half of its nodes are one group, and each of those has a leaf.
    is_leaf = id % 2 == 1
    _ = pinned.add((id - 1) / 2 * 2, id, if is_leaf { id } else { 0 }, is_pinned: not is_leaf)
  }

  pages = try_packing("wide", wide, 4096, 8)
  check(pages.size <= 22_500 and depth_of(pages) <= 3, "the pages of a wide tree")
  check(try_packing("deep", deep, 100, 1).size <= 10_200, "the pages of a deep tree")
  check(depth_of(try_packing("wide, in pairs", wide, 90, 45)) <= 21, "the depth of an index")
  _ = try_packing("one group", pinned, 1_000_000_000, 8)
}

fn main() {
  for shape in Shape.all {
    (tree, _) = Tree.from_rows(rows_of(shape))
    _ = try_packing("{shape}", tree, 100_000, 8)
    is_no_worse =
      try_packing("{shape}, free stubs", tree, 100_000, 0).size <= tree.split(100_000).size
    check(is_no_worse, "the number of pieces with weightless stubs")
  }

  try_wide_and_deep()
}
