// Splits and joins trees of a million nodes, in shapes that would break a recursion or a quadratic
// step, and prints how long each call took.

import random
import treecut { JoinError, LabelEntry, Piece, Tree, join, root }
import ./support/large_trees { Shape, Wrong, check, heaviest, rows_of, size }

fn try_count(shape: Shape, tree: Tree<Int>, count: Int) {
  start = Clock.monotonic()
  balanced = tree.split_into(count)
  after_balancing = Clock.monotonic()
  capacity = heaviest(balanced)
  fewest = tree.split(capacity)
  after_splitting = Clock.monotonic()
  joined = join(balanced.reversed())
  after_joining = Clock.monotonic()

  check(balanced.size == count, "the number of pieces")
  check(fewest.size <= count and heaviest(fewest) <= capacity, "the pieces under a capacity")
  check(joined == tree and join(fewest) == tree, "the joined tree")
  if capacity > 0 {
    is_too_small = (tree.split(capacity - 1).size > count) catch _ { true }
    check(is_too_small, "the heaviest piece")
  }

  Console.print(
    "{shape} into {count}: split_into {(after_balancing - start).ms()} ms, "
      + "split {(after_splitting - after_balancing).ms()} ms, "
      + "join {(after_joining - after_splitting).ms()} ms"
  )
}

// `join` looks for a wrong id only after every link, so this takes it through all of those checks.
fn try_damage(shape: Shape, tree: Tree<Int>) {
  var pieces = tree.split_into(600_000)
  for edit piece in pieces {
    for edit node in piece.nodes {
      if node.id == size - 1 { node.id = size }
    }
  }

  try_missing("{shape} with a wrong id", pieces)
}

fn try_lost_last_node() {
  (tree, _) = Tree.from_rows(rows_of(:path))
  var pieces = tree.split(100)
  check(pieces.size == 10_000, "the number of a path's pieces")
  _ = pieces[9_999].nodes.pop()
  pieces[9_999].nodes[98].children.clear()
  try_missing("path without its last node", pieces)
}

// Checks that `join` refuses these pieces, and names the tree's last node as missing.
fn try_missing(what: Str, take pieces: List<Piece<Int>>) {
  start = Clock.monotonic()
  is_named = {
    _ = join(pieces)
    false
  } catch JoinError(fault) {
    fault == :missing_node(size - 1)
  }

  check(is_named, "the missing node of the {what}")
  Console.print("{what}: join {(Clock.monotonic() - start).ms()} ms")
}

// Checks that `join` refuses these pieces for their labels, with just these entries and message.
fn try_labels(what: Str, take pieces: List<Piece<Int>>, entries: [LabelEntry], message: Str) {
  start = Clock.monotonic()
  _ = join(pieces) catch JoinError(fault) {
    Console.print("{what}: join {(Clock.monotonic() - start).ms()} ms")
    check(fault is :mixed_labels(listed) and listed == entries, "the entries for {what}")
    check("{fault}" == message, "the message for {what}")
    return
  }

  fail Wrong { what: "joining {what}" }
}

fn try_stale_pages() {
  var tree = Tree<Int>.new(0, 1)
  for id in 1..size { _ = tree.add(root, id, 1) }

  var pieces = tree.split(1, "new")
  check(join(pieces) == tree, "the tree of labeled pieces")

  stale = 500_000
  pieces[stale] = tree.split(1, "old")[stale]
  fresh = List.filled_by(size, number => Size(number)).filter(number => number != stale)
  try_labels(
    "one stale page",
    pieces,
    [LabelEntry { label: "new", numbers: fresh }, LabelEntry { label: "old", numbers: [stale] }],
    `some pieces have the label "new", and others have the label "old"`,
  )

  var rng = random.new(1)
  rng.shuffle(edit pieces)
  for edit piece in pieces { piece.label = piece.number.zero_pad(6) }
  try_labels(
    "a label for each page",
    pieces,
    List.filled_by(size, number => LabelEntry { label: number.zero_pad(6), numbers: [number] }),
    `some pieces have the label "000000", and others have the label "000001"`,
  )
}

fn main() {
  for shape in Shape.all {
    (tree, _) = Tree.from_rows(rows_of(shape))
    for count in [16, 600_000] { try_count(shape, tree, count) }
    try_damage(shape, tree)
  }

  try_lost_last_node()
  try_stale_pages()
}
