import treecut { JoinError, LabelEntry, Piece, WeightOverflow, join }
import ./model { label_entries }
import ./routes { Route, sent }
import ./trees { Sketch, path, star, tree_of }

fn relabeled(pieces: [Piece<Text>], label: Text?) -> List<Piece<Text>> {
  pieces.map(piece => Piece { ..piece, label })
}

test "every piece carries its split's label, or has none" {
  tree = star([2, 2, 2])
  expect tree.split(2, "a").map(piece => piece.label) == ["a", "a", "a"]
  expect tree.split_into(2, label: "").map(piece => piece.label) == ["", ""]
  expect (tree.split(2) + tree.split_into(3)).all(piece => piece.label is none)
  expect relabeled(tree.split_into(3, "a"), none) == tree.split_into(3)
}

test "a label changes no cut, number or weight" (sketch: Sketch, pick: u8, label: Text) {
  tree = tree_of(sketch)
  count = 1 + Int(pick) % tree.most_pieces()
  shares = tree.split_into(count)
  expect tree.split_into(count, label) == relabeled(shares, label)

  capacity = shares.map(piece => piece.weight).max() else panic("a tree has a piece")
  expect tree.split(capacity, label) == relabeled(tree.split(capacity), label)
}

fn listing(entries: [(Text?, List<Size>)]) -> List<LabelEntry> {
  entries.map(((label, numbers)) => LabelEntry { label, numbers })
}

test "a stale page is refused if each version has its own label" {
  var tree = path([2, 1])
  stale = tree.split(2, "v1")
  _ = tree.add(1, "n2", 1)
  fresh = tree.split(2, "v2")
  expect stale.size == 2 and fresh.size == 2
  expect join(each([fresh[0], stale[1]], [stale[1], fresh[0]])) fails JoinError.mixed_labels(
    listing([("v1", [1]), ("v2", [0])])
  )
  expect join(fresh) == path([2, 1, 1])
}

test "if versions share a label, or have none, a stale page is refused only if it lacks nodes" {
  label: Text? = each(none, "v1")
  var tree = path([2, 1])
  stale = tree.split(2, label)
  _ = tree.add(1, "n2", 1)
  expect join([tree.split(2, label)[0], stale[1]]) fails JoinError.missing_node(2)
  expect join([path([2, 2]).split(2, label)[0], stale[1]]) == path([2, 1])
}

test "pieces that share a label may be changed, but not lost or repeated" {
  var pieces = sent(star([2, 2, 2]).split_into(3, "a"), each(Route.all))
  expect pieces.all(piece => piece.label == "a")

  pieces[2].nodes[0].value = "done"
  joined = join(pieces)
  expect joined.values == ["n0", "n1", "done"] and joined.nodes == star([2, 2, 2]).nodes
  expect join([pieces[0], pieces[2]]) fails JoinError.missing(1)
  expect join(pieces + [pieces[2]]) fails JoinError.repeated(2)
}

test "mixed labels are reported ahead of a stray, repeated or missing piece" {
  a = star([2, 2, 2]).split_into(3, "a")
  b = star([2, 2, 2]).split_into(2, "b")
  expect join(b + [a[2]]) fails JoinError.mixed_labels(listing([("a", [2]), ("b", [0, 1])]))
  expect join(a + b + [a[2]]) fails JoinError.mixed_labels(listing([
    ("a", [0, 1, 2]),
    ("b", [0, 1]),
  ]))
  expect join([b[1], a[2]]) fails JoinError.mixed_labels(listing([("a", [2]), ("b", [1])]))
}

test "mixed labels are reported ahead of weights that overflow" {
  var pieces = path([1, 1]).split(1, "a")
  pieces[1].nodes[0].weight = Int.max_value()
  expect join(pieces) fails WeightOverflow {}

  pieces[1].label = "b"
  expect join(pieces) fails JoinError.mixed_labels(listing([("a", [0]), ("b", [1])]))
}

test "having no label differs from an empty one, and is listed first" {
  tree = star([2, 2, 2])
  given = [tree.split_into(3, "A")[0], tree.split_into(3, "")[1], tree.split_into(3)[2]]
  pieces = sent(given, each(Route.all))
  expect join(pieces) fails JoinError.mixed_labels(listing([(none, [2]), ("", [1]), ("A", [0])]))
  expect join(pieces[1..]) fails JoinError.mixed_labels(listing([(none, [2]), ("", [1])]))
}

// These are in the order of their bytes. Some differ only in case, in a space or in how an accent
// is encoded, and UTF-16 would put the last two the other way around.
const labels_in_order: List<Text?> = [
  none,
  "",
  " ",
  "V1",
  "e\u{301}",
  "v1",
  "v1 ",
  "v10",
  "v2",
  "\u{e9}",
  "\u{ff5e}",
  "\u{1f333}",
]

test "any two labels are told apart, and listed in the order of their bytes" {
  later = each(1..labels_in_order.size)
  (low, high) = (labels_in_order[each(0..later)], labels_in_order[later])
  tree = path([1, 1])
  expect join([tree.split(1, high)[0], tree.split(1, low)[1]]) fails JoinError.mixed_labels(
    listing([(low, [1]), (high, [0])])
  )
}

test "whatever pieces are mixed, the error says which have each label" (picks: List<(u8, u8)>) {
  pieces = star([1, 1, 1, 1, 1]).split(1)
  given = picks.map(((number, label)) => Piece {
    ..pieces[Int(number) % pieces.size],
    label: labels_in_order[Int(label) % labels_in_order.size],
  })

  entries = label_entries(given, labels_in_order, pieces.size)
  if entries.size > 1 {
    expect join(given) fails JoinError.mixed_labels(entries)
    expect join(given.reversed()) fails JoinError.mixed_labels(entries)
  } else {
    _ = join(given) catch JoinError(fault) { expect fault is not :mixed_labels(_) }
  }
}

fn message(entries: [(Text?, List<Size>)]) -> Text { "{JoinError.mixed_labels(listing(entries))}" }

expect message([("v1", [1]), ("v2", [0, 2, 3]), ("v3", [4])])
  == `some pieces have the label "v1", and others have the label "v2"`

expect message([(none, [2]), ("", [1])])
  == `some pieces have no label, and others have the label ""`

expect message([("a\nb", [0]), ("say \"c\"", [1])])
  == `some pieces have the label "a\nb", and others have the label "say \"c\""`

expect message([]) == "the pieces have different labels"
