// Labels, by which a caller says which tree and version some pieces are from.

part of treecut

// The label goes on once the pieces are made, so it can't change them.
fn with_label<T: Owned>(take pieces: List<Piece<T>>, label: Str?) -> List<Piece<T>> {
  claim are_relabeled(result, old pieces, label)
  claim every tree: Tree<T> {
    if hold_in_order(tree, old pieces) { hold_in_order(tree, result) }
  }

  claim every tree: Tree<T> {
    if are_pieces_of(tree, old pieces) { are_pieces_of(tree, result) }
  }

  for edit piece in pieces { piece.label = label }
  prove every tree: Tree<T> {
    if hold_in_order(tree, old pieces) { hold_in_order(tree, pieces) }
  } by {
    same_links_hold(tree, old pieces, tree, pieces)
  }

  pieces
}

// A label that `join` was given, or none, and the numbers of the pieces that carry it. They go
// upward, and each is listed once.
pub data LabelEntry { label: Text?, numbers: List<Size> }

// Fails unless the pieces all have the same label, or all have none.
fn check_labels<T: Owned>(pieces: [Piece<T>]) fails JoinError {
  claim succeeds == share_a_label(pieces)
  claim if fails JoinError(fault) {
    fault is :mixed_labels(entries) and lists_labels(entries, pieces)
  }

  if pieces.any(piece => piece.label != pieces[0].label) { fail :mixed_labels(list_labels(pieces)) }
}

// Having no label comes first, and the labels follow in the order of their bytes.
fn list_labels<T: Owned>(pieces: [Piece<T>]) -> List<LabelEntry> {
  claim lists_labels(result, pieces)

  var numbers_by_label = Map<Text?, List<Size>>()
  for done, piece in pieces {
    invariant are_gathered(numbers_by_label, pieces[..done])

    numbers_by_label.get_or_insert(piece.label, []).push(piece.number)
  }

  var entries =
    numbers_by_label.map((label, numbers) => LabelEntry { label, numbers: upward_once(numbers) })
  prove every piece in pieces { is_listed(piece, entries) }
  prove every entry in entries { is_true_entry(entry, pieces) }
  prove entries.all_distinct(entry => entry.label)

  entries.sort_by(entry => (entry.label is not none, entry.label else ""))
  entries
}

fn upward_once(take numbers: List<Size>) -> List<Size> {
  claim every number: Size { result.has(number) == (old numbers).has(number) }
  claim go_upward(result)

  numbers.sort()
  numbers.dedup()
  numbers
}

// The quotes and escapes keep a message on one line, and show an empty label.
fn LabelEntry.describe(self) -> Text {
  if @label is some(label) { "the label {json.quote(label)}" } else { "no label" }
}
