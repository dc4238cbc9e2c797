// Labels, by which a caller says which tree and version some pieces are from.

part of treecut

// The label goes on once the pieces are made, so it can't change them.
fn with_label<T: Owned>(take pieces: List<Piece<T>>, label: Str?) -> List<Piece<T>> {
  for edit piece in pieces { piece.label = label }
  pieces
}

// A label that `join` was given, or none, and the numbers of the pieces that carry it. They go
// upward, and each is listed once.
pub data LabelEntry { label: Text?, numbers: List<Size> }

// Fails unless the pieces all have the same label, or all have none.
fn check_labels<T: Owned>(pieces: [Piece<T>]) fails JoinError {
  if pieces.any(piece => piece.label != pieces[0].label) { fail :mixed_labels(list_labels(pieces)) }
}

// Having no label comes first, and the labels follow in the order of their bytes.
fn list_labels<T: Owned>(pieces: [Piece<T>]) -> List<LabelEntry> {
  var numbers_by_label = Map<Text?, List<Size>>()
  for piece in pieces {
    numbers_by_label.get_or_insert(piece.label, []).push(piece.number)
  }

  var entries =
    numbers_by_label.map((label, numbers) => LabelEntry { label, numbers: upward_once(numbers) })

  entries.sort_by(entry => (entry.label is not none, entry.label else ""))
  entries
}

fn upward_once(take numbers: List<Size>) -> List<Size> {
  numbers.sort()
  numbers.dedup()
  numbers
}

// The quotes and escapes keep a message on one line, and show an empty label.
fn LabelEntry.describe(self) -> Text {
  if @label is some(label) { "the label {json.quote(label)}" } else { "no label" }
}
