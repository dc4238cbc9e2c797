// Why the error for mixed labels is true, and is the same for pieces in any order.

part of treecut

// Each label has just the numbers of the pieces that carry it, though in any order and with
// repeats.
spec fn are_gathered<T: Owned>(gathered: Map<Text?, List<Size>>, pieces: [Piece<T>]) -> Bool {
  (every piece in pieces {
    gathered.get(piece.label) is some(numbers) and numbers.has(piece.number)
  })
    and every label, numbers in gathered {
      numbers.size > 0 and every number in numbers { was_given(pieces, label, number) }
    }
}

// The claim on `join` leaves it just one list to give, so the pieces' order makes no difference.
pub proof fn order_changes_no_entry(
  pieces: [Piece<Text>],
  shuffled: [Piece<Text>],
  entries: [LabelEntry],
  others: [LabelEntry],
) {
  require is_permutation(pieces, shuffled)
  require lists_labels(entries, pieces), lists_labels(others, shuffled)
  claim entries == others

  prove lists_labels(others, pieces)
  prove every entry in entries { others.has(entry) } by {
    is_in_both(pieces, entries, others, entry)
  }

  prove every entry in others { entries.has(entry) }

  // The two lists have the same entries, and both are in strict order of label.
  same_members_sorted(entries, others, (a, b) => comes_before(a.label, b.label))
}

proof fn is_in_both(
  pieces: [Piece<Text>],
  entries: [LabelEntry],
  others: [LabelEntry],
  entry: LabelEntry,
) {
  require lists_labels(entries, pieces), lists_labels(others, pieces), entries.has(entry)
  claim others.has(entry)

  prove was_given(pieces, entry.label, entry.numbers[0])
  prove any other in others { other.label == entry.label }

  if others.first_where(other => other.label == entry.label) is some(other) {
    prove every number in entry.numbers { other.numbers.has(number) }
    prove every number in other.numbers { entry.numbers.has(number) }
    same_members_sorted(entry.numbers, other.numbers, (a, b) => a < b)
  }
}
