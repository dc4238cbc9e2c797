// Checking the pieces' numbers, for one that's lost, repeated or stray.

part of treecut

// By these claims, what `join` finds in the sorted pieces is also true of those that it was given.
fn sort_by_number<T: Owned>(edit pieces: List<Piece<T>>) {
  claim is_sorted_by_number(pieces) and is_permutation(old pieces, pieces)
  claim every number: Int {
    times_given(pieces, number) == times_given(old pieces, number)
  }

  claim every original: List<Piece<T>> {
    if are_among(old pieces, original) { are_among(pieces, original) }
  }

  // A whole set goes back to its own order, however it was shuffled.
  claim every original: List<Piece<T>> {
    if is_numbered(original) and is_permutation(old pieces, original) {
      identical(pieces, original)
    }
  }

  pieces.sort_by(piece => piece.number)
}

// Fails unless these pieces, which are sorted by number, are a whole set.
fn check_numbers<T: Owned>(pieces: [Piece<T>]) fails JoinError {
  proved require is_sorted_by_number(pieces)
  claim every tree: Tree<T> {
    if hold_tree(tree, pieces) { succeeds }
  }

  claim if succeeds { pieces.size > 0 and is_numbered(pieces) }
  claim if fails JoinError.mismatched(number) { is_near_damage(pieces, number) }
  claim if fails JoinError.missing(number) { times_given(pieces, number) == 0 }
  claim if fails JoinError.repeated(number) { times_given(pieces, number) > 1 }
  claim if fails JoinError(fault) {
    fault is not :missing_node(_) | :repeated_node(_) | :mixed_labels(_)
  }

  claim every tree: Tree<T>, original: List<Piece<T>> {
    if succeeds and hold_in_order(tree, original) and are_among(pieces, original) {
      identical(pieces, original)
    }
  }

  claim every tree: Tree<T>, original: List<Piece<T>> {
    every number in 0..original.size {
      if hold_in_order(tree, original)
          and are_among(pieces, original)
          and has_one_of_each_below(pieces, number) {
        (if times_given(pieces, number) == 0 { fails JoinError.missing(number) })
          and if times_given(pieces, number) > 1 { fails JoinError.repeated(number) }
      }
    }
  }

  // No piece can be lost without a trace, since an earlier one has its stub.
  prove every tree: Tree<T>, original: List<Piece<T>> {
    if hold_in_order(tree, original) { has_earlier_stubs(original) }
  } by {
    stubs_come_earlier(tree, original)
  }

  // A whole set has no stub for a piece after its last.
  prove every tree: Tree<T> {
    if hold_tree(tree, pieces) {
      every piece in pieces { not piece.has_stub_for(pieces.size) }
    }
  } by {
    whole_pieces_fit(tree, pieces)
  }

  var next: Size = 0
  for at, piece in pieces {
    invariant next == at and is_numbered(pieces[..at])

    proof count_sorted(pieces, next)
    if piece.number < next { fail :repeated(piece.number) }
    if piece.number > next { break }
    if piece.nodes.is_empty() and (at == 0 or piece.run is none) { fail :mismatched(piece.number) }
    next += 1
  }

  proof count_sorted(pieces, next)

  // A piece's parent has a lower number, so the first piece that's lost still has its stub here.
  if next == 0 or pieces.any(piece => piece.has_stub_for(next)) { fail :missing(next) }
  if next < pieces.size {
    // The numbers have a gap. The piece after it is only at fault if nothing points to it.
    after = pieces[next].number
    if pieces.any(piece => piece.has_stub_for(after)) { fail :missing(next) }
    proof loose_is_near_damage(pieces, next)
    fail :mismatched(after)
  }
}
