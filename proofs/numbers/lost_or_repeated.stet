// Why `check_numbers` finds the first piece that's lost or repeated.

part of treecut

spec fn is_sorted_by_number<T: Owned>(pieces: [Piece<T>]) -> Bool {
  every later in 0..pieces.size {
    every earlier in 0..later { pieces[earlier].number <= pieces[later].number }
  }
}

// Each piece but the first has its stub in an earlier one, so it can't be lost without a trace.
spec fn has_earlier_stubs<T: Owned>(pieces: [Piece<T>]) -> Bool {
  is_numbered(pieces) and every number in 1..pieces.size {
    any earlier in 0..number { points_to_piece(pieces[earlier], number) }
  }
}

proof fn stubs_come_earlier<T: Owned>(tree: Tree<T>, pieces: [Piece<T>]) {
  require hold_in_order(tree, pieces)
  claim has_earlier_stubs(pieces)

  whole_pieces_fit(tree, pieces)
  prove every number in 1..pieces.size {
    any earlier in 0..number { points_to_piece(pieces[earlier], number) }
  } by {
    if pieces.find_where(holder => holds_stub(holder, pieces[number])) is some(earlier) {
      prove earlier < number and points_to_piece(pieces[earlier], number)
    }
  }
}

// If a sorted list starts with the numbers below `next`, its next item settles the counts.
proof fn count_sorted<T: Owned>(pieces: [Piece<T>], next: Int) {
  require is_sorted_by_number(pieces), 0 <= next <= pieces.size
  require every at in 0..next { pieces[at].number == at }
  claim has_one_of_each_below(pieces, next - 1)
  claim if next == pieces.size or pieces[next].number >= next {
    has_one_of_each_below(pieces, next)
  } else {
    pieces[next].number == next - 1 and times_given(pieces, next - 1) > 1
  }

  claim if next == pieces.size or pieces[next].number > next { times_given(pieces, next) == 0 }
  claim if next < pieces.size and pieces[next].number == next { times_given(pieces, next) > 0 }
}
