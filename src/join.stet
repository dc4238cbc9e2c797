// Joining pieces back into a tree. They may have come from a disk or a network, so nothing about
// them is taken on trust.

part of treecut

// Restores the tree that some pieces were split from, with the same ids. They may be in any order,
// but must all have the same label, or all have none, and as many nodes as piece 0's `tree_size`.
// It reads the nodes' own weights, and not a piece's total.
pub fn join<T: Owned + Copy>(take pieces: List<Piece<T>>) -> Tree<T>
    fails JoinError | WeightOverflow {
  claim never panics
  claim terminates
  claim every tree: Tree<T> {
    every original: List<Piece<T>> {
      if hold_tree(tree, original)
          and share_a_label(original)
          and is_permutation(old pieces, original) {
        if expect_more(tree, original) {
          fails JoinError.missing_node(id) and id == tree.nodes.size
        } else {
          succeeds and identical(result, tree)
        }
      }
    }
  }

  // Whatever it's given, it never makes a smaller tree than piece 0 says that it's from.
  claim if succeeds { not expect_more(result, old pieces) }

  // Whatever it's given, a tree that it returns has all that's in the pieces, and nothing else.
  claim if succeeds {
    any sorted: List<Piece<T>> {
      is_permutation(old pieces, sorted) and hold_tree(result, sorted)
    }
  }

  // Whichever pieces are lost or repeated, it never gives part of the tree.
  claim every tree: Tree<T> {
    every original: List<Piece<T>> {
      if succeeds and hold_in_order(tree, original) and are_among(old pieces, original) {
        is_permutation(old pieces, original) and identical(result, tree)
      }
    }
  }

  // Nor does a mix of different splits or packings of one tree give any tree but that one.
  claim every tree: Tree<T> {
    if succeeds and every piece in old pieces { is_a_piece_of(tree, piece) } {
      identical(result, tree)
    }
  }

  // It names the first piece that's lost or repeated, and says which.
  claim every tree: Tree<T> {
    every original: List<Piece<T>> {
      every number in 0..original.size {
        if hold_in_order(tree, original)
            and share_a_label(original)
            and are_among(old pieces, original)
            and has_one_of_each_below(old pieces, number) {
          (if times_given(old pieces, number) == 0 { fails JoinError.missing(number) })
            and if times_given(old pieces, number) > 1 { fails JoinError.repeated(number) }
        }
      }
    }
  }

  // Whatever has happened elsewhere, it never blames a sound piece whose neighbors are sound too.
  claim if fails JoinError.mismatched(number) {
    every tree: Tree<T> {
      every original: List<Piece<T>> {
        if hold_tree(tree, original) { not is_intact_with_neighbors(old pieces, original, number) }
      }
    }
  }

  // Whatever it's given, what it calls missing or repeated really is.
  claim if fails JoinError.missing(number) { times_given(old pieces, number) == 0 }
  claim if fails JoinError.repeated(number) { times_given(old pieces, number) > 1 }
  claim if fails JoinError.missing_node(id) { is_lowest_missing(old pieces, id) }
  claim if fails JoinError.repeated_node(id) { nodes_with_id(old pieces, id) > 1 }

  // Pieces with different labels are never joined, and only they are refused for their labels.
  claim fails JoinError.mixed_labels(_) == not share_a_label(old pieces)
  claim if fails JoinError.mixed_labels(entries) { lists_labels(entries, old pieces) }

  // The order of these checks decides which fault is reported when there are several.
  check_labels(pieces)
  sort_by_number(edit pieces)
  check_numbers(pieces)
  check_packed_links(pieces)
  joined = assemble(pieces) catch NotATree(_) { fail find_fault(pieces) }
  check_size(joined, pieces)
  joined
}

// This is the one place where packed pieces are treated differently. The walk reads no count, would
// miss a stray piece with no nodes, and could be led down the same run again and again, so their
// links are checked before it. It finds any fault in a split's links by itself, so those pieces
// skip this pass, and join faster.
fn check_packed_links<T: Owned>(pieces: [Piece<T>]) fails JoinError {
  proved require pieces.size > 0 and is_numbered(pieces)
  claim succeeds == (have_no_run(pieces) or fit_together(pieces))
  claim if fails JoinError(fault) {
    fault is :mismatched(number) and is_near_damage(pieces, number)
  }

  is_packed = pieces.any(piece => piece.run is not none)
  if is_packed and find_misfit(pieces) is some(number) { fail :mismatched(number) }
}

// Fails if piece 0 came from a larger tree. The ids have no gap, so it's the last that were lost.
fn check_size<T: Owned>(joined: Tree<T>, pieces: [Piece<T>]) fails JoinError {
  proved require hold_tree(joined, pieces)
  claim fails == expect_more(joined, pieces)
  claim if fails JoinError(fault) {
    fault is :missing_node(id) and id == joined.nodes.size and is_lowest_missing(pieces, id)
  }

  if pieces[0].tree_size is some(size) and joined.nodes.size < size {
    proof next_id_is_missing(joined, pieces)
    fail :missing_node(joined.nodes.size)
  }
}
