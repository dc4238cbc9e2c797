// What it means for some pieces to be a tree's, for the claims on splitting and joining.

part of treecut

// The pieces hold the tree, and are just as splitting leaves them.
pub spec fn are_pieces_of<T: Owned>(tree: Tree<T>, pieces: [Piece<T>]) -> Bool {
  hold_in_order(tree, pieces)
    and not are_packed(pieces)
    and every piece in pieces { is_in_order_of_id(piece) and is_weighed(piece) }
}

// This is still true, of the changed tree, after workers have changed values and weights.
pub spec fn hold_in_order<T: Owned>(tree: Tree<T>, pieces: [Piece<T>]) -> Bool {
  hold_tree(tree, pieces) and every piece in pieces { has_only_later_stubs(piece) }
}

// Each piece is at the index of its number, and together they hold the tree and nothing else.
pub spec fn hold_tree<T: Owned>(tree: Tree<T>, pieces: [Piece<T>]) -> Bool {
  is_numbered(pieces)
    and pieces.size > 0
    and pieces[0].nodes[0].id == root
    and pieces.sum(piece => piece.nodes.size) == tree.nodes.size
    and has_each_node_once(pieces, tree.nodes.size)
    and copies_nodes(tree, pieces)
    and keeps_links(tree.nodes, pieces)
    and (if are_packed(pieces) { fit_together(pieces) })
    and every piece in pieces {
      if piece.run is none {
        is_connected(tree.nodes, piece)
          and not piece.nodes[0].is_pinned
          and knows_parent(tree.nodes, piece)
      }
    }
}

// Piece 0 says how many nodes the tree has, and no other piece does.
pub spec fn record_size<T: Owned>(tree: Tree<T>, pieces: [Piece<T>]) -> Bool {
  every number, piece in pieces {
    if number == 0 { piece.tree_size == tree.nodes.size } else { piece.tree_size is none }
  }
}

// Piece 0 says that its tree had more nodes than this one has.
pub spec fn expect_more<T: Owned>(tree: Tree<T>, pieces: [Piece<T>]) -> Bool {
  any piece in pieces {
    piece.number == 0 and piece.tree_size is some(size) and size > tree.nodes.size
  }
}

// It's the top node of one of a split's pieces.
pub spec fn is_a_top<T: Owned>(pieces: [Piece<T>], id: Int) -> Bool {
  any piece in pieces { piece.nodes.size > 0 and piece.nodes[0].id == id }
}

spec fn is_numbered<T: Owned>(pieces: [Piece<T>]) -> Bool {
  every number, piece in pieces {
    piece.number == number and (piece.nodes.size > 0 or (number > 0 and piece.run is not none))
  }
}

spec fn is_weighed<T: Owned>(piece: Piece<T>) -> Bool {
  piece.weight == piece.nodes.sum(node => node.weight)
}

spec fn is_in_order_of_id<T: Owned>(piece: Piece<T>) -> Bool {
  every later in 0..piece.nodes.size {
    every earlier in 0..later { piece.nodes[earlier].id < piece.nodes[later].id }
  }
}

// Its number is less than those of its child pieces.
spec fn has_only_later_stubs<T: Owned>(piece: Piece<T>) -> Bool {
  (every node in piece.nodes { lead_past(node.children, piece.number) })
    and if piece.run is some(run) { lead_past(run.children, piece.number) }
}

spec fn lead_past(links: [Child], piece: Int) -> Bool {
  every link in links {
    if link is :stub(number) | :run(number, _) { number > piece }
  }
}

spec fn knows_parent<T: Owned>(nodes: [Node], piece: Piece<T>) -> Bool {
  piece.nodes.first() is some(top) and top.id < nodes.size and piece.parent == nodes[top.id].parent
}

// The id of the node at a place, or -1 if there is none.
spec fn id_at<T: Owned>(pieces: [Piece<T>], place: Place) -> Int {
  if place.piece < pieces.size and place.index < pieces[place.piece].nodes.size {
    pieces[place.piece].nodes[place.index].id
  } else {
    -1
  }
}

spec fn has_each_node_once<T: Owned>(pieces: [Piece<T>], size: Int) -> Bool {
  (every id in 0..size {
    any place: Place { id_at(pieces, place) == id }
  })
    and every a: Place {
      every b: Place {
        if id_at(pieces, a) >= 0 and id_at(pieces, a) == id_at(pieces, b) { a == b }
      }
    }
}

spec fn copies_nodes<T: Owned>(tree: Tree<T>, pieces: [Piece<T>]) -> Bool {
  every piece in pieces {
    every node in piece.nodes {
      node.id < tree.nodes.size
        and identical(node.value, tree.values[node.id])
        and node.weight == tree.nodes[node.id].weight
        and node.is_pinned == tree.nodes[node.id].is_pinned
    }
  }
}

// Each node but the top one has its parent in the same piece.
spec fn is_connected<T: Owned>(nodes: [Node], piece: Piece<T>) -> Bool {
  every index in 1..piece.nodes.size {
    any above in piece.nodes { above.id == parent_of(nodes, piece.nodes[index].id) }
  }
}

// Each node's links lead to just its children, in their order.
spec fn keeps_links<T: Owned>(nodes: [Node], pieces: [Piece<T>]) -> Bool {
  every piece in pieces {
    every node in piece.nodes {
      lead_to(pieces, piece.number, node.children, children_of(nodes, node.id, nodes.size))
    }
  }
}

// These are the original pieces, in their order, except for any values and weights. Piece 0 may
// also lack its `tree_size`, as if it had been stored before that field.
pub spec fn are_edits_of<T: Owned>(edited: [Piece<T>], original: [Piece<T>]) -> Bool {
  have_same_links(edited, original) and every number, piece in edited {
    piece.label == original[number].label
      and (piece.tree_size is none or piece.tree_size == original[number].tree_size)
  }
}

spec fn have_same_links<T: Owned>(edited: [Piece<T>], original: [Piece<T>]) -> Bool {
  edited.size == original.size and every number, piece in edited {
    piece.number == original[number].number
      and piece.parent == original[number].parent
      and piece.run == original[number].run
      and piece.nodes.size == original[number].nodes.size
      and every index, node in piece.nodes {
        node.id == original[number].nodes[index].id
          and node.is_pinned == original[number].nodes[index].is_pinned
          and node.children == original[number].nodes[index].children
      }
  }
}

// It has the tree's links and pins, and the pieces' values and weights.
pub spec fn has_edits<T: Owned>(changed: Tree<T>, tree: Tree<T>, edited: [Piece<T>]) -> Bool {
  changed.nodes.size == tree.nodes.size
    and (every id, node in changed.nodes {
      node.parent == tree.nodes[id].parent and node.is_pinned == tree.nodes[id].is_pinned
    })
    and copies_nodes(changed, edited)
}

// Each of these is one of the original pieces. Some may be left out, and some repeated.
pub spec fn are_among<T: Owned>(pieces: [Piece<T>], original: [Piece<T>]) -> Bool {
  every piece in pieces {
    piece.number < original.size and identical(piece, original[piece.number])
  }
}

// One of the pieces is this one, whatever has become of its nodes, links, weight and label.
pub spec fn has_remains_of<T: Owned>(pieces: [Piece<T>], original: Piece<T>) -> Bool {
  any piece in pieces {
    identical(piece, Piece {
      ..original,
      parent: piece.parent,
      weight: piece.weight,
      nodes: piece.nodes,
      label: piece.label,
      run: piece.run,
    })
  }
}

// A piece with this number was given, and any that has the number is the original.
spec fn is_intact<T: Owned>(pieces: [Piece<T>], original: [Piece<T>], number: Int) -> Bool {
  0 <= number < original.size
    and (any piece in pieces { piece.number == number })
    and every piece in pieces {
      if piece.number == number { identical(piece, original[number]) }
    }
}

// A piece's neighbors are its parent piece and its child pieces.
pub spec fn is_intact_with_neighbors<T: Owned>(
  pieces: [Piece<T>],
  original: [Piece<T>],
  number: Size,
) -> Bool {
  is_intact(pieces, original, number) and every other in original {
    if points_to_piece(other, number) or points_to_piece(original[number], other.number) {
      is_intact(pieces, original, other.number)
    }
  }
}

// It's from some split or packing of the tree.
pub spec fn is_a_piece_of<T: Owned>(tree: Tree<T>, piece: Piece<T>) -> Bool {
  any pieces: List<Piece<T>> { hold_tree(tree, pieces) and are_among([piece], pieces) }
}

// How many of the pieces have this number.
pub spec fn times_given<T: Owned>(pieces: [Piece<T>], number: Int) -> Int {
  pieces.count(piece => piece.number == number)
}

// How many of their nodes have this id.
pub spec fn nodes_with_id<T: Owned>(pieces: [Piece<T>], id: Int) -> Int {
  pieces.sum(piece => piece.nodes.count(node => node.id == id))
}

// No node has this id, and some node has each of those below it.
pub spec fn is_lowest_missing<T: Owned>(pieces: [Piece<T>], id: Int) -> Bool {
  nodes_with_id(pieces, id) == 0 and every lower in 0..id { nodes_with_id(pieces, lower) > 0 }
}

pub spec fn has_one_of_each_below<T: Owned>(pieces: [Piece<T>], end: Int) -> Bool {
  every number in 0..end { times_given(pieces, number) == 1 }
}

// They all have the same label, or all have none.
pub spec fn share_a_label<T: Owned>(pieces: [Piece<T>]) -> Bool {
  every a in pieces {
    every b in pieces { a.label == b.label }
  }
}

// These are the original pieces, in their order, each with this label in place of its own.
pub spec fn are_relabeled<T: Owned>(pieces: [Piece<T>], original: [Piece<T>], label: Str?) -> Bool {
  pieces.size == original.size and every number, piece in pieces {
    piece.label == label and identical(piece, Piece { ..original[number], label: piece.label })
  }
}

// Each piece is listed under its label, and nothing else is listed. The labels go upward, and so do
// the numbers under each, so none is repeated.
pub spec fn lists_labels<T: Owned>(entries: [LabelEntry], pieces: [Piece<T>]) -> Bool {
  (every piece in pieces { is_listed(piece, entries) })
    and (every entry in entries { is_true_entry(entry, pieces) })
    and every later in 0..entries.size {
      every earlier in 0..later { comes_before(entries[earlier].label, entries[later].label) }
    }
}

spec fn is_listed<T: Owned>(piece: Piece<T>, entries: [LabelEntry]) -> Bool {
  any entry in entries {
    entry.label == piece.label and entry.numbers.has(piece.number)
  }
}

spec fn is_true_entry<T: Owned>(entry: LabelEntry, pieces: [Piece<T>]) -> Bool {
  entry.numbers.size > 0
    and go_upward(entry.numbers)
    and every number in entry.numbers { was_given(pieces, entry.label, number) }
}

spec fn was_given<T: Owned>(pieces: [Piece<T>], label: Text?, number: Size) -> Bool {
  any piece in pieces { piece.label == label and piece.number == number }
}

spec fn go_upward(numbers: [Size]) -> Bool {
  every later in 0..numbers.size {
    every earlier in 0..later { numbers[earlier] < numbers[later] }
  }
}

// Having no label comes first, and the labels follow in the order of their bytes.
spec fn comes_before(a: Text?, b: Text?) -> Bool {
  b is some(later) and if a is some(earlier) { earlier.bytes < later.bytes }
}

// It gives the capacity that was asked for, and names the heaviest group, which is over that.
spec fn is_true_overweight(nodes: [Node], capacity: Int, named: Overweight) -> Bool {
  named.capacity == capacity and named.weight > capacity and names_heaviest_group(nodes, named)
}

// It lists all of one group's nodes, gives their weight, and no other group weighs more. In a tie,
// it's the first.
pub spec fn names_heaviest_group(nodes: [Node], named: Overweight) -> Bool {
  (every group in 0..nodes.size { group_weight(nodes, group) <= named.weight })
    and any group in 0..nodes.size {
      named.weight == group_weight(nodes, group)
        and (every earlier in 0..group { group_weight(nodes, earlier) < named.weight })
        and named.nodes == members_of(nodes, group)
    }
}
