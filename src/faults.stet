// Finding what's wrong with pieces that don't make a tree. The walk that joins them can't say,
// since a lost node or a wrong id often stops it in a sound piece, far from the damage.

part of treecut

// Links are checked before ids, since only a bad link shows which piece is at fault.
fn find_fault<T: Owned>(pieces: [Piece<T>]) -> JoinError {
  proved require pieces.size > 0 and is_numbered(pieces)
  claim result is not :missing(_) | :repeated(_) | :mixed_labels(_)
  claim if result is :mismatched(number) { is_near_damage(pieces, number) }
  claim if result is :missing_node(id) { is_lowest_missing(pieces, id) }
  claim if result is :repeated_node(id) { nodes_with_id(pieces, id) > 1 }

  if find_misfit(pieces) is some(number) { :mismatched(number) } else { find_bad_id(pieces) }
}

// Finds a piece whose links don't fit with its parent piece or its child pieces.
fn find_misfit<T: Owned>(pieces: [Piece<T>]) -> Size? {
  proved require pieces.size > 0 and is_numbered(pieces)
  claim (result is none) == fit_together(pieces)
  claim if result is some(number) { is_near_damage(pieces, number) }

  if first_loose_piece(pieces) is some(number) {
    proof loose_is_near_damage(pieces, number)
    return number
  }

  for number, piece in pieces {
    invariant every done in pieces[..number] {
      has_true_links(pieces, done) and has_single_parents(done)
    }

    if not has_sound_links(pieces, number) or not has_one_parent_each(piece) {
      proof unlinked_is_near_damage(pieces, number)
      return number
    }
  }

  none
}

// Finds a piece whose top node is pinned, or that doesn't have the root and has no stub.
fn first_loose_piece<T: Owned>(pieces: [Piece<T>]) -> Size? {
  proved require pieces.size > 0 and is_numbered(pieces)
  claim match result {
    some(number) => number < pieces.size and not is_held_in(pieces, pieces[number])
    none => every piece in pieces { is_held_in(pieces, piece) }
  }

  var is_held = List.filled(pieces.size, false)
  is_held[0] = pieces[0].parent is none and pieces[0].nodes[0].id == root
  for done, piece in pieces {
    invariant is_held[0] == (pieces[0].parent is none and pieces[0].nodes[0].id == root)
    invariant every other in 1..pieces.size {
      is_held[other] == any holder in pieces[..done] { holds_stub(holder, pieces[other]) }
    }

    if piece.run is some(run) and piece.parent is some(parent) {
      mark_held(pieces, parent, run.children, edit is_held)
    }

    spec before = is_held
    for index, node in piece.nodes {
      invariant is_held[0] == before[0] and every other in 1..pieces.size {
        is_held[other]
          == (before[other] or any above in piece.nodes[..index] {
            lists_stub(above.id, above.children, pieces[other])
          })
      }

      mark_held(pieces, node.id, node.children, edit is_held)
    }
  }

  pieces.find_where(piece => {
    not is_held[piece.number] or (piece.run is none and piece.nodes[0].is_pinned)
  })
}

// Marks each piece that has a stub among these children of `parent`, and agrees on that parent.
fn mark_held<T: Owned>(pieces: [Piece<T>], parent: Id, children: [Child], edit is_held: [Bool]) {
  proved require is_held.size == pieces.size and pieces.size > 0 and is_numbered(pieces)
  claim is_held[0] == (old is_held)[0] and every other in 1..pieces.size {
    is_held[other] == ((old is_held)[other] or lists_stub(parent, children, pieces[other]))
  }

  for child in children {
    if child.piece() is some(number)
        and 0 < number < pieces.size
        and pieces[number].parent == parent {
      is_held[number] = true
    }
  }
}

// Each of a piece's lists leads to later nodes, in order, and its run is as it says.
fn has_sound_links<T: Owned>(pieces: [Piece<T>], number: Size) -> Bool {
  proved require number < pieces.size and is_numbered(pieces)
  claim result == has_true_links(pieces, pieces[number])

  piece = pieces[number]
  piece.nodes.all(node => are_in_order(pieces, number, node.id, node.children))
    and (piece.run is none or has_sound_run(pieces, number))
}

fn has_sound_run<T: Owned>(pieces: [Piece<T>], number: Size) -> Bool {
  proved require number < pieces.size and is_numbered(pieces)
  claim result == has_true_run(pieces, pieces[number])

  piece = pieces[number]
  run = piece.run else return false
  parent = piece.parent else return false
  first = run.children.first() else return false
  last = run.children.last() else return false
  are_in_order(pieces, number, parent, run.children)
    and span_of(pieces, number, parent, first)?.first == run.first
    and span_of(pieces, number, parent, last)?.last == run.last
    and add_up_to(run.children, run.count)
    and not run.children.any(child => child is :here(index) and piece.nodes[index].is_pinned)
}

fn add_up_to(children: [Child], count: Size) -> Bool {
  claim result == (stated_count(children) == count)

  var left = count
  for at, child in children {
    invariant left == count - stated_count(children[..at])

    if child.count() > left { return false }
    left -= child.count()
  }

  left == 0
}

// Each of these links, in the piece with this number, leads to later nodes than the one before it.
fn are_in_order<T: Owned>(pieces: [Piece<T>], number: Size, parent: Id, children: [Child]) -> Bool {
  claim result == is_true_list(pieces, number, parent, children)

  var previous = parent
  for at, child in children {
    invariant previous == if at == 0 { parent } else { last_id(pieces, number, children[at - 1]) }

    span = span_of(pieces, number, parent, child) else return false
    if span.first <= previous { return false }
    previous = span.last
  }

  true
}

// The ids of the first and last children that a link stands for.
data Span { first: Id, last: Id }

// This is none if the link leads nowhere, or to a piece that isn't what the link says.
fn span_of<T: Owned>(pieces: [Piece<T>], number: Size, parent: Id, child: Child) -> Span? {
  claim (result is not none) == is_true_link(pieces, number, parent, child)
  claim if result is some(span) {
    span.first == first_id(pieces, number, child) and span.last == last_id(pieces, number, child)
  }

  match child {
    :here(index) => {
      node = try node_at(pieces, Place { piece: number, index })
      Span { first: node.id, last: node.id }
    }
    :stub(other) => {
      top = try node_at(pieces, Place { piece: other, index: 0 })
      if pieces[other].parent != parent or pieces[other].run is not none { return none }
      Span { first: top.id, last: top.id }
    }
    :run(other, count) => {
      below = try pieces.get(other)
      run = below.run else return none
      if other <= number or below.parent != parent or run.count != count { return none }
      Span { first: run.first, last: run.last }
    }
  }
}

// Each node but a top one has just one parent, whose list in this piece leads to it.
fn has_one_parent_each<T: Owned>(piece: Piece<T>) -> Bool {
  proved require piece.run is not none or piece.nodes.size > 0
  proved require every node in piece.nodes { stay_within(node.children, piece.nodes.size) }
  proved require if piece.run is some(run) { stay_within(run.children, piece.nodes.size) }
  claim result == has_single_parents(piece)

  var parents = List<Id?>.filled(piece.nodes.size, none)
  if piece.run is some(run) and piece.parent is some(parent) {
    if not mark_parent(parent, run.children, edit parents) { return false }
  }

  for done, node in piece.nodes {
    invariant every index, found in parents {
      every parent: Id { (found == parent) == has_listed(piece, done, parent, index) }
    }

    if not mark_parent(node.id, node.children, edit parents) { return false }
  }

  not parents[if piece.run is none { 1 } else { 0 }..].has(none)
}

// Gives each child that's here this parent. Returns false if one already has another.
fn mark_parent(parent: Id, children: [Child], edit parents: [Id?]) -> Bool {
  proved require stay_within(children, parents.size)
  claim result == every index, found in old parents {
    if children.has(:here(index)) { found is none or found == parent }
  }

  claim if result {
    every index, found in parents {
      found == if children.has(:here(index)) { parent } else { (old parents)[index] }
    }
  }

  for child in children {
    if child is :here(index) {
      if (parents[index] else parent) != parent { return false }
      parents[index] = parent
    }
  }

  true
}

// Names an id that two nodes have, or else the lowest that none has.
fn find_bad_id<T: Owned>(pieces: [Piece<T>]) -> JoinError {
  claim match result {
    :missing_node(id) => is_lowest_missing(pieces, id)
    :repeated_node(id) => nodes_with_id(pieces, id) > 1
    else => false
  }

  var ids = Set<Id>()
  for done, piece in pieces {
    invariant every id: Id { ids.has(id) == (nodes_with_id(pieces[..done], id) > 0) }

    for at, node in piece.nodes {
      invariant every id: Id {
        ids.has(id)
          == (nodes_with_id(pieces[..done], id) > 0
            or piece.nodes[..at].any(earlier => earlier.id == id))
      }

      if not ids.add(node.id) { return :repeated_node(node.id) }
    }
  }

  var id: Id = 0
  while id < ids.size and ids.has(id) { id += 1 }

  // If the ids below its size are all in the set, it has no room for another.
  proof if ids.has(id) { pigeonhole(range_list(0, id + 1), key => key, ids.keys()) }
  :missing_node(id)
}
