// Finding what's wrong with pieces that don't make a tree. The walk that joins them can't say,
// since a lost node or a wrong id often stops it in a sound piece, far from the damage.

part of treecut

// Links are checked before ids, since only a bad link shows which piece is at fault.
fn find_fault<T: Owned>(pieces: [Piece<T>]) -> JoinError {
  proved require pieces.size > 0 and is_numbered(pieces)
  claim result is not :missing(_) | :repeated(_) | :mixed_labels(_)
  claim if result is :mismatched(number) { is_near_damage(pieces, number) }
  claim if result is :missing_node(id) { nodes_with_id(pieces, id) == 0 }
  claim if result is :repeated_node(id) { nodes_with_id(pieces, id) > 1 }

  if first_loose_piece(pieces) is some(number) {
    proof loose_is_near_damage(pieces, number)
    return :mismatched(number)
  }

  for number in 0..pieces.size {
    if not has_sound_links(pieces, number) {
      proof unlinked_is_near_damage(pieces, number)
      return :mismatched(number)
    }
  }

  find_bad_id(pieces)
}

// Finds a piece whose top node is pinned, or isn't the root and has no stub in its parent.
fn first_loose_piece<T: Owned>(pieces: [Piece<T>]) -> Size? {
  proved require pieces.size > 0 and is_numbered(pieces)
  claim if result is some(number) {
    number < pieces.size and not is_held_in(pieces, pieces[number])
  }

  var is_held = List.filled(pieces.size, false)
  is_held[0] = pieces[0].parent is none and pieces[0].nodes[0].id == root
  for done, piece in pieces {
    invariant is_held[0] == (pieces[0].parent is none and pieces[0].nodes[0].id == root)
    invariant every other in 1..pieces.size {
      if has_stub_in(pieces[..done], pieces[other]) { is_held[other] }
    }

    spec before = is_held
    for index, node in piece.nodes {
      invariant is_held[0] == before[0] and every other in 1..pieces.size {
        if before[other] or any above in piece.nodes[..index] { holds_stub(above, pieces[other]) } {
          is_held[other]
        }
      }

      spec earlier = is_held
      for at, child in node.children {
        invariant is_held[0] == before[0] and every other in 1..pieces.size {
          if earlier[other]
              or (pieces[other].parent == node.id and node.children[..at].has(:stub(other))) {
            is_held[other]
          }
        }

        if child is :stub(number)
            and 0 < number < pieces.size
            and pieces[number].parent == node.id {
          is_held[number] = true
        }
      }
    }
  }

  pieces.find_where(piece => not is_held[piece.number] or piece.nodes[0].is_pinned)
}

// Each node's links lead to later nodes, in order, and each node but the top has just one parent.
fn has_sound_links<T: Owned>(pieces: [Piece<T>], number: Size) -> Bool {
  proved require number < pieces.size and is_numbered(pieces)
  claim every whole: List<Node> {
    if has_links_of(whole, pieces, number) { result }
  }

  nodes = pieces[number].nodes
  var parents = List<Id?>.filled(nodes.size, none)
  for done, node in nodes {
    var previous = node.id
    for at, child in node.children {
      invariant every whole: List<Node> {
        if has_links_of(whole, pieces, number) {
          are_parents(whole, nodes, parents)
            and previous
              == if at == 0 {
                node.id
              } else {
                shape.children_of(whole, node.id, whole.size)[at - 1]
              }
        }
      }

      invariant every above in nodes[..done] { has_marked(above.children, parents) }

      below = node_at(pieces, child.place(number)) else return false
      parent = match child {
        :here(index) => parents[index] else node.id
        :stub(other) => pieces[other].parent else return false
      }

      if below.id <= previous or parent != node.id { return false }
      if child is :here(index) { parents[index] = node.id }
      previous = below.id
    }
  }

  prove every index in 1..nodes.size {
    every parent: Int {
      if is_linked_from(pieces[number], index, parent) { parents[index] is not none }
    }
  }

  not parents[1..].has(none)
}

// Names an id that two nodes have, or else the lowest that none has.
fn find_bad_id<T: Owned>(pieces: [Piece<T>]) -> JoinError {
  claim match result {
    :missing_node(id) => nodes_with_id(pieces, id) == 0
    :repeated_node(id) => nodes_with_id(pieces, id) > 1
    else => false
  }

  var ids = Set<Id>()
  for done, piece in pieces {
    invariant every id: Id { ids.has(id) == (nodes_with_id(pieces[..done], id) > 0) }

    for at, node in piece.nodes {
      invariant every id: Id {
        ids.has(id)
          == (nodes_with_id(pieces[..done], id) > 0
            or piece.nodes[..at].any(earlier => earlier.id == id))
      }

      if not ids.add(node.id) { return :repeated_node(node.id) }
    }
  }

  var id: Id = 0
  while id < ids.size and ids.has(id) { id += 1 }

  // If the ids below its size are all in the set, it has no room for another.
  proof if ids.has(id) { pigeonhole(range_list(0, id + 1), key => key, ids.keys()) }
  :missing_node(id)
}
