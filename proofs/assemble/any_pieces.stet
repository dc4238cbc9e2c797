// Why any tree that `assemble` returns is just what the pieces hold, whatever they are.

part of treecut

// Each arrival is at the node with its id, and hangs from its parent.
spec fn are_sound<T: Owned>(pieces: [Piece<T>], arrivals: [Arrival?]) -> Bool {
  every id in 0..arrivals.size {
    if arrivals[id] is some(arrival) {
      id_at(pieces, arrival.place) == id and hangs_from_parent(pieces, arrival)
    }
  }
}

// A top node is unpinned and has its piece's parent. Any other has its parent in the same piece.
// For a piece with a run, `fit_together` says this.
spec fn hangs_from_parent<T: Owned>(pieces: [Piece<T>], arrival: Arrival) -> Bool {
  piece = pieces.get(arrival.place.piece) else return false
  if piece.run is not none { return true }
  if arrival.place.index == 0 {
    piece.parent == arrival.parent and piece.nodes.size > 0 and not piece.nodes[0].is_pinned
  } else {
    any above in piece.nodes { arrival.parent == above.id }
  }
}

// The parent that a node has arrived from, or -1 if it has none yet.
spec fn came_from(arrivals: [Arrival?], id: Int) -> Int {
  if 0 <= id < arrivals.size and arrivals[id] is some(arrival) and arrival.parent is some(parent) {
    parent
  } else {
    -1
  }
}

// The ids that the links of the node at `from` lead to.
spec fn linked_ids<T: Owned>(pieces: [Piece<T>], from: Place) -> [Int] {
  if id_at(pieces, from) < 0 { return [] }
  links = pieces[from.piece].nodes[from.index].children
  targets_of(pieces, from.piece, links).map(place => id_at(pieces, place))
}

spec fn is_rising(ids: [Int]) -> Bool { ids.strictly_sorted((a, b) => a < b) }

// These ids have arrived from `parent`, and nothing else has changed.
spec fn adds_arrivals(before: [Arrival?], after: [Arrival?], parent: Int, ids: [Int]) -> Bool {
  after.size == before.size
    and is_rising(ids)
    and (every id in ids {
      parent < id < before.size and before[id] is none and came_from(after, id) == parent
    })
    and every id in 0..before.size { after[id] == before[id] or ids.has(id) }
}

// The links of each node before `end` lead to just the nodes that have arrived from it, in order.
// Each of those has a higher id than its parent.
spec fn has_followed<T: Owned>(pieces: [Piece<T>], arrivals: [Arrival?], end: Int) -> Bool {
  end <= arrivals.size
    and (every id in 0..arrivals.size { came_from(arrivals, id) < end })
    and (every id in 1..arrivals.size { arrivals[id] is none or 0 <= came_from(arrivals, id) < id })
    and every parent in 0..end {
      arrivals[parent] is some(arrival)
        and lists_arrivals(linked_ids(pieces, arrival.place), arrivals, parent)
    }
}

spec fn lists_arrivals(ids: [Int], arrivals: [Arrival?], parent: Int) -> Bool {
  is_rising(ids)
    and (every id in ids { came_from(arrivals, id) == parent })
    and every id in 0..arrivals.size {
      if came_from(arrivals, id) == parent { ids.has(id) }
    }
}

proof fn follow_one_more<T: Owned>(
  pieces: [Piece<T>],
  before: [Arrival?],
  after: [Arrival?],
  id: Int,
  from: Place,
) {
  require 0 <= id < before.size, before[id] is some(arrival) and arrival.place == from
  require has_followed(pieces, before, id),
    adds_arrivals(before, after, id, linked_ids(pieces, from))
  claim has_followed(pieces, after, id + 1)
  claim every earlier in 0..=id { after[earlier] == before[earlier] }
}

// The nodes and values so far are those at the places where they arrived.
spec fn has_copied<T: Owned>(
  pieces: [Piece<T>],
  arrivals: [Arrival?],
  nodes: [Node],
  values: [T],
) -> Bool {
  nodes.size == values.size and nodes.size <= arrivals.size and every id in 0..nodes.size {
    arrivals[id] is some(arrival)
      and id_at(pieces, arrival.place) == id
      and nodes[id].parent == arrival.parent
      and nodes[id].weight == pieces[arrival.place.piece].nodes[arrival.place.index].weight
      and nodes[id].is_pinned == pieces[arrival.place.piece].nodes[arrival.place.index].is_pinned
      and identical(values[id], pieces[arrival.place.piece].nodes[arrival.place.index].value)
  }
}

// No node before `end` has a stub for a run.
spec fn has_met_no_runs<T: Owned>(pieces: [Piece<T>], arrivals: [Arrival?], end: Int) -> Bool {
  end <= arrivals.size and every id in 0..end {
    arrivals[id] is some(arrival)
      and id_at(pieces, arrival.place) >= 0
      and not has_runs(pieces[arrival.place.piece].nodes[arrival.place.index].children)
  }
}

// Where a place would be if the pieces' nodes were laid end to end.
spec fn offset_of<T: Owned>(pieces: [Piece<T>], place: Place) -> Int {
  pieces[..min(place.piece, pieces.size)].sum(piece => piece.nodes.size) + place.index
}

// There are as many ids as places, and each id has a place of its own, so no place is left over.
proof fn every_place_is_reached<T: Owned>(pieces: [Piece<T>], arrivals: [Arrival?], place: Place) {
  require arrivals.size == pieces.sum(piece => piece.nodes.size), id_at(pieces, place) >= 0
  require every id in 0..arrivals.size {
    arrivals[id] is some(arrival) and id_at(pieces, arrival.place) == id
  }

  claim id_at(pieces, place) < arrivals.size
    and arrivals[id_at(pieces, place)] is some(arrival)
    and arrival.place == place

  places = arrivals.map(found => if found is some(arrival) { arrival.place } else { place })
  pigeonhole_in_range(places, used => offset_of(pieces, used), 0, arrivals.size)
  prove any used in places { offset_of(pieces, used) == offset_of(pieces, place) }
}

proof fn arrivals_are_children(nodes: [Node], arrivals: [Arrival?], parent: Int, ids: [Int]) {
  require arrivals.size == nodes.size, parent >= 0, lists_arrivals(ids, arrivals, parent)
  require every id in 0..arrivals.size { came_from(arrivals, id) == parent_of(nodes, id) }
  claim ids == children_of(nodes, parent, nodes.size)

  same_members_sorted(ids, children_of(nodes, parent, nodes.size), (a, b) => a < b)
}

proof fn assembly_is_whole<T: Owned>(tree: Tree<T>, pieces: [Piece<T>], arrivals: [Arrival?]) {
  require pieces.size > 0, is_numbered(pieces), pieces[0].nodes[0].id == root
  require arrivals.size == tree.nodes.size, arrivals.size == pieces.sum(piece => piece.nodes.size)
  require are_sound(pieces, arrivals), has_followed(pieces, arrivals, arrivals.size)
  require has_copied(pieces, arrivals, tree.nodes, tree.values)
  require fit_together(pieces)
    or (has_met_no_runs(pieces, arrivals, arrivals.size)
      and every piece in pieces { piece.run is none })
  claim hold_tree(tree, pieces)

  prove every place: Place {
    if id_at(pieces, place) >= 0 {
      id_at(pieces, place) < arrivals.size
        and arrivals[id_at(pieces, place)] is some(arrival)
        and arrival.place == place
    }
  } by {
    every_place_is_reached(pieces, arrivals, place)
  }

  prove every id in 0..arrivals.size { came_from(arrivals, id) == parent_of(tree.nodes, id) }
  prove every number, piece in pieces {
    every index, node in piece.nodes {
      node.id < arrivals.size
        and arrivals[node.id] is some(arrival)
        and arrival.place.piece == number
        and arrival.place.index == index
    }
  } by {
    prove id_at(pieces, Place { piece: number, index }) == node.id
  }

  prove every id in 0..arrivals.size {
    arrivals[id] is some(arrival)
      and linked_ids(pieces, arrival.place) == children_of(tree.nodes, id, tree.nodes.size)
  } by {
    if arrivals[id] is some(arrival) {
      arrivals_are_children(tree.nodes, arrivals, id, linked_ids(pieces, arrival.place))
    }
  }

  prove every piece in pieces { piece.run is not none or is_connected(tree.nodes, piece) }
}
