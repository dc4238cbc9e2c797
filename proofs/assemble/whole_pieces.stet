// Why joining a tree's pieces gives that tree.

part of treecut

// Links have led to just the root, the children of the nodes before `parent`, and those children of
// `parent` whose ids are at most `last`. Each has led to the right node.
spec fn has_arrived<T: Owned>(
  nodes: [Node],
  pieces: [Piece<T>],
  arrivals: [Arrival?],
  parent: Int,
  last: Int,
) -> Bool {
  arrivals.size == nodes.size and every id in 0..nodes.size {
    (arrivals[id] is not none)
        == (parent_of(nodes, id) < parent or (parent_of(nodes, id) == parent and id <= last))
      and if arrivals[id] is some(arrival) {
        id_at(pieces, arrival.place) == id and arrival.parent == nodes[id].parent
      }
  }
}

// The node at `from` has these children, and no top node is pinned.
spec fn has_children<T: Owned>(nodes: [Node], pieces: [Piece<T>], from: Place) -> Bool {
  is_tree(nodes)
    and 0 <= id_at(pieces, from) < nodes.size
    and lead_to(
      pieces,
      from.piece,
      pieces[from.piece].nodes[from.index].children,
      children_of(nodes, id_at(pieces, from), nodes.size),
    )
    and can_open_runs(pieces, from.piece, pieces[from.piece].nodes[from.index].children)
    and every piece in pieces {
      if piece.run is none { knows_parent(nodes, piece) and not piece.nodes[0].is_pinned }
    }
}

// The first `count` children of the node at `from` have arrived, and `last` is the id of the last
// of those, or else the node's own.
spec fn has_reached<T: Owned>(
  pieces: [Piece<T>],
  from: Place,
  before: [Arrival?],
  after: [Arrival?],
  count: Int,
  last: Int,
) -> Bool {
  id = id_at(pieces, from)
  ids = linked_ids(pieces, from)
  0 <= count <= ids.size
    and are_sound(pieces, after)
    and adds_arrivals(before, after, id, ids[..count])
    and last == (if count == 0 { id } else { ids[count - 1] })
    and every nodes: List<Node> {
      if has_children(nodes, pieces, from) and has_arrived(nodes, pieces, before, id, id) {
        has_arrived(nodes, pieces, after, id, last)
      }
    }
}

// The next node in order of id has arrived, it's the tree's, and there's room for its weight.
proof fn next_has_arrived<T: Owned>(
  tree: Tree<T>,
  pieces: [Piece<T>],
  arrivals: [Arrival?],
  id: Int,
) {
  require hold_tree(tree, pieces),
    0 <= id < tree.nodes.size,
    has_arrived(tree.nodes, pieces, arrivals, id, id)
  claim arrivals[id] is some(arrival)
    and id_at(pieces, arrival.place) == id
    and has_children(tree.nodes, pieces, arrival.place)
  claim tree.nodes[..id].sum(node => node.weight) + tree.nodes[id].weight <= tree.total_weight
}
