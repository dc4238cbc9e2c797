// Why no pieces at all can hold a group in less room than it needs.
//
// Take the piece that has the group's top node, and count how much of that piece's weight is at or
// below each node. A stub counts as much as any stretch needs, and a child that's there counts at
// least a stub or its whole weight. So each of the group's nodes counts all that it needs.

part of treecut

// What the node with this id adds to these nodes' weight, or 0 if it isn't among them.
spec fn share_of<T: Owned>(held: [PieceNode<T>], stub_weight: Weight, id: Int) -> Int {
  claim result >= 0

  held.sum(node => if node.id == id {
    node.weight + stubs_weight(node.children, stub_weight)
  } else {
    0
  })
}

// The shares of a node and all that's below it.
spec fn share_at<T: Owned>(nodes: [Node], piece: Piece<T>, stub_weight: Weight, id: Int) -> Int {
  claim result >= 0

  share_of(piece.nodes, stub_weight, id) + share_below(nodes, piece, stub_weight, id, id + 1)
}

spec fn share_below<T: Owned>(
  nodes: [Node],
  piece: Piece<T>,
  stub_weight: Weight,
  id: Int,
  from: Int,
) -> Int {
  claim result >= 0
  decreases max(nodes.size - from, 0)

  if from >= nodes.size { return 0 }
  later = share_below(nodes, piece, stub_weight, id, from + 1)
  if parent_of(nodes, from) != id { return later }
  later
    + share_of(piece.nodes, stub_weight, from)
    + share_below(nodes, piece, stub_weight, from, from + 1)
}

proof fn share_below_is_a_sum<T: Owned>(
  nodes: [Node],
  piece: Piece<T>,
  stub_weight: Weight,
  id: Int,
  from: Int,
) {
  require 0 <= from <= nodes.size
  claim share_below(nodes, piece, stub_weight, id, from)
    == totals.children_sum(nodes, id, child => share_at(nodes, piece, stub_weight, child), from)
  decreases nodes.size - from

  if from < nodes.size {
    share_below_is_a_sum(nodes, piece, stub_weight, id, from + 1)
  }
}

proof fn share_adds_children<T: Owned>(
  nodes: [Node],
  piece: Piece<T>,
  stub_weight: Weight,
  id: Int,
) {
  require 0 <= id < nodes.size
  claim share_at(nodes, piece, stub_weight, id)
    == share_of(piece.nodes, stub_weight, id)
      + children_of(nodes, id, nodes.size).sum(child => share_at(nodes, piece, stub_weight, child))

  share_below_is_a_sum(nodes, piece, stub_weight, id, id + 1)
  totals.sum_of_children(nodes, id, child => share_at(nodes, piece, stub_weight, child))
}

proof fn shares_add_up<T: Owned>(held: [PieceNode<T>], stub_weight: Weight, end: Int) {
  require end >= 0
  claim range_list(0, end).sum(id => share_of(held, stub_weight, id))
    == held.sum(node => if node.id < end {
      node.weight + stubs_weight(node.children, stub_weight)
    } else {
      0
    })

  decreases end

  if end > 0 { shares_add_up(held, stub_weight, end - 1) }
}

proof fn share_is_within_piece<T: Owned>(
  nodes: [Node],
  piece: Piece<T>,
  stub_weight: Weight,
  id: Int,
) {
  require 0 <= id < nodes.size
  claim share_at(nodes, piece, stub_weight, id) <= packed_weight(piece, stub_weight)

  prove every at in 0..nodes.size {
    share_at(nodes, piece, stub_weight, at)
      == share_of(piece.nodes, stub_weight, at) + children_of(nodes, at, nodes.size)
        .sum(child => share_at(nodes, piece, stub_weight, child))
  } by {
    share_adds_children(nodes, piece, stub_weight, at)
  }

  totals.none_holds_more_than_all(
    nodes,
    at => share_of(piece.nodes, stub_weight, at),
    at => share_at(nodes, piece, stub_weight, at),
    id,
  )
  shares_add_up(piece.nodes, stub_weight, nodes.size)
}

proof fn no_pin_is_behind_a_stub<T: Owned>(
  pieces: [Piece<T>],
  piece: Size,
  parent: Id,
  link: Child,
) {
  require is_numbered(pieces),
    fit_together(pieces),
    is_true_link(pieces, piece, parent, link),
    link is not :here(_)
  claim every place in places_behind(pieces, piece, link) {
    id_at(pieces, place) >= 0 and not pieces[place.piece].nodes[place.index].is_pinned
  }

  decreases max(pieces.size - piece, 0)

  if link is :run(number, _) and pieces[number].run is some(run) {
    prove has_true_run(pieces, pieces[number])
    prove every inner in run.children {
      every place in places_behind(pieces, number, inner) {
        id_at(pieces, place) >= 0 and not pieces[place.piece].nodes[place.index].is_pinned
      }
    } by {
      if inner is not :here(_) { no_pin_is_behind_a_stub(pieces, number, parent, inner) }
    }
  }
}

// What the stretches among the first `end` children need, if the last of those ended one.
spec fn need_up_to(nodes: [Node], id: Int, stub_weight: Int, end: Int) -> Int {
  weights = need_rules.weights_below(nodes, id)
  need_rules.ended_need(weights, stub_weight, end)
    + min(stub_weight, need_rules.stretch_before(weights, end))
}

proof fn stretch_ends_nothing(weights: [Int?], stub_weight: Int, from: Int, to: Int) {
  require 0 <= from <= to <= weights.size, every at in from..to { weights[at] is not none }
  claim need_rules.ended_need(weights, stub_weight, to)
    == need_rules.ended_need(weights, stub_weight, from)
  decreases to - from

  if from < to { stretch_ends_nothing(weights, stub_weight, from, to - 1) }
}

spec fn has_node<T: Owned>(piece: Piece<T>, id: Int) -> Bool {
  any node in piece.nodes { node.id == id }
}

// These links lead to the first `end` of a node's children. They count at least a stub or those
// children's whole weight, and what the stretches need even without the pinned children's shares.
proof fn links_need_room<T: Owned>(
  tree: Tree<T>,
  pieces: [Piece<T>],
  number: Size,
  stub_weight: Weight,
  id: Id,
  links: [Child],
  end: Int,
) {
  spec nodes = tree.nodes
  spec children = children_of(nodes, id, nodes.size)

  require is_numbered(pieces),
    fit_together(pieces),
    copies_nodes(tree, pieces),
    number < pieces.size
  require 0 <= end <= children.size, lead_to(pieces, number, links, children[..end])
  require every link in links { is_true_link(pieces, number, id, link) }
  require every child in children {
    if has_node(pieces[number], child) {
      share_at(nodes, pieces[number], stub_weight, child)
        >= min(stub_weight, need_rules.whole_weight(nodes, child))
    }
  }

  claim stubs_weight(links, stub_weight)
      + children[..end].sum(child => share_at(nodes, pieces[number], stub_weight, child))
    >= min(stub_weight, children[..end].sum(child => need_rules.whole_weight(nodes, child)))
  claim stubs_weight(links, stub_weight)
      + children[..end].sum(child => loose_share(nodes, pieces[number], stub_weight, child))
    >= need_up_to(nodes, id, stub_weight, end)

  decreases links.size

  if links.last() is some(last) {
    earlier = links[..links.size - 1]
    behind = places_behind(pieces, number, last)
    start = end - behind.size
    weights = need_rules.weights_below(nodes, id)
    prove targets_of(pieces, number, links) == targets_of(pieces, number, earlier) + behind
    prove every at in start..end { id_at(pieces, behind[at - start]) == children[at] }
    links_need_room(tree, pieces, number, stub_weight, id, earlier, start)
    totals.need_is_within_weight(weights, stub_weight, start)
    prove children[..end] == children[..start] + children[start..end]
    prove stubs_weight(links, stub_weight)
      == stubs_weight(earlier, stub_weight) + if last is :here(_) { 0 } else { stub_weight }
    prove children[start..end].sum(child => loose_share(nodes, pieces[number], stub_weight, child))
      >= 0
    if last is :here(_) {
      prove start + 1 == end and has_node(pieces[number], children[start])
      prove children[start..end] == [children[start]]
    } else {
      no_pin_is_behind_a_stub(pieces, number, id, last)
      prove every at in start..end { weights[at] is not none }
      stretch_ends_nothing(weights, stub_weight, start, end)
    }
  }
}

spec fn loose_share<T: Owned>(nodes: [Node], piece: Piece<T>, stub_weight: Weight, id: Int) -> Int {
  claim result >= 0

  if nodes.get(id)?.is_pinned == true { 0 } else { share_at(nodes, piece, stub_weight, id) }
}

proof fn node_needs_room<T: Owned>(
  tree: Tree<T>,
  pieces: [Piece<T>],
  number: Size,
  stub_weight: Weight,
  id: Int,
) {
  spec nodes = tree.nodes

  require hold_tree(tree, pieces),
    fit_together(pieces),
    number < pieces.size,
    has_node(pieces[number], id)

  claim share_at(nodes, pieces[number], stub_weight, id)
    >= min(stub_weight, need_rules.whole_weight(nodes, id))
  claim share_at(nodes, pieces[number], stub_weight, id)
    >= need_rules.node_need(nodes, id, stub_weight)
      + totals.pinned_sum(nodes, id, child => share_at(nodes, pieces[number], stub_weight, child))

  decreases nodes.size - id

  piece = pieces[number]
  children = children_of(nodes, id, nodes.size)
  prove every child in children {
    if has_node(piece, child) {
      share_at(nodes, piece, stub_weight, child)
        >= min(stub_weight, need_rules.whole_weight(nodes, child))
    }
  } by {
    node_needs_room(tree, pieces, number, stub_weight, child)
  }

  if piece.nodes.first_where(each => each.id == id) is some(node) {
    prove has_true_links(pieces, piece)
    links_need_room(tree, pieces, number, stub_weight, node.id, node.children, children.size)
    prove share_of(piece.nodes, stub_weight, id)
      >= node.weight + stubs_weight(node.children, stub_weight)
    share_adds_children(nodes, piece, stub_weight, id)
    totals.whole_adds_children(nodes, id)
    prove children.sum(child => share_at(nodes, piece, stub_weight, child))
      == children.sum(child => loose_share(nodes, piece, stub_weight, child))
        + totals.pinned_sum(nodes, id, child => share_at(nodes, piece, stub_weight, child))
  }
}

proof fn group_stays_together(tree: Tree<Text>, pieces: [Piece<Text>], number: Size, id: Int) {
  require hold_tree(tree, pieces), number < pieces.size, 0 <= id < tree.nodes.size
  require has_node(pieces[number], group_of(tree.nodes, id))
  claim has_node(pieces[number], id)
  decreases id

  if tree.nodes[id].is_pinned {
    parent = parent_of(tree.nodes, id)
    group_stays_together(tree, pieces, number, parent)
    whole_pieces_keep_pins_and_counts(tree, pieces)
    prove every place: Place {
      if id_at(pieces, place) == id { place.piece == number }
    } by {
      if pieces[place.piece].nodes.find_where(node => node.id == parent) is some(ours)
          and pieces[number].nodes.find_where(node => node.id == parent) is some(theirs) {
        prove id_at(pieces, Place { piece: place.piece, index: ours })
          == id_at(pieces, Place { piece: number, index: theirs })
      }
    }
  }
}

proof fn group_needs_room(
  tree: Tree<Text>,
  pieces: [Piece<Text>],
  number: Size,
  stub_weight: Weight,
  group: Int,
) {
  require hold_tree(tree, pieces), number < pieces.size, has_node(pieces[number], group)
  claim need_rules.group_need(tree.nodes, group, stub_weight)
    <= packed_weight(pieces[number], stub_weight)

  nodes = tree.nodes
  piece = pieces[number]
  whole_pieces_fit(tree, pieces)
  share_is_within_piece(nodes, piece, stub_weight, group)
  prove every id in members_of(nodes, group) {
    need_rules.node_need(nodes, id, stub_weight) <= unpinned_share(nodes, piece, stub_weight, id)
  } by {
    group_stays_together(tree, pieces, number, id)
    node_needs_room(tree, pieces, number, stub_weight, id)
  }

  if not nodes[group].is_pinned {
    totals.top_holds_its_group(
      nodes,
      id => unpinned_share(nodes, piece, stub_weight, id),
      id => share_at(nodes, piece, stub_weight, id),
      group,
    )
  }
}

// A node's share, less those of its pinned children.
spec fn unpinned_share<T: Owned>(
  nodes: [Node],
  piece: Piece<T>,
  stub_weight: Weight,
  id: Int,
) -> Int {
  share_at(nodes, piece, stub_weight, id)
    - totals.pinned_sum(nodes, id, child => share_at(nodes, piece, stub_weight, child))
}

// If any pieces hold the tree within a capacity, however they were made, no group needs more.
pub proof fn groups_need_room(
  tree: Tree<Text>,
  pieces: [Piece<Text>],
  capacity: Weight,
  stub_weight: Weight,
) {
  require hold_tree(tree, pieces)
  require every piece in pieces { packed_weight(piece, stub_weight) <= capacity }
  claim every group in 0..tree.nodes.size {
    need_rules.group_need(tree.nodes, group, stub_weight) <= capacity
  }

  prove every place: Place {
    if id_at(pieces, place) >= 0 {
      need_rules.group_need(tree.nodes, id_at(pieces, place), stub_weight) <= capacity
    }
  } by {
    group_needs_room(tree, pieces, place.piece, stub_weight, id_at(pieces, place))
  }
}
