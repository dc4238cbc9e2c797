// Splitting a tree into pieces.

part of treecut

// These nodes are pinned together, or are just one node, and weigh more than the capacity. No group
// is heavier, so `weight` is the least capacity that would do.
pub data Overweight { nodes: List<Id>, weight: Weight, capacity: Weight }

Overweight is Shown {
  fn text(self) -> Text {
    "{describe_group(@nodes)} weighs {@weight}, which is over the capacity of {@capacity}"
  }
}

// Splits a tree into the fewest connected pieces that each weigh at most `capacity`. Each piece is
// at the index of its number, and carries `label`.
pub fn Tree.split<T: Owned + Copy>(self, capacity: Weight, label: Str? = none) -> List<Piece<T>>
    fails Overweight {
  claim never panics
  claim terminates
  claim if succeeds { are_pieces_of(self, result) and record_size(self, result) }
  claim if succeeds {
    every piece in result { piece.weight <= capacity and piece.label == label }
  }

  claim if succeeds { cut_rules.needs_pieces(@nodes, [], capacity, result.size) }
  claim if fails { cut_rules.nothing_fits(@nodes, [], capacity) }
  claim if fails Overweight(named) { is_true_overweight(@nodes, capacity, named) }

  groups = Groups.of(@nodes)
  check_capacity(groups, capacity)
  with_label(@fewest_pieces(groups, capacity), label)
}

// This is the lowest of the listed ids that aren't in the tree.
pub data UnknownNode { id: Int }

UnknownNode is Shown {
  fn text(self) -> Text { "there is no node {@id} to start a piece" }
}

// This is the lowest of the listed nodes that are pinned. Starting a piece there would cut its
// link.
pub data PinnedNode { id: Id }

PinnedNode is Shown {
  fn text(self) -> Text {
    "node {@id} can't start a piece, since it's pinned to its parent"
  }
}

// Splits a tree as `split` does, but each of the nodes in `ids` is the top node of a piece. Their
// order and any repeats make no difference.
//
// It isn't an option of `split`, whose callers rely on `Overweight` being its only failure.
pub fn Tree.split_at<T: Owned + Copy>(
  self,
  ids: [Int],
  capacity: Weight,
  label: Str? = none,
) -> List<Piece<T>> fails UnknownNode | Overweight | PinnedNode {
  spec are_known = every id in ids { 0 <= id < @nodes.size }

  claim never panics
  claim terminates
  claim if succeeds { are_pieces_of(self, result) and record_size(self, result) }
  claim if succeeds {
    every piece in result { piece.weight <= capacity and piece.label == label }
  }

  claim if succeeds {
    every id in ids { is_a_top(result, id) }
  }

  claim if succeeds { cut_rules.needs_pieces(@nodes, ids, capacity, result.size) }
  claim if fails { cut_rules.nothing_fits(@nodes, ids, capacity) }

  claim fails UnknownNode == not are_known
  claim if fails UnknownNode(named) {
    ids.has(named.id)
      and not 0 <= named.id < @nodes.size
      and every id in ids { id >= named.id or 0 <= id < @nodes.size }
  }

  claim fails Overweight == (are_known and not groups_fit(@nodes, capacity))
  claim if fails Overweight(named) { is_true_overweight(@nodes, capacity, named) }

  claim if fails PinnedNode(named) {
    ids.has(named.id)
      and @nodes.get(named.id)?.is_pinned == true
      and every id in ids { id >= named.id or @nodes.get(id)?.is_pinned == false }
  }

  if ids.filter(id => not 0 <= id < @nodes.size).min() is some(id) { fail UnknownNode { id } }

  groups = Groups.of(@nodes, ids)
  check_capacity(groups, capacity)
  if ids.filter(id => @nodes[id].is_pinned).min() is some(id) { fail PinnedNode { id } }

  with_label(@fewest_pieces(groups, capacity), label)
}

// Fails if any group is over the capacity.
fn check_capacity(groups: Groups, capacity: Weight) fails Overweight {
  spec nodes = groups.nodes

  claim never panics
  claim succeeds == groups_fit(nodes, capacity)
  claim if fails { cut_rules.nothing_fits(nodes, [], capacity) }
  claim if fails Overweight(named) { is_true_overweight(nodes, capacity, named) }

  heaviest = first_heaviest(groups.weights)
  weight = groups.weights[heaviest]
  if weight > capacity {
    proof greedy.heavy_group_never_fits(nodes, heaviest, capacity)
    fail Overweight { nodes: groups.members(heaviest), weight, capacity }
  }
}

// Makes the fewest pieces that fit, and that start one wherever the groups were given a cut.
fn Tree.fewest_pieces<T: Owned + Copy>(
  self,
  take groups: Groups,
  capacity: Weight,
) -> List<Piece<T>> {
  proved require groups.nodes == @nodes and cut_rules.is_cutting(@nodes, groups.given)
  proved require groups_fit(@nodes, capacity)
  claim never panics
  claim are_pieces_of(self, result) and record_size(self, result)
  claim every piece in result { piece.weight <= capacity }
  claim every id in 0..@nodes.size {
    if groups.given[id] { is_a_top(result, id) }
  }

  claim every listed: List<Int> {
    if starts_just_at(groups.given, listed) {
      cut_rules.needs_pieces(@nodes, listed, capacity, result.size)
    }
  }

  starts = fewest_cuts(groups, capacity)
  proof greedy.greedy_is_best(@nodes, groups.given, starts, capacity)

  // The groups are large. Freeing them here lets the pieces reuse their memory.
  _ = take groups
  @pieces(starts)
}

// A tree can be split into any number of pieces from 1 to `most`, which is one more than the number
// of links that aren't pinned.
pub data ImpossibleCount { count: Int, most: Size }

ImpossibleCount is Shown {
  fn text(self) -> Text {
    "the number of pieces must be from 1 to {@most}, and not {@count}"
  }
}

// Splits a tree into exactly `count` connected pieces, of which the heaviest is as light as it can
// be. Each piece is at the index of its number, and carries `label`.
pub fn Tree.split_into<T: Owned + Copy>(self, count: Int, label: Str? = none) -> List<Piece<T>>
    fails ImpossibleCount {
  claim never panics
  claim terminates
  claim succeeds == (1 <= count <= @nodes.count(node => not node.is_pinned))
  claim if succeeds { are_pieces_of(self, result) and record_size(self, result) }
  claim if succeeds { result.size == count }
  claim if succeeds {
    every piece in result { piece.label == label }
  }

  claim if fails ImpossibleCount(refusal) {
    refusal.count == count and refusal.most == unpinned_total(@nodes)
  }

  // Whatever limit some other cuts could meet with that many pieces, or fewer, these meet too.
  claim every other: List<Bool> {
    every limit: Int {
      if succeeds
          and cut_rules.is_cutting(@nodes, other)
          and cut_rules.piece_total(other) <= count
          and cut_rules.fits(@nodes, other, limit) {
        every piece in result { piece.weight <= limit }
      }
    }
  }

  most = @most_pieces()
  if not 1 <= count <= most { fail ImpossibleCount { count, most } }

  with_label(@pieces(balanced_cuts(@nodes, count)), label)
}

// The number of pieces that there would be if every link were cut that may be.
pub fn Tree.most_pieces(self) -> Size {
  claim never panics
  claim terminates
  claim result == unpinned_total(@nodes)

  @nodes.count(node => not node.is_pinned)
}

// Makes a piece for each node that `starts` marks.
fn Tree.pieces<T: Owned + Copy>(self, starts: [Bool]) -> List<Piece<T>> {
  proved require cut_rules.is_cutting(@nodes, starts)
  claim never panics
  claim are_pieces_of(self, result) and result.size == cut_rules.piece_total(starts)
  claim record_size(self, result)
  claim every piece in result {
    piece.weight == cut_rules.piece_weight(@nodes, starts, piece.nodes[0].id)
  }

  claim every id in 0..starts.size {
    if starts[id] { is_a_top(result, id) }
  }

  var pieces = List<Piece<T>>(), places = List<Place>()
  for id, node in @nodes {
    invariant places.size == id and pieces.size == cut_rules.piece_total(starts[..id])
    invariant is_numbered(pieces)
      and (id == 0 or (pieces.size > 0 and pieces[0].nodes[0].id == root))
    invariant every piece in pieces { is_plain(piece) }
    invariant record_size(self, pieces)
    invariant pieces.sum(piece => piece.nodes.size) == id
    invariant every piece in pieces { piece.weight <= @nodes[..id].sum(done => done.weight) }
    invariant is_placed(pieces, places)
    invariant follows_cuts(@nodes, starts, places)
    invariant knows_tops(@nodes, starts, pieces, places)
    invariant copies_nodes(self, pieces)
    invariant is_linked(@nodes, pieces, places)
    invariant every piece in pieces { is_weighed(piece) and knows_parent(@nodes, piece) }
    invariant every piece in pieces { is_in_order_of_id(piece) and has_only_later_stubs(piece) }
    invariant every piece in pieces {
      piece.weight == weight_so_far(@nodes, starts, piece.nodes[0].id, id)
    }

    above = node.parent.map(parent => places[parent])
    number = if above is some(place) and not starts[id] { place.piece } else { pieces.size }
    if number == pieces.size {
      tree_size: Size? = if number == 0 { @nodes.size } else { none }
      pieces.push(Piece { number, parent: node.parent, weight: 0, nodes: [], tree_size })
    }

    index = pieces[number].nodes.size
    places.push(Place { piece: number, index })
    pieces[number].weight += node.weight
    pieces[number].nodes.push(PieceNode {
      id,
      value: @values[id],
      weight: node.weight,
      is_pinned: node.is_pinned,
      children: [],
    })

    if above is some(place) {
      child: Child = if starts[id] { :stub(number) } else { :here(index) }
      pieces[place.piece].nodes[place.index].children.push(child)
    }
  }

  proof layout_is_whole(self, starts, pieces, places)
  pieces
}
