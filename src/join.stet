// Joining pieces back into a tree. They may have come from a disk or a network, so nothing about
// them is taken on trust.

part of treecut

// The first three cases have a piece's number. A `mismatched` piece is damaged or from another
// split, or else its parent piece or a child piece is. The next two have a node's id. They mean
// that the links all fit but the ids don't, and then nothing shows which piece is at fault.
// `mixed_labels` comes ahead of any other failure, and lists every label that was given. Having
// none is first, and the rest are in the order of their bytes.
pub type JoinError =
  | missing(Size)
  | repeated(Size)
  | mismatched(Size)
  | missing_node(Id)
  | repeated_node(Id)
  | mixed_labels(List<LabelEntry>)

JoinError is Shown {
  fn text(self) -> Text {
    match self {
      :missing(number) => "piece {number} is missing"
      :repeated(number) => "piece {number} was given more than once"
      :mismatched(number) => "piece {number} doesn't fit with the others"
      :missing_node(id) => "no piece has node {id}"
      :repeated_node(id) => "more than one node has the id {id}"
      :mixed_labels([first, second, ..]) =>
        "some pieces have {first.describe()}, and others have {second.describe()}"
      :mixed_labels(_) => "the pieces have different labels"
    }
  }
}

// Restores the tree that some pieces were split from, with the same ids. They may be in any order,
// but must all have the same label, or all have none, and as many nodes as piece 0's `tree_size`.
// It reads the nodes' own weights, and not a piece's total.
pub fn join<T: Owned + Copy>(take pieces: List<Piece<T>>) -> Tree<T>
    fails JoinError | WeightOverflow {
  claim never panics
  claim terminates
  claim every tree: Tree<T> {
    every original: List<Piece<T>> {
      if hold_tree(tree, original)
          and share_a_label(original)
          and is_permutation(old pieces, original) {
        if expect_more(tree, original) {
          fails JoinError.missing_node(id) and id == tree.nodes.size
        } else {
          succeeds and identical(result, tree)
        }
      }
    }
  }

  // Whatever it's given, it never makes a smaller tree than piece 0 says that it's from.
  claim if succeeds { not expect_more(result, old pieces) }

  // Whatever it's given, a tree that it returns has all that's in the pieces, and nothing else.
  claim if succeeds {
    any sorted: List<Piece<T>> {
      is_permutation(old pieces, sorted) and hold_tree(result, sorted)
    }
  }

  // Whichever pieces are lost or repeated, it never gives part of the tree.
  claim every tree: Tree<T> {
    every original: List<Piece<T>> {
      if succeeds and hold_in_order(tree, original) and are_among(old pieces, original) {
        is_permutation(old pieces, original) and identical(result, tree)
      }
    }
  }

  // Nor does a mix of different splits or packings of one tree give any tree but that one.
  claim every tree: Tree<T> {
    if succeeds and every piece in old pieces { is_a_piece_of(tree, piece) } {
      identical(result, tree)
    }
  }

  // It names the first piece that's lost or repeated, and says which.
  claim every tree: Tree<T> {
    every original: List<Piece<T>> {
      every number in 0..original.size {
        if hold_in_order(tree, original)
            and share_a_label(original)
            and are_among(old pieces, original)
            and has_one_of_each_below(old pieces, number) {
          (if times_given(old pieces, number) == 0 { fails JoinError.missing(number) })
            and if times_given(old pieces, number) > 1 { fails JoinError.repeated(number) }
        }
      }
    }
  }

  // Whatever has happened elsewhere, it never blames a sound piece whose neighbors are sound too.
  claim if fails JoinError.mismatched(number) {
    every tree: Tree<T> {
      every original: List<Piece<T>> {
        if hold_tree(tree, original) { not is_intact_with_neighbors(old pieces, original, number) }
      }
    }
  }

  // Whatever it's given, what it calls missing or repeated really is.
  claim if fails JoinError.missing(number) { times_given(old pieces, number) == 0 }
  claim if fails JoinError.repeated(number) { times_given(old pieces, number) > 1 }
  claim if fails JoinError.missing_node(id) { is_lowest_missing(old pieces, id) }
  claim if fails JoinError.repeated_node(id) { nodes_with_id(old pieces, id) > 1 }

  // Pieces with different labels are never joined, and only they are refused for their labels.
  claim fails JoinError.mixed_labels(_) == not share_a_label(old pieces)
  claim if fails JoinError.mixed_labels(entries) { lists_labels(entries, old pieces) }

  check_labels(pieces)
  pieces.sort_by(piece => piece.number)
  prove every number: Int {
    times_given(pieces, number) == times_given(old pieces, number)
  }

  prove every original: List<Piece<T>> {
    if are_among(old pieces, original) { are_among(pieces, original) }
  }

  prove every original: List<Piece<T>> {
    if is_numbered(original) and is_permutation(old pieces, original) {
      identical(pieces, original)
    }
  }

  prove every tree: Tree<T> {
    every original: List<Piece<T>> {
      if hold_in_order(tree, original) { has_earlier_stubs(original) }
    }
  } by {
    stubs_come_earlier(tree, original)
  }

  check_numbers(pieces)

  // The walk reads no count, and would miss a stray piece with no nodes, so packed pieces are
  // checked first. That also stops stubs from leading it down the same run again and again.
  is_packed = pieces.any(piece => piece.run is not none)
  if is_packed and find_misfit(pieces) is some(number) { fail :mismatched(number) }

  joined = assemble(pieces, is_packed) catch NotATree(_) { fail find_fault(pieces) }
  prove every tree: Tree<T> {
    if every piece in old pieces { is_a_piece_of(tree, piece) } { identical(joined, tree) }
  } by {
    mix_is_same_tree(tree, joined, pieces)
  }

  // The ids have no gap, so any nodes that were lost are the last ones. Other faults come first.
  if pieces[0].tree_size is some(size) and joined.nodes.size < size {
    proof next_id_is_missing(joined, pieces)
    fail :missing_node(joined.nodes.size)
  }

  joined
}

// Fails unless these pieces, which are sorted by number, are a whole set.
fn check_numbers<T: Owned>(pieces: [Piece<T>]) fails JoinError {
  proved require is_sorted_by_number(pieces)
  claim every tree: Tree<T> {
    if hold_tree(tree, pieces) { succeeds }
  }

  claim if succeeds { pieces.size > 0 and is_numbered(pieces) }
  claim if fails JoinError.mismatched(number) { is_near_damage(pieces, number) }
  claim if fails JoinError.missing(number) { times_given(pieces, number) == 0 }
  claim if fails JoinError.repeated(number) { times_given(pieces, number) > 1 }
  claim if fails JoinError(fault) {
    fault is not :missing_node(_) | :repeated_node(_) | :mixed_labels(_)
  }

  claim every original: List<Piece<T>> {
    if succeeds and has_earlier_stubs(original) and are_among(pieces, original) {
      identical(pieces, original)
    }
  }

  claim every original: List<Piece<T>> {
    every number in 0..original.size {
      if has_earlier_stubs(original)
          and are_among(pieces, original)
          and has_one_of_each_below(pieces, number) {
        (if times_given(pieces, number) == 0 { fails JoinError.missing(number) })
          and if times_given(pieces, number) > 1 { fails JoinError.repeated(number) }
      }
    }
  }

  prove every tree: Tree<T> {
    if hold_tree(tree, pieces) {
      every piece in pieces { not piece.has_stub_for(pieces.size) }
    }
  } by {
    whole_pieces_fit(tree, pieces)
  }

  var next: Size = 0
  for at, piece in pieces {
    invariant next == at and is_numbered(pieces[..at])

    proof count_sorted(pieces, next)
    if piece.number < next { fail :repeated(piece.number) }
    if piece.number > next { break }
    if piece.nodes.is_empty() and (at == 0 or piece.run is none) { fail :mismatched(piece.number) }
    next += 1
  }

  proof count_sorted(pieces, next)

  // A piece's parent has a lower number, so the first piece that's lost still has its stub here.
  if next == 0 or pieces.any(piece => piece.has_stub_for(next)) { fail :missing(next) }
  if next < pieces.size {
    // The numbers have a gap. The piece after it is only at fault if nothing points to it.
    after = pieces[next].number
    if pieces.any(piece => piece.has_stub_for(after)) { fail :missing(next) }
    proof loose_is_near_damage(pieces, next)
    fail :mismatched(after)
  }
}

// The pieces' links and ids don't make one tree. `find_fault` says why.
data NotATree {}

// A node that some link has led to.
data Arrival { place: Place, parent: Id? }

spec fn parents_come_first(arrivals: [Arrival?]) -> Bool {
  every id in 1..arrivals.size {
    if arrivals[id] is some(arrival) { arrival.parent is some(parent) and parent < id }
  }
}

// Follows the links down from the root, in order of id. There are as many ids as the pieces have
// nodes, and each has to be reached exactly once, so no node is left out.
fn assemble<T: Owned + Copy>(pieces: [Piece<T>], is_packed: Bool) -> Tree<T>
    fails NotATree | WeightOverflow {
  proved require pieces.size > 0 and is_numbered(pieces)
  proved require if is_packed {
    fit_together(pieces)
  } else {
    every piece in pieces { piece.run is none }
  }

  claim if succeeds { hold_tree(result, pieces) }
  claim every tree: Tree<T> {
    if hold_tree(tree, pieces) { succeeds and identical(result, tree) }
  }

  prove every tree: Tree<T> {
    if hold_tree(tree, pieces) { is_packed or not are_packed(pieces) }
  }

  size = count_nodes(pieces)
  top = pieces[0].nodes[0]
  if top.id != root or top.is_pinned or pieces[0].parent is not none { fail NotATree {} }

  var arrivals = List<Arrival?>.filled(size, none)
  arrivals[root] = Arrival { place: Place { piece: 0, index: 0 }, parent: none }

  var nodes = List<Node>(), values = List<T>(), total_weight: Weight = 0
  for id in 0..size {
    invariant nodes.size == id and values.size == id and (id == 0 or shape.is_tree(nodes))
    invariant total_weight == nodes.sum(node => node.weight)

    // Whatever the pieces are, the tree so far has their links and their nodes.
    invariant are_sound(pieces, arrivals)
      and has_followed(pieces, arrivals, id)
      and has_copied(pieces, arrivals, nodes, values)

    // Pieces that weren't checked first have to turn out to be a split's.
    invariant is_packed or has_met_no_runs(pieces, arrivals, id)

    invariant every tree: Tree<T> {
      if hold_tree(tree, pieces) {
        has_arrived(tree.nodes, pieces, arrivals, id, id)
          and nodes == tree.nodes[..id]
          and identical(values, tree.values[..id])
      }
    }

    prove every tree: Tree<T> {
      if hold_tree(tree, pieces) {
        arrivals[id] is some(arrival)
          and id_at(pieces, arrival.place) == id
          and has_children(tree.nodes, pieces, arrival.place)
          and total_weight + tree.nodes[id].weight <= tree.total_weight
      }
    } by {
      next_has_arrived(tree, pieces, arrivals, id)
    }

    Arrival { place, parent } = arrivals[id] else fail NotATree {}
    node = pieces[place.piece].nodes[place.index]
    total_weight = total_weight.checked_add(node.weight) else fail WeightOverflow {}
    nodes.push(Node { parent, weight: node.weight, is_pinned: node.is_pinned })
    values.push(node.value)

    // If no piece has a run, a stub for one leads nowhere.
    if not is_packed and node.children.any(child => child is :run(_, _)) { fail NotATree {} }

    spec before = arrivals
    follow_links(pieces, place, edit arrivals)
    proof follow_one_more(pieces, before, arrivals, id, place)
  }

  joined = Tree { nodes, values, total_weight }
  proof assembly_is_whole(joined, pieces, arrivals)
  joined
}

// No tree has more nodes than an Int can count. Memory runs out long before that, but refusing it
// here leaves `join` with no way to panic.
fn count_nodes<T: Owned>(pieces: [Piece<T>]) -> Int fails NotATree {
  spec total = pieces.sum(piece => piece.nodes.size)

  claim if total <= Int.max_value() { succeeds and result == total } else { fails }

  var count = 0
  for piece in pieces {
    count = count.checked_add(piece.nodes.size) else fail NotATree {}
  }

  count
}

// Records the arrival of each child of the node at `from`.
fn follow_links<T: Owned>(pieces: [Piece<T>], from: Place, edit arrivals: [Arrival?])
    fails NotATree {
  proved require id_at(pieces, from) >= 0 and are_sound(pieces, arrivals)
  claim arrivals.size == old arrivals.size
  claim if old arrivals.size > 0 { arrivals[root] == (old arrivals)[root] }
  claim if parents_come_first(old arrivals) { parents_come_first(arrivals) }

  spec id = id_at(pieces, from)
  spec ids = linked_ids(pieces, from)

  claim are_sound(pieces, arrivals)
  claim if succeeds { adds_arrivals(old arrivals, arrivals, id, ids) }
  claim every nodes: List<Node> {
    if has_children(nodes, pieces, from) and has_arrived(nodes, pieces, old arrivals, id, id) {
      succeeds and has_arrived(nodes, pieces, arrivals, id + 1, id + 1)
    }
  }

  node = pieces[from.piece].nodes[from.index]

  // A split's links each lead straight to one child, and listing those places would slow it down.
  is_spread = node.children.any(child => child is :run(_, _))
  spread: List<Place> = if is_spread { spread_runs(pieces, from.piece, node.children) } else { [] }

  proof if not is_spread { plain_targets(pieces, from.piece, node.children) }
  proof targets_are_ways_in(pieces, from.piece, node.children)

  // A tree orders children by id, so any other order would silently be lost.
  var previous = node.id
  for at in 0..if is_spread { spread.size } else { node.children.size } {
    invariant adds_arrivals(old arrivals, arrivals, id, ids[..at])
    invariant previous >= id and every done in ids[..at] { done <= previous }
    invariant every nodes: List<Node> {
      if has_children(nodes, pieces, from) and has_arrived(nodes, pieces, old arrivals, id, id) {
        has_arrived(nodes, pieces, arrivals, id, previous)
          and previous
            == if at == 0 { id } else { shape.children_of(nodes, id, nodes.size)[at - 1] }
      }
    }

    place = if is_spread { spread[at] } else { node.children[at].place(from.piece) }
    prove place == targets_of(pieces, from.piece, node.children)[at]
    below = node_at(pieces, place) else fail NotATree {}
    is_new = previous < below.id < arrivals.size and arrivals[below.id] is none
    is_top = place.index == 0 and pieces[place.piece].run is none
    is_bad_top = is_top and (below.is_pinned or pieces[place.piece].parent != node.id)
    if not is_new or is_bad_top { fail NotATree {} }
    arrivals[below.id] = Arrival { place, parent: node.id }
    previous = below.id
  }
}
