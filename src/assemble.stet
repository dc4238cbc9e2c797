// The walk that makes a tree by following the pieces' links.

part of treecut

// The pieces' links and ids don't make one tree. `find_fault` says why.
data NotATree {}

// A node that some link has led to.
data Arrival { place: Place, parent: Id? }

// Follows the links down from the root, in order of id. There are as many ids as the pieces have
// nodes, and each has to be reached exactly once, so no node is left out.
fn assemble<T: Owned + Copy>(pieces: [Piece<T>]) -> Tree<T> fails NotATree | WeightOverflow {
  proved require pieces.size > 0 and is_numbered(pieces)
  proved require have_no_run(pieces) or fit_together(pieces)
  claim if succeeds { hold_tree(result, pieces) }
  claim every tree: Tree<T> {
    if hold_tree(tree, pieces) { succeeds and identical(result, tree) }
  }

  // A mix of different splits or packings of one tree makes no tree but that one.
  claim every tree: Tree<T> {
    if succeeds and every piece in pieces { is_a_piece_of(tree, piece) } { identical(result, tree) }
  } by {
    mix_is_same_tree(tree, result, pieces)
  }

  size = count_nodes(pieces)
  top = pieces[0].nodes[0]
  if top.id != root or top.is_pinned or pieces[0].parent is not none { fail NotATree {} }

  var arrivals = List<Arrival?>.filled(size, none)
  arrivals[root] = Arrival { place: Place { piece: 0, index: 0 }, parent: none }

  var nodes = List<Node>(), values = List<T>(), total_weight: Weight = 0
  for id in 0..size {
    invariant nodes.size == id and values.size == id and (id == 0 or is_tree(nodes))
    invariant total_weight == nodes.sum(node => node.weight)

    // Whatever the pieces are, the tree so far has their links and their nodes.
    invariant are_sound(pieces, arrivals)
      and has_followed(pieces, arrivals, id)
      and has_copied(pieces, arrivals, nodes, values)

    // If no piece has a run, a stub for one stops the walk.
    invariant if have_no_run(pieces) { has_met_no_runs(pieces, arrivals, id) }

    invariant every tree: Tree<T> {
      if hold_tree(tree, pieces) {
        has_arrived(tree.nodes, pieces, arrivals, id, id)
          and nodes == tree.nodes[..id]
          and identical(values, tree.values[..id])
      }
    }

    prove every tree: Tree<T> {
      if hold_tree(tree, pieces) {
        arrivals[id] is some(arrival)
          and id_at(pieces, arrival.place) == id
          and has_children(tree.nodes, pieces, arrival.place)
          and total_weight + tree.nodes[id].weight <= tree.total_weight
      }
    } by {
      next_has_arrived(tree, pieces, arrivals, id)
    }

    Arrival { place, parent } = arrivals[id] else fail NotATree {}
    node = pieces[place.piece].nodes[place.index]
    total_weight = total_weight.checked_add(node.weight) else fail WeightOverflow {}
    nodes.push(Node { parent, weight: node.weight, is_pinned: node.is_pinned })
    values.push(node.value)

    spec before = arrivals
    follow_links(pieces, place, edit arrivals)
    proof follow_one_more(pieces, before, arrivals, id, place)
  }

  joined = Tree { nodes, values, total_weight }
  proof assembly_is_whole(joined, pieces, arrivals)
  joined
}

// No tree has more nodes than an Int can count. Memory runs out long before that, but refusing it
// here leaves `join` with no way to panic.
fn count_nodes<T: Owned>(pieces: [Piece<T>]) -> Int fails NotATree {
  spec total = pieces.sum(piece => piece.nodes.size)

  claim if total <= Int.max_value() { succeeds and result == total } else { fails }

  var count = 0
  for piece in pieces {
    count = count.checked_add(piece.nodes.size) else fail NotATree {}
  }

  count
}

// Records the arrival of each child of the node at `from`.
fn follow_links<T: Owned>(pieces: [Piece<T>], from: Place, edit arrivals: [Arrival?])
    fails NotATree {
  proved require id_at(pieces, from) >= 0 and are_sound(pieces, arrivals)
  claim arrivals.size == old arrivals.size
  claim if old arrivals.size > 0 { arrivals[root] == (old arrivals)[root] }

  spec id = id_at(pieces, from)
  spec links = pieces[from.piece].nodes[from.index].children
  spec targets = targets_of(pieces, from.piece, links)
  spec ids = linked_ids(pieces, from)

  claim are_sound(pieces, arrivals)
  claim if succeeds {
    adds_arrivals(old arrivals, arrivals, id, ids) and can_open_runs(pieces, from.piece, links)
  }

  claim every nodes: List<Node> {
    if has_children(nodes, pieces, from) and has_arrived(nodes, pieces, old arrivals, id, id) {
      succeeds and has_arrived(nodes, pieces, arrivals, id + 1, id + 1)
    }
  }

  node = pieces[from.piece].nodes[from.index]
  proof targets_are_ways_in(pieces, from.piece, links)

  var previous = node.id, places = List<Place>()
  spec var done = 0
  for at, child in node.children {
    invariant done == targets_of(pieces, from.piece, links[..at]).size
    invariant has_reached(pieces, from, old arrivals, arrivals, done, previous)
    invariant can_open_runs(pieces, from.piece, links[..at])

    proof targets_come_in_turn(pieces, from.piece, links, at)

    // Most links lead straight to one child, and listing their places too would slow the walk down.
    if child.place(from.piece) is some(place) {
      prove targets.get(done) == place
      previous = arrive(pieces, place, node.id, previous, edit arrivals)
    } else {
      spread_run(pieces, Link { piece: from.piece, child }, edit places)
      for inner, place in places {
        invariant has_reached(pieces, from, old arrivals, arrivals, done + inner, previous)

        prove targets.get(done + inner) == place
        previous = arrive(pieces, place, node.id, previous, edit arrivals)
      }
    }

    spec done += places_behind(pieces, from.piece, child).size
  }
}

// Records that the node at `place` is the next child of `parent`, and returns its id. That has to
// be over `previous`, since a tree orders children by id, and any other order would be lost.
inline fn arrive<T: Owned>(
  pieces: [Piece<T>],
  place: Place,
  parent: Id,
  previous: Id,
  edit arrivals: [Arrival?],
) -> Id fails NotATree {
  below = node_at(pieces, place) else fail NotATree {}
  is_new = previous < below.id < arrivals.size and arrivals[below.id] is none
  is_top = place.index == 0 and pieces[place.piece].run is none
  is_bad_top = is_top and (below.is_pinned or pieces[place.piece].parent != parent)
  if not is_new or is_bad_top { fail NotATree {} }
  arrivals[below.id] = Arrival { place, parent }
  below.id
}
