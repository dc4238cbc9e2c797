// What's behind a link, when it may stand for a run of children in other pieces.

part of treecut

// A link's targets come just after those of the links before it.
proof fn targets_come_in_turn<T: Owned>(pieces: [Piece<T>], piece: Size, links: [Child], at: Int) {
  spec earlier = targets_of(pieces, piece, links[..at])
  spec own = places_behind(pieces, piece, links[at])

  require 0 <= at < links.size

  claim targets_of(pieces, piece, links[..at + 1]).size == earlier.size + own.size
  claim every inner, place in own {
    targets_of(pieces, piece, links).get(earlier.size + inner) == place
  }

  prove targets_of(pieces, piece, links[..at + 1]).is_prefix_of(targets_of(pieces, piece, links))
}

// A link from another piece can only come in by the top, unless this one has a run.
spec fn is_way_in<T: Owned>(pieces: [Piece<T>], from: Size, place: Place) -> Bool {
  place.piece == from
    or place.index == 0
    or (place.piece < pieces.size and pieces[place.piece].run is not none)
}

proof fn targets_are_ways_in<T: Owned>(pieces: [Piece<T>], piece: Size, links: [Child]) {
  claim every place in targets_of(pieces, piece, links) { is_way_in(pieces, piece, place) }
  decreases max(pieces.size - piece, 0)

  prove every link in links {
    every place in places_behind(pieces, piece, link) { is_way_in(pieces, piece, place) }
  } by {
    if link is :run(number, _)
        and piece < number < pieces.size
        and pieces[number].run is some(run) {
      targets_are_ways_in(pieces, number, run.children)
    }
  }
}

proof fn counts_are_true<T: Owned>(pieces: [Piece<T>], piece: Size, parent: Id, links: [Child]) {
  require is_numbered(pieces), fit_together(pieces)
  require every link in links { is_true_link(pieces, piece, parent, link) }
  claim targets_of(pieces, piece, links).size == stated_count(links)
  decreases (max(pieces.size - piece, 0), links.size)

  if links.last() is some(last) {
    counts_are_true(pieces, piece, parent, links[..links.size - 1])
    if last is :run(number, _) and pieces[number].run is some(run) {
      counts_are_true(pieces, number, parent, run.children)
    }
  }
}

// The node at `from` is the parent of this piece's run, and its links lead to all of that run.
spec fn reaches_run<T: Owned>(pieces: [Piece<T>], from: Place, number: Size) -> Bool {
  id_at(pieces, from) >= 0
    and number < pieces.size
    and pieces[number].parent == id_at(pieces, from)
    and pieces[number].run is some(run)
    and every place in targets_of(pieces, number, run.children) {
      targets_of(pieces, from.piece, pieces[from.piece].nodes[from.index].children).has(place)
    }
}

proof fn run_is_reached<T: Owned>(pieces: [Piece<T>], number: Size) {
  require is_numbered(pieces), fit_together(pieces)
  require number < pieces.size, pieces[number].run is not none
  claim any from: Place { reaches_run(pieces, from, number) }
  decreases number

  piece = pieces[number]
  if pieces.first_where(other => holds_stub(other, piece)) is some(holder) {
    if holder.nodes.find_where(node => lists_stub(node.id, node.children, piece)) is some(index) {
      node = holder.nodes[index]
      run_is_inside(pieces, holder.number, node.id, node.children, number)
      prove reaches_run(pieces, Place { piece: holder.number, index }, number)
    } else if holder.run is some(run) and holder.parent is some(parent) {
      run_is_inside(pieces, holder.number, parent, run.children, number)
      run_is_reached(pieces, holder.number)
    }
  }
}

proof fn run_is_inside<T: Owned>(
  pieces: [Piece<T>],
  piece: Size,
  parent: Id,
  links: [Child],
  number: Size,
) {
  require is_true_list(pieces, piece, parent, links), has_stub_among(links, number)
  require number < pieces.size, pieces[number].run is not none
  claim piece < number
  claim if pieces[number].run is some(run) {
    every place in targets_of(pieces, number, run.children) {
      targets_of(pieces, piece, links).has(place)
    }
  }

  if links.first_where(link => link is :stub(n) | :run(n, _) and n == number) is some(stub)
      and pieces[number].run is some(run) {
    prove places_behind(pieces, piece, stub) == targets_of(pieces, number, run.children)
  }
}

// The links of the node at `from` lead to this place.
spec fn leads_from<T: Owned>(pieces: [Piece<T>], from: Place, place: Place) -> Bool {
  id_at(pieces, from) >= 0
    and targets_of(pieces, from.piece, pieces[from.piece].nodes[from.index].children).has(place)
}

// A node that's listed under a parent can be reached from a node with that id.
proof fn listed_is_reached<T: Owned>(pieces: [Piece<T>], place: Place, parent: Id) {
  require is_numbered(pieces), fit_together(pieces), place.piece < pieces.size
  require has_link(pieces[place.piece], parent, :here(place.index))
  claim any from: Place {
    id_at(pieces, from) == parent and leads_from(pieces, from, place)
  }

  piece = pieces[place.piece]
  link = Child.here(place.index)
  prove places_behind(pieces, place.piece, link) == [place]
  if piece.nodes.find_where(node => node.id == parent and node.children.has(link)) is some(index) {
    prove leads_from(pieces, Place { piece: place.piece, index }, place)
  } else if piece.run is some(run) {
    run_is_reached(pieces, place.piece)
    prove targets_of(pieces, place.piece, run.children).has(place)
  }
}

// So that's its parent in the tree.
proof fn listed_is_child<T: Owned>(nodes: [Node], pieces: [Piece<T>], place: Place, parent: Id) {
  require is_numbered(pieces), fit_together(pieces), keeps_links(nodes, pieces)
  require place.piece < pieces.size, has_link(pieces[place.piece], parent, :here(place.index))
  claim parent_of(nodes, id_at(pieces, place)) == parent

  listed_is_reached(pieces, place, parent)
}
