// Where links lead, and what it means for a piece to fit with its neighbors, for the claims.

part of treecut

// Some piece has something that only packing makes.
pub spec fn are_packed<T: Owned>(pieces: [Piece<T>]) -> Bool {
  any piece in pieces { not is_plain(piece) }
}

spec fn is_plain<T: Owned>(piece: Piece<T>) -> Bool {
  piece.run is none and every node in piece.nodes { not has_runs(node.children) }
}

spec fn have_no_run<T: Owned>(pieces: [Piece<T>]) -> Bool {
  every piece in pieces { piece.run is none }
}

spec fn has_runs(links: [Child]) -> Bool {
  any link in links { link is :run(_, _) }
}

// Where a link that isn't a run leads, as README.md defines it. `join` has its own version, which
// this one checks.
spec fn target_of(link: Child, piece: Size) -> Place {
  match link {
    :here(index) => Place { piece, index }
    :stub(number) | :run(number, _) => Place { piece: number, index: 0 }
  }
}

// The places of the children that a link stands for, in order.
spec fn places_behind<T: Owned>(pieces: [Piece<T>], piece: Size, link: Child) -> [Place] {
  decreases max(pieces.size - piece, 0)

  :run(number, _) = link else return [target_of(link, piece)]
  if piece < number < pieces.size and pieces[number].run is some(run) {
    run.children.flat_map(inner => places_behind(pieces, number, inner))
  } else {
    []
  }
}

spec fn targets_of<T: Owned>(pieces: [Piece<T>], piece: Size, links: [Child]) -> [Place] {
  links.flat_map(link => places_behind(pieces, piece, link))
}

spec fn lead_to<T: Owned>(pieces: [Piece<T>], piece: Size, links: [Child], ids: [Int]) -> Bool {
  targets = targets_of(pieces, piece, links)
  targets.size == ids.size and every at, place in targets { id_at(pieces, place) == ids[at] }
}

// How many children some links say that they stand for.
spec fn stated_count(links: [Child]) -> Int {
  links.sum(link => if link is :run(_, count) { count } else { 1 })
}

// The piece has this link among the children of `parent`, in a node's list or in its run.
spec fn has_link<T: Owned>(piece: Piece<T>, parent: Int, link: Child) -> Bool {
  (any node in piece.nodes { node.id == parent and node.children.has(link) })
    or (piece.run is some(run) and piece.parent == parent and run.children.has(link))
}

spec fn has_stub_among(links: [Child], number: Size) -> Bool {
  any link in links { link is :stub(other) | :run(other, _) and other == number }
}

spec fn points_to_piece<T: Owned>(piece: Piece<T>, number: Size) -> Bool {
  (any node in piece.nodes { has_stub_among(node.children, number) })
    or (piece.run is some(run) and has_stub_among(run.children, number))
}

// All that can be seen of a piece's links, by looking one piece up and one piece down, is right.
spec fn fit_together<T: Owned>(pieces: [Piece<T>]) -> Bool {
  every piece in pieces {
    is_held_in(pieces, piece) and has_true_links(pieces, piece) and has_single_parents(piece)
  }
}

// The piece has the root, or hangs from a stub among its parent's children.
spec fn is_held_in<T: Owned>(pieces: [Piece<T>], piece: Piece<T>) -> Bool {
  (piece.run is not none or (piece.nodes.size > 0 and not piece.nodes[0].is_pinned))
    and if piece.number == 0 {
      piece.parent is none and piece.nodes.size > 0 and piece.nodes[0].id == root
    } else {
      any holder in pieces { holds_stub(holder, piece) }
    }
}

spec fn holds_stub<T: Owned>(holder: Piece<T>, piece: Piece<T>) -> Bool {
  (any node in holder.nodes { lists_stub(node.id, node.children, piece) })
    or (holder.run is some(run)
      and holder.parent is some(parent)
      and lists_stub(parent, run.children, piece))
}

spec fn lists_stub<T: Owned>(parent: Id, links: [Child], piece: Piece<T>) -> Bool {
  piece.parent == parent and has_stub_among(links, piece.number)
}

spec fn has_true_links<T: Owned>(pieces: [Piece<T>], piece: Piece<T>) -> Bool {
  (every node in piece.nodes { is_true_list(pieces, piece.number, node.id, node.children) })
    and (piece.run is none or has_true_run(pieces, piece))
}

// Its run is as it says, and no child that's there is pinned.
spec fn has_true_run<T: Owned>(pieces: [Piece<T>], piece: Piece<T>) -> Bool {
  piece.run is some(run)
    and piece.parent is some(parent)
    and run.children.size > 0
    and is_true_list(pieces, piece.number, parent, run.children)
    and run.first == first_id(pieces, piece.number, run.children[0])
    and run.last == last_id(pieces, piece.number, run.children[run.children.size - 1])
    and run.count == stated_count(run.children)
    and every link in run.children {
      if link is :here(index) {
        index < piece.nodes.size and not piece.nodes[index].is_pinned
      }
    }
}

// The links go in order of id, and each leads to what it says.
spec fn is_true_list<T: Owned>(
  pieces: [Piece<T>],
  piece: Size,
  parent: Id,
  links: [Child],
) -> Bool {
  every at, link in links {
    is_true_link(pieces, piece, parent, link)
      and first_id(pieces, piece, link)
        > if at == 0 { parent } else { last_id(pieces, piece, links[at - 1]) }
  }
}

spec fn is_true_link<T: Owned>(pieces: [Piece<T>], piece: Size, parent: Id, link: Child) -> Bool {
  match link {
    :here(index) => id_at(pieces, Place { piece, index }) >= 0
    :stub(number) => id_at(pieces, Place { piece: number, index: 0 }) >= 0
      and pieces[number].parent == parent
      and pieces[number].run is none
    :run(number, count) => piece < number < pieces.size
      and pieces[number].parent == parent
      and pieces[number].run is some(run)
      and run.count == count
  }
}

spec fn first_id<T: Owned>(pieces: [Piece<T>], piece: Size, link: Child) -> Int {
  :run(number, _) = link else return id_at(pieces, target_of(link, piece))
  if number < pieces.size and pieces[number].run is some(run) { run.first } else { -1 }
}

spec fn last_id<T: Owned>(pieces: [Piece<T>], piece: Size, link: Child) -> Int {
  :run(number, _) = link else return id_at(pieces, target_of(link, piece))
  if number < pieces.size and pieces[number].run is some(run) { run.last } else { -1 }
}

// Each node but a top one is listed in its piece, and under only one parent.
spec fn has_single_parents<T: Owned>(piece: Piece<T>) -> Bool {
  every index, _ in piece.nodes {
    ((index == 0 and piece.run is none) or any parent: Id { has_link(piece, parent, :here(index)) })
      and every a: Id {
        every b: Id {
          if has_link(piece, a, :here(index)) and has_link(piece, b, :here(index)) { a == b }
        }
      }
  }
}
