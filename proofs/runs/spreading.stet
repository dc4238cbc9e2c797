// Why `spread_run` ends, and finds just the children that a stub stands for.

part of treecut

spec fn leads_to_run<T: Owned>(pieces: [Piece<T>], piece: Size, link: Child) -> Bool {
  link is :run(number, _) and piece < number < pieces.size and pieces[number].run is not none
}

spec fn can_open_runs<T: Owned>(pieces: [Piece<T>], piece: Size, links: [Child]) -> Bool {
  every link in links {
    if link is :run(_, _) { leads_to_run(pieces, piece, link) }
  }
}

// How many links are met in following this one to the end.
spec fn steps_behind<T: Owned>(pieces: [Piece<T>], piece: Size, link: Child) -> Int {
  claim result > 0
  decreases max(pieces.size - piece, 0)

  if link is :run(number, _) and piece < number < pieces.size and pieces[number].run is some(run) {
    1 + run.children.sum(inner => steps_behind(pieces, number, inner))
  } else {
    1
  }
}

spec fn places_ahead<T: Owned>(pieces: [Piece<T>], waiting: [Link]) -> [Place] {
  waiting.flat_map(link => places_behind(pieces, link.piece, link.child))
}

spec fn steps_ahead<T: Owned>(pieces: [Piece<T>], waiting: [Link]) -> Int {
  waiting.sum(link => steps_behind(pieces, link.piece, link.child))
}

proof fn links_wait<T: Owned>(pieces: [Piece<T>], piece: Size, links: [Child], waiting: [Link]) {
  require waiting.size == links.size
  require every at, link in waiting { link.piece == piece and link.child == links[at] }
  claim places_ahead(pieces, waiting) == targets_of(pieces, piece, links)
  claim steps_ahead(pieces, waiting) == links.sum(link => steps_behind(pieces, piece, link))
  decreases links.size

  if links.size > 0 {
    links_wait(pieces, piece, links[..links.size - 1], waiting[..links.size - 1])
  }
}
