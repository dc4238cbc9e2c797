// Runs of siblings, which packed pieces hold, and following the stubs that stand for them.

part of treecut

// Some neighboring children of one node, in order. Each is here, or is behind a stub for part of
// the run. There are `count` in all, from the id `first` to the id `last`. With those, `join` can
// check a list by looking just one piece down, and so can tell where any damage is.
pub data Run { first: Id, last: Id, count: Size, children: List<Child> }

// How many children this entry of a list stands for.
pub fn Child.count(self) -> Size {
  match self {
    :here(_) | :stub(_) => 1
    :run(_, count) => count
  }
}

// The number of the piece that a stub of either kind leads to.
fn Child.piece(self) -> Size? {
  match self {
    :here(_) => none
    :stub(number) | :run(number, _) => number
  }
}

// A link, and the number of the piece that has it.
data Link { piece: Size, child: Child }

// The places of all the children that these links, in the given piece, stand for. A run is only
// opened from an earlier piece, so this ends.
fn spread_runs<T: Owned>(pieces: [Piece<T>], piece: Size, links: [Child]) -> List<Place> {
  claim result == targets_of(pieces, piece, links)

  var waiting = links.map(child => Link { piece, child }), backward = List<Place>()
  proof links_wait(pieces, piece, links, waiting)
  while waiting.pop() is some(link) {
    invariant places_ahead(pieces, waiting) + backward.reversed()
      == targets_of(pieces, piece, links)
    decreases steps_ahead(pieces, waiting)

    if link.child is :run(number, _) {
      if link.piece < number < pieces.size and pieces[number].run is some(run) {
        inner = run.children.map(child => Link { piece: number, child })
        proof links_wait(pieces, number, run.children, inner)
        waiting.append(inner)
      }
    } else {
      backward.push(link.child.place(link.piece))
    }
  }

  backward.reversed()
}
