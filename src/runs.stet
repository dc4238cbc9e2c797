// Following the stubs that stand for runs of siblings.

part of treecut

// A link, and the number of the piece that has it.
data Link { piece: Size, child: Child }

// The places of all the children that these links, in the given piece, stand for. A run is only
// opened from an earlier piece, so this ends.
fn spread_runs<T: Owned>(pieces: [Piece<T>], piece: Size, links: [Child]) -> List<Place> {
  claim result == targets_of(pieces, piece, links)

  var waiting = links.map(child => Link { piece, child }), backward = List<Place>()
  proof links_wait(pieces, piece, links, waiting)
  while waiting.pop() is some(link) {
    invariant places_ahead(pieces, waiting) + backward.reversed()
      == targets_of(pieces, piece, links)
    decreases steps_ahead(pieces, waiting)

    if link.child is :run(number, _) {
      if link.piece < number < pieces.size and pieces[number].run is some(run) {
        inner = run.children.map(child => Link { piece: number, child })
        proof links_wait(pieces, number, run.children, inner)
        waiting.append(inner)
      }
    } else {
      backward.push(link.child.place(link.piece))
    }
  }

  backward.reversed()
}
