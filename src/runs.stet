// Following the stubs that stand for runs of siblings.

part of treecut

// A link, and the number of the piece that has it.
data Link { piece: Size, child: Child }

// Sets `places` to those of all the children that a stub for a run stands for. The caller lends the
// list, since a node may have a great many stubs.
fn spread_run<T: Owned>(pieces: [Piece<T>], stub: Link, edit places: List<Place>) fails NotATree {
  claim succeeds == leads_to_run(pieces, stub.piece, stub.child)
  claim if succeeds { places == places_behind(pieces, stub.piece, stub.child) }

  // The last link is taken first, so the places are found backward.
  var waiting = open_run(pieces, stub) else fail NotATree {}
  places.clear()
  while waiting.pop() is some(link) {
    invariant places_ahead(pieces, waiting) + places.reversed()
      == places_behind(pieces, stub.piece, stub.child)
    decreases steps_ahead(pieces, waiting)

    if link.child.place(link.piece) is some(place) {
      places.push(place)
    } else if open_run(pieces, link) is some(inner) {
      waiting.append(inner)
    }
  }

  places.reverse()
}

// The links of the run that a stub leads to. Only a later piece's run counts, so spreading ends.
fn open_run<T: Owned>(pieces: [Piece<T>], stub: Link) -> List<Link>? {
  claim (result is not none) == leads_to_run(pieces, stub.piece, stub.child)
  claim if result is some(inner) {
    places_ahead(pieces, inner) == places_behind(pieces, stub.piece, stub.child)
      and steps_ahead(pieces, inner) < steps_behind(pieces, stub.piece, stub.child)
  }

  :run(number, _) = stub.child else return none
  if not stub.piece < number < pieces.size { return none }
  run = pieces[number].run else return none
  links = run.children.map(child => Link { piece: number, child })
  proof links_wait(pieces, number, run.children, links)
  links
}
