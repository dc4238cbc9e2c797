// Runs of siblings, which packed pieces hold, and following the stubs that stand for them.

part of treecut

// Some neighboring children of one node, in order. Each is here, or is behind a stub for part of
// the run. There are `count` in all, from the id `first` to the id `last`. With those, `join` can
// check a list by looking just one piece down, and so can tell where any damage is.
pub data Run { first: Id, last: Id, count: Size, children: List<Child> }

// How many children this entry of a list stands for.
pub fn Child.count(self) -> Size {
  match self {
    :here(_) | :stub(_) => 1
    :run(_, count) => count
  }
}

// The number of the piece that a stub of either kind leads to.
fn Child.piece(self) -> Size? {
  match self {
    :here(_) => none
    :stub(number) | :run(number, _) => number
  }
}

// It has something that only packing makes.
fn Piece.is_packed(self) -> Bool {
  @run is not none or @nodes.any(node => node.children.any(child => child is :run(_, _)))
}

// Sets `targets` to the places of all the children that these links, in the given piece, stand for.
fn find_targets<T: Owned>(
  pieces: [Piece<T>],
  piece: Size,
  links: [Child],
  edit targets: List<Place>,
) {
  targets.clear()
  for link in links {
    match link {
      :here(index) => targets.push(Place { piece, index })
      :stub(number) => targets.push(Place { piece: number, index: 0 })
      :run(_, _) => targets.append(spread_run(pieces, piece, link))
    }
  }
}

// A link, and the number of the piece that has it.
data Link { piece: Size, child: Child }

// The places of the children that a stub stands for. Only a later piece is opened, so this ends.
fn spread_run<T: Owned>(pieces: [Piece<T>], piece: Size, stub: Child) -> List<Place> {
  var waiting: List<Link> = [Link { piece, child: stub }], backward = List<Place>()
  while waiting.pop() is some(link) {
    match link.child {
      :here(index) => backward.push(Place { piece: link.piece, index })
      :stub(number) => backward.push(Place { piece: number, index: 0 })
      :run(number, _) => if link.piece < number < pieces.size and pieces[number].run is some(run) {
        waiting.append(run.children.map(child => Link { piece: number, child }))
      }
    }
  }

  backward.reversed()
}
