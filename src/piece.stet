// What a piece is, and where its links lead. The public types here are the stored format, so users'
// JSON and bytes depend on the names of their fields and cases.

part of treecut

// A part of a tree. Pieces are numbered from 0, which starts with the root, and a piece's number is
// less than those of its child pieces. `label` is the one that its split was given, if any.
//
// A split's piece is connected. `nodes` is in order of id, so it starts with the top one. `parent`
// is the id of that node's parent, which has the stub for this piece.
//
// A packed piece, other than piece 0, has a `run` of `parent`'s children in place of one top node.
// It may have no nodes, and its `weight` includes its stubs.
//
// Piece 0 alone has a `tree_size`, which is how many nodes the whole tree had. Without it, nothing
// would show that the last ones were lost. A piece that was stored before that field has none.
pub data Piece<T: Owned> {
  number: Size,
  parent: Id?,
  weight: Weight,
  nodes: List<PieceNode<T>>,
  label: Text? = none,
  // The box keeps a split's pieces small, and a million of them quick to join.
  run: Box<Run>? = none,
  tree_size: Size? = none,
}

// A piece can be stored or sent in either format, if its values can.
pub Piece<T: Owned + Json> is Json
pub Piece<T: Owned + Bytes<For>> is Bytes

// `id` is the node's id in the whole tree. All of its children are listed, in their order.
pub data PieceNode<T: Owned> {
  id: Id,
  value: T,
  weight: Weight,
  is_pinned: Bool,
  children: List<Child>,
}

// A child is either `here`, at this index of the same piece's nodes, or it was cut off, and is the
// top node of the piece with the `stub`'s number. Packing's stubs are `run`s, which stand for the
// `count` children in the run of the piece with that `number`.
pub type Child = here(Size) | stub(Size) | run(number: Size, count: Size)

// Some neighboring children of one node, in order. Each is here, or is behind a stub for part of
// the run. There are `count` in all, from the id `first` to the id `last`. With those, `join` can
// check a list by looking just one piece down, and so can tell where any damage is.
pub data Run { first: Id, last: Id, count: Size, children: List<Child> }

// How many children this entry of a list stands for.
pub fn Child.count(self) -> Size {
  match self {
    :here(_) | :stub(_) => 1
    :run(_, count) => count
  }
}

// The number of the piece that a stub of either kind leads to.
fn Child.piece(self) -> Size? {
  match self {
    :here(_) => none
    :stub(number) | :run(number, _) => number
  }
}

fn Piece.has_stub_for(self, number: Size) -> Bool {
  claim result == points_to_piece(self, number)

  @nodes.any(node => node.children.any(child => child.piece() == number))
    or (@run is some(run) and run.children.any(child => child.piece() == number))
}

// Where a node is: the number of its piece, and its index among that piece's nodes.
data Place { piece: Size, index: Size }

// Where this link leads, from the given piece. A stub for a run has no one place.
fn Child.place(self, piece: Size) -> Place? {
  match self {
    :here(index) => Place { piece, index }
    :stub(number) => Place { piece: number, index: 0 }
    :run(_, _) => none
  }
}

fn node_at<T: Owned>(pieces: [Piece<T>], place: Place) -> read PieceNode<T>? {
  (try pieces.get(place.piece)).nodes.get(place.index)
}
