// Joining packed pieces that are written out by hand.

import treecut { Child, JoinError, Piece, PieceNode, Run, join }
import ./trees { star }

fn node(id: Size, take children: List<Child> = []) -> PieceNode<Text> {
  PieceNode { id, value: "n{id}", weight: 1, is_pinned: false, children }
}

fn piece(number: Size, take run: Run, take nodes: List<PieceNode<Text>> = []) -> Piece<Text> {
  Piece { number, parent: 0, weight: nodes.size, nodes, run: Box.of(run) }
}

fn leaf_page(number: Size, id: Size) -> Piece<Text> {
  piece(number, Run { first: id, last: id, count: 1, children: [:here(0)] }, [node(id)])
}

// A root with five leaves. Pieces 1 and 2 are index pages, and piece 2 also has the last leaf.
fn indexed() -> List<Piece<Text>> {
  [
    Piece { number: 0, parent: none, weight: 1, nodes: [node(0, [:run(1, 2), :run(2, 3)])] },
    piece(1, Run { first: 1, last: 2, count: 2, children: [:run(3, 1), :run(4, 1)] }),
    piece(2, Run { first: 3, last: 5, count: 3, children: [:run(5, 1), :run(6, 1), :here(0)] }, [
      node(5),
    ]),
    leaf_page(3, 1),
    leaf_page(4, 2),
    leaf_page(5, 3),
    leaf_page(6, 4),
  ]
}

fn with_run(number: Size, change: fn(edit Run)) -> List<Piece<Text>> {
  var pieces = indexed()
  if edit pieces[number].run is some(run) { change(edit run.value) }
  pieces
}

test "runs are followed through index pages" {
  expect join(each(indexed(), indexed().reversed())) == star([1, 1, 1, 1, 1, 1])
}

test "a lost or repeated piece is named, even one with only stubs" {
  number = each(0..7)
  expect join(indexed().filter(other => other.number != number)) fails JoinError.missing(number)
  expect join(indexed() + [indexed()[number]]) fails JoinError.repeated(number)
}

test "a stub with a wrong count is refused, even if the total is right" {
  var pieces = indexed()
  pieces[0].nodes[0].children = [:run(1, each(0, 1, 3, 1 << 56)), :run(2, each(2, 3))]
  expect join(pieces) fails JoinError.mismatched(0)
}

test "a count is refused if the stub and its run agree on it, but the run's list doesn't" {
  var pieces = with_run(1, run => run.count = 3)
  pieces[0].nodes[0].children[0] = :run(1, 3)
  expect join(pieces) fails JoinError.mismatched(1)
}

test "a run with a wrong first or last id, or with no children, is refused" {
  expect join(with_run(2, run => run.first = 4)) fails JoinError.mismatched(2)
  expect join(with_run(2, run => run.last = 6)) fails JoinError.mismatched(2)
  expect join(with_run(3, run => run.children.clear())) fails JoinError.mismatched(3)
}

test "a stub that leads back up, or to a piece of the other kind, is refused" {
  link = each(Child.run(1, 2), :run(0, 1), :stub(3))
  expect join(with_run(2, run => run.children.push(link))) fails JoinError.mismatched(2)
  expect join(with_run(1, run => run.children[0] = :stub(3))) fails JoinError.mismatched(1)

  var pieces = indexed()
  pieces[3].run = none
  expect join(pieces) fails JoinError.mismatched(1)
}

test "a stub for a run is refused when no piece has one" {
  var pieces = star([1, 1]).split(1)
  pieces[0].nodes[0].children.push(each(Child.run(1, 0), :run(1, 1), :run(9, 0)))
  expect join(pieces) fails JoinError.mismatched(0)
}

test "a stray index page is refused, though it has no node" {
  var pieces = indexed()
  pieces.push(Piece { ..pieces[1], number: 7 })
  expect join(pieces) fails JoinError.mismatched(7)
}

test "a pinned child in a run is refused" {
  var pieces = indexed()
  pieces[2].nodes[0].is_pinned = true
  expect join(pieces) fails JoinError.mismatched(2)
}

test "a wrong id that leaves the links in order is blamed on no piece" {
  var pieces = with_run(2, run => run.last = 9)
  pieces[2].nodes[0].id = 9
  expect join(pieces) fails JoinError.missing_node(5)
}

test "cousins that have traded numbers aren't blamed on the sound piece above them both" {
  var pieces = indexed()
  (pieces[4].number, pieces[5].number) = (5, 4)
  expect join(pieces) fails JoinError.mismatched(1)
}

test "stubs that would double the walk at every level are refused at once" {
  var pieces = indexed()[..1] + List.filled_by(50, at => {
    below = Child.run(at + 2, 1 << (49 - at))
    piece(at + 1, Run { first: 1, last: 1, count: 1 << (50 - at), children: [below, below] })
  })

  pieces[0].nodes[0].children = [:run(1, 1 << 50)]
  expect join(pieces + [leaf_page(51, 1)]) fails JoinError.mismatched(1)
}
