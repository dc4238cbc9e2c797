import random
import treecut { Child, JoinError, Piece, WeightOverflow, join, root }
import ./damage { Damage, Harm, damage, damaged_versions }
import ./helpers { expect_node_fault_is_real, has_stub, ids, outcome, pieces_of }
import ./trees { Sketch, SmallSketch, path, star, tree_of }

fn shuffled(take pieces: List<Piece<Text>>, seed: u64) -> List<Piece<Text>> {
  var rng = random.new(seed)
  rng.shuffle(edit pieces)
  pieces
}

test "joining in any order restores the tree" (sketch: Sketch, spare: u8, seed: u64) {
  tree = tree_of(sketch)
  expect join(shuffled(pieces_of(tree, spare), seed)) == tree
}

test "a joined tree can grow, and be split again" {
  var tree = join(path([1, 1, 1, 1, 1, 1]).split(3))
  id = tree.add(5, "n6", 1)
  expect id == 6 and tree.total_weight == 7

  pieces = tree.split(3)
  expect ids(pieces) == [[0], [1, 2, 3], [4, 5, 6]] and pieces[0].tree_size == 7
}

test "a lost piece is named, and so is a repeated one" (sketch: SmallSketch, spare: u8, seed: u64) {
  pieces = pieces_of(tree_of(sketch), spare)
  for number, piece in pieces {
    others = pieces.filter(other => other.number != number)
    expect join(shuffled(others, seed)) fails JoinError.missing(number)
    expect join(shuffled(pieces + [piece], seed)) fails JoinError.repeated(number)
  }
}

test "of several lost pieces, the first is named" {
  pieces = path([1, 1, 1, 1]).split(1)
  expect join([pieces[3], pieces[0]]) fails JoinError.missing(1)
  expect join(List<Piece<Text>>()) fails JoinError.missing(0)
}

test "whichever pieces are lost or repeated, the first of them is named" {
  tree = each(path([1, 1, 1, 1]), star([1, 1, 1, 1]))
  times = [each(0..=2), each(0..=2), each(0..=2), each(0..=2)]
  given = tree.split(1).flat_map(piece => List.filled(times[piece.number], piece)).reversed()
  match times.find_where(count => count != 1) {
    some(first) if times[first] == 0 => { expect join(given) fails JoinError.missing(first) }
    some(first) => { expect join(given) fails JoinError.repeated(first) }
    none => { expect join(given) == tree }
  }
}

test "a piece that no stub points to is refused" {
  pieces = path([1, 1]).split(1)
  number = each(2, 99)
  stray = Piece { ..pieces[1], number, nodes: each(pieces[1].nodes, []) }
  expect join(pieces + [stray]) fails JoinError.mismatched(number)
}

test "pieces that overlap, from two splits of one tree, are refused" {
  tree = path([1, 1, 1, 1])
  expect join([tree.split(2)[0], tree.split(3)[1]]) fails JoinError.mismatched(1)
}

test "pieces that have traded numbers aren't hung from each other's parents" {
  var tree = star([1, 1, 2])
  _ = tree.add(1, "n3", 2)
  var pieces = tree.split(2)
  (pieces[1].number, pieces[2].number) = (2, 1)
  expect join(pieces) fails JoinError.mismatched(1)
}

test "a mix of one tree's splits never makes another tree" (sketch: SmallSketch, picks: [u8; 10]) {
  tree = tree_of(sketch)
  var mixed = List<Piece<Text>>()
  for number in 0..tree.most_pieces() {
    count = number + 1 + Int(picks[number]) % (tree.most_pieces() - number)
    mixed.push(tree.split_into(count)[number])
    joined = join(mixed) catch JoinError(_) { continue }
    expect joined == tree
  }
}

test "children in the wrong order are refused" {
  var pieces = star([1, 1, 1]).split(3)
  pieces[0].nodes[0].children.reverse()
  expect join(pieces) fails JoinError.mismatched(0)
}

test "a link that leads nowhere is blamed on the piece that has it" {
  var pieces = path([1, 1, 1]).split(1)
  pieces[1].nodes[0].children.push(each(Child.here(1), :stub(9)))
  expect join(pieces) fails JoinError.mismatched(1)
}

// Piece 0 is nodes 0, 5 and 6. A chain of three pieces hangs from it, and the last is nodes 3
// and 4.
fn chain_of_pieces() -> List<Piece<Text>> {
  var tree = path([1, 9, 9, 5, 4])
  branch = tree.add(root, "n5", 1)
  _ = tree.add(branch, "n6", 1)
  pieces = tree.split(9)
  expect ids(pieces) == [[0, 5, 6], [1], [2], [3, 4]]
  pieces
}

// The piece that `join` says doesn't fit, if that's what it says.
fn blamed(pieces: [Piece<Text>]) -> Size? {
  _ = join(pieces) catch fault {
    return if fault is JoinError(:mismatched(number)) { number } else { none }
  }

  none
}

test "a lost link is blamed on the piece that lost it" {
  var pieces = chain_of_pieces()
  pieces[3].nodes[0].children.clear()
  expect join(pieces) fails JoinError.mismatched(3)
}

test "a node that's lost along with its link isn't blamed on a sound piece" {
  var pieces = chain_of_pieces()
  pieces[3].nodes[0].children.clear()
  _ = pieces[3].nodes.pop()
  expect join(pieces) fails JoinError.missing_node(4)
}

test "an id that's taken from another node isn't blamed on a sound piece" {
  var pieces = chain_of_pieces()
  pieces[3].nodes[1].id = 6
  expect join(pieces) fails JoinError.repeated_node(6)
}

test "a gap in the numbers isn't blamed on the sound piece after it" {
  var pieces = star([1, 1, 1]).split(1)
  _ = pieces[0].nodes[0].children.remove(0)
  expect join([pieces[0], pieces[2]]) fails JoinError.missing(1)
}

test "a node with two parents is refused" {
  var pieces = path([1, 1, 1]).split(3)
  pieces[0].nodes[0].children.push(:here(2))
  expect join(pieces) fails JoinError.mismatched(0)
}

test "a first piece that has a parent is refused" {
  whole = path([1, 1]).split(2)[0]
  expect join([Piece { ..whole, parent: 0 }]) fails JoinError.mismatched(0)
}

test "a pinned node at the top of a piece is refused" {
  var pieces = path([1, 1]).split(1)
  number = each(0, 1)
  pieces[number].nodes[0].is_pinned = true
  expect join(pieces) fails JoinError.mismatched(number)
}

test "values and weights may be changed between splitting and joining" {
  var pieces = path([1, 1]).split(1)
  pieces[1].nodes[0].value = "done"
  pieces[1].nodes[0].weight = 5
  tree = join(pieces)
  expect tree.values == ["n0", "done"] and tree.total_weight == 6

  pieces[1].nodes[0].weight = Int.max_value()
  expect join(pieces) fails WeightOverflow {}
}

test "damaged pieces are refused, or make a tree that has all they hold" (
  sketch: SmallSketch,
  spare: u8,
  changes: List<Damage>,
) {
  var pieces = pieces_of(tree_of(sketch), spare)
  for change in changes {
    damage(edit pieces, change)
    tree = join(pieces) catch JoinError(_) { continue }
    expect tree.nodes.size == pieces.sum(piece => piece.nodes.size)

    children = tree.children()
    by_number = pieces.sorted_by(piece => piece.number)
    for piece in pieces {
      for node in piece.nodes {
        expect tree.values[node.id] == node.value
        expect children[node.id] == node.children.map(child => match child {
          :here(index) => piece.nodes[index].id
          :stub(number) => by_number[number].nodes[0].id
          :run(_, _) => panic("a split has no runs")
        })
      }
    }
  }
}

test "only a damaged piece or its neighbor is ever blamed" (
  sketch: SmallSketch,
  spare: u8,
  harms: List<(u8, Harm)>,
) {
  original = pieces_of(tree_of(sketch), spare)
  for number, sound in original {
    changes = harms.map(((node, harm)) => Damage { piece: u8(number), node, harm })
    for given in damaged_versions(original, changes) {
      named = blamed(given) else continue
      expect named == given[number].number
        or has_stub(sound, named)
        or has_stub(original[named], number)
    }
  }
}

test "a node that's said to be missing or repeated really is" (
  sketch: SmallSketch,
  spare: u8,
  changes: List<Damage>,
) {
  tree = tree_of(sketch)
  for given in damaged_versions(pieces_of(tree, spare), changes) {
    _ = join(given) catch JoinError(fault) { expect_node_fault_is_real(tree, given, fault) }
  }
}

test "a label that all the pieces share changes no tree and no error" (
  sketch: SmallSketch,
  spare: u8,
  changes: List<Damage>,
  label: Text,
) {
  original = pieces_of(tree_of(sketch), spare)
  for given in [original] + damaged_versions(original, changes) {
    expect outcome(given.map(piece => Piece { ..piece, label })) == outcome(given)
  }
}

expect "{JoinError.missing(3)}" == "piece 3 is missing"
expect "{JoinError.repeated(3)}" == "piece 3 was given more than once"
expect "{JoinError.mismatched(3)}" == "piece 3 doesn't fit with the others"
expect "{JoinError.missing_node(3)}" == "no piece has node 3"
expect "{JoinError.repeated_node(3)}" == "more than one node has the id 3"
