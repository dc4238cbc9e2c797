// Joining what packing made, after it has been changed, lost, mixed or damaged.

import random
import treecut { Child, JoinError, LabelEntry, Piece, Tree, WeightOverflow, join }
import ./helpers { expect_node_fault_is_real, has_stub }
import ./pack_model { expect_links_of, least_pack_capacity }
import ./trees { SmallSketch, path, star, trees_of }

// Four leaves that each fill a page. Piece 1 is their index, and has only stubs.
fn indexed(label: Str) -> List<Piece<Text>> { star([8, 10, 10, 10, 10]).pack(10, 2, label) }

test "a worker's changes to packed pieces are in the tree" {
  var pieces = indexed("a")
  expect join(pieces.reversed()) == star([8, 10, 10, 10, 10])

  pieces[3].nodes[0].value = "done"
  pieces[3].nodes[0].weight = 99
  tree = join(pieces.reversed())
  expect tree.values == ["n0", "n1", "done", "n3", "n4"]
  expect tree.nodes == star([8, 10, 99, 10, 10]).nodes
}

test "an index page that's lost, repeated, miscounted or stale is refused" {
  var pieces = indexed("a")
  expect join(pieces[..1] + pieces[2..]) fails JoinError.missing(1)
  expect join(pieces + [pieces[1]]) fails JoinError.repeated(1)

  pieces[0].nodes[0].children = [:run(1, each(3, 5))]
  expect join(pieces) fails JoinError.mismatched(0)

  pieces = indexed("a")
  pieces[1] = indexed("b")[1]
  entries: List<LabelEntry> = [
    LabelEntry { label: "a", numbers: [0, 2, 3, 4, 5] },
    LabelEntry { label: "b", numbers: [1] },
  ]

  expect join(pieces) fails JoinError.mixed_labels(entries)
}

test "a node that's lost from a run is blamed on each piece that still counts it, and then on none" {
  var pieces = star([9, 3, 3, 3]).pack(10, 1)
  _ = pieces[1].nodes.pop()
  if edit pieces[1].run is some(run) { _ = run.children.pop() }
  expect join(pieces) fails JoinError.mismatched(1)

  if edit pieces[1].run is some(run) { (run.count, run.last) = (2, 2) }
  expect join(pieces) fails JoinError.mismatched(0)

  pieces[0].nodes[0].children = [:run(1, 2)]
  expect join(pieces) fails JoinError.missing_node(3)
}

test "a split's pieces don't stand in for packed ones, or the other way around" {
  tree = star([9, 3, 3, 3])
  (split, pages) = (tree.split(10), tree.pack(10, 1))
  expect split.size == 4 and pages.size == 2
  expect join([split[0], pages[1]]) fails JoinError.missing(2)
  expect join([split[0], pages[1], split[2], split[3]]) fails JoinError.mismatched(0)
  expect join([pages[0], split[1]]) fails JoinError.mismatched(0)
  expect join([pages[0], split[1], split[2], split[3]]) fails JoinError.mismatched(2)
}

// Gives node 1 a weight that overflows, and one node another link.
fn overflowing(take pieces: List<Piece<Text>>, id: Int, link: Child) -> List<Piece<Text>> {
  for edit piece in pieces {
    for edit node in piece.nodes {
      if node.id == 1 { node.weight = Int.max_value() }
      if node.id == id { node.children.push(link) }
    }
  }

  pieces
}

test "an overflow is reported ahead of a later bad link, unless the pieces are packed" {
  tree = path([1, 1, 1, 1, 1, 1])
  link = each(Child.here(9), :run(1, 1))
  expect join(overflowing(tree.split(3), 5, link)) fails WeightOverflow {}
  expect join(overflowing(tree.split(3), 0, link)) fails JoinError.mismatched(0)
  expect join(overflowing(tree.pack(4, 1), 5, link)) fails JoinError.mismatched(1)
}

fn packed(tree: Tree<Text>, pick: Int) -> List<Piece<Text>> {
  stub_weight = pick % 4
  tree.pack(least_pack_capacity(tree, stub_weight) + pick / 4 % 4, stub_weight)
}

test "the first packed piece that's lost or repeated is named" (sketch: SmallSketch, seed: u64) {
  var rng = random.new(seed)
  for tree in trees_of(sketch) {
    pieces = packed(tree, rng.below(16))
    for first, piece in pieces {
      later = pieces[first + 1..].flat_map(other => List.filled(rng.below(3), other))
      var given = pieces[..first] + later
      rng.shuffle(edit given)
      expect join(given) fails JoinError.missing(first)
      expect join([piece] + given + [piece]) fails JoinError.repeated(first)
    }
  }
}

test "a mix of splits and packings never makes another tree" (sketch: SmallSketch, seed: u64) {
  var rng = random.new(seed)
  for tree in trees_of(sketch) {
    ways = List.filled_by(3, _ => packed(tree, rng.below(16)))
      + [tree.split_into(1 + rng.below(tree.most_pieces()))]
    for ours in ways {
      for theirs in ways {
        var mixed = List<Piece<Text>>()
        for number in 0..min(ours.size, theirs.size) {
          mixed.push(if rng.below(3) == 0 { theirs[number] } else { ours[number] })
          joined = join(mixed + ours[number + 1..]) catch JoinError(_) { continue }
          expect joined == tree
        }
      }
    }
  }
}

fn damage_list(edit list: List<Child>, edit rng: random.Rng) {
  links: List<Child> = [:here(rng.below(3)), :stub(rng.below(9)), :run(rng.below(9), rng.below(4))]
  link = links[rng.below(3)]
  match rng.below(4) {
    0 => _ = list.pop()
    1 => list.reverse()
    2 if not list.is_empty() => list[rng.below(list.size)] = link
    else => list.push(link)
  }
}

fn damage(edit piece: Piece<Text>, edit rng: random.Rng) {
  few = rng.below(11)
  match rng.below(12) {
    0 => piece.number = few
    1 => piece.parent = if few == 10 { none } else { few }
    2 => piece.run = none
    3 => _ = piece.nodes.pop()
    4..=7 => if edit piece.run is some(run) {
      match rng.below(5) {
        0 => run.first = few
        1 => run.last = few
        2 => run.count = few
        else => damage_list(edit run.children, edit rng)
      }
    }
    else => if edit piece.nodes.get(few % max(piece.nodes.size, 1)) is some(node) {
      match rng.below(4) {
        0 => node.id = if rng.below(2) == 0 { few } else { node.id + 1 }
        1 => node.is_pinned = true
        else => damage_list(edit node.children, edit rng)
      }
    }
  }
}

test "damage is blamed truly, or else the tree has all that the pieces hold" (
  sketch: SmallSketch,
  seed: u64,
) {
  var rng = random.new(seed)
  for tree in trees_of(sketch) {
    original = packed(tree, rng.below(16))
    for _ in 0..20 {
      var pieces = copy original
      harmed = List.filled_by(1 + rng.below(2), _ => rng.below(pieces.size))
      for number in harmed { damage(edit pieces[number], edit rng) }

      joined = join(pieces) catch JoinError(fault) {
        match fault {
          :mismatched(named) => {
            expect harmed.any(number => {
              named == number
                or named == pieces[number].number
                or has_stub(original[number], named)
                or (named < original.size and has_stub(original[named], number))
            })
          }
          :repeated_node(_) | :missing_node(_) => expect_node_fault_is_real(tree, pieces, fault)
          :missing(number) => { expect pieces.all(piece => piece.number != number) }
          :repeated(number) => { expect pieces.count(piece => piece.number == number) > 1 }
          :mixed_labels(_) => panic("no piece has a label")
        }

        continue
      }

      expect_links_of(joined, pieces.sorted_by(piece => piece.number))
    }
  }
}
