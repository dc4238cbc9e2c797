import random
import treecut { HeavyStub, NoRoom, Piece, Tree, Weight, join, root }
import ./helpers { ids, weights }
import ./pack_model { expect_packing_of, least_pack_capacity, lightest_packing, neediest }
import ./trees { Sketch, SmallSketch, path, star, trees_of }

test "siblings share a piece, behind one stub" {
  tree = star([9, 3, 3, 3])
  pieces = tree.pack(10, 1)
  expect ids(pieces) == [[0], [1, 2, 3]] and weights(pieces) == [10, 9]
  expect pieces[0].nodes[0].children == [:run(1, 3)]
  expect pieces[1].run?.children == [:here(0), :here(1), :here(2)]
  expect join(pieces) == tree
  expect tree.split(10).size == 4
  expect weights(tree.pack(18, 1)) == [18] and tree.pack(18, 1) == tree.split(18)
}

// A root of weight 5 with five leaves, of which the middle one is pinned.
fn pinned_in_the_middle(last_two: Weight) -> Tree<Text> {
  var tree = star([5, 3, 3])
  _ = tree.add(root, "n3", 3, is_pinned: true)
  for id in [4, 5] { _ = tree.add(root, "n{id}", last_two) }
  tree
}

test "a pinned child stays, and has a stub on either side" {
  tree = pinned_in_the_middle(3)
  pieces = tree.pack(10, 1)
  expect ids(pieces) == [[0, 3], [1, 2], [4, 5]] and weights(pieces) == [10, 6, 6]
  expect pieces[0].nodes[0].children == [:run(1, 2), :here(1), :run(2, 2)]
  expect tree.pack(9, 1) fails NoRoom { nodes: [0, 3], needed: 10, capacity: 9 }
  expect weights(tree.pack(9, 0)) == [8, 6, 6]
  expect weights(pinned_in_the_middle(0).pack(9, 1)) == [9, 6]
}

test "a refusal says how large the pinned group is, and where" {
  message = {
    _ = pinned_in_the_middle(3).pack(9, 1)
    "packed"
  } catch refusal {
    "{refusal}"
  }

  expect message
    == "the group of 2 nodes pinned together at node 0 needs 10 with what stands for its children, "
      + "which is over the capacity of 9"
}

test "a lone weightless node packs at a capacity of 0" {
  pieces = path([0]).pack(0, 0)
  expect ids(pieces) == [[0]] and weights(pieces) == [0]
  expect pieces[0].run is none and pieces[0].tree_size == 1
}

test "a piece may hold only stubs" {
  pieces = star([8, 10, 10, 10, 10]).pack(10, 2)
  expect ids(pieces) == [[0], [], [1], [2], [3], [4]]
  expect weights(pieces) == [10, 8, 10, 10, 10, 10]
  expect pieces[0].nodes[0].children == [:run(1, 4)]
  expect pieces[1].run?.children == [:run(2, 1), :run(3, 1), :run(4, 1), :run(5, 1)]
}

test "stubs of half the capacity make a balanced index" {
  pieces = star([5, 10, 10, 10, 10]).pack(10, 5)
  expect ids(pieces) == [[0], [], [], [], [1], [2], [3], [4]]
  expect pieces.all(piece => piece.weight == 10)
  expect pieces[0].nodes[0].children == [:run(1, 4)]
  expect pieces[1].run?.children == [:run(2, 2), :run(3, 2)]
  expect pieces[2].run?.children == [:run(4, 1), :run(5, 1)]
  expect pieces[3].run?.children == [:run(6, 1), :run(7, 1)]
}

test "a stub of over half the capacity is refused first, whatever the tree" {
  tree = each(path([0]), path([99, 99]))
  capacity = each(0, 10, 11)
  expect tree.pack(capacity, 6) fails HeavyStub { stub_weight: 6, capacity }
}

test "the group that needs most is named, or the first of those in a tie" {
  expect path([10, 3]).pack(10, 1) fails NoRoom { nodes: [0], needed: 11, capacity: 10 }
  expect path([10, 0]).pack(10, 1).size == 1

  var tree = star([7, 9, 8])
  _ = tree.add(2, "n3", 5)
  expect tree.pack(8, 3) fails NoRoom { nodes: [2], needed: 11, capacity: 8 }
  expect tree.pack(8, 2) fails NoRoom { nodes: [2], needed: 10, capacity: 8 }
  expect tree.pack(8, 1) fails NoRoom { nodes: [1], needed: 9, capacity: 8 }
}

test "with weightless stubs, the lightest page goes back beside its parent" {
  tree = star([4, 5, 6, 1])
  expect ids(tree.pack(10, 0)) == [[0, 1], [2, 3]] and tree.split(10).size == 2
}

test "the counts lead to one record of many, through few pieces" {
  var tree = Tree<Text>.new("table", 10)
  for number in 1..=10_000 {
    record = tree.add(root, "record {number}", 10)
    for _ in 0..4 { _ = tree.add(record, "field", 20) }
  }

  pieces = tree.pack(4096, 8)
  expect pieces.size <= 230 and join(pieces) == tree

  var number = 0, list = copy pieces[0].nodes[0].children, skip = 4999, opened = 0
  loop {
    var at = 0
    while skip >= list[at].count() {
      skip -= list[at].count()
      at += 1
    }

    if list[at] is :here(index) {
      expect pieces[number].nodes[index].value == "record 5000" and opened <= 2
      return
    }

    :run(next, _) = list[at] else panic("packing's stubs are runs")
    number = next
    list = pieces[number].run?.children else panic("a stub leads to a run")
    opened += 1
  }
}

test "weights near the largest Int don't overflow" {
  (most, half) = (Int.max_value(), Int.max_value() / 2)
  tree = star([1, half, half])
  expect weights(tree.pack(most, half)) == [most]
  expect weights(tree.pack(most - 1, half)) == [half + 1, most - 1]
  expect tree.pack(most, half + 1) fails HeavyStub { .. }
  expect tree.pack(most, most) fails HeavyStub { .. }
}

test "a packing keeps every rule, and joins again" (sketch: Sketch, spare: u8) {
  for tree in trees_of(sketch) {
    for stub_weight in 0..=4 {
      capacity = least_pack_capacity(tree, stub_weight) + spare % 8
      pieces = tree.pack(capacity, stub_weight)
      expect_packing_of(tree, pieces, capacity, stub_weight)
      expect join(pieces.reversed()) == tree
    }
  }
}

test "so does a packing with many levels of index pages" (seed: u64) {
  var rng = random.new(seed)
  stub_weight = 1 + rng.below(5)
  capacity = 2 * stub_weight + rng.below(2 * stub_weight)
  leaves = List.filled_by(rng.below(70), _ => Weight(rng.below(capacity + 1)))
  tree = star([Weight(rng.below(capacity - stub_weight + 1))] + leaves)
  expect_packing_of(tree, tree.pack(capacity, stub_weight), capacity, stub_weight)
}

test "packing is refused only if no packing would do" (sketch: SmallSketch, pick: u8) {
  stub_weight = Int(pick % 5)
  for tree in trees_of(sketch) {
    NoRoom { nodes, needed, .. } = neediest(tree.nodes, stub_weight)
    for capacity in 2 * stub_weight..=least_pack_capacity(tree, stub_weight) + 1 {
      if lightest_packing(tree.nodes, root, capacity, stub_weight) <= capacity {
        expect_packing_of(tree, tree.pack(capacity, stub_weight), capacity, stub_weight)
      } else {
        expect tree.pack(capacity, stub_weight) fails NoRoom { nodes, needed, capacity }
      }
    }
  }
}

test "with weightless stubs, packing never makes more pieces than splitting" (sketch: Sketch) {
  for tree in trees_of(sketch) {
    least = least_pack_capacity(tree, 0)
    for capacity in least..least + 20 {
      expect tree.pack(capacity, 0).size <= tree.split(capacity).size
    }
  }
}

test "a page that ties for the last room doesn't lose it to a heavier one" {
  var tree = Tree<Text>.new("n0", 3)
  for weight in [5, 3, 3, 3, 1] {
    _ = tree.add(root, "page", weight)
    _ = tree.add(root, "pin", 0, is_pinned: true)
  }

  expect weights(tree.pack(10, 0)) == [10, 5, 3] and tree.split(10).size == 3
}

test "a label changes no packed piece" (sketch: Sketch, label: Text) {
  for tree in trees_of(sketch) {
    capacity = least_pack_capacity(tree, 1)
    plain = tree.pack(capacity, 1)
    expect plain.all(piece => piece.label is none)
    expect tree.pack(capacity, 1, label) == plain.map(piece => Piece { ..piece, label })
  }
}

expect "{HeavyStub { stub_weight: 6, capacity: 10 }}"
  == "a stub weighs 6, which is over half of the capacity of 10"

expect "{NoRoom { nodes: [0], needed: 11, capacity: 10 }}"
  == "node 0 needs 11 with what stands for its children, which is over the capacity of 10"
