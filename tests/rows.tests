import json { Json }
import random
import treecut { Piece, Row, RowsError, Tree, WeightOverflow, join }
import ./trees { Sketch, tree_of }

fn rows_under(parents: [Int?]) -> List<Row<Text>> {
  List.filled_by(parents.size, row => Row<Text> {
    parent: parents[row],
    value: "r{row}",
    weight: 1,
  })
}

test "children may come before their parents, and keep their order" {
  (tree, ids) = Tree.from_rows(rows_under([2, 3, 3, none]))
  expect tree.values == ["r3", "r1", "r2", "r0"] and ids == [3, 1, 2, 0]
}

test "a node's descendants come before its next sibling" {
  (_, ids) = Tree.from_rows(rows_under([none, 0, 0, 1, 3, 2]))
  expect ids == [0, 1, 4, 2, 3, 5]
}

data Heading { title: Text, page: Int }

Heading is Json

test "rows of the caller's own type are split at a row's id, sent as JSON and joined" {
  parents: List<Int?> = [2, 3, 3, none]
  headings = List.filled_by(4, row => Heading { title: "r{row}", page: row })
  rows = List.filled_by(4, row => Row { parent: parents[row], value: headings[row], weight: 1 })
  (tree, ids) = Tree.from_rows(rows)
  expect ids == [3, 1, 2, 0]

  pieces = tree.split_at([ids[2]], 10)
  expect pieces.map(piece => piece.nodes.map(node => node.value.page)) == [[3, 1], [2, 0]]

  arrived = pieces.map(piece => json.decode<Piece<Heading>>(json.encode(piece)))
  expect join(arrived.reversed()) == tree
}

test "rows that aren't a tree are refused" {
  expect Tree.from_rows(rows_under([])) fails RowsError.no_root
  expect Tree.from_rows(rows_under([1, 0])) fails RowsError.no_root
  expect Tree.from_rows(rows_under([none, 0, none])) fails RowsError.second_root(2)
  expect Tree.from_rows(rows_under([none, each(-1, 2)])) fails RowsError.unknown_parent(1)
  expect Tree.from_rows(rows_under([none, 1])) fails RowsError.cycle(1)
  expect Tree.from_rows(rows_under([none, 0, 3, 4, 3])) fails RowsError.cycle(2)
}

test "rows that weigh more than an Int are refused" {
  var rows = rows_under([none, 0])
  rows[1].weight = Int.max_value()
  expect Tree.from_rows(rows) fails WeightOverflow {}
}

test "a pin on the root is ignored" {
  (tree, _) = Tree.from_rows([Row<Text> { parent: none, value: "top", weight: 1, is_pinned: true }])
  expect tree == Tree<Text>.new("top", 1)
}

test "shuffled rows keep their parents, values, weights and pins" (sketch: Sketch, seed: u64) {
  source = tree_of(sketch)
  var order = List.filled_by(source.nodes.size, id => id), rng = random.new(seed)
  rng.shuffle(edit order)
  rows = order.map(id => {
    node = source.nodes[id]
    parent = node.parent.map(above => Int(order.find(above) else panic("every id is in the order")))
    Row { parent, value: source.values[id], weight: node.weight, is_pinned: node.is_pinned }
  })

  (tree, ids) = Tree.from_rows(rows)
  expect tree.nodes.size == rows.size
  for index, row in rows {
    node = tree.nodes[ids[index]]
    expect node.parent == row.parent.map(parent => ids[parent])
    expect tree.values[ids[index]] == row.value
    expect node.weight == row.weight and node.is_pinned == row.is_pinned
    expect every other in 0..index { rows[other].parent != row.parent or ids[other] < ids[index] }
  }
}

expect "{RowsError.no_root}" == "no row is the root"
expect "{RowsError.second_root(2)}" == "row 2 is a second root"
expect "{RowsError.unknown_parent(2)}" == "the parent of row 2 isn't a row"
expect "{RowsError.cycle(2)}" == "the parents of row 2 lead into a cycle"
