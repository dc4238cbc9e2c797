// Why `from_rows` refuses just the rows that don't make a tree.

part of treecut

spec fn weight_added<T: Owned>(rows: [Row<T>], ids: [Id?]) -> Int {
  range_list(0, rows.size).sum(index => if id_of(ids, index) >= 0 { rows[index].weight } else { 0 })
}

proof fn adds_weight<T: Owned>(rows: [Row<T>], ids: [Id?], index: Size, id: Id) {
  require ids.size == rows.size, index < ids.size, ids[index] is none
  claim weight_added(rows, ids.with_item_at(index, id))
    == weight_added(rows, ids) + rows[index].weight
  claim weight_added(rows, ids) + rows[index].weight <= rows.sum(row => row.weight)
}

// Ids fall on the way up, so an added row is no more steps from the root than its id.
proof fn added_row_reaches_root<T: Owned>(
  tree: Tree<T>,
  rows: [Row<T>],
  ids: [Id?],
  index: Int,
  steps: Int,
) {
  require has_added(tree, rows, ids), 0 <= id_of(ids, index) <= steps
  claim reaches_root(rows, index, steps)
  decreases steps

  if rows[index].parent is some(parent) {
    added_row_reaches_root(tree, rows, ids, parent, steps - 1)
  }
}

// When nothing is waiting, the root and the children of every added row have been added.
proof fn reaching_row_is_added<T: Owned>(rows: [Row<T>], ids: [Id?], index: Int, steps: Int) {
  require is_frontier(rows, ids, []), reaches_root(rows, index, steps)
  require every other, row in rows { row.parent is not none or id_of(ids, other) >= 0 }
  claim id_of(ids, index) >= 0
  decreases max(steps, 0)

  if rows[index].parent is some(parent) { reaching_row_is_added(rows, ids, parent, steps - 1) }
}

proof fn walk_is_complete<T: Owned>(tree: Tree<T>, rows: [Row<T>], ids: [Id?]) {
  require has_added(tree, rows, ids), is_frontier(rows, ids, [])
  require every other, row in rows { row.parent is not none or id_of(ids, other) >= 0 }
  claim every index in 0..rows.size { leads_to_root(rows, index) == (ids[index] is not none) }
  claim if not ids.has(none) { weight_added(rows, ids) == rows.sum(row => row.weight) }

  prove every index in 0..rows.size {
    if ids[index] is some(id) { reaches_root(rows, index, id) }
  } by {
    added_row_reaches_root(tree, rows, ids, index, id_of(ids, index))
  }

  prove every index in 0..rows.size {
    every steps: Size {
      if reaches_root(rows, index, steps) { id_of(ids, index) >= 0 }
    }
  } by {
    reaching_row_is_added(rows, ids, index, steps)
  }
}
