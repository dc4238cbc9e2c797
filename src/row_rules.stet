// What it means for a tree to be made from some rows, for the claims on `from_rows`.

part of treecut

// Each row has a node of its own, with the id that `ids` gives, and there are no other nodes.
pub spec fn is_made_from<T: Owned>(tree: Tree<T>, rows: [Row<T>], ids: [Id]) -> Bool {
  tree.nodes.size == rows.size
    and ids.size == rows.size
    and ids.all_distinct(id => id)
    and every index, row in rows {
      copies_row(tree, ids[index], row) and match row.parent {
        some(parent) => 0 <= parent < rows.size and tree.nodes[ids[index]].parent == ids[parent]
        none => ids[index] == root
      }
    }
}

// The node has the row's value, weight and pin, except that the root is never pinned.
spec fn copies_row<T: Owned>(tree: Tree<T>, id: Id, row: Row<T>) -> Bool {
  id < tree.nodes.size
    and identical(tree.values[id], row.value)
    and tree.nodes[id].weight == row.weight
    and tree.nodes[id].is_pinned == (row.is_pinned and row.parent is not none)
}

// Of two rows with the same parent, the earlier has the lower id.
pub spec fn keeps_row_order<T: Owned>(rows: [Row<T>], ids: [Id]) -> Bool {
  ids.size == rows.size and every later in 0..rows.size {
    every earlier in 0..later {
      if rows[earlier].parent == rows[later].parent { ids[earlier] < ids[later] }
    }
  }
}

// Between a node and its parent come only that parent's other descendants.
pub spec fn is_depth_first(nodes: [Node]) -> Bool {
  every id in 1..nodes.size { are_descendants(nodes, parent_of(nodes, id), id) }
}

// Each node after `top` and before `end` hangs from `top`, or from another of those nodes.
spec fn are_descendants(nodes: [Node], top: Int, end: Int) -> Bool {
  every between in top + 1..end { parent_of(nodes, between) >= top }
}

// One row is the root, and every row's parents lead to it.
pub spec fn form_tree<T: Owned>(rows: [Row<T>]) -> Bool {
  rows.count(row => row.parent is none) == 1
    and every index in 0..rows.size { leads_to_root(rows, index) }
}

pub spec fn leads_to_root<T: Owned>(rows: [Row<T>], index: Int) -> Bool {
  any steps: Size { reaches_root(rows, index, steps) }
}

// Going up from this row finds one with no parent, in at most that many steps.
spec fn reaches_root<T: Owned>(rows: [Row<T>], index: Int, steps: Int) -> Bool {
  decreases max(steps, 0)

  if not 0 <= index < rows.size { return false }
  parent = rows[index].parent else return true
  steps > 0 and reaches_root(rows, parent, steps - 1)
}

spec fn has_unknown_parent<T: Owned>(rows: [Row<T>], index: Int) -> Bool {
  0 <= index < rows.size and rows[index].parent is some(parent) and not 0 <= parent < rows.size
}

// The rows really have this fault, and the row that it names is the first to have it.
pub spec fn is_first_fault<T: Owned>(rows: [Row<T>], fault: RowsError) -> Bool {
  match fault {
    :no_root => every row in rows { row.parent is not none }
    :second_root(index) => index < rows.size
      and rows[index].parent is none
      and rows[..index].count(row => row.parent is none) == 1
    :unknown_parent(index) => has_unknown_parent(rows, index)
      and every earlier in 0..index { not has_unknown_parent(rows, earlier) }
    :cycle(index) => index < rows.size
      and (every other in 0..rows.size { not has_unknown_parent(rows, other) })
      and not leads_to_root(rows, index)
      and every earlier in 0..index { leads_to_root(rows, earlier) }
  }
}
