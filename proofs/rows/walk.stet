// Why the walk in `from_rows` makes the rows' tree. A row that has no id yet hasn't been added.

part of treecut

// `children` lists just each row's children, in order, among the rows before `end`.
spec fn lists_children<T: Owned>(rows: [Row<T>], children: [List<Size>], end: Int) -> Bool {
  children.size == rows.size
    and end <= rows.size
    and (every parent, listed in children {
      listed.strictly_sorted((a, b) => a < b)
        and every child in listed { child < end and rows[child].parent == parent }
    })
    and every child in 0..end {
      if rows[child].parent is some(parent) {
        0 <= parent < rows.size and children[parent].has(child)
      }
    }
}

// The id of a row, or -1 if it has none yet.
spec fn id_of(ids: [Id?], index: Int) -> Int {
  if 0 <= index < ids.size and ids[index] is some(id) { id } else { -1 }
}

// The id of a row's parent, or -1 if it has none yet.
spec fn id_above<T: Owned>(rows: [Row<T>], ids: [Id?], index: Int) -> Int {
  if 0 <= index < rows.size and rows[index].parent is some(parent) {
    id_of(ids, parent)
  } else {
    -1
  }
}

// The tree is made from the rows that have been added.
spec fn has_added<T: Owned>(tree: Tree<T>, rows: [Row<T>], ids: [Id?]) -> Bool {
  ids.size == rows.size
    and tree.nodes.size == ids.count(id => id is not none)
    and (every a in 0..ids.size {
      every b in 0..a { ids[a] is none or ids[a] != ids[b] }
    })
    and every index, row in rows {
      if ids[index] is some(id) {
        copies_row(tree, id, row)
          and (row.parent is none) == (id == root)
          and parent_of(tree.nodes, id) == id_above(rows, ids, index)
      }
    }
}

// Just those rows are waiting that haven't been added, though their parents have.
spec fn is_frontier<T: Owned>(rows: [Row<T>], ids: [Id?], waiting: [(Size, Id)]) -> Bool {
  (every entry in waiting {
    entry.0 < rows.size and id_of(ids, entry.0) < 0 and id_above(rows, ids, entry.0) == entry.1
  })
    and is_stacked(waiting)
    and every index in 0..rows.size {
      if id_of(ids, index) < 0 and id_above(rows, ids, index) >= 0 {
        any entry in waiting { entry.0 == index }
      }
    }
}

// The last to be added has its children on top, with the first of them uppermost.
spec fn is_stacked(waiting: [(Size, Id)]) -> Bool {
  waiting.strictly_sorted((lower, upper) => {
    lower.1 < upper.1 or (lower.1 == upper.1 and lower.0 > upper.0)
  })
}

// `after` is `before` with these children of `parent` on top.
spec fn stacks_children(
  before: [(Size, Id)],
  after: [(Size, Id)],
  children: [Size],
  parent: Id,
) -> Bool {
  after.size == before.size + children.size
    and (every at in 0..before.size { after[at] == before[at] })
    and every at in before.size..after.size {
      after[at].0 == children[after.size - 1 - at] and after[at].1 == parent
    }
}

proof fn first_frontier<T: Owned>(
  rows: [Row<T>],
  children: [List<Size>],
  ids: [Id?],
  top: Size,
  waiting: [(Size, Id)],
) {
  require lists_children(rows, children, rows.size), top < rows.size, rows[top].parent is none
  require ids.size == rows.size,
    every index, id in ids {
      id == if index == top { root } else { none }
    }

  require stacks_children([], waiting, children[top], root)
  claim is_frontier(rows, ids, waiting)
}

proof fn next_frontier<T: Owned>(
  rows: [Row<T>],
  children: [List<Size>],
  ids: [Id?],
  before: [(Size, Id)],
  after: [(Size, Id)],
  index: Size,
  id: Id,
) {
  require lists_children(rows, children, rows.size), ids.size == rows.size
  require is_frontier(rows, ids, before), before.size > 0, before[before.size - 1].0 == index
  require every other in 0..rows.size {
    id_of(ids, other) < id
      and (id_of(ids, other) < 0 or rows[other].parent is none or id_above(rows, ids, other) >= 0)
  }

  require stacks_children(before[..before.size - 1], after, children[index], id)
  claim is_frontier(rows, ids.with_item_at(index, id), after)
}

// A row is only added after the earlier rows that have its parent.
spec fn has_added_in_order<T: Owned>(rows: [Row<T>], ids: [Id?]) -> Bool {
  every later in 0..rows.size {
    every earlier in 0..later {
      if rows[earlier].parent == rows[later].parent and id_of(ids, later) >= 0 {
        0 <= id_of(ids, earlier) < id_of(ids, later)
      }
    }
  }
}

proof fn next_is_in_order<T: Owned>(
  rows: [Row<T>],
  ids: [Id?],
  waiting: [(Size, Id)],
  index: Size,
  id: Id,
) {
  require ids.size == rows.size, has_added_in_order(rows, ids)
  require is_frontier(rows, ids, waiting), waiting.size > 0, waiting[waiting.size - 1].0 == index
  require every other in 0..rows.size { id_of(ids, other) < id }
  claim has_added_in_order(rows, ids.with_item_at(index, id))
}

// The walk is still below the parent of each waiting row.
spec fn is_below_waiting(nodes: [Node], waiting: [(Size, Id)]) -> Bool {
  every entry in waiting {
    entry.1 < nodes.size and are_descendants(nodes, entry.1, nodes.size)
  }
}

proof fn next_is_depth_first(
  nodes: [Node],
  grown: [Node],
  before: [(Size, Id)],
  after: [(Size, Id)],
  children: [Size],
  id: Id,
) {
  require is_depth_first(nodes),
    is_below_waiting(nodes, before),
    is_stacked(before),
    before.size > 0
  require id == nodes.size, grown.size == id + 1, nodes.is_prefix_of(grown)
  require grown[id].parent == before[before.size - 1].1
  require stacks_children(before[..before.size - 1], after, children, id)
  claim is_depth_first(grown) and is_below_waiting(grown, after)
}
