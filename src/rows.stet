// Making a tree from a table whose rows are in any order.

part of treecut

// `parent` is the index of another row, or none for the root. The root has no link to pin, so its
// `is_pinned` means nothing.
pub data Row<T: Owned> { parent: Int?, value: T, weight: Weight, is_pinned: Bool = false }

// A case's number is the index of the first row that has that fault.
pub type RowsError = no_root | second_root(Size) | unknown_parent(Size) | cycle(Size)

RowsError is Shown {
  fn text(self) -> Text {
    match self {
      :no_root => "no row is the root"
      :second_root(row) => "row {row} is a second root"
      :unknown_parent(row) => "the parent of row {row} isn't a row"
      :cycle(row) => "the parents of row {row} lead into a cycle"
    }
  }
}

// Returns the tree, and the id that each row was given. Children keep the order of their rows.
pub fn Tree.from_rows<T: Owned + Copy>(rows: [Row<T>]) -> (Tree<T>, List<Id>)
    fails RowsError | WeightOverflow {
  spec is_too_heavy = rows.sum(row => row.weight) > Int.max_value()

  claim never panics
  claim terminates
  claim succeeds == (form_tree(rows) and not is_too_heavy)
  claim if fails RowsError(fault) { is_first_fault(rows, fault) }
  claim if fails WeightOverflow(_) { is_too_heavy }
  claim if succeeds { is_made_from(result.0, rows, result.1) }
  claim if succeeds {
    keeps_row_order(rows, result.1) and is_depth_first(result.0.nodes)
  }

  (top, children) = link_rows(rows)
  var tree = Tree<T>.new(rows[top].value, rows[top].weight)
  var ids = List<Id?>.filled(rows.size, none)
  ids[top] = root

  // Each of these is a row, and the id of its parent. The next one to add is last.
  var waiting = children[top].reversed().map(child => (child, root))
  proof first_frontier(rows, children, ids, top, waiting)
  while waiting.pop() is some((index, parent)) {
    invariant has_added(tree, rows, ids) and is_frontier(rows, ids, waiting) and ids[top] == root
    invariant has_added_in_order(rows, ids) and tree.total_weight == weight_added(rows, ids)
    invariant is_depth_first(tree.nodes) and is_below_waiting(tree.nodes, waiting)
    decreases rows.size - tree.nodes.size

    spec before = waiting + [(index, parent)]
    spec earlier_ids = ids
    spec earlier_nodes = tree.nodes
    proof adds_weight(rows, ids, index, tree.nodes.size)
    row = rows[index]
    id = tree.add(parent, row.value, row.weight, row.is_pinned) catch UnknownParent(_) {
      panic("a row waits only once its parent has been added")
    }

    ids[index] = id
    for child in reverse children[index] { waiting.push((child, id)) }
    proof next_frontier(rows, children, earlier_ids, before, waiting, index, id)
    proof next_is_in_order(rows, earlier_ids, before, index, id)
    proof next_is_depth_first(earlier_nodes, tree.nodes, before, waiting, children[index], id)
  }

  proof walk_is_complete(tree, rows, ids)
  (tree, all_ids(ids))
}

// A row that the walk from the root never reached has a cycle above it.
fn all_ids(ids: [Id?]) -> List<Id> fails RowsError {
  claim if succeeds {
    result.size == ids.size and every index, id in result { ids[index] == id }
  }

  claim if fails RowsError(fault) { fault is :cycle(index) and ids.find(none) == index }

  var found = List<Id>()
  for index, id in ids { found.push(id else fail :cycle(index)) }
  found
}

// Returns the root's row, and the rows of each row's children.
fn link_rows<T: Owned>(rows: [Row<T>]) -> (Size, List<List<Size>>) fails RowsError {
  claim if fails RowsError(fault) { is_first_fault(rows, fault) and not form_tree(rows) }
  claim if succeeds { rows.count(row => row.parent is none) == 1 }
  claim if succeeds { lists_children(rows, result.1, rows.size) }
  claim if succeeds {
    result.0 < rows.size
      and every index, row in rows { (row.parent is none) == (index == result.0) }
  }

  var top: Size? = none, children = List.filled(rows.size, List<Size>())
  for index, row in rows {
    invariant lists_children(rows, children, index)
    invariant top is none or (top is some(found) and found < index)
    invariant every done in 0..index { (rows[done].parent is none) == (top == done) }
    invariant rows[..index].count(done => done.parent is none) == if top is none { 0 } else { 1 }

    if row.parent is some(parent) {
      if not 0 <= parent < rows.size { fail :unknown_parent(index) }
      children[parent].push(index)
    } else {
      if top is not none { fail :second_root(index) }
      top = index
    }
  }

  (top else fail :no_root, children)
}
