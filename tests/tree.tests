import treecut { Node, Tree, UnknownParent, WeightOverflow, root }

test "a tree keeps its nodes in the order that they were added" {
  var tree = Tree<Text>.new("book", 1)
  chapter = tree.add(root, "chapter", 2)
  index = tree.add(root, "index", 3)
  heading = tree.add(chapter, "heading", 0, is_pinned: true)

  expect tree.values == ["book", "chapter", "index", "heading"]
  expect tree.nodes[heading] == Node { parent: chapter, weight: 0, is_pinned: true }
  expect tree.children() == [[chapter, index], [heading], [], []]
  expect tree.total_weight == 6
}

test "a node whose parent isn't there is refused" {
  var tree = Tree<Text>.new("book", 1)
  parent = each(-1, 1)
  expect tree.add(parent, "orphan", 1) fails UnknownParent { parent }
  expect tree == Tree<Text>.new("book", 1)
}

test "weights may add up to the largest Int, and no further" {
  var tree = Tree<Text>.new("book", Int.max_value() - 1)
  _ = tree.add(root, "fits", 1)
  expect tree.add(root, "too much", 1) fails WeightOverflow {}
  expect tree.values == ["book", "fits"] and tree.total_weight == Int.max_value()
}

expect "{UnknownParent { parent: 7 }}" == "there is no node 7 to be a parent"
expect "{WeightOverflow {}}" == "the tree's weights add up to more than 9223372036854775807"
