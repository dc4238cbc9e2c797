import ../treecut { Tree, root }
import ./groups { Groups }

fn needs_of(tree: Tree<Text>, stub_weight: Weight) -> List<Weight> {
  group_needs(tree.nodes, tree.children(), Groups.of(tree.nodes).all_members(), stub_weight)
}

test "a stretch needs a stub or its whole weight, whichever is less" {
  var tree = Tree<Text>.new("book", 10)
  chapter = tree.add(root, "chapter", 1)
  _ = tree.add(chapter, "text", 2)
  _ = tree.add(root, "index", 1)
  expect needs_of(tree, 0) == [10, 1, 2, 1]
  expect needs_of(tree, 3) == [13, 3, 2, 1]
  expect needs_of(tree, Int.max_value()) == [14, 3, 2, 1]
}

test "a pinned child ends a stretch, and adds its own needs to the group's" {
  var tree = Tree<Text>.new("table", 5)
  _ = tree.add(root, "row", 9)
  header = tree.add(root, "header", 3, is_pinned: true)
  _ = tree.add(root, "rule", 1)
  _ = tree.add(header, "logo", 9)
  expect needs_of(tree, 2) == [5 + 2 + 3 + 2 + 1, 9, 0, 1, 9]
}
