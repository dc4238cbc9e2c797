fn node(parent: Id?, weight: Weight, is_pinned: Bool = false) -> Node {
  Node { parent, weight, is_pinned }
}

test "pinned nodes join their parent's group, and hand it their children" {
  nodes = [node(none, 1), node(0, 2), node(1, 4, true), node(2, 8, true), node(3, 9)]
  groups = Groups.of(nodes)
  expect groups.tops == [0, 1, 1, 1, 4]
  expect groups.weights == [1, 14, 0, 0, 9]
  expect groups.children == [[1], [4], [], [], []]
  expect first_heaviest(groups.weights) == 1 and groups.members(1) == [1, 2, 3]
}

test "the first group wins a tie for the heaviest" {
  expect first_heaviest(Groups.of([node(none, 1), node(0, 5), node(0, 5)]).weights) == 1
}

test "the root and the listed nodes start pieces, and hang from no group" {
  nodes = [node(none, 1), node(0, 2), node(0, 4), node(1, 8)]
  expect Groups.of(nodes).given == [true, false, false, false]

  groups = Groups.of(nodes, [3, 0, 1, 3])
  expect groups.given == [true, true, false, true]
  expect groups.children == [[2], [], [], []] and groups.weights == [1, 2, 4, 8]
}
