import ./shape { Node }

// The first weight is the center's.
fn star(weights: [Weight]) -> List<Node> {
  List.filled_by(weights.size, id => Node {
    parent: if id == 0 { none } else { 0 },
    weight: weights[id],
    is_pinned: false,
  })
}

test "a cut that's given stays, even if it isn't needed" {
  nodes = star([1, 0, 2])
  expect fewest_cuts(Groups.of(nodes, [1]), 10) == [true, true, false]
}

test "a cut that's given lightens the group above it, which may spare a heavier child" {
  nodes = star([4, 5, 4, 1])
  expect fewest_cuts(Groups.of(nodes), 10) == [true, true, false, false]
  expect fewest_cuts(Groups.of(nodes, [2]), 10) == [true, false, true, false]
  expect fewest_cuts(Groups.of(nodes, [2]), 9) == [true, true, true, false]
}
