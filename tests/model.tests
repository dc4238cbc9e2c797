// What splitting and joining should give, with a slow search of every way to cut a tree. It's
// written from SPEC.md and README.md, and calls nothing of the package's.

import treecut { LabelEntry, Node, Piece, Tree, root }

// `runner_up` is the weight of the second heaviest piece, or 0 if there's just one.
pub data Outcome { count: Int, heaviest: Int, runner_up: Int, lightest: Int }

// What comes of each set of links that could be cut, and that starts a piece at every listed node.
pub fn outcomes(nodes: [Node], listed: [Int] = []) -> List<Outcome> {
  var found = List<Outcome>()
  for choice in 0..1 << (nodes.size - 1) {
    is_cut = List.filled_by(nodes.size, id => id > 0 and (choice >> (id - 1)) % 2 == 1)
    if any id, node in nodes { node.is_pinned and is_cut[id] } { continue }
    if listed.any(id => id != root and not is_cut[id]) { continue }

    var weights = List.filled(nodes.size, 0)
    for id, node in nodes {
      var top = id
      while not is_cut[top] and nodes[top].parent is some(parent) { top = parent }
      weights[top] += node.weight
    }

    ranked = weights.sorted().reversed()
    count = is_cut.count(cut => cut) + 1
    found.push(Outcome {
      count,
      heaviest: ranked[0],
      runner_up: ranked.get(1) else 0,
      lightest: ranked[count - 1],
    })
  }

  found
}

// Walks down from the root by the pieces' links, as a reader of pages would. It has to meet each of
// the tree's nodes once, under the right parent, and the pieces can hold nothing else.
pub fn expect_pieces_of(tree: Tree<Text>, pieces: [Piece<Text>]) {
  var met = List<Int>(), waiting: List<(Int, Int)> = [(0, 0)]
  expect pieces[0].nodes[0].id == root
  while waiting.pop() is some((number, index)) {
    node = pieces[number].nodes[index]
    expect not met.has(node.id)
    met.push(node.id)
    expect node.value == tree.values[node.id] and node.weight == tree.nodes[node.id].weight
    expect node.is_pinned == tree.nodes[node.id].is_pinned

    var previous = node.id
    for child in node.children {
      place: (Int, Int) = match child {
        :here(at) => (number, at)
        :stub(other) => (other, 0)
        :run(_, _) => panic("a split has no runs")
      }

      below = pieces[place.0].nodes[place.1]
      expect tree.nodes[below.id].parent == node.id and below.id > previous
      if child is :stub(other) { expect other > number and not below.is_pinned }
      previous = below.id
      waiting.push(place)
    }
  }

  expect met.size == tree.nodes.size and pieces.sum(piece => piece.nodes.size) == met.size
  for number, piece in pieces {
    expect piece.number == number and piece.weight == piece.nodes.sum(node => node.weight)
    expect piece.parent == tree.nodes[piece.nodes[0].id].parent
    expect piece.run is none
    expect piece.tree_size == if number == 0 { some(tree.nodes.size) } else { none }
    expect not piece.nodes.is_empty() and piece.nodes.map(node => node.id).is_sorted()
  }
}

// What the error for mixed labels should list. `known` has every label that a piece might have, in
// the order that they're to be listed, and every number is below `end`.
pub fn label_entries(pieces: [Piece<Text>], known: [Text?], end: Size) -> List<LabelEntry> {
  var entries = List<LabelEntry>()
  for label in known {
    var numbers = List<Size>()
    for number in 0..end {
      if pieces.any(piece => piece.label == label and piece.number == number) {
        numbers.push(number)
      }
    }

    if not numbers.is_empty() { entries.push(LabelEntry { label, numbers }) }
  }

  entries
}
