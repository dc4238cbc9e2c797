// What packing should give, written from README.md. It calls nothing of the package's.

import treecut { Child, NoRoom, Node, Piece, Tree, Weight, root }

fn children_of(nodes: [Node], parent: Int) -> List<Int> {
  List.filled_by(nodes.size, id => Int(id)).filter(id => nodes[id].parent == parent)
}

fn whole_weight(nodes: [Node], id: Int) -> Int {
  nodes[id].weight + children_of(nodes, id).sum(child => whole_weight(nodes, child))
}

fn group_from(nodes: [Node], id: Int) -> List<Size> {
  pinned = children_of(nodes, id).filter(child => nodes[child].is_pinned)
  (pinned.flat_map(child => group_from(nodes, child)) + [Size(id)]).sorted()
}

// The refusal at a capacity of 0, which names the group that needs most.
pub fn neediest(nodes: [Node], stub_weight: Weight) -> NoRoom {
  var most = NoRoom { nodes: [], needed: 0, capacity: 0 }
  for top, node in nodes {
    if node.is_pinned { continue }
    group = group_from(nodes, top)
    needed = group.sum(id => {
      children = children_of(nodes, id)
      stretches = children.split_where(child => nodes[child].is_pinned)
      nodes[id].weight
        + stretches.sum(stretch => min(stub_weight, stretch.sum(at => whole_weight(nodes, at))))
    })

    if top == root or needed > most.needed { most = NoRoom { nodes: group, needed, capacity: 0 } }
  }

  most
}

pub fn least_pack_capacity(tree: Tree<Text>, stub_weight: Weight) -> Weight {
  max(neediest(tree.nodes, stub_weight).needed, 2 * stub_weight)
}

// The least that a node and its list can weigh, of all ways to pack what's below it. It doesn't use
// the rule for what a group needs. Each range of children is two ranges, one child, or a stub.
pub fn lightest_packing(nodes: [Node], id: Int, capacity: Int, stub_weight: Int) -> Int {
  children = children_of(nodes, id)
  var least = Map<(Int, Int), Int>()
  for count in 1..=children.size {
    for from in 0..=children.size - count {
      to = from + count
      var best = if count == 1 {
        lightest_packing(nodes, children[from], capacity, stub_weight)
      } else {
        Int.max_value()
      }

      for middle in from + 1..to {
        best = min(best, least[(from, middle)] + least[(middle, to)])
      }

      if best <= capacity and children[from..to].all(child => not nodes[child].is_pinned) {
        best = min(best, stub_weight)
      }

      least[(from, to)] = best
    }
  }

  nodes[id].weight + (least.get((0, children.size)) else 0)
}

pub fn lists_in(piece: Piece<Text>) -> List<List<Child>> {
  var lists = piece.nodes.map(node => node.children)
  if piece.run is some(run) { lists.push(run.children) }
  lists
}

// A child that a reader has reached, and how many pieces were opened on the way.
pub data Reached { piece: Int, index: Int, depth: Int }

pub fn reach(pieces: [Piece<Text>], number: Int, links: [Child]) -> List<Reached> {
  var reached = List<Reached>()
  for link in links {
    match link {
      :here(index) => reached.push(Reached { piece: number, index, depth: 0 })
      :stub(other) => reached.push(Reached { piece: other, index: 0, depth: 1 })
      :run(other, count) => {
        run = pieces[other].run else panic("a stub leads to a piece with no run")
        below = reach(pieces, other, run.children)
        expect other > number and count > 0 and below.size == count
        reached.append(below.map(child => Reached { ..child, depth: child.depth + 1 }))
      }
    }
  }

  reached
}

// The pieces have each node once, and a reader who follows a node's links finds its children.
pub fn expect_links_of(tree: Tree<Text>, pieces: [Piece<Text>]) {
  held = pieces.flat_map(piece => piece.nodes.map(node => Int(node.id)))
  expect held.sorted() == List.filled_by(tree.nodes.size, id => Int(id))
  for number, piece in pieces {
    expect piece.number == number
    for node in piece.nodes {
      expect node.value == tree.values[node.id] and node.weight == tree.nodes[node.id].weight
      expect node.is_pinned == tree.nodes[node.id].is_pinned
      reached = reach(pieces, number, node.children)
      expect reached.map(at => Int(pieces[at.piece].nodes[at.index].id))
        == children_of(tree.nodes, node.id)
      expect reached.all(at => at.depth == 0 or not pieces[at.piece].nodes[at.index].is_pinned)
    }
  }
}

pub fn expect_packing_of(tree: Tree<Text>, pieces: [Piece<Text>], capacity: Int, stub_weight: Int) {
  expect pieces[0].nodes[0].id == root and pieces[0].run is none
  expect_links_of(tree, pieces)

  var stubs_for = List.filled(pieces.size, 0)
  for piece in pieces {
    var weight = piece.nodes.sum(node => node.weight)
    for list in lists_in(piece) {
      for at, link in list {
        expect link is not :stub(_)
        :run(number, _) = link else continue
        stubs_for[number] += 1
        weight += stub_weight
        expect piece.weight - stub_weight + pieces[number].weight > capacity
        if list.get(at + 1) is some(:run(next, _)) {
          expect pieces[number].weight + pieces[next].weight > capacity
        }
      }
    }

    expect piece.weight == weight and weight <= capacity
    expect piece.tree_size == if piece.number == 0 { some(tree.nodes.size) } else { none }
    for node in piece.nodes {
      reached = reach(pieces, piece.number, node.children)
      var log = 0
      while 1 << log < reached.size { log += 1 }
      expect reached.all(at => at.depth <= 1 + log)
    }
  }

  expect stubs_for[0] == 0 and stubs_for[1..].all(count => count == 1)
}
