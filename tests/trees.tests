// Trees to test with.

import treecut { Tree, Weight, root }

// Small weights make ties and zeros common.
pub type Light = Int where 0 <= it <= 6

// `pick` chooses among the nodes so far. A quarter of the links are pinned.
pub data Twig { pick: u8, weight: Light, pin: u8 }
pub data Sketch { root_weight: Light, twigs: List<Twig> }

// This has few enough links to try every set of them.
pub type SmallSketch = Sketch where it.twigs.size <= 9

pub fn tree_of(sketch: Sketch) -> Tree<Text> {
  var tree = Tree<Text>.new("n0", sketch.root_weight)
  for twig in sketch.twigs {
    size = tree.nodes.size
    _ = tree.add(Int(twig.pick) % size, "n{size}", twig.weight, twig.pin % 4 == 3)
  }

  tree
}

// Each sketch gives a bushy tree, and a wide one whose nodes mostly hang from the first few.
pub fn trees_of(sketch: Sketch) -> List<Tree<Text>> {
  wide = sketch.twigs.map(twig => Twig {
    ..twig,
    pick: if twig.pick % 8 < 6 { 0 } else { twig.pick % 3 },
    pin: if twig.pin % 16 == 3 { 3 } else { 0 },
  })

  [tree_of(sketch), tree_of(Sketch { ..sketch, twigs: wide })]
}

pub fn path(weights: [Weight]) -> Tree<Text> {
  var tree = Tree<Text>.new("n0", weights[0])
  for id in 1..weights.size { _ = tree.add(id - 1, "n{id}", weights[id]) }
  tree
}

// The first weight is the center's.
pub fn star(weights: [Weight]) -> Tree<Text> {
  var tree = Tree<Text>.new("n0", weights[0])
  for id in 1..weights.size { _ = tree.add(root, "n{id}", weights[id]) }
  tree
}
