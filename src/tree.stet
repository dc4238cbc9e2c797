// Building a tree and reading it.

part of treecut

// The id of every tree's root.
pub const root: Id = 0

// A tree with a value of your own at each node. Both lists are indexed by Id.
pub type Tree<T: Owned> {
  pub readonly nodes: List<Node>,
  pub readonly values: List<T>,
  pub readonly total_weight: Weight,
}
  claim is_tree(@nodes)
  claim @values.size == @nodes.size
  claim @total_weight == @nodes.sum(node => node.weight)

Tree is Equal

// A node's parent isn't in the tree.
pub data UnknownParent { parent: Int }

UnknownParent is Shown {
  fn text(self) -> Text { "there is no node {@parent} to be a parent" }
}

// A tree's weights have to add up to an Int, so that the weight of any piece is one too.
pub data WeightOverflow {}

WeightOverflow is Shown {
  fn text(self) -> Text { "the tree's weights add up to more than {Int.max_value()}" }
}

// Makes a tree that has only a root.
pub fn Tree.new(take value: T, weight: Weight) -> Tree<T> {
  claim never panics
  claim terminates
  claim result.nodes == [Node { parent: none, weight, is_pinned: false }]
  claim identical(result.values, [old value])

  Tree {
    nodes: [Node { parent: none, weight, is_pinned: false }],
    values: [value],
    total_weight: weight,
  }
}

// Adds a node as its parent's last child, and returns its id. If it's pinned, its link to the
// parent is never cut.
pub fn Tree.add(
  edit self,
  parent: Int,
  take value: T,
  weight: Weight,
  is_pinned: Bool = false,
) -> Id fails UnknownParent | WeightOverflow {
  claim never panics
  claim terminates
  claim fails UnknownParent == not 0 <= parent < old @nodes.size
  claim succeeds
    == (0 <= parent < old @nodes.size and old @total_weight + weight <= Int.max_value())
  claim if fails { identical(self, old self) }
  claim if succeeds {
    result == old @nodes.size
      and @nodes == old @nodes + [Node { parent, weight, is_pinned }]
      and identical(@values, old @values + [old value])
  }

  if not 0 <= parent < @nodes.size { fail UnknownParent { parent } }
  @total_weight = @total_weight.checked_add(weight) else fail WeightOverflow {}
  @nodes.push(Node { parent, weight, is_pinned })
  @values.push(value)
  @nodes.size - 1
}

// Lists the children of every node, in the order that they were added. It's indexed by Id.
pub fn Tree.children(self) -> List<List<Id>> {
  claim never panics
  claim terminates
  claim result.size == @nodes.size
  claim every id, listed in result { listed == children_of(@nodes, id, @nodes.size) }

  var children = List.filled(@nodes.size, List<Id>())
  for id, node in @nodes {
    if node.parent is some(parent) { children[parent].push(id) }
  }

  children
}
