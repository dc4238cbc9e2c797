// A group is a node that isn't pinned, together with all that's pinned to it from below. It can't
// be cut, so the search for cuts treats it as one node. It goes by the id of its top node.

import ./shape { Id, Node, Weight }
import ./shape_rules {
  are_members, group_above, group_of, group_weight, has_int_total, is_tree, members_of,
}

// Each list is indexed by Id. A pinned node isn't a group, so its weight here is 0 and it has no
// children.
pub type Groups {
  pub readonly nodes: [Node],
  // The group that each node is in.
  tops: List<Id>,
  pub readonly weights: List<Weight>,
  // The nodes that start a piece whatever the capacity, which are the root and any that were
  // listed.
  pub readonly given: List<Bool>,
  // The groups that hang from any node of this one, unless they're given a piece of their own.
  pub readonly children: List<List<Id>>,
}
  claim is_tree(@nodes) and has_int_total(@nodes)
  claim @tops.size == @nodes.size and @weights.size == @nodes.size and @children.size == @nodes.size
  claim @given.size == @nodes.size
  claim every id in 0..@nodes.size { @tops[id] == group_of(@nodes, id) }
  claim every group in 0..@nodes.size { @weights[group] == group_weight(@nodes, group) }
  claim every group in 0..@nodes.size {
    @children[group] == groups_below(@nodes, @given, group, @nodes.size)
  }

// Just the root and the listed nodes start a piece.
pub spec fn starts_just_at(starts: [Bool], listed: [Int]) -> Bool {
  every id in 0..starts.size { starts[id] == (id == 0 or listed.has(id)) }
}

// It hangs from the group, and isn't given a piece of its own.
pub spec fn hangs_from(nodes: [Node], given: [Bool], group: Int, id: Int) -> Bool {
  group_above(nodes, id) == group and given.get(id) != true
}

// The groups that hang from this one, among the ids before `end`.
pub spec fn groups_below(nodes: [Node], given: [Bool], group: Int, end: Int) -> [Int] {
  claim every child in result { 0 <= child < end and hangs_from(nodes, given, group, child) }
  claim every child in 0..end {
    if hangs_from(nodes, given, group, child) { result.has(child) }
  }

  claim every j in 0..result.size {
    every i in 0..j { result[i] < result[j] }
  }

  decreases max(end, 0)

  if end <= 0 { return [] }
  earlier = groups_below(nodes, given, group, end - 1)
  if hangs_from(nodes, given, group, end - 1) { earlier + [end - 1] } else { earlier }
}

pub fn Groups.of(nodes: [Node], listed: [Int] = []) -> Groups {
  proved require is_tree(nodes) and has_int_total(nodes)
  proved require every id in listed { 0 <= id < nodes.size }
  claim never panics
  claim result.nodes == nodes and starts_just_at(result.given, listed)

  var given = List.filled(nodes.size, false)
  given[0] = true
  for id in listed { given[id] = true }

  var tops = List<Id>()
  var weights = List.filled(nodes.size, Weight(0))
  var children = List.filled(nodes.size, List<Id>())
  for id, node in nodes {
    invariant tops.size == id and every done in 0..id { tops[done] == group_of(nodes, done) }
    invariant every group in 0..nodes.size {
      weights[group] == range_list(0, id)
        .sum(done => if group_of(nodes, done) == group { nodes[done].weight } else { 0 })
    }

    invariant every group in 0..nodes.size {
      children[group] == groups_below(nodes, given, group, id)
    }

    invariant every weight in weights { weight <= nodes[..id].sum(done => done.weight) }

    var top = id
    if node.parent is some(parent) {
      if node.is_pinned {
        top = tops[parent]
      } else if not given[id] {
        children[tops[parent]].push(id)
      }
    }

    tops.push(top)
    weights[top] += node.weight
  }

  Groups { nodes, tops, weights, given, children }
}

pub fn Groups.members(self, group: Id) -> List<Id> {
  claim result == members_of(@nodes, group)

  var members = List<Id>()
  for id, top in @tops {
    if top == group { members.push(id) }
  }

  members
}

// The members of every group, in one pass. It's indexed by Id.
pub fn Groups.all_members(self) -> List<List<Id>> {
  claim are_members(@nodes, result)

  var members = List.filled(@nodes.size, List<Id>())
  for id, top in @tops {
    invariant every group in 0..@nodes.size {
      members[group] == range_list(0, id).filter(done => group_of(@nodes, done) == group)
    }

    members[top].push(id)
  }

  members
}

// The group with the greatest of these weights, which are indexed by Id, or the first in a tie.
pub fn first_heaviest(weights: [Weight]) -> Id {
  proved require weights.size > 0
  claim result < weights.size and every weight in weights { weight <= weights[result] }
  claim every earlier in 0..result { weights[earlier] < weights[result] }

  weights.find_max_by(weight => weight) else panic("the root is always in a group")
}

// Names a group in a message, given its nodes.
pub fn describe_group(nodes: [Id]) -> Text {
  match nodes {
    [only] => "node {only}"
    [top, ..] => "the group of {nodes.size} nodes pinned together at node {top}"
    [] => "an empty group"
  }
}
