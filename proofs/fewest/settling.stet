// Why the loop in `fewest_cuts` leaves every group greedy.

import ../../src/cut_rules { is_cutting, piece_weight }
import ../../src/groups { groups_below }
import ../../src/shape { Node, Weight }
import ../../src/shape_rules { group_above, group_weight, has_int_total }
import ./greedy { is_greedy_at, keeps_cuts }
import ./loads { attached, children_come_later, cuts_only_lighten, load_fits, load_of }

pub spec fn has_no_repeats(ids: [Int]) -> Bool {
  every j in 0..ids.size {
    every i in 0..j { ids[i] != ids[j] }
  }
}

pub spec fn kept_load(children: [Int], loads: [Weight], starts: [Bool]) -> Int {
  children.sum(child => if starts.get(child) == true { 0 } else { loads.get(child) else 0 })
}

// If just the first `count` children are cut, the kept load is that of the rest.
pub proof fn rest_are_kept(children: [Int], loads: [Weight], starts: [Bool], count: Int) {
  require 0 <= count <= children.size, loads.size == starts.size
  require every rank, child in children {
    0 <= child < starts.size and starts[child] == (rank < count)
  }

  claim kept_load(children, loads, starts) == children[count..].sum(kept => loads[kept])
}

// What `shed` does, in terms of its own arguments.
pub spec fn is_shed(
  weight: Int,
  children: [Int],
  loads: [Weight],
  capacity: Int,
  before: [Bool],
  after: [Bool],
  load: Int,
) -> Bool {
  after.size == before.size
    and loads.size == before.size
    and (every child in children { 0 <= child < after.size })
    and (every id in 0..after.size { children.has(id) or after[id] == before[id] })
    and load == weight + kept_load(children, loads, after)
    and load <= max(capacity, weight)
    and every cut in children {
      if after[cut] {
        load + loads[cut] > capacity
          and every kept in children { after[kept] or loads[kept] <= loads[cut] }
      }
    }
}

// The groups from `first` on are done, and an earlier one's children have only the given cuts.
pub spec fn is_settled_from(
  nodes: [Node],
  given: [Bool],
  starts: [Bool],
  loads: [Weight],
  capacity: Int,
  first: Int,
) -> Bool {
  is_cutting(nodes, starts)
    and keeps_cuts(given, starts)
    and loads.size == nodes.size
    and first >= 0
    and (every id in 0..nodes.size {
      if 0 <= group_above(nodes, id) < first { starts[id] == given[id] }
    })
    and (every group in first..nodes.size { loads[group] == load_of(nodes, starts, group) })
    and every group in first..nodes.size { is_greedy_at(nodes, given, starts, capacity, group) }
}

proof fn kept_load_is_attached(
  nodes: [Node],
  given: [Bool],
  starts: [Bool],
  loads: [Weight],
  group: Int,
  end: Int,
) {
  require loads.size == nodes.size, 0 <= group, 0 <= end <= nodes.size, keeps_cuts(given, starts)
  require every child in group + 1..nodes.size { loads[child] == load_of(nodes, starts, child) }
  claim kept_load(groups_below(nodes, given, group, end), loads, starts)
      + attached(nodes, starts, group, end)
    == attached(nodes, starts, group, 0)
  decreases end

  if end > 0 {
    kept_load_is_attached(nodes, given, starts, loads, group, end - 1)
  }
}

// Before a group sheds any children, its load is at most the whole tree's weight.
pub proof fn load_is_an_int(
  nodes: [Node],
  given: [Bool],
  starts: [Bool],
  loads: [Weight],
  capacity: Int,
  group: Int,
) {
  require has_int_total(nodes), 0 <= group < nodes.size
  require is_settled_from(nodes, given, starts, loads, capacity, group + 1)

  spec children = groups_below(nodes, given, group, nodes.size)
  claim group_weight(nodes, group) + children.sum(child => loads.get(child) else 0)
    <= Int.max_value()

  total = nodes.sum(node => node.weight)
  load_fits(nodes, starts, total, group)
  kept_load_is_attached(nodes, given, starts, loads, group, nodes.size)
  children_come_later(nodes, starts, group, 0)
}

pub proof fn settle_one_more(
  nodes: [Node],
  given: [Bool],
  before: [Bool],
  after: [Bool],
  loads: [Weight],
  capacity: Int,
  group: Int,
  load: Weight,
) {
  require 0 <= group < nodes.size, is_settled_from(nodes, given, before, loads, capacity, group + 1)
  require is_shed(
    group_weight(nodes, group),
    groups_below(nodes, given, group, nodes.size),
    loads,
    capacity,
    before,
    after,
    load,
  )
  claim is_settled_from(nodes, given, after, loads.with_item_at(group, load), capacity, group)

  // The new cuts are all above the groups that were done, so those stay as they were.
  prove every done in group + 1..nodes.size {
    load_of(nodes, after, done) == load_of(nodes, before, done)
  } by {
    cuts_only_lighten(nodes, before, after, done, done + 1)
    cuts_only_lighten(nodes, after, before, done, done + 1)
  }

  kept_load_is_attached(nodes, given, after, loads, group, nodes.size)
  children_come_later(nodes, after, group, 0)
  prove is_greedy_at(nodes, given, after, capacity, group)
}
