// Why cutting the heaviest children first gives the fewest pieces.
//
// Take any other cuts that fit, and that include the given ones. Below each group they cut at least
// as many links as the greedy ones do, and if they cut just as many, they leave the group at least
// as heavy. That passes from children to parents, and at the root it's the whole count.

import ../../src/cut_rules { fits, is_cutting, needs_pieces, nothing_fits, piece_total, starts_at }
import ../../src/groups { hangs_from, starts_just_at }
import ../../src/shape { Node }
import ../../src/shape_rules { group_above, group_weight, is_tree }
import ./loads { attached, load_of, loads_fit, pieces_fit_when_loads_do }

pub spec fn keeps_cuts(fewer: [Bool], more: [Bool]) -> Bool {
  more.size == fewer.size and every id in 0..fewer.size { not fewer[id] or more[id] }
}

// The group is as light as it has to be. Each child whose cut wasn't given had to be cut, if it
// was, and no heavier child was kept.
pub spec fn is_greedy_at(
  nodes: [Node],
  given: [Bool],
  starts: [Bool],
  capacity: Int,
  group: Int,
) -> Bool {
  load_of(nodes, starts, group) <= max(capacity, group_weight(nodes, group))
    and every cut in 0..starts.size {
      if hangs_from(nodes, given, group, cut) and starts[cut] {
        load_of(nodes, starts, group) + load_of(nodes, starts, cut) > capacity
          and every kept in 0..starts.size {
            if group_above(nodes, kept) == group and not starts[kept] {
              load_of(nodes, starts, kept) <= load_of(nodes, starts, cut)
            }
          }
      }
    }
}

pub spec fn is_greedy(nodes: [Node], given: [Bool], starts: [Bool], capacity: Int) -> Bool {
  keeps_cuts(given, starts)
    and every group in 0..nodes.size { is_greedy_at(nodes, given, starts, capacity, group) }
}

// The cuts at and below a group's children, counting only children whose ids are `from` or more.
spec fn cuts_below(nodes: [Node], starts: [Bool], group: Int, from: Int) -> Int {
  decreases max(nodes.size - from, 0)

  if from >= nodes.size { return 0 }
  later = cuts_below(nodes, starts, group, from + 1)
  if group_above(nodes, from) != group { return later }
  later + Int(starts.get(from) == true) + cuts_below(nodes, starts, from, from + 1)
}

spec fn extra_cuts(nodes: [Node], ours: [Bool], other: [Bool], group: Int, from: Int) -> Int {
  cuts_below(nodes, other, group, from) - cuts_below(nodes, ours, group, from)
}

spec fn is_ahead(nodes: [Node], ours: [Bool], other: [Bool], group: Int) -> Bool {
  extra = extra_cuts(nodes, ours, other, group, group + 1)
  extra > 0 or (extra == 0 and load_of(nodes, ours, group) <= load_of(nodes, other, group))
}

// Apart from the given cuts, no child that was cut is lighter than the bar, and none that was kept
// is heavier.
spec fn divides(nodes: [Node], given: [Bool], ours: [Bool], group: Int, bar: Int) -> Bool {
  every child in 0..ours.size {
    if hangs_from(nodes, given, group, child) {
      if ours[child] {
        load_of(nodes, ours, child) >= bar
      } else {
        load_of(nodes, ours, child) <= bar
      }
    }
  }
}

// Each extra cut saves the other cutting at most the bar, and each cut fewer costs it at least
// that.
proof fn a_cut_is_worth_the_bar(
  nodes: [Node],
  given: [Bool],
  ours: [Bool],
  other: [Bool],
  group: Int,
  bar: Int,
  from: Int,
) {
  require ours.size == nodes.size, other.size == nodes.size, 0 <= group < from <= nodes.size
  require keeps_cuts(given, ours), keeps_cuts(given, other)
  require bar >= 0, divides(nodes, given, ours, group, bar)
  require every child in group + 1..nodes.size { is_ahead(nodes, ours, other, child) }
  claim attached(nodes, ours, group, from)
    <= attached(nodes, other, group, from) + bar * extra_cuts(nodes, ours, other, group, from)
  decreases nodes.size - from

  if from < nodes.size {
    a_cut_is_worth_the_bar(nodes, given, ours, other, group, bar, from + 1)
  }
}

// The load of the lightest child that was cut, among the first `end` ids, or else `most`.
spec fn lightest_cut(
  nodes: [Node],
  given: [Bool],
  ours: [Bool],
  group: Int,
  most: Int,
  end: Int,
) -> Int {
  require end <= ours.size
  claim every cut in 0..end {
    if hangs_from(nodes, given, group, cut) and ours[cut] { result <= load_of(nodes, ours, cut) }
  }

  claim result == most or any cut in 0..end {
    hangs_from(nodes, given, group, cut) and ours[cut] and result == load_of(nodes, ours, cut)
  }

  decreases max(end, 0)

  if end <= 0 { return most }
  earlier = lightest_cut(nodes, given, ours, group, most, end - 1)
  if hangs_from(nodes, given, group, end - 1) and ours[end - 1] {
    min(earlier, load_of(nodes, ours, end - 1))
  } else {
    earlier
  }
}

proof fn greedy_stays_ahead(
  nodes: [Node],
  given: [Bool],
  ours: [Bool],
  other: [Bool],
  capacity: Int,
  group: Int,
) {
  require ours.size == nodes.size, other.size == nodes.size, 0 <= group < nodes.size
  require is_greedy(nodes, given, ours, capacity),
    keeps_cuts(given, other),
    loads_fit(nodes, ours, capacity),
    loads_fit(nodes, other, capacity)
  claim is_ahead(nodes, ours, other, group)
  decreases nodes.size - group

  prove every child in group + 1..nodes.size { is_ahead(nodes, ours, other, child) } by {
    greedy_stays_ahead(nodes, given, ours, other, capacity, child)
  }

  spec bar = lightest_cut(nodes, given, ours, group, capacity + 1, nodes.size)

  // So with fewer cuts, the other would leave this group at least a bar heavier, which doesn't fit.
  prove divides(nodes, given, ours, group, bar) and load_of(nodes, ours, group) + bar > capacity
  a_cut_is_worth_the_bar(nodes, given, ours, other, group, bar, group + 1)
}

// The sum of `cuts_below` over the first `end` groups.
spec fn cuts_below_all(nodes: [Node], starts: [Bool], end: Int, from: Int) -> Int {
  decreases max(end, 0)

  if end <= 0 {
    0
  } else {
    cuts_below_all(nodes, starts, end - 1, from) + cuts_below(nodes, starts, end - 1, from)
  }
}

proof fn counted_by_one_group(nodes: [Node], starts: [Bool], end: Int, from: Int) {
  require 0 <= end, 0 <= from <= nodes.size, starts.size == nodes.size
  claim cuts_below_all(nodes, starts, end, from)
    == if from == nodes.size {
      0
    } else {
      cuts_below_all(nodes, starts, end, from + 1)
        + if 0 <= group_above(nodes, from) < end {
          Int(starts[from]) + cuts_below(nodes, starts, from, from + 1)
        } else {
          0
        }
    }

  decreases end

  if end > 0 { counted_by_one_group(nodes, starts, end - 1, from) }
}

proof fn nothing_hangs_from_a_pin(nodes: [Node], starts: [Bool], id: Int, from: Int) {
  require is_tree(nodes), 0 <= id < nodes.size, nodes[id].is_pinned
  claim cuts_below(nodes, starts, id, from) == 0
  decreases max(nodes.size - from, 0)

  if from < nodes.size { nothing_hangs_from_a_pin(nodes, starts, id, from + 1) }
}

proof fn every_cut_is_counted(nodes: [Node], starts: [Bool], from: Int) {
  require is_tree(nodes), is_cutting(nodes, starts), 1 <= from <= nodes.size
  claim cuts_below_all(nodes, starts, from, from) == piece_total(starts[from..])
  decreases nodes.size - from

  counted_by_one_group(nodes, starts, from, from)
  if from < nodes.size {
    every_cut_is_counted(nodes, starts, from + 1)
    if nodes[from].is_pinned { nothing_hangs_from_a_pin(nodes, starts, from, from + 1) }
  }
}

// Greedy cuts fit any limit that's at least the capacity, and that every group fits.
pub proof fn greedy_fits(nodes: [Node], given: [Bool], ours: [Bool], capacity: Int, limit: Int) {
  require is_cutting(nodes, ours), is_greedy(nodes, given, ours, capacity), capacity <= limit
  require every group in 0..nodes.size { group_weight(nodes, group) <= limit }
  claim fits(nodes, ours, limit)

  pieces_fit_when_loads_do(nodes, ours, limit)
}

// No cuts fit a capacity that one of the groups doesn't.
pub proof fn groups_must_fit(nodes: [Node], starts: [Bool], capacity: Int) {
  require is_cutting(nodes, starts), fits(nodes, starts, capacity)
  claim every group in 0..nodes.size { group_weight(nodes, group) <= capacity }

  pieces_fit_when_loads_do(nodes, starts, capacity)
}

pub proof fn greedy_is_fewest(
  nodes: [Node],
  given: [Bool],
  ours: [Bool],
  other: [Bool],
  capacity: Int,
) {
  require is_tree(nodes), is_cutting(nodes, ours), is_greedy(nodes, given, ours, capacity)
  require is_cutting(nodes, other), keeps_cuts(given, other), fits(nodes, other, capacity)
  claim piece_total(ours) <= piece_total(other)

  groups_must_fit(nodes, other, capacity)
  pieces_fit_when_loads_do(nodes, ours, capacity)
  greedy_stays_ahead(nodes, given, ours, other, capacity, 0)
  every_cut_is_counted(nodes, ours, 1)
  every_cut_is_counted(nodes, other, 1)
}

pub proof fn greedy_is_best(nodes: [Node], given: [Bool], ours: [Bool], capacity: Int) {
  require is_tree(nodes), is_cutting(nodes, ours), is_greedy(nodes, given, ours, capacity)
  require every group in 0..nodes.size { group_weight(nodes, group) <= capacity }
  claim fits(nodes, ours, capacity)
  claim every listed: List<Int> {
    if starts_just_at(given, listed) { needs_pieces(nodes, listed, capacity, piece_total(ours)) }
  }

  prove every other: List<Bool> {
    if is_cutting(nodes, other) and keeps_cuts(given, other) and fits(nodes, other, capacity) {
      piece_total(ours) <= piece_total(other)
    }
  } by {
    greedy_is_fewest(nodes, given, ours, other, capacity)
  }
}

pub proof fn heavy_group_never_fits(nodes: [Node], group: Int, capacity: Int) {
  require 0 <= group < nodes.size, group_weight(nodes, group) > capacity
  claim nothing_fits(nodes, [], capacity)

  prove every other: List<Bool> {
    not (is_cutting(nodes, other) and fits(nodes, other, capacity))
  } by {
    if is_cutting(nodes, other) and fits(nodes, other, capacity) {
      groups_must_fit(nodes, other, capacity)
    }
  }
}
