// Why the search over capacities ends at the lightest pieces, and why spare cuts keep them so.

import ../../src/cut_rules { fits, is_cutting, is_lightest, piece_total, piece_weight, top_of }
import ../../src/groups { starts_just_at }
import ../../src/shape { Node }
import ../../src/shape_rules { group_weight, is_tree, parent_of, unpinned_total }
import ../fewest/greedy { greedy_fits, greedy_is_fewest, groups_must_fit, is_greedy, keeps_cuts }
import ../fewest/loads { cuts_only_lighten, load_of, pieces_fit_when_loads_do }

// No way of making at most `count` pieces meets a limit under `low`.
pub spec fn needs_at_least(nodes: [Node], count: Int, low: Int) -> Bool {
  every other: List<Bool> {
    every limit: Int {
      if is_cutting(nodes, other) and piece_total(other) <= count and fits(nodes, other, limit) {
        limit >= low
      }
    }
  }
}

// These cuts meet any limit from `high` up, unless a group is over it.
pub spec fn needs_at_most(nodes: [Node], starts: [Bool], high: Int) -> Bool {
  every limit: Int {
    if limit >= high and every group in 0..nodes.size { group_weight(nodes, group) <= limit } {
      fits(nodes, starts, limit)
    }
  }
}

pub proof fn first_bounds(nodes: [Node], starts: [Bool], count: Int) {
  require is_tree(nodes)
  claim needs_at_least(nodes, count, 0)
  claim needs_at_most(nodes, starts, nodes.sum(node => node.weight))
}

pub proof fn narrower_bounds(
  nodes: [Node],
  given: [Bool],
  starts: [Bool],
  count: Int,
  capacity: Int,
) {
  require is_tree(nodes), is_cutting(nodes, starts), is_greedy(nodes, given, starts, capacity)
  require starts_just_at(given, [])
  claim needs_at_most(nodes, starts, capacity)
  claim if piece_total(starts) > count { needs_at_least(nodes, count, capacity + 1) }

  prove every other: List<Bool> {
    if is_cutting(nodes, other) and fits(nodes, other, capacity) {
      piece_total(starts) <= piece_total(other)
    }
  } by {
    greedy_is_fewest(nodes, given, starts, other, capacity)
  }
}

pub proof fn bounds_meet(nodes: [Node], starts: [Bool], count: Int, bound: Int) {
  require needs_at_least(nodes, count, bound), needs_at_most(nodes, starts, bound)
  claim is_lightest(nodes, starts, count)

  prove every other: List<Bool> {
    every limit: Int {
      if is_cutting(nodes, other) and fits(nodes, other, limit) {
        every group in 0..nodes.size { group_weight(nodes, group) <= limit }
      }
    }
  } by {
    groups_must_fit(nodes, other, limit)
  }
}

proof fn more_cuts_still_fit(nodes: [Node], fewer: [Bool], more: [Bool], limit: Int) {
  require is_cutting(nodes, fewer),
    is_cutting(nodes, more),
    keeps_cuts(fewer, more),
    fits(nodes, fewer, limit)
  claim fits(nodes, more, limit)

  pieces_fit_when_loads_do(nodes, fewer, limit)
  prove every group in 0..nodes.size { load_of(nodes, more, group) <= limit } by {
    cuts_only_lighten(nodes, fewer, more, group, group + 1)
  }
}

pub proof fn more_cuts_stay_lightest(nodes: [Node], fewer: [Bool], more: [Bool], count: Int) {
  require is_cutting(nodes, fewer),
    is_cutting(nodes, more),
    keeps_cuts(fewer, more),
    is_lightest(nodes, fewer, count)
  claim is_lightest(nodes, more, count)

  prove every limit: Int {
    if fits(nodes, fewer, limit) { fits(nodes, more, limit) }
  } by {
    more_cuts_still_fit(nodes, fewer, more, limit)
  }
}

// The cut above `cut` has been undone, and its parent was in the root's piece.
spec fn is_merged(nodes: [Node], before: [Bool], after: [Bool], cut: Int) -> Bool {
  is_cutting(nodes, before)
    and after.size == before.size
    and 0 < cut < nodes.size
    and before[cut]
    and (every id in 0..nodes.size { after[id] == (before[id] and id != cut) })
    and top_of(nodes, before, parent_of(nodes, cut)) == 0
}

// Merging a piece into a weightless one makes nothing heavier than that piece was.
pub proof fn merging_still_fits(nodes: [Node], before: [Bool], after: [Bool], cut: Int) {
  require is_merged(nodes, before, after, cut)
  require every id in 0..nodes.size { top_of(nodes, before, id) != 0 or nodes[id].weight == 0 }
  claim every limit: Int {
    if fits(nodes, before, limit) { fits(nodes, after, limit) }
  }

  prove every id in 0..nodes.size {
    top = top_of(nodes, before, id)
    top_of(nodes, after, id) == if top == cut { 0 } else { top }
  }

  prove piece_weight(nodes, after, 0) == piece_weight(nodes, before, cut)
}

// There are at most as many pieces as groups, and just as many if every link is cut that may be.
pub proof fn pieces_and_groups(nodes: [Node], starts: [Bool]) {
  require starts.size == nodes.size
  require every id in 0..nodes.size { not (nodes[id].is_pinned and starts[id]) }
  claim piece_total(starts) <= unpinned_total(nodes)
  claim if every id in 0..nodes.size { nodes[id].is_pinned or starts[id] } {
    piece_total(starts) == unpinned_total(nodes)
  }

  decreases nodes.size

  if nodes.size > 0 {
    pieces_and_groups(nodes[..nodes.size - 1], starts[..nodes.size - 1])
  }
}
