// Chooses the cuts for an exact number of pieces, so that the heaviest is as light as possible.

import ../proofs/balanced/search {
  bounds_meet, first_bounds, merging_still_fits, more_cuts_stay_lightest, narrower_bounds,
  needs_at_least, needs_at_most, pieces_and_groups,
}
import ../proofs/fewest/greedy { keeps_cuts }
import ./cut_rules { fits, is_cutting, is_lightest, piece_total, top_of }
import ./fewest { fewest_cuts }
import ./groups { Groups, starts_just_at }
import ./shape { Id, Node, Weight }
import ./shape_rules { has_int_total, is_tree, unpinned_total }

pub fn balanced_cuts(nodes: [Node], count: Int) -> List<Bool> {
  proved require is_tree(nodes) and has_int_total(nodes) and 1 <= count <= unpinned_total(nodes)
  claim never panics
  claim is_cutting(nodes, result) and piece_total(result) == count
  claim is_lightest(nodes, result, count)

  var starts = tightest_cuts(Groups.of(nodes), count)
  spec tightest = starts

  // Ties can leave pieces to spare. Another cut never makes a piece heavier, so any link would do,
  // but halving the heaviest pieces evens them out best. Only weights of 0 make that too few.
  if piece_count(starts) < count {
    add_cuts(nodes, halving_links(nodes, starts), count, edit starts)
  }

  if piece_count(starts) < count {
    every_link: List<Id> = List.filled_by(nodes.size, id => id)
    add_cuts(nodes, every_link, count, edit starts)
    proof pieces_and_groups(nodes, starts)
  }

  proof more_cuts_stay_lightest(nodes, tightest, starts, count)
  starts
}

fn piece_count(starts: [Bool]) -> Size { starts.count(is_start => is_start) }

// Searches for the least capacity that needs at most `count` pieces. The search goes on below the
// weight of the heaviest group, so that one huge node doesn't leave all the other pieces uneven.
fn tightest_cuts(groups: Groups, count: Int) -> List<Bool> {
  spec nodes = groups.nodes

  proved require count >= 1 and starts_just_at(groups.given, [])
  claim never panics
  claim is_cutting(nodes, result) and piece_total(result) <= count
  claim is_lightest(nodes, result, count)

  // With `sum` here, a caller's `must not panic` can't rule out an overflow.
  var low: Weight = 0, high: Weight = 0
  for node in groups.nodes { high += node.weight }

  var best = List.filled(groups.nodes.size, false)
  best[0] = true
  proof first_bounds(nodes, best, count)
  while low < high {
    // Nothing can meet a limit under `low`, and `best` meets `high` if every group does.
    invariant needs_at_least(nodes, count, low) and needs_at_most(nodes, best, high)

    capacity = low + (high - low) / 2
    var starts = fewest_cuts(groups, capacity)
    proof narrower_bounds(nodes, groups.given, starts, count, capacity)
    merge_weightless_root(groups.nodes, edit starts)
    if piece_count(starts) <= count {
      best = starts
      high = capacity
    } else {
      low = capacity + 1
    }
  }

  proof bounds_meet(nodes, best, count, low)
  best
}

// A group that's over the capacity is cut from its parent even if there's no weight above it. That
// wastes a piece, so this gives a weightless piece 0 its first child piece. No other piece can be
// weightless, since `fewest_cuts` never cuts off a load of 0.
fn merge_weightless_root(nodes: [Node], edit starts: [Bool]) {
  proved require is_tree(nodes) and is_cutting(nodes, starts)
  claim never panics
  claim is_cutting(nodes, starts) and piece_total(starts) <= piece_total(old starts)
  claim every limit: Int {
    if fits(nodes, old starts, limit) { fits(nodes, starts, limit) }
  }

  var is_with_root = List<Bool>()
  for id, node in nodes {
    invariant is_with_root.size == id and every done in 0..id {
      is_with_root[done] == (top_of(nodes, starts, done) == 0)
        and (not is_with_root[done] or nodes[done].weight == 0)
    }

    is_inside = if node.parent is some(parent) {
      is_with_root[parent] and not starts[id]
    } else {
      true
    }

    if is_inside and node.weight > 0 { return }
    is_with_root.push(is_inside)
  }

  first_cut = is_with_root.find(false) else return
  spec before = starts
  starts[first_cut] = false
  proof merging_still_fits(nodes, before, starts, first_cut)
}

// Cuts those of the links that it may, in their order, until there are `count` pieces. A link goes
// by the id of its lower node.
fn add_cuts(nodes: [Node], links: [Id], count: Int, edit starts: [Bool]) {
  proved require is_cutting(nodes, starts) and piece_total(starts) <= count
  proved require every link in links { link < nodes.size }
  claim never panics
  claim is_cutting(nodes, starts)
    and keeps_cuts(old starts, starts)
    and piece_total(starts) <= count
  claim piece_total(starts) == count or every link in links {
    link < nodes.size and (nodes[link].is_pinned or starts[link])
  }

  var made = piece_count(starts)
  for link in links {
    invariant made == piece_total(starts) and made <= count

    if made >= count { return }
    if starts[link] or nodes[link].is_pinned { continue }
    starts[link] = true
    made += 1
  }
}

// A way to cut a piece in two.
data Halving { link: Id, lighter_half: Weight, whole: Weight }

// Finds the link that divides each piece most evenly, and lists them from the heaviest piece down.
// It leaves out a piece that can't be divided into two that both have weight.
fn halving_links(nodes: [Node], starts: [Bool]) -> List<Id> {
  proved require is_tree(nodes) and has_int_total(nodes) and starts.size == nodes.size
  claim never panics
  claim every link in result { link < nodes.size }

  var loads = nodes.map(node => node.weight)
  for id, node in reverse nodes {
    invariant loads.size == nodes.size and loads[..id].sum() <= Int.max_value()

    if node.parent is some(parent) and not starts[id] { loads[parent] += loads[id] }
  }

  var halvings = List<Halving>(), piece_of = List<Size>()
  for id, node in nodes {
    invariant piece_of.size == id and every piece in piece_of { piece < halvings.size }
    invariant every halving in halvings { halving.link < nodes.size }

    if node.parent is some(parent) and not starts[id] {
      piece_of.push(piece_of[parent])
    } else {
      piece_of.push(halvings.size)
      halvings.push(Halving { link: id, lighter_half: 0, whole: loads[id] })
    }

    edit best = halvings[piece_of[id]]
    lighter_half = min(loads[id], best.whole - loads[id])
    if not node.is_pinned and lighter_half > best.lighter_half {
      best = Halving { link: id, lighter_half, whole: best.whole }
    }
  }

  halvings.retain(halving => halving.lighter_half > 0)
  halvings.sort_by(halving => -halving.whole)
  halvings.map(halving => halving.link)
}
