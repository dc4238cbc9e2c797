// Chooses the fewest cuts that keep every piece within a capacity, by Kundu and Misra's method.
// The result says which nodes start a piece, as `cut_rules.is_cutting` describes.

import ../proofs/fewest/greedy { is_greedy }
import ../proofs/fewest/settling {
  has_no_repeats, is_settled_from, is_shed, kept_load, load_is_an_int, rest_are_kept,
  settle_one_more,
}
import ./cut_rules { is_cutting }
import ./groups { Groups }
import ./shape { Id, Weight, max_weight }

// It adds to the cuts that are given. A group that's over the capacity by itself gets a piece with
// no other weight in it.
pub fn fewest_cuts(groups: Groups, capacity: Weight) -> List<Bool> {
  spec nodes = groups.nodes
  spec given = groups.given

  proved require is_cutting(nodes, given)
  claim never panics
  claim is_cutting(nodes, result) and is_greedy(nodes, given, result, capacity)

  size = groups.weights.size
  var starts = copy groups.given

  // A group's load is its own weight, and that of all that's still attached below it.
  var loads = List.filled(size, Weight(0))
  for group in reverse 0..size {
    // The groups below are done, so the loads of this one's children are final.
    invariant is_settled_from(nodes, given, starts, loads, capacity, group)

    spec before = starts
    proof load_is_an_int(nodes, given, starts, loads, capacity, group)
    load = shed(groups.weights[group], groups.children[group], loads, capacity, edit starts)
    proof settle_one_more(nodes, given, before, starts, loads, capacity, group, load)
    loads[group] = load
  }

  starts
}

// Cuts off a group's children until its load fits, and returns that load. Taking the heaviest first
// needs the fewest cuts here, and leaves the least for the groups above to carry.
fn shed(
  weight: Weight,
  children: [Id],
  loads: [Weight],
  capacity: Weight,
  edit starts: [Bool],
) -> Weight {
  proved require loads.size == starts.size and has_no_repeats(children)
  proved require every child in children { child < starts.size and not starts[child] }
  proved require weight + children.sum(child => loads.get(child) else 0) <= max_weight
  claim never panics
  claim is_shed(weight, children, loads, capacity, old starts, starts, result)

  var load = weight + children.sum(child => loads[child])
  if load <= capacity { return load }

  var heaviest_first = copy children
  heaviest_first.sort_by_int(child => -loads[child])
  prove has_no_repeats(heaviest_first)
  spec var cut_count = 0
  for at, child in heaviest_first {
    invariant every rank, ranked in heaviest_first { starts[ranked] == (rank < at) }

    // The load is what hasn't been cut yet, and the last cut was needed.
    invariant load == weight + heaviest_first[at..].sum(kept => loads[kept])
    invariant at == 0 or load + loads[heaviest_first[at - 1]] > capacity

    if load <= capacity or loads[child] == 0 { break }
    starts[child] = true
    load -= loads[child]
    spec cut_count += 1
  }

  proof rest_are_kept(heaviest_first, loads, starts, cut_count)

  // The children that are kept weigh the same in either order.
  prove load == weight + kept_load(heaviest_first, loads, starts)
  prove kept_load(heaviest_first, loads, starts) == kept_load(children, loads, starts)
  load
}
