// Chooses the fewest cuts that keep every piece within a capacity, by Kundu and Misra's method.
//
// Cuts are written as a list `starts`, indexed by Id, that says which nodes start a piece. The root
// always does, and any other node does if the link to its parent is cut.

import ./groups { Groups }
import ./shape { Id, Weight }

// A group that's over the capacity by itself gets a piece with no other weight in it.
pub fn fewest_cuts(groups: Groups, capacity: Weight) -> List<Bool> {
  size = groups.weights.size
  var starts = List.filled(size, false)
  starts[0] = true

  // A group's load is its own weight, and that of all that's still attached below it.
  var loads = List.filled(size, Weight(0))
  for group in reverse 0..size {
    loads[group] = shed(groups.weights[group], groups.children[group], loads, capacity, edit starts)
  }

  starts
}

// Cuts off a group's children until its load fits, and returns that load. Taking the heaviest first
// needs the fewest cuts here, and leaves the least for the groups above to carry.
fn shed(
  weight: Weight,
  children: [Id],
  loads: [Weight],
  capacity: Weight,
  edit starts: [Bool],
) -> Weight {
  var load = weight + children.sum(child => loads[child])
  if load <= capacity { return load }

  var heaviest_first = copy children
  heaviest_first.sort_by_int(child => -loads[child])
  for child in heaviest_first {
    if load <= capacity or loads[child] == 0 { break }
    starts[child] = true
    load -= loads[child]
  }

  load
}
