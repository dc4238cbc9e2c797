// Makes one call on a large tree, several times over, for test/peak_memory.sh. It prints the size
// of the answer, and the process's peak memory in MB.

import treecut { Tree, Weight, join }
import unix { Process }
import ./large_trees { Shape, tree_of }

type Call = split | split_at | split_into | pack | join

// `limit` is a capacity, or the number of pieces for `split_into`.
fn size_of_answer(call: Call, tree: Tree<Int>, limit: Weight) -> Size {
  match call {
    :split => tree.split(limit).size
    :split_at => tree.split_at([1, 2], limit).size
    :split_into => tree.split_into(limit).size
    :pack => tree.pack(limit, stub_weight: 8).size
    // A split peaks lower than joining its pieces does. Packing would hide the join.
    :join => join(tree.split(limit)).nodes.size
  }
}

fn main() {
  [call_name, limit_text, shape_name, times_text] =
    Env.args() else panic("usage: one_call CALL LIMIT SHAPE TIMES")
  call = Call.from_name(call_name) else panic("there's no such call")
  limit = Weight(limit_text.to_int() else panic("the limit is a number"))
  tree = tree_of(Shape.from_name(shape_name) else panic("there's no such shape"))
  times = times_text.to_int() else panic("the times are a number")

  var answer_size = 0
  for _ in 0..times { answer_size = size_of_answer(call, tree, limit) }

  :ok(_, _, peak_bytes) = Process.resource_usage() else panic("the system gives no peak")
  Console.print("{answer_size} {peak_bytes >> 20}")
}
