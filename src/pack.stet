// Packing a tree into pieces that siblings may share, and whose stubs have a weight.

part of treecut

// A piece has to have room for two stubs, or no index page could shorten a list.
pub data HeavyStub { stub_weight: Weight, capacity: Weight }

HeavyStub is Shown {
  fn text(self) -> Text {
    "a stub weighs {@stub_weight}, which is over half of the capacity of {@capacity}"
  }
}

// These nodes are pinned together, or are just one node. With the least that can stand for their
// children, they need more than the capacity. No group needs more, so `needed` is the least
// capacity that would do.
pub data NoRoom { nodes: List<Id>, needed: Weight, capacity: Weight }

NoRoom is Shown {
  fn text(self) -> Text {
    "{describe_group(@nodes)} needs {@needed} with what stands for its children, "
      + "which is over the capacity of {@capacity}"
  }
}

// Packs a tree into pieces that each weigh at most `capacity`, counting `stub_weight` for each
// stub. Neighboring children may share a piece, so the pieces needn't be connected, and they
// needn't be the fewest. Each piece is at the index of its number, and carries `label`.
pub fn Tree.pack<T: Owned + Copy>(
  self,
  capacity: Weight,
  stub_weight: Weight,
  label: Str? = none,
) -> List<Piece<T>> fails HeavyStub | NoRoom {
  claim never panics
  claim terminates
  claim if succeeds { is_packing_of(self, result, capacity, stub_weight) }
  claim if succeeds { record_size(self, result) }
  claim if succeeds {
    every piece in result {
      is_frugal(result, piece, capacity, stub_weight) and piece.label == label
    }
  }

  claim fails HeavyStub == (2 * stub_weight > capacity)
  claim if fails HeavyStub(refusal) {
    refusal.stub_weight == stub_weight and refusal.capacity == capacity
  }

  claim succeeds
    == (2 * stub_weight <= capacity and every group in 0..@nodes.size {
      need_rules.group_need(@nodes, group, stub_weight) <= capacity
    })

  claim if fails NoRoom(named) {
    named.capacity == capacity
      and named.needed > capacity
      and names_neediest_group(@nodes, stub_weight, named)
  }

  if stub_weight > capacity - stub_weight { fail HeavyStub { stub_weight, capacity } }

  children = @children()
  members = Groups.of(@nodes).all_members()
  needs = group_needs(@nodes, children, members, stub_weight)
  neediest = first_heaviest(needs)
  prove every group in 0..@nodes.size {
    need_rules.group_need(@nodes, group, stub_weight) <= needs[neediest]
  }

  if needs[neediest] > capacity {
    fail NoRoom { nodes: members[neediest], needed: needs[neediest], capacity }
  }

  plan = plan_pages(@nodes, children, members, Limits { capacity, stub: stub_weight })
  with_label(@lay_out(children, plan), label)
}
