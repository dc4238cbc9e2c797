// Packing a tree into pieces that siblings may share, and whose stubs have a weight.

part of treecut

// A piece has to have room for two stubs, or no index page could shorten a list.
pub data HeavyStub { stub_weight: Weight, capacity: Weight }

HeavyStub is Shown {
  fn text(self) -> Text {
    "a stub weighs {@stub_weight}, which is over half of the capacity of {@capacity}"
  }
}

// These nodes are pinned together, or are just one node. With the least that can stand for their
// children, they need more than the capacity. No group needs more, so `needed` is the least
// capacity that would do.
pub data NoRoom { nodes: List<Id>, needed: Weight, capacity: Weight }

NoRoom is Shown {
  fn text(self) -> Text {
    "{describe_group(@nodes)} needs {@needed} with what stands for its children, "
      + "which is over the capacity of {@capacity}"
  }
}

// Packs a tree into pieces that each weigh at most `capacity`, counting `stub_weight` for each
// stub. Neighboring children may share a piece, so the pieces needn't be connected, and they
// needn't be the fewest. Each piece is at the index of its number, and carries `label`.
pub fn Tree.pack<T: Owned + Copy>(
  self,
  capacity: Weight,
  stub_weight: Weight,
  label: Str? = none,
) -> List<Piece<T>> fails HeavyStub | NoRoom {
  claim fails HeavyStub == (2 * stub_weight > capacity)
  claim if fails HeavyStub(refusal) {
    refusal.stub_weight == stub_weight and refusal.capacity == capacity
  }

  claim succeeds
    == (2 * stub_weight <= capacity and every group in 0..@nodes.size {
      shape.group_need(@nodes, group, stub_weight) <= capacity
    })

  claim if fails NoRoom(named) {
    named.capacity == capacity
      and named.needed > capacity
      and names_neediest_group(@nodes, stub_weight, named)
  }

  if stub_weight > capacity - stub_weight { fail HeavyStub { stub_weight, capacity } }

  children = @children()
  members = Groups.of(@nodes).all_members()
  needs = group_needs(@nodes, children, members, stub_weight)
  neediest = needs.find_max_by(need => need) else panic("the root is always in a group")
  prove every group in 0..@nodes.size {
    shape.group_need(@nodes, group, stub_weight) <= needs[neediest]
  }

  if needs[neediest] > capacity {
    fail NoRoom { nodes: members[neediest], needed: needs[neediest], capacity }
  }

  plan = plan_pages(@nodes, children, members, Limits { capacity, stub: stub_weight })
  with_label(@lay_out(children, plan), label)
}

// A page that has been given a number, with the node whose children it holds.
data Page { parent: Id, stub: Entry }

// Makes a piece for the root, and one for each page. They're numbered as their stubs are met.
fn Tree.lay_out<T: Owned + Copy>(self, children: [List<Id>], plan: Plan) -> List<Piece<T>> {
  var pages = List<Page>()
  nodes = @gather([root], children, plan, edit pages)
  var pieces: List<Piece<T>> = [Piece { number: 0, parent: none, weight: plan.loads[root], nodes }]
  while pieces.size <= pages.size {
    page = pages[pieces.size - 1]
    pieces.push(@piece_for(page, pieces.size, children, plan, edit pages))
  }

  pieces
}

fn Tree.piece_for<T: Owned + Copy>(
  self,
  page: Page,
  number: Size,
  children: [List<Id>],
  plan: Plan,
  edit pages: List<Page>,
) -> Piece<T> {
  Page { parent, stub } = page
  entries = stub.page else panic("only a stub is given a number")
  siblings = children[parent]

  var ids = List<Id>()
  run = Run {
    first: siblings[stub.from],
    last: siblings[stub.to - 1],
    count: stub.to - stub.from,
    children: link(parent, siblings, entries.value, edit ids, edit pages),
  }

  nodes = @gather(ids, children, plan, edit pages)
  Piece { number, parent, weight: stub.weight, nodes, run: Box.of(run) }
}

// Lists these nodes, and then all that are below them in the same piece.
fn Tree.gather<T: Owned + Copy>(
  self,
  take ids: List<Id>,
  children: [List<Id>],
  plan: Plan,
  edit pages: List<Page>,
) -> List<PieceNode<T>> {
  var nodes = List<PieceNode<T>>()
  while nodes.size < ids.size {
    id = ids[nodes.size]
    nodes.push(PieceNode {
      id,
      value: @values[id],
      weight: @nodes[id].weight,
      is_pinned: @nodes[id].is_pinned,
      children: link(id, children[id], plan.lists[id], edit ids, edit pages),
    })
  }

  nodes
}

// Turns entries into links. A child that's there joins the piece's `ids`, and a page joins `pages`,
// where piece 1 is the first.
fn link(
  parent: Id,
  siblings: [Id],
  entries: [Entry],
  edit ids: List<Id>,
  edit pages: List<Page>,
) -> List<Child> {
  var links = List<Child>()
  for entry in entries {
    if entry.page is none {
      links.push(:here(ids.size))
      ids.push(siblings[entry.from])
    } else {
      pages.push(Page { parent, stub: entry })
      links.push(:run(pages.size, entry.to - entry.from))
    }
  }

  links
}
