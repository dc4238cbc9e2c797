// Making the pieces that a plan describes, from the root downward.

part of treecut

// A page that has been given a number, with the node whose children it holds.
data Page { parent: Id, stub: Entry }

// Makes a piece for the root, and one for each page. They're numbered as their stubs are met.
fn Tree.lay_out<T: Owned + Copy>(self, children: [List<Id>], plan: Plan) -> List<Piece<T>> {
  proved require pending.is_plan(@nodes, plan) and are_children(@nodes, children)
  claim never panics
  claim terminates
  claim is_packing_of(self, result, plan.limits.capacity, plan.limits.stub)
  claim record_size(self, result)
  claim every piece in result {
    is_frugal(result, piece, plan.limits.capacity, plan.limits.stub)
  }

  var pages = List<Page>()
  proof pending.top_holds_its_load(@nodes, plan, root)
  nodes = @gather([root], children, plan, edit pages)
  var pieces: List<Piece<T>> = [
    Piece { number: 0, parent: none, weight: plan.loads[root], nodes, tree_size: @nodes.size },
  ]

  prove is_laid(self, plan, pieces[0], pages)
  while pieces.size <= pages.size {
    invariant are_laid(self, plan, pieces, pages) and record_size(self, pieces)
    decreases work_of_pages(@nodes, plan, pages[pieces.size - 1..])

    spec before = pages
    piece = @piece_for(pieces.size, children, plan, edit pages)
    proof lay_one_more(self, plan, pieces, piece, before, pages)
    pieces.push(piece)
  }

  proof laid_is_a_packing(self, plan, pieces, pages)
  pieces
}

// Makes the piece with this number, and adds the pages that its stubs lead to.
fn Tree.piece_for<T: Owned + Copy>(
  self,
  number: Size,
  children: [List<Id>],
  plan: Plan,
  edit pages: List<Page>,
) -> Piece<T> {
  proved require pending.is_plan(@nodes, plan) and are_children(@nodes, children)
  proved require 0 < number <= pages.size and are_pages(@nodes, plan, pages)
  claim never panics
  claim terminates
  claim grows_into(old pages, pages) and are_pages(@nodes, plan, pages)
  claim result.number == number and result.tree_size is none and is_laid(self, plan, result, pages)
  claim every later: Size {
    if old pages.size < later <= pages.size { holds_page(result, pages[later - 1].parent, later) }
  }

  claim work_of_pages(@nodes, plan, pages[number..])
    < work_of_pages(@nodes, plan, (old pages)[number - 1..])

  Page { parent, stub } = copy pages[number - 1]
  proof pending.page_is_part(@nodes, plan, parent, stub)
  entries = stub.page else panic("only a stub is given a number")
  proof pending.page_hands_on(@nodes, plan, parent, stub, entries.value)
  siblings = children[parent]

  var ids = List<Id>()
  links = link(parent, siblings, entries.value, edit ids, edit pages)
  proof links_hand_on(@nodes, plan, parent, entries.value, links)
  spec listed = pages
  spec first = ids.size
  prove every index in 0..first { links.has(:here(index)) }
  nodes = @gather(ids, children, plan, edit pages)
  prove every index in first..nodes.size {
    any node in nodes { node.children.has(:here(index)) }
  }

  prove mirrors(links, entries.value, parent, siblings, ids_of(nodes), pages)
  proof pages_add_work(@nodes, plan, old pages, listed, number)
  proof pages_add_work(@nodes, plan, listed, pages, number)
  prove identical(listed[old pages.size..], pages_in(entries.value, parent))
  prove work_of_pages(@nodes, plan, (old pages)[number - 1..])
    == pending.page_work(@nodes, plan, parent, stub)
      + work_of_pages(@nodes, plan, (old pages)[number..])

  run = Run {
    first: siblings[stub.from],
    last: siblings[stub.to - 1],
    count: stub.to - stub.from,
    children: links,
  }

  Piece { number, parent, weight: stub.weight, nodes, run: Box.of(run) }
}

// Lists these nodes, and then all that are below them in the same piece.
fn Tree.gather<T: Owned + Copy>(
  self,
  take ids: List<Id>,
  children: [List<Id>],
  plan: Plan,
  edit pages: List<Page>,
) -> List<PieceNode<T>> {
  spec weight = weight_of_ids(@nodes, plan, old ids)
  spec work = work_of_ids(@nodes, plan, old ids)

  proved require pending.is_plan(@nodes, plan) and are_children(@nodes, children)
  proved require every id in ids { id < @nodes.size and not @nodes[id].is_pinned }
  proved require are_pages(@nodes, plan, pages)
  claim never panics
  claim terminates
  claim (old ids).is_prefix_of(ids_of(result))
  claim has_gathered(self, plan, result, old ids.size, ids_of(result), old pages, pages)
  claim every node in result { load_around(@nodes, plan, node.id) <= weight }
  claim nodes_weight(result, plan.limits.stub) == weight
  claim work_of_pages(@nodes, plan, pages[old pages.size..]) <= work

  prove every id in ids { load_around(@nodes, plan, id) <= weight } by {
    pending.top_holds_its_load(@nodes, plan, id)
  }

  var nodes = List<PieceNode<T>>()
  while nodes.size < ids.size {
    invariant (old ids).is_prefix_of(ids) and ids_of(nodes).is_prefix_of(ids)
    invariant has_gathered(self, plan, nodes, old ids.size, ids, old pages, pages)
    invariant every id in ids { id < @nodes.size and load_around(@nodes, plan, id) <= weight }
    invariant nodes_weight(nodes, plan.limits.stub) + weight_of_ids(@nodes, plan, ids[nodes.size..])
      == weight
    invariant work_of_pages(@nodes, plan, pages[old pages.size..])
        + work_of_ids(@nodes, plan, ids[nodes.size..])
      <= work
    decreases work_of_ids(@nodes, plan, ids[nodes.size..])

    id = ids[nodes.size]
    spec ids_before = ids
    spec pages_before = pages
    proof pending.node_hands_on(@nodes, plan, id)
    proof ids_move_on(@nodes, plan, ids, nodes.size, pending.ids_in(plan.lists[id], children[id]))
    prove pending.held(@nodes, plan, id) <= weight and load_around(@nodes, plan, id) <= weight
    prove every child in pending.ids_in(plan.lists[id], children[id]) {
      child < @nodes.size and load_around(@nodes, plan, child) <= weight
    }

    node = PieceNode {
      id,
      value: @values[id],
      weight: @nodes[id].weight,
      is_pinned: @nodes[id].is_pinned,
      children: link(id, children[id], plan.lists[id], edit ids, edit pages),
    }

    proof links_hand_on(@nodes, plan, id, plan.lists[id], node.children)
    proof gather_one_more(
      self,
      plan,
      nodes,
      node,
      old ids.size,
      ids_before,
      ids,
      old pages,
      pages_before,
      pages,
    )
    proof pages_add_work(@nodes, plan, pages_before, pages, old pages.size)
    prove identical(pages[pages_before.size..], pages_in(plan.lists[id], id))
    nodes.push(node)
  }

  prove ids_of(nodes) == ids
  nodes
}

// Turns entries into links. A child that's there joins the piece's `ids`, and a page joins `pages`,
// where piece 1 is the first.
fn link(
  parent: Id,
  siblings: [Id],
  entries: [Entry],
  edit ids: List<Id>,
  edit pages: List<Page>,
) -> List<Child> {
  proved require every entry in entries { entry.from < entry.to <= siblings.size }
  claim never panics
  claim ids == old ids + pending.ids_in(entries, siblings)
  claim identical(pages, old pages + pages_in(entries, parent))
  claim mirrors(result, entries, parent, siblings, ids, pages)
  claim adds_links(result, old ids.size, ids.size, old pages.size, pages.size)

  var links = List<Child>()
  for entry in entries {
    if entry.page is none {
      links.push(:here(ids.size))
      ids.push(siblings[entry.from])
    } else {
      pages.push(Page { parent, stub: entry })
      links.push(:run(pages.size, entry.to - entry.from))
    }
  }

  links
}
