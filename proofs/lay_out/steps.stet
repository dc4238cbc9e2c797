// What `lay_out` makes of a plan, one list and one piece at a time.

part of treecut

// Each link is its entry's: `ids` are the piece's nodes, and piece 1 is the first of the `pages`.
spec fn mirrors(
  links: [Child],
  entries: [Entry],
  parent: Id,
  siblings: [Int],
  ids: [Int],
  pages: [Page],
) -> Bool {
  links.size == entries.size and every at, link in links {
    entry = entries[at]
    match link {
      :here(index) => entry.page is none
        and index < ids.size
        and entry.from < siblings.size
        and ids[index] == siblings[entry.from]
      :stub(_) => false
      :run(number, count) => entry.page is not none
        and count == entry.to - entry.from
        and 0 < number <= pages.size
        and pages[number - 1].parent == parent
        and identical(pages[number - 1].stub, entry)
    }
  }
}

spec fn grows_into(before: [Page], after: [Page]) -> Bool {
  before.size <= after.size and every at, page in before { identical(after[at], page) }
}

spec fn are_pages(nodes: [Node], plan: Plan, pages: [Page]) -> Bool {
  every page in pages { pending.is_page(nodes, plan, page.parent, page.stub) }
}

spec fn work_of_pages(nodes: [Node], plan: Plan, pages: [Page]) -> Int {
  claim result >= 0

  pages.sum(page => pending.page_work(nodes, plan, page.parent, page.stub))
}

spec fn work_of_ids(nodes: [Node], plan: Plan, ids: [Int]) -> Int {
  claim result >= 0

  ids.sum(id => pending.work(nodes, plan, id))
}

spec fn weight_of_ids(nodes: [Node], plan: Plan, ids: [Int]) -> Int {
  claim result >= 0

  ids.sum(id => pending.held(nodes, plan, id))
}

// One id leaves the front of the queue, and some more join its back.
proof fn ids_move_on(nodes: [Node], plan: Plan, ids: [Int], done: Int, more: [Int]) {
  require 0 <= done < ids.size
  claim work_of_ids(nodes, plan, ids[done..]) + work_of_ids(nodes, plan, more)
    == pending.work(nodes, plan, ids[done]) + work_of_ids(nodes, plan, (ids + more)[done + 1..])
  claim weight_of_ids(nodes, plan, ids[done..]) + weight_of_ids(nodes, plan, more)
    == pending.held(nodes, plan, ids[done]) + weight_of_ids(nodes, plan, (ids + more)[done + 1..])
  claim pending.held(nodes, plan, ids[done]) <= weight_of_ids(nodes, plan, ids[done..])
}

proof fn pages_add_work(nodes: [Node], plan: Plan, before: [Page], after: [Page], from: Int) {
  require grows_into(before, after), 0 <= from <= before.size
  claim work_of_pages(nodes, plan, after[from..])
    == work_of_pages(nodes, plan, before[from..]) + work_of_pages(nodes, plan, after[before.size..])
}

spec fn ids_of<T: Owned>(nodes: [PieceNode<T>]) -> [Int] { nodes.map(node => Int(node.id)) }

// The node is the tree's, and has the plan's list.
spec fn is_laid_node<T: Owned>(
  tree: Tree<T>,
  plan: Plan,
  node: PieceNode<T>,
  ids: [Int],
  pages: [Page],
) -> Bool {
  node.id < tree.nodes.size
    and node.id < plan.lists.size
    and identical(node.value, tree.values[node.id])
    and node.weight == tree.nodes[node.id].weight
    and node.is_pinned == tree.nodes[node.id].is_pinned
    and mirrors(
      node.children,
      plan.lists[node.id],
      node.id,
      pending.siblings_of(tree.nodes, node.id),
      ids,
      pages,
    )
}

spec fn load_around(nodes: [Node], plan: Plan, id: Int) -> Int {
  plan.loads.get(group_of(nodes, id)) else 0
}

// The piece is the root's or its page's, and weighs at least as much as each of its groups.
spec fn is_laid<T: Owned>(tree: Tree<T>, plan: Plan, piece: Piece<T>, pages: [Page]) -> Bool {
  (every node in piece.nodes {
    is_laid_node(tree, plan, node, ids_of(piece.nodes), pages)
      and load_around(tree.nodes, plan, node.id) <= piece.weight
  })
    and has_only_later_stubs(piece)
    and piece.weight == packed_weight(piece, plan.limits.stub)
    and piece.weight <= plan.limits.capacity
    and (every index, _ in piece.nodes {
      (index == 0 and piece.number == 0)
        or (any node in piece.nodes { node.children.has(:here(index)) })
        or (piece.run is some(run) and run.children.has(:here(index)))
    })
    and if piece.number == 0 {
      piece.run is none
        and piece.parent is none
        and piece.nodes.size > 0
        and piece.nodes[0].id == root
    } else {
      piece.number <= pages.size and has_run_of(tree.nodes, piece, pages[piece.number - 1], pages)
    }
}

spec fn has_run_of<T: Owned>(nodes: [Node], piece: Piece<T>, page: Page, pages: [Page]) -> Bool {
  siblings = pending.siblings_of(nodes, page.parent)
  piece.parent == page.parent
    and piece.weight == page.stub.weight
    and piece.run is some(run)
    and page.stub.page is some(entries)
    and page.stub.from < page.stub.to <= siblings.size
    and run.first == siblings[page.stub.from]
    and run.last == siblings[page.stub.to - 1]
    and run.count == page.stub.to - page.stub.from
    and mirrors(run.children, entries.value, page.parent, siblings, ids_of(piece.nodes), pages)
}

spec fn lists_page<T: Owned>(nodes: [PieceNode<T>], parent: Id, number: Size) -> Bool {
  any node in nodes { node.id == parent and has_stub_among(node.children, number) }
}

// The piece has a stub for this number, among the children of `parent`.
spec fn holds_page<T: Owned>(piece: Piece<T>, parent: Id, number: Size) -> Bool {
  lists_page(piece.nodes, parent, number)
    or (piece.run is some(run) and piece.parent == parent and has_stub_among(run.children, number))
}

// These are the first pieces, and each page so far has its stub in one of them.
spec fn are_laid<T: Owned>(tree: Tree<T>, plan: Plan, pieces: [Piece<T>], pages: [Page]) -> Bool {
  0 < pieces.size <= pages.size + 1
    and are_pages(tree.nodes, plan, pages)
    and (every number, piece in pieces {
      piece.number == number and is_laid(tree, plan, piece, pages)
    })
    and every number: Size {
      if 0 < number <= pages.size {
        any piece in pieces { holds_page(piece, pages[number - 1].parent, number) }
      }
    }
}

proof fn lay_one_more<T: Owned>(
  tree: Tree<T>,
  plan: Plan,
  pieces: [Piece<T>],
  piece: Piece<T>,
  before: [Page],
  after: [Page],
) {
  require are_laid(tree, plan, pieces, before),
    pieces.size <= before.size,
    grows_into(before, after)
  require piece.number == pieces.size,
    is_laid(tree, plan, piece, after),
    are_pages(tree.nodes, plan, after)
  require every number: Size {
    if before.size < number <= after.size { holds_page(piece, after[number - 1].parent, number) }
  }

  claim are_laid(tree, plan, pieces + [piece], after)

  prove every earlier in pieces { is_laid(tree, plan, earlier, after) }
}

// The stubs among these entries, with their parent.
spec fn pages_in(entries: [Entry], parent: Id) -> [Page] {
  claim every page in result {
    page.parent == parent
      and page.stub.page is not none
      and any entry in entries { identical(entry, page.stub) }
  }

  last = entries.last() else return []
  earlier = pages_in(entries[..entries.size - 1], parent)
  if last.page is none { earlier } else { earlier + [Page { parent, stub: last }] }
}

proof fn links_hand_on(nodes: [Node], plan: Plan, parent: Id, entries: [Entry], links: [Child]) {
  require links.size == entries.size
  require every at, link in links { (link is :here(_)) == (entries[at].page is none) }
  claim stubs_weight(links, plan.limits.stub) == pending.stubs_in(entries, plan)
  claim work_of_pages(nodes, plan, pages_in(entries, parent))
    == pending.work_in_pages(nodes, plan, parent, entries)
  decreases links.size

  if links.size > 0 {
    links_hand_on(nodes, plan, parent, entries[..links.size - 1], links[..links.size - 1])
  }
}

// The links lead to each node and page that has been added, and to no earlier page.
spec fn adds_links(links: [Child], had_ids: Int, ids: Int, had_pages: Int, pages: Int) -> Bool {
  (every index: Size {
    if had_ids <= index < ids { links.has(:here(index)) }
  })
    and (every number: Size {
      if had_pages < number <= pages { has_stub_among(links, number) }
    })
    and lead_past(links, had_pages)
}

// Each of these nodes is laid, and they list each id after the first few, and each new page.
spec fn has_gathered<T: Owned>(
  tree: Tree<T>,
  plan: Plan,
  nodes: [PieceNode<T>],
  first: Int,
  ids: [Int],
  had: [Page],
  pages: [Page],
) -> Bool {
  grows_into(had, pages)
    and are_pages(tree.nodes, plan, pages)
    and (every node in nodes {
      is_laid_node(tree, plan, node, ids, pages) and lead_past(node.children, had.size)
    })
    and (every index: Size {
      if first <= index < ids.size {
        any node in nodes { node.children.has(:here(index)) }
      }
    })
    and every number: Size {
      if had.size < number <= pages.size { lists_page(nodes, pages[number - 1].parent, number) }
    }
}

proof fn gather_one_more<T: Owned>(
  tree: Tree<T>,
  plan: Plan,
  nodes: [PieceNode<T>],
  node: PieceNode<T>,
  first: Int,
  ids_before: [Int],
  ids: [Int],
  had: [Page],
  before: [Page],
  pages: [Page],
) {
  require has_gathered(tree, plan, nodes, first, ids_before, had, before),
    ids_before.is_prefix_of(ids)
  require is_laid_node(tree, plan, node, ids, pages)
  require pending.is_part(
    tree.nodes,
    plan,
    node.id,
    plan.lists[node.id],
    0,
    pending.siblings_of(tree.nodes, node.id).size,
  )
  require identical(pages, before + pages_in(plan.lists[node.id], node.id))
  require adds_links(node.children, ids_before.size, ids.size, before.size, pages.size)
  claim has_gathered(tree, plan, nodes + [node], first, ids, had, pages)
}
