// Why the pieces that are laid out from a plan are a packing of its tree, with no page wasted.

part of treecut

spec fn are_all_laid<T: Owned>(
  tree: Tree<T>,
  plan: Plan,
  pieces: [Piece<T>],
  pages: [Page],
) -> Bool {
  pending.is_plan(tree.nodes, plan)
    and pieces.size == pages.size + 1
    and are_laid(tree, plan, pieces, pages)
}

// These links, in the piece with this number, were made from the entries for some of a node's
// children.
spec fn is_laid_list<T: Owned>(
  nodes: [Node],
  plan: Plan,
  pieces: [Piece<T>],
  pages: [Page],
  number: Size,
  parent: Id,
  links: [Child],
  entries: [Entry],
  from: Int,
  to: Int,
) -> Bool {
  number < pieces.size
    and pending.is_part(nodes, plan, parent, entries, from, to)
    and lead_past(links, number)
    and mirrors(
      links,
      entries,
      parent,
      pending.siblings_of(nodes, parent),
      ids_of(pieces[number].nodes),
      pages,
    )
}

proof fn run_is_laid<T: Owned>(
  tree: Tree<T>,
  plan: Plan,
  pieces: [Piece<T>],
  pages: [Page],
  number: Size,
) {
  require are_all_laid(tree, plan, pieces, pages), 0 < number < pieces.size

  spec page = pages[number - 1]
  claim has_run_of(tree.nodes, pieces[number], page, pages)
  claim pieces[number].run is some(run)
    and page.stub.page is some(entries)
    and entries.value.size > 0
    and is_laid_list(
      tree.nodes, plan, pieces, pages, number, page.parent, run.children, entries.value,
      page.stub.from, page.stub.to,
    )
}

proof fn node_is_laid<T: Owned>(
  tree: Tree<T>,
  plan: Plan,
  pieces: [Piece<T>],
  pages: [Page],
  number: Size,
  index: Size,
) {
  require are_all_laid(tree, plan, pieces, pages),
    number < pieces.size,
    index < pieces[number].nodes.size

  spec node = pieces[number].nodes[index]
  claim node.id < tree.nodes.size
    and is_laid_list(
      tree.nodes,
      plan,
      pieces,
      pages,
      number,
      node.id,
      node.children,
      plan.lists[node.id],
      0,
      pending.siblings_of(tree.nodes, node.id).size,
    )
  claim paging.is_tight(
    plan.lists[node.id],
    plan.limits.capacity - pieces[number].weight,
    plan.limits,
  )
}

proof fn list_leads_to_children<T: Owned>(
  tree: Tree<T>,
  plan: Plan,
  pieces: [Piece<T>],
  pages: [Page],
  number: Size,
  parent: Id,
  links: [Child],
  entries: [Entry],
  from: Int,
  to: Int,
) {
  require are_all_laid(tree, plan, pieces, pages)
  require is_laid_list(tree.nodes, plan, pieces, pages, number, parent, links, entries, from, to)
  claim lead_to(pieces, number, links, pending.siblings_of(tree.nodes, parent)[from..to])
  claim stated_count(links) == to - from
  decreases (pieces.size - number, links.size)

  if links.size > 0 {
    at = links.size - 1
    last = entries[at]
    list_leads_to_children(
      tree,
      plan,
      pieces,
      pages,
      number,
      parent,
      links[..at],
      entries[..at],
      from,
      last.from,
    )
    prove paging.is_sound(last, plan.limits)
    if links[at] is :run(below, _) {
      run_is_laid(tree, plan, pieces, pages, below)
      if pieces[below].run is some(run) and last.page is some(page) {
        list_leads_to_children(
          tree, plan, pieces, pages, below, parent, run.children, page.value, last.from, to,
        )
      }
    }
  }
}

proof fn list_is_true<T: Owned>(
  tree: Tree<T>,
  plan: Plan,
  pieces: [Piece<T>],
  pages: [Page],
  number: Size,
  parent: Id,
  links: [Child],
  entries: [Entry],
  from: Int,
  to: Int,
) {
  spec siblings = pending.siblings_of(tree.nodes, parent)

  require are_all_laid(tree, plan, pieces, pages)
  require is_laid_list(tree.nodes, plan, pieces, pages, number, parent, links, entries, from, to)

  claim every at, link in links {
    from <= entries[at].from < entries[at].to <= to
      and first_id(pieces, number, link) == siblings[entries[at].from]
      and last_id(pieces, number, link) == siblings[entries[at].to - 1]
  }

  claim is_true_list(pieces, number, parent, links)
  claim every link in links {
    if link is :here(index) {
      index < pieces[number].nodes.size and siblings[from..to].has(pieces[number].nodes[index].id)
    }
  }

  claim if paging.is_tight(entries, plan.limits.capacity - pieces[number].weight, plan.limits) {
    wastes_no_page(pieces, pieces[number], links, plan.limits.capacity, plan.limits.stub)
  }

  paging.chain_goes_up(entries, from, to)
  prove every at, link in links {
    is_true_link(pieces, number, parent, link)
      and first_id(pieces, number, link) == siblings[entries[at].from]
      and last_id(pieces, number, link) == siblings[entries[at].to - 1]
      and if link is :run(below, _) {
        pieces[below].weight == entries[at].weight and entries[at].weight > plan.limits.stub
      }
  } by {
    prove paging.is_sound(entries[at], plan.limits)
  }
}

// Each node that the piece lists under a parent is that node's child in the tree.
spec fn lists_truly<T: Owned>(nodes: [Node], piece: Piece<T>, parent: Id, links: [Child]) -> Bool {
  every link in links {
    if link is :here(index) {
      index < piece.nodes.size and parent_of(nodes, piece.nodes[index].id) == parent
    }
  }
}

proof fn node_is_sound<T: Owned>(
  tree: Tree<T>,
  plan: Plan,
  pieces: [Piece<T>],
  pages: [Page],
  number: Size,
  index: Size,
) {
  require are_all_laid(tree, plan, pieces, pages),
    number < pieces.size,
    index < pieces[number].nodes.size

  spec piece = pieces[number]
  spec node = piece.nodes[index]
  claim lead_to(pieces, number, node.children, children_of(tree.nodes, node.id, tree.nodes.size))
  claim is_true_list(pieces, number, node.id, node.children)
    and lists_truly(tree.nodes, piece, node.id, node.children)
  claim wastes_no_page(pieces, piece, node.children, plan.limits.capacity, plan.limits.stub)

  node_is_laid(tree, plan, pieces, pages, number, index)
  count = pending.siblings_of(tree.nodes, node.id).size
  list_leads_to_children(
    tree,
    plan,
    pieces,
    pages,
    number,
    node.id,
    node.children,
    plan.lists[node.id],
    0,
    count,
  )
  list_is_true(
    tree,
    plan,
    pieces,
    pages,
    number,
    node.id,
    node.children,
    plan.lists[node.id],
    0,
    count,
  )
}

proof fn run_is_sound<T: Owned>(
  tree: Tree<T>,
  plan: Plan,
  pieces: [Piece<T>],
  pages: [Page],
  number: Size,
) {
  require are_all_laid(tree, plan, pieces, pages), 0 < number < pieces.size

  spec piece = pieces[number]
  claim has_true_run(pieces, piece)
  claim piece.run is some(run)
    and piece.parent is some(parent)
    and lists_truly(tree.nodes, piece, parent, run.children)
    and wastes_no_page(pieces, piece, run.children, plan.limits.capacity, plan.limits.stub)

  Page { parent, stub } = pages[number - 1]
  run_is_laid(tree, plan, pieces, pages, number)
  pending.page_is_part(tree.nodes, plan, parent, stub)
  prove is_laid(tree, plan, piece, pages)

  if piece.run is some(run) and stub.page is some(page) {
    list_leads_to_children(
      tree, plan, pieces, pages, number, parent, run.children, page.value, stub.from, stub.to,
    )
    list_is_true(
      tree, plan, pieces, pages, number, parent, run.children, page.value, stub.from, stub.to,
    )
  }
}

proof fn piece_is_sound<T: Owned>(
  tree: Tree<T>,
  plan: Plan,
  pieces: [Piece<T>],
  pages: [Page],
  number: Size,
) {
  require are_all_laid(tree, plan, pieces, pages), number < pieces.size

  spec piece = pieces[number]
  claim is_held_in(pieces, piece) and has_true_links(pieces, piece) and has_single_parents(piece)
  claim every node in piece.nodes {
    lead_to(pieces, number, node.children, children_of(tree.nodes, node.id, tree.nodes.size))
  }

  claim if number == 0 {
    is_connected(tree.nodes, piece) and knows_parent(tree.nodes, piece)
  }

  claim is_frugal(pieces, piece, plan.limits.capacity, plan.limits.stub)

  prove is_laid(tree, plan, piece, pages)
  prove every index, node in piece.nodes {
    lead_to(pieces, number, node.children, children_of(tree.nodes, node.id, tree.nodes.size))
      and is_true_list(pieces, number, node.id, node.children)
      and lists_truly(tree.nodes, piece, node.id, node.children)
      and wastes_no_page(pieces, piece, node.children, plan.limits.capacity, plan.limits.stub)
  } by {
    node_is_sound(tree, plan, pieces, pages, number, index)
  }

  if number > 0 {
    run_is_sound(tree, plan, pieces, pages, number)
    prove any holder in pieces { holds_page(holder, pages[number - 1].parent, number) }
  }

  prove every index, _ in piece.nodes {
    (index == 0 and number == 0) or any parent: Id { has_link(piece, parent, :here(index)) }
  } by {
    link = Child.here(index)
    if piece.nodes.first_where(node => node.children.has(link)) is some(above) {
      prove has_link(piece, above.id, link)
    } else if piece.parent is some(parent) {
      prove has_link(piece, parent, link)
    }
  }
}

proof fn laid_is_a_packing<T: Owned>(tree: Tree<T>, plan: Plan, pieces: [Piece<T>], pages: [Page]) {
  require are_all_laid(tree, plan, pieces, pages)
  claim is_packing_of(tree, pieces, plan.limits.capacity, plan.limits.stub)
  claim every piece in pieces {
    is_frugal(pieces, piece, plan.limits.capacity, plan.limits.stub)
  }

  prove every piece in pieces {
    is_held_in(pieces, piece)
      and has_true_links(pieces, piece)
      and has_single_parents(piece)
      and (every node in piece.nodes {
        lead_to(
          pieces,
          piece.number,
          node.children,
          children_of(tree.nodes, node.id, tree.nodes.size),
        )
      })
      and is_frugal(pieces, piece, plan.limits.capacity, plan.limits.stub)
  } by {
    piece_is_sound(tree, plan, pieces, pages, piece.number)
  }

  piece_is_sound(tree, plan, pieces, pages, 0)
  prove is_numbered(pieces) and copies_nodes(tree, pieces)
  each_node_hangs_once(tree.nodes, pieces)
}
