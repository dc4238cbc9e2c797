// Why paging wastes nothing.
//
// A page stays shut only if it doesn't fit, and pieces only grow, so it never will. Two pages side
// by side never fit in one, since the first was filled until the next entry didn't fit. Opening a
// page could bring two other stubs together, but `are_apart` rules that out.

import ../../src/pages { Entry, Limits }
import ../../src/shape { Weight }

pub spec fn cost(entry: Entry, limits: Limits) -> Int {
  if entry.page is none { entry.weight } else { limits.stub }
}

pub spec fn total(entries: [Entry], limits: Limits) -> Int {
  entries.sum(entry => cost(entry, limits))
}

// The entries stand for the children at `from..to`, in order.
pub spec fn covers(entries: [Entry], from: Int, to: Int) -> Bool {
  is_chain(entries)
    and if entries.size == 0 {
      from == to
    } else {
      entries[0].from == from and entries[entries.size - 1].to == to
    }
}

pub spec fn is_chain(entries: [Entry]) -> Bool {
  every at, entry in entries {
    entry.from < entry.to and (at == 0 or entries[at - 1].to == entry.from)
  }
}

// No page would fit in place of its stub, with this much room to spare.
pub spec fn is_tight(entries: [Entry], room: Int, limits: Limits) -> Bool {
  every entry in entries { entry.page is none or entry.weight - limits.stub > room }
}

pub spec fn has_no_stubs(entries: [Entry]) -> Bool {
  every entry in entries { entry.page is none }
}

// A full page fits with no other, and can't be opened beside another stub. Opening a page with no
// stubs in it brings no stubs together.
pub spec fn are_apart(left: Entry, right: Entry, limits: Limits) -> Bool {
  if left.page is some(first) and right.page is some(second) {
    left.weight + limits.stub > limits.capacity
      or (has_no_stubs(first.value)
        and has_no_stubs(second.value)
        and left.weight + right.weight > limits.capacity)
  }
}

pub spec fn is_spaced(entries: [Entry], limits: Limits) -> Bool {
  every at in 1..entries.size { are_apart(entries[at - 1], entries[at], limits) }
}

pub spec fn is_sound(entry: Entry, limits: Limits) -> Bool {
  page = entry.page else return entry.to == entry.from + 1 and entry.weight <= limits.capacity
  limits.stub < entry.weight <= limits.capacity
    and entry.weight == total(page.value, limits)
    and covers(page.value, entry.from, entry.to)
    and is_tight(page.value, limits.capacity - entry.weight, limits)
    and is_spaced(page.value, limits)
    and every inner in page.value { is_sound(inner, limits) }
}

pub spec fn is_list(entries: [Entry], limits: Limits) -> Bool {
  is_chain(entries)
    and is_spaced(entries, limits)
    and every entry in entries { is_sound(entry, limits) }
}

pub spec fn load_before(loads: [Weight?], end: Int) -> Int {
  loads[..end.clamp(0, loads.size)].sum(load => load else 0)
}

pub spec fn are_unpinned(loads: [Weight?], from: Int, to: Int) -> Bool {
  every at, load in loads {
    if from <= at < to { load is not none }
  }
}

// The entry was made from these loads, and no page has a pinned child.
pub spec fn carries(entry: Entry, loads: [Weight?]) -> Bool {
  if not entry.from < entry.to <= loads.size { return false }
  page = entry.page else return entry.weight == (loads[entry.from] else 0)
  are_unpinned(loads, entry.from, entry.to) and every inner in page.value { carries(inner, loads) }
}

pub spec fn carry(entries: [Entry], loads: [Weight?]) -> Bool {
  every entry in entries { carries(entry, loads) }
}

// It lists all the children that have these loads.
pub spec fn lists_all(entries: [Entry], loads: [Weight?], limits: Limits) -> Bool {
  is_list(entries, limits) and covers(entries, 0, loads.size) and carry(entries, loads)
}

// `after` stands for the same children as `before`.
pub spec fn is_relisted(before: [Entry], after: [Entry], limits: Limits) -> Bool {
  is_list(after, limits)
    and (if before.size == 0 {
      after.size == 0
    } else {
      after.size > 0 and covers(after, before[0].from, before[before.size - 1].to)
    })
    and (if has_no_stubs(before) { has_no_stubs(after) })
    and every loads: List<Weight?> {
      if carry(before, loads) { carry(after, loads) }
    }
}

pub proof fn chain_goes_up(entries: [Entry], from: Int, to: Int) {
  require covers(entries, from, to)
  claim from <= to and every entry in entries { from <= entry.from and entry.to <= to }
  decreases entries.size

  if entries.last() is some(last) { chain_goes_up(entries[..entries.size - 1], from, last.from) }
}

// A page weighs more than its stub, so paging never adds weight.
pub proof fn costs_at_most_its_loads(
  entries: [Entry],
  loads: [Weight?],
  limits: Limits,
  from: Int,
  to: Int,
) {
  require covers(entries, from, to),
    carry(entries, loads),
    every entry in entries { is_sound(entry, limits) }
  claim total(entries, limits) <= load_before(loads, to) - load_before(loads, from)
  decreases size_of(entries)

  if entries.last() is some(last) {
    costs_at_most_its_loads(entries[..entries.size - 1], loads, limits, from, last.from)
    if last.page is some(page) {
      costs_at_most_its_loads(page.value, loads, limits, last.from, last.to)
    }
  }
}

pub spec fn entry_size(entry: Entry) -> Int {
  claim result > 0

  page = entry.page else return 1
  1 + page.value.sum(inner => entry_size(inner))
}

pub spec fn size_of(entries: [Entry]) -> Int { entries.sum(entry => entry_size(entry)) }

pub proof fn two_stubs_cost(entries: [Entry], at: Int, limits: Limits) {
  require 0 <= at < entries.size
  claim total(entries, limits)
    >= cost(entries[at], limits)
      + if at + 1 < entries.size { cost(entries[at + 1], limits) } else { 0 }
}

pub spec fn are_light(entries: [Entry], limits: Limits) -> Bool {
  every entry in entries { cost(entry, limits) <= limits.stub }
}

// It lists the children at `from..to`, of which none is pinned.
pub spec fn is_stretch(
  entries: [Entry],
  loads: [Weight?],
  from: Int,
  to: Int,
  limits: Limits,
) -> Bool {
  is_list(entries, limits)
    and covers(entries, from, to)
    and carry(entries, loads)
    and are_unpinned(loads, from, to)
}

// If `before` is a stretch, `after` is the same one.
pub spec fn is_repaged(before: [Entry], after: [Entry]) -> Bool {
  if before.size == 0 { return after.size == 0 }
  (from, to) = (before[0].from, before[before.size - 1].to)
  after.size > 0 and covers(after, from, to) and every loads: List<Weight?> {
    if carry(before, loads) and are_unpinned(loads, from, to) { carry(after, loads) }
  }
}

pub proof fn slice_is_list(entries: [Entry], start: Int, end: Int, limits: Limits) {
  require is_list(entries, limits), 0 <= start <= end <= entries.size
  claim is_list(entries[start..end], limits)
}

pub proof fn repage_more(entries: [Entry], start: Int, end: Int, paged: [Entry], more: [Entry]) {
  require is_chain(entries), 0 <= start < end <= entries.size
  require is_repaged(entries[..start], paged), is_repaged(entries[start..end], more)
  claim is_repaged(entries[..end], paged + more)
}

// `more` is the next entry, or else its page.
pub proof fn relist_more(
  entries: [Entry],
  at: Int,
  opened: [Entry],
  more: [Entry],
  limits: Limits,
) {
  require is_list(entries, limits),
    0 <= at < entries.size,
    is_relisted(entries[..at], opened, limits)
  require identical(more, [entries[at]])
    or (entries[at].page is some(page) and identical(more, page.value))
  require at == 0 or more.size == 0 or are_apart(opened[opened.size - 1], more[0], limits)
  claim is_relisted(entries[..at + 1], opened + more, limits)
  claim more.size > 0
    and total(opened + more, limits) == total(opened, limits) + total(more, limits)
}
