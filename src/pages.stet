// Putting one node's children into pages. It sees only their loads, which are what each child adds
// to the piece that it's in. A pinned child's load is none, since its parent's group counts it.

import ../proofs/pages/paging {
  are_light, carry, cost, covers, has_no_stubs, is_list, is_relisted, is_repaged, is_sound,
  is_stretch, is_tight, lists_all, relist_more, repage_more, slice_is_list, total, two_stubs_cost,
}
import ./need_rules { ended_need, stretch_before, stretches_need }
import ./shape { Weight, max_weight }

// Any piece has room for two stubs, so an index page always shortens a list.
pub data Limits { capacity: Weight, stub: Weight } where stub <= capacity - stub

// An entry stands for the children at the positions `from..to`. It's either one child that's there,
// whose load is `weight`, or a stub for a `page` of that weight.
pub data Entry { from: Size, to: Size, weight: Weight, page: Frozen<List<Entry>>? = none }

// What an entry adds to the piece that lists it.
fn Entry.cost(self, limits: Limits) -> Weight {
  if @page is none { @weight } else { limits.stub }
}

pub fn cost_of(entries: [Entry], limits: Limits) -> Weight {
  proved require total(entries, limits) <= max_weight
  claim result == total(entries, limits)

  var sum: Weight = 0
  for at, entry in entries {
    invariant sum == total(entries[..at], limits)

    sum += entry.cost(limits)
  }

  sum
}

// Lists the children so that no stretch of unpinned ones costs more than one stub.
pub fn lightest_list(loads: [Weight?], limits: Limits) -> List<Entry> {
  proved require loads.sum(load => load else 0) <= max_weight
  proved require every load in loads { (load else 0) <= limits.capacity }
  claim never panics
  claim terminates
  claim lists_all(result, loads, limits)
  claim total(result, limits) <= stretches_need(loads, limits.stub)

  var list = List<Entry>(), stretch = List<Entry>()
  for at, load in loads {
    invariant is_list(list, limits) and covers(list, 0, at - stretch.size) and carry(list, loads)
    invariant total(list, limits) <= ended_need(loads, limits.stub, at)
    invariant is_stretch(stretch, loads, at - stretch.size, at, limits) and has_no_stubs(stretch)
    invariant total(stretch, limits) == stretch_before(loads, at)
    invariant total(stretch, limits) <= loads[..at].sum(done => done else 0)

    entry = Entry { from: at, to: at + 1, weight: load else 0 }
    if load is none {
      add_stretch(edit list, stretch, limits)
      list.push(entry)
      stretch = []
    } else {
      stretch.push(entry)
    }
  }

  add_stretch(edit list, stretch, limits)
  list
}

// Adds a stretch to a list, in pages. The first round puts the children into pages. Each later one
// makes a level of index pages, and at least halves the number of stubs.
fn add_stretch(edit list: List<Entry>, take stretch: List<Entry>, limits: Limits) {
  proved require is_list(list, limits) and is_list(stretch, limits) and has_no_stubs(stretch)
  proved require total(stretch, limits) <= max_weight
  proved require if list.last() is some(last) {
    last.page is none and (stretch.size == 0 or last.to == stretch[0].from)
  }

  claim is_list(list, limits)
  claim total(list, limits)
    <= total(old list, limits) + min(limits.stub, total(old stretch, limits))
  claim every loads: List<Weight?> {
    every from: Int {
      every to: Int {
        if covers(old list, 0, from)
            and carry(old list, loads)
            and is_stretch(old stretch, loads, from, to, limits) {
          covers(list, 0, to) and carry(list, loads)
        }
      }
    }
  }

  while cost_of(stretch, limits) > limits.stub {
    // After the first round nothing costs more than a stub, so each page but the last is full.
    invariant is_list(stretch, limits) and (has_no_stubs(stretch) or are_light(stretch, limits))
    invariant total(stretch, limits) <= total(old stretch, limits)
    invariant is_repaged(old stretch, stretch)
    decreases total(stretch, limits)

    stretch = paginate(stretch, limits)
  }

  list.append(stretch)
}

// Fills one page after another, and leaves a stub for each, unless that would save nothing.
fn paginate(entries: [Entry], limits: Limits) -> List<Entry> {
  proved require is_list(entries, limits) and total(entries, limits) > limits.stub
  proved require has_no_stubs(entries) or are_light(entries, limits)
  claim is_list(result, limits) and are_light(result, limits) and is_repaged(entries, result)
  claim total(result, limits) < total(entries, limits)

  var paged = List<Entry>(), start = 0
  while start < entries.size {
    invariant 0 <= start <= entries.size and is_list(paged, limits) and are_light(paged, limits)
    invariant is_repaged(entries[..start], paged)
    invariant total(paged, limits) <= total(entries[..start], limits)

    // Until a page is made, what's been passed is too light to leave the next entry out of it.
    invariant total(paged, limits) < total(entries[..start], limits)
      or start == 0
      or (start < entries.size and cost(entries[start], limits) > limits.stub)
    invariant if start < entries.size and paged.last() is some(last) and last.page is some(page) {
      last.weight + cost(entries[start], limits) > limits.capacity
        and (are_light(entries, limits) or has_no_stubs(page.value))
    }

    decreases entries.size - start

    (end, weight) = fill_page(entries, start, limits)
    spec before = paged
    proof slice_is_list(entries, start, end, limits)
    proof two_stubs_cost(entries[start..end], 0, limits)
    if weight <= limits.stub {
      paged.extend(entries[start..end])
      proof repage_more(entries, start, end, before, entries[start..end])
    } else {
      paged.push(stub_for(entries[start..end], weight, limits))
    }

    start = end
  }

  paged
}

// Where a page that begins at `start` has to end, and what it weighs.
fn fill_page(entries: [Entry], start: Size, limits: Limits) -> (Size, Weight) {
  proved require start < entries.size and cost(entries[start], limits) <= limits.capacity
  claim start < result.0 <= entries.size
  claim result.1 == total(entries[start..result.0], limits) and result.1 <= limits.capacity
  claim result.0 == entries.size or result.1 + cost(entries[result.0], limits) > limits.capacity

  var end = start, weight: Weight = 0
  while end < entries.size and entries[end].cost(limits) <= limits.capacity - weight {
    weight += entries[end].cost(limits)
    end += 1
  }

  (end, weight)
}

// Makes a page of these entries. An index page with room to spare takes in pages from below.
fn stub_for(entries: [Entry], weight: Weight, limits: Limits) -> Entry {
  proved require is_list(entries, limits) and weight == total(entries, limits)
  proved require limits.stub < weight <= limits.capacity
  claim is_sound(result, limits) and result.weight >= weight
  claim result.page is some(page) and if has_no_stubs(entries) { has_no_stubs(page.value) }
  claim is_repaged(entries, [result])

  var room: Weight = limits.capacity - weight
  var lists: List<List<Entry>> = [copy entries]
  open_lightest(edit lists, limits, edit room)
  Entry {
    from: entries[0].from,
    to: entries[entries.size - 1].to,
    weight: limits.capacity - room,
    page: Frozen.of(lists[0]),
  }
}

// Opens pages until no more fit. Taking the lightest first opens the most, and leaves the least for
// the groups above to carry. That's why weightless stubs never make more pieces than `split` does.
pub fn open_lightest(edit lists: [List<Entry>], limits: Limits, edit room: Weight) {
  proved require every list in lists { is_list(list, limits) }
  proved require room + lists.sum(list => total(list, limits)) <= limits.capacity
  claim room <= old room
  claim room + lists.sum(list => total(list, limits))
    == old room + (old lists).sum(list => total(list, limits))
  claim every at, list in lists {
    is_relisted((old lists)[at], list, limits) and is_tight(list, room, limits)
  }

  if lists.all(list => list.all(entry => entry.page is none)) { return }

  // Pages that weigh the same as the bar may not all fit, so they go after the lighter ones. The
  // last round takes any page at all, so the claim that none is left to fit doesn't rest on the
  // bar.
  bar = heaviest_to_open(lists, limits, room)
  for round, most in [bar - 1, bar, limits.capacity] {
    invariant room <= old room
    invariant every at, list in lists {
      is_relisted((old lists)[at], list, limits) and (round < 3 or is_tight(list, room, limits))
    }

    for next in 0..lists.size {
      invariant room + lists.sum(list => total(list, limits))
        == old room + (old lists).sum(list => total(list, limits))
      invariant every at, list in lists { is_relisted((old lists)[at], list, limits) }
      invariant most < limits.capacity
        or every list in lists[..next] { is_tight(list, room, limits) }

      lists[next] = open_pages(lists[next], most, limits, edit room)
    }
  }
}

// What the last page that there's room for would add, going from the lightest up, or 0 if none
// fits.
fn heaviest_to_open(lists: [List<Entry>], limits: Limits, room: Weight) -> Weight {
  proved require every list in lists { is_list(list, limits) }

  var extras = List<Weight>()
  for list in lists {
    for entry in list {
      if entry.page is not none { extras.push(entry.weight - limits.stub) }
    }
  }

  extras.sort()
  var left = room, bar: Weight = 0
  for extra in extras {
    if extra > left { break }
    left -= extra
    bar = extra
  }

  bar
}

// Puts each page in place of its stub, if that adds at most `most`, and there's room for it.
fn open_pages(entries: [Entry], most: Int, limits: Limits, edit room: Weight) -> List<Entry> {
  proved require is_list(entries, limits) and room + total(entries, limits) <= limits.capacity
  claim is_relisted(entries, result, limits)
  claim room <= old room and room + total(result, limits) == old room + total(entries, limits)
  claim if most >= limits.capacity { is_tight(result, room, limits) }

  var opened = List<Entry>()
  for at, entry in entries {
    invariant is_relisted(entries[..at], opened, limits)
    invariant room <= old room
      and room + total(opened, limits) == old room + total(entries[..at], limits)
    invariant if most >= limits.capacity { is_tight(opened, room, limits) }

    // A stub that's about to have another beside it had that one there before.
    invariant if 0 < at < entries.size
        and entries[at].page is not none
        and opened[opened.size - 1].page is not none {
      identical(opened[opened.size - 1], entries[at - 1])
    }

    proof two_stubs_cost(entries, at, limits)
    prove is_sound(entry, limits)
    if entry.page is some(page) and entry.weight - limits.stub <= min(most, room) {
      proof relist_more(entries, at, opened, page.value, limits)
      room -= entry.weight - limits.stub
      opened.extend(page.value)
    } else {
      proof relist_more(entries, at, opened, [entry], limits)
      opened.push(entry)
    }
  }

  opened
}
