// Putting one node's children into pages. It sees only their loads, which are what each child adds
// to the piece that it's in. A pinned child's load is none, since its parent's group counts it.

import ./shape { Weight }

// Any piece has room for two stubs, so an index page always shortens a list.
pub data Limits { capacity: Weight, stub: Weight } where stub <= capacity - stub

// An entry stands for the children at the positions `from..to`. It's either one child that's there,
// whose load is `weight`, or a stub for a `page` of that weight.
pub data Entry { from: Size, to: Size, weight: Weight, page: Frozen<List<Entry>>? = none }

// What an entry adds to the piece that lists it.
fn Entry.cost(self, limits: Limits) -> Weight {
  if @page is none { @weight } else { limits.stub }
}

pub fn cost_of(entries: [Entry], limits: Limits) -> Weight {
  entries.sum(entry => entry.cost(limits))
}

// Lists the children so that no stretch of unpinned ones costs more than one stub.
pub fn lightest_list(loads: [Weight?], limits: Limits) -> List<Entry> {
  var list = List<Entry>(), stretch = List<Entry>()
  for at, load in loads {
    entry = Entry { from: at, to: at + 1, weight: load else 0 }
    if load is none {
      list.append(shrink(stretch, limits))
      list.push(entry)
      stretch = []
    } else {
      stretch.push(entry)
    }
  }

  list.append(shrink(stretch, limits))
  list
}

// The first round puts the children into pages. Each later one makes a level of index pages, and at
// least halves the number of stubs.
fn shrink(take stretch: List<Entry>, limits: Limits) -> List<Entry> {
  while cost_of(stretch, limits) > limits.stub { stretch = paginate(stretch, limits) }
  stretch
}

// Fills one page after another, and leaves a stub for each, unless that would save nothing.
fn paginate(entries: [Entry], limits: Limits) -> List<Entry> {
  var paged = List<Entry>(), start = 0
  while start < entries.size {
    (end, weight) = fill_page(entries, start, limits)
    if weight <= limits.stub {
      paged.extend(entries[start..end])
    } else {
      paged.push(stub_for(entries[start..end], weight, limits))
    }

    start = end
  }

  paged
}

// Where a page that begins at `start` has to end, and what it weighs.
fn fill_page(entries: [Entry], start: Size, limits: Limits) -> (Size, Weight) {
  var end = start, weight: Weight = 0
  while end < entries.size and entries[end].cost(limits) <= limits.capacity - weight {
    weight += entries[end].cost(limits)
    end += 1
  }

  (end, weight)
}

// Makes a page of these entries. An index page with room to spare takes in pages from below.
fn stub_for(entries: [Entry], weight: Weight, limits: Limits) -> Entry {
  var room: Weight = limits.capacity - weight
  page = open_pages(entries, limits.capacity, limits, edit room)
  Entry {
    from: entries[0].from,
    to: entries[entries.size - 1].to,
    weight: limits.capacity - room,
    page: Frozen.of(page),
  }
}

// Puts each page that weighs at most `most` in place of its stub, if there's room for it.
pub fn open_pages(entries: [Entry], most: Int, limits: Limits, edit room: Weight) -> List<Entry> {
  var opened = List<Entry>()
  for entry in entries {
    if entry.page is some(page) and entry.weight <= most and entry.weight - limits.stub <= room {
      room -= entry.weight - limits.stub
      opened.extend(page.value)
    } else {
      opened.push(entry)
    }
  }

  opened
}
