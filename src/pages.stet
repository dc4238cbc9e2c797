// Putting one node's children into pages. It sees only their loads, which are what each child adds
// to the piece that it's in. A pinned child's load is none, since its parent's group counts it.

import ./shape { Weight }

// Any piece has room for two stubs, so an index page always shortens a list.
pub data Limits { capacity: Weight, stub: Weight } where stub <= capacity - stub

// An entry stands for the children at the positions `from..to`. It's either one child that's there,
// whose load is `weight`, or a stub for a `page` of that weight.
pub data Entry { from: Size, to: Size, weight: Weight, page: Frozen<List<Entry>>? = none }

// What an entry adds to the piece that lists it.
fn Entry.cost(self, limits: Limits) -> Weight {
  if @page is none { @weight } else { limits.stub }
}

pub fn cost_of(entries: [Entry], limits: Limits) -> Weight {
  entries.sum(entry => entry.cost(limits))
}

// Lists the children so that no stretch of unpinned ones costs more than one stub.
pub fn lightest_list(loads: [Weight?], limits: Limits) -> List<Entry> {
  var list = List<Entry>(), stretch = List<Entry>()
  for at, load in loads {
    entry = Entry { from: at, to: at + 1, weight: load else 0 }
    if load is none {
      list.append(shrink(stretch, limits))
      list.push(entry)
      stretch = []
    } else {
      stretch.push(entry)
    }
  }

  list.append(shrink(stretch, limits))
  list
}

// The first round puts the children into pages. Each later one makes a level of index pages, and at
// least halves the number of stubs.
fn shrink(take stretch: List<Entry>, limits: Limits) -> List<Entry> {
  while cost_of(stretch, limits) > limits.stub { stretch = paginate(stretch, limits) }
  stretch
}

// Fills one page after another, and leaves a stub for each, unless that would save nothing.
fn paginate(entries: [Entry], limits: Limits) -> List<Entry> {
  var paged = List<Entry>(), start = 0
  while start < entries.size {
    (end, weight) = fill_page(entries, start, limits)
    if weight <= limits.stub {
      paged.extend(entries[start..end])
    } else {
      paged.push(stub_for(entries[start..end], weight, limits))
    }

    start = end
  }

  paged
}

// Where a page that begins at `start` has to end, and what it weighs.
fn fill_page(entries: [Entry], start: Size, limits: Limits) -> (Size, Weight) {
  var end = start, weight: Weight = 0
  while end < entries.size and entries[end].cost(limits) <= limits.capacity - weight {
    weight += entries[end].cost(limits)
    end += 1
  }

  (end, weight)
}

// Makes a page of these entries. An index page with room to spare takes in pages from below.
fn stub_for(entries: [Entry], weight: Weight, limits: Limits) -> Entry {
  var room: Weight = limits.capacity - weight
  var lists = [copy entries]
  open_lightest(edit lists, limits, edit room)
  Entry {
    from: entries[0].from,
    to: entries[entries.size - 1].to,
    weight: limits.capacity - room,
    page: Frozen.of(lists[0]),
  }
}

// Opens pages until no more fit. Taking the lightest first opens the most, and leaves the least for
// the groups above to carry. That's why weightless stubs never make more pieces than `split` does.
pub fn open_lightest(edit lists: [List<Entry>], limits: Limits, edit room: Weight) {
  if lists.all(list => list.all(entry => entry.page is none)) { return }

  // Pages that weigh the same as the bar may not all fit, so they go after the lighter ones.
  bar = heaviest_to_open(lists, limits, room)
  for most in [bar - 1, bar, limits.capacity] {
    for edit list in lists { list = open_pages(list, most, limits, edit room) }
  }
}

// The weight of the last page that there's room for, going from the lightest up, or 0 if none fits.
fn heaviest_to_open(lists: [List<Entry>], limits: Limits, room: Weight) -> Weight {
  var weights = List<Weight>()
  for list in lists {
    for entry in list {
      if entry.page is not none { weights.push(entry.weight) }
    }
  }

  weights.sort()
  var left = room, bar: Weight = 0
  for weight in weights {
    if weight - limits.stub > left { break }
    left -= weight - limits.stub
    bar = weight
  }

  bar
}

// Puts each page that weighs at most `most` in place of its stub, if there's room for it.
fn open_pages(entries: [Entry], most: Int, limits: Limits, edit room: Weight) -> List<Entry> {
  var opened = List<Entry>()
  for entry in entries {
    if entry.page is some(page) and entry.weight <= most and entry.weight - limits.stub <= room {
      room -= entry.weight - limits.stub
      opened.extend(page.value)
    } else {
      opened.push(entry)
    }
  }

  opened
}
