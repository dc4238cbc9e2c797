// A child is shown as its position, and a page as its entries in brackets.
fn show(entries: [Entry]) -> Text {
  shown = entries.map(entry => {
    if entry.page is some(page) { "[{show(page.value)}]" } else { "{entry.from}" }
  })

  shown.join(" ")
}

fn listed(loads: [Weight?], capacity: Weight, stub: Weight) -> Text {
  show(lightest_list(loads, Limits { capacity, stub }))
}

test "neighbors share a page, but not across a pinned child" {
  expect listed([3, 3, none, 3, 3], 10, 1) == "[0 1] 2 [3 4]"
  expect listed([5, 6, 1], 10, 0) == "[0] [1 2]"
  expect listed([], 10, 1) == ""
}

test "children that weigh no more than a stub get no page of their own" {
  expect listed([1, 1, none, 0], 10, 2) == "0 1 2 3"
  expect listed([10, 1, 10], 10, 2) == "[[0] 1 [2]]"
}

test "index pages are added until one stub is left" {
  expect listed([10, 10, 10, 10], 10, 2) == "[[0] [1] [2] [3]]"
  expect listed([10, 10, 10, 10], 10, 5) == "[[[0] [1]] [[2] [3]]]"
  expect listed([10, 10, 10], 10, 5) == "[[[0] [1]] [2]]"
}

test "an index page takes in the lightest pages that fit" {
  expect listed([10, 8], 10, 2) == "[[0] 1]"
  expect listed([8, 3], 10, 1) == "[[0] 1]"
  expect listed([10, 9], 10, 2) == "[[0] [1]]"
}

test "a page is opened if there's room, and it adds no more than is allowed" {
  limits = Limits { capacity: 10, stub: 0 }
  list = lightest_list([7, 4, none, 3, none, 2], limits)
  var room: Weight = 8
  expect show(open_pages(list, 6, limits, edit room)) == "[0] 1 2 3 4 [5]" and room == 1
}
