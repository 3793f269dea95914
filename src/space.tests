fn extent(start: Page, end: Page) -> Extent { Extent { start, end } }

test "gaps are filled from the lowest up, and then the store grows" {
  var space = Space.around([extent(6, 7), extent(0, 1), extent(4, 6)], 8) else panic("no overlap")
  expect space.allocate(2) == extent(1, 3)
  expect space.allocate(2) == extent(3, 4)
  expect space.allocate(2) == extent(7, 8)
  expect space.allocate(2) == extent(8, 10)
  expect space.page_count == 10
}

test "a page with two owners, or past the end, is refused" {
  expect Space.around([extent(0, 3), extent(2, 4)], 4) is none
  expect Space.around([extent(1, 2), extent(1, 2)], 4) is none
  expect Space.around([extent(0, 5)], 4) is none
}

test "every free page is handed out, once and in order" (is_used: List<Bool>) {
  var used = List<Extent>(), free = List<Int>()
  for page, taken in reverse is_used {
    if taken { used.push(Extent.of_page(page)) } else { free.insert(0, page) }
  }

  var space = Space.around(used, is_used.size) else panic("no overlap")
  for page in free + [is_used.size] { expect space.allocate(1) == Extent.of_page(page) }
}

test "a room is passed over, in a gap or at the end, until it's given up" {
  var space = Space.around([extent(0, 1), extent(3, 4), extent(9, 10)], 10) else panic("no overlap")
  for start in [1, 4, 10] { space.leave_room(start, 3) }
  for page in 0..12 { expect space.has_gap_at(page) == (page is 1 | 4 | 10) }
  expect space.allocate(4) == extent(7, 9)
  expect space.allocate(2) == extent(13, 15)
  expect space.allocate(2) == extent(15, 17)

  expect space.give_up_rooms() and not space.give_up_rooms()
  for free in [extent(1, 3), extent(4, 7), extent(10, 13), extent(17, 21)] {
    expect space.allocate(4) == free
  }
}
