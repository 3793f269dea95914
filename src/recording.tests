// Has one page of sound at each of the first `count` odd pages, and its pointers at even ones.
fn scattered(count: Int) -> Recording {
  var recording = Recording { id: 1, name: "a" }
  for at in 0..count {
    recording.add_sound(Extent.of_page(2 * at + 1), List.filled(page_size, u8(1)))
  }

  var space = Space.around(recording.extents, 2 * count) else panic("no overlap")
  recording.allocate_pointer_pages(edit space)
  recording
}

fn load_from(images: [Image], listing: Listing) -> Recording {
  Recording.load(listing, page => {
    image = images.first_where(image => image.page == page) else fail Damage.bad_page(page)
    :pointers(pointers) = image.contents else fail Damage.bad_page(page)
    pointers
  })
}

test "a recording reads back from its pointer pages" {
  (extent_count, pointer_count) = each((0, 0), (1, 1), (200, 1), (201, 2), (401, 3))
  recording = scattered(extent_count)
  expect recording.pointer_pages.size == pointer_count
  expect load_from(recording.pointer_images(), recording.listing()) == recording
}

test "neighboring extents are joined" {
  var recording = Recording { id: 1, name: "a" }
  recording.add_sound(Extent.of_page(1), List.filled(page_size, u8(1)))
  recording.add_sound(Extent.of_page(2), "end")
  expect recording.extents == [Extent { start: 1, end: 3 }]
  expect recording.size == page_size + 3
}

test "pointers that don't match the size are damage" {
  recording = scattered(2)
  listing = Listing { ..recording.listing(), size: each(page_size, 2 * page_size + 1) }
  expect load_from(recording.pointer_images(), listing) fails Damage.wrong_length("a")
}

test "a pointer page that isn't full, and isn't the last, is damage" {
  recording = scattered(201)
  var images = recording.pointer_images()
  short = PointerPage { extents: copy recording.extents[..199], next: images[1].page }
  images[0].contents = :pointers(short)
  page = images[0].page
  expect load_from(images, recording.listing()) fails Damage.bad_page(page)
}
