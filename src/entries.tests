import ./bookkeeping { PointerPage }

// An image of a pointer page. Its `next` tells it apart from other images of that page.
pub fn image_of(page: Page, version: Page = 0) -> Image {
  Image { page, contents: :pointers(PointerPage { extents: [], next: version }) }
}

test "a committed cancellation suppresses older images of its own page" {
  entries: List<Entry> = [
    :image(image_of(4)),
    :image(image_of(5)),
    :commit(6),
    :cancel(4),
    :commit(6),
  ]
  expect verdicts(entries) == [:cancelled(3), :applied, :applied, :applied, :applied]
  expect replayed_images(entries) == [image_of(5)]
}

test "a cancellation spares a newer image" {
  entries: List<Entry> = [
    :image(image_of(4, 1)),
    :cancel(4),
    :commit(5),
    :image(image_of(4, 2)),
    :commit(5),
  ]
  expect replayed_images(entries) == [image_of(4, 2)]
}

test "a cancellation that didn't commit suppresses nothing" {
  entries: List<Entry> = [:image(image_of(4)), :commit(5), :cancel(4), :image(image_of(0))]
  expect verdicts(entries) == [:applied, :applied, :uncommitted, :uncommitted]
  expect replayed_images(entries) == [image_of(4)]
}

test "nothing is replayed before the first commit" {
  expect verdicts([]).is_empty()
  expect replayed_images([:begin("import a"), :image(image_of(0))]).is_empty()
}

test "a page is cancelled once, and again only after a newer image" {
  extent = Extent { start: 4, end: 7 }
  var entries: List<Entry> = [3, 4, 4, 6, 7].map(page => Entry.image(image_of(page)))
  expect pages_to_cancel(entries, extent) == [4, 6]

  entries.extend([:cancel(4), :cancel(6)])
  expect pages_to_cancel(entries, extent).is_empty()

  entries.push(:image(image_of(6)))
  expect pages_to_cancel(entries, extent) == [6]
}
