// The images that take the most bytes to encode.
pub fn fullest_images() -> List<Image> {
  page = pages.max_pages - 1
  listing = Listing {
    name: "n".repeat(max_name_bytes),
    size: 1 << 56,
    checksum: 0xffff_ffff,
    pointers: page,
    id: Int.max_value(),
  }

  listings = List.filled(listings_per_page, listing)
  extents = List.filled(extents_per_page, Extent.of_page(page))
  [
    Image { page, contents: :directory(DirectoryPage { listings, next: page }) },
    Image { page, contents: :pointers(PointerPage { extents, next: page }) },
  ]
}

test "a bookkeeping page reads back" (image: Image) {
  expect decode(image.page, image.sealed()) == image.contents
}

test "the fullest pages fit" {
  for image in fullest_images() { expect decode(image.page, image.sealed()) == image.contents }
}

test "a name is one short line" {
  expect is_name(each("a", "Matinée 1/2", "n".repeat(255)))
  expect not is_name(each("", "a\nb", "a\tb", "n".repeat(256)))
}
