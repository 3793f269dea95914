import ./bookkeeping { empty_root }

// A store with no files: the latest image of each bookkeeping page.
type Book { images: Map<Page, Contents> = Map(), page_count: Page = 1 }

fn Book.new() -> Book {
  var book = Book {}
  book.apply([empty_root()])
  book
}

fn Book.apply(edit self, images: [Image]) {
  for image in images { @images[image.page] = image.contents }
}

fn Book.catalog(self) -> Catalog {
  Catalog.load(page => @images.get(page) else fail Damage.bad_page(page))
}

// Adds a page of sound to the recording, which may be new, and returns the pages that changed.
fn Book.grow(edit self, name: Str) -> List<Page> {
  var catalog = @catalog()
  var space = catalog.free_space(@page_count)
  var recording = catalog.find(name) else Recording { id: 1, name }
  recording.add_sound(space.allocate(1), List.filled(pages.page_size, u8(1)))
  recording.allocate_pointer_pages(edit space)
  images = catalog.put(recording, edit space)

  @apply(images)
  @page_count = space.page_count
  expect @catalog() == catalog
  images.map(image => image.page)
}

fn Book.delete(edit self, name: Str) {
  var catalog = @catalog()
  @apply([catalog.remove(name) else panic("it's listed")])
  expect @catalog() == catalog and catalog.find(name) is none
}

test "the directory grows by a page, and drops one that's empty" {
  var book = Book.new()
  for number in 0..25 { _ = book.grow("take {number}") }
  expect book.catalog().shelves.map(shelf => shelf.recordings.size) == [12, 12, 1]

  for number in 0..24 { book.delete("take {number}") }
  expect book.catalog().shelves.map(shelf => shelf.recordings.size) == [0, 1]
}

type Take = Int where 0 <= it < 40
type Edit = grow(Take) | delete_run(from: Take, count: Take)

// The claims say what each page should hold. This checks that loading reads them that way.
test "the logged images load as the catalog that made them" (edits: List<Edit>) {
  var book = Book.new(), sizes = Map<bookkeeping.Name, Int>()
  for step in List.filled_by(30, number => Edit.grow(number)) + edits {
    match step {
      :grow(number) => {
        _ = book.grow("take {number}")
        sizes.get_or_insert("take {number}", 0) += pages.page_size
      }
      :delete_run(from, count) => for number in from..from + count {
        if sizes.swap_remove("take {number}") is not none { book.delete("take {number}") }
      }
    }
  }

  expect Map.of(book.catalog().recordings(), each => (each.name, Int(each.size))) == sizes
}

test "an extension changes only the last pointer page and the directory" {
  var book = Book.new()
  for _ in 0..201 { _ = (book.grow("a"), book.grow("b")) }
  pointer_pages = book.catalog().find("a")?.pointer_pages else panic("it's listed")
  expect pointer_pages.size == 2
  expect book.grow("a") == [pointer_pages[1], root_page]
}

test "a directory that goes round in a circle is damage" {
  var book = Book.new()
  book.images[root_page] = :directory(DirectoryPage { listings: [], next: root_page })
  expect book.catalog() fails Damage.overlap
}

test "a name that's listed twice is damage" {
  var book = Book.new()
  listing = Recording { id: 1, name: "a" }.listing()
  book.images[root_page] = :directory(DirectoryPage { listings: [listing, listing], next: none })
  expect book.catalog() fails Damage.listed_twice("a")
}

test "a directory page of the wrong kind is damage" {
  var book = Book.new()
  _ = book.grow("a")
  book.images[root_page] = book.images[2]
  expect book.catalog() fails Damage.bad_page(root_page)
}

test "a pointer page that's missing or of the wrong kind loses just its recording" {
  var book = Book.new()
  _ = (book.grow("a"), book.grow("b"))
  sound = book.catalog()
  if each(false, true) {
    _ = book.images.swap_remove(2)
  } else {
    book.images[2] = book.images[root_page]
  }

  expect book.catalog().check_complete() fails Damage.bad_pointers("a")
  expect book.catalog().find("a")?.listing() == sound.find("a")?.listing()
  expect book.catalog().find("b") == sound.find("b")
}

test "a listing that has a size and no pointer page is damage to the directory" {
  var book = Book.new()
  listing = Recording { id: 1, name: "a", size: 1 }.listing()
  book.images[root_page] = :directory(DirectoryPage { listings: [listing], next: none })
  expect book.catalog() fails Damage.wrong_length("a")
}

test "no space is given out while a page has two owners" {
  var book = Book.new()
  _ = (book.grow("a"), book.grow("b"))
  book.images[4] = book.images[2]
  expect book.catalog().free_space(book.page_count) fails Damage.overlap
}
