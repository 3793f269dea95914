// All of a store's bookkeeping, in memory. A method that changes it returns the images of just the
// pages that have changed, for the journal.
import io
import ./bookkeeping {
  Contents, DirectoryPage, Id, Image, Listing, Name, listings_per_page, root_page,
}
import ./damage { Damage, is_bad_sector }
import ./pages { Extent, Page, page_size }
import ./recording { Recording }
import ./space { Space }

// The recordings that one directory page lists.
pub data Shelf { page: Page, recordings: List<Recording> }

// The shelves are in the order of the directory's chain, so the first is the root.
pub type Catalog { pub readonly shelves: List<Shelf> }
  claim has_no_name_twice(@shelves)

spec fn has_no_name_twice(shelves: [Shelf]) -> Bool {
  every at, shelf in shelves {
    every slot, recording in shelf.recordings {
      every other_at, other_shelf in shelves {
        every other_slot, other in other_shelf.recordings {
          if other.name == recording.name { other_at == at and other_slot == slot }
        }
      }
    }
  }
}

pub spec fn Catalog.has(self, recording: Recording) -> Bool {
  any shelf in @shelves {
    any each in shelf.recordings { each == recording }
  }
}

pub spec fn Catalog.has_name(self, name: Str) -> Bool {
  any shelf in @shelves {
    any each in shelf.recordings { each.name == name }
  }
}

pub spec fn Catalog.has_extension_of(self, earlier: Recording) -> Bool {
  any shelf in @shelves {
    any each in shelf.recordings { each.extends(earlier) }
  }
}

// Whether this is `earlier`, with nothing changed but that one recording's name, which was free.
pub spec fn Catalog.is_renaming_of(self, earlier: Catalog, from: Name, to: Name) -> Bool {
  earlier.has_name(from) and not earlier.has_name(to) and every each: Recording {
    @has(each)
      == if each.name == to {
        earlier.has(Recording { ..each, name: from })
      } else {
        each.name != from and earlier.has(each)
      }
  }
}

pub fn Catalog.load(read_page: fn(Page) -> Contents fails Damage | io.Error) -> Catalog {
  var shelves = List<Shelf>(), names = Set<Text>(), visited = Set<Page>()
  var next: Page? = root_page
  while next is some(page) {
    invariant every shelf in shelves {
      every each in shelf.recordings { names.has(each.name) }
    }

    visit(edit visited, page)
    :directory(directory) = read_page(page) else fail Damage.bad_page(page)

    var recordings = List<Recording>()
    for listing in directory.listings {
      invariant every shelf in shelves {
        every each in shelf.recordings { names.has(each.name) }
      }

      invariant every slot, each in recordings {
        names.has(each.name)
          and (every earlier in 0..slot { recordings[earlier].name != each.name })
          and every shelf in shelves {
            every other in shelf.recordings { other.name != each.name }
          }
      }

      if not names.add(listing.name) { fail Damage.listed_twice(listing.name) }
      recordings.push(load_recording(listing, read_page))
    }

    shelves.push(Shelf { page, recordings })
    next = directory.next
  }

  Catalog { shelves }
}

// Each chain is followed by itself, so a bad one can't spoil another by leading into it.
fn load_recording(
  listing: Listing,
  read_page: fn(Page) -> Contents fails Damage | io.Error,
) -> Recording {
  claim if succeeds { result.name == listing.name }

  var visited = Set<Page>()
  Recording.load(listing, page => {
    visit(edit visited, page)
    :pointers(pointers) = read_page(page) else fail Damage.bad_page(page)
    pointers
  }) catch e {
    if e is io.Error(error) and not is_bad_sector(error) { fail e }
    Recording.lost(listing) else fail e
  }
}

// Stops a damaged chain from going round in a circle.
fn visit(edit visited: Set<Page>, page: Page) {
  if not visited.add(page) { fail Damage.overlap }
}

pub fn Catalog.find(self, name: Str) -> Recording? {
  claim if result is some(found) { @has(found) and found.name == name } else { not @has_name(name) }

  (shelf, slot) = try @place_of(name)
  @shelves[shelf].recordings[slot]
}

// Whether it has that very recording, under that name, and with that size and checksum.
pub fn Catalog.lists(self, listing: Listing) -> Bool {
  claim result == any each: Recording { @has(each) and each.listing() == listing }

  @find(listing.name)?.listing() == listing
}

pub fn Catalog.id_of(self, name: Str) -> Id? {
  claim every each: Recording {
    if @has(each) and each.name == name { result == each.id }
  }

  @find(name)?.id
}

// A recording's anchor is its first pointer page. Unlike a name, that stays its own for as long as
// its sound does. Returns none if there's no sound by this name.
pub fn Catalog.anchor_of(self, name: Str) -> Page? {
  claim every each: Recording {
    if @has(each) and each.name == name { result == each.pointer_pages.first() }
  }

  @find(name)?.pointer_pages.first()
}

fn Catalog.place_of(self, name: Str) -> (Size, Size)? {
  claim if result is some((at, slot)) {
    at < @shelves.size
      and slot < @shelves[at].recordings.size
      and @shelves[at].recordings[slot].name == name
  } else {
    not @has_name(name)
  }

  for at, shelf in @shelves {
    if shelf.recordings.find_where(each => each.name == name) is some(slot) { return (at, slot) }
  }

  none
}

pub fn Catalog.recordings(self) -> List<Recording> {
  @shelves.flat_map(shelf => copy shelf.recordings)
}

// Whether no recording is lost, so that every page which looks free really is.
pub spec fn Catalog.is_complete(self) -> Bool {
  every shelf in @shelves {
    every recording in shelf.recordings { not recording.is_lost }
  }
}

pub fn Catalog.check_complete(self) {
  claim succeeds == @is_complete()

  for shelf in @shelves {
    if shelf.recordings.first_where(each => each.is_lost) is some(lost) {
      fail Damage.bad_pointers(lost.name)
    }
  }
}

pub spec fn Catalog.holds_sound(self, page: Int) -> Bool {
  any shelf in @shelves {
    any recording in shelf.recordings {
      any extent in recording.extents { extent.start <= page < extent.end }
    }
  }
}

pub spec fn Catalog.holds_bookkeeping(self, page: Int) -> Bool {
  any shelf in @shelves {
    shelf.page == page or any recording in shelf.recordings {
      any own in recording.pointer_pages { own == page }
    }
  }
}

pub spec fn Catalog.holds(self, page: Int) -> Bool {
  @holds_sound(page) or @holds_bookkeeping(page)
}

// Whether this byte of the volume is bookkeeping, or part of a recording's sound.
pub spec fn Catalog.holds_byte(self, offset: Int) -> Bool {
  @holds_bookkeeping(offset / page_size) or any shelf in @shelves {
    any recording in shelf.recordings { recording.holds_byte(offset) }
  }
}

pub spec fn Catalog.ends_before(self, page_count: Int) -> Bool {
  every page: Int {
    if @holds(page) { page < page_count }
  }
}

pub spec fn Catalog.is_outside(self, space: Space) -> Bool {
  every page: Int {
    if @holds(page) { not space.is_free(page) }
  }
}

// Whether the directory starts at the root, and no page has two uses.
pub spec fn Catalog.is_tidy(self) -> Bool {
  @shelves.size > 0
    and @shelves[0].page == root_page
    and (every later, shelf in @shelves {
      every at in 0..later { @shelves[at].page != shelf.page }
    })
    and every recording: Recording {
      if @has(recording) {
        recording.is_tidy()
          and (recording.is_lost or recording.has_its_pointer_pages())
          and @shares_no_page_with(recording)
      }
    }
}

// Whether the recording shares no page with the directory, or with a recording of another name.
pub spec fn Catalog.shares_no_page_with(self, recording: Recording) -> Bool {
  (every shelf in @shelves { not recording.holds(shelf.page) }) and every other: Recording {
    if @has(other) and other.name != recording.name {
      every page: Int { not (recording.holds(page) and other.holds(page)) }
    }
  }
}

// Whether the bookkeeping page should hold these contents. A lost recording's may hold anything.
pub spec fn Catalog.fits(self, page: Int, contents: Contents) -> Bool {
  (every at, shelf in @shelves {
    if shelf.page == page { @fits_directory(at, contents) }
  })
    and every recording: Recording {
      every at, own in recording.pointer_pages {
        if own == page and @has(recording) { recording.is_lost or recording.fits(at, contents) }
      }
    }
}

spec fn Catalog.fits_directory(self, at: Int, contents: Contents) -> Bool {
  0 <= at < @shelves.size
    and contents is :directory(directory)
    and directory.next == @shelves.get(at + 1)?.page
    and directory.listings.size == @shelves[at].recordings.size
    and every slot, recording in @shelves[at].recordings {
      recording.is_listed_as(directory.listings[slot])
    }
}

// Whether writing the images over `earlier`'s pages gives this catalog's. Each image is right, and
// each page that has none was right already.
pub spec fn Catalog.comes_from(self, earlier: Catalog, images: [Image]) -> Bool {
  (every image in images { @fits(image.page, image.contents) }) and every page: Int {
    if @holds_bookkeeping(page) and every image in images { image.page != page } {
      earlier.holds_bookkeeping(page) and every contents: Contents {
        if earlier.fits(page, contents) { @fits(page, contents) }
      }
    }
  }
}

pub proof fn sound_is_not_bookkeeping(catalog: Catalog) {
  claim if catalog.is_tidy() {
    every page: Int {
      not (catalog.holds_sound(page) and catalog.holds_bookkeeping(page))
    }
  }
}

pub proof fn unused_bytes(catalog: Catalog, recording: Recording) {
  // A byte is only used if its page is.
  claim every byte: Int {
    if catalog.holds_byte(byte) { catalog.holds(byte / page_size) }
  }

  // Nothing else uses the end of a recording's last page.
  claim every byte: Int {
    if catalog.is_tidy() and catalog.has(recording) and recording.holds_sound(byte / page_size) {
      recording.holds_byte(byte) or not catalog.holds_byte(byte)
    }
  }
}

pub fn Catalog.has_sound_at(self, page: Page) -> Bool {
  claim result == @holds_sound(page)

  @shelves.any(shelf => shelf.recordings.any(each => each.extents.any(extent => extent.has(page))))
}

fn Catalog.sound_extents(self) -> List<Extent> {
  claim every page: Int {
    if @holds_sound(page) { result.any(extent => extent.has(page)) }
  }

  @shelves.flat_map(shelf => shelf.recordings.flat_map(recording => copy recording.extents))
}

fn Catalog.bookkeeping_pages(self) -> List<Page> {
  claim every page: Int {
    if @holds_bookkeeping(page) {
      any own in result { own == page }
    }
  }

  @shelves.map(shelf => shelf.page)
    + @shelves.flat_map(shelf => shelf.recordings.flat_map(each => copy each.pointer_pages))
}

pub fn Catalog.free_space(self, page_count: Page) -> Space {
  claim if succeeds {
    every page: Page {
      if result.is_free(page) { not @holds_sound(page) and not @holds_bookkeeping(page) }
    }
  }

  used = @sound_extents() + @bookkeeping_pages().map(page => Extent.of_page(page))
  Space.around(used, page_count) else fail Damage.overlap
}

// Adds the recording, or replaces the one of its name, which it has to be an extension of.
pub fn Catalog.put(edit self, recording: Recording, edit space: Space) -> List<Image> {
  claim every each: Recording {
    @has(each) == if each.name == recording.name { each == recording } else { (old self).has(each) }
  }

  spec is_ready = (old self).is_tidy()
    and (old self).is_complete()
    and (old self).is_outside(old space)
    and (old self).shares_no_page_with(recording)
    and recording.is_tidy()
    and recording.has_its_pointer_pages()
    and recording.is_outside(old space)
  claim if is_ready { @is_tidy() and @is_outside(space) }
  claim if is_ready { @comes_from(old self, result) }

  claim every image in result { @holds_bookkeeping(image.page) }
  claim every image in result {
    (old space).is_free(image.page)
      or (old self).holds_bookkeeping(image.page)
      or recording.pointer_pages.has(image.page)
  }

  var images = recording.pointer_images()

  if @place_of(recording.name) is some((at, slot)) {
    spec earlier = @shelves[at].recordings[slot]
    prove (old self).has(earlier)
    unchanged = @shelves[at].recordings[slot].pointer_images()
    images.retain(image => not unchanged.has(image))
    @shelves[at].recordings[slot] = recording
    images.push(@image_of(at))

    // A pointer page that gets no image is one that the earlier recording had, with the same
    // contents.
    prove every place, page in recording.pointer_pages {
      if is_ready and every image in images { image.page != page } {
        any earlier_place, same in earlier.pointer_pages {
          same == page and every contents: Contents {
            if earlier.fits(earlier_place, contents) { recording.fits(place, contents) }
          }
        }
      }
    }

    prove every other in 0..@shelves.size {
      every contents: Contents {
        if other != at and (old self).fits_directory(other, contents) {
          @fits_directory(other, contents)
        }
      }
    }

    prove if is_ready { @is_tidy() }
    prove every image in images {
      if is_ready { @fits(image.page, image.contents) }
    }
  } else if @shelves.find_where(shelf => shelf.recordings.size < listings_per_page) is some(at) {
    @shelves[at].recordings.push(recording)
    images.push(@image_of(at))
  } else {
    @shelves.push(Shelf { page: space.allocate(1).start, recordings: [recording] })
    spec added = @shelves[@shelves.size - 1].page
    prove if is_ready { not (old self).holds(added) and not recording.holds(added) }
    prove every each: Recording {
      if is_ready and @has(each) { not each.holds(added) and @shares_no_page_with(each) }
    }

    images.extend([@image_of(@shelves.size - 2), @image_of(@shelves.size - 1)])
  }

  images
}

// Returns none if there's no such recording. A directory page that's left empty is dropped from the
// chain, unless it's the root.
pub fn Catalog.remove(edit self, name: Str) -> Image? {
  claim (result is not none) == (old self).has_name(name)
  claim every each: Recording { @has(each) == ((old self).has(each) and each.name != name) }
  claim if (old self).is_tidy() { @is_tidy() }
  claim if (old self).is_tidy() and result is some(image) { @comes_from(old self, [image]) }
  claim every page: Int {
    if @holds(page) { (old self).holds(page) }
  }

  claim if result is some(image) { @holds_bookkeeping(image.page) }

  (at, slot) = try @place_of(name)
  _ = @shelves[at].recordings.remove(slot)
  if at == 0 or not @shelves[at].recordings.is_empty() { return @image_of(at) }

  _ = @shelves.remove(at)
  @image_of(at - 1)
}

// Returns none if there's no such recording. It keeps its slot, so only one page changes.
pub fn Catalog.rename(edit self, from: Name, to: Name) -> Image? {
  proved require not @has_name(from) or not @has_name(to)
  claim (result is not none) == (old self).has_name(from)
  claim if result is not none { @is_renaming_of(old self, from, to) }
  claim if (old self).is_tidy() { @is_tidy() }
  claim if (old self).is_tidy() and result is some(image) { @comes_from(old self, [image]) }
  claim every page: Int {
    @holds_sound(page) == (old self).holds_sound(page)
      and @holds_bookkeeping(page) == (old self).holds_bookkeeping(page)
  }

  claim if result is some(image) { @holds_bookkeeping(image.page) }

  (at, slot) = try @place_of(from)
  @shelves[at].recordings[slot].name = to
  @image_of(at)
}

fn Catalog.image_of(self, at: Int) -> Image {
  claim @fits_directory(at, result.contents) and result.page == @shelves[at].page

  directory = DirectoryPage {
    listings: @shelves[at].recordings.map(recording => recording.listing()),
    next: @shelves.get(at + 1)?.page,
  }

  Image { page: @shelves[at].page, contents: :directory(directory) }
}
