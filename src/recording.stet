// Where one recording's sound is, and the pointer pages that say so.
import crc
import ./bookkeeping { Contents, Id, Image, Listing, Name, PointerPage, extents_per_page }
import ./damage { Damage }
import ./pages { Extent, Page, page_size }
import ./space { Space }

// 16 MiB, which takes a moment to fill with zeros.
const max_room_to_grow = 4096

// The sound fills `extents` in order, and only its last page may be partly full.
//
// A recording is lost if one of its pointer pages is bad. Then it has only what the directory says:
// its first pointer page, and no extents. Any page that looks free may really be one of its own.
pub data Recording {
  id: Id,
  name: Name,
  size: Size = 0,
  checksum: u32 = 0,
  extents: List<Extent> = [],
  pointer_pages: List<Page> = [],
  is_lost: Bool = false,
}

pub spec fn Recording.holds_sound(self, page: Int) -> Bool {
  any extent in @extents { extent.start <= page < extent.end }
}

// Whether this byte of the volume is part of its sound. The end of its last page may not be.
pub spec fn Recording.holds_byte(self, offset: Int) -> Bool {
  unused = (page_size - @size % page_size) % page_size
  any at, extent in @extents {
    end = extent.end * page_size - if at == @extents.size - 1 { unused } else { 0 }
    extent.start * page_size <= offset < end
  }
}

pub spec fn Recording.holds_pointers(self, page: Int) -> Bool {
  any own in @pointer_pages { own == page }
}

pub spec fn Recording.holds(self, page: Int) -> Bool { @holds_sound(page) or @holds_pointers(page) }

// Whether it uses no page twice, and has just enough pages for its size unless it's lost.
pub spec fn Recording.is_tidy(self) -> Bool {
  (every later, extent in @extents {
    every at in 0..later {
      @extents[at].end <= extent.start or extent.end <= @extents[at].start
    }
  })
    and (every later, page in @pointer_pages {
      not @holds_sound(page) and every at in 0..later { @pointer_pages[at] != page }
    })
    and (@is_lost or @extents.sum(extent => extent.end - extent.start) == @size.ceil_div(page_size))
}

pub spec fn Recording.is_outside(self, space: Space) -> Bool {
  every page: Int {
    if @holds(page) { not space.is_free(page) }
  }
}

pub spec fn Recording.is_listed_as(self, listing: Listing) -> Bool {
  listing.recording_id() == @id
    and listing.name == @name
    and listing.size == @size
    and listing.checksum == @checksum
    and listing.pointers == @pointer_pages.first()
}

// Whether the pointer pages hold all of the extents, with none to spare.
pub spec fn Recording.has_its_pointer_pages(self) -> Bool {
  @pointer_pages.size == @extents.size.ceil_div(extents_per_page)
}

// Whether the pointer page at this place in the chain should hold these contents.
pub spec fn Recording.fits(self, at: Int, contents: Contents) -> Bool {
  first = at * extents_per_page
  0 <= first < @extents.size
    and contents is :pointers(pointers)
    and pointers.extents == @extents[first..min(first + extents_per_page, @extents.size)]
    and pointers.next == @pointer_pages.get(at + 1)
}

// Whether this is `earlier`, with nothing changed but what's been added at its end.
pub spec fn Recording.extends(self, earlier: Recording) -> Bool {
  @id == earlier.id
    and @name == earlier.name
    and @is_lost == earlier.is_lost
    and @size >= earlier.size
    and earlier.pointer_pages.is_prefix_of(@pointer_pages)
    and @extents.size >= earlier.extents.size
    and every at, extent in earlier.extents {
      if at == earlier.extents.size - 1 {
        @extents[at].start == extent.start and @extents[at].end >= extent.end
      } else {
        @extents[at] == extent
      }
    }
}

// Follows a listing's chain of pointer pages.
pub fn Recording.load<E>(
  listing: Listing,
  read_page: fn(Page) -> PointerPage fails E | Damage,
) -> Recording {
  claim if succeeds { result.name == listing.name }

  var recording = Recording {
    id: listing.recording_id(),
    name: listing.name,
    size: listing.size,
    checksum: listing.checksum,
  }

  var next = listing.pointers, pages_left = listing.size.ceil_div(page_size)
  while next is some(page) {
    pointers = read_page(page)
    fewest = if pointers.next is none { 1 } else { extents_per_page }
    if pointers.extents.size < fewest { fail Damage.bad_page(page) }

    pages_left -= pointers.extents.sum(extent => Int(extent.page_count()))
    if pages_left < 0 { fail Damage.wrong_length(listing.name) }
    recording.extents.extend(pointers.extents)
    recording.pointer_pages.push(page)
    next = pointers.next
  }

  if pages_left > 0 { fail Damage.wrong_length(listing.name) }
  recording
}

// Returns none if the listing has no pointer page to blame.
pub fn Recording.lost(listing: Listing) -> Recording? {
  // So rewriting its directory page leaves its listing as it was.
  claim if result is some(recording) { recording.is_listed_as(listing) }

  Recording {
    id: listing.recording_id(),
    name: listing.name,
    size: listing.size,
    checksum: listing.checksum,
    pointer_pages: [try listing.pointers],
    is_lost: true,
  }
}

pub fn Recording.listing(self) -> Listing {
  Listing {
    name: @name,
    size: @size,
    checksum: @checksum,
    pointers: @pointer_pages.first(),
    id: @id,
  }
}

pub fn Recording.pointer_images(self) -> List<Image> {
  claim every image in result { @pointer_pages.has(image.page) }
  claim result.size == @pointer_pages.size
  claim every at, image in result {
    image.page == @pointer_pages[at] and (not @has_its_pointer_pages() or @fits(at, image.contents))
  }

  List.filled_by(@pointer_pages.size, at => {
    extents = copy @extents[at * extents_per_page..].first_items(extents_per_page)
    pointers = PointerPage { extents, next: @pointer_pages.get(at + 1) }
    Image { page: @pointer_pages[at], contents: :pointers(pointers) }
  })
}

// Notes that `sound` was written to `extent`, which is new to this recording.
pub fn Recording.add_sound(edit self, extent: Extent, sound: [u8]) {
  require @size % page_size == 0, sound.size.ceil_div(page_size) == extent.page_count()
  claim @extends(old self) and @pointer_pages == old @pointer_pages
  claim every page: Int {
    @holds_sound(page) == ((old self).holds_sound(page) or extent.has(page))
  }

  claim if (old self).is_tidy()
      and every page in extent.start..extent.end { not (old self).holds(page) } {
    @is_tidy()
  }

  // If two extents overlap, both have the later of their first pages.
  prove every own in @extents {
    first = max(own.start, extent.start)
    own.end <= extent.start or extent.end <= own.start or (extent.has(first) and @holds(first))
  }

  @count_in(sound)
  if edit @extents.last() is some(last) and last.end == extent.start {
    last = Extent { start: last.start, end: extent.end }
  } else {
    @extents.push(extent)
  }
}

// How many free pages other feeds leave after this one's sound while it's live. Without that, feeds
// that take turns would need an extent for each save, and every command reads every extent.
pub fn Recording.room_to_grow(self) -> Page { min(@size / page_size / 8, max_room_to_grow) }

// How many more bytes fit in the last page of sound.
pub fn Recording.slack(self) -> Size { @size.round_up(page_size) - @size }

// Notes that `sound` was written to the slack of the last page.
pub fn Recording.top_up(edit self, sound: [u8]) {
  require sound.size <= @slack()
  claim @extends(old self) and @extents == old @extents and @pointer_pages == old @pointer_pages
  claim if (old self).is_tidy() { @is_tidy() }

  @count_in(sound)
}

fn Recording.count_in(edit self, sound: [u8]) {
  @size += sound.size
  @checksum = crc.crc32c(@checksum, sound)
}

pub fn Recording.allocate_pointer_pages(edit self, edit space: Space) {
  claim @extends(old self)
  claim every page in @pointer_pages { (old @pointer_pages).has(page) or (old space).is_free(page) }
  claim every page: Int {
    if space.is_free(page) { (old space).is_free(page) }
  }

  claim if old @pointer_pages.size <= @extents.size.ceil_div(extents_per_page) {
    @has_its_pointer_pages()
  }

  claim @extents == old @extents
  claim if (old self).is_tidy() and (old self).is_outside(old space) {
    @is_tidy() and @is_outside(space)
  }

  while @pointer_pages.size * extents_per_page < @extents.size {
    // Each new page was free, so it's none of the recording's own.
    invariant if (old self).is_tidy() and (old self).is_outside(old space) {
      @is_tidy() and @is_outside(space)
    }

    @pointer_pages.push(space.allocate(1).start)
  }
}
