// The pages that one change may use. There's no way to give a page back: what a change frees only
// becomes free for a later change, which works out its own Space from what's on disk.
import ./pages { Extent, Page }

// `gaps` are the free extents below `page_count`, highest first. All pages after that are free.
// `rooms` are runs of free pages that are being left for live feeds, by their first pages.
pub type Space { gaps: List<Extent>, pub readonly page_count: Page, rooms: Map<Page, Page> = Map() }
  claim every gap in @gaps { gap.end <= @page_count }
  claim every high in 0..@gaps.size {
    every low in high + 1..@gaps.size { @gaps[low].end <= @gaps[high].start }
  }

pub spec fn Space.is_free(self, page: Int) -> Bool {
  page >= @page_count or any gap in @gaps { gap.start <= page < gap.end }
}

// Whether the extent is past the end, or lies within one gap.
pub spec fn Space.is_free_run(self, extent: Extent) -> Bool {
  extent.start >= @page_count
    or any gap in @gaps { gap.start <= extent.start and extent.end <= gap.end }
}

// Whether only their rooms differ.
pub spec fn Space.has_same_pages_as(self, other: Space) -> Bool {
  @gaps == other.gaps and @page_count == other.page_count
}

// Returns none if two of the used extents share a page, or one goes past the end.
pub fn Space.around(used: [Extent], page_count: Page) -> Space? {
  claim if result is some(space) { space.page_count == page_count }
  claim if result is some(space) {
    every page in 0..page_count {
      space.is_free(page) == not used.any(extent => extent.has(page))
    }
  }

  claim if result is not none {
    every extent in used { extent.end <= page_count }
  }

  sorted = used.sorted_by(extent => extent.start)
  var gaps = List<Extent>(), top = page_count
  for at, extent in reverse sorted {
    invariant every done in sorted[at..] { top <= done.start and done.end <= page_count }
    invariant every gap in gaps { top <= gap.start and gap.end <= page_count }
    invariant every gap in gaps {
      every done in sorted[at..] { gap.end <= done.start or done.end <= gap.start }
    }

    invariant every page in top..page_count {
      gaps.any(gap => gap.has(page)) or sorted[at..].any(done => done.has(page))
    }

    if extent.end > top { return none }
    if extent.end < top { gaps.push(Extent { start: extent.end, end: top }) }
    top = extent.start
  }

  if top > 0 { gaps.push(Extent { start: 0, end: top }) }
  Space { gaps, page_count }
}

// Whether a gap, or the free end of the store, starts at this page.
pub fn Space.has_gap_at(self, page: Page) -> Bool {
  page == @page_count or @gaps.get(@gaps.partition_point(gap => gap.start > page))?.start == page
}

// Passes over the first `count` pages of the gap that starts at this page, so that the sound before
// it can go on there.
pub fn Space.leave_room(edit self, start: Page, count: Page) { @rooms[start] = count }

// Returns false if there were none.
pub fn Space.give_up_rooms(edit self) -> Bool { not replace(edit @rooms, Map()).is_empty() }

fn Space.skip_room(self, start: Page) -> Page { start + (@rooms.get(start) else 0) }

// Returns up to `wanted` pages from the lowest gap that isn't all room, or else from past the end.
pub fn Space.next_extent(self, wanted: Page) -> Extent {
  require wanted > 0
  claim result.page_count() <= wanted
  claim @is_free_run(result)

  for gap in reverse @gaps {
    start = @skip_room(gap.start)
    if start < gap.end { return Extent { start, end: min(start + wanted, gap.end) } }
  }

  start = @skip_room(@page_count)
  Extent { start, end: start + wanted }
}

// Takes these pages, and grows the store if they're past its end.
pub fn Space.occupy(edit self, taken: Extent) {
  proved require @is_free_run(taken)
  claim every page: Int {
    @is_free(page) == ((old self).is_free(page) and not taken.has(page))
  }

  at = @gaps.find_last_where(gap => gap.has(taken.start)) else {
    if @page_count < taken.start {
      @gaps.insert(0, Extent { start: @page_count, end: taken.start })
    }

    @page_count = taken.end
    return
  }

  gap = @gaps.remove(at)
  if gap.start < taken.start {
    @gaps.insert(at, Extent { start: gap.start, end: taken.start })
  }

  if taken.end < gap.end { @gaps.insert(at, Extent { start: taken.end, end: gap.end }) }
}

// Takes the next extent.
pub fn Space.allocate(edit self, wanted: Page) -> Extent {
  require wanted > 0
  claim result == (old self).next_extent(wanted)
  claim result.page_count() <= wanted
  claim every page in result.start..result.end { (old self).is_free(page) }
  claim every page: Int {
    @is_free(page) == ((old self).is_free(page) and not result.has(page))
  }

  taken = @next_extent(wanted)
  @occupy(taken)
  taken
}
