// The pages that one change may use. There's no way to give a page back: what a change frees only
// becomes free for a later change, which works out its own Space from what's on disk.
import ./pages { Extent, Page }

// `gaps` are the free extents below `page_count`, highest first. All pages after that are free.
pub type Space { gaps: List<Extent>, pub readonly page_count: Page }
  claim every gap in @gaps { gap.end <= @page_count }
  claim every high in 0..@gaps.size {
    every low in high + 1..@gaps.size { @gaps[low].end <= @gaps[high].start }
  }

pub spec fn Space.is_free(self, page: Int) -> Bool {
  page >= @page_count or any gap in @gaps { gap.start <= page < gap.end }
}

// Returns none if two of the used extents share a page, or one goes past the end.
pub fn Space.around(used: [Extent], page_count: Page) -> Space? {
  claim if result is some(space) { space.page_count == page_count }
  claim if result is some(space) {
    every page in 0..page_count {
      space.is_free(page) == not used.any(extent => extent.has(page))
    }
  }

  claim if result is not none {
    every extent in used { extent.end <= page_count }
  }

  sorted = used.sorted_by(extent => extent.start)
  var gaps = List<Extent>(), top = page_count
  for at, extent in reverse sorted {
    invariant every done in sorted[at..] { top <= done.start and done.end <= page_count }
    invariant every gap in gaps { top <= gap.start and gap.end <= page_count }
    invariant every gap in gaps {
      every done in sorted[at..] { gap.end <= done.start or done.end <= gap.start }
    }

    invariant every page in top..page_count {
      gaps.any(gap => gap.has(page)) or sorted[at..].any(done => done.has(page))
    }

    if extent.end > top { return none }
    if extent.end < top { gaps.push(Extent { start: extent.end, end: top }) }
    top = extent.start
  }

  if top > 0 { gaps.push(Extent { start: 0, end: top }) }
  Space { gaps, page_count }
}

// Takes up to `wanted` pages from the lowest gap, or grows the store if there's no gap.
pub fn Space.allocate(edit self, wanted: Page) -> Extent {
  require wanted > 0
  claim result.page_count() <= wanted
  claim every page in result.start..result.end { (old self).is_free(page) }
  claim every page: Int {
    @is_free(page) == ((old self).is_free(page) and not result.has(page))
  }

  gap = @gaps.pop() else {
    start = @page_count
    @page_count += wanted
    return Extent { start, end: @page_count }
  }

  if gap.page_count() <= wanted { return gap }
  end = gap.start + wanted
  @gaps.push(Extent { start: end, end: gap.end })
  Extent { start: gap.start, end }
}
