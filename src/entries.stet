// The journal's entries, and the rules that decide which of them recovery replays.
//
// A change is logged as `begin`, its cancellations and images, `commit` and `settled`. Nothing is
// added after a change that was cut short, so only the journal's last change can lack its commit.
import bytes { Bytes }
import ./bookkeeping { Image }
import ./pages { Extent, Page }

pub type Entry =
  | begin(description: Text)
  | cancel(Page)  // The page now holds sound, so its older images mustn't be replayed.
  | image(Image)
  | commit(page_count: Page)  // The change counts, and the store now has this many pages.
  | settled                   // The commit is known to be on disk.

pub Entry is Bytes { is_saved = true }

// What recovery does with an entry. `by` is the position of a cancellation.
pub type Verdict = applied | cancelled(by: Size) | uncommitted

pub spec fn is_committed(entries: [Entry], at: Int) -> Bool {
  any later in 0..entries.size { later >= at and entries[later] is :commit(_) }
}

spec fn is_cancellation_of(entry: Entry, page: Int) -> Bool {
  entry is :cancel(cancelled) and cancelled == page
}

// Whether the entry at `by` is a committed cancellation that's newer than the image at `at`.
pub spec fn suppresses(entries: [Entry], by: Int, at: Int) -> Bool {
  0 <= at < by < entries.size
    and entries[at] is :image(image)
    and is_cancellation_of(entries[by], image.page)
    and is_committed(entries, by)
}

pub spec fn is_applied(entries: [Entry], at: Int) -> Bool {
  is_committed(entries, at) and every by in 0..entries.size { not suppresses(entries, by, at) }
}

spec fn is_right(verdict: Verdict, entries: [Entry], at: Int) -> Bool {
  match verdict {
    :applied => is_applied(entries, at)
    :cancelled(by) => suppresses(entries, by, at)
    :uncommitted => not is_committed(entries, at)
  }
}

// Returns how many entries there are up to and including the last commit.
fn committed_count(entries: [Entry]) -> Size {
  claim result <= entries.size
  claim every at in 0..entries.size { (at < result) == is_committed(entries, at) }

  last = entries.find_last_where(entry => entry is :commit(_)) else return 0
  last + 1
}

// Returns a verdict for each entry.
pub fn verdicts(entries: [Entry]) -> List<Verdict> {
  claim result.size == entries.size
  claim every at in 0..entries.size { is_right(result[at], entries, at) }

  committed = committed_count(entries)
  var found = List.filled(entries.size, Verdict.uncommitted)

  // Going from newest to oldest, this holds just the cancellations that are newer than the entry.
  var cancellations = Map<Page, Size>()
  for at in reverse 0..committed {
    invariant every page, by in cancellations {
      at <= by < committed and is_cancellation_of(entries[by], page)
    }

    invariant every done in at..committed {
      if entries[done] is :cancel(page) { cancellations.has(page) }
    }

    found[at] = :applied
    match entries[at] {
      :cancel(page) => cancellations[page] = at
      :image(image) => if cancellations.get(image.page) is some(by) { found[at] = :cancelled(by) }
      :begin(_) | :commit(_) | :settled => {}
    }
  }

  found
}

// Returns the images that recovery writes, oldest first.
pub fn replayed_images(entries: [Entry]) -> List<Image> {
  claim result == range_list(0, entries.size).filter_map(at => {
    if is_applied(entries, at) and entries[at] is :image(image) { some(image) } else { none }
  })

  var images = List<Image>()
  for at, verdict in verdicts(entries) {
    if verdict is :applied and entries[at] is :image(image) { images.push(image) }
  }

  images
}

// Whether each image of the page has a cancellation after it, even one that's yet to commit.
pub spec fn is_shielded(entries: [Entry], page: Int) -> Bool {
  every at in 0..entries.size {
    if entries[at] is :image(image) and image.page == page {
      any by in at + 1..entries.size { is_cancellation_of(entries[by], page) }
    }
  }
}

// Returns the pages that have to be cancelled before the extent can hold sound.
pub fn pages_to_cancel(entries: [Entry], extent: Extent) -> List<Page> {
  claim every page in result { extent.has(page) }
  claim every page in extent.start..extent.end { is_shielded(entries, page) or result.has(page) }

  var exposed = List<Page>()
  for entry in entries {
    match entry {
      :image(image) => if extent.has(image.page) { exposed.push_unique(image.page) }
      :cancel(cancelled) => exposed.retain(page => page != cancelled)
      :begin(_) | :commit(_) | :settled => {}
    }
  }

  exposed
}

// Whether recovery writes nothing to the page.
pub spec fn is_spared(entries: [Entry], page: Int) -> Bool {
  every at in 0..entries.size {
    if entries[at] is :image(image) and image.page == page { not is_applied(entries, at) }
  }
}

// Whether the entry at `at` is the last image that recovery writes to the page.
pub spec fn is_last_write(entries: [Entry], at: Int, page: Int) -> Bool {
  writes_to(entries, at, page)
    and every later in at + 1..entries.size { not writes_to(entries, later, page) }
}

pub spec fn writes_to(entries: [Entry], at: Int, page: Int) -> Bool {
  0 <= at < entries.size
    and entries[at] is :image(image)
    and image.page == page
    and is_applied(entries, at)
}

// Whether `after` is `before`, then these images, their commit, and perhaps its settled entry.
pub spec fn commits(before: [Entry], images: [Image], after: [Entry]) -> Bool {
  end = before.size + images.size
  before.is_prefix_of(after)
    and (after.size == end + 1 or (after.size == end + 2 and after[end + 1] is :settled))
    and (every at in before.size..end { after[at] == :image(images[at - before.size]) })
    and after[end] is :commit(_)
}

// Whether `now` is `earlier` and the start of a change, which has logged no image so far.
pub spec fn has_begun(earlier: [Entry], now: [Entry]) -> Bool {
  earlier.is_prefix_of(now)
    and every at in earlier.size..now.size { now[at] is :begin(_) | :cancel(_) }
}

pub spec fn cancels(entries: [Entry], from: Int, page: Int) -> Bool {
  any at in 0..entries.size { at >= from and is_cancellation_of(entries[at], page) }
}

// A change that's cut short before its commit, or a settled entry, makes no difference to a replay.
pub proof fn only_commits_count(entries: [Entry], more: [Entry]) {
  require every entry in more { entry is not :commit(_) }
  claim every at in 0..entries.size + more.size {
    is_applied(entries + more, at) == (at < entries.size and is_applied(entries, at))
  }
}

// After a commit, a page's last write is one of the change's images if it has any. Otherwise it's
// the same as before, unless the change cancelled that page.
pub proof fn a_commit_keeps_other_writes(
  earlier: [Entry],
  begun: [Entry],
  images: [Image],
  after: [Entry],
) {
  require has_begun(earlier, begun), commits(begun, images, after)
  require every at, entry in earlier { entry is :settled or is_committed(earlier, at) }
  claim every at in 0..images.size { writes_to(after, begun.size + at, images[at].page) }
  claim every page: Page {
    if not cancels(begun, earlier.size, page) and every image in images { image.page != page } {
      every at in 0..after.size { writes_to(after, at, page) == writes_to(earlier, at, page) }
    }
  }

  claim every page: Page {
    if images.any(image => image.page == page) {
      every at in 0..after.size {
        if is_last_write(after, at, page) { begun.size <= at < begun.size + images.size }
      }
    }
  }
}
