// What the proofs carry from one command to the next. None of this runs.
import ./bookkeeping { Contents, Image, root_page }
import ./catalog { Catalog }
import ./entries { Entry }
import ./journal { Journal }
import ./pages { Page }

// What's true of a new store, and stays true through every change and every recovery. No page has
// two uses or is past the end, and a replay would write nothing over sound.
pub spec fn is_safe(journal: Journal, catalog: Catalog) -> Bool {
  catalog.is_tidy() and catalog.ends_before(journal.page_count()) and spares_sound(journal, catalog)
}

// Whether replaying the journal leaves all of the catalog's sound alone.
pub spec fn spares_sound(journal: Journal, catalog: Catalog) -> Bool {
  every page: Int {
    if catalog.holds_sound(page) { entries.is_spared(journal.entries, page) }
  }
}

// Whether replaying the journal leaves each of the catalog's bookkeeping pages as it should be, on
// a volume that has these pages.
pub spec fn replays_to(journal: Journal, on_disk: Map<Page, Contents>, catalog: Catalog) -> Bool {
  every page: Page {
    if catalog.holds_bookkeeping(page) {
      if entries.is_spared(journal.entries, page) {
        on_disk.get(page) is some(contents) and catalog.fits(page, contents)
      } else {
        every at, entry in journal.entries {
          if entry is :image(image) and entries.is_last_write(journal.entries, at, page) {
            catalog.fits(page, image.contents)
          }
        }
      }
    }
  }
}

pub proof fn a_commit_replays_to_its_catalog(
  earlier: Journal,
  old_catalog: Catalog,
  begun: [Entry],
  images: [Image],
  after: Journal,
  catalog: Catalog,
) {
  require earlier.is_settled(), catalog.comes_from(old_catalog, images)
  require entries.has_begun(earlier.entries, begun), entries.commits(begun, images, after.entries)
  require every page: Int {
    if entries.cancels(begun, earlier.entries.size, page) {
      not old_catalog.holds_bookkeeping(page)
    }
  }

  claim every on_disk: Map<Page, Contents> {
    if replays_to(earlier, on_disk, old_catalog) { replays_to(after, on_disk, catalog) }
  }

  entries.a_commit_keeps_other_writes(earlier.entries, begun, images, after.entries)

  prove every page: Page {
    if catalog.holds_bookkeeping(page) and not images.any(image => image.page == page) {
      entries.is_spared(after.entries, page) == entries.is_spared(earlier.entries, page)
        and every at, entry in after.entries {
          if entries.is_last_write(after.entries, at, page) {
            entries.is_last_write(earlier.entries, at, page) and earlier.entries[at] == entry
          }
        }
    }
  }
}

pub proof fn a_new_store_is_safe(catalog: Catalog) {
  require catalog.shelves.size == 1
  require catalog.shelves[0].page == root_page, catalog.shelves[0].recordings.is_empty()
  claim is_safe(Journal.new(), catalog)
  claim every on_disk: Map<Page, Contents> {
    if on_disk.get(root_page) == bookkeeping.empty_root().contents {
      replays_to(Journal.new(), on_disk, catalog)
    }
  }
}
