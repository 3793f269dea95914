// The changes that can be made to a store. Each is one transaction, whose writes go in this order:
//
// 1. Sound goes straight to free pages of the volume, which is then synced. If the journal has an
//    image of one of those pages, a cancellation is logged first. See src/placement.stet.
// 2. Images of the changed bookkeeping pages go to the journal, which is then synced.
// 3. The commit goes to the journal, which is synced again, and then the commit is confirmed.
//
// Bookkeeping pages only reach the volume when the journal is replayed.
import io
import ./bookkeeping { Contents, Image, Listing, Name }
import ./catalog { Catalog, sound_is_not_bookkeeping, unused_bytes }
import ./entries { is_shielded }
import ./journal_file { CommitInDoubt, JournalFile }
import ./marks { Mark }
import ./pages { Page, page_size }
import ./placement
import ./recording { Recording }
import ./safety { replays_to }
import ./source { Piece, Source }
import ./space { Space }
import ./store { Refusal, Store, check_not_live, check_not_playing }
import ./volume { Volume }

pub fn import_recording(take store: Store, name: Name, edit source: io.Reader) {
  proved require store.catalog.is_complete()
  claim if succeeds { commit returned _ }
  claim if store.catalog.has_name(name) { commit never called }
  claim before commit(_, _, changed, catalog, _, _) { changed == [name] and catalog.has_name(name) }

  _ = create(store, "import {name}", name, edit source)
}

pub fn extend_recording(take store: Store, name: Name, edit source: io.Reader) {
  proved require store.catalog.is_complete()
  claim if succeeds { commit returned _ }
  claim before JournalFile.begin(_, _, _, _) { found_no(marks.live(name)) }
  claim before commit(_, _, changed, catalog, _, _) {
    changed == [name] and is_extended(store.catalog, catalog, name)
  }

  check_not_live(store.volume, name)
  recording = store.catalog.find(name) else fail Refusal.not_found(name)
  _ = commit_sound(store, "extend {name}", recording, store.free_space(), edit source)
}

// Makes an empty recording for a live feed, and returns its listing.
pub fn start_recording(store: Store, name: Name) -> Listing {
  proved require store.catalog.is_complete()
  claim if succeeds { has_committed(name, result) }

  var silence = Piece { rest: [] }
  create(store, "record {name}", name, edit silence)
}

// Adds a piece of a live feed to its recording, and returns that recording's new listing.
pub fn save_piece(take store: Store, name: Name, sound: [u8]) -> Listing {
  proved require store.catalog.is_complete()
  claim if succeeds { has_committed(name, result) }
  claim before commit(_, _, changed, catalog, _, _) {
    changed == [name] and is_extended(store.catalog, catalog, name)
  }

  recording = store.catalog.find(name) else fail Refusal.not_found(name)
  var space = store.free_space(), piece = Piece { rest: sound }
  leave_room_for_other_feeds(store, name, edit space)
  commit_sound(store, "record {name}", recording, space, edit piece)
}

fn leave_room_for_other_feeds(store: Store, name: Str, edit space: Space) {
  claim space.page_count == old space.page_count
  claim every page: Int { space.is_free(page) == (old space).is_free(page) }

  for shelf in store.catalog.shelves {
    for other in shelf.recordings {
      end = other.extents.last()?.end else continue
      if other.name != name
          and space.has_gap_at(end)
          and store.volume.has_mark(marks.live(other.name)) {
        space.leave_room(end, other.room_to_grow())
      }
    }
  }
}

fn create(store: Store, description: Str, name: Name, edit source: any Source) -> Listing {
  proved require store.catalog.is_complete()
  claim if succeeds { has_committed(name, result) }
  claim if store.catalog.has_name(name) { commit never called }
  claim before commit(_, _, changed, catalog, _, _) { changed == [name] and catalog.has_name(name) }

  if store.catalog.find(name) is not none { fail Refusal.name_taken(name) }
  recording = Recording { id: bookkeeping.new_id(), name }
  commit_sound(store, description, recording, store.free_space(), edit source)
}

// The pages that this frees are left as they are, and only a later change can take them.
pub fn delete_recording(take store: Store, name: Name) {
  claim if succeeds { commit returned _ }
  claim before commit(_, _, changed, catalog, _, _) {
    changed == [name] and not catalog.has_name(name)
  }

  // Nothing is deleted from under a `record` or a reader.
  claim before JournalFile.begin(_, _, _, _) {
    found_no(marks.live(name)) and found_no(marks.readers_of(store.catalog.anchor_of(name)))
  }

  check_not_live(store.volume, name)
  check_not_playing(store.volume, store.catalog.anchor_of(name))
  var catalog = copy store.catalog
  image = catalog.remove(name) else fail Refusal.not_found(name)
  var log = JournalFile.begin(store.folder, store.journal, "delete {name}", spared: 0)
  commit(store, edit log, [name], catalog, [image], store.journal.page_count())
}

// Readers needn't be waited for, since their marks don't go by name.
pub fn rename_recording(take store: Store, from: Name, to: Name) {
  proved require store.catalog.is_complete()
  claim if succeeds { commit returned _ }
  claim before commit(_, _, changed, catalog, _, _) {
    changed == [from, to] and catalog.is_renaming_of(store.catalog, from, to)
  }

  // A `record` saves by name, so its recording has to keep that name.
  claim before JournalFile.begin(_, _, _, _) { found_no(marks.live(from)) }
  claim Volume.read_sound never called and Volume.write never called

  if store.catalog.find(from) is not none and store.catalog.find(to) is not none {
    fail Refusal.name_taken(to)
  }

  var catalog = copy store.catalog
  image = catalog.rename(from, to) else fail Refusal.not_found(from)
  check_not_live(store.volume, from)
  var log = JournalFile.begin(store.folder, store.journal, "rename {from} to {to}")
  commit(store, edit log, [from, to], catalog, [image], store.journal.page_count())
}

// Whether the sound that the recording had stays where it was, at its start.
spec fn is_extended(earlier: Catalog, catalog: Catalog, name: Str) -> Bool {
  any was: Recording {
    was.name == name and earlier.has(was) and catalog.has_extension_of(was)
  }
}

spec fn found_no(mark: Mark) -> Bool { Volume.has_mark(_, mark) returned false }

// Whether a commit has succeeded that gives the recording this listing.
spec fn has_committed(name: Str, listing: Listing) -> Bool {
  any commit(_, _, _, catalog, _, _) returned _ {
    any saved: Recording {
      catalog.has(saved) and saved.name == name and saved.listing() == listing
    }
  }
}

// Every change ends here, so one that's added later has to prove the same. It's a change to the
// recordings with `_names`, and `_catalog` is what the store should hold afterward.
fn commit(
  _store: Store,
  edit log: JournalFile,
  _names: [Name],
  _catalog: Catalog,
  images: [Image],
  page_count: Page,
) {
  proved require _store.journal.is_settled()

  // The other recordings keep their ids, names, sizes, checksums and pages.
  proved require every other: Recording {
    if not _names.has(other.name) { _catalog.has(other) == _store.catalog.has(other) }
  }

  // Only damage loses a recording, and never a change.
  proved require every changed: Recording {
    if _names.has(changed.name) and _catalog.has(changed) { not changed.is_lost }
  }

  // No page has two uses, or is past the end of the store.
  proved require if _store.is_safe() { _catalog.is_tidy() and _catalog.ends_before(page_count) }

  // The images turn the store's bookkeeping pages into the new catalog's.
  proved require if _store.is_safe() { _catalog.comes_from(_store.catalog, images) }

  // Every older image of a page of sound has been cancelled, and no new one is of such a page.
  proved require if _store.is_safe() {
    every page: Int {
      if _catalog.holds_sound(page) { is_shielded(log.journal.entries, page) }
    }
  }

  proved require every image in images { _catalog.holds_bookkeeping(image.page) }

  // So far it has only logged its start, and cancellations of pages that no bookkeeping is in.
  proved require entries.has_begun(_store.journal.entries, log.journal.entries)
  proved require every page: Int {
    if entries.cancels(log.journal.entries, _store.journal.entries.size, page) {
      not _store.catalog.holds_bookkeeping(page)
    }
  }

  claim if succeeds { JournalFile.commit returned _ }

  // Recovery still has nothing to write over any recording, however old.
  claim if _store.is_safe() and (succeeds or fails CommitInDoubt { .. }) {
    safety.is_safe(log.journal, _catalog)
  }

  // And a replay now gives the new catalog, if it gave the old one before.
  claim if _store.is_safe() and (succeeds or fails CommitInDoubt { .. }) {
    every on_disk: Map<Page, Contents> {
      if replays_to(_store.journal, on_disk, _store.catalog) {
        replays_to(log.journal, on_disk, _catalog)
      }
    }
  } by {
    safety.a_commit_replays_to_its_catalog(
      _store.journal,
      _store.catalog,
      old log.journal.entries,
      images,
      log.journal,
      _catalog,
    )
  }

  proof sound_is_not_bookkeeping(_catalog)
  log.commit(images, page_count)
}

// Adds all of the source's bytes to the recording, in pages from `space`, and commits it. Returns
// its new listing. Imports, extensions and saves all come here.
fn commit_sound(
  store: Store,
  description: Str,
  take recording: Recording,
  take space: Space,
  edit source: any Source,
) -> Listing {
  require store.journal.is_settled()
  proved require store.catalog.has(recording)
    or (recording.size == 0 and recording.extents.is_empty() and recording.pointer_pages.is_empty())

  // No page is taken that's in use, or while it might be a lost recording's.
  proved require store.catalog.is_outside(space) and space.page_count == store.journal.page_count()
  proved require store.catalog.is_complete() and not recording.is_lost

  claim if succeeds { has_committed(old recording.name, result) }

  // New sound only goes to pages that the store's last commit leaves unused.
  claim before Volume.write_sound(_, extent, _) {
    every page in extent.start..extent.end {
      not store.catalog.holds_sound(page) and not store.catalog.holds_bookkeeping(page)
    }
  }

  // No write harms a byte that the last commit uses. That goes for the filling of a recording's
  // last page and the zeros after it too, unless something else has cut the file short.
  claim before Volume.write(_, offset, bytes) {
    if store.is_safe()
        and every io.File.size(_) returned size { size >= store.journal.page_count() * page_size } {
      every byte in offset..offset + bytes.size { not store.catalog.holds_byte(byte) }
    }
  }

  // Nor does giving space back, which is never done once the change may have committed.
  claim before Volume.trim(_, page_count) {
    commit never called and store.catalog.ends_before(page_count)
  }

  // The sound is on disk before its commit, and so are the zeros after it.
  claim before JournalFile.commit(_, _, _) {
    (after Volume.write_sound(_, _, _) returned _ { Volume.sync returned _ })
      and (after Volume.top_up(_, _, _, _) returned _ { Volume.sync returned _ })
      and (after Volume.write_zeros(_, _, _) returned _ { Volume.sync returned _ })
      and (after Volume.fill_to(_, _) returned _ { Volume.sync returned _ })
  }

  // The commit leaves recovery nothing to write over the new sound.
  claim before JournalFile.commit(log, images, _) {
    every Volume.write_sound(_, extent, _) returned _ {
      every page in extent.start..extent.end {
        is_shielded(log.journal.entries, page) and not images.any(image => image.page == page)
      }
    }
  }

  var catalog = copy store.catalog
  var log = JournalFile.begin(store.folder, store.journal, description)

  // Neither the catalog nor the recording has a free page, and their sound is shielded already.
  prove catalog.is_outside(space)
  prove recording.is_outside(space)
  prove every page: Int {
    if store.is_safe() and (catalog.holds_sound(page) or recording.holds_sound(page)) {
      is_shielded(log.journal.entries, page)
    }
  }

  prove if store.is_safe() {
    recording.is_tidy() and catalog.shares_no_page_with(recording)
  }

  proof unused_bytes(catalog, recording)
  placement.copy_sound(store.volume, edit log, edit space, edit recording, edit source) catch e {
    // It may have filled the disk. If this fails too, the next change gives the space back.
    store.volume.trim(store.journal.page_count()) catch _ {}
    fail e
  }

  // One page of bookkeeping isn't worth growing the store for.
  _ = space.give_up_rooms()
  recording.allocate_pointer_pages(edit space)

  // The recording's new pages were all free, so it still shares none.
  prove every page: Int {
    if recording.holds(page) { (old recording).holds(page) or not catalog.holds(page) }
  }

  prove catalog.is_outside(space)
  prove if store.is_safe() { recording.is_tidy() and recording.is_outside(space) }
  prove if store.is_safe() { catalog.shares_no_page_with(recording) }

  images = catalog.put(recording, edit space)
  store.volume.fill_to(space.page_count)
  store.volume.sync()
  prove every page: Int {
    if catalog.holds_sound(page) {
      store.catalog.holds_sound(page) or recording.holds_sound(page)
    }
  }

  commit(store, edit log, [recording.name], catalog, images, space.page_count)
  recording.listing()
}
