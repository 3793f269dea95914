// A store is a folder of four files: `pages` (src/volume.stet), `journal` and `confirmed`
// (src/journal_file.stet), and `reserve` (src/reserve.stet). Its state is what the volume would
// hold if the journal were replayed, and it can be read without doing that.
import io
import tasks
import ./bookkeeping { Contents }
import ./catalog { Catalog }
import ./entries
import ./journal { Journal }
import ./journal_file
import ./marks
import ./pages { Page }
import ./recording { Recording }
import ./recovery
import ./reserve
import ./safety
import ./space { Space }
import ./volume { Volume }

// A journal of a megabyte holds about 50 changes.
const usual_journal_limit = 256

const courtesy = 100ms

// The reasons to turn a request down. None of them changes any recording.
pub type Refusal =
  | no_store
  | store_exists
  | busy
  | replaced
  | name_taken(name: Text)
  | not_found(name: Text)
  | being_recorded(name: Text)

pub Refusal is Shown {
  fn text(self) -> LogLine {
    match self {
      :no_store => "there's no store in that folder"
      :store_exists => "that folder already has a store's files"
      :busy => "the store is busy"
      :replaced => "the store or its recording was replaced, so nothing more was saved"
      :name_taken(name) => "there's already a recording called {name}"
      :not_found(name) => "there's no recording called {name}"
      :being_recorded(name) => "a feed is being recorded to {name}"
    }
  }
}

// Holds the store's lock until it's dropped, unless it was opened to export or check. Its folder
// stays open, so a change ends in the store that it began in, wherever its path leads by then.
pub type Store {
  lock: io.Lock?,
  pub readonly folder: io.Folder,
  pub readonly volume: Volume,
  pub readonly journal: Journal,
  pub readonly catalog: Catalog,
}

pub spec fn Store.is_safe(self) -> Bool { safety.is_safe(@journal, @catalog) }

// The journal comes last, since it's what makes the folder a store.
pub fn create(path: Path, wait: Duration) {
  io.make_folders(path)
  (folder, _lock) = lock_folder(path, wait, is_shared: false)
  is_free = journal_file.can_create(folder) and reserve.can_create(folder)
  if not is_free or not volume.create(path) { fail Refusal.store_exists }
  reserve.fill(folder)
  journal_file.create(folder)
}

// If another folder takes this one's place during the wait, it goes on to that one.
fn lock_folder(path: Path, wait: Duration, is_shared: Bool) -> (io.Folder, io.Lock) {
  loop {
    {
      folder = if is_shared { io.Folder.open_to_read(path) } else { io.Folder.open_to_edit(path) }
      lock = folder.lock(wait, shared: is_shared)
      if leads_to(path, folder) { return (folder, lock) }
    } catch e {
      if e.reason is :busy { fail Refusal.busy }
      if e.reason is :missing { fail Refusal.no_store }
      fail e
    }
  }
}

fn leads_to(path: Path, folder: io.Folder) -> Bool {
  io.stat(path) is some(found) and folder.stat() is some(own) and found.is_same_file(own)
}

// Other readers can have the store open too, but nobody can change it meanwhile.
pub fn Store.open_to_read(folder: Path, wait: Duration) -> Store {
  // Readers that kept overlapping would keep a save out. They only hold back for a moment, since it
  // may be waiting for something else.
  look_ahead(folder, volume => {
    if volume.has_mark(marks.waiting_save()) { _ = tasks.sleep(min(wait, courtesy)) }
  })

  Store.open(folder, wait, is_shared: true)
}

// Opens the store to read one recording's sound, while changes go on.
pub fn Store.open_to_export(folder: Path, wait: Duration, name: Str) -> Store {
  claim if succeeds and result.catalog.anchor_of(name) is some(anchor) {
    Volume.mark(_, marks.exporting(anchor)) returned _
  }

  var store = Store.open_to_read(folder, wait)
  if store.catalog.anchor_of(name) is some(anchor) { store.volume.mark(marks.exporting(anchor)) }
  store.let_changes_in()
  store
}

// Opens the store to read every recording's sound, while changes go on.
pub fn Store.open_to_check(folder: Path, wait: Duration) -> Store {
  claim if succeeds { Volume.mark(_, marks.checking()) returned _ }

  var store = Store.open_to_read(folder, wait)
  store.volume.mark(marks.checking())
  store.let_changes_in()
  store
}

// Gives up a reader's lock. That's safe because no change touches a committed byte of sound until
// its recording has been deleted, and the reader's mark keeps that from happening.
fn Store.let_changes_in(edit self) {
  if @journal.has_doubtful_commit() {
    @volume.mark(marks.relying_on(@journal.number_at(@journal.entries.size - 1)))
  }

  @lock = none
}

pub fn check_not_live(volume: Volume, name: Str) {
  if volume.has_mark(marks.live(name)) { fail Refusal.being_recorded(name) }
}

pub fn check_not_playing(volume: Volume, anchor: Page?) {
  if volume.has_mark(marks.readers_of(anchor)) { fail Refusal.busy }
}

// Looks at the marks without locking the store, so that a change which they rule out neither waits
// for it nor holds anyone up. The change still has to check once it has the store, and that's when
// any trouble with the files is reported.
pub fn look_ahead(folder: Path, check: fn(Volume) fails Refusal | io.Error) {
  check(Volume.open_to_read(folder)) catch io.Error(_) {}
}

// Opens the store, checks it, and only then writes to it. A deletion and a save take the same three
// steps with checks of their own, in src/deletion.stet and src/tether.stet.
pub fn Store.open_to_change<E>(
  folder: Path,
  wait: Duration,
  report: fn(Journal) fails E,
  journal_limit: Size = usual_journal_limit,
) -> Store {
  claim before Store.settle(opened, _, _) { was_found(opened.journal, opened.catalog) }
  claim if succeeds { is_ready(result) and result.catalog.is_complete() }

  var store = Store.open_alone(folder, wait)
  store.check_fit_to_change()
  store.settle(report, journal_limit)
  store
}

// Keeps every other command out of the store, but writes nothing to it.
pub fn Store.open_alone(folder: Path, wait: Duration) -> Store {
  store = Store.open(folder, wait, is_shared: false)

  // If the disk has lost a commit that a reader saw, the pages that it's playing only look free.
  first_missing = store.journal.number_at(store.journal.entries.size)
  if store.volume.has_mark(marks.relying_from(first_missing)) { fail Refusal.busy }
  store
}

// Clears up after earlier changes, so that another can begin. If the last one was interrupted, this
// recovers, and calls `report`. It also replays a journal that has reached `journal_limit` entries,
// or is outgrowing the reserve, which is routine and isn't reported.
pub fn Store.settle<E>(
  edit self,
  report: fn(Journal) fails E,
  journal_limit: Size = usual_journal_limit,
) {
  proved require @catalog.ends_before(@journal.page_count())

  claim @catalog == old @catalog
  claim if succeeds {
    @journal.is_settled() and (not (old self).is_safe() or @is_safe())
  }

  // The journal stays as it is, or becomes what recovery made of it.
  claim before recovery.replay(_, journal, catalog, _, _) {
    journal == old @journal and catalog == old @catalog
  }

  claim if succeeds {
    @journal == old @journal
      or any recovery.replay(_, _, _, _, _) returned emptied { @journal == emptied }
  }

  // Trimming cuts off no page that's in use, whatever state the files were found in.
  claim before Volume.trim(_, page_count) { (old @catalog).ends_before(page_count) }
  claim before Volume.trim(_, page_count) { page_count == (old @journal).page_count() }

  is_long = @journal.entries.size >= journal_limit or reserve.is_low(@folder, @journal.file_size())
  if @journal.is_settled() and not is_long {
    // A power cut may have kept an unfinished change's sound, and lost its entries.
    @volume.trim(@journal.page_count())
    reserve.fill(@folder)
  } else {
    @journal = recovery.replay(@folder, @journal, @catalog, @volume, journal => {
      if not journal.is_settled() { report(journal) }
    })
  }
}

pub spec fn was_found(journal: Journal, catalog: Catalog) -> Bool {
  any Store.open(_, _, _) returned found { journal == found.journal and catalog == found.catalog }
}

// Whether a change can begin in this store. It's settled, it holds what was found on disk and is as
// safe, and its journal is the one that was found, or what recovery made of that one.
pub spec fn is_ready(store: Store) -> Bool {
  store.journal.is_settled()
    and (any Store.open(_, _, _) returned found {
      store.catalog == found.catalog and (not found.is_safe() or store.is_safe())
    })
    and (was_found(store.journal, store.catalog)
      or any recovery.replay(_, _, _, _, _) returned emptied { store.journal == emptied })
}

fn Store.open(path: Path, wait: Duration, is_shared: Bool) -> Store {
  (folder, lock) = lock_folder(path, wait, is_shared)
  if not journal_file.exists(folder) { fail Refusal.no_store }

  journal = journal_file.load(folder)
  volume = if is_shared { Volume.open_to_read(path) } else { Volume.open_to_write(path) }

  // The volume is opened by its path, so that it may be a link. If the folder has been swapped just
  // now, it's another store's. src/tether.stet says how this fits with the checks of a `record`.
  if not leads_to(path, folder) { fail Refusal.replaced }
  catalog = load_catalog(journal, volume)
  Store { lock, folder, volume, journal, catalog }
}

fn load_catalog(journal: Journal, volume: Volume) -> Catalog {
  var logged = Map<Page, Contents>()
  for image in entries.replayed_images(journal.entries) { logged[image.page] = image.contents }

  Catalog.load(page => logged.get(page) else volume.read_bookkeeping(page))
}

pub fn Store.recordings_by_name(self) -> List<Recording> {
  @catalog.recordings().sorted_by(recording => recording.name[..])
}

// The pages that the last commit left free.
pub fn Store.free_space(self) -> Space { @catalog.free_space(@journal.page_count()) }

// Looks for the damage that opening the store doesn't notice, and that a write could make worse.
// `list` and `export` skip this, so that sound can still be rescued from such a store.
pub fn Store.check_bookkeeping(self) {
  claim if succeeds { @catalog.ends_before(@journal.page_count()) }

  _ = @free_space()
  _ = recovery.images_to_write(@journal, @catalog)
  @volume.check_length(@journal.page_count())
}

// Also refuses a store that has lost a recording, since its pages would be taken for free ones.
pub fn Store.check_fit_to_change(self) {
  claim if succeeds {
    @catalog.ends_before(@journal.page_count()) and @catalog.is_complete()
  }

  @check_bookkeeping()
  @catalog.check_complete()
}

// Replays the journal and empties it, whether or not the last change was interrupted.
pub fn recover<E>(folder: Path, wait: Duration, report: fn(Journal) fails E) {
  claim before recovery.replay(_, journal, catalog, _, _) { was_found(journal, catalog) }
  claim if succeeds { recovery.replay returned _ }

  store = Store.open_alone(folder, wait)
  store.check_fit_to_change()
  _ = recovery.replay(store.folder, store.journal, store.catalog, store.volume, report)
}
