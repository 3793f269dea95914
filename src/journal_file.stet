// The journal on disk.
import io
import ./bookkeeping { Image }
import ./entries { Entry, is_shielded }
import ./journal { Journal }
import ./pages { Extent, Page }

fn path_in(folder: Path) -> Path { "{folder}/journal" }

pub fn exists(folder: Path) -> Bool { io.exists(path_in(folder)) }

pub fn load(folder: Path) -> Journal { Journal.parse(io.read(path_in(folder))) }

// Puts a new file in the old one's place, atomically and durably.
pub fn save(folder: Path, journal: Journal) { io.save(path_in(folder), journal.encode()) }

// The journal, while one change is being added to it.
pub type JournalFile { file: io.File, pub readonly journal: Journal }

// The commit was written, but the disk didn't confirm it. Recovery will settle which it is.
pub data CommitInDoubt { cause: io.Error }

// Opening the file also syncs its name, in case the run that last replaced it was killed first.
pub fn JournalFile.begin(folder: Path, journal: Journal, description: Str) -> JournalFile {
  require journal.is_settled()

  var log = JournalFile { file: io.open_to_write(path_in(folder)), journal }
  log.append(:begin(description))
  log
}

fn JournalFile.append(edit self, entry: Entry) {
  claim @journal.entries == old @journal.entries + [entry]

  @journal.add(entry)
  (offset, sealed) = @journal.sealed_entry(@journal.entries.size - 1)
  @file.write_at(offset, sealed)
}

// Logs a cancellation for each page of the extent that recovery would otherwise write to.
pub fn JournalFile.cancel_images(edit self, extent: Extent) {
  claim if succeeds {
    every page: Int {
      if extent.has(page) or is_shielded(old @journal.entries, page) {
        is_shielded(@journal.entries, page)
      }
    }
  }

  exposed = entries.pages_to_cancel(@journal.entries, extent)
  for done, cancelled in exposed {
    invariant every page: Int {
      if exposed[..done].any(each => each == page) or is_shielded(old @journal.entries, page) {
        is_shielded(@journal.entries, page)
      }
    }

    @append(:cancel(cancelled))
  }
}

pub fn JournalFile.commit(edit self, images: [Image], page_count: Page) {
  // A commit is only written once all before it is on disk, and the same goes for `settled`.
  claim before JournalFile.append(_, entry) {
    if entry is :commit(_) | :settled {
      after JournalFile.append(_, _) returned _ { io.File.sync returned _ }
    }
  }

  // A change that's reported as done has had its commit synced.
  claim if succeeds {
    any JournalFile.append(_, entry) returned _ { entry is :commit(_) }
      and after JournalFile.append(_, entry) returned _ {
        entry is :settled or io.File.sync returned _
      }
  }

  // Recovery will write nothing to a page that was shielded, unless this change has an image of it.
  claim if succeeds {
    every page: Int {
      if is_shielded(old @journal.entries, page) and not images.any(image => image.page == page) {
        is_shielded(@journal.entries, page) and entries.is_spared(@journal.entries, page)
      }
    }
  }

  for image in images {
    invariant every page: Int {
      if is_shielded(old @journal.entries, page) and not images.any(each => each.page == page) {
        is_shielded(@journal.entries, page)
      }
    }

    @append(:image(image))
  }

  @file.sync()

  {
    @append(:commit(page_count))
    @file.sync()
  } catch cause {
    fail CommitInDoubt { cause }
  }

  // The change is safe now. Without this mark, the next one just starts with a recovery.
  @append(:settled) catch _ {}
}
