// The journal on disk.
//
// By its bytes alone, a damaged end of the journal can't be told from one that a crash tore. So an
// empty file beside it is stretched to the number of each commit, once that commit is on disk. A
// length has no bytes to be torn or damaged.
import io
import ./bookkeeping { Image }
import ./damage { Damage }
import ./entries { Entry, is_shielded }
import ./journal { Journal }
import ./pages { Extent, Page, page_size }
import ./reserve

const journal_name = "journal"
const confirmed_name = "confirmed"

// Whether `create` would overwrite nothing of value. A `confirmed` that's all zeros is only what's
// left of an earlier store in this folder.
pub fn can_create(folder: io.Folder) -> Bool {
  if exists(folder) { return false }
  stat = folder.stat(confirmed_name) else return true
  if stat.kind is not :file { return false }

  var is_blank = true
  folder.open(confirmed_name).read_with(chunk => {
    if chunk.any(byte => byte != 0) { is_blank = false }
  })

  is_blank
}

pub fn create(folder: io.Folder) {
  folder.save(confirmed_name, [])
  save(folder, Journal.new())
}

pub fn exists(folder: io.Folder) -> Bool { folder.exists(journal_name) }

pub fn load(folder: io.Folder) -> Journal {
  // The journal is only ever judged by the length of a file that's there.
  claim before Journal.parse(_, number) {
    last io.Folder.stat returned found and found is some(stat) and number == stat.size
  }

  confirmed = folder.stat(confirmed_name) else fail Damage.no_confirmed
  Journal.parse(folder.read(journal_name), confirmed.size)
}

// Puts a new file in the old one's place, atomically and durably. The reserve gets the space that
// the old one took.
pub fn save(folder: io.Folder, journal: Journal) {
  claim if succeeds {
    io.Folder.save(data: journal.encode(), durable: true) returned _
  }

  file = journal.encode()
  reserve.spend(folder, step: file.size, keeping: 0, () => folder.save(journal_name, file))
  reserve.fill(folder)
}

// The journal, while one change is being added to it. On a full disk, the change may use the
// reserve, except for enough to recover and `spared` bytes more.
pub type JournalFile {
  folder: read io.Folder,
  spared: Size,
  file: io.File,
  confirmed: io.File,
  pub readonly journal: Journal,
}

// The commit was written, but the disk didn't confirm it. Recovery will settle which it is.
pub data CommitInDoubt { cause: io.Error }

// Opening the journal also syncs both files' names, in case the run that made one was killed first.
pub fn JournalFile.begin(
  folder: io.Folder,
  journal: Journal,
  description: Str,
  spared: Size = reserve.kept_for_deletions,
) -> JournalFile {
  require journal.is_settled()
  claim if succeeds {
    result.journal.entries == journal.entries + [:begin(description)]
  }

  claim if succeeds {
    every page: Int {
      if entries.is_spared(journal.entries, page) { is_shielded(result.journal.entries, page) }
    }
  }

  confirmed = folder.open_to_write(confirmed_name, create: false)
  var log = JournalFile {
    folder,
    spared,
    file: folder.open_to_write(journal_name),
    confirmed,
    journal,
  }

  log.append(:begin(description))
  log
}

fn JournalFile.append(edit self, entry: Entry) {
  claim @journal.entries == old @journal.entries + [entry]

  @journal.add(entry)
  (offset, sealed) = @journal.sealed_entry(@journal.entries.size - 1)
  @write_with_reserve(() => @file.write_at(offset, sealed))
}

// Recovery may have to save a copy of the journal, so the reserve keeps enough for that.
fn JournalFile.write_with_reserve(self, write: fn() fails io.Error) {
  keeping = @journal.file_size() + page_size + @spared
  reserve.spend(@folder, step: page_size, keeping: keeping, write)
}

fn JournalFile.confirm(self, number: Size) {
  claim before io.File.resize(file, size) { file.name == @confirmed.name and size == number }
  claim if succeeds { io.File.resize returned _ }

  @confirmed.resize(number)
}

// Logs a cancellation for each page of the extent that recovery would otherwise write to.
pub fn JournalFile.cancel_images(edit self, extent: Extent) {
  claim if succeeds {
    every page: Int {
      if extent.has(page) or is_shielded(old @journal.entries, page) {
        is_shielded(@journal.entries, page)
      }
    }
  }

  claim entries.has_begun(old @journal.entries, @journal.entries)
  claim every page: Int {
    if entries.cancels(@journal.entries, old @journal.entries.size, page) { extent.has(page) }
  }

  exposed = entries.pages_to_cancel(@journal.entries, extent)
  for done, cancelled in exposed {
    invariant every page: Int {
      if exposed[..done].any(each => each == page) or is_shielded(old @journal.entries, page) {
        is_shielded(@journal.entries, page)
      }
    }

    @append(:cancel(cancelled))
  }
}

spec fn is_synced(name: Str) -> Bool {
  any io.File.sync(file) returned _ { file.name == name }
}

pub fn JournalFile.commit(edit self, images: [Image], page_count: Page) {
  // A commit is only written once all before it is on disk, and the same goes for `settled`.
  claim before JournalFile.append(_, entry) {
    if entry is :commit(_) | :settled {
      after JournalFile.append(_, _) returned _ { is_synced(old @file.name) }
    }
  }

  // A change that's reported as done has had its commit synced.
  claim if succeeds {
    any JournalFile.append(_, entry) returned _ { entry is :commit(_) }
      and after JournalFile.append(_, entry) returned _ {
        entry is :settled or is_synced(old @file.name)
      }
  }

  // Only a commit that's on disk is confirmed, or a crash would pass for damage.
  claim before JournalFile.confirm(log, number) {
    log.confirmed.name == old @confirmed.name
      and number == (old @journal).number_at(old @journal.entries.size) + images.size
      and (any JournalFile.append(_, entry) returned _ { entry is :commit(_) })
      and after JournalFile.append(_, _) returned _ { is_synced(old @file.name) }
  }

  // A change that's reported as done has had its confirmation synced too.
  claim if succeeds {
    JournalFile.confirm returned _
      and after JournalFile.confirm(_, _) returned _ { is_synced(old @confirmed.name) }
  }

  // Recovery will write nothing to a page that was shielded, unless this change has an image of it.
  claim if succeeds or fails CommitInDoubt { .. } {
    every page: Int {
      if is_shielded(old @journal.entries, page) and not images.any(image => image.page == page) {
        is_shielded(@journal.entries, page) and entries.is_spared(@journal.entries, page)
      }
    }
  }

  claim if succeeds or fails CommitInDoubt { .. } {
    entries.commits(old @journal.entries, images, @journal.entries)
      and @journal.page_count() == page_count
  }

  for image in images {
    invariant every page: Int {
      if is_shielded(old @journal.entries, page) and not images.any(each => each.page == page) {
        is_shielded(@journal.entries, page)
      }
    }

    @append(:image(image))
  }

  @file.sync()

  {
    @append(:commit(page_count))
    @file.sync()
    @write_with_reserve(() => @confirm(@journal.number_at(@journal.entries.size - 1)))
    @confirmed.sync()
  } catch cause {
    fail CommitInDoubt { cause }
  }

  // The change is safe now. Without this entry, the next change just starts with a recovery.
  @append(:settled) catch _ {}
}
