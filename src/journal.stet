// The journal's file format: a header page, and then one page for each entry. An entry is sealed
// with its number, and numbers keep rising when the journal is emptied, so a page that's left over
// from an earlier journal is never taken for an entry.
import bytes { Bytes }
import ./damage { Damage }
import ./entries { Entry }
import ./pages { Page, page_size }

// `page_count` is the size that the store had when this journal was started.
data Header { first_number: Size = 1, page_count: Page = 1 }

Header is Bytes { is_saved = true }

const header_address = 0

// `torn_count` is the number of pages from the first that a crash left unreadable to the end.
pub type Journal {
  header: Header = Header {},
  pub readonly entries: List<Entry> = [],
  pub readonly torn_count: Size = 0,
}
  // A change only begins once the one before it has committed and settled. So the first commit
  // after an entry is its own change's.
  claim every at, entry in @entries {
    (entry is :begin(_)) == (at == 0 or @entries[at - 1] is :settled)
      and (entry is :settled) == (at > 0 and @entries[at - 1] is :commit(_))
  }

// The journal of a new store.
pub fn Journal.new() -> Journal { Journal {} }

// `confirmed` is the number of an entry that's known to have reached the disk.
pub fn Journal.parse(file: [u8], confirmed: Size = 0) -> Journal {
  // Whatever the bytes are, the journal never ends before that entry.
  claim if succeeds { confirmed < result.number_at(result.entries.size) }

  payload = pages.unseal(header_address, file.first_items(page_size)) else fail Damage.bad_header
  header = bytes.try_decode<Header>(payload) else fail Damage.bad_header
  if header.first_number > (1 << 56) - file.size { fail Damage.bad_header }

  var journal = Journal { header }
  for start in page_size..file.size by page_size {
    number = journal.next_number()
    payload_found = pages.unseal(number, file[start..].first_items(page_size))
    sealed = payload_found else {
      journal.torn_count += 1
      continue
    }

    entry = bytes.try_decode<Entry>(sealed) else fail Damage.bad_entry(number)
    if journal.torn_count == 0 {
      if not journal.accepts(entry) { fail Damage.bad_entry(number) }
      journal.entries.push(entry)
    } else if entry is :commit(_) | :settled {
      // These are only written once all before them is on disk, so no crash made that gap.
      fail Damage.bad_entry(journal.number_at(journal.entries.size))
    } else {
      journal.torn_count += 1
    }
  }

  first_missing = journal.number_at(journal.entries.size)
  if first_missing <= confirmed { fail Damage.bad_entry(first_missing) }
  journal
}

// The number by which the user knows the entry at this position.
pub fn Journal.number_at(self, at: Size) -> Size { @header.first_number + at }

fn Journal.next_number(self) -> Size { @number_at(@entries.size + @torn_count) }

// Whether the last change ran to its end. If it didn't, the store needs recovery.
pub fn Journal.is_settled(self) -> Bool {
  @torn_count == 0 and @entries.last() is none | some(:settled)
}

// Whether the last commit may be only in the system's cache, where a power cut would undo it.
pub fn Journal.has_doubtful_commit(self) -> Bool { @entries.last() is some(:commit(_)) }

pub fn Journal.accepts(self, entry: Entry) -> Bool {
  @torn_count == 0 and match entry {
    :begin(_) => @is_settled()
    :cancel(_) | :image(_) | :commit(_) => not @is_settled() and not @has_doubtful_commit()
    :settled => @has_doubtful_commit()
  }
}

// The size of the store, as of the last commit.
pub fn Journal.page_count(self) -> Page {
  claim every at, entry in @entries {
    if entry is :commit(page_count) and not entries.is_committed(@entries, at + 1) {
      result == page_count
    }
  }

  claim if not entries.is_committed(@entries, 0) { result == @header.page_count }

  for entry in reverse @entries {
    if entry is :commit(page_count) { return page_count }
  }

  @header.page_count
}

// The journal that follows this one, once this one has been replayed.
pub fn Journal.emptied(self) -> Journal {
  claim result.entries.is_empty() and result.is_settled()
  claim result.page_count() == @page_count()

  Journal { header: Header { first_number: @next_number(), page_count: @page_count() } }
}

pub fn Journal.add(edit self, entry: Entry) {
  require @accepts(entry)
  claim @entries == old @entries + [entry]

  @entries.push(entry)
}

// Returns the offset in the file of the entry at this position, and its bytes.
pub fn Journal.sealed_entry(self, at: Size) -> (Size, List<u8>) {
  ((at + 1) * page_size, pages.seal(@number_at(at), bytes.encode(@entries[at])))
}

// The size of the file, without any torn pages.
pub fn Journal.file_size(self) -> Size { (@entries.size + 1) * page_size }

// Returns the whole file, without any torn pages.
pub fn Journal.encode(self) -> List<u8> {
  var file = pages.seal(header_address, bytes.encode(@header))
  for at in 0..@entries.size { file.extend(@sealed_entry(at).1) }
  file
}
