import ./bookkeeping { fullest_images }
import ./entries { image_of }

pub fn journal_of(logged: [Entry]) -> Journal {
  var journal = Journal.new()
  for entry in logged { journal.add(entry) }
  journal
}

fn two_changes() -> List<Entry> {
  [:begin("import a"), :image(image_of(2)), :commit(3), :settled]
    + [:begin("import b"), :cancel(2), :image(image_of(3)), :commit(4), :settled]
}

// The file of the first `count` entries, in which the entry with this number is garbled.
fn garbled(count: Size, number: Size) -> List<u8> {
  var file = journal_of(two_changes()[..count]).encode()
  file[number * page_size + 9] ^= 1
  file
}

test "a journal reads back" {
  journal = journal_of(two_changes())
  expect Journal.parse(journal.encode()) == journal
  expect journal.is_settled() and journal.page_count() == 4
}

test "the fullest pages fit in an entry" {
  journal = journal_of([:begin("import a"), :image(fullest_images()[each(0, 1)])])
  expect Journal.parse(journal.encode()) == journal
}

test "a journal that's cut short keeps its whole entries" {
  (count, extra_bytes) = (each(0..9), each(0, 1, page_size - 1))
  file = journal_of(two_changes()).encode()
  journal = Journal.parse(file[..(count + 1) * page_size + extra_bytes])
  expect journal.entries == two_changes()[..count]
  expect journal.is_settled() == (extra_bytes == 0 and count is 0 | 4)
  expect journal.page_count() == if count < 3 { 1 } else if count < 8 { 3 } else { 4 }
}

test "a gap among entries that weren't synced ends the journal" {
  number = each(4..8)
  journal = Journal.parse(garbled(7, number))
  expect journal.entries == two_changes()[..number - 1]
  expect journal.torn_count == 8 - number
}

test "a gap before a commit is damage, and not the end of the journal" {
  number = each(1..9)
  expect Journal.parse(garbled(9, number)) fails Damage.bad_entry(number)
}

test "a confirmed commit can't be part of a torn end, however much of the journal is lost" {
  number = each(1..9)
  kept = journal_of(two_changes()).encode()[..number * page_size]
  lost = List.filled(each(0, 1, (10 - number) * page_size), u8(each(0, 0xff)))
  expect Journal.parse(kept + lost, confirmed: 8) fails Damage.bad_entry(number)
}

test "what comes after the confirmed commit may be torn" {
  expect Journal.parse(garbled(9, 9), confirmed: 8).entries == two_changes()[..8]
  expect Journal.parse(garbled(8, 8), confirmed: 3).entries == two_changes()[..7]
}

test "a bad header is damage" {
  expect Journal.parse(each(garbled(9, 0), [])) fails Damage.bad_header
}

test "a change that starts inside another is damage" {
  var file = Journal.new().encode()
  for at, entry in [Entry.begin("import a"), :cancel(2), :begin("import b"), :commit(3)] {
    file.extend(pages.seal(at + 1, bytes.encode(entry)))
  }

  expect Journal.parse(file) fails Damage.bad_entry(3)
}

test "entries that are left from before the journal was emptied don't count" {
  earlier = journal_of(two_changes())
  journal = Journal.parse(earlier.emptied().encode() + earlier.encode()[page_size..])
  expect journal.entries.is_empty() and journal.page_count() == 4 and journal.number_at(0) == 10
}
