// How a command that has let go of the store tells the others what it's still doing. A mark is a
// shared lock on a range of the volume's offsets, far past its end. So it writes nothing, and it's
// gone as soon as its process is, even after a kill.
//
// Apart from `waiting_save`, marks are only made while the store is locked. So a change that has
// the store, and finds no mark, knows that none will appear before it ends.
import sha256
import ./pages { Page }

// Each kind of mark has a region of this many offsets.
const region_size = 1 << 60

// One mark meets another if their ranges overlap.
pub type Mark { pub readonly start: Int, pub readonly count: Int }
  where 0 <= start <= 1 << 62, 0 < count <= region_size

// A feed is going into this recording.
//
// Two names share an offset by a chance of one in 2^60. Then each is held up by the other's marks,
// which harms neither.
pub fn live(name: Str) -> Mark {
  Mark { start: 3 * region_size + Int(sha256.sha256(name).load_be64(0) >> 4), count: 1 }
}

// Meets the mark of every feed.
pub fn any_live() -> Mark { Mark { start: 3 * region_size, count: region_size } }

// An export is reading the sound of the recording with this anchor.
pub fn exporting(anchor: Page) -> Mark { Mark { start: region_size + anchor, count: 1 } }

// A check is reading every recording.
pub fn checking() -> Mark { Mark { start: region_size, count: region_size } }

// Meets the marks of a recording's readers. One with no anchor has no sound for an export to read,
// so it gets an offset that only a check's mark covers.
pub fn readers_of(anchor: Page?) -> Mark {
  if anchor is some(page) { exporting(page) } else { Mark { start: 2 * region_size - 1, count: 1 } }
}

// A reader is relying on the commit with this number, which may not have reached the disk.
pub fn relying_on(number: Size) -> Mark { Mark { start: 2 * region_size + number, count: 1 } }

// The same, for any commit from this number on.
pub fn relying_from(number: Size) -> Mark {
  Mark { start: 2 * region_size + number, count: region_size - number }
}

// A save is waiting for the store.
pub fn waiting_save() -> Mark { Mark { start: 4 * region_size, count: 1 } }

spec fn meet(a: Mark, b: Mark) -> Bool {
  a.start < b.start + b.count and b.start < a.start + a.count
}

pub proof fn marks_meet_as_they_should(
  name: Str,
  anchor: Page?,
  exported: Page,
  number: Size,
  from: Size,
) {
  // A check is in the way of every deletion, and a list notices every feed.
  claim meet(readers_of(anchor), checking()) and meet(live(name), any_live())
  claim meet(readers_of(anchor), exporting(exported)) == (anchor == exported)
  claim meet(relying_on(number), relying_from(from)) == (number >= from)

  // No kind is taken for another, so a reader never makes a recording look live.
  claim every reader in [exporting(exported), checking(), readers_of(anchor)] {
    not meet(live(name), reader) and not meet(relying_from(from), reader)
  }

  claim not meet(relying_from(from), live(name)) and not meet(relying_from(from), any_live())
}
