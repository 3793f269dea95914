// The two kinds of bookkeeping page. The directory is a chain of pages that starts at page 0 and
// lists the recordings. Each recording has a chain of pointer pages that say where its sound is.
import bytes { Bytes }
import clock { random_id }
import sha256
import ./pages { Extent, Page }

pub const root_page = 0

// These limits make the fullest page of each kind fit, even inside a journal entry.
pub const max_name_bytes = 255
pub const listings_per_page = 12
pub const extents_per_page = 200

pub type Name = Text where is_name(it), "must be 1 to 255 bytes, with no control characters"

fn is_name(text: Str) -> Bool {
  1 <= text.size <= max_name_bytes and not text.char_list().any(c => c.is_unsafe_to_print())
}

// Tells a recording from every other, even one that has since had its name, sound and pages, or is
// in another store. It's drawn at random, so two are the same by a chance of one in 2^63.
pub type Id = Int where it >= 0

pub fn new_id() -> Id { random_id(Int.max_value()) }

// A recording's line in the directory. An empty recording has no pointer page.
pub data Listing { name: Name, size: Size, checksum: u32, pointers: Page?, id: Id? = none }

// Older builds wrote no id. Such a recording's comes from its name, which can't change without its
// listing being written again, with that id in it.
pub fn Listing.recording_id(self) -> Id { @id else Int(sha256.sha256(@name).load_be64(0) >> 1) }

pub data DirectoryPage { listings: List<Listing>, next: Page? }
  where listings.size <= listings_per_page

pub data PointerPage { extents: List<Extent>, next: Page? } where extents.size <= extents_per_page

pub type Contents = directory(DirectoryPage) | pointers(PointerPage)

pub Contents is Bytes { is_saved = true }

// What a bookkeeping page should hold.
pub data Image { page: Page, contents: Contents }

pub fn empty_root() -> Image {
  Image { page: root_page, contents: :directory(DirectoryPage { listings: [], next: none }) }
}

pub fn Image.sealed(self) -> List<u8> { pages.seal(@page, bytes.encode(@contents)) }

// Returns none if the bytes aren't a bookkeeping page that was written for this position.
pub fn decode(page: Page, sealed: [u8]) -> Contents? {
  bytes.try_decode<Contents>(try pages.unseal(page, sealed))
}
