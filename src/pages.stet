// The volume and the journal are rows of pages. A page that doesn't hold sound is sealed with a
// checksum, so that one that's torn, stale or misplaced is never believed.
import crc

pub const page_size = 4096

// A file's offsets end at 2^62.
pub const max_pages = 1 << 50

// A page's position in its file, or a number of pages.
pub type Page = Int where 0 <= it <= max_pages

// The pages from `start` up to, but not including, `end`.
pub data Extent { start: Page, end: Page } where start < end

pub fn Extent.of_page(page: Page) -> Extent { Extent { start: page, end: page + 1 } }

pub fn Extent.page_count(self) -> Page { @end - @start }

pub fn Extent.has(self, page: Int) -> Bool { @start <= page < @end }

// A sealed page is a checksum of four bytes, a size of two, the payload, and then zeros.
const payload_start = 6
pub const max_payload = page_size - payload_start

// The checksum covers the address, so a page is only valid at the one that it was sealed for.
fn checksum(address: Size, body: [u8]) -> u32 {
  crc.crc32c(crc.crc32c(0, u64(address).le_bytes()), body)
}

pub fn seal(address: Size, payload: [u8]) -> List<u8> {
  require payload.size <= max_payload
  claim result.size == page_size

  var page = List.filled(4, u8(0))
  page.put_le16(u16(payload.size))
  page.extend(payload)
  page.grow_to(page_size, 0)
  page.store_le32(0, checksum(address, page[4..]))
  page
}

// Returns the payload, or none if these bytes aren't a page that was sealed for this address.
pub fn unseal(address: Size, page: [u8]) -> [u8]? {
  if page.size != page_size or page.le32(0) != checksum(address, page[4..]) { return none }
  page.slice(payload_start, payload_start + Int(try page.le16(4)))
}
