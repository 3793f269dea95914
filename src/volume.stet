// The file that holds all of a store's pages, both sound and bookkeeping.
import io
import system { Disk }
import ./bookkeeping { Contents, Image }
import ./damage { Damage }
import ./marks { Mark }
import ./pages { Extent, Page, page_size }

const zeros_at_once = 256

pub type Volume { file: io.File }

fn path_in(folder: Path) -> Path { "{folder}/pages" }

// Returns false if the folder has a volume that holds anything. A blank one is only what's left of
// an earlier try.
pub fn create(folder: Path) -> Bool {
  blank = bookkeeping.empty_root().sealed()
  if io.stat(path_in(folder)) is some(stat) {
    if stat.size != blank.size or io.read(path_in(folder)) != blank { return false }
  }

  io.save(path_in(folder), blank)
  true
}

pub fn Volume.open_to_read(folder: Path) -> Volume { Volume { file: io.open(path_in(folder)) } }

pub fn Volume.open_to_write(folder: Path) -> Volume {
  Volume { file: io.open_to_write(path_in(folder), create: false) }
}

pub fn Volume.is_same_file(self, other: Volume) -> Bool {
  @file.stat().is_same_file(other.file.stat())
}

pub fn Volume.read_bookkeeping(self, page: Page) -> Contents {
  sealed = @file.read_exact(page * page_size, page_size) else fail Damage.cut_short
  bookkeeping.decode(page, sealed) else fail Damage.bad_page(page)
}

pub fn Volume.read_sound(self, offset: Int, edit into: [u8]) {
  if @file.read_at(offset, edit into) < into.size { fail Damage.cut_short }
}

// Every write to the volume goes through here, so that claims can tell it from one to the journal.
fn Volume.write(self, offset: Int, bytes: [u8]) {
  claim before io.File.write_at(_, at, data) { at == offset and data == bytes }

  @file.write_at(offset, bytes)
}

pub fn Volume.write_sound(self, extent: Extent, sound: [u8]) {
  require sound.size <= extent.page_count() * page_size

  @write(extent.start * page_size, sound)
}

// Writes into the last `slack` bytes of the extent, and leaves the sound before them alone.
pub fn Volume.top_up(self, extent: Extent, slack: Size, sound: [u8]) {
  require sound.size <= slack < page_size

  @write(extent.end * page_size - slack, sound)
}

// Writes zeros to the pages from `start` up to `end`, if there are any. A hole in their place could
// be spoiled for good by one failed sync, and would need new space on a full disk.
pub fn Volume.write_zeros(self, start: Page, end: Page) {
  claim before Volume.write(_, offset, bytes) {
    start * page_size <= offset and offset + bytes.size <= end * page_size
  }

  for page in start..end by zeros_at_once {
    @write(page * page_size, List.filled(min(end - page, zeros_at_once) * page_size, u8(0)))
  }
}

// Writes zeros to the rest of the last page of sound, and to any new bookkeeping pages after it.
// With no holes in the file, a replay needs no new space, and can be repeated after a failed sync.
pub fn Volume.fill_to(self, page_count: Page) {
  // It only adds to the file, so it can't overwrite anything.
  claim before Volume.write(_, offset, _) { last io.File.size returned size and offset == size }

  size = @file.size()
  missing = page_count * page_size - size
  if missing > 0 { @write(size, List.filled(missing, u8(0))) }
}

pub fn Volume.write_image(self, image: Image) {
  claim before Volume.write(_, offset, bytes) {
    offset == image.page * page_size and bytes.size == page_size
  }

  @write(image.page * page_size, image.sealed())
}

pub fn Volume.check_length(self, page_count: Page) {
  if @file.size() < page_count * page_size { fail Damage.cut_short }
}

// Cuts off what an unfinished change added. If that change's sync failed, those pages might never
// be saved, even if they were written again.
pub fn Volume.trim(self, page_count: Page) {
  claim before io.File.resize(_, size) { size == page_count * page_size }

  @check_length(page_count)
  if @file.size() > page_count * page_size { @file.resize(page_count * page_size) }
}

pub fn Volume.sync(self) {
  claim if succeeds { io.File.sync returned _ }

  @file.sync()
}

// The mark lasts until this Volume is dropped.
pub fn Volume.mark(self, mark: Mark) {
  if Disk.lock(@file.handle, mark.start, mark.count, :shared) is :failed(reason) {
    fail @file.error(reason)
  }
}

// Opens the volume just to hold a mark, which lasts until the result is dropped.
pub fn Volume.open_marked(folder: Path, mark: Mark) -> Volume {
  volume = Volume.open_to_read(folder)
  volume.mark(mark)
  volume
}

// Whether this meets a mark that was made through another Volume.
pub fn Volume.has_mark(self, mark: Mark) -> Bool {
  match Disk.is_locked(@file.handle, mark.start, mark.count) {
    :locked => true
    :unlocked => false
    :failed(reason) => fail @file.error(reason)
  }
}
