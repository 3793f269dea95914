// A file that holds disk space for the journal. When the disk is full, it's cut by just what a
// write needs. It grows back as soon as a journal has been replaced, so that other programs have
// little chance to take that space. It holds no data, and a store works without it.
import io
import ./pages { page_size }

// The journal is usually emptied at a megabyte, and recovery may need space for a copy of it.
pub const full_size = 1024 * page_size

// What an import, an extension, a save or a rename has to leave for deletions, with plenty to
// spare.
pub const kept_for_deletions = 64 * page_size

// The file is this line over and over. That tells it from someone else's file of the same name, and
// unlike zeros, a copy can't turn it into a hole that takes no space.
const label = "reel keeps this file so that a full disk can't stop a deletion.\n"

const name = "reserve"

fn filler(size: Size) -> Text { label.repeat(size / label.size) }

fn is_vacant(folder: io.Folder) -> Bool {
  stat = folder.stat(name) else return true
  stat.kind is :file and stat.size == 0
}

// Returns none if there's no such file, or if it's someone else's.
fn size_in(folder: io.Folder) -> Int? {
  stat = try folder.stat(name)
  if stat.kind is not :file { return none }
  start = try folder.open(name).read_exact(0, page_size)
  if start == filler(page_size).bytes { stat.size } else { none }
}

// Whether the name is free, or only has what's left of an earlier store.
pub fn can_create(folder: io.Folder) -> Bool { is_vacant(folder) or size_in(folder) is not none }

// Whether another change might leave too little to copy a journal of this size.
pub fn is_low(folder: io.Folder, journal_size: Size) -> Bool {
  size_in(folder) is some(size) and size < journal_size + 2 * kept_for_deletions
}

// Makes the reserve if all of it fits, or else takes back as much as it can.
pub fn fill(folder: io.Folder) {
  claim before io.Folder.save(_, path, _, _, _) { path == name }
  claim before io.File.write_at(file, _, _) { file.name == folder.name_of(name) }

  if is_vacant(folder) {
    if_it_fits(() => folder.save(name, filler(full_size)))
  } else if size_in(folder) is some(size) and size < full_size {
    file = folder.open_to_write(name, create: false)
    page = filler(page_size)

    // A disk may refuse the whole of a long write, when a part would fit.
    if_it_fits(() => {
      for at in size..full_size by page_size {
        file.write_at(at, page.bytes.first_items(full_size - at))
      }
    })

    if_it_fits(() => file.sync())
  }
}

fn if_it_fits(write: fn() fails io.Error) {
  write() catch io.Error { reason: :full | :too_large, .. } {}
}

// Calls `write`, which has to be safe to repeat. Each time that it finds the disk full, this frees
// `step` more bytes and tries again, until the reserve is down to `keeping`.
pub fn spend(folder: io.Folder, step: Size, keeping: Size, write: fn() fails io.Error) {
  loop {
    write() catch e {
      if e.reason is :full and release(folder, step, keeping) { continue }
      fail e
    }

    return
  }
}

// Returns false if there's nothing to spare. The first page always stays, to say whose file it is.
fn release(folder: io.Folder, step: Size, keeping: Size) -> Bool {
  claim before io.File.resize(file, size) { file.name == folder.name_of(name) and size >= keeping }

  size = size_in(folder) else return false
  smaller = max(size - step, max(keeping, page_size))
  if smaller >= size { return false }

  folder.open_to_write(name, create: false).resize(smaller)
  true
}
