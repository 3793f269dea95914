import system { FakeDisk }

with Fs, Disk, FileInfo, FileControl = FakeDisk.new()

fn here() -> io.Folder { io.Folder.open_to_edit(".") }

fn write_pages(count: Size) {
  io.open_to_write("other").write_at(0, List.filled(count * page_size, u8(1)))
}

test "the reserve is at most 8 MB, and all of it takes space" {
  before = Disk.free_bytes
  fill(here())
  expect before - Disk.free_bytes == full_size <= 8_000_000
}

test "a new reserve is made whole or not at all" {
  Disk.free_bytes = full_size - 1
  fill(here())
  expect size_in(here()) is none and Disk.free_bytes == full_size - 1
}

test "a write takes only what it lacks, and that comes back as space does" {
  fill(here())
  Disk.free_bytes = page_size
  spend(here(), step: page_size, keeping: 0, () => write_pages(4))
  expect size_in(here()) == full_size - 3 * page_size

  Disk.free_bytes = page_size + 5
  fill(here())
  expect size_in(here()) == full_size - 2 * page_size + 5

  Disk.free_bytes = full_size
  fill(here())
  expect size_in(here()) == full_size
}

test "a write that needs too much fails, and leaves what has to be kept" {
  keeping = each(0, kept_for_deletions)
  fill(here())
  Disk.free_bytes = 0
  expect spend(here(), step: full_size, keeping: keeping, () => write_pages(1024)) fails io.Error {
    reason: :full,
    ..,
  }

  expect size_in(here()) == max(keeping, page_size)
}

test "any other failure costs nothing" {
  fill(here())
  Disk.denied = ["other"]
  expect spend(here(), step: page_size, keeping: 0, () => write_pages(1)) fails io.Error {
    reason: :denied,
    ..,
  }

  expect size_in(here()) == full_size
}

test "someone else's file of that name is never changed" {
  theirs = copy (each("", label) + "spare jingle".repeat(each(0, 1, 1000)) + ".").bytes
  Fs.files["reserve"] = theirs
  fill(here())
  Disk.free_bytes = 0
  expect spend(here(), step: page_size, keeping: 0, () => write_pages(1)) fails io.Error {
    reason: :full,
    ..,
  }

  expect Fs.files["reserve"] == theirs
}

test "a file that only quotes the label isn't a reserve" {
  Fs.files["reserve"] = copy label.bytes
  expect not can_create(here())
}
