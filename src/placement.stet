// Chooses the pages for a change's sound, and writes it there. Nothing here syncs or commits.
import io
import ./entries { is_shielded }
import ./journal_file { JournalFile }
import ./pages { Extent, page_size }
import ./recording { Recording }
import ./source { Source }
import ./space { Space }
import ./volume { Volume }

// How much sound is held in memory at once.
pub const chunk_size = 256 * page_size

// Adds all of the source's bytes to the end of the recording.
pub fn copy_sound(
  volume: Volume,
  edit log: JournalFile,
  edit space: Space,
  edit recording: Recording,
  edit source: any Source,
) {
  from constants

  claim before Volume.write_sound(_, extent, _) {
    every page in extent.start..extent.end { (old space).is_free(page) }
  }

  // It writes only to free pages, and to the unused end of the recording's last page.
  claim before Volume.write(_, offset, bytes) {
    if (old recording).is_tidy() {
      every byte in offset..offset + bytes.size {
        (old space).is_free(byte / page_size)
          or ((old recording).holds_sound(byte / page_size)
            and not (old recording).holds_byte(byte))
      }
    }
  }

  // It only cuts off pages that are still free, so none of the sound that it has written.
  claim before Volume.trim(_, page_count) {
    page_count >= old space.page_count
      and every Volume.write_sound(_, extent, _) returned _ { extent.end <= page_count }
  }

  claim every page: Int {
    if space.is_free(page) { (old space).is_free(page) }
  }

  claim recording.pointer_pages == old recording.pointer_pages
  claim entries.has_begun(old log.journal.entries, log.journal.entries)
  claim every page: Int {
    if entries.cancels(log.journal.entries, old log.journal.entries.size, page) {
      (old space).is_free(page)
    }
  }

  claim recording.extends(old recording)
  claim if succeeds {
    every page: Int {
      if is_shielded(old log.journal.entries, page)
          or (recording.holds_sound(page) and not (old recording).holds_sound(page)) {
        is_shielded(log.journal.entries, page)
      }
    }
  }

  claim every page: Int {
    if recording.holds_sound(page) {
      (old recording).holds_sound(page) or (old space).is_free(page)
    }
  }

  claim if (old recording).is_tidy() and (old recording).is_outside(old space) {
    recording.is_tidy() and recording.is_outside(space)
  }

  claim if succeeds { has_taken_what_it_wrote(log, old space, space) }

  loop {
    invariant has_taken_what_it_wrote(log, old space, space)
    invariant if recording.extents.last() is some(last) {
      (old space).is_free(last.end - 1)
        or (recording.extents == old recording.extents
          and recording.slack() <= (old recording).slack())
    }

    if source.fill(chunk_size) == 0 { return }

    chunk = source.buffered().first_items(chunk_size)
    written = if recording.slack() > 0 {
      top_up(volume, edit recording, chunk)
    } else {
      add_extent(volume, edit log, edit space, edit recording, chunk)
    }

    source.skip(written)
  }
}

// Whether each page that sound was written to was free, is now taken, and is shielded from replays.
spec fn has_taken_what_it_wrote(log: JournalFile, earlier: Space, space: Space) -> Bool {
  every Volume.write_sound(_, extent, _) returned _ {
    every page in extent.start..extent.end {
      is_shielded(log.journal.entries, page) and earlier.is_free(page) and not space.is_free(page)
    }
  }
}

// Puts as much of the chunk as fits in the recording's last page, and returns how much that is.
fn top_up(volume: Volume, edit recording: Recording, chunk: [u8]) -> Size {
  last = recording.extents.last() else panic("a recording with sound has an extent")
  sound = chunk.first_items(recording.slack())
  volume.top_up(last, recording.slack(), sound)
  recording.top_up(sound)
  sound.size
}

// Puts as much of the chunk as fits in the next run of free pages, and returns how much that is.
fn add_extent(
  volume: Volume,
  edit log: JournalFile,
  edit space: Space,
  edit recording: Recording,
  chunk: [u8],
) -> Size {
  claim if succeeds {
    recording.extents.last() is some(last) and (old space).is_free(last.end - 1)
  }

  claim if succeeds { has_taken_what_it_wrote(log, old space, space) }

  // The pages are only taken once they're written, since a Space can't have them back.
  extent = write_to_free_pages(volume, edit log, edit space, chunk)
  space.occupy(extent)

  sound = part_that_fits(chunk, extent)
  recording.add_sound(extent, sound)
  sound.size
}

// Writes the start of the chunk, and returns the pages that it went to. They still count as free.
fn write_to_free_pages(
  volume: Volume,
  edit log: JournalFile,
  edit space: Space,
  chunk: [u8],
) -> Extent {
  claim space.has_same_pages_as(old space)
  claim if succeeds { space.is_free_run(result) }
  claim if succeeds {
    every page: Int {
      if result.has(page) or is_shielded(old log.journal.entries, page) {
        is_shielded(log.journal.entries, page)
      }
    }
  }

  // The first write of sound that succeeds is the last thing that it does.
  claim before Volume.trim(_, _) { not Volume.write_sound returned _ }
  claim if succeeds {
    every Volume.write_sound(_, extent, _) returned _ { extent == result }
  }

  loop {
    invariant space.has_same_pages_as(old space) and not Volume.write_sound returned _
    invariant every page: Int {
      if is_shielded(old log.journal.entries, page) { is_shielded(log.journal.entries, page) }
    }

    extent = space.next_extent(chunk.size.ceil_div(page_size))
    log.cancel_images(extent)
    {
      // Another feed's room may lie between the end of the store and this extent.
      volume.write_zeros(space.page_count, extent.start)
      volume.write_sound(extent, part_that_fits(chunk, extent))
      return extent
    } catch e {
      fall_back_on_rooms(volume, edit space, e)
    }
  }
}

// If the store can't grow, the other feeds' rooms are better than no save. So this gives those up,
// and cuts off what the failed write added. Where that wouldn't help, it fails with the cause.
fn fall_back_on_rooms(volume: Volume, edit space: Space, cause: io.Error) {
  if cause.reason is not (:full | :too_large) or not space.give_up_rooms() { fail cause }
  volume.trim(space.page_count)
}

fn part_that_fits(chunk: [u8], extent: Extent) -> [u8] {
  chunk.first_items(extent.page_count() * page_size)
}
