// Reads a recording's sound.
import crc
import ./damage { Damage }
import ./pages { page_size }
import ./recording { Recording }
import ./volume { Volume }

const buffer_size = 256 * page_size

// Passes the sound to `emit` in pieces. Damage to it is only known, and reported, at the end.
pub fn play<E>(volume: Volume, recording: Recording, emit: fn([u8]) fails E) {
  // It only reads the bytes that changes are proved to leave alone.
  claim before Volume.read_sound(_, offset, piece) {
    if recording.is_tidy() {
      every byte in offset..offset + piece.size { recording.holds_byte(byte) }
    }
  }

  claim if recording.is_lost { fails and Volume.read_sound never called }

  if recording.is_lost { fail Damage.bad_pointers(recording.name) }

  var buffer = List.filled(min(buffer_size, recording.size), u8(0))
  var left = recording.size, checksum: u32 = 0
  for done, extent in recording.extents {
    invariant left == max(
      recording.size - page_size * recording.extents[..done].sum(each => each.end - each.start),
      0,
    )

    start = extent.start * page_size
    end = min(extent.end * page_size, start + left)
    for offset in start..end by buffer_size {
      edit piece = buffer[..min(buffer_size, end - offset)]
      volume.read_sound(offset, edit piece)
      checksum = crc.crc32c(checksum, piece)
      emit(piece)
    }

    left -= end - start
  }

  if checksum != recording.checksum { fail Damage.bad_sound(recording.name) }
}
