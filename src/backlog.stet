// The part of a live feed that has been read, and is waiting for its save.
import tasks

const max_piece_size = 64 << 20

pub type PieceSize = Int where 1 <= it <= max_piece_size, "must be from 1 to 67108864"

// How far reading gets ahead of the piece that's being saved. The first is enough for a slow sync,
// and keeps a feed that's simply faster than the disk from taking more.
const usual_limit = 4 << 20
const held_up_limit = 64 << 20

// After a signal, any more pieces than this are saved as one, so that stopping doesn't take hours.
const max_pieces_in_a_hurry = 1000

// The sound is kept in blocks, so that neither tiny reads nor a long wait waste memory.
const block_size = 64 << 10

pub const changed = tasks.Notify.new()

// `taken` is how much of the first block is already in a piece.
pub type Backlog {
  piece_size: PieceSize,
  blocks: Deque<List<u8>> = Deque(),
  taken: Size = 0,
  size: Size = 0,
  is_held_up: Bool = false,
  is_hurried: Bool = false,
  has_ended: Bool = false,
}

pub fn Backlog.new(piece_size: PieceSize) -> Backlog { Backlog { piece_size } }

pub fn Backlog.wants_more(self) -> Bool {
  @size < if @is_held_up { held_up_limit } else { max(usual_limit, @piece_size) }
}

pub fn Backlog.add(edit self, sound: [u8]) {
  var rest = sound
  while not rest.is_empty() {
    if edit @blocks.last() is some(last) and last.size < block_size {
      part = rest.first_items(block_size - last.size)
      last.extend(part)
      rest = rest[part.size..]
    } else {
      var block = List<u8>()
      block.reserve(block_size)
      @blocks.push_back(block)
    }
  }

  @size += sound.size
  changed.wake_all()
}

// Notes that no more will be read.
pub fn Backlog.end(edit self) {
  @has_ended = true
  changed.wake_all()
}

// Notes that the store is busy, so that reading goes further ahead until the saves have caught up.
pub fn Backlog.hold_up(edit self) {
  @is_held_up = true
  changed.wake_all()
}

// Notes that someone is waiting for the recording to stop.
pub fn Backlog.hurry(edit self) { @is_hurried = true }

// Returns none if the next piece has yet to arrive. Once all have been taken, it's an empty one.
pub fn Backlog.next_piece(edit self) -> List<u8>? {
  if @size < @piece_size {
    @is_held_up = false
    if not @has_ended { return none }
  }

  is_too_slow = @is_hurried and @size > max_pieces_in_a_hurry * @piece_size
  @remove_first(if is_too_slow { @size } else { min(@size, @piece_size) })
}

fn Backlog.remove_first(edit self, size: Size) -> List<u8> {
  var piece = List<u8>()
  piece.reserve(size)
  while piece.size < size {
    part = @blocks[0][@taken..].first_items(size - piece.size)
    piece.extend(part)
    @taken += part.size
    if @taken == block_size {
      _ = @blocks.pop_front()
      @taken = 0
    }
  }

  @size -= size
  changed.wake_all()
  piece
}
