// Where a change gets its sound: from input, or from a piece of a feed that's already in memory.
import io

pub trait Source {
  // Buffers at least `size` bytes unless the sound ends first, and returns how many are buffered.
  fill(edit self, size: Size) -> Int fails io.Error
  buffered(self) -> [u8]
  skip(edit self, size: Size)
}

pub io.Reader is Source {
  fn fill(edit self, size: Size) -> Int { @fill(size) }
  fn buffered(self) -> [u8] { @buffered() }
  fn skip(edit self, size: Size) { @skip(size) }
}

pub data Piece { rest: [u8] }

pub Piece is Source {
  fn fill(edit self, _size: Size) -> Int { @rest.size }
  fn buffered(self) -> [u8] { @rest }
  fn skip(edit self, size: Size) { @rest = @rest[size..] }
}
