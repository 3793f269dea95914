type Amount = Int where 1 <= it <= 150_000

// A step reads that many bytes, or with none, takes a piece if one is ready.
type Steps = List<Amount?> where it.size <= 8

test "the pieces are the feed, cut wherever another piece's worth has arrived" (
  piece_size: Amount,
  steps: Steps,
) {
  var backlog = Backlog.new(piece_size), feed = List<u8>(), saved = 0
  for step in steps {
    if step is some(size) {
      sound = List.filled_by(size, at => u8((feed.size + at) % 251))
      backlog.add(sound)
      feed.extend(sound)
    } else if feed.size - saved < piece_size {
      expect backlog.next_piece() is none
    } else {
      expect backlog.next_piece() == copy feed[saved..saved + piece_size]
      saved += piece_size
    }
  }

  backlog.end()
  for piece in feed[saved..].chunks(piece_size) { expect backlog.next_piece() == copy piece }
  expect backlog.next_piece()?.size == 0
}

// Returns how many more MiB it takes.
fn fill_up(edit backlog: Backlog) -> Int {
  var count = 0
  while backlog.wants_more() {
    backlog.add(List.filled(1 << 20, u8(0)))
    count += 1
  }

  count
}

test "a backlog takes 64 MiB from when the store is busy until the saves have caught up" {
  var backlog = Backlog.new(1 << 20)
  expect fill_up(edit backlog) == 4
  backlog.hold_up()
  expect fill_up(edit backlog) == 60

  for _ in 0..63 { _ = backlog.next_piece() }
  expect fill_up(edit backlog) == 63
  while backlog.next_piece() is not none {}
  expect fill_up(edit backlog) == 4
}

test "a backlog always takes a whole piece" {
  var backlog = Backlog.new(max_piece_size)
  if each(false, true) { backlog.hold_up() }
  expect fill_up(edit backlog) == 64
  expect backlog.next_piece()?.size == max_piece_size
}

test "in a hurry, over 1,000 pieces become one" {
  (size, first) = each((2000, 2), (2001, 2001))
  var backlog = Backlog.new(2)
  backlog.add(List.filled(size, u8(0)))
  backlog.hurry()
  expect backlog.next_piece()?.size == first
}
