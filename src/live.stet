// Records a live feed. Each save is a change of its own, and the store is free between them.
import io
import ./bookkeeping { Name }
import ./change
import ./journal { Journal }
import ./store { Store }

const max_piece_size = 64 << 20

pub type PieceSize = Int where 1 <= it <= max_piece_size, "must be from 1 to 67108864"

pub data Plan { folder: Path, name: Name, piece_size: PieceSize, may_resume: Bool }

// `wait` only limits the start. `report` is for any recovery, as in `Store.open_to_change`.
pub fn record(plan: Plan, wait: Duration, edit source: io.Reader, report: fn(Journal)) {
  announce(start(plan, Store.open_to_change(plan.folder, wait, report)))
  while source.fill(plan.piece_size) > 0 {
    piece = source.buffered().first_items(plan.piece_size)
    announce(save(plan, piece, report))
    source.skip(piece.size)
  }
}

// Returns the size that the recording starts with.
fn start(plan: Plan, take opened: Store) -> Size {
  proved require opened.catalog.is_complete()

  if plan.may_resume and opened.catalog.find(plan.name) is some(found) { return found.size }
  change.start_recording(opened, plan.name)
  0
}

// Returns the recording's new size.
fn save(plan: Plan, piece: [u8], report: fn(Journal)) -> Size {
  var size = 0
  store.retry_while_busy(forever, _ => {
    size = change.save_piece(Store.open_to_change(plan.folder, 100ms, report), plan.name, piece)
  })

  size
}

// The show goes on even if nobody can be told.
fn announce(size: Size) {
  io.write_stdout("{size}\n") catch _ {}
}
