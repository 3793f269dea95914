// Records a live feed. Each save is a change of its own, and the store is free between them.
import io
import ./bookkeeping { Name }
import ./change
import ./journal { Journal }
import ./marks
import ./store { Refusal, Store }
import ./volume { Volume }

const max_piece_size = 64 << 20

pub type PieceSize = Int where 1 <= it <= max_piece_size, "must be from 1 to 67108864"

pub data Plan { folder: Path, name: Name, piece_size: PieceSize, may_resume: Bool }

// `wait` only limits the start. `report` is for any recovery, as in `Store.open_to_change`.
pub fn record(plan: Plan, wait: Duration, edit source: io.Reader, report: fn(Journal)) {
  store.look_ahead(plan.folder, volume => store.check_not_live(volume, plan.name))
  _marked = start(plan, Store.open_to_change(plan.folder, wait, report))
  while source.fill(plan.piece_size) > 0 {
    piece = source.buffered().first_items(plan.piece_size)
    announce(save(plan, piece, report))
    source.skip(piece.size)
  }
}

// Creates the recording unless it's resumed, and announces its size. It's live until the result is
// dropped.
fn start(plan: Plan, take opened: Store) -> Volume {
  proved require opened.catalog.is_complete()

  store.check_not_live(opened.volume, plan.name)
  size = opened.catalog.find(plan.name)?.size
  if size is not none and not plan.may_resume { fail Refusal.name_taken(plan.name) }

  marked = Volume.open_to_read(plan.folder)
  marked.mark(marks.live(plan.name))
  if size is none { change.start_recording(opened, plan.name) } else { _ = take opened }
  announce(size else 0)
  marked
}

// Returns the recording's new size.
fn save(plan: Plan, piece: [u8], report: fn(Journal)) -> Size {
  var size = 0
  store.retry_while_busy(forever, _ => {
    size = change.save_piece(Store.open_to_change(plan.folder, 100ms, report), plan.name, piece)
  })

  size
}

// The show goes on even if nobody can be told.
fn announce(size: Size) {
  io.write_stdout("{size}\n") catch _ {}
}
