// Records a live feed. Each save is a change of its own, and the store is free between them.
// One task reads the feed while another saves it, so that a busy store doesn't stall the feed.
import io
import sockets
import tasks
import ./backlog { Backlog, PieceSize, changed }
import ./bookkeeping { Listing, Name }
import ./change
import ./journal { Journal }
import ./marks
import ./retries { Retries }
import ./store { Refusal, Store }
import ./tether { Tether, mark_live }
import ./volume { Volume }

// A save that has waited this long for the store counts as held up.
const patience = 10ms

// How long a `record` that has saved everything waits for the store, to see if it was replaced.
const last_look = 500ms

shared port Feed = Backlog { wants_more, add, end, hold_up, hurry, next_piece }

pub data Plan { folder: Path, name: Name, piece_size: PieceSize, may_resume: Bool }

// A folder opens like a file, and only fails at its first read. That can't be tried before the
// start, since a `record` that's refused has to leave its feed unread.
pub fn open_feed(file: Path?) -> io.Reader {
  source = io.reader_or_stdin(file)

  // Not every system lets standard input be looked at by name.
  stat = io.stat(file else "/dev/stdin") catch _ { none }
  if stat?.kind == :folder { fail io.Error { path: source.name, reason: :is_folder } }
  source
}

// `wait` only limits the start. `report` is for any recovery, as in `Store.settle`.
pub fn record(plan: Plan, wait: Duration, edit source: io.Reader, report: concurrent fn(Journal)) {
  with Feed = Backlog.new(plan.piece_size) {
    sockets.receive_signals(
      [:int, :term, :hup, :quit, :usr1, :usr2, :alrm],
      signals => tasks.cancel_when(
        () => record_until_canceled(plan, wait, edit source, report),
        () => if signals.next() is not none { Feed.hurry() },
      ),
    )
  }
}

// A cancel ends the wait to start, and the reading. It never ends a change.
fn record_until_canceled(
  plan: Plan,
  wait: Duration,
  edit source: io.Reader,
  report: concurrent fn(Journal),
) {
  store.look_ahead(plan.folder, volume => store.check_not_live(volume, plan.name))
  opened = Store.open_to_change(plan.folder, wait, report) catch e {
    if tasks.is_canceled() { return }
    fail e
  }

  (marked, listing) = start(plan, opened)
  (failure, _) = tasks.all(
    () => read_feed(edit source),
    () => tasks.uncanceled(forever, () => save_feed(plan, Tether { marked, listing }, report)),
  )

  if failure is some(error) { fail error }
}

// Returns a failure instead of failing, so that what was read before it still gets saved.
fn read_feed(edit source: io.Reader) -> io.Error? {
  failure: io.Error? = {
    while changed.wait_until(forever, () => Feed.wants_more())
        and tasks.yield_now()
        and source.fill(1) > 0 {
      Feed.add(source.buffered())
      source.skip(source.buffered().size)
    }

    none
  } catch e {
    if e.reason is :canceled { none } else { e }
  }

  Feed.end()
  failure
}

fn save_feed(plan: Plan, take tether: Tether, report: fn(Journal)) {
  while changed.wait_for_item(() => Feed.next_piece()) is :ok(piece) and not piece.is_empty() {
    save(plan, edit tether, piece, report)
  }

  tether.check_at_end(plan.folder, last_look)
}

// Creates the recording unless it's resumed, and announces its size. It's live until the volume is
// dropped.
fn start(plan: Plan, take opened: Store) -> (Volume, Listing) {
  proved require opened.catalog.is_complete()

  // Only one feed goes into a recording at a time.
  claim before Volume.mark(_, mark) {
    mark == marks.live(plan.name) and Volume.has_mark(_, mark) returned false
  }

  claim if succeeds { Volume.mark returned _ and result.1.name == plan.name }

  store.check_not_live(opened.volume, plan.name)
  found = opened.catalog.find(plan.name)?.listing()
  if found is not none and not plan.may_resume { fail Refusal.name_taken(plan.name) }

  marked = mark_live(plan.folder, opened, plan.name)
  listing = found else tasks.uncanceled(forever, () => change.start_recording(opened, plan.name))

  // Printing may have to wait, and mustn't keep the store meanwhile.
  _ = take opened
  tasks.uncanceled(forever, () => announce(listing.size))
  (marked, listing)
}

// Adds the piece to the recording, however long the store is busy, and announces the new size.
fn save(plan: Plan, edit tether: Tether, piece: [u8], report: fn(Journal)) {
  // A size is only printed once it has been saved.
  claim before announce(size) { last change.save_piece returned saved and saved.size == size }

  // It saves that very piece, and never twice.
  claim before change.save_piece(_, _, sound) { sound == piece }
  claim before change.save_piece(_, _, _) { not change.save_piece returned _ }

  // It only adds to its own recording, and just where its last save ended.
  claim before change.save_piece(opened, name, _) {
    name == old tether.listing.name and opened.catalog.lists(old tether.listing)
  }

  claim if succeeds { last change.save_piece returned tether.listing }

  var waiting: Volume? = none, retries = Retries.new(forever)
  retries.while_busy(_ => {
    began = Clock.monotonic()
    opened = tether.open_to_save(plan.folder, patience, report) catch e {
      if e is Refusal(:busy) and waiting is none {
        Feed.hold_up()
        waiting = Volume.open_marked(plan.folder, marks.waiting_save())
      }

      fail e
    }

    waiting = none
    tether.listing = change.save_piece(opened, tether.listing.name, piece)
    took = Clock.monotonic() - began
    announce(tether.listing.size)

    // Those who wait for the store only try it now and then. With no gap between the saves of a
    // backlog, they'd never find it free.
    _ = tasks.sleep(took / 10)
  })
}

// The show goes on even if nobody can be told.
fn announce(size: Size) {
  io.write_stdout("{size}\n") catch _ {}
}
