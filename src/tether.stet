// Keeps a `record` to the store that it started in. It doesn't have the store between saves, so a
// backup or another store may take that one's place. Four checks say "replaced", and each covers a
// different stretch of time:
//
// 1. While a store is being opened, `Store.open` checks that its journal and its volume come from
//    one folder. Every command has that check. From then on it uses the files that it has open.
// 2. At the start, `mark_live` opens the volume again, and checks that it's the same one.
// 3. Before each save and at the end, `Tether.check_store` checks the newly opened store for that
//    volume, and for the recording as it was left.
// 4. If the store can't be opened then, `Tether.check_path` looks at just the volume, so that
//    another store isn't waited for or reported as damaged.
import io
import ./bookkeeping { Listing }
import ./journal { Journal }
import ./marks
import ./recovery
import ./reserve
import ./store { Refusal, Store }
import ./volume { Volume }

// The volume that a `record` has marked as live, and the listing that it last left there.
pub data Tether { marked: read Volume, listing: Listing }

// The recording is live until the result is dropped, which may be long after `opened` is.
pub fn mark_live(folder: Path, opened: Store, name: Str) -> Volume {
  marked = Volume.open_marked(folder, marks.live(name))
  if not marked.is_same_file(opened.volume) { fail Refusal.replaced }
  marked
}

// Like `Store.open_to_change`, but only opens the tether's own store.
pub fn Tether.open_to_save(self, folder: Path, wait: Duration, report: fn(Journal)) -> Store {
  // Not even a recovery is written to a store that has been replaced.
  claim before recovery.replay(_, _, _, _, _) { Tether.check_store returned _ }
  claim before Volume.trim(_, _) { Tether.check_store returned _ }
  claim before reserve.fill(_) { Tether.check_store returned _ }
  claim if succeeds {
    Tether.check_store returned _ and result.catalog.lists(@listing)
  }

  claim before Store.settle(found, _, _) { store.was_found(found.journal, found.catalog) }
  claim if succeeds { store.is_ready(result) and result.catalog.is_complete() }

  {
    var opened = Store.open_alone(folder, wait)
    @check_store(opened)
    opened.check_fit_to_change()
    opened.settle(report)
    opened
  } catch e {
    @check_path(folder)
    fail e
  }
}

// If the store has been replaced since the last save, the size that was printed is no longer true.
// Any other trouble has cost no sound, so it isn't reported.
pub fn Tether.check_at_end(self, folder: Path, wait: Duration) {
  opened = Store.open_to_read(folder, wait) catch _ { return @check_path(folder) }
  @check_store(opened) catch io.Error(_) {}
}

fn Tether.check_store(self, opened: Store) {
  claim if succeeds {
    opened.catalog.lists(@listing) and Volume.is_same_file(_, _) returned true
  }

  if not opened.volume.is_same_file(@marked) or not opened.catalog.lists(@listing) {
    fail Refusal.replaced
  }
}

// A store that's gone counts as replaced too.
fn Tether.check_path(self, folder: Path) {
  is_in_place = Volume.open_to_read(folder).is_same_file(@marked) catch e {
    e.reason is not (:missing | :not_folder)
  }

  if not is_in_place { fail Refusal.replaced }
}
