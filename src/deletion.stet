// Deletes a recording once nobody is reading it. It waits for readers without the store, so that it
// holds up nobody, and the name can change hands meanwhile. So the first attempt to see the store
// chooses a target, and the later ones keep to that. An attempt has the store from when it opens it
// until it returns, and never longer.
import ./bookkeeping { Id, Name }
import ./change
import ./journal { Journal }
import ./marks
import ./pages { Page }
import ./retries { Retries }
import ./store { Refusal, Store }

// The recording that a deletion is for, with the anchor that it had when it was last seen.
data Target { id: Id, anchor: Page? }

type Progress = deleted | waiting_for(Target)

// `report` is for any recovery, as in `Store.settle`.
pub fn delete(folder: Path, wait: Duration, name: Name, report: fn(Journal)) {
  var retries = Retries.new(wait)
  progress = retries.while_busy(left => choose_and_try(folder, left, name, report))
  :waiting_for(chosen) = progress else return

  var target = copy chosen
  retries.pause()
  retries.while_busy(left => try_again(folder, left, name, edit target, report))
}

// Chooses the recording that has the name now, and deletes it if nothing is in the way.
fn choose_and_try(folder: Path, wait: Duration, name: Name, report: fn(Journal)) -> Progress {
  // If it's to wait on, its target is what had the name when it saw the store.
  claim if succeeds and result is :waiting_for(target) {
    (every Store.open_to_read(_, _) returned seen { is_named(target, seen, name) })
      and every open_to_delete(_, _, _, _) returned seen { is_named(target, seen, name) }
  }

  // It's only repeated if it hasn't seen the store, so no deletion chooses twice.
  claim if fails Refusal.busy {
    not Store.open_to_read returned _ and not open_to_delete returned _
  }

  claim if succeeds and result is :deleted { change.delete_recording returned _ }

  store.look_ahead(folder, volume => store.check_not_live(volume, name))

  // It mustn't wait for a reader before it has a target, and one may have the store just now. So it
  // only takes the store if that's free at once. Otherwise it looks from beside any readers, which
  // only means waiting for a change.
  opened = open_to_delete(folder, 0s, name, report) catch Refusal(:busy) {
    return :waiting_for(find_target(Store.open_to_read(folder, wait), name))
  }

  target = find_target(opened, name)
  change.delete_recording(opened, name) catch Refusal(:busy) { return :waiting_for(target) }
  :deleted
}

// Deletes the target if it still has the name. It's refused as busy while that's being read.
fn try_again(folder: Path, wait: Duration, name: Name, edit target: Target, report: fn(Journal)) {
  // It keeps its target, and only waits on if that had the name when it saw the store.
  claim target.id == old target.id
  claim if fails Refusal.busy {
    every open_to_delete(_, _, _, _) returned seen { is_named(target, seen, name) }
  }

  // It never deletes another.
  claim before change.delete_recording(opened, deleted) { is_named(old target, opened, deleted) }

  // While the reader is still there, it leaves the store alone. But it takes the store for its last
  // attempt, or if a feed has the name, since the right refusal depends on whose name that is now.
  store.look_ahead(folder, volume => {
    if wait > 0s and not volume.has_mark(marks.live(name)) {
      store.check_not_playing(volume, target.anchor)
    }
  })

  opened = open_to_delete(folder, wait, name, report)
  found = find_target(opened, name)
  if found.id != target.id { fail Refusal.not_found(name) }

  // A recording that was empty may have been given sound, and so an anchor.
  target.anchor = found.anchor
  change.delete_recording(opened, name)
}

// Like `Store.open_to_change`, except that a lost recording may be deleted. That's the only way for
// its store to take changes again.
fn open_to_delete(folder: Path, wait: Duration, name: Str, report: fn(Journal)) -> Store {
  claim before Store.settle(found, _, _) { store.was_found(found.journal, found.catalog) }
  claim if succeeds { store.is_ready(result) }

  var opened = Store.open_alone(folder, wait)
  is_lost = opened.catalog.find(name)?.is_lost == true
  if is_lost { opened.check_bookkeeping() } else { opened.check_fit_to_change() }
  opened.settle(report)
  opened
}

fn find_target(opened: Store, name: Str) -> Target {
  id = opened.catalog.id_of(name) else fail Refusal.not_found(name)
  Target { id, anchor: opened.catalog.anchor_of(name) }
}

spec fn is_named(target: Target, opened: Store, name: Str) -> Bool {
  opened.catalog.id_of(name) == target.id
}
