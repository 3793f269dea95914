// Runs generated histories of changes and faults against a model, which is a Map of recordings.
import system { FakeDisk }
import ./damage
import ./journal_file { CommitInDoubt }
import ./playback

with Fs, Disk, FileInfo, FileControl = FakeDisk.new()

type Title = a | b | c

table Length | size: Size {
  empty      | 0
  short      | 100
  page       | 4096
  long       | 9000
  longest    | 20_000
}

type Action = import(Title, Length) | extend(Title, Length) | delete(Title) | recover

// How many writes and syncs go through before a fault.
type Delay = Int where 0 <= it < 24
type Fault = no_fault | disk_error(Delay) | power_cut(Delay, seed: u8)

type Model = Map<Text, List<u8>>

// No two steps record the same page.
fn sound_for(step: Int, length: Length) -> List<u8> {
  var sound = List.filled(length.size, u8.wrap(step + 1))
  for at in 0..sound.size by 97 { sound[at] = u8.wrap(at) }
  sound
}

// Returns none if the action should be refused.
fn after(take model: Model, action: Action, step: Int) -> Model? {
  match action {
    :import(title, length) => {
      if model.has(title.name) { return none }
      model[title.name] = sound_for(step, length)
    }
    :extend(title, length) => {
      edit sound = model.get(title.name) else return none
      sound.append(sound_for(step, length))
    }
    :delete(title) => _ = try model.swap_remove(title.name)
    :recover => {}
  }

  model
}

// A low limit makes the routine replay part of most histories.
fn open_store() -> Store {
  Store.open_to_change("s", 0s, _ => {}, journal_limit: 30)
}

fn perform(action: Action, step: Int) {
  match action {
    :import(title, length) | :extend(title, length) => {
      Fs.files["in"] = sound_for(step, length)
      var source = io.reader("in")
      if action is :import(_, _) {
        import_recording(open_store(), title.name, edit source)
      } else {
        extend_recording(open_store(), title.name, edit source)
      }
    }
    :delete(title) => delete_recording(open_store(), title.name)
    :recover => store.recover("s", 0s, _ => {})
  }
}

fn observe() -> Model {
  opened = Store.open_to_read("s", 0s)
  opened.check_bookkeeping()

  var found = Model()
  for recording in opened.recordings_by_name() {
    var sound = List<u8>()
    playback.play(opened.volume, recording, piece => sound.extend(piece))
    found[recording.name] = sound
  }

  found
}

type Outcome = done | refused | failed | in_doubt

fn attempt(action: Action, step: Int, fault: Fault) -> Outcome {
  match fault {
    :no_fault => {}
    :disk_error(delay) => Disk.failing_changes = [delay]
    :power_cut(delay, _) => Disk.power_loss_after = delay
  }

  outcome = {
    perform(action, step)
    Outcome.done
  } catch e {
    match e {
      Refusal(_) => Outcome.refused
      CommitInDoubt(_) => Outcome.in_doubt
      io.Error(_) => Outcome.failed
      damage.Damage(found) => panic("a fault was taken for damage: {found}")
    }
  }

  Disk.failing_changes = []
  if fault is :power_cut(_, seed) { Disk.restart(seed) }
  Disk.power_loss_after = -1
  outcome
}

fn run_history(history: [(Action, Fault)]) {
  Disk.garbles_torn_writes = true
  store.create("s", 0s)

  // The states that a power cut may leave. There are only several after a commit that's in doubt.
  var possible: List<Model> = [Model()], seen = Model()
  for step, (action, fault) in history {
    wanted = after(seen, action, step)
    match attempt(action, step, fault) {
      :done => possible = [wanted else panic("it should have been refused")]
      :refused => {
        expect wanted is none
        possible = [seen]
      }
      :in_doubt => possible = [seen, wanted else panic("it should have been refused")]
      :failed => expect fault is not :no_fault
    }

    seen = observe()
    expect possible.has(seen)
  }

  store.recover("s", 0s, _ => {})
  Disk.restart(0)
  expect observe() == seen
}

test "without faults, the store is a Map" (actions: List<Action>) {
  run_history(actions.map(action => (action, Fault.no_fault)))
}

test "whatever fails, and however often, each change is whole and lasts" (
  history: List<(Action, Fault)>,
) {
  run_history(history)
}

// The import may overwrite the deleted recording's pages, and then lose its own commit. The
// deletion has to be on disk by then, even though the run that made it couldn't say so.
test "a deletion that's in doubt is saved before its pages are reused" {
  run_history([
    (:import(:a, :long), :no_fault),
    (:delete(:a), :disk_error(each(3..9))),
    (:import(:b, :longest), :power_cut(each(0..24), each(0, 1, 2))),
  ])
}

// A failed sync can spoil a new page of the file for good, unless that page is cut off.
test "an import that failed doesn't spoil the next one" {
  run_history([
    (:import(:a, :long), :disk_error(each(0..12))),
    (:import(:b, :long), :no_fault),
    (:recover, :disk_error(each(0..12))),
  ])
}

// If the replay is cut short and the commit is lost too, the directory would list a recording whose
// pointer page was never written.
test "a commit that's in doubt is saved before it's replayed" {
  run_history([
    (:import(:a, :short), :disk_error(each(5..11))),
    (:recover, :power_cut(each(0..10), u8(each(0..8)))),
  ])
}

// If the old journal came back, it would lose the import, and have no cancellation for its pages.
test "an emptied journal is saved before it's added to" {
  run_history([
    (:import(:a, :short), :no_fault),
    (:delete(:a), :no_fault),
    (:recover, :disk_error(each(0..12))),
    (:import(:b, :long), :power_cut(23, 0)),
  ])
}

// Flips a bit in each page from `first` to the one before `end`.
fn garble(file: Str, first: Size, end: Size) {
  for page in first..min(end, Fs.files[file].size / page_size) {
    Fs.files[file][page * page_size] ^= 1
  }
}

type Short = List<Action> where it.size <= 8
type FewPages = Int where 0 <= it < 12

test "damaged pages are reported, or change nothing that's read" (
  actions: Short,
  in_journal: FewPages,
  in_volume: FewPages,
  from_end: FewPages,
) {
  store.create("s", 0s)
  for step, action in actions { _ = attempt(action, step, :no_fault) }
  recorded = observe()

  for (file, count) in [("s/journal", in_journal), ("s/pages", in_volume)] {
    first = max(Fs.files[file].size / page_size - from_end, 0)
    garble(file, first, first + count)
  }

  expect (observe() catch damage.Damage(_) { recorded }) == recorded
}
