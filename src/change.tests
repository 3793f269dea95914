// Runs generated histories of changes and faults against a model, which is a Map of recordings.
//
// In a store with a reserve, reruns with damaged input cost the test runner gigabytes for each test
// that has many cases. The stories get those reruns. Other such tests get them in a store without
// one, or opt out by `run_as_written`.
import bytes
import system { FakeDisk }
import ./bookkeeping { extents_per_page, listings_per_page }
import ./damage
import ./journal_file { CommitInDoubt }
import ./pages { Extent }
import ./placement { chunk_size }
import ./playback
import ./report
import ./reserve

with Fs, Disk, FileInfo, FileControl = FakeDisk.new()

type Title = a | b | c

table Length | size: Size {
  empty      | 0
  short      | 100
  page       | 4096
  long       | 9000
  longer     | 20_000
  chunks     | chunk_size + 5000
}

type Action =
  | import(Title, Length)
  | extend(Title, Length)
  | save(Title, Length)
  | rename(from: Title, to: Title)
  | delete(Title)
  | recover

// How many writes and syncs go through before a fault.
const max_delay = 32
type Delay = Int where 0 <= it < max_delay
type Fault = no_fault | disk_error(Delay) | kill(Delay) | power_cut(Delay, seed: u8)

type Model = Map<Text, List<u8>>

// No two steps record the same page.
fn sound_for(step: Int, length: Length) -> List<u8> {
  var sound = List.filled(length.size, u8.wrap(step + 1))
  for at in 0..sound.size by 97 { sound[at] = u8.wrap(at + at / page_size) }
  sound
}

// Returns none if the action should be refused.
fn after(take model: Model, action: Action, step: Int) -> Model? {
  match action {
    :import(title, length) => {
      if model.has(title.name) { return none }
      model[title.name] = sound_for(step, length)
    }
    :extend(title, length) | :save(title, length) => {
      edit sound = model.get(title.name) else return none
      sound.append(sound_for(step, length))
    }
    :rename(from, to) => {
      if model.has(to.name) { return none }
      sound = try model.swap_remove(from.name)
      model[to.name] = sound
    }
    :delete(title) => _ = try model.swap_remove(title.name)
    :recover => {}
  }

  model
}

// A low limit makes the routine replay part of most histories.
fn open_store() -> Store {
  Store.open_to_change("s", 0s, _ => {}, journal_limit: 30)
}

// The recording is live until the result is dropped.
fn mark_live(name: Str) -> Volume { Volume.open_marked("s", marks.live(name)) }

fn perform(action: Action, step: Int) {
  match action {
    :import(title, length) | :extend(title, length) => {
      Fs.files["in"] = sound_for(step, length)
      var source = io.reader("in")
      if action is :import(_, _) {
        import_recording(open_store(), title.name, edit source)
      } else {
        extend_recording(open_store(), title.name, edit source)
      }
    }
    :save(title, length) => {
      _marked = mark_live("feed")
      _ = save_piece(open_store(), title.name, sound_for(step, length))
    }
    :rename(from, to) => rename_recording(open_store(), from.name, to.name)
    :delete(title) => delete_recording(open_store(), title.name)
    :recover => store.recover("s", 0s, _ => {})
  }
}

fn observe() -> Model {
  opened = Store.open_to_read("s", 0s)
  opened.check_bookkeeping()

  var found = Model()
  for recording in opened.recordings_by_name() {
    var sound = List<u8>()
    playback.play(opened.volume, recording, piece => sound.extend(piece))
    found[recording.name] = sound
  }

  found
}

type Outcome = done | refused | failed | in_doubt

// The fault comes `head_start` writes later than its delay says.
fn attempt(action: Action, step: Int, fault: Fault, head_start: Size = 0) -> Outcome {
  match fault {
    :no_fault => {}
    :disk_error(delay) => Disk.failing_changes = [head_start + delay]
    :kill(delay) | :power_cut(delay, _) => Disk.power_loss_after = head_start + delay
  }

  outcome = {
    perform(action, step)
    Outcome.done
  } catch e {
    match e {
      Refusal(_) => Outcome.refused
      CommitInDoubt(_) => Outcome.in_doubt
      io.Error(_) => Outcome.failed
      damage.Damage(found) => panic("a fault was taken for damage: {found}")
    }
  }

  Disk.failing_changes = []
  if fault is :kill(_) { Disk.kill_process() }
  if fault is :power_cut(_, seed) { Disk.restart(seed) }
  Disk.power_loss_after = -1
  outcome
}

// The stores that a history starts from. The later ones would take many steps to reach.
type Start =
  | blank
  | no_reserve  // Someone else's file has that name.
  | full_directory  // The next import needs a second directory page.
  | lone_listing  // `a` is alone on the second of three directory pages.
  | scattered  // `a` fills a pointer page, and so would the gaps between its pages.
  | beside_feed  // A save to `a` that needs a page leaves room after `feed`, which ends the store.

fn import_filler(number: Int) {
  Fs.files["in"] = []
  var source = io.reader("in")
  import_recording(open_store(), "filler {number}", edit source)
}

// Gives `a` every other page.
fn import_scattered(sound: [u8]) {
  opened = open_store()
  var recording = Recording { id: 1, name: "a" }, volume = copy Fs.files["s/pages"]
  volume.grow_by(page_size, 0)
  for page in sound.chunks(page_size) {
    volume.grow_by(page_size, 0)
    recording.add_sound(Extent.of_page(volume.size / page_size), page)
    volume.extend(page)
  }

  page_count = volume.size.ceil_div(page_size)
  var catalog = copy opened.catalog
  var space = Space.around(recording.extents + [Extent.of_page(0)], page_count) else panic("apart")
  recording.allocate_pointer_pages(edit space)
  images = catalog.put(recording, edit space)
  opened.volume.write_sound(Extent { start: 0, end: page_count }, volume)
  opened.volume.fill_to(page_count)
  opened.volume.sync()

  var log = JournalFile.begin(opened.folder, opened.journal, "import a")
  log.commit(images, page_count)
}

fn prepare(start: Start) -> Model {
  if start is :no_reserve { Disk.free_bytes = 100 * page_size }
  store.create("s", 0s)
  var model = Model()
  match start {
    :blank => {}
    :no_reserve => io.save("s/reserve", "table for two")
    :full_directory => for number in 0..listings_per_page {
      import_filler(number)
      model["filler {number}"] = []
    }
    :lone_listing => {
      for number in 0..2 * listings_per_page {
        if number == listings_per_page { perform(:import(:a, :short), -1) }
        import_filler(number)
        model["filler {number}"] = []
      }

      for number in listings_per_page..2 * listings_per_page - 1 {
        delete_recording(open_store(), "filler {number}")
        _ = model.swap_remove("filler {number}")
      }

      model["a"] = sound_for(-1, :short)
    }
    :scattered => {
      model["a"] = copy sound_for(-1, :chunks)[..extents_per_page * page_size - 50]
      import_scattered(model["a"])
    }
    :beside_feed => {
      perform(:import(:a, :short), -1)
      model["a"] = sound_for(-1, :short)
      model["feed"] = copy sound_for(-2, :chunks)[..40 * page_size]
      _ = start_recording(open_store(), "feed")
      for piece in model["feed"].chunks(20 * page_size) {
        _ = save_piece(open_store(), "feed", piece)
      }
    }
  }

  model
}

// How much of the disk other programs leave free, just before an action.
table FreeSpace | free_bytes: Int {
  no_byte       | 0
  sliver        | 100
  a_little      | 3 * page_size
  plenty        | 1_000_000_000
}

// `free_spaces` has one for each action, or none if the disk never fills.
fn run_history(
  history: [(Action, Fault)],
  start: Start = :blank,
  head_start: Size = 0,
  free_spaces: [FreeSpace] = [],
) {
  Disk.garbles_torn_writes = true
  var seen = prepare(start)

  // The states that a power cut may leave. There are only several after a commit that's in doubt.
  var possible: List<Model> = [seen]
  for step, (action, fault) in history {
    free_space = free_spaces.get(step) else FreeSpace.plenty
    Disk.free_bytes = free_space.free_bytes
    may_not_fit = free_space is not :plenty and action is not (:delete(_) | :recover)

    wanted = after(seen, action, step)
    match attempt(action, step, fault, head_start) {
      :done => possible = [wanted else panic("it should have been refused")]
      :refused => {
        expect wanted is none
        possible = [seen]
      }
      :in_doubt => {
        expect fault is not :no_fault
        possible = [seen, wanted else panic("it should have been refused")]
      }
      :failed => expect fault is not :no_fault or may_not_fit
    }

    seen = observe()
    expect possible.has(seen)
  }

  if not free_spaces.is_empty() { Disk.free_bytes = 0 }
  store.recover("s", 0s, _ => {})
  Disk.restart(0)
  expect observe() == seen
}

test "without faults, the store is a Map" (actions: List<Action>) {
  set_time_limit(120s)
  run_history(actions.map(action => (action, Fault.no_fault)))
}

test "whatever fails, and however often, each change is whole and lasts" (
  history: List<(Action, Fault)>,
) {
  run_history(history)
}

type Few = List<(Action, Fault)> where it.size <= 6

test "whatever fails, each change is whole and lasts with several directory or pointer pages" (
  start: Start,
  history: Few,
) {
  run_history(history, start)
}

// Each fault may leave the other programs a journal's worth of space, so there can't be too many.
type Cramped = List<(Action, Fault, FreeSpace)> where it.size <= 16

test "however full the disk is, and whatever failed before, deleting and recovering work" (
  history: Cramped,
) {
  run_history(history.map(step => (step.0, step.1)), free_spaces: history.map(step => step.2))
}

test "a deletion or a recovery that's stopped at any write on a full disk can be done again" {
  run_as_written()
  set_time_limit(120s)
  (action, delay) = (each<Action>(:delete(:a), :recover), each(0..max_delay))
  fault = each<Fault>(:disk_error(delay), :kill(delay), :power_cut(delay, 0))
  history: List<(Action, Fault)> = [
    (:import(:a, :long), :no_fault),
    (:import(:b, :short), :no_fault),
    (:import(:c, :short), each<Fault>(:no_fault, :kill(11))),
    (action, fault),
    (:delete(:b), :no_fault),
  ]

  run_history(history, free_spaces: [:plenty, :plenty, :plenty, :no_byte, :no_byte])
}

// Together they log more than the 8 MB that a store may set aside. Other programs may have taken
// all but 64 KB of the reserve.
test "any number of deletions in a row work on a full disk" {
  set_time_limit(120s)
  store.create("s", 0s)
  for number in 0..600 { import_filler(number) }
  left = each(reserve.full_size, 16 * page_size)
  Fs.files["s/reserve"].truncate(left)
  for number in 0..600 {
    Disk.free_bytes = 0
    delete_recording(Store.open_to_change("s", 0s, _ => {}), "filler {number}")
  }

  expect observe().is_empty()
}

test "the longest journal can be recovered on a full disk, even if its commit is in doubt" {
  store.create("s", 0s)
  for number in 0..64 { import_filler(number) }
  store.recover("s", 0s, _ => {})
  for number in 0..64 {
    Disk.free_bytes = 0
    delete_recording(Store.open_to_change("s", 0s, _ => {}), "filler {number}")
  }

  // This loses the settled entry, and other programs get its page.
  Fs.files["s/journal"].truncate(256 * page_size)
  expect journal_file.load(io.Folder.open_to_read("s")).has_doubtful_commit()
  Disk.free_bytes = 0
  store.recover("s", 0s, _ => {})
  expect observe().is_empty() and Fs.files["s/reserve"].size == reserve.full_size - page_size
}

test "an import, an extension or a save never takes the last of the reserve, even for its entries" {
  run_as_written()
  run_history([
    (:import(:a, :long), :no_fault),
    (:import(:b, :long), :no_fault),
    (:delete(:b), :no_fault),
  ])
  left = each(16..80) * page_size
  Fs.files["s/reserve"].truncate(left)
  Disk.free_bytes = 0
  _ = attempt(each<Action>(:import(:c, :short), :extend(:a, :page), :save(:a, :page)), 3, :no_fault)
  expect Fs.files["s/reserve"].size >= min(left, reserve.kept_for_deletions)

  Disk.free_bytes = 0
  expect attempt(:delete(:a), 4, :no_fault) is :done
}

test "a rename works on a full disk, but leaves enough of the reserve for a deletion" {
  run_as_written()
  run_history([(:import(:a, :long), :no_fault), (:import(:b, :long), :no_fault)])
  (left, outcome) =
    each((reserve.full_size, Outcome.done), (reserve.kept_for_deletions, Outcome.failed))
  Fs.files["s/reserve"].truncate(left)
  Disk.free_bytes = 0
  expect attempt(:rename(:a, :c), 2, :no_fault) == outcome

  Disk.free_bytes = 0
  expect attempt(:delete(:b), 3, :no_fault) is :done
}

// Histories that add and drop a directory or a pointer page, and then record over the freed pages.
// The last leaves room for a feed, and then puts sound and a pointer page there.
// `shapes` has the numbers of directory pages and of pointer pages after each action.
data Story { start: Start, actions: List<Action>, shapes: List<(Size, Size)>, head_start: Size = 0 }

const stories: List<Story> = [
  Story {
    start: :full_directory,
    actions: [:import(:a, :short), :delete(:a), :import(:b, :long), :recover],
    shapes: [(2, 1), (1, 0), (2, 1), (2, 1)],
  },
  Story {
    start: :lone_listing,
    actions: [:delete(:a), :import(:b, :long), :recover],
    shapes: [(2, 0), (2, 1), (2, 1)],
  },
  Story {
    start: :scattered,
    actions: [:extend(:a, :long), :extend(:a, :long), :delete(:a), :import(:b, :longer), :recover],
    shapes: [(1, 2), (1, 2), (1, 0), (1, 1), (1, 1)],
  },
  Story { start: :scattered, actions: [:extend(:a, :long), :recover], shapes: [(1, 2), (1, 2)] },
  Story { start: :scattered, actions: [:import(:b, :chunks)], shapes: [(1, 3)], head_start: 190 },
  Story {
    start: :beside_feed,
    actions: [:save(:a, :long), :import(:b, :long), :recover],
    shapes: [(1, 2), (1, 3), (1, 3)],
  },
]

test "each story has the pages that it's about, and faults reach its last writes" {
  story = each(stories)
  _ = prepare(story.start)
  for step, action in story.actions {
    earlier = Disk.changes_tried
    perform(action, step)
    expect story.head_start < Disk.changes_tried - earlier <= story.head_start + max_delay

    opened = Store.open_to_read("s", 0s)
    pointer_count = opened.catalog.recordings().sum(recording => recording.pointer_pages.size)
    expect (opened.catalog.shelves.size, pointer_count) == story.shapes[step]
  }
}

// The action that meets the fault is then tried again, so that the story goes on.
test "a fault at any write of a story leaves each change whole" {
  set_time_limit(120s)
  story = each(stories)
  (step, delay) = (each(0..story.actions.size), each(0..max_delay))
  fault = each<Fault>(:disk_error(delay), :kill(delay), :power_cut(delay, u8(each(0, 1, 2))))
  var history = story.actions.map(action => (action, Fault.no_fault))
  history.insert(step, (story.actions[step], fault))
  run_history(history, story.start, story.head_start)
}

// Here `a` is on a later directory page. A power cut follows, and its old name is used again.
test "a fault at any write of a rename leaves the recording with just one of its names" {
  run_as_written()
  set_time_limit(120s)
  delay = each(0..16)
  fault = each<Fault>(:disk_error(delay), :kill(delay), :power_cut(delay, u8(each(0, 1, 2))))
  history: List<(Action, Fault)> = [
    (:rename(:a, :b), fault),
    (:recover, :power_cut(0, 0)),
    (:import(:a, :long), :no_fault),
  ]

  run_history(history, :lone_listing)
}

test "a long recording is renamed by the same few calls as a jingle, and no page is written" {
  run_as_written()
  store.create("s", 0s)
  perform(:import(:a, :short), 0)
  perform(:import(:b, :chunks), 1)
  costs = [Action.rename(:a, :c), :rename(:b, :a)].map(action => {
    store.recover("s", 0s, _ => {})
    (volume, reads, changes) =
      (copy Fs.files["s/pages"], Disk.read_at.calls.size, Disk.changes_tried)
    perform(action, 2)
    expect Fs.files["s/pages"] == volume
    (Disk.read_at.calls.size - reads, Disk.changes_tried - changes)
  })

  // So the faults in the test above reach its last write.
  expect costs[0] == costs[1] and costs[0].1 < 16
}

// The import may overwrite the deleted recording's pages, and then lose its own commit. The
// deletion has to be on disk by then, even though the run that made it couldn't say so.
fn doubtful_deletion() -> List<(Action, Fault)> {
  [
    (:import(:a, :long), :no_fault),
    (:delete(:a), :disk_error(each(3..10))),
    (:import(:b, :longer), :power_cut(each(0..max_delay), each(0, 1, 2))),
  ]
}

test "a deletion that's in doubt is saved before its pages are reused" {
  run_history(doubtful_deletion(), :no_reserve)
}

test "with a reserve, a deletion that's in doubt is saved before its pages are reused" {
  run_as_written()
  set_time_limit(120s)
  run_history(doubtful_deletion())
}

// A failed sync can spoil a new page of the file for good, unless that page is cut off.
fn failed_import() -> List<(Action, Fault)> {
  [
    (:import(:a, :long), :disk_error(each(0..14))),
    (:import(:b, :long), :no_fault),
    (:recover, :disk_error(each(0..12))),
  ]
}

test "an import that failed doesn't spoil the next one" {
  run_history(failed_import(), :no_reserve)
}

test "with a reserve, an import that failed doesn't spoil the next one" {
  run_as_written()
  set_time_limit(120s)
  run_history(failed_import())
}

// If the replay is cut short and the commit is lost too, the directory would list a recording whose
// pointer page was never written.
fn doubtful_commit() -> List<(Action, Fault)> {
  [
    (:import(:a, :short), :disk_error(each(5..14))),
    (:recover, :power_cut(each(0..10), u8(each(0..8)))),
  ]
}

test "a commit that's in doubt is saved before it's replayed" {
  run_history(doubtful_commit(), :no_reserve)
}

test "with a reserve, a commit that's in doubt is saved before it's replayed" {
  run_as_written()
  set_time_limit(120s)
  run_history(doubtful_commit())
}

// If the old journal came back, it would lose the import, and have no cancellation for its pages.
fn emptied_journal() -> List<(Action, Fault)> {
  [
    (:import(:a, :short), :no_fault),
    (:delete(:a), :no_fault),
    (:recover, :disk_error(each(0..12))),
    (:import(:b, :long), :power_cut(each(23..max_delay), 0)),
  ]
}

test "an emptied journal is saved before it's added to" {
  run_history(emptied_journal(), :no_reserve)
}

test "with a reserve, an emptied journal is saved before it's added to" {
  run_as_written()
  set_time_limit(120s)
  run_history(emptied_journal())
}

test "each byte of sound is written once, however it's split up" {
  _ = prepare(each(Start.blank, :scattered))
  perform(:import(:b, :short), 0)
  earlier = Disk.write_at.calls.size
  perform(each<Action>(:extend(:b, :chunks), :save(:b, :chunks)), 1)

  // No bookkeeping page has as many of this step's byte as the shortest piece of sound does.
  counts = Disk.write_at.calls[earlier..].map(call => call.args.data.count(byte => byte == 2))
  expect counts.filter(count => count > 500).sum() == sound_for(1, :chunks).count(byte => byte == 2)
}

// Flips a bit in each page from `first` to the one before `end`.
fn garble(file: Str, first: Size, end: Size) {
  for page in first..min(end, Fs.files[file].size / page_size) {
    Fs.files[file][page * page_size] ^= 1
  }
}

type Short = List<Action> where it.size <= 8
type FewPages = Int where 0 <= it < 12

test "damaged pages are reported, or change nothing that's read" (
  actions: Short,
  in_journal: FewPages,
  in_volume: FewPages,
  from_end: FewPages,
) {
  store.create("s", 0s)
  for step, action in actions { _ = attempt(action, step, :no_fault) }
  recorded = observe()

  for (file, count) in [("s/journal", in_journal), ("s/pages", in_volume)] {
    first = max(Fs.files[file].size / page_size - from_end, 0)
    garble(file, first, first + count)
  }

  expect (observe() catch damage.Damage(_) { recorded }) == recorded
}

// The entry with this number, read from the journal's bytes by position alone.
fn logged_at(file: [u8], first_number: Size, number: Size) -> entries.Entry? {
  start = (number - first_number + 1) * page_size
  bytes.try_decode<entries.Entry>(try pages.unseal(number, file[start..].first_items(page_size)))
}

test "after a kill or a power cut, the report matches what recovery did" (
  actions: Short,
  last: Action,
  delay: Delay,
  seed: u8?,
) {
  Disk.garbles_torn_writes = true
  store.create("s", 0s)
  for step, action in actions { _ = attempt(action, step, :no_fault) }
  (before, first_own) =
    (observe(), journal_file.load(io.Folder.open_to_read("s")).emptied().number_at(0))
  _ = attempt(last, actions.size, if seed is some(n) { :power_cut(delay, n) } else { :kill(delay) })

  (file, first_number) =
    (copy Fs.files["s/journal"], journal_file.load(io.Folder.open_to_read("s")).number_at(0))
  var text = "", writes = List<(Int, List<u8>)>()
  earlier_writes = Disk.write_at.calls.size
  store.recover("s", 0s, journal => {
    text = report.describe(journal)
    for call in Disk.write_at.calls[earlier_writes..] {
      is_new_copy_of_journal = call.args.data.starts_with(file[..page_size])
      if not is_new_copy_of_journal { writes.push((call.args.at, call.args.data)) }
    }
  })

  // The entries that it calls replayed are the pages that were written.
  var replayed = List<(Int, List<u8>)>(), mentioned = List<Int>()
  for line in text.lines() {
    (digits, some(rest)) = (line.strip_prefix("  entry ") else continue).cut(':') else continue
    number = digits.to_int() else panic("an entry has a number")
    mentioned.push(number)
    if rest.starts_with(" replayed") {
      some(:image(image)) = logged_at(file, first_number, number) else panic("it's no image")
      expect rest.ends_with(" page {image.page}")
      replayed.push((image.page * page_size, image.sealed()))
    }
  }

  expect writes == replayed
  expect text.ends_with("{writes.size} replayed, {text.count(": skipped")} skipped")

  // No image, cancellation or unreadable page is left out.
  for number in first_number..first_number + file.size.ceil_div(page_size) - 1 {
    if logged_at(file, first_number, number) is none | some(:image(_) | :cancel(_)) {
      expect mentioned.count(each => each == number) == 1
    }
  }

  // A change that it says never committed has had no effect, and one that committed has.
  if text.contains("(never committed)") {
    expect observe() == before
  } else if text.contains("entry {first_own + 1}: ") and not text.contains("torn end") {
    expect observe() == after(before, last, actions.size)
  }
}

fn count_reports(journal_limit: Size) -> Int {
  var count = 0
  _ = Store.open_to_change("s", 0s, _ => { count += 1 }, journal_limit)
  count
}

test "the next change reports a kill once, if that left anything in the journal" {
  store.create("s", 0s)
  perform(:import(:a, :short), 0)
  size_before = Fs.files["s/journal"].size
  _ = attempt(:import(:b, :long), 1, :kill(each(0..max_delay)))

  // A whole import adds its start, two images, its commit and its settled entry.
  added = (Fs.files["s/journal"].size - size_before) / page_size
  expect count_reports(journal_limit: 256) == if added is 0 | 5 { 0 } else { 1 }
  expect count_reports(journal_limit: 256) == 0
}

test "a torn end alone is reported, and a routine replay isn't" {
  is_torn = each(false, true)
  store.create("s", 0s)
  perform(:import(:a, :short), 0)
  if is_torn { Fs.files["s/journal"].extend("torn") }

  expect count_reports(journal_limit: 5) == if is_torn { 1 } else { 0 }
  expect Fs.files["s/journal"].size == page_size
}

// A commit whose sync failed reads back until the system drops it from its cache. By then an export
// may be playing its sound, which is in pages that look free again.
test "a lost commit's pages aren't reused while a reader is still playing them" {
  run_as_written()
  store.create("s", 0s)
  if attempt(:import(:a, :long), 0, :disk_error(each(0..14))) is not :in_doubt { return }
  is_export = each(true, false)
  player = if is_export { Store.open_to_export("s", 0s, "a") } else { Store.open_to_check("s", 0s) }
  recording = player.catalog.find("a") else return
  Disk.drop_cache()

  is_lost = not observe().has("a")
  for action in [Action.recover, :import(:b, :longer)] {
    expect attempt(action, 1, :no_fault) == if is_lost { :refused } else { :done }
  }

  var sound = List<u8>()
  playback.play(player.volume, recording, piece => sound.extend(piece))
  expect sound == sound_for(0, :long)

  _ = take player
  expect attempt(:import(:c, :longer), 2, :no_fault) is :done
}

// A `record` that saves `per_round` pieces of this size each time that its turn comes.
data Channel { piece_size: Size, per_round: Int }
  where 1000 <= piece_size <= 20_000, 1 <= per_round <= 2

fn go_live(name: Name) -> Volume {
  _ = start_recording(open_store(), name)
  mark_live(name)
}

// Has the feeds "0", "1" and so on take turns, and adds what they save to the model.
fn record_rounds(channels: [Channel], rounds: Int, edit model: Model) {
  for round in 0..rounds {
    for number, channel in channels {
      piece = List.filled(channel.piece_size, u8.wrap(4 * round + number))
      for _ in 0..channel.per_round {
        _ = save_piece(open_store(), "{number}", piece)
        model.get_or_insert("{number}", []).extend(piece)
      }
    }
  }
}

fn count_extents() -> Int {
  Store.open_to_read("s", 0s).catalog.recordings().sum(recording => recording.extents.size)
}

type Channels = List<Channel> where 1 <= it.size <= 3

test "however feeds take turns, twice the saves add few extents, and little space is unused" (
  channels: Channels,
  has_gap: Bool,
) {
  run_as_written()
  set_time_limit(120s)
  var model = prepare(:blank)
  if has_gap {
    for action in [Action.import(:a, :chunks), :import(:b, :short), :delete(:a)] {
      perform(action, 0)
    }

    model["b"] = sound_for(0, :short)
  }

  size_before = Fs.files["s/pages"].size
  _marks = List.filled_by(channels.size, number => go_live("{number}"))
  record_rounds(channels, 40, edit model)
  halfway = count_extents()
  record_rounds(channels, 40, edit model)
  expect count_extents() - halfway <= 5 * channels.size

  needed = page_size + model.values().sum(sound => sound.size.round_up(page_size) + page_size)
  expect Fs.files["s/pages"].size <= max(size_before, needed * 5 / 4)
  expect observe() == model
}

// "0" ends the store, and has a room of four pages when "1" next needs a page.
fn start_two_feeds() -> (Model, List<Volume>) {
  var model = Model()
  live = List.filled_by(2, number => go_live("{number}"))
  for (name, page_count) in [("1", 1), ("0", 1), ("0", 31)] {
    piece = List.filled(page_count * page_size, u8(page_count))
    _ = save_piece(open_store(), name, piece)
    model.get_or_insert(name, []).extend(piece)
  }

  (model, live)
}

fn count_pages() -> Int { Fs.files["s/pages"].size / page_size }

test "only a feed leaves room, and only for another that's live" {
  run_as_written()
  store.create("s", 0s)
  var (_, live) = start_two_feeds()
  before = count_pages()
  match each("live", "ended", "extension") {
    "live" => {
      _ = save_piece(open_store(), "1", "more")
      expect count_pages() == before + 5

      // An import takes the lowest free pages as ever.
      perform(:import(:a, :long), 0)
      expect count_pages() == before + 5
    }
    "ended" => {
      _ = live.remove(0)
      _ = save_piece(open_store(), "1", "more")
      expect count_pages() == before + 1
    }
    else => {
      _ = live.remove(1)
      Fs.files["in"] = copy "more".bytes
      var source = io.reader("in")
      extend_recording(open_store(), "1", edit source)
      expect count_pages() == before + 1
    }
  }
}

test "on a disk that's nearly full, no save fails while a page is free or can be added" {
  run_as_written()
  (spare, has_size_limit) = (each(0..12), each(false, true))
  store.create("s", 0s)
  var (model, _live) = start_two_feeds()
  limit = count_pages() + spare
  if has_size_limit { Disk.max_file_size = limit * page_size }

  for step in 0..=spare {
    if has_size_limit {
      store.recover("s", 0s, _ => {})
    }

    opened = open_store()

    // The change's first entry takes a page too. The others come out of the reserve.
    if not has_size_limit { Disk.free_bytes = (limit - count_pages() + 1) * page_size }
    piece = sound_for(step, :page)
    if step == spare {
      expect save_piece(opened, "1", piece) fails io.Error { reason: :full | :too_large, .. }
    } else {
      _ = save_piece(opened, "1", piece)
      model["1"].extend(piece)
    }
  }

  expect observe() == model
}
