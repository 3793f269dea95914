// What the end-to-end tests of several subjects share. Each of those tests runs in `with_store`,
// from src/main.tests, and has a store in the folder s.
import codec
import file_details
import io
import sim
import server/scenarios {
  CommandResult, HostProcess, main_host, read_file_bytes, run_command, start_command, wait,
  write_file,
}
import ../damage { Damage }
import ../pages { page_size }
import ../recording { Recording }
import ../store { Refusal, Store }

pub fn failure(exit_code: Int, message: Str) -> CommandResult {
  CommandResult { exit_code, stderr: "reel: {message}\n" }
}

pub fn bad_pointers(name: Str) -> CommandResult {
  failure(
    4,
    "the store is damaged: a pointer page of {name} is bad, so that recording can only be deleted",
  )
}

// Text in which no two pages are alike.
pub fn sound(tag: Str, size: Size) -> Text {
  var text = ""
  while text.size < size { text.add("{tag}{text.size} ") }
  text.truncate(size)
  text
}

// Runs code of the test's own on the simulated machine, where it has to succeed.
pub fn on_host<T: Owned>(action: fn() -> T fails io.Error | Refusal | Damage) -> T {
  main_host().run_function(() => action() catch e { panic("{e}") })
}

pub fn bytes_of(path: Str) -> List<u8> { read_file_bytes(path) else panic("{path} is missing") }

pub fn names_in(folder: Path) -> List<Text> { on_host(() => io.list_names(folder)) }

// The name and the bytes of every file in the store's folder.
pub fn read_folder(folder: Path = "s") -> List<(Text, List<u8>)> {
  on_host(() => io.list_names(folder).map(name => (name, io.read("{folder}/{name}"))))
}

// The files that hold a store's data, which are all but its reserve.
pub const store_files: List<Text> = ["pages", "journal", "confirmed"]

pub fn read_recordings() -> List<Recording> {
  on_host(() => Store.open_to_read("s", 0s).recordings_by_name())
}

// Expects that the store has just these recordings, and that all but the `lost` ones play.
pub fn expect_recordings(sounds: Map<Text, Text>, lost: [Text]) {
  var listed = "", verdicts = ""
  for name in sounds.keys().sorted() {
    listed.add("{sounds[name].size}\t{name}\n")
    verdicts.add(if lost.has(name) { "damaged\t{name}\n" } else { "ok\t{name}\n" })
    expect run_command("s export {name}")
      == if lost.has(name) { bad_pointers(name) } else { CommandResult { stdout: sounds[name] } }
  }

  expect run_command("s list") == CommandResult { stdout: listed }
  checked = run_command("s check")
  expect (checked.stdout, checked.exit_code) == (verdicts, if lost.is_empty() { 0 } else { 4 })
}

pub fn flip_bit(path: Str, at: Int) {
  var contents = bytes_of(path)
  contents[at] ^= 1
  write_file(path, contents)
}

// The next change will recover the store.
pub fn tear_journal(folder: Str) {
  journal = bytes_of("{folder}/journal")
  write_file("{folder}/journal", concat([journal, "torn"]))
}

pub fn make_link(at: Path, to: Path) { on_host(() => file_details.make_symlink(to, at)) }

pub fn import_three() {
  for name in ["a", "b", "c"] {
    expect run_command("s import {name} -", input: "this is {name}\n") == CommandResult {}
  }
}

// Leaves the recording `kept`, and a gap whose last page has an image in the journal. The file `in`
// is long enough to fill that gap and grow the store.
pub fn prepare_gap() {
  _ = run_command("s import old -", input: "jingle")
  _ = run_command("s import kept -", input: "news")
  expect run_command("s delete old") == CommandResult {}
  write_file("in", sound("new", 3 * page_size))
}

pub table Writer | arguments: Str {
  import         | "s import new in"
  extend         | "s extend kept in"
  rename         | "s rename kept new"
  delete         | "s delete kept"
  recover        | "s recover"
}

pub const reads: List<Text> = ["s list", "s check", "s export kept", "s export new"]

fn page_of(hex: Str) -> List<u8> {
  var page = codec.from_hex(hex) else panic("it's hex")
  page.grow_to(page_size, 0)
  page
}

// A build from before recordings had ids wrote these pages. `show` holds "jingle", and `other` is
// empty.
pub fn stage_older_store() {
  root = page_of(
    "c367d35e2800c11924825ed150e5e0a204df30578f87abfcfa4473686f77021bb417b9ad06456f74686572e00000"
  )
  pointers = page_of("aa8103e01100c1578f82805b5ed1a102241ff4610201e0")
  write_file("s/pages", concat([root, page_of(codec.hex("jingle")), pointers]))
  write_file("s/journal", page_of("26012ae7070082b81a5e990a03"))
}

pub table Step | arguments: Str {
  import_a     | "import a in"
  import_b     | "import b in"
  extend_a     | "extend a in"
  delete_a     | "delete a"
  delete_b     | "delete b"
  rename_a     | "rename a b"
  recover      | "recover"
}

pub type Steps = List<Step> where it.size <= 6

pub fn set_free_bytes(count: Size) {
  main_host().edit_disk((edit disk) => { disk.free_bytes = count })
}

// Other files take every free byte first.
pub fn run_on_full_disk(line: Str) -> CommandResult {
  set_free_bytes(0)
  run_command(line)
}

// Gives a `record` more of its feed, and time to save it.
pub fn feed(recorder: HostProcess, text: Str) {
  recorder.type_text(text)
  wait(1s)
}

// Starts an import, which has the store until its input is closed.
pub fn hold_store(name: Str) -> HostProcess {
  importer = start_command("s import {name} -")
  wait(1s)
  importer
}

// Takes the store's lock as a reader or a copy does, until the result is dropped.
pub fn share_store() -> io.Lock { on_host(() => io.lock("s/", shared: true)) }

// Runs the command, and stops it for `meanwhile` just before its file operation with this number.
// Any that's already running stops too. The second result is none if there's no such operation.
pub fn with_pause<T: Owned>(
  line: Str,
  operation: Int,
  meanwhile: concurrent fn() -> T,
) -> (CommandResult, T?) {
  sim.pause_at_file_operation(operation, 1h, () => run_command(line), _ => meanwhile())
}

// Runs `meanwhile` while the command is stopped at its last read of sound.
pub fn while_playing(line: Str, meanwhile: concurrent fn()) -> CommandResult {
  var count = 0
  while with_pause(line, count + 1, () => true).1 is not none { count += 1 }
  with_pause(line, count, meanwhile).0
}
