// A pointer page that's damaged, or a sector that the disk can't read, costs only its own
// recording.
import server/scenarios { CommandResult, main_host, read_file_bytes, run_command, write_file }
import ../bookkeeping { Contents, DirectoryPage, Image, PointerPage, extents_per_page }
import ../entries { Entry }
import ../journal { journal_of }
import ../main { with_store }
import ../pages { Extent, Page, page_size }
import ../recording { Recording }
import ./helpers {
  bad_pointers, bytes_of, expect_recordings, failure, flip_bit, import_three, read_folder,
}

test "a bad pointer page costs only its own recording" with scenarios {
  with_store(() => {
    import_three()
    _ = run_command("s recover")
    flip_bit("s/pages", 4 * page_size + 7)

    expect run_command("s list") == CommandResult { stdout: "10\ta\n10\tb\n10\tc\n" }
    expect run_command("s export a") == CommandResult { stdout: "this is a\n" }
    expect run_command("s export b") == bad_pointers("b")
    expect run_command("s check") == CommandResult {
      ..failure(4, "the store is damaged: the check failed for 1 of its recordings"),
      stdout: "ok\ta\ndamaged\tb\nok\tc\n",
    }

    expect run_command("s delete b") == CommandResult {}
    expect run_command("s check") == CommandResult { stdout: "ok\ta\nok\tc\n" }
    expect run_command("s export c") == CommandResult { stdout: "this is c\n" }
  })
}

test "a recording whose bookkeeping is in the journal only needs its sound" with scenarios {
  with_store(() => {
    _ = run_command("s import b -", input: "jingle\n")
    _ = run_command("s recover")
    _ = run_command("s import c -", input: "news\n")
    write_file("s/pages", (".".repeat(3 * page_size) + "news\n").pad_end(5 * page_size, '.'))

    expect run_command("s export c") == CommandResult { stdout: "news\n" }
    expect run_command("s check")
      is CommandResult { exit_code: 4, stdout: "damaged\tb\nok\tc\n", .. }
    expect run_command("s delete b") == CommandResult {}
  })
}

// Runs the command again and again, with each of its calls to the disk failing in turn. A command
// reads each sector once, so that includes every sector that could be unreadable.
fn with_each_call_failing(line: Str) -> List<CommandResult> {
  var outcomes = List<CommandResult>()
  loop {
    main_host().edit_disk((edit disk) => { disk.failing_calls = [outcomes.size] })
    outcome = run_command(line)
    unused = main_host().edit_disk((edit disk) => replace(edit disk.failing_calls, []))
    if not unused.is_empty() { return outcomes }
    outcomes.push(outcome)
  }
}

test "check goes on past a sector that the disk can't read" with scenarios {
  with_store(() => {
    import_three()
    _ = run_command("s recover")
    outcomes = with_each_call_failing("s check").map(each => (each.exit_code, each.stdout))

    // Once for its sound, and once for its pointer page.
    expect outcomes.count(each => each == (4, "ok\ta\ndamaged\tb\nok\tc\n")) == 2
  })
}

test "an unreadable sector of one recording never keeps a reader from the others" with scenarios {
  with_store(() => {
    // These are the calls that any store needs, as far as its directory.
    list_count = with_each_call_failing("s list").count(outcome => outcome.exit_code != 0)
    shared_count = list_count - 1  // A list also looks for live recordings.
    import_three()
    _ = run_command("s recover")

    listed = with_each_call_failing("s list").filter(outcome => outcome != run_command("s list"))
    expect listed.map(outcome => outcome.exit_code) == List.filled(list_count, 3)

    checked = with_each_call_failing("s check").filter(outcome => outcome.exit_code != 0)
    verdicts: List<Text> = [
      "damaged\ta\nok\tb\nok\tc\n", "ok\ta\ndamaged\tb\nok\tc\n", "ok\ta\nok\tb\ndamaged\tc\n",
    ]

    // Between the pointer pages and the sound, it makes its mark.
    expect checked[shared_count..].map(outcome => outcome.stdout) == verdicts + [""] + verdicts
    expect checked[shared_count..].map(outcome => outcome.exit_code) == [4, 4, 4, 3, 4, 4, 4]

    // An export also needs its own pointer page, its mark, and then its own sound.
    for name in ["a", "b", "c"] {
      exported = with_each_call_failing("s export {name}")
        .filter(outcome => outcome != CommandResult { stdout: "this is {name}\n" })
      expect exported[shared_count] == bad_pointers(name)
      expect exported[shared_count + 1..].map(outcome => outcome.exit_code) == [3, 3]
    }
  })
}

test "a recording whose pointer page is unreadable can be deleted" with scenarios {
  with_store(() => {
    import_three()
    _ = run_command("s recover")
    call = with_each_call_failing("s delete missing").find(bad_pointers("b"))
      else panic("b is never lost")
    for (line, outcome) in [("s delete a", bad_pointers("b")), ("s delete b", CommandResult {})] {
      main_host().edit_disk((edit disk) => { disk.failing_calls = [call] })
      expect run_command(line) == outcome
    }

    expect run_command("s check") == CommandResult { stdout: "ok\ta\nok\tc\n" }
  })
}

// Gives the store a recording `a` in the odd pages, with its pointers in pages 2 and 4. Then come
// `b` and `c`, with theirs in pages 8 and 12. Returns the sound of each.
fn prepare_pointer_pages() -> Map<Text, Text> {
  long = "so long ".repeat((extents_per_page + 1) * page_size / 8)
  var recording = Recording { id: 1, name: "a", pointer_pages: [2, 4] }
  var volume = bytes_of("s/pages")
  for page in long.bytes.chunks(page_size) {
    recording.add_sound(Extent.of_page(volume.size / page_size), page)
    volume.extend(page)
    volume.grow_by(page_size, 0)
  }

  directory = DirectoryPage { listings: [recording.listing()], next: none }
  var logged: List<Entry> = [:begin("import a")]
  for image in recording.pointer_images() { logged.push(:image(image)) }
  logged.push(:image(Image { page: 0, contents: :directory(directory) }))
  logged.push(:commit(volume.size / page_size))
  write_file("s/pages", volume)
  write_file("s/journal", journal_of(logged).encode())

  _ = run_command("s import b -", input: "jingle")
  _ = run_command("s import c -", input: "news")
  expect run_command("s recover").exit_code == 0
  Map.of_pairs([("a", long), ("b", "jingle"), ("c", "news")])
}

table Pointers | owner: Str | page: Page {
  first_of_a   | "a"        | 2
  second_of_a  | "a"        | 4
  only_of_b    | "b"        | 8
  only_of_c    | "c"        | 12
}

type InPage = Int where 0 <= it < page_size

// The last three have a good checksum, and the last two lay claim to other recordings' pages.
type Flaw = flipped_bit(InPage) | zeros | wrong_kind | too_long | leads_to(Pointers)

fn overwrite_page(page: Page, bytes: [u8]) {
  volume = bytes_of("s/pages")
  write_file("s/pages", concat([
    volume[..page * page_size],
    bytes,
    volume[(page + 1) * page_size..],
  ]))
}

fn spoil(page: Page, flaw: Flaw) {
  contents: Contents = match flaw {
    :flipped_bit(at) => return flip_bit("s/pages", page * page_size + at)
    :zeros => return overwrite_page(page, List.filled(page_size, u8(0)))
    :wrong_kind => bookkeeping.empty_root().contents
    :too_long => :pointers(PointerPage { extents: [Extent { start: 0, end: 300 }], next: none })
    :leads_to(other) => :pointers(PointerPage { extents: [Extent.of_page(10)], next: other.page })
  }

  overwrite_page(page, Image { page, contents }.sealed())
}

test "whichever pointer pages are bad, only their recordings are lost, and each can be deleted" (
  flaws: Map<Pointers, Flaw>,
  was_interrupted: Bool,
) with scenarios {
  set_time_limit(120s)
  with_store(() => {
    var sounds = prepare_pointer_pages(), lost = List<Text>()
    expect run_command("s import d -", input: "weather") == CommandResult {}
    sounds["d"] = "weather"
    if was_interrupted {
      journal = bytes_of("s/journal")
      write_file("s/journal", journal[..journal.size - page_size])
    }

    for pointers, flaw in flaws {
      spoil(pointers.page, flaw)
      lost.push_unique(pointers.owner)
    }

    for done, name in lost {
      expect_recordings(sounds, lost[done..])
      files = read_folder()
      for line in [
        "recover",
        "recover --dry-run",
        "import e -",
        "extend {name} -",
        "extend d -",
        "delete d",
        "rename {name} e",
        "rename d e",
      ] {
        expect lost[done..].map(each => bad_pointers(each)).has(run_command("s {line}"))
      }

      expect read_folder() == files
      deleted = run_command("s delete {name}")
      expect deleted.exit_code == 0
      expect deleted.stderr.contains("recovered") == (was_interrupted and done == 0)
      _ = sounds.swap_remove(name)
    }

    // This takes every page that should be free, with two of them at most for its pointers.
    size = bytes_of("s/pages").size
    used = 1 + sounds.keys().sum(name => if name == "a" { extents_per_page + 3 } else { 2 })
    sounds["e"] = "e".repeat(size - (used + 2) * page_size)
    expect run_command("s import e -", input: sounds["e"]).exit_code == 0
    expect read_file_bytes("s/pages")?.size == size
    expect run_command("s recover").exit_code == 0
    expect_recordings(sounds, [])
  })
}
