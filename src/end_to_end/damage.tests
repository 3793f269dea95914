// Stores whose files are damaged, missing or badly copied. Bad pointer pages are in
// bad_pointers.tests.
import server/scenarios {
  CommandResult, main_host, read_file_bytes, remove_file, run_command, write_file,
}
import ../main { with_store }
import ../pages { page_size }
import ./helpers {
  Step, Steps, bytes_of, failure, flip_bit, import_three, read_folder, sound, store_files,
}

test "damaged sound is reported, and the other recordings are still good" with scenarios {
  with_store(() => {
    _ = run_command("s import a -", input: "jingle")
    _ = run_command("s import b -", input: "news")
    expect run_command("s check") == CommandResult { stdout: "ok\ta\nok\tb\n" }

    flip_bit("s/pages", page_size)
    expect run_command("s check") == CommandResult {
      ..failure(4, "the store is damaged: the check failed for 1 of its recordings"),
      stdout: "damaged\ta\nok\tb\n",
    }

    expect run_command("s export a").exit_code == 4
    expect run_command("s export b") == CommandResult { stdout: "news" }
  })
}

// Every command but `init`, for a store that has the recording `on`, and none called `new`.
fn every_command(on: Str) -> List<Text> {
  [
    "list",
    "check",
    "export {on}",
    "recover",
    "recover --dry-run",
    "import new -",
    "extend {on} -",
    "record new -",
    "record {on} - --resume",
    "rename {on} new",
    "delete {on}",
  ]
}

test "a damaged cancellation stops every command, and nothing is written" with scenarios {
  command = each(every_command(on: "b"))
  with_store(() => {
    _ = run_command("s import a -", input: "jingle")
    _ = run_command("s delete a")
    _ = run_command("s import b -", input: sound("b", 2 * page_size))
    flip_bit("s/journal", 11 * page_size)

    before = (read_file_bytes("s/pages"), read_file_bytes("s/journal"))
    expect run_command("s {command}")
      == failure(4, "the store is damaged: journal entry 11 isn't valid")
    expect (read_file_bytes("s/pages"), read_file_bytes("s/journal")) == before
  })
}

test "damage across the last commit and its settled entry isn't taken for a crash" with scenarios {
  command = each(every_command(on: "a"))
  with_store(() => {
    _ = run_command("s import a -", input: "jingle")
    _ = run_command("s import b -", input: "news")
    flip_bit("s/journal", 10 * page_size - 1)
    flip_bit("s/journal", 10 * page_size)

    before = (read_file_bytes("s/pages"), read_file_bytes("s/journal"))
    expect run_command("s {command}")
      == failure(4, "the store is damaged: journal entry 9 isn't valid")
    expect (read_file_bytes("s/pages"), read_file_bytes("s/journal")) == before
  })
}

test "a damaged commit is reported even if a power cut took its settled entry" with scenarios {
  with_store(() => {
    _ = run_command("s import a -", input: "jingle")
    main_host().edit_disk((edit disk) => disk.restart(0))
    expect read_file_bytes("s/journal")?.size == 5 * page_size

    flip_bit("s/journal", 4 * page_size)
    expect run_command("s list") == failure(4, "the store is damaged: journal entry 4 isn't valid")
  })
}

test "an older copy of the journal is damage" with scenarios {
  with_store(() => {
    _ = run_command("s import a -", input: "jingle")
    older = bytes_of("s/journal")
    _ = run_command("s recover")
    _ = run_command("s import b -", input: "news")
    write_file("s/journal", older)
    expect run_command("s list") == failure(4, "the store is damaged: journal entry 6 isn't valid")
  })
}

test "an empty file in the place of confirmed opens the store again" with scenarios {
  with_store(() => {
    _ = run_command("s import a -", input: "jingle")
    remove_file("s/confirmed")
    expect run_command("s list").exit_code == 4

    write_file("s/confirmed", "")
    expect run_command("s list") == CommandResult { stdout: "6\ta\n" }
    expect run_command("s delete a") == CommandResult {}
    expect read_file_bytes("s/confirmed")?.size == 8
  })
}

test "a missing confirmed is named even if the other files are junk" with scenarios {
  with_store(() => {
    write_file("junk/journal", "x")
    write_file("junk/pages", "x")
    expect run_command("junk list")
      == failure(4, "the store is damaged: the file called confirmed is missing")
  })
}

test "losing confirmed doesn't make a damaged commit pass for a crash" with scenarios {
  with_store(() => {
    import_three()
    remove_file("s/confirmed")
    flip_bit("s/journal", 14 * page_size)
    flip_bit("s/journal", 15 * page_size)

    before = (read_file_bytes("s/pages"), read_file_bytes("s/journal"))
    expect run_command(each("s check", "s recover"))
      == failure(4, "the store is damaged: the file called confirmed is missing")
    expect (read_file_bytes("s/pages"), read_file_bytes("s/journal")) == before
  })
}

test "a damaged directory page stops every command" with scenarios {
  command = each(every_command(on: "a"))
  with_store(() => {
    _ = run_command("s import a -", input: "jingle")
    _ = run_command("s recover")
    flip_bit("s/pages", 7)

    files = read_folder()
    expect run_command("s {command}")
      == failure(4, "the store is damaged: bookkeeping page 0 isn't valid")
    expect read_folder() == files
  })
}

test "a volume that has lost its end isn't changed" with scenarios {
  with_store(() => {
    blank = bytes_of("s/pages")
    _ = run_command("s import a -", input: "jingle")
    write_file("s/pages", blank)
    expect run_command(each("s export a", "s import b -", "s recover"))
      == failure(4, "the store is damaged: the file of pages is too short")
  })
}

test "check and a dry run notice a lost end that holds no sound" with scenarios {
  with_store(() => {
    _ = run_command("s import a -", input: "jingle")
    volume = bytes_of("s/pages")
    write_file("s/pages", volume[..2 * page_size])

    too_short = failure(4, "the store is damaged: the file of pages is too short")
    expect run_command("s check") == CommandResult { ..too_short, stdout: "ok\ta\n" }
    expect run_command("s recover --dry-run") == too_short
    expect run_command("s recover") == too_short
  })
}

// A backup gets these files if it copies the journal before an import, and the pages after it.
test "sound that's past the end of an older journal isn't cut off" with scenarios {
  command = each("recover", "import b -", "extend a -", "delete a", "delete missing", "rename a b")
  with_store(() => {
    older = bytes_of("s/journal")
    _ = run_command("s import a -", input: "jingle")
    _ = run_command("s recover")
    write_file("s/journal", older)
    write_file("s/confirmed", "")

    outcome = run_command("s {command}")
    expect run_command("s export a") == CommandResult { stdout: "jingle" }
    expect outcome
      == failure(4, "the store is damaged: a page has two owners, or is past the end of the store")
  })
}

// A copy of one file, made `age` steps ago, that has lost this many half pages from its end.
data BadCopy { age: Int, lost: Int } where 0 <= age <= 6, 0 <= lost <= 4

fn read_store() -> List<List<u8>> { store_files.map(name => bytes_of("s/{name}")) }

// Takes the steps, and then puts one of the copies in the place of each of the store's files.
fn restore_badly(steps: Steps, copies: [BadCopy; 3]) {
  var history: List<List<List<u8>>> = [read_store()]
  for number, step in steps {
    write_file("in", sound("{number}", (number + 1) * 3000))
    _ = run_command("s {step.arguments}")
    history.push(read_store())
  }

  for at, bad in copies {
    file = history[max(steps.size - bad.age, 0)][at]
    write_file("s/{store_files[at]}", file[..max(file.size - bad.lost * page_size / 2, 0)])
  }
}

test "however a store was copied, check and a dry run tell what a write will do" (
  steps: Steps,
  copies: [BadCopy; 3],
) with scenarios {
  with_store(() => {
    restore_badly(steps, copies)
    (files, exports) = (read_store(), ["s export a", "s export b"].map(line => run_command(line)))
    (checked, dry_run) = (run_command("s check"), run_command("s recover --dry-run"))

    recovered = run_command("s recover")
    if recovered.exit_code == 0 {
      expect dry_run.stdout == "{recovered.stdout}This was a dry run, so nothing was written.\n"
      expect run_command("s check") == checked
      expect run_command("s import new -", input: "news") == CommandResult {}
    } else {
      expect recovered.exit_code == 4 and checked.exit_code == 4
      expect dry_run == recovered
      expect run_command("s import new -", input: "news") == recovered
      expect read_store() == files
    }

    // Either way, what could be played before still can.
    for at, line in ["s export a", "s export b"] {
      if exports[at].exit_code == 0 { expect run_command(line) == exports[at] }
    }
  })
}

test "without confirmed, every command refuses the store, whatever state it's in" (
  steps: Steps,
  copies: [BadCopy; 3],
  has_lost_pages: Bool,
) with scenarios {
  with_store(() => {
    restore_badly(steps, copies)
    write_file("in", "news")
    remove_file("s/confirmed")
    if has_lost_pages { remove_file("s/pages") }

    files = read_folder()
    for line in Step.all.map(step => Text(step.arguments)) + every_command(on: "a") {
      expect run_command("s {line}")
        == failure(4, "the store is damaged: the file called confirmed is missing")
    }

    expect run_command("s init") == failure(1, "that folder already has a store's files")
    expect read_folder() == files
  })
}
