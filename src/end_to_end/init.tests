// Making a store, and folders that have none.
import server/scenarios {
  CommandResult, check_all_or_nothing, read_file_bytes, remove_file, run_command, write_file,
}
import ../main { with_store }
import ../pages { page_size }
import ./helpers { failure, names_in, reads, run_on_full_disk, set_free_bytes }

test "a new store is empty" with scenarios {
  with_store(() => { expect run_command("s list") == CommandResult {} })
}

test "a folder without a store is refused" with scenarios {
  with_store(() => {
    write_file("other/notes", "")
    expect run_command("missing list") == failure(1, "there's no store in that folder")
    expect run_command("other list") == failure(1, "there's no store in that folder")
  })
}

test "init never overwrites a store, even one that has lost its journal" with scenarios {
  with_store(() => {
    expect run_command("s init") == failure(1, "that folder already has a store's files")
    remove_file("s/journal")
    write_file("s/pages", "sound")
    expect run_command("s init") == failure(1, "that folder already has a store's files")
    expect read_file_bytes("s/pages") == copy "sound".bytes
  })
}

test "init doesn't empty someone else's file called confirmed" with scenarios {
  with_store(() => {
    write_file("bookings/confirmed", "Monday's guests")
    outcome = run_command("bookings init")
    expect read_file_bytes("bookings/confirmed") == copy "Monday's guests".bytes
    expect outcome == failure(1, "that folder already has a store's files")
  })
}

type NotBlank = List<u8> where it.any(byte => byte != 0)

// The names come from a store that's been used, so a file that's added later is covered too.
test "init leaves a folder alone if any file that a store needs holds something" (data: NotBlank)
    with scenarios {
  contents = List.filled(each(0, 20 * page_size), u8(0)) + data
  with_store(() => {
    _ = run_command("s import a -", input: "jingle")
    for name in names_in("s") {
      write_file("with-{name}/{name}", contents)
      expect run_command("with-{name} init")
        == failure(1, "that folder already has a store's files")
      expect names_in("./with-{name}") == [name]
      expect read_file_bytes("with-{name}/{name}") == contents
    }
  })
}

test "init finishes a store that was half made" with scenarios {
  with_store(() => {
    remove_file("s/journal")
    expect run_command("s init") == CommandResult {}
    expect run_command("s list") == CommandResult {}
  })
}

test "init forgets what an earlier store confirmed" with scenarios {
  with_store(() => {
    _ = run_command("s import a -", input: "jingle")
    remove_file("s/journal")
    remove_file("s/pages")
    expect run_command("s init") == CommandResult {}
    expect run_command("s list") == CommandResult {}
  })
}

// If init finds the disk full, the store is whole without its reserve. The next test covers that
// file.
test "whatever fails, init makes a whole store or none" with scenarios {
  with_store(() => {
    check_all_or_nothing("other init", reads: ["other list"], ignored_files: ["other/reserve"])
  })
}

test "whatever fails in init, the store has its whole reserve after its first change"
    with scenarios {
  with_store(() => {
    init = simulate(() => run_command("other init"))
    var change = run_command("other import a -")
    if init.exit_code != 0 and change == failure(1, "there's no store in that folder") {
      expect run_command("other init") == CommandResult {}
      change = run_command("other import a -")
    }

    expect change == CommandResult {}
    expect read_file_bytes("other/reserve")?.size == 4_194_304

    // A late power cut can make this report a recovery.
    expect run_on_full_disk("other delete a").exit_code == 0
    expect run_command("other list") == CommandResult {}
  })
}

test "init makes the reserve if all of it fits, and a store either way" with scenarios {
  (free_bytes, reserved) = each((8_000_000, some(4_194_304)), (100 * page_size, none))
  with_store(() => {
    set_free_bytes(free_bytes)
    expect run_command("other init") == CommandResult {}
    expect run_command("other list") == CommandResult {}
    expect read_file_bytes("other/reserve")?.size == reserved
  })
}
