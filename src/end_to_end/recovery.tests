// Replays, cancellations and their reports, and changes that a fault cuts short.
import io
import server/scenarios {
  CommandResult, check_all_or_nothing, main_host, power_loss, read_file_bytes, run_command,
  set_disk_fault, start_command, wait, write_file,
}
import ../bookkeeping { DirectoryPage, Image, Listing, PointerPage }
import ../entries { Entry }
import ../journal { journal_of }
import ../main { with_store }
import ../pages { Extent, page_size }
import ./helpers { Writer, bytes_of, failure, prepare_gap, reads, sound, store_files }

// Gives the store a recording in page 1, whose bookkeeping is only in the journal, as a kill just
// after its commit would. `earlier` are entries that come before that bookkeeping.
fn stage_recording(earlier: List<Entry>) {
  root = bytes_of("s/pages")
  write_file("s/pages", root + List.filled(page_size, u8('x')) + List.filled(page_size, u8(0)))

  pointers = PointerPage { extents: [Extent.of_page(1)], next: none }
  listing = Listing { name: "a", size: page_size, checksum: 0, pointers: 2 }
  directory = DirectoryPage { listings: [listing], next: none }
  var logged: List<Entry> = [:begin("import a")]
  logged.append(earlier)
  logged.push(:image(Image { page: 2, contents: :pointers(pointers) }))
  logged.push(:image(Image { page: 0, contents: :directory(directory) }))
  logged.push(:commit(3))
  write_file("s/journal", journal_of(logged).encode())
}

test "recovery replays a committed change once, and readers see it even before" with scenarios {
  with_store(() => {
    stage_recording([])
    replay = """
      import a (committed)
        entry 2: replayed pointer page 2
        entry 3: replayed directory page 0
      2 replayed, 0 skipped
      """
    expect run_command("s list").stdout == "4096\ta\n"
    expect run_command("s recover --dry-run").stdout
      == "{replay}\nThis was a dry run, so nothing was written.\n"
    expect run_command("s recover") == CommandResult { stdout: "{replay}\n" }
    expect run_command("s recover") == CommandResult { stdout: "0 replayed, 0 skipped\n" }
    expect run_command("s list").stdout == "4096\ta\n"
  })
}

test "recovery refuses a journal that lacks a cancellation" with scenarios {
  with_store(() => {
    stage_recording([:image(entries.image_of(1))])
    before = read_file_bytes("s/pages")
    expect run_command("s recover") == failure(
      4,
      "the store is damaged: replaying the journal would overwrite the sound in page 1",
    )
    expect read_file_bytes("s/pages") == before
    expect run_command("s check").exit_code == 4
  })
}

test "a change recovers first, and says so" with scenarios {
  with_store(() => {
    stage_recording([])
    expect run_command("s import b -").stderr == """
      reel: recovered from an interrupted change
      import a (committed)
        entry 2: replayed pointer page 2
        entry 3: replayed directory page 0
      2 replayed, 0 skipped

      """
    expect run_command("s import c -") == CommandResult {}
  })
}

test "sound in a freed pointer page survives a replay" with scenarios {
  recorded = sound("b", 2 * page_size)
  with_store(() => {
    _ = run_command("s import a -", input: "jingle")
    _ = run_command("s delete a")
    _ = run_command("s import b -", input: recorded)
    expect run_command("s recover").stdout == """
      import a (committed)
        entry 2: skipped pointer page 2, cancelled by entry 11
        entry 3: replayed directory page 0
      delete a (committed)
        entry 7: replayed directory page 0
      import b (committed)
        entry 11: honored the cancellation of page 2
        entry 12: replayed pointer page 3
        entry 13: replayed directory page 0
      4 replayed, 1 skipped

      """
    expect run_command("s export b") == CommandResult { stdout: recorded }
  })
}

test "an extension cancels the freed pointer page that it takes, as a dry run says" with scenarios {
  more = List.filled_by(1024, number => "{number.zero_pad(7)}\n").join("")
  with_store(() => {
    expect run_command("s import news -", input: "news") == CommandResult {}
    expect run_command("s import jingle -", input: "ding") == CommandResult {}
    expect run_command("s delete jingle") == CommandResult {}
    write_file("more.raw", more)
    expect run_command("s extend news more.raw") == CommandResult {}
    replay = """
      import news (committed)
        entry 2: replayed pointer page 2
        entry 3: replayed directory page 0
      import jingle (committed)
        entry 7: skipped pointer page 4, cancelled by entry 16
        entry 8: replayed directory page 0
      delete jingle (committed)
        entry 12: replayed directory page 0
      extend news (committed)
        entry 16: honored the cancellation of page 4
        entry 17: replayed pointer page 2
        entry 18: replayed directory page 0
      6 replayed, 1 skipped
      """
    expect run_command("s recover --dry-run")
      == CommandResult { stdout: "{replay}\nThis was a dry run, so nothing was written.\n" }
    expect run_command("s recover") == CommandResult { stdout: "{replay}\n" }
    expect run_command("s export news") == CommandResult { stdout: "news{more}" }
  })
}

test "sound in a freed directory page survives a replay" with scenarios {
  with_store(() => {
    for number in 0..13 { _ = run_command("s import empty{number} -") }
    _ = run_command("s delete empty12")
    _ = run_command("s import a -", input: "jingle")
    expect run_command("s recover").stdout.contains("skipped directory page 1, cancelled by")
    expect run_command("s export a") == CommandResult { stdout: "jingle" }
  })
}

test "a cancelled page can hold pointers again" with scenarios {
  with_store(() => {
    _ = run_command("s import a -", input: "jingle")
    _ = run_command("s delete a")
    _ = run_command("s import b -", input: sound("b", 2 * page_size))
    _ = run_command("s delete b")
    _ = run_command("s import c -", input: "news")
    expect run_command("s recover").stdout.contains("entry 21: replayed pointer page 2")
    expect run_command("s export c") == CommandResult { stdout: "news" }
  })
}

test "whatever fails, a change happens whole or not at all" with scenarios {
  set_time_limit(120s)
  writer = each(Writer.all)
  with_store(() => {
    prepare_gap()

    // The files' bytes depend on whether there was a recovery, so only the recordings are compared.
    ignored = store_files.map(name => "s/{name}")
    check_all_or_nothing(writer.arguments, reads: reads, ignored_files: ignored)
  })
}

test "wherever a deletion is killed, its pages aren't reused until it's safe" with scenarios {
  with_store(() => {
    _ = run_command("s import a -", input: "jingle")
    _ = simulate(only: [:crash, :error], () => run_command("s delete a"))

    // This writes sound and doesn't commit. Syncing only the volume is the worst case.
    recorder = start_command("s import b -")
    recorder.type_text(sound("b", 256 * page_size))
    wait(1s)
    main_host().run_function(() => io.sync("s/pages") catch e { panic("{e}") })
    power_loss()

    expect run_command("s recover").exit_code == 0
    expect run_command("s check") is CommandResult { exit_code: 0, stdout: "" | "ok\ta\n", .. }
  })
}

test "a commit that the disk doesn't confirm has its own exit code" with scenarios {
  with_store(() => {
    _ = run_command("s import a -", input: "jingle")
    set_disk_fault(:error_after(each(2, 3)))  // The commit's sync fails, or its confirmation's.
    doubtful = run_command("s delete a")
    expect doubtful.exit_code == 5 and doubtful.stderr.contains("may or may not be saved")
  })
}
