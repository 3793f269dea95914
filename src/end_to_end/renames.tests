// Renaming a recording, even one that's live or being read.
import server/scenarios { CommandResult, run_command, start_command }
import ../main { with_store }
import ../pages { page_size }
import ./helpers {
  expect_recordings, failure, feed, import_three, read_folder, sound, while_playing, with_pause,
}

test "a show is filed under a new name, and never over another recording" with scenarios {
  with_store(() => {
    expect run_command("s import breakfast -", input: "good morning") == CommandResult {}
    expect run_command("s import jingle -", input: "ding") == CommandResult {}
    expect run_command("s rename breakfast jingle")
      == failure(1, "there's already a recording called jingle")
    expect run_command("s rename breakfast 'monday breakfast'") == CommandResult {}
    expect run_command("s rename breakfast jingle")
      == failure(1, "there's no recording called breakfast")
    expect run_command("s export 'monday breakfast'") == CommandResult { stdout: "good morning" }
    expect run_command("s list") == CommandResult { stdout: "4\tjingle\n12\tmonday breakfast\n" }
  })
}

test "a renamed recording takes its new place, and frees its old name" with scenarios {
  recorded = sound("a", each(0, 10, 2 * page_size))
  longest = "z".repeat(255)
  with_store(() => {
    _ = run_command("s import a -", input: recorded)
    _ = run_command("s import b -", input: "news")
    expect run_command("s rename a {"y".repeat(255)}") == CommandResult {}
    expect run_command("s rename {"y".repeat(255)} {longest}") == CommandResult {}
    expect run_command("s import a -", input: "jingle") == CommandResult {}
    for _ in 0..2 {
      expect_recordings(Map.of_pairs([("a", "jingle"), ("b", "news"), (longest, recorded)]), [])
      expect run_command("s recover").exit_code == 0
    }
  })
}

test "a rename that's refused writes nothing" with scenarios {
  with_store(() => {
    _ = run_command("s import a -", input: "jingle")
    files = read_folder()
    expect run_command("s rename a a") == failure(1, "there's already a recording called a")
    expect run_command("s rename b b") == failure(1, "there's no recording called b")
    expect run_command("s rename b c") == failure(1, "there's no recording called b")
    for bad in ["", "''", "'x\ty'", "n".repeat(256)] {
      expect run_command("s rename a {bad}").exit_code == 2
      expect run_command("s rename {bad} a").exit_code == 2
    }

    expect read_folder() == files
  })
}

test "a rename logs one directory page, and a report gives both names" with scenarios {
  with_store(() => {
    _ = run_command("s import a -", input: "jingle")
    _ = run_command("s recover")
    expect run_command("s rename a b") == CommandResult {}
    expect run_command("s recover").stdout == """
      rename a to b (committed)
        entry 7: replayed directory page 0
      1 replayed, 0 skipped

      """
  })
}

test "a live recording keeps its name until its record ends" with scenarios {
  with_store(() => {
    _ = run_command("s import other -", input: "news")
    recorder = start_command("s record show - --every 4")
    feed(recorder, "abcd")
    expect run_command("s rename show monday") == failure(1, "a feed is being recorded to show")
    for line in ["s rename other show", "s rename show show"] {
      expect run_command(line) == failure(1, "there's already a recording called show")
    }

    expect run_command("s rename other bulletin") == CommandResult {}
    feed(recorder, "efgh")
    if each(false, true) { recorder.signal(:kill) } else { recorder.close_input() }
    expect recorder.wait_for_exit(1s) is not none
    expect run_command("s rename show monday") == CommandResult {}
    expect_recordings(Map.of_pairs([("bulletin", "news"), ("monday", "abcdefgh")]), [])
  })
}

test "a recording that's renamed while it's read still can't be deleted" with scenarios {
  (line, output) = each(("s export c", "this is c\n"), ("s check", "ok\ta\nok\tb\nok\tc\n"))
  with_store(() => {
    import_three()
    played = while_playing(line, () => {
      expect run_command("s --wait 0s rename c d") == CommandResult {}
      expect run_command("s --wait 1s delete d") == failure(1, "the store is busy")
      expect run_command("s --wait 0s import c -", input: "another c\n") == CommandResult {}
      if line != "s check" {
        expect run_command("s --wait 0s delete c") == CommandResult {}
      }
    })

    expect played == CommandResult { stdout: output }
    expect run_command("s --wait 0s delete d") == CommandResult {}
  })
}

test "wherever an export is, a rename and a deletion never make it play other sound"
    with scenarios {
  run_as_written()
  operation = each(1..=30)
  with_store(() => {
    import_three()
    (exported, renamed) = with_pause("s export a", operation, () => {
      renamed = run_command("s --wait 1s rename a d")
      _ = run_command("s --wait 1s delete d")
      _ = run_command("s --wait 1s import e -", input: "this is e\n")
      renamed
    })

    if operation == 30 { expect renamed is none }
    expect exported == CommandResult { stdout: "this is a\n" }
      or (renamed == CommandResult {} and exported == failure(1, "there's no recording called a"))
  })
}
