// Exports and checks that run beside changes.
import sim
import tasks
import server/scenarios { CommandResult, main_host, run_command, start_command, wait }
import ../main { with_store }
import ../pages { page_size }
import ../store { Store }
import ./helpers {
  failure, feed, import_three, read_folder, share_store, sound, while_playing, with_pause,
}

test "changes go on during an export, which writes what the recording held at its start"
    with scenarios {
  with_store(() => {
    import_three()
    exported = while_playing("s export a", () => {
      for line in ["extend a -", "delete b", "import d -", "recover"] {
        expect run_command("s --wait 0s {line}", input: "more").exit_code == 0
      }
    })

    expect exported == CommandResult { stdout: "this is a\n" }
    expect run_command("s export a").stdout == "this is a\nmore"
  })
}

test "only deletions wait for a check" with scenarios {
  with_store(() => {
    import_three()
    checked = while_playing("s check", () => {
      for line in ["extend c -", "import d -", "recover"] {
        expect run_command("s --wait 0s {line}", input: "more").exit_code == 0
      }

      expect run_command("s --wait 5s delete c") == failure(1, "the store is busy")
    })

    expect checked == CommandResult { stdout: "ok\ta\nok\tb\nok\tc\n" }
  })
}

test "an export holds up no deletion of an empty recording, and a check does" with scenarios {
  (line, outcome) =
    each(("s export a", CommandResult {}), ("s check", failure(1, "the store is busy")))
  with_store(() => {
    import_three()
    _ = run_command("s import empty -")
    _ = while_playing(line, () => { expect run_command("s --wait 1s delete empty") == outcome })
  })
}

test "an export still holds up the deletion of a recording that has grown since" with scenarios {
  with_store(() => {
    import_three()
    _ = while_playing("s export a", () => {
      expect run_command("s extend a -", input: sound("a", 2 * page_size)) == CommandResult {}
      expect run_command("s --wait 1s delete a") == failure(1, "the store is busy")
    })
  })
}

test "wherever an export is, it never plays the sound that takes its pages" with scenarios {
  run_as_written()
  operation = each(1..=30)
  with_store(() => {
    import_three()
    (exported, deleted) = with_pause("s export a", operation, () => {
      deleted = run_command("s --wait 1s delete a")
      _ = run_command("s --wait 1s import d -", input: "this is d\n")
      deleted
    })

    if operation == 30 { expect deleted is none }  // So no operation was left out.
    expect exported == CommandResult { stdout: "this is a\n" }
      or (deleted == CommandResult {} and exported == failure(1, "there's no recording called a"))
  })
}

test "reading a live store writes nothing" with scenarios {
  with_store(() => {
    feed(start_command("s record show - --every 4"), "abcdef")
    files = read_folder()
    for line in ["s list", "s check", "s export show", "s recover --dry-run"] {
      expect run_command(line).exit_code == 0
    }

    expect read_folder() == files
  })
}

test "a reader holds up no save, and doesn't see those that come after its start" with scenarios {
  (line, output) = each(("s export show", "abcd"), ("s check", "ok\tshow\n"))
  with_store(() => {
    _ = run_command("s record show -", input: "abcd")
    played = while_playing(line, () => {
      recorder = start_command("s --wait 0s record show - --every 4 --resume")
      feed(recorder, "efghijklm")
      expect recorder.stdout() == "4\n8\n12\n"
    })

    expect played == CommandResult { stdout: output }
  })
}

// Keeps opening the store to read, for 20 ms at a time, as if it had much bookkeeping.
fn read_again_and_again() {
  while not tasks.is_canceled() {
    _opened = Store.open_to_read("s", 1m) catch _ { return }
    _ = tasks.sleep(20ms)
  }
}

test "readers that keep overlapping don't keep a save out" with scenarios {
  run_as_written()
  sim.set_max_delay(0ms)
  with_store(() => {
    recorder = start_command("s record show - --every 4")
    wait(1s)
    tasks.cancel_when(
      () => {
        wait(1s)
        feed(recorder, "abcd")
        expect recorder.stdout() == "0\n4\n"
      },
      () => tasks.each_index(2, number => {
        _ = tasks.sleep(number * 10ms)
        main_host().run_function(read_again_and_again)
      }),
    )
  })
}

test "a copy that holds up a save doesn't keep readers out" with scenarios {
  with_store(() => {
    recorder = start_command("s record show - --every 4")
    wait(1s)
    copying = share_store()
    feed(recorder, "abcd")
    expect run_command(each("s list", "s --wait 0s list")).stdout == "0\tshow\tlive\n"

    _ = take copying
    wait(1s)
    expect recorder.stdout() == "0\n4\n"
  })
}
