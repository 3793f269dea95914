// Recording a live feed.
import server/scenarios {
  CommandResult, main_host, power_loss, run_command, start_command, wait, write_file,
}
import ../main { with_store }
import ../pages { page_size }
import ./helpers {
  Steps, failure, feed, hold_store, make_link, prepare_gap, read_folder, read_recordings, sound,
  tear_journal, with_pause,
}

test "a feed is saved in pieces, and can be resumed" with scenarios {
  with_store(() => {
    expect run_command("s record show - --every 4", input: "abcdefghij")
      == CommandResult { stdout: "0\n4\n8\n10\n" }
    expect run_command("s record show -", input: "zzz")
      == failure(1, "there's already a recording called show")

    write_file("more.txt", "klmnop")
    expect run_command("s record show more.txt --every 3 --resume")
      == CommandResult { stdout: "10\n13\n16\n" }
    expect run_command("s export show") == CommandResult { stdout: "abcdefghijklmnop" }
    expect run_command("s record quiet - --resume") == CommandResult { stdout: "0\n" }
    expect run_command("s record never - --every 0", input: "abc")
      is CommandResult { exit_code: 2, stdout: "", .. }
    expect run_command("s record never missing")
      == failure(3, "\"missing\": no such file or folder")
    expect run_command("s list") == CommandResult { stdout: "0\tquiet\n16\tshow\n" }
  })
}

test "a piece is from a byte to 64 MiB, and 1 MiB by default" with scenarios {
  run_as_written()
  with_store(() => {
    for size in ["0", "-1", "67108865", "99999999999999999999", "1.5", "1e3", "4k", "0x10", "''"] {
      expect run_command("s record a - --every {size}").exit_code == 2
    }

    expect run_command("s record a - --every 1", input: "ab").stdout == "0\n1\n2\n"
    expect run_command("s record b - --every 67108864", input: "ab").stdout == "0\n2\n"
    expect run_command("s record c -", input: sound("c", 1_048_577)).stdout
      == "0\n1048576\n1048577\n"
  })
}

test "a piece is saved as soon as it's whole, and a report names each save" with scenarios {
  with_store(() => {
    recorder = start_command("s record show - --every 4")
    feed(recorder, "abc")
    expect recorder.stdout() == "0\n"
    feed(recorder, "d")
    expect recorder.stdout() == "0\n4\n"
    expect run_command("s --wait 0s export show").stdout == "abcd"
    expect run_command("s --wait 0s recover").stdout == """
      record show (committed)
        entry 2: replayed directory page 0
      record show (committed)
        entry 6: replayed pointer page 2
        entry 7: replayed directory page 0
      3 replayed, 0 skipped

      """

    feed(recorder, "efghi")
    power_loss()
    expect run_command("s export show") == CommandResult { stdout: "abcdefgh" }
  })
}

test "a recording goes on if its sizes can't be printed" with scenarios {
  with_store(() => {
    recorder = start_command("s record show - --every 4")
    recorder.close_output()
    feed(recorder, "abcdefghij")
    recorder.close_input()
    expect recorder.wait_for_exit(1s) == 0
    expect run_command("s export show").stdout == "abcdefghij"
  })
}

test "whatever fails, a recording has a beginning of its feed, as far as the last printed size"
    with scenarios {
  set_time_limit(120s)
  (name, before) = each(("new", ""), ("kept", "news"))
  with_store(() => {
    prepare_gap()
    recorded = simulate(() => run_command("s record {name} in --every 5000 --resume"))

    // The disk can still fail one of the saves that follow a signal.
    has_failed = recorded.stderr.contains("the system reported an error")
    was_stopped = scenarios.current_failure() is some(:sigterm) and not has_failed
    if was_stopped { expect recorded.exit_code == 0 }
    whole = before + sound("new", 3 * page_size)
    printed = recorded.stdout.lines().last()?.to_int()

    main_host().edit_disk((edit disk) => disk.restart(0))
    exported = run_command("s export {name}")
    expect exported.exit_code == 0 or (printed is none and name == "new")
    expect whole.starts_with(exported.stdout) and exported.stdout.size >= (printed else before.size)

    // Only the end of what could be read makes a short piece.
    if was_stopped or recorded.stderr.contains("reel: \"in\": ") {
      expect exported.stdout.size == (printed else before.size)
    } else if recorded.exit_code == 0 {
      expect exported.stdout == whole
    } else {
      expect (exported.stdout.size - before.size) % 5000 == 0 or exported.stdout == whole
    }

    rest = whole[exported.stdout.size..]
    expect run_command("s record {name} - --resume", input: rest).exit_code == 0
    expect run_command("s export {name}") == CommandResult { stdout: whole }
    expect run_command("s check").exit_code == 0
  })
}

const changes_to_show: List<Text> = [
  "s delete show",
  "s extend show -",
  "s record show -",
  "s record show - --resume",
]

test "a recording is live until its record ends, however it ends" with scenarios {
  with_store(() => {
    _ = run_command("s import other -", input: "news")
    is_resumed = each(false, true)
    if is_resumed { _ = run_command("s import show -") }
    recorder = start_command("s record show - --every 4 --resume")
    wait(1s)
    expect run_command("s list").stdout == "4\tother\n0\tshow\tlive\n"

    feed(recorder, "abcd")
    expect run_command("s recover").exit_code == 0
    for line in changes_to_show {
      expect run_command(line) == failure(1, "a feed is being recorded to show")
    }

    expect run_command("s extend other -", input: "!") == CommandResult {}
    expect run_command("s list").stdout == "5\tother\n4\tshow\tlive\n"

    if each(false, true) { recorder.signal(:kill) } else { recorder.close_input() }
    expect recorder.wait_for_exit(1s) is not none
    expect run_command("s list").stdout == "5\tother\n4\tshow\n"
    expect run_command("s --wait 0s delete show") == CommandResult {}
  })
}

test "a change to a live recording is refused at once, even if the store is busy" with scenarios {
  with_store(() => {
    _ = start_command("s record show -")
    wait(1s)
    _ = hold_store("slow")

    refused = start_command(each(changes_to_show))
    expect refused.wait_for_exit(100ms) == 1
    expect refused.stderr() == "reel: a feed is being recorded to show\n"
  })
}

test "a change is refused if its recording goes live before it has the store" with scenarios {
  run_as_written()
  (line, operation) = (each(changes_to_show), each(1..=4))
  with_store(() => {
    _ = run_command("s import show -")
    (refused, _) = with_pause(line, operation, () => {
      recorder = start_command("s record show - --resume")
      wait(1s)
      expect recorder.stdout() == "0\n"
    })

    expect refused == failure(1, "a feed is being recorded to show")
  })
}

test "a folder is no feed, and takes no name" with scenarios {
  with_store(() => {
    write_file("tapes/monday.raw", "good morning")
    refused = failure(3, "\"tapes\": it's a folder")
    expect run_command("s record show tapes") == refused
    expect run_command("s record late tapes --resume") == refused
    expect run_command("s list") == CommandResult {}

    expect run_command("s record show tapes/monday.raw --every 5")
      == CommandResult { stdout: "0\n5\n10\n12\n" }
    expect run_command("s record show tapes --resume") == refused
    expect run_command("s record show - --resume --every 3", input: " all")
      == CommandResult { stdout: "12\n15\n16\n" }
    expect run_command("s export show") == CommandResult { stdout: "good morning all" }
  })
}

table Unreadable | path: Str {
  missing        | "missing"
  folder         | "tapes"
  slashed        | "tapes/"
  here           | "."
  own_store      | "s"
  link           | "shelf"
  below_file     | "tapes/monday.raw/more"
}

test "whatever the store holds, a feed that can't be read at all leaves it as it was" (
  steps: Steps,
  feed: Unreadable,
  may_resume: Bool,
  was_interrupted: Bool,
) with scenarios {
  with_store(() => {
    write_file("in", "jingle")
    write_file("tapes/monday.raw", "good morning")
    make_link("shelf", to: "tapes")
    for step in steps { _ = run_command("s {step.arguments}") }
    if was_interrupted { tear_journal("s") }

    files = read_folder()
    expect run_command("s record a {feed.path} {if may_resume { "--resume" } else { "" }}")
      is CommandResult { exit_code: 3, stdout: "", .. }
    expect read_folder() == files
  })
}

// Every command and every save reads the whole list of each recording's extents.
test "two feeds that save in turn don't need an extent for each save" with scenarios {
  run_as_written()
  piece_size = each(4096, 16_000, 176_400)
  with_store(() => {
    recorders = ["a", "b"].map(name => start_command("s record {name} - --every {piece_size}"))
    piece = sound("a", piece_size)
    for _ in 0..120 {
      for recorder in recorders { feed(recorder, piece) }
    }

    recordings = read_recordings()
    expect recordings.map(recording => Int(recording.size)) == [120 * piece_size, 120 * piece_size]
    expect recordings.all(recording => recording.extents.size <= 20)
  })
}
