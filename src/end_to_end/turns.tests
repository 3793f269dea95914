// Commands that want the store at the same time.
import sim
import tasks
import server/scenarios {
  CommandResult, check_concurrent, run_command, set_disk_fault, start_command, wait, write_file,
}
import ../main { with_store }
import ./helpers { Writer, expect_recordings, failure, feed, hold_store, prepare_gap, reads, sound }

test "two commands at once act as if one ran after the other" with scenarios {
  commands = Writer.all.map(writer => writer.arguments) + ["s export kept"]
  (first, second) = (each(commands), each(commands))
  with_store(() => {
    prepare_gap()
    check_concurrent(first, second, reads: reads, busy: ["the store is busy"])
  })
}

test "a command gives up if the store stays busy" with scenarios {
  with_store(() => {
    importer = hold_store("slow")
    expect run_command("s --wait 2s list") == failure(1, "the store is busy")
    importer.close_input()
    expect run_command("s list") == CommandResult { stdout: "0\tslow\n" }
  })
}

test "a busy store only ends a record at its start" with scenarios {
  with_store(() => {
    recorder = start_command("s --wait 1s record show - --every 4")
    wait(1s)
    importer = hold_store("slow")
    expect run_command("s --wait 1s record late -") == failure(1, "the store is busy")

    feed(recorder, "abcdefghij")
    recorder.close_input()
    wait(1m)
    expect recorder.stdout() == "0\n"

    importer.close_input()
    expect recorder.wait_for_exit(1s) == 0
    expect (recorder.stdout(), recorder.stderr()) == ("0\n4\n8\n10\n", "")
    expect run_command("s export show").stdout == "abcdefghij"
  })
}

test "a record that's far behind still lets other commands have the store" with scenarios {
  run_as_written()
  sim.set_max_delay(0ms)  // Or the time that a fake takes to print would be gap enough.
  with_store(() => {
    write_file("in", sound("a", 2000))
    set_disk_fault(:slow(20ms))
    recorder = start_command("s record show in --every 1")
    wait(1s)
    for line in ["list", "import other -", "export other", "delete other", "recover"] {
      expect run_command("s --wait 2s {line}").exit_code == 0
    }

    expect recorder.exit_code() is none
  })
}

test "records, exports and deletions at once never mix up their sound" with scenarios {
  set_time_limit(120s)
  with_store(() => {
    (old_sound, a, b) = (sound("old", 9000), sound("a", 11_000), sound("b", 11_000))
    _ = run_command("s import old -", input: old_sound)
    lines = [
      ("s record a - --every 4000", a),
      ("s record b - --every 5000", b),
      ("s export old", ""),
      ("s delete old", ""),
      ("s export a", ""),
      ("s check", ""),
      ("s recover", ""),
    ]

    ran = simulate(only: [], () => tasks.map(lines, ((line, input)) => run_command(line, input)))
    expect ran[0] == CommandResult { stdout: "0\n4000\n8000\n11000\n" }
    expect ran[1] == CommandResult { stdout: "0\n5000\n10000\n11000\n" }
    expect ran[2] == CommandResult { stdout: old_sound }
      or ran[2] == failure(1, "there's no recording called old")
    expect [0, 4000, 8000, 11_000].any(size => ran[4] == CommandResult { stdout: a[..size] })
      or ran[4] == failure(1, "there's no recording called a")
    expect [3, 5, 6].all(at => ran[at].exit_code == 0)
    expect_recordings(Map.of_pairs([("a", a), ("b", b)]), [])
  })
}
