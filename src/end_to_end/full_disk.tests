// Commands on a disk that's full, and the reserve that lets them through.
import server/scenarios {
  CommandResult, read_file_bytes, remove_file, run_command, start_command, write_file,
}
import ../main { with_store }
import ../pages { page_size }
import ./helpers { feed, import_three, run_on_full_disk, set_free_bytes, sound }

test "a recording that fills the disk gives the space back" with scenarios {
  with_store(() => {
    write_file("in", sound("a", 100 * page_size))
    set_free_bytes(50 * page_size)
    refused = run_command("s import a in")
    expect refused.exit_code == 3 and refused.stderr.contains("full")
    expect read_file_bytes("s/pages")?.size == page_size

    expect run_command("s import b -", input: "news").exit_code == 0
    expect run_command("s list").stdout == "4\tb\n"
  })
}

test "a save that doesn't fit ends the recording, and the earlier ones stay" with scenarios {
  recorded = sound("a", 300 * page_size)
  with_store(() => {
    recorder = start_command("s record show - --every {100 * page_size}")
    set_free_bytes(150 * page_size)
    feed(recorder, recorded)
    expect recorder.exit_code() == 3 and recorder.stderr().contains("full")
    expect recorder.stdout() == "0\n409600\n"
    expect run_command("s export show") == CommandResult { stdout: recorded[..409600] }
    expect run_on_full_disk("s delete show").exit_code == 0
  })
}

test "on a full disk, deleting an old show frees pages for the next" with scenarios {
  with_store(() => {
    import_three()
    _ = run_command("s import old -", input: sound("old", 1_000_000))
    write_file("next", sound("next", 100_000))

    expect run_on_full_disk("s import next next").exit_code == 3
    expect run_on_full_disk(each("s recover", "s delete a")).exit_code == 0
    expect run_on_full_disk("s delete old") == CommandResult {}
    expect run_on_full_disk("s import next next") == CommandResult {}
    expect run_on_full_disk("s recover").exit_code == 0
    expect run_command("s export next").stdout == sound("next", 100_000)
  })
}

test "a store without a reserve gets one at its next change that finds the space" with scenarios {
  with_store(() => {
    remove_file("s/reserve")
    set_free_bytes(100 * page_size)
    import_three()
    expect read_file_bytes("s/reserve") is none

    set_free_bytes(8_000_000)
    expect run_command(each("s import d -", "s extend a -", "s delete a")) == CommandResult {}
    expect run_on_full_disk("s delete b") == CommandResult {}
  })
}
