// Importing, extending, exporting and deleting, when nothing goes wrong.
import server/scenarios { CommandResult, read_file_bytes, run_command, write_file }
import ../main { with_store }
import ../pages { page_size }
import ./helpers { expect_recordings, failure, read_recordings, sound, stage_older_store }

test "a recording comes back as it went in" with scenarios {
  recorded = sound("a", each(0, 1, page_size - 1, page_size, page_size + 1, 257 * page_size + 5))
  with_store(() => {
    write_file("in", recorded)
    expect run_command("s import from-file in") == CommandResult {}
    expect run_command("s import from-input -", input: recorded) == CommandResult {}
    expect run_command("s list").stdout
      == "{recorded.size}\tfrom-file\n{recorded.size}\tfrom-input\n"
    for _ in 0..2 {
      expect run_command("s export from-file") == CommandResult { stdout: recorded }
      expect run_command("s export from-input") == CommandResult { stdout: recorded }
      expect run_command("s recover").exit_code == 0
    }
  })
}

test "sound is written once, and never to the journal" with scenarios {
  with_store(() => {
    _ = run_command("s import a -", input: "the shipping forecast")
    expect read_file_bytes("s/pages")?.utf8_lossy().count("shipping") == 1
    expect read_file_bytes("s/journal")?.contains("shipping") == false
  })
}

test "a name has to be free to import, and known to export" with scenarios {
  with_store(() => {
    _ = run_command("s import a -", input: "first")
    expect run_command("s import a -") == failure(1, "there's already a recording called a")
    expect run_command("s export b") == failure(1, "there's no recording called b")
    expect run_command("s import b missing") == failure(3, "\"missing\": no such file or folder")
    expect run_command("s import {"n".repeat(256)} -").exit_code == 2
    expect run_command("s export a").stdout == "first"
  })
}

test "an extension carries on where the recording ended, around its neighbor" with scenarios {
  first = sound("a", each(0, 10, page_size))
  second = sound("b", each(0, 10, page_size - 10, 2 * page_size))
  with_store(() => {
    _ = run_command("s import a -", input: first)
    _ = run_command("s import neighbor -", input: "quiet")
    expect run_command("s extend a -", input: second) == CommandResult {}
    expect run_command("s export a") == CommandResult { stdout: first + second }
    expect run_command("s export neighbor") == CommandResult { stdout: "quiet" }
  })
}

test "only a recording that exists can be extended" with scenarios {
  with_store(() => {
    expect run_command("s extend a -") == failure(1, "there's no recording called a")
  })
}

test "a deleted recording is gone, and its pages are used again" with scenarios {
  with_store(() => {
    _ = run_command("s import a -", input: sound("a", 3 * page_size))
    expect run_command("s delete a") == CommandResult {}
    expect run_command("s list") == CommandResult {}
    expect run_command("s delete a") == failure(1, "there's no recording called a")

    _ = run_command("s import b -", input: sound("b", 3 * page_size))
    expect read_file_bytes("s/pages")?.size == 5 * page_size
  })
}

fn read_ids() -> List<Int> { read_recordings().map(recording => Int(recording.id)) }

test "an older store opens, and each recording has an id of its own for life" with scenarios {
  with_store(() => {
    stage_older_store()
    expect_recordings(Map.of_pairs([("other", ""), ("show", "jingle")]), [])
    older = read_ids()
    for line in ["rename show filed", "import show -", "extend other -", "recover"] {
      expect run_command("s {line}", input: "jingle").exit_code == 0
    }

    ids = read_ids()
    expect ids[..2] == [older[1], older[0]] and Set.of(ids).size == 3
    expect run_command("s rename show third") == CommandResult {}
    expect read_ids() == ids
    expect_recordings(Map.of(["filed", "other", "third"], name => (Text(name), "jingle")), [])
  })
}
