// These tests run the real main on a simulated machine.
import server/scenarios { CommandResult, read_file_bytes, remove_file, run_command, write_file }

// Runs a scene on a machine that has an empty store in the folder s.
fn with_store(scene: fn()) {
  scenarios.run(main, autostart: false, () => {
    expect run_command("s init") == CommandResult {}
    scene()
  })
}

fn failure(exit_code: Int, message: Str) -> CommandResult {
  CommandResult { exit_code, stderr: "reel: {message}\n" }
}

test "a new store is empty" with scenarios {
  with_store(() => { expect run_command("s list") == CommandResult {} })
}

test "a folder without a store is refused" with scenarios {
  with_store(() => {
    write_file("other/notes", "")
    expect run_command("missing list") == failure(1, "there's no store in that folder")
    expect run_command("other list") == failure(1, "there's no store in that folder")
  })
}

test "init never overwrites a store, even one that has lost its journal" with scenarios {
  with_store(() => {
    expect run_command("s init") == failure(1, "that folder already has a store's files")
    remove_file("s/journal")
    write_file("s/pages", "sound")
    expect run_command("s init") == failure(1, "that folder already has a store's files")
    expect read_file_bytes("s/pages") == copy "sound".bytes
  })
}

test "init finishes a store that was half made" with scenarios {
  with_store(() => {
    remove_file("s/journal")
    expect run_command("s init") == CommandResult {}
    expect run_command("s list") == CommandResult {}
  })
}
