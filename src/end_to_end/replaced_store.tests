// A store that's swapped or restored while a command is using it.
import io
import sim
import server/scenarios {
  CommandResult, HostProcess, remove_file, run_command, start_command, wait, write_file,
}
import ../main { with_store }
import ./helpers {
  expect_recordings, feed, hold_store, make_link, names_in, on_host, read_folder, store_files,
  tear_journal,
}

// As `cp` does, this writes over any files that are there, and doesn't put new ones in their place.
fn copy_store(from: Path, to: Path) {
  on_host(() => {
    io.make_folders(to)
    for name in store_files {
      file = io.open_to_write("{to}/{name}")
      file.resize(0)
      file.write_at(0, io.read("{from}/{name}"))
    }
  })
}

fn move(from: Path, to: Path) { on_host(() => io.rename(from, to)) }

fn switch_link(at: Path, to: Path) {
  make_link("new-link", to)
  move("new-link", at)
}

const replaced = "reel: the store or its recording was replaced, so nothing more was saved\n"

fn expect_replaced(recorder: HostProcess, sizes: Str) {
  recorder.close_input()
  expect (recorder.wait_for_exit(1s), recorder.stdout(), recorder.stderr()) == (1, sizes, replaced)
}

test "a feed leaves no hole in a recording that's been restored to an earlier save" with scenarios {
  with_store(() => {
    recorder = start_command("s record show - --every 4")
    feed(recorder, "aaaa")
    copy_store("s", to: "backup")
    feed(recorder, "bbbb")
    copy_store("backup", to: "s")
    feed(recorder, "ccccdddd")
    expect run_command("s export show") == CommandResult { stdout: "aaaa" }
    expect_replaced(recorder, "0\n4\n8\n")
  })
}

test "a feed doesn't follow its link into another store" with scenarios {
  with_store(() => {
    _ = run_command("tuesday init")
    _ = run_command("tuesday import show -", input: "TUESDAY")
    make_link("current", to: "s")
    recorder = start_command("current record show - --every 4")
    feed(recorder, "aaaa")
    switch_link("current", to: "tuesday")
    feed(recorder, "bbbbcccc")
    expect run_command("tuesday export show") == CommandResult { stdout: "TUESDAY" }
    expect_replaced(recorder, "0\n4\n")
  })
}

test "a feed doesn't go on in a backup that's been moved into its folder's place" with scenarios {
  with_store(() => {
    recorder = start_command("s record show - --every 4")
    feed(recorder, "aaaa")
    copy_store("s", to: "backup")
    move("s", to: "old")
    move("backup", to: "s")
    expect run_command("s rename show monday") == CommandResult {}
    expect run_command("s import show -", input: "TUESDAY") == CommandResult {}
    feed(recorder, "bbbb")
    expect_recordings(Map.of_pairs([("monday", "aaaa"), ("show", "TUESDAY")]), [])
    expect_replaced(recorder, "0\n4\n")
  })
}

// How the store in the folder `other` comes to be what `current`, a link to `s`, leads to.
type Swap = link_switched | folder_moved | files_moved | files_overwritten

fn swap_in_other(swap: Swap) {
  match swap {
    :link_switched => switch_link("current", to: "other")
    :folder_moved => {
      move("s", to: "old")
      move("other", to: "s")
    }
    :files_moved => for name in names_in("other") { move("other/{name}", to: "s/{name}") }
    :files_overwritten => copy_store("other", to: "s")
  }
}

type Impostor =
  | copy_before_start
  | earlier_copy
  | latest_copy
  | diverged_copy  // Its show was carried on with other sound, to the same size.
  | look_alike     // It's another store, with a show of the same sound.

test "whatever takes its store's place, and however, a record writes nothing more" with scenarios {
  run_as_written()
  set_time_limit(120s)
  (swap, impostor) = (each(Swap.all), each(Impostor.all))
  (needs_recovery, rest) = (each(false, true), each("", "cccc"))
  with_store(() => {
    make_link("current", to: "s")
    _ = run_command("other init")
    recorder = start_command("current record show - --every 4")
    feed(recorder, "aaaa")
    if impostor is :earlier_copy | :diverged_copy { copy_store("s", to: "other") }
    feed(recorder, "bbbb")
    match impostor {
      :copy_before_start | :earlier_copy => {}
      :latest_copy => copy_store("s", to: "other")
      :diverged_copy => _ = run_command("other extend show -", input: "BBBB")
      :look_alike => _ = run_command("other import show -", input: "aaaabbbb")
    }

    if needs_recovery { tear_journal("other") }
    swap_in_other(swap)
    files = read_folder("current")
    feed(recorder, rest)
    if swap is :files_overwritten and impostor is :latest_copy {
      // Those are its own files still, and its recording is as it left it.
      recorder.close_input()
      expect recorder.wait_for_exit(1s) == 0
      expect run_command("s export show") == CommandResult { stdout: "aaaabbbb{rest}" }
    } else {
      expect_replaced(recorder, "0\n4\n8\n")
      expect read_folder("current") == files
    }
  })
}

test "a record says replaced even if what's in its store's place is busy, damaged or no store"
    with scenarios {
  (trouble, rest) = (each("busy", "damaged", "a file", "gone"), each("", "bbbb"))
  with_store(() => {
    recorder = start_command("s record show - --every 4")
    feed(recorder, "aaaa")
    move("s", to: "old")
    if trouble is "busy" | "damaged" { _ = run_command("s init") }
    if trouble == "busy" { _ = hold_store("slow") }
    if trouble == "damaged" { remove_file("s/confirmed") }
    if trouble == "a file" { write_file("s", "notes") }
    feed(recorder, rest)
    expect_replaced(recorder, "0\n4\n")
  })
}

test "a change that waits for the store goes to the one that has taken its place" with scenarios {
  with_store(() => {
    _ = run_command("other init")
    holder = hold_store("slow")
    importer = start_command("s import late -", piped_input: "news".bytes)
    wait(1s)
    swap_in_other(:folder_moved)
    holder.close_input()
    expect importer.wait_for_exit(1s) == 0
    expect run_command("old list") == CommandResult { stdout: "0\tslow\n" }
    expect run_command("s list") == CommandResult { stdout: "4\tlate\n" }
  })
}

// Neither a link nor a folder's name is covered by the store's lock. The save recovers first.
test "a swap at any moment of a save harms neither store" with scenarios {
  run_as_written()
  set_time_limit(120s)
  (swap, operation) = (each(Swap.link_switched, :folder_moved), each(1..=100))
  with_store(() => {
    make_link("current", to: "s")
    recorder = start_command("current record show - --every 4")
    feed(recorder, "aaaa")
    copy_store("s", to: "other")
    files = read_folder("other")
    tear_journal("s")

    (_, swapped) = sim.pause_at_file_operation(
      operation,
      1h,
      () => feed(recorder, "bbbb"),
      _ => swap_in_other(swap),
    )

    if swapped is none { return }
    expect operation < 100  // So no operation was left out.
    feed(recorder, "cccc")
    expect read_folder("current") == files
    expect recorder.exit_code() == 1 and recorder.stderr().ends_with(replaced)

    own = if swap is :folder_moved { "old" } else { "s" }
    expect (recorder.stdout(), run_command("{own} export show").stdout) is ("0\n4\n", "aaaa")
      | ("0\n4\n8\n", "aaaabbbb")
    expect run_command("{own} check").exit_code == 0
  })
}
