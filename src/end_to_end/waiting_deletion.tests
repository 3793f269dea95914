// A deletion that waits for a reader, while its name may change hands.
import io
import server/scenarios { CommandResult, HostProcess, run_command, start_command, wait }
import ../main { with_store }
import ../store { Store }
import ./helpers {
  expect_recordings, failure, import_three, on_host, share_store, stage_older_store, while_playing,
}

test "a deletion waits for its recording's export as long as it's told, and holds up nobody"
    with scenarios {
  with_store(() => {
    import_three()
    _ = while_playing("s export a", () => {
      impatient = start_command("s --wait 5s delete a")
      _ = start_command("s --wait 1m delete a")
      for _ in 0..30 {
        wait(100ms)
        expect run_command("s --wait 0s extend b -", input: "more") == CommandResult {}
      }

      expect impatient.exit_code() is none
      expect impatient.wait_for_exit(2s) == 1
      expect impatient.stderr() == "reel: the store is busy\n"
    })

    wait(1s)
    expect run_command("s list").stdout == "130\tb\n10\tc\n"
  })
}

test "a waiting deletion spares the recording that has taken its name" with scenarios {
  with_store(() => {
    _ = run_command("s import show -", input: "monday")
    _ = while_playing("s export show", () => {
      _ = start_command("s --wait 1m delete show")
      wait(1s)
      expect run_command("s --wait 0s rename show filed") == CommandResult {}
      expect run_command("s --wait 0s import show -", input: "tuesday") == CommandResult {}
    })

    wait(1s)
    expect_recordings(Map.of_pairs([("filed", "monday"), ("show", "tuesday")]), [])
  })
}

// Reads as `export show` does, until it's dropped.
fn start_export() -> Store { on_host(() => Store.open_to_export("s", 0s, "show")) }

// Reads as `check` does, until it's dropped.
fn start_check() -> Store { on_host(() => Store.open_to_check("s", 0s)) }

// Starts `delete show`, and stops it once it has been waiting for a reader for a while.
fn start_waiting_deletion() -> HostProcess {
  deleter = start_command("s delete show")
  wait(1s)
  expect deleter.exit_code() is none
  deleter.signal(:stop)
  deleter
}

fn let_finish(stopped: HostProcess) -> CommandResult {
  stopped.signal(:cont)
  exit_code = stopped.wait_for_exit(1m) else panic("it never ended")
  CommandResult { exit_code, stdout: stopped.stdout(), stderr: stopped.stderr() }
}

test "a deletion that waits for a check spares the next show of that name" with scenarios {
  with_store(() => {
    _ = run_command("s import show -", input: "monday")
    reader = start_check()
    deleter = start_waiting_deletion()
    expect run_command("s rename show filed") == CommandResult {}
    expect run_command("s import show -", input: "tuesday") == CommandResult {}
    _ = take reader

    expect let_finish(deleter) == failure(1, "there's no recording called show")
    expect_recordings(Map.of_pairs([("filed", "monday"), ("show", "tuesday")]), [])
  })
}

test "a deletion that waits for an export spares a show that has taken the same pages"
    with scenarios {
  with_store(() => {
    _ = run_command("s import show -", input: "monday")
    reader = start_export()
    deleter = start_waiting_deletion()
    expect run_command("s rename show filed") == CommandResult {}
    _ = take reader
    expect run_command("s delete filed") == CommandResult {}
    expect run_command("s import show -", input: "tuesday") == CommandResult {}

    expect let_finish(deleter) == failure(1, "there's no recording called show")
    expect_recordings(Map.of_pairs([("show", "tuesday")]), [])
  })
}

type Title = show | filed | other

// Every recording gets the same sound or none, so nothing that it holds tells it from another.
type Meanwhile =
  | import(Title, is_empty: Bool)
  | extend(Title)
  | rename(from: Title, to: Title)
  | delete(Title)
  | go_live(Title)
  | recover

type Meanwhiles = List<Meanwhile> where it.size <= 3

// What the store should hold, and which name the recording that's to be deleted has now.
data Library { sounds: Map<Text, Text>, doomed: Title? = :show, live: List<Title> = [] }

fn Library.run(edit self, change: Meanwhile) {
  is_done = (match change {
    :import(title, is_empty) =>
      run_command("s import {title} -", input: if is_empty { "" } else { "jingle" })
    :extend(title) => run_command("s extend {title} -", input: "jingle")
    :rename(from, to) => run_command("s rename {from} {to}")
    :delete(title) => run_command("s --wait 0s delete {title}")
    :recover => run_command("s recover")
    :go_live(title) => {
      _ = start_command("s record {title} - --resume")
      wait(1s)
      CommandResult {}
    }
  }).exit_code == 0

  if not is_done { return }

  match change {
    :import(title, is_empty) => @sounds[title.name] = if is_empty { "" } else { "jingle" }
    :extend(title) => @sounds[title.name].add("jingle")
    :rename(from, to) => {
      sound = @sounds.swap_remove(from.name) else panic("it was renamed")
      @sounds[to.name] = sound
      if @doomed == from { @doomed = to }
    }
    :delete(title) => {
      _ = @sounds.swap_remove(title.name)
      if @doomed == title { @doomed = none }
    }
    :go_live(title) => {
      _ = @sounds.get_or_insert(title.name, "")
      @live.push(title)
    }
    :recover => {}
  }
}

// A check may still have the store, to read its bookkeeping, when the deletion starts.
type Obstacle = export | check | opening_check

// The reader ends between `during` and `after`, unless it outlasts the deletion's wait.
fn expect_right_deletion(
  obstacle: Obstacle,
  during: [Meanwhile],
  is_outlasted: Bool,
  after: [Meanwhile],
) {
  var library = Library { sounds: Map() }
  for line in run_command("s list").stdout.lines() {
    name = line.cut('\t').1 else panic("a line has a name")
    library.sounds[name] = run_command("s export {name}").stdout
  }

  is_exported = obstacle is :export and library.sounds["show"] != ""
  var reader: Store? = if is_exported { start_export() } else { start_check() }
  opening: io.Lock? = if obstacle is :opening_check { share_store() } else { none }
  deleter = start_waiting_deletion()
  _ = take opening
  for change in during { library.run(change) }
  if not is_outlasted { reader = none }
  for change in after { library.run(change) }

  deleted = let_finish(deleter)
  if library.doomed != :show {
    expect deleted == failure(1, "there's no recording called show")
  } else if library.live.has(:show) {
    expect deleted == failure(1, "a feed is being recorded to show")
  } else if reader is not none {
    expect deleted == failure(1, "the store is busy")
  } else {
    expect deleted == CommandResult {}
    _ = library.sounds.swap_remove("show")
  }

  expect run_command("s list").stdout.lines().size == library.sounds.size
  for name, sound in library.sounds {
    expect run_command("s export {name}") == CommandResult { stdout: sound }
  }
}

// Ways for the name to change hands, or to seem to, that drawn changes seldom hit.
const handovers: List<List<Meanwhile>> = [
  [],
  [:delete(:show), :import(:show, false), :recover],
  [:delete(:show), :import(:show, true), :recover],
  [:rename(:show, :filed), :rename(:other, :show)],
  [:rename(:show, :filed), :go_live(:show)],
  [:rename(:show, :filed), :extend(:filed), :rename(:filed, :show)],
]

test "whatever happens while a deletion waits, it removes its own recording or none" (
  is_older: Bool,
  is_empty: Bool,
  obstacle: Obstacle,
  during: Meanwhiles,
  is_outlasted: Bool,
  after: Meanwhiles,
) with scenarios {
  set_time_limit(120s)
  handover = each(handovers)
  with_store(() => {
    if is_older { stage_older_store() }
    for name in ["show", "other"] {
      _ = run_command("s import {name} -", input: if is_empty { "" } else { "jingle" })
    }

    expect_right_deletion(obstacle, during, is_outlasted, handover + after)
  })
}
