// Stopping a `record` by a signal.
import unix { SignalKind }
import server/scenarios { CommandResult, HostProcess, power_loss, run_command, start_command, wait }
import ../main { with_store }
import ./helpers { feed, hold_store }

test "a signal ends a recording, once what was read is saved" with scenarios {
  (input, sizes) = each(("", "0\n"), ("abcd", "0\n4\n"), ("abcdef", "0\n4\n6\n"))
  with_store(() => {
    recorder = start_command("s record show - --every 4")
    feed(recorder, input)
    recorder.signal(each(:int, :term))
    expect recorder.wait_for_exit(1s) == 0
    expect (recorder.stdout(), recorder.stderr()) == (sizes, "")

    power_loss()
    expect run_command("s export show") == CommandResult { stdout: input }
  })
}

test "closing the terminal loses nothing that was read" with scenarios {
  with_store(() => {
    recorder = start_command("s record x -")
    feed(recorder, "abc")
    recorder.signal(:hup)
    exit_code = recorder.wait_for_exit(1s)
    expect run_command("s export x") == CommandResult { stdout: "abc" }
    expect exit_code == 0
  })
}

type Phase = waiting_to_start | idle | mid_piece | mid_save | held_up

// Sends the signal twice to a `record` in that phase. Returns how it ended, and what it left.
fn stop_recorder(name: Str, phase: Phase, signal: SignalKind) -> (Int?, Text, Text, Text) {
  var importer: HostProcess? = none
  if phase is :waiting_to_start { importer = hold_store("before-{name}") }
  recorder = start_command("s record {name} - --every 4")
  wait(1s)
  if phase is :held_up { importer = hold_store("during-{name}") }
  if phase is not :idle { recorder.type_text("abcdefghij") }
  wait(if phase is :mid_save { 10ms } else { 1s })
  for _ in 0..2 {
    recorder.signal(signal)
    wait(1s)
  }

  if importer is some(holder) { holder.close_input() }
  exit_code = recorder.wait_for_exit(1s)
  (exit_code, recorder.stdout(), recorder.stderr(), run_command("s export {name}").stdout)
}

test "whatever a record is doing, each signal that asks it to stop acts as SIGTERM does"
    with scenarios {
  run_as_written()
  (phase, signal) = (each(Phase.all), each<SignalKind>(:int, :hup, :quit, :usr1, :usr2, :alrm))
  with_store(() => {
    by_term = stop_recorder("a", phase, :term)
    expect by_term.0 == 0
    expect by_term.3 == if phase is :waiting_to_start | :idle { "" } else { "abcdefghij" }
    expect stop_recorder("b", phase, signal) == by_term
  })
}

test "no number of signals loses what was read while the store was busy" with scenarios {
  with_store(() => {
    recorder = start_command("s record show - --every 4")
    wait(1s)
    importer = hold_store("slow")
    for part in ["abcde", "fghij"] { feed(recorder, part) }
    for _ in 0..3 {
      recorder.signal(each(:int, :term))
      wait(10s)
    }

    feed(recorder, "too late")
    importer.close_input()
    expect recorder.wait_for_exit(1s) == 0 and recorder.stdout() == "0\n4\n8\n10\n"
    expect run_command("s export show").stdout == "abcdefghij"
  })
}

test "a signal at any moment of a start or a save harms neither" with scenarios {
  run_as_written()
  with_store(() => {
    recorder = start_command("s record show - --every 4")
    recorder.type_text("abcdefghij")
    wait(each(5..80) * 1ms)
    recorder.signal(:term)
    expect recorder.wait_for_exit(1s) == 0 and recorder.stderr() == ""
    expect (recorder.stdout(), run_command("s list").stdout) is ("", "")
      | ("0\n", "0\tshow\n")
      | ("0\n4\n8\n10\n", "10\tshow\n")
    expect not run_command("s recover").stdout.contains("never committed")
  })
}

test "a signal ends a record that's still waiting to start" with scenarios {
  with_store(() => {
    importer = hold_store("slow")
    recorder = start_command("s record show -")
    wait(1s)
    recorder.signal(:term)
    expect recorder.wait_for_exit(1s) == 0 and recorder.stdout() == ""

    importer.close_input()
    expect run_command("s list").stdout == "0\tslow\n"
  })
}
