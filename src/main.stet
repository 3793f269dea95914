// The command that drives a store.
import cli
import io
import ./damage { Damage }
import ./report
import ./store { Refusal, Store }

// Keeps recordings in the folder STORE.
data Options {
  folder: cli.File,
  wait: Duration = 30s,  // how long to wait while another command has the store
  command: Command,
}

Options is cli.Cli { folder as "STORE", command as "COMMAND" }

type Command =
  | init              // make an empty store
  | list              // print each recording's size in bytes and its name
  | recover(Recover)  // replay the journal, and say what was replayed and what was skipped

data Recover {
  dry_run: Bool,  // print the report, but write nothing
}

fn print(text: Str) { io.write_stdout("{text}\n") }

fn run(options: Options) {
  folder = options.folder.path()
  match options.command {
    :init => store.create(folder, options.wait)
    :list => {
      recordings = Store.open_to_read(folder, options.wait).catalog.recordings()
      for each in recordings.sorted_by(each => each.name[..]) { print("{each.size}\t{each.name}") }
    }
    :recover(recover) => if recover.dry_run {
      opened = Store.open_to_read(folder, options.wait)
      print("{report.describe(opened.journal)}\nThis was a dry run, so nothing was written.")
    } else {
      store.recover(folder, options.wait, journal => print(report.describe(journal)))
    }
  }
}

fn main() -> u8 {
  options = cli.read<Options>("reel") catch e { return cli.report(e) }
  run(options) catch e {
    return match e {
      Refusal(refusal) => io.report(1, "reel: {refusal}")
      io.Error(error) => io.report(3, "reel: {error}")
      Damage(damage) => io.report(4, "reel: the store is damaged: {damage}")
    }
  }

  0
}
