// The command that drives a store.
import cli
import io
import ./damage { Damage }
import ./store { Refusal, Store }

// Keeps recordings in the folder STORE.
data Options {
  folder: cli.File,
  wait: Duration = 30s,  // how long to wait while another command has the store
  command: Command,
}

Options is cli.Cli { folder as "STORE", command as "COMMAND" }

type Command =
  | init  // make an empty store
  | list  // print each recording's size in bytes and its name

fn run(options: Options) {
  folder = options.folder.path()
  match options.command {
    :init => store.create(folder, options.wait)
    :list => {
      recordings = Store.open_to_read(folder, options.wait).catalog.recordings()
      for each in recordings.sorted_by(each => each.name[..]) {
        Console.print("{each.size}\t{each.name}")
      }
    }
  }
}

fn main() -> u8 {
  options = cli.read<Options>("reel") catch e { return cli.report(e) }
  run(options) catch e {
    return match e {
      Refusal(refusal) => io.report(1, "reel: {refusal}")
      io.Error(error) => io.report(3, "reel: {error}")
      Damage(damage) => io.report(4, "reel: the store is damaged: {damage}")
    }
  }

  0
}
