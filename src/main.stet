// The command that drives a store.
import cli
import io
import ./backlog { PieceSize }
import ./bookkeeping { Name }
import ./change
import ./damage { Damage, is_bad_sector }
import ./deletion
import ./journal { Journal }
import ./journal_file { CommitInDoubt, JournalFile }
import ./live
import ./marks
import ./playback
import ./recovery
import ./report
import ./reserve
import ./store { Refusal, Store }
import ./tether { Tether }
import ./volume { Volume }

// Nothing commits without meeting the conditions of `change.commit`.
claim never uses JournalFile.commit except [change.commit]

// Nothing writes to the volume or shortens it but the functions whose claims say where they may.
claim never uses Volume.write except [change.commit_sound, Volume.write_image]
claim never uses Volume.write_image except [recovery.replay]
claim never uses Volume.trim except [change.commit_sound, recovery.replay, Store.settle]

// Nothing recovers or settles a store but the functions whose claims say that it's the one on disk.
claim never uses recovery.replay except [Store.settle, store.recover]

claim never uses Store.settle except [
  Store.open_to_change,
  deletion.open_to_delete,
  Tether.open_to_save,
]

// Nothing replaces the journal but `init`, and the recovery that has replayed it.
claim never uses journal_file.save except [store.create, recovery.replay]

// Nothing resizes a file but the functions whose claims say which one, or to what size.
claim never uses io.File.resize except [JournalFile.confirm, Volume.trim, reserve.release]
claim never uses JournalFile.confirm except [JournalFile.commit]

// The reserve is only given up for the journal, and never for sound.
claim never uses reserve.spend except [JournalFile.append, JournalFile.commit, journal_file.save]

claim never uses files except [
  files.read,
  store.create,
  store.lock_folder,
  Volume.open_to_write,
  Volume.write,
  Volume.trim,
  Volume.sync,
  Volume.mark,
  journal_file.save,
  JournalFile.begin,
  JournalFile.append,
  JournalFile.commit,
  reserve.fill,
]

// Keeps recordings in the folder STORE.
data Options {
  folder: cli.File,
  wait: Duration = 30s,  // how long to wait while another command has the store
  command: Command,
}

Options is cli.Cli { folder as "STORE", command as "COMMAND" }

type Command =
  | init  // make an empty store
  | import(name: Name, file: cli.FileOrDash)  // add a recording (- is standard input)
  | extend(name: Name, file: cli.FileOrDash)  // add sound to the end of a recording
  | record(name: Name, file: cli.FileOrDash, Record)  // save a live feed as it comes
  | rename(old: Name, new: Name)  // give a recording a name that's free
  | delete(name: Name)  // remove a recording, and free its pages
  | export(name: Name)  // write a recording to standard output
  | list  // print each recording's size in bytes and its name
  | check  // read everything, and report any damage
  | recover(Recover)  // replay the journal, and report on its entries

data Record {
  piece_size: PieceSize = 1_048_576,  // save each time that this much has arrived
  resume: Bool,                       // add to the recording if it exists
}

Record is cli.Cli { piece_size as "--every BYTES" }

data Recover {
  dry_run: Bool,  // print the report, but write nothing
}

fn print(text: Str) { io.write_stdout("{text}\n") }

fn print_recovery(journal: Journal) {
  io.print_error("reel: recovered from an interrupted change\n{report.describe(journal)}")
}

fn open_to_change(folder: Path, wait: Duration) -> Store {
  Store.open_to_change(folder, wait, print_recovery)
}

fn list(take opened: Store) {
  is_any_live = opened.volume.has_mark(marks.any_live())
  var lines = ""
  for each in opened.recordings_by_name() {
    is_live = is_any_live and opened.volume.has_mark(marks.live(each.name))
    lines.add("{each.size}\t{each.name}{if is_live { "\tlive" } else { "" }}\n")
  }

  // Printing may have to wait, and mustn't keep the store meanwhile.
  _ = take opened
  if not lines.is_empty() { io.write_stdout(lines) }
}

// Only fails once it has tried every recording, so that the user learns which ones are still good.
fn check(take opened: Store) {
  var damaged_count = 0
  for recording in opened.recordings_by_name() {
    verdict = {
      playback.play(opened.volume, recording, _ => {})
      "ok"
    } catch e {
      if e is io.Error(error) and not is_bad_sector(error) { fail e }
      damaged_count += 1
      "damaged"
    }

    print("{verdict}\t{recording.name}")
  }

  opened.check_bookkeeping()
  if damaged_count > 0 { fail Damage.bad_recordings(damaged_count) }
}

fn run(options: Options) {
  folder = options.folder.path()
  match options.command {
    :init => store.create(folder, options.wait)
    :import(name, file) => {
      var source = io.reader_or_stdin(file.path())
      change.import_recording(open_to_change(folder, options.wait), name, edit source)
    }
    :extend(name, file) => {
      var source = io.reader_or_stdin(file.path())
      store.look_ahead(folder, volume => store.check_not_live(volume, name))
      change.extend_recording(open_to_change(folder, options.wait), name, edit source)
    }
    :record(name, file, record) => {
      var source = live.open_feed(file.path())
      plan = live.Plan { folder, name, piece_size: record.piece_size, may_resume: record.resume }
      live.record(plan, options.wait, edit source, print_recovery)
    }
    :rename(from, to) => change.rename_recording(open_to_change(folder, options.wait), from, to)
    :delete(name) => deletion.delete(folder, options.wait, name, print_recovery)
    :export(name) => {
      opened = Store.open_to_export(folder, options.wait, name)
      recording = opened.catalog.find(name) else fail Refusal.not_found(name)
      playback.play(opened.volume, recording, sound => io.write_stdout(sound))
    }
    :list => list(Store.open_to_read(folder, options.wait))
    :check => check(Store.open_to_check(folder, options.wait))
    :recover(recover) => if recover.dry_run {
      opened = Store.open_to_read(folder, options.wait)
      opened.check_fit_to_change()
      print("{report.describe(opened.journal)}\nThis was a dry run, so nothing was written.")
    } else {
      store.recover(folder, options.wait, journal => print(report.describe(journal)))
    }
  }
}

fn main() -> u8 {
  options = cli.read<Options>("reel") catch e { return cli.report(e) }
  run(options) catch e {
    return match e {
      Refusal(refusal) => io.report(1, "reel: {refusal}")
      io.Error(error) => io.report(3, "reel: {error}")
      Damage(damage) => io.report(4, "reel: the store is damaged: {damage}")
      CommitInDoubt(doubt) =>
        io.report(5, "reel: the change may or may not be saved: {doubt.cause}")
    }
  }

  0
}
