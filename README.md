# reel

reel is a command that keeps a broadcaster's recordings in a folder, called a *store*. It records live feeds, imports finished files, and plays them back byte for byte. Whatever it has reported as saved survives a kill or a power cut.

Many stores get that safety by writing everything twice, first to a journal and then to its place. Recordings are too long for that, so reel writes sound only once. Its journal holds just the bookkeeping, which says what the recordings are called and where their sound is.

## Recording a show

Build the program, and make an empty store called `shows`:

    stet build -o tmp/reel
    cd tmp
    ./reel shows init

**Record** a feed under the name `breakfast`. Any bytes will do, so random ones stand in for sound here. A real feed could be piped from `arecord -t raw -f cd`, which sends 176,400 bytes a second.

    head -c 300000 /dev/urandom > feed.raw
    cat feed.raw | ./reel shows record breakfast - --every 176400

It saves each time that another 176,400 bytes have arrived, and again when the feed ends. Each size that it prints is safely on disk:

    0
    176400
    300000

**File** the show under another name, which frees `breakfast` for tomorrow. Then **play it back**, and see that it's the same as the feed:

    ./reel shows rename breakfast monday
    ./reel shows export monday > played.raw
    cmp played.raw feed.raw

Import a jingle and **delete** it. The interview that comes next reuses its space:

    echo ding | ./reel shows import jingle -
    ./reel shows delete jingle
    head -c 8192 /dev/urandom | ./reel shows import interview -
    ./reel shows list

The list gives each recording's size in bytes, and its name:

    8192	interview
    300000	monday

### Reading a recovery's report

After a kill, the next command that changes the store first recovers it from the journal, and prints a report on standard error. You can also recover at any time:

    ./reel shows recover

The report has a heading for each change in the journal:

    record breakfast (committed)
      entry 2: replayed directory page 0
    record breakfast (committed)
      entry 6: replayed pointer page 45
      entry 7: replayed directory page 0
    record breakfast (committed)
      entry 11: replayed pointer page 45
      entry 12: replayed directory page 0
    rename breakfast to monday (committed)
      entry 16: replayed directory page 0
    import jingle (committed)
      entry 20: skipped pointer page 77, cancelled by entry 29
      entry 21: replayed directory page 0
    delete jingle (committed)
      entry 25: replayed directory page 0
    import interview (committed)
      entry 29: honored the cancellation of page 77
      entry 30: replayed pointer page 78
      entry 31: replayed directory page 0
    10 replayed, 1 skipped

A store is made of 4 KB pages. *Directory pages* list the recordings, and *pointer pages* say where a recording's sound is. Most journal entries are copies of such a page, and to *replay* one is to write it to its place.

Entry 20 is a copy of the jingle's pointer page. The interview's sound now fills that page, so replaying the copy would ruin it. That's why the interview logged a *cancellation*, entry 29, and recovery skipped the copy.

Every change here *committed*, which means that it counts. If a kill stops a change sooner, its heading says "never committed", its entries are skipped, and it has no effect. test/kill.sh shows that.

## Commands

| `reel STORE …` | What it does |
|-|-|
| `init` | Makes an empty store in the folder STORE. |
| `record NAME FILE [--every BYTES] [--resume]` | Saves a live feed as it comes. A FILE of `-` is standard input. |
| `import NAME FILE` | Adds a whole recording at once. |
| `extend NAME FILE` | Adds sound to the end of a recording. |
| `rename OLD NEW` | Gives a recording a name that's free. |
| `delete NAME` | Removes a recording, and frees its pages. |
| `export NAME` | Writes a recording to standard output. |
| `list` | Lists the recordings, with `live` after any that's being recorded. |
| `check` | Reads everything, and says which recordings are damaged or unreadable. |
| `recover [--dry-run]` | Replays the journal, and prints the report. A dry run only prints it. |

Each import, extension, rename and deletion is one *change*, and so is each *save* of a `record`.

The exit code is 1 for a refusal, 2 for a bad command line, 3 if reading or writing failed, and 4 for a damaged store. After any of those, no recording has changed, except by the saves that a `record` had made. It's 5 if the disk failed during a commit. Then run `recover`, and `list` will show whether the change was saved.

## What's proved

`stet prove` proves these rules for every input. The proofs are about one command at a time. They start from the bookkeeping as that command read it, and assume that nothing else changes the files while it has the store.

Some rules need the store to be *safe*: no page has two uses or is past the end, and a replay would write nothing over sound. It's proved that a new store is safe, and that every commit and every recovery keeps it so.

- **Recovery never overwrites a recording** in a safe store. In case the files were misread or tampered with, this is also checked before every replay, for all the sound that can be found. That check never refuses a safe store.
- **A copy of a page is replayed exactly when** it committed and no newer, committed cancellation names that page. The oldest goes first. In a safe store, if a replay gave the old bookkeeping before a commit, it gives the new bookkeeping after it.
- **The report is true** of each entry, and what it calls replayed is what recovery wrote, in order. It's made after those writes, and before the journal is emptied. Its wording, its totals, and when a change prints it, are only tested.
- **No page is reused too soon.** New sound never goes to a page that was in use at the last commit. A change only starts once the one before it has finished or been recovered, and recovery saves an unfinished change's commit again before it replays it. That this protects a deleted recording's pages through a power cut is only tested.
- **Writes are synced in order:** first a change's sound and journal entries, then its commit, and then a confirmation of that commit. Only then does it succeed. Replayed pages are synced before the journal is emptied, and only `init` and recovery replace the journal.
- **A change harms nothing that's saved.** In a safe store, it never writes over bookkeeping or a recording's sound. In any store, it cuts off no page that the directory uses, and the other recordings keep their names, sizes, checksums and pages.
- **A change does what it says.** An import adds a name that was free, and a deletion removes its name. An extension or a save keeps the recording's pages, in order. A rename only swaps its name for a free one, and reads and writes no sound. That new pages hold the input, and that the new size and checksum match it, are only tested.
- **The size that's printed after a save has been committed,** and a save that has succeeded isn't repeated. That the saved pieces are the feed, in order, and that the first printed size is right, are only tested.
- **A save only adds to the recording that it expects,** going by its size, its checksum and a random id. It doesn't recover or shorten a store before checking that, and then expects what it committed. Carrying that on to the next save, and telling another store's files from its own, are only tested.
- **A change looks for other users first.** A recording is only extended, renamed, recorded or deleted once no `record` of it has been found. A deletion also has to find no export of it, and no `check`. That those commands are always found while they run is only tested.
- **A waiting deletion keeps to its recording.** The attempt that first sees the store notes the id under the name. A later attempt never changes that id, and deletes no recording with another. Extensions, saves and renames keep the id. Passing it from one attempt to the next is only tested, and two recordings share an id by a chance of one in 2^63.
- **A bad pointer page is contained.** No import, extension, save or rename starts while a recording is known to have one, and none of that recording is played. Deleting it harms no other in an otherwise safe store. Noticing the page, and blaming the right recording, are only tested.
- **A journal that ends before its last confirmed commit is refused,** whatever its bytes are. That commit's number always comes from a file that exists. That it's the right file is only tested.

## What's only tested

`stet test --scripts` runs the tests, on a simulated machine that fails and on the built program. Every proof above relies on these tested parts:

- The store's lock keeps other commands out.
- The command line reaches the right code with the right names, a fair request succeeds, and the exit code tells what happened.
- The next command reads back the bookkeeping that this one wrote.

These promises are only tested too, as is the behavior in the sections that follow:

- Recordings read back exactly. Their sound is written once, and never enters the journal.
- Each change is whole or absent after kills, power cuts, torn writes and disk errors, even several in a row or during recovery. One that was reported as done is kept, and the report matches what became of the last one.
- After those faults, a live recording has what it had before and then an exact beginning of its feed, at least as far as the last printed size.
- Commands that run at once act as if they took turns, and neither saves nor readers starve the other. No page goes to two recordings, and an export plays only its own sound.
- Damage to sound, to bookkeeping, or to the journal as far as its last confirmed commit, is reported by a command that reads it. An unreadable end after that commit is taken for a crash. It holds nothing that was reported as done, and only recovery's report mentions it.

All of this assumes that a sync which succeeds has saved the bytes, and that a crash leaves a file that's being resized with its old length or its new one. It also assumes that a torn write harms no bytes outside it, since an extension or a save fills the recording's last page in place.

## More about recording and importing

BYTES is from 1 to 67,108,864, and 1,048,576 by default. A save costs several syncs, so keep to a few a second.

**To stop** a `record`, end its input, or send it SIGINT, SIGTERM, SIGHUP, SIGQUIT, SIGUSR1, SIGUSR2 or SIGALRM. It saves what it has read, and exits with 0. Under `nohup`, a hangup does nothing. Any other signal that ends it counts as a kill.

If reading or a save fails, it exits with the usual code. If only printing fails, it goes on. With a feed that's missing or is a folder, it exits with 3 and creates nothing. With a closed standard input, it creates an empty recording before it exits with 3.

**A kill or a power cut** loses only what came after the last size that was printed. While the saves keep up, that's less than BYTES, or twice that in the middle of a save. If they're behind, it can be BYTES and 64 MiB, and one more read of 64 KiB. Whatever was still in the pipe is lost too.

**To resume,** add `--resume`. The recording needs no repair. `record` prints the size that it has, and adds all of the new input after that. So to carry on from a file, leave out as much as `list` shows, which may be a save more than was printed:

    size=$(./reel shows list | awk -F '\t' '$2 == "monday" { print $1 }')
    tail -c +$((size + 1)) feed.raw | ./reel shows record monday - --resume

**An import** takes whatever arrives before its input ends. It can't tell that a pipe's writer died, and it reads a growing file only as far as the size that it had when the command started.

## Running commands at once

A command waits for a busy store for 30 seconds, or as long as `--wait` says, and is then refused.

- An import or an extension has the store to itself until its input ends, so don't pipe an export of the same store into one.
- A `record` leaves the store free between saves, even for other feeds. But deleting, extending, renaming or recording its recording is refused until it ends.
- For a `record`, `--wait` only limits the start. A stream of readers can keep it from starting, as ten loops of `list` on 3,000 recordings did. Once started, it waits as long as it takes, even after a signal. Its feed only stalls when it has read 64 MiB beyond the piece that's waiting.
- `export` and `check` only have the store while they read its bookkeeping. An export writes what the recording held at that moment, while changes go on.
- A deletion waits for any `check`, and for an export of its recording, even under an earlier name. It holds up nobody meanwhile. It's for the recording that had the name when that wait began, and says "no recording" if that one has lost it.

## Copying a store

A store has four files. `pages`, `journal` and `confirmed` only make sense together, so restore all three. `reserve` holds no data, and needn't be copied. Hold the store's lock while you copy:

    flock -s shows cp -a shows backup

The copy has each live recording as far as a save, as an ordinary one. Saves wait until it's done, so a CD-quality feed stalls after six minutes. To copy just one recording, export it.

Files that are cut short or of different ages can pass for an older state of the store. Even then, recovery does what its dry run said, only refuses what `check` calls damaged, and leaves playable whatever was playable.

**STORE may be a link,** but `journal` and `confirmed` may not, and `pages` can't be a link to another folder. If `confirmed` is a link, imports exit with 3, but readers don't refuse it. They can then call a good journal damaged, or miss damage to its end.

**If the store is replaced** during a recording, `record` writes nothing more, says "replaced", and exits with 1. What it hadn't saved is lost. Before each save and at its end, it checks that STORE still leads to the very file `pages` that it started in, and that its recording is as it left it. It can't notice these:

- It doesn't see a swap until it next looks, so it misses one that's undone by then. Meanwhile the recording isn't live in the new store. A save that's under way ends in the old one, and harms neither.
- It misses a swap after its last save, if the store then stays busy for half a second.
- It misses a copy that's written over the files, as by `cp`, and has the recording just as it left it. The feed goes on unharmed, whatever else that copy undid.
- It misses a change to the sound itself, such as restoring `pages` alone. That's for `check` to find.
- It misses files that are written or moved one by one during a save. So hold the lock while you restore, as `flock shows cp backup/* shows` does.

**Stores from older builds** open as they are. But once this build has changed one, a build from before recordings had ids calls it damaged. Don't run an older build beside this one, since they may not see each other's feeds and readers.

## When something goes wrong

### The disk is full

A store holds 4 MiB (4,194,304 bytes) of the disk in `reserve`. So `recover` and `delete` work with no free byte, after a kill too, and for any number of deletions in a row. A deletion gives nothing back to the disk, but the next recording can use its pages. Any other change that doesn't fit exits with 3, and leaves the reserve for those two.

The store gives up just what a write to its journal lacks, and takes that back when it next empties the journal. The compiler checks that no other write can spend it. The reserve has these limits:

- Another program may take that space at that very moment, or after a kill that comes before the store has taken it back. Such a kill can cost as much as the journal's size, usually 1 MB at most. Deletions work while 64 KB is left, but recovering from a kill during a commit needs the journal's size. The reserve grows back at the next change or recovery that finds the space.
- A store may not have one. `init`, a change or a recovery makes it if all of it fits, and otherwise goes on without. Someone else's file called `reserve` is left alone, and the store then has none.
- A reserve whose first page is damaged passes for someone else's file. An unreadable one stops changes with exit 3. `check` says ok of both.
- After a kill during a commit, the journal may be larger than the reserve. That takes a recording which is scattered over some 100,000 gaps.
- It's no help if the disk is out of inodes, frees nothing for this user when a file is shortened, needs new space to overwrite a page, or only reports that it's full at a sync. Compression, snapshots, copy-on-write, network disks and sparse copies of `pages` can do those things.
- It doesn't cover the report of `recover`, if you send that to a file on the same disk.

### A pointer page is bad

If the page is corrupt or unreadable, only its recording is lost. `list` still shows it, `check` calls it damaged, and exporting it writes no sound and exits with 4. The others play as usual.

Nobody can tell which pages were its own, so `recover`, its dry run and every change exit with 4, name it and write nothing. The exception is deleting such a recording. Once all of them are deleted, their pages are free and the store works as before. A read can fail just once, so run `check` again before you delete anything.

### A file is lost

A store that has lost its `journal` is called no store, with exit 1.

If it has lost `confirmed`, `init` refuses the folder, and every other command exits with 4, names that file and writes nothing. `touch shows/confirmed` opens the store again, but until the next change commits, nothing says how far the journal should go. If its end is damaged or lost too, that passes for a crash: changes that were reported as done are undone, and recovery can cut off their sound for good. So copy the store first, and see that `list` shows what you expect before you recover or change it.

## Large stores and several feeds

Every command and every save reads all of the bookkeeping, which took 10 ms for 5,000 recordings in the system's cache. An 8 GB recording goes in or out in under 15 MB of memory, by `record` too. A busy store adds 64 MiB to that, and the largest pieces take about 140 MB in all.

The bookkeeping grows with the number of *extents*, which are the runs of pages that sound lies in. So that feeds don't cut each other into an extent for each save, a save leaves a *room* of free pages after every other live recording: an eighth of that one's size, up to 16 MiB. A show of three hours then has about 85 extents at `--every 176400`, and 40 at `--every 16000`.

Imports may use a room, as may any feed once the room's own has ended or the disk is full. Where a room makes the store grow, it's first written as zeros. That adds half to what two feeds write, and nearly doubles it for many. One feed writes no zeros, and nor do feeds in the space of deleted shows.

These stores were laid out by a script, and timed in the system's cache, on a disk with quick syncs:

| Two feeds, filed every three hours | Extents | A save | Its memory |
|-|-|-|-|
| 30 days | 40,000 | 3 ms | 12 MB |
| 30 days, after two years of deleting shows at random (as modeled) | 260,000 | 12 ms | 32 MB |
| 14 days, recorded by an older build | 2,400,000 | 140 ms | 220 MB |
| 30 days, recorded by an older build | 5,200,000 | 270 ms | 450 MB |

- Saves take turns, so all the feeds' saves together have to fit in each second. That last store only just keeps up with two a second, and wouldn't on a machine half as fast. A feed that falls behind gives no warning but its late sizes.
- Nothing moves sound that's already saved, so a store that an older build has cut up stays slow until those shows are deleted. Delete both channels' shows of the same hours together, or new feeds fill the small gaps and are cut up just as badly. Or copy each show to a new store, by `reel old export NAME | reel new import NAME -`, and compare their lists.
- Only a live recording gets a room, and only saves leave one. Recordings that grow in turn by `extend`, or by short runs of `record --resume`, still get an extent each time. So does a feed for each import or extension that comes between its saves.

## Reading the code

Each of these begins with a comment that explains it.

| Start at | To learn |
|-|-|
| src/change.stet | The order of a change's writes. What every change has to prove is on `commit`. |
| src/placement.stet | Where new sound goes. |
| src/entries.stet, src/recovery.stet | Which entries are replayed, and how. |
| src/journal_file.stet | How `confirmed` tells a damaged journal from one that a crash tore. |
| src/store.stet, src/marks.stet | How a store is opened, and how commands that have let go of it see each other. |
| src/live.stet, src/tether.stet | How a feed is saved, and how it notices a replaced store. |
| src/deletion.stet | How a deletion waits. |
| src/safety.stet | What a safe store is. |
| src/end_to_end/ | What the whole program does, from a file of tests for each subject. |
