# reel

A store for long recordings. Sound is written once, straight to its pages. Only directory and pointer pages go through the recovery journal. When a freed one is reused for sound, the journal gets a cancellation, so that recovery doesn't write the old page over it.

## Running it

    stet build -o tmp/reel
    cd tmp
    head -c 8192 /dev/urandom > interview.wav

    ./reel shows init
    echo ding | ./reel shows import jingle -
    ./reel shows delete jingle
    ./reel shows import interview interview.wav
    ./reel shows recover

The interview's sound took the jingle's pointer page, so the last command prints:

    import jingle (committed)
      entry 2: skipped pointer page 2, cancelled by entry 11
      entry 3: replayed directory page 0
    delete jingle (committed)
      entry 7: replayed directory page 0
    import interview (committed)
      entry 11: honored the cancellation of page 2
      entry 12: replayed pointer page 3
      entry 13: replayed directory page 0
    4 replayed, 1 skipped

| `reel STORE …` | What it does |
|-|-|
| `init` | Makes an empty store in the folder STORE |
| `import NAME FILE` | Adds a recording. A FILE of `-` is standard input |
| `extend NAME FILE` | Adds sound to the end of a recording |
| `record NAME FILE [--every BYTES] [--resume]` | Adds a live feed, and saves it as it comes |
| `rename OLD NEW` | Gives a recording a name that's free, without reading or writing its sound |
| `delete NAME` | Removes a recording, and frees its pages |
| `export NAME` | Writes a recording to standard output |
| `list` | Prints each recording's size in bytes and its name, and `live` if it's being recorded |
| `check` | Reads everything, and says which recordings are damaged, or have a sector that the disk can't read |
| `recover [--dry-run]` | Replays the journal, and reports what was replayed and skipped |

After a kill, the next import, extend, record, rename or delete recovers by itself, and prints that report on standard error. test/kill.sh shows a real kill.

An import or an extension has the store to itself until its input ends, so don't pipe an export of the same store into one. Other commands wait for 30 seconds, or as long as `--wait` says, and are then refused as busy.

`export` and `check` only have the store while they read its bookkeeping. An export writes what the recording held at that moment, and changes go on meanwhile. Only deletions wait: for an export of that recording, even if it has been renamed since, and for any `check`. A deletion that's waiting holds up nobody. It's for the recording that had the name when that wait began, and says "no recording" if that one has lost it.

An import takes whatever arrives before its input ends. It can't tell that a pipe's writer died, and it reads a growing file only as far as the size that it had when the command started.

A store's files `pages`, `journal` and `confirmed` only make sense together. Copy them while no change is running, as `flock -s shows cp -a shows backup` does, and restore all three. `reserve` holds no data, and needn't be copied. STORE may be a link, but `journal` and `confirmed` may not.

The exit code is 1 for a refusal, 2 for a bad command line, 3 if reading or writing failed, and 4 for a damaged store. After any of those, no recording has changed, except by the saves that a `record` had made. It's 5 if the disk failed during the commit. Then run `recover`, and `list` will show whether the change was saved.

### Recording a live feed

    arecord -t raw -f cd | ./reel shows record breakfast - --every 176400

This creates `breakfast` and prints `0`. Each time that another 176,400 bytes have arrived, a second of this sound, it saves them as one change and prints the recording's size. That much is then safe. BYTES is from 1 to 67,108,864, and 1,048,576 by default. A save costs several syncs, so keep to a few a second.

At the input's end, or on SIGINT, SIGTERM, SIGHUP, SIGQUIT, SIGUSR1, SIGUSR2 or SIGALRM, it saves the rest of what it has read, and exits with 0. Under `nohup`, a hangup does nothing. Any other signal that ends it counts as a kill.

If reading or a save fails, it exits with the usual code, and the earlier saves stay. If only printing fails, it goes on. A feed that's missing or is a folder exits with 3, and creates nothing.

Between saves every other command works, including other `record`s. But deleting, extending, renaming or recording `breakfast` is refused until this one ends. Then it can be filed, which frees its name for the next show:

    ./reel shows rename breakfast "breakfast 2027-01-08"

`--wait` only limits its start. After that it waits for a busy store as long as it takes, even after a signal. It keeps reading meanwhile, until it has 64 MiB beyond the piece that's waiting, and only then does the feed stall.

**A kill or a power cut** loses only what came after the last size that was printed. While the saves keep up, that's less than BYTES, or twice that in the middle of a save. If they're behind, as when the store is busy, it can be BYTES and 64 MiB, and one more read of 64 KiB. Whatever was still in the pipe is lost too.

**To resume,** add `--resume`. The recording isn't live any more, and needs no repair. This prints the size that it has, and adds the new input after that:

    arecord -t raw -f cd | ./reel shows record breakfast - --every 176400 --resume

It skips none of its input. So to carry on from a file, leave out as much as `list` shows, which may be a save more than was printed:

    size=$(./reel shows list | awk -F '\t' '$2 == "breakfast" { print $1 }')
    tail -c +$((size + 1)) breakfast.raw | ./reel shows record breakfast - --resume

**To copy the store** during a recording, take its lock as usual:

    flock -s shows cp -a shows backup

The copy has each live recording as far as a save, as an ordinary one. Saves wait until the copy is done, so a feed stalls if it sends over 64 MiB in that time, which is six minutes of this one. To copy just a recording, export it, which holds up no save.

**If the store is replaced** during a recording, `record` writes nothing more, says "replaced", and exits with 1. What it hadn't saved is lost. It looks before each save and at its end, for two things: that STORE still leads to the very file `pages` that it started in, and that its recording has the id, size and checksum that it left. It can't notice:

- A swap before it next looks, or one that's undone by then. Meanwhile the recording isn't live in the new store. A save that's under way ends in the old one.
- A swap after its last save, if the store then stays busy for half a second.
- A copy that's written over the files, as `cp` does, and has the recording just as it left it. The feed goes on unharmed, whatever else that copy undid.
- A change to the sound itself, such as restoring `pages` alone. That's for `check` to find.
- Files that are written or moved one by one during a save. Hold the store's lock for that, as `flock shows cp backup/* shows` does.

### Several feeds at once

A recording's sound lies in *extents*, which are runs of pages, and every command and every save reads the list of all of them. So that feeds don't cut each other into an extent for each save, a save leaves room after every other live recording: an eighth of that one's size, up to 16 MiB. A show of three hours then has about 85 extents at `--every 176400`, and 40 at `--every 16000`.

A room is only free pages. Imports use it, as does any feed once its own has ended or the disk is full. Where it makes the store grow, it's first written as zeros. That adds half to what two feeds write, and nearly doubles it for many. One feed writes no zeros, and nor do feeds in the space of deleted shows.

These stores were laid out by a script, and timed in the system's cache, on a disk with quick syncs:

| Two feeds, filed every three hours | Extents | A save | Its memory |
|-|-|-|-|
| 30 days | 40,000 | 3 ms | 12 MB |
| 30 days, after two years of deleting shows at random (as modeled) | 260,000 | 12 ms | 32 MB |
| 14 days, recorded by an older build | 2,400,000 | 140 ms | 220 MB |
| 30 days, recorded by an older build | 5,200,000 | 270 ms | 450 MB |

The limits that remain:

- Saves take turns, so all the feeds' saves together have to fit in each second. That last store only just keeps up with two a second, and wouldn't on a machine half as fast. A feed that falls behind gives no warning but its late sizes.
- Nothing moves sound that's already saved. A store that an older build has cut up stays slow until those shows are deleted. Delete both channels' shows of the same hours together, or new feeds fill the small gaps and are cut up just as badly. Or copy each show to a new store, by `reel old export NAME | reel new import NAME -`, and compare their lists.
- Only a live recording gets a room, and only saves leave one. Recordings that grow in turn by `extend`, or by short runs of `record --resume`, still get an extent each time. So does a feed for each import or extension that comes between its saves.

### If the disk is full

A store holds 4 MiB (4,194,304 bytes) of the disk in the file `reserve`. So `recover` and `delete` work with no free byte, after a kill too, and for any number of deletions in a row. A deletion gives nothing back to the disk, but the next import can use its pages. An import, an extension, a save or a rename that doesn't fit exits with 3, and leaves the reserve for those two.

The store gives up just what a write to its journal lacks, and takes that back when it next empties the journal. The reserve can't cover:

- Another program taking that space at that very moment, or after a kill that comes before the store has taken it back. Such a kill can cost as much as the journal's size, usually 1 MB at most. Deletions work while 64 KB is left, but recovering from a kill during a commit needs the journal's size. The reserve grows back at the next change or recovery that finds room.
- A store that hasn't got one yet. `init`, a change or a recovery makes it if there's room for all of it, and otherwise goes on without. Someone else's file called `reserve` is left alone, and the store then has none.
- A journal that's larger than the reserve, after a kill during its commit. That takes a recording which is scattered over some 100,000 gaps.
- A disk that's out of inodes, or where shortening a file frees nothing for this user. Nor one that needs new space to overwrite a page, or only reports that it's full at a sync. Compression, snapshots, copy-on-write, network disks and sparse copies of `pages` can do those things.
- The report of `recover`, if you send it to a file on the same disk.

### If a pointer page is bad

If it's corrupt or the disk can't read it, only its recording is lost. `list` still shows it, `check` calls it damaged, and exporting it writes no sound and exits with 4. The others play as usual.

Nobody can tell which pages were its own, so `recover`, its dry run and every change exit with 4, name it and write nothing. The exception is deleting such a recording. Once all of them are deleted, their pages are free and the store works as before. A read can fail just once, so run `check` again before you delete anything.

### If `confirmed` is lost

Every command but `init` exits with 4, names that file, and writes nothing. `init` refuses the folder too. An empty file in its place, as `touch shows/confirmed` makes, opens the store again.

The risk is that, until the next change commits, nothing says how far the journal should go. If its end is damaged or lost too, that passes for a crash: changes that were reported as done are undone, and recovery can cut off their sound for good. So copy the store first, and see that `list` shows what you expect before you recover or change it.

## How it works

A store is two files of 4 KB pages, `pages` and `journal`, a blank one, `confirmed`, and its `reserve`. A change:

1. takes pages that the last commit left free, and logs a cancellation for any that the journal has an image of;
2. writes its sound, and syncs it;
3. logs images of the bookkeeping pages that it changed, and syncs them;
4. logs its commit, and syncs that;
5. sets the length of `confirmed` to the commit's number, syncs that, and marks the journal as settled.

A crash can tear the journal's end, and damage there looks just the same. `confirmed` tells them apart: a journal that can't be read as far as that number is damaged.

If the settled mark is missing, the next change recovers before it takes any page. If the journal ends in a commit, recovery first saves a new copy of it, since that commit may never have reached the disk. Start reading at src/change.stet, src/entries.stet and src/recovery.stet.

A change locks the store's folder. A `record`, an export and a `check` let go of that lock, and leave a *mark* that says what they're doing (src/marks.stet). It's a lock on a range of `pages`, so it writes nothing and ends with its process. An export's mark goes by the recording's first pointer page, which a rename doesn't change. An older build of reel doesn't heed the same marks, so don't run one beside this one.

Each recording has a random id, which tells it from a later one of the same name. Stores from before there were ids open as they are. But once this build has changed one, an older build calls it damaged.

Every command and every save reads all of the bookkeeping, which took 10 ms for 5,000 recordings in the system's cache. An 8 GB recording goes in or out in under 15 MB of memory, by `record` too. A busy store adds 64 MiB to that, and the largest pieces take about 140 MB in all.

## What's proved

The proofs are about one command at a time. They start from the journal and the directory as it read them, and assume that nothing else changes the files while it has the store. For every rule below, these parts are only tested:

- that the store's lock keeps other commands out;
- that the command line reaches the right code with the right names, and that the exit code tells what happened;
- that bookkeeping is encoded correctly and goes to the right place in the journal, so that the next command reads back what this one wrote;
- that a fair request succeeds.

Several rules need the store to be *safe* (src/safety.stet): no page has two uses or is past the end, and a replay would write nothing over sound. A new store is safe, and each commit and each recovery keeps it so. Entries with no commit after them make no difference to a replay. The conditions that every change has to meet are on `commit` in src/change.stet.

- **Recovery never overwrites a recording.** In a safe store, no replay writes to a page of sound, however old that sound is. In case the files were misread or tampered with, this is also checked before every replay, for all the sound that can be found. That check never refuses a safe store.
- **Cancellations.** Recovery replays an *image*, the journal's copy of a page, exactly when it committed and no newer, committed cancellation names that page. It writes those images oldest first.
- **A change harms no committed byte.** In a safe store, what a change writes to `pages` never lands on bookkeeping or on a recording's sound, even when it fills a recording's last page. Shortening `pages` cuts off no page that the directory uses, even in a store that isn't safe.
- **A change does what it says to the directory.** The other recordings keep their names, sizes, checksums and pages. An import adds a name that was free, a deletion removes its name, and an extension or a save keeps the pages that the recording had, in order. That the new pages hold the input, and that the new size and checksum match it, are only tested.
- **Renames.** A rename gives a recording a name that was free, frees its old one, and keeps its size, checksum and pages. It reads and writes no sound.
- **A replay gives the new directory.** In a safe store, if a replay gave the old directory and pointer pages before a commit, it gives the new ones after it.
- **Reuse.** New sound never goes to a page that was in use at the last commit. A change only starts once the one before it has finished or been recovered, and recovery saves an unfinished change's commit again before it replays it. That this keeps a deleted recording's pages safe through a power cut is only tested.
- **A bad pointer page.** No import, extension, save or rename starts while a recording is known to have one, and none of that recording's sound is played. Deleting it harms no other recording in an otherwise safe store. Noticing a bad page, and blaming the right recording, are only tested.
- **Saves.** Each save of a `record` is a change, so the rules for changes hold for it. The size that's printed after a save is one that it has committed, and a save that has succeeded isn't repeated. That the pieces are the feed, in order, and that the first printed size is right, are only tested.
- **A replaced store.** A save only adds to a recording that has the id, size and checksum that it expects, and it doesn't recover or trim a store until it has checked that. What it then expects is what it committed. That this is carried on to the next save, that another `pages` is told from its own, and that a swap in the middle of a save harms neither store, are only tested.
- **Marks.** A deletion only goes ahead once it has found no mark of a `record` or an export of that recording, or of a `check`. `extend`, `rename` and the start of a `record` only go ahead once they've found no mark of a `record` of it. That each export and `check` leaves its mark, that marks are made and looked for while the store is locked, and that they last and are seen by other processes, are only tested.
- **A waiting deletion.** An attempt that has seen the store, and has to wait, notes the id that it found under the name. That note never changes, and an attempt that has one deletes no recording with another id. An extension, a save and a rename all keep a recording's id. That the note is carried on to the next attempt is only tested, and that no two recordings have the same id is left to chance, at one in 2^63.
- **Syncs.** A change's sound and journal entries are synced before its commit is written. The commit is synced before it's noted in `confirmed`, and both are synced before the change succeeds. Replayed pages are synced before the journal is emptied, and only `init` and recovery may replace the journal.
- **The report.** What it concludes about each entry is true, and the images that it calls replayed are the ones that recovery writes, in order. Recovery makes the report after it has written them, and before it empties the journal. Its wording, its totals, and when a change prints it, are only tested.
- **A damaged journal.** Whatever its bytes are, it's refused if it ends before the last confirmed commit. That commit's number always comes from the length of a file that exists. That the file is `confirmed` is only tested, and so is noticing damage by a checksum.

## What's only tested

- Recordings read back exactly, and each change is whole or absent after kills, power cuts, torn writes and disk errors, including several in a row and during recovery. Those faults also meet a directory page that's added or dropped, and a second pointer page.
- After those faults, a renamed recording has exactly one of its two names, and the new one if the rename was reported as done.
- Sound is written once, and never enters the journal.
- Feeds that take turns need few extents and leave little space unused, and no save fails on a full disk for the sake of a room.
- After a kill or a power cut, the report's text matches the writes that recovery made, and what became of the last change.
- Deletions and recoveries succeed on a full disk, with those faults too, and the reserve grows back. Only the journal's writes can spend it, which the compiler checks.
- A bad or unreadable pointer page costs only its own recording, and the commands that are refused because of it write nothing.
- Commands that run at once act as if they took turns, and a `record` takes a turn for each save. No page goes to two recordings, and an export plays only its own sound, even if its recording is renamed or the disk loses a commit that it saw.
- After a kill, a power cut or a disk error, a recording has what it had before and then an exact beginning of its feed, at least as far as the last printed size.
- A waiting deletion removes its own recording or none, whatever else changes meanwhile. A `record` writes nothing to a store that has taken its own one's place, and creates nothing for a feed that's a folder.
- A `record` saves what it has read after a signal, keeps reading while the store is busy, and keeps within its memory. Neither its saves nor a stream of readers starve the other. test/live.sh tries real pipes, signals and kills.
- In a store whose files are cut short or of different ages, recovery does what its dry run said, and only refuses what `check` calls damaged. It leaves playable whatever was playable. Such a store can still pass for an older state of itself.
- `init` refuses a folder where it would overwrite someone's data.
- Damage to sound, bookkeeping, or the journal as far as its last confirmed commit, is reported by a command that reads it. An unreadable end after that commit is taken for a crash. It holds no change that was reported as done, and only recovery's report mentions it.

All of this assumes that a sync which succeeds has saved the bytes, that a torn write harms no bytes outside it, and that a crash leaves a file that's being resized with its old length or its new one. An extension or a save relies on the second, since it fills the recording's last page in place.
