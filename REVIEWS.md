# Reviews

## 2027-01-08, at 66d381c

Tried on the built program:

- About 72,000 random imports, extensions, records, renames, deletions and recoveries against a model, with sound that copies the store's own pages. Some 10,000 were stopped by a kill, EIO or ENOSPC at a system call. All agreed with the model.
- Odd and longest names, odd folder names, closed standard streams, named pipes, pipes that stall for two minutes, signals, and importing the store's own `pages`.
- Files that were cut short, damaged, older, linked or replaced while in use. Renames and deletions during exports and checks, four feeds at once, 3,000 recordings, and one of 6 GB.

Not tried: power cuts, or a disk that's really full.

### Bugs

**1. A waiting deletion can delete the next show of that name, for good.** With a `show` of 3 MB:

    reel s init; reel s import breakfast show
    head -c 2G /dev/zero | reel s import long -    # so that a check takes a while
    reel s export breakfast | (sleep 5; cat >/dev/null) &
    reel s check &
    sleep 0.1; reel s delete breakfast &
    sleep 0.1; reel s rename breakfast monday
    echo tuesday | reel s import breakfast -
    wait; reel s list

The deletion should exit with 1 and "no recording", and the new `breakfast` should stay. NOTES.md says so of a recording that's renamed while its deletion waits for an export, "even if another has taken the name". Without the `check`, that's what happens.

Instead the deletion exited with 0, and `list` showed only `long` and `monday`, 3 times out of 3. The new show was gone although its import had succeeded, and the one that was meant to go was kept. There are two more ways to lose it:

- With the `check` and no export.
- With the export and no `check`. While `delete breakfast` waits, run `rename breakfast monday`, `delete monday`, and at once `import breakfast` of another 3 MB. The first deletion took the new show in 13 runs of 100.

**2. If the store is replaced under a `record`, it carries on in whichever recording has that name, and exits with 0.** This copies and restores the store as README.md says, while holding its lock:

    reel s init
    for p in aaaa bbbb cccc dddd; do printf $p; sleep 1; done | reel s record show - --every 4 &
    sleep 0.5; flock -s s cp -a s backup
    sleep 1; flock s cp backup/{pages,journal,confirmed} s
    wait; reel s export show

The `record` should fail, or at least warn. By rule 11, a recording holds an exact beginning of its feed, and README.md calls each printed size safe. Instead it printed 0, 4, 8, 8 and 12 and exited with 0. The show was `aaaaccccdddd`, with a piece missing from its middle, and `check` called it ok. The feed can also go into another show:

- Record through a link, `current -> monday`, and switch that to the store `tuesday`, which has a finished `show` that holds `TUESDAY`. That became `TUESDAYbbbbcccc`, and Monday's stopped at `aaaa`.
- Move the folder away, and its backup into its place. The show is then no longer `live`, so it can be renamed. The rest of the feed went into the next import of that name.

**3. Minor: other signals lose what a `record` has read.** Send `abc` down an open pipe to `record x -`, and then send it SIGQUIT (Ctrl-\\), SIGUSR1 or SIGALRM. NOTES.md says that "no signal but a kill or a hangup ends it before it has saved what it read", so `x` should have 3 bytes. Each of them ended it, and `x` had none. It may be the note that's wrong.

### For the owner to decide

README.md or NOTES.md names all but the last two of these. Each was seen, and could hurt a user.

- **A cut-off input is imported as a success.** `reel s export a --wait 1s | reel s import b -` made an empty `b` 6 times out of 6, with exit 0 from the import. A script that then deletes `a` loses the show. A writer that's killed gives a short recording in the same way. Piping into `record` works.
- **`record` of a file that's still growing stops at its first size.** It saved 300,000 of 6,300,000 bytes, and exited with 0 and no warning.
- **One old recording's bad pointer page ends every live feed** at its next save, with exit 4, and what it had read is lost. No new feed can start until someone deletes that recording.
- **Four bad bytes in a directory page, or in a committed journal entry, stop every export.** The sound is intact, and nothing can rescue it but a backup.
- **Older files can pass for a good store.** With an older `pages`, a finished rename was undone, and `check` exited with 0. After `touch confirmed` and a journal cut short, `recover` cut off a finished import's sound, and reported nothing skipped.
- **A hangup loses the unsaved part of a feed,** as when its terminal closes. SIGTERM saves it.
- **A stream of readers can keep a show from starting.** With ten loops of `list` on 3,000 recordings, a new `record` was refused as busy after 30 seconds. With six, a rename waited 16 seconds. Readers give way only to saves.
- **A store's files can't be links to another folder,** as for keeping `pages` on a larger disk. Commands exit with 3, and advise editing package.stet. A link to the whole folder works.

## 2027-01-08, at 0fa2a93

The code is as it was for the review above, so its bugs are still open. This one looked where that didn't:

- **Power cuts.** About 35,000 random commands were traced, and their writes and syncs put on a model disk. A third met a power cut that lost or tore unsynced sectors, and a third a kill. Some 4,000 failed at a sync. Every change was whole, and none that was reported as done was lost. The model did lose data when it ignored the syncs of `pages`, or those of `journal`.
- **A full disk,** as a limit on the blocks of the store's files: 13,000 commands, 2,300 of them killed. Every deletion and recovery that wasn't killed succeeded.
- SIGINT and SIGTERM at random moments of 300 feeds, from pipes and sockets. Each byte that was read was saved. In 150 pipelines that were stopped by a signal, no import committed.
- Eight backlogs at once, input that's partly read already, /proc files, a full standard output, names like options, a store inside a store, and a limit on file size.
- Stores with weeks of feeds in them, and an import into 130,000 gaps.

Not tried: a real power cut, or a real disk that's full or slow.

### Bugs

**1. Once a store holds two weeks of two feeds, it can't keep up with them, and in the end they stall.** Run README.md's command for two channels at once, day and night, and file the shows every three hours:

    arecord -t raw -f cd | reel s record one - --every 176400 &
    arecord -t raw -f cd | reel s record two - --every 176400 &

That's two saves a second, within README.md's "few a second". They should keep up, as they do when the same sound came from one feed. Instead every save gets slower as the store fills. This times 50 saves of a new recording, with nothing else using the store:

    head -c 8820000 /dev/zero | reel s record t - --every 176400

| The store holds | 50 saves | Two feeds at their real speed |
|-|-|-|
| 28 days of one feed, 400 GB | 0.2 s | |
| 7 days of two, 200 GB | 12 s | Kept up |
| 14 days of two, 400 GB | 30 s | 71 seconds unsaved after 5 minutes, and growing steadily |
| 30 days of two, 850 GB | 69 s | 64 MiB behind after 10 minutes, and then each stalled for 78 of the next 120 seconds |

A live source loses its sound while it's stalled, and `record` gave no warning and exited with 0. On the last store, six minutes of each feed were unsaved by then, and stopping by SIGTERM took 18 minutes. It's the number of saves that counts: 14 days of two feeds with `--every 16000` is 37 GB, and was as slow. A `record` there took 200 MB of memory, where README.md says 15.

A script wrote these stores, since recording them takes weeks. Each has silent shows in a sparse `pages`, laid out as feeds that save in turn leave them, with an extent for each save. `check` passed the 37 GB one. Two real feeds left 793 extents in 900 saves. The start of it shows with reel alone:

    reel s init
    for n in a b; do timeout 480 reel s record $n /dev/zero --every 4096 >/dev/null & done; wait

After that, 500 saves of 4,096 bytes took 4.7 s, against 0.8 s in a new store.

### For the owner to decide

Each was seen, and could hurt a user. README.md or NOTES.md allows the first three.

- **One bad byte at the start of `reserve` turns it off for good, and nothing says so.** It passes for someone else's file. `check` said ok, and then a deletion on a full disk exited with 3. The same deletion worked in an undamaged copy.
- **An unreadable first sector of `reserve` stops changes,** though that file holds no data. `delete`, `record` and `recover` exited with 3, while `check` said ok.
- **One unreadable sector of sound ends an export,** and no command can get at the rest. A show of 50 MiB gave its first 1 MiB, and exit 3.
- **A `record` whose input can't be read at all still takes the name.** With a folder as FILE, it exited with 3 and left an empty recording, so the corrected command needs `--resume` or a deletion. An import leaves no recording.
- **A store that has lost its `journal` is called no store.** `check` exits with 1 and "there's no store in that folder", as for a mistyped path, though `pages` is still there. A lost `confirmed` is reported as damage, with exit 4.
