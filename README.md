# reel

A store for long recordings. Sound is written once, straight to its pages. Only directory and pointer pages go through the recovery journal. When a freed one is reused for sound, the journal gets a cancellation, so that recovery doesn't write the old page over it.

## Running it

    stet build -o tmp/reel
    cd tmp
    head -c 8192 /dev/urandom > interview.wav

    ./reel shows init
    echo ding | ./reel shows import jingle -
    ./reel shows delete jingle
    ./reel shows import interview interview.wav
    ./reel shows recover

The interview's sound took the jingle's pointer page, so the last command prints:

    import jingle (committed)
      entry 2: skipped pointer page 2, cancelled by entry 11
      entry 3: replayed directory page 0
    delete jingle (committed)
      entry 7: replayed directory page 0
    import interview (committed)
      entry 11: honored the cancellation of page 2
      entry 12: replayed pointer page 3
      entry 13: replayed directory page 0
    4 replayed, 1 skipped

| `reel STORE …` | What it does |
|-|-|
| `init` | Makes an empty store in the folder STORE |
| `import NAME FILE` | Adds a recording. A FILE of `-` is standard input |
| `extend NAME FILE` | Adds sound to the end of a recording |
| `delete NAME` | Removes a recording, and frees its pages |
| `export NAME` | Writes a recording to standard output |
| `list` | Prints each recording's size in bytes and its name |
| `check` | Reads everything, and says which recordings are damaged |
| `recover [--dry-run]` | Replays the journal, and reports what was replayed and skipped |

After a kill, the next import, extend or delete recovers by itself, and prints that report on standard error. test/kill.sh shows a real kill.

A change has the store to itself until its input ends, so don't pipe an export into the same store. Other commands wait for 30 seconds, or as long as `--wait` says.

The exit code is 1 for a refusal, 2 for a bad command line, 3 if reading or writing failed, and 4 for a damaged store. After any of those, no recording has changed. It's 5 if the disk failed during the commit. Then run `recover`, and `list` will show whether the change was saved.

## How it works

A store is two files of 4 KB pages, `pages` and `journal`, and a blank one, `confirmed`. A change:

1. takes pages that the last commit left free, and logs a cancellation for any that the journal has an image of;
2. writes its sound, and syncs it;
3. logs images of the bookkeeping pages that it changed, and syncs them;
4. logs its commit, and syncs that;
5. sets the length of `confirmed` to the commit's number, syncs that, and marks the journal as settled.

A crash can tear the journal's end, and damage there looks just the same. `confirmed` tells them apart: a journal that can't be read as far as that number is damaged.

If the settled mark is missing, the next change recovers before it takes any page. If the journal ends in a commit, recovery first saves a new copy of it, since that commit may never have reached the disk. Start reading at src/change.stet, src/entries.stet and src/recovery.stet.

Every command reads all of the bookkeeping, which took 10 ms for 5,000 recordings in the system's cache. An 8 GB recording goes in or out in under 15 MB of memory.

## What's proved

These are about the journal and the directory as they were read, and about the order of calls. Reading those files correctly, and writing to the right offset, are only tested.

- Recovery replays an image exactly when it committed and no newer, committed cancellation names its page.
- New pages of sound are never ones that the last commit uses. When their own commit returns, the journal has nothing to replay over them. That later changes keep it so is tested, and checked before every replay: recovery refuses to start if it would overwrite sound.
- A change only gets a store whose journal is settled, and an unsettled commit is saved again before it's replayed. That this keeps a deleted recording's pages safe through a power cut is tested.
- Sound is synced before its commit is written, and so are the entries before that commit. A commit is synced before it's reported as done, and replayed pages before the journal is emptied.

## What's only tested

- Recordings read back exactly, and each change is whole or absent after kills, power cuts, torn writes and disk errors, including several in a row and during recovery.
- Sound never enters the journal, and the report matches the journal.
- Commands that run at once act as if they took turns.
- Damage to sound, bookkeeping, or the journal as far as its last confirmed commit, is reported.

All of this assumes that a sync which succeeds has saved the bytes, and that a torn write harms no bytes outside it. An extension relies on the second, since it fills the recording's last page in place.
