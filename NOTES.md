# Notes

## Open questions
None.

## Rules that must always hold
1. Recovery never writes an old bookkeeping page over a committed recording.
2. A cancellation suppresses only entries older than itself, and only if it committed.
3. A page isn't reused until the deletion that freed it is safely on disk.
4. A change happens whole or not at all, and one that was reported as done survives a kill or a power cut. So a renamed recording always has exactly one of its two names.
5. Sound is written once. It never goes through the journal.
6. After a kill, the report says truly which entries were replayed and which were skipped.
7. Damage that fails a checksum is reported, and isn't passed off as sound or as an older state of the store. Nor does a missing `confirmed` let a recording that was reported as done vanish unreported.
8. A bad pointer page costs only its own recording. No page of another recording is freed or overwritten because of it.
9. A full disk never stops a deletion or a recovery, within the limits that README.md gives.
10. A `record` adds only to its own recording, and never leaves a hole in it. Even after a kill or a power cut, that recording holds what it had before and then an exact beginning of its feed, at least as far as the last size that was printed.
11. Whatever else runs meanwhile, no page is given to two recordings, and an export never plays another recording's sound.
12. A rename changes no recording's sound, and no other recording's name.
13. A deletion that waits for a reader never removes a recording that took the name meanwhile.

## Other rules

### Names and pages
- A name is 1 to 255 bytes of UTF-8 with no control characters, line separators or characters that change the direction of text, so that it fits in a directory page and on a line. Names are compared and sorted by their bytes.
- A recording may be empty.
- `init` refuses a folder that has a journal, a file called `pages` or `confirmed` that isn't blank, or someone else's file called `reserve`.
- Apart from the rooms that a save passes over, the lowest free pages are used first, however small the gap. A deletion doesn't erase the sound in the pages that it frees.
- A cancellation is logged by the change that reuses the page, and not by the deletion that freed it. So a page that's never reused is never cancelled.
- On a full disk, an import, an extension, a save or a rename may use the reserve for its journal entries, but never for sound. It has to leave enough to copy the journal, and 256 KiB more for deletions.

### Recovery and its report
- Commands that only read see the recovered state, but write nothing and report nothing. Until recovery, they may see a change whose commit a power cut would still undo. Such a change was never reported as done.
- The journal outlives each command. The first change that finds 256 entries or more in it replays and empties it, without a report. So does one that finds the reserve less than 512 KiB larger than the journal. A kill during that replay isn't reported either, and the next change just does it again.
- A change that fails partway counts as interrupted, so the next one reports a recovery.
- A report has no numbered line for the entries that only begin and end a change, so its numbers have gaps. A kill during recovery can make it appear twice.
- A change that can't print its report of a recovery goes on, and the report is lost. `recover` fails, and keeps the journal.

### Damage
- `export` only finds damaged sound once it has written all of it, and then exits with 4.
- A sector that the disk can't read counts as damage in a pointer page, and for `check` in sound too. Anywhere else, as in the sound that's being exported, it's a failed read, with exit code 3.
- A pointer page that the journal has a live image of is never bad, since that image is read in its place. Nor is one whose checksum and length are right, even if it names another recording's pages.
- A damaged directory page stops every command. So does a journal that's damaged or cut short before the end of its last confirmed commit, or damaged before any commit or settled entry. Nothing repairs it. Other unreadable pages of the journal count as its torn end.
- The files may read well but not fit together, as when two recordings name the same page, `pages` is shorter than the journal says, or a recording is past that end. Then `recover`, its dry run and every change exit with 4 and write nothing, even the deletion of a recording with a bad pointer page. So does `check`, once it has said which recordings are good. `list` and `export` still work, so those can be rescued.
- An older `pages`, or an older `journal` along with its `confirmed`, can pass for an older store, and recovery then makes it one.

### Live feeds
- A feed that's missing or is a folder, even as standard input, is refused before `record` looks at the store. If reading fails after that, `record` still saves what it had read before it exits.
- Creating the empty recording is a change too, and a report calls it `record NAME`. A `record` that resumes recovers first, so the size that it prints is safe.
- `record` reads a growing file only as far as the size that it had at the start.
- A signal to stop that comes while `record` is waiting to start ends it with 0, and it creates, reads and prints nothing. After the start, no number of them ends it before it has saved its backlog. It does that piece by piece, unless more than 1,000 pieces are waiting. Those go in as one change.
- If nobody reads the sizes, and their pipe fills up, `record` waits to print, without holding the store. It reads 4 MiB more meanwhile, or a piece if that's larger.
- A `record` whose store is gone says "replaced" too. So does one whose store is swapped after its last save, though all of its feed is in the old one.

### Commands that run at once
- A `record` that's behind leaves the store free for about a tenth of the time, so that other commands get their turn. While a save is waiting for the store, each command that only reads starts up to 100 ms late, so that the save gets its turn too.
- A rename only finds out that OLD is live once it has the store, so "no recording" and "already" come before its refusal with "being recorded".
- An export or a `check` that's under way during a rename goes on with the old name. That export doesn't hold up the deletion of another recording that takes the old name.
- A deletion's `--wait` covers its waits for the store and for readers together. The wait for readers begins when it first sees the store, which it can't while a change has it. If nothing has the name then, it says "no recording" at once. New exports can start during the wait. If the recording is renamed, the deletion still waits until the reader or its `--wait` ends, and deletes the recording if it has its name back by then.
- If the disk loses a commit that was in doubt while an export or a `check` that saw it is still reading, every change and recovery is refused as busy until that reader ends. Saves and deletions wait for it.
- A command that's waiting for the store when its folder is swapped goes on to the new one. One that's reading the journal just then says "replaced", and one that's further on ends in the old store.
