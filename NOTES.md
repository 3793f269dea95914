# Notes

## Open questions
- Is a pointer page bad if its checksum and its length are right, but it names another recording's pages? Only a stale or forged page can. Here it isn't, since the bookkeeping can't say which of the two is wrong. The files then don't fit together, so `list` and `export` work, and every change is refused.

## Rules that must always hold
1. Recovery never writes an old bookkeeping page over a committed recording.
2. A cancellation suppresses only entries older than itself, and only if it committed.
3. A page isn't reused until the deletion that freed it is safely on disk.
4. A change happens whole or not at all, and one that was reported as done survives a kill or a power cut.
5. Sound is written once. It never goes through the journal.
6. After a kill, the report says truly which entries were replayed and which were skipped.
7. Damage that fails a checksum is reported, and isn't passed off as sound or as an older state of the store.
8. A recording that was reported as done never vanishes unreported because `confirmed` is missing.
9. A bad pointer page costs only its own recording. No page of another recording is freed or overwritten because of it.
10. A full disk never stops a deletion or a recovery, within the limits that README.md gives.

## Other rules
- A name is 1 to 255 bytes of UTF-8 with no control characters, line separators or marks that change the direction of text, so that it fits in a directory page and on a line. Names are compared and sorted by their bytes.
- A recording may be empty. Importing a name that's taken is refused.
- The lowest free pages are used first. A deletion doesn't shrink the file of pages, or erase the sound in it.
- A cancellation is logged by the change that reuses the page, and not by the deletion that freed it. So a page that's never reused is never cancelled.
- Commands that only read see the recovered state, but write nothing and report nothing.
- The journal outlives each command. The first change that finds 256 entries or more in it replays and empties it, without a report. So does one that finds the reserve less than 512 KiB larger than the journal. A kill during that replay isn't reported either, and the next change just does it again.
- A change that fails partway counts as interrupted, so the next one reports a recovery.
- A report leaves out the entries that only mark a change's start and end, so its numbers have gaps. A kill during recovery can make it appear twice.
- A change that can't print its report of a recovery goes on, and the report is lost. `recover` fails, and keeps the journal.
- Until recovery, a reader may see a change whose commit a power cut would still undo. Such a change was never reported as done.
- `export` only finds damaged sound once it has written all of it, and then exits with 4.
- A sector that the disk can't read counts as damage in a pointer page, and for `check` in sound too. Anywhere else, as in the sound that's being exported, it's a failed read, with exit code 3.
- A pointer page that the journal has a live image of is never bad, since that image is read in its place.
- A damaged directory page stops every command. So does a journal that's damaged or cut short before the end of its last confirmed commit, or damaged before any commit or settled mark. Nothing repairs it.
- If the files read well but don't fit together, as when `pages` is shorter than the journal says or a recording is past that end, `recover`, its dry run and every change exit with 4 and write nothing, even the deletion of a recording with a bad pointer page. So does `check`, once it has said which recordings are good. `list` and `export` still work, so those can be rescued.
- An older `pages`, or an older `journal` along with its `confirmed`, can pass for an older store, and recovery then makes it one.
- Other unreadable pages of the journal count as its torn end. They hold nothing that was reported as done, and only recovery's report mentions them.
- On a full disk, an import or an extension may use the reserve for its journal entries, but never for sound. It has to leave enough to copy the journal, and 256 KiB more for deletions.
- `init` refuses a folder that has a journal, a file called `pages` or `confirmed` that isn't blank, or someone else's file called `reserve`.
