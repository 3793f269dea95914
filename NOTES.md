# Notes

## Open questions
- SPEC.md doesn't say when a cancellation is logged. Here it's part of the change that reuses the page, and not of the deletion that freed it. So a page that's never reused is never cancelled.
- SPEC.md doesn't say who starts recovery. Here it's `recover`, or the next command that changes the store. Commands that only read see the recovered state, but write nothing and report nothing.

## Rules that must always hold
1. Recovery never writes an old bookkeeping page over a committed recording.
2. A cancellation suppresses only entries older than itself, and only if it committed.
3. A page isn't reused until the deletion that freed it is safely on disk.
4. A change happens whole or not at all, and one that was reported as done survives a kill or a power cut.
5. Sound is written once. It never goes through the journal.
6. After a kill, the report says truly which entries were replayed and which were skipped.
7. Damage is reported. It's never passed off as sound, or as an older state of the store.
