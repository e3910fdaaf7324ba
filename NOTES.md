# Notes

## Open questions
- SPEC.md gives no protocol for the mirrors and no format for the files, so both are made up here. Do real mirrors have to be matched?
- The keeper can only learn of a restart at its next call to that mirror, and the table still lists the mirror until then. Each entry has the boot id that was checked, so that a reader can close that gap. Is that enough?
- A keeper that stops leaves its last table in place, since an empty one would take the results offline. Should it be emptied?

## Rules that must always hold
1. No file is unsealed before the announced time.
2. Every mirror listed for a province serves the same edition.
3. A province's edition number never goes down, even across a crash.
4. A restarted mirror stays unlisted until it has been checked again.
5. A province doesn't open until enough copies of it are ready.
6. Nobody is sent to a copy that gave a wrong answer.
7. A lost copy is replaced, as long as some mirror has room for it.
