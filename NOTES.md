# Notes

## Open questions
- SPEC.md gives no protocol for the mirrors and no format for the files, so both are made up, in PROTOCOL.md and README.md. Do real mirrors have to be matched?
- The keeper can only learn of a restart at its next check of that mirror, and the table still lists the mirror until then. Each entry has the boot id that was checked, so that a reader can close that gap. Is that enough?
- A keeper that stops leaves its last table in place, since an empty one would take the results offline. Should it be emptied?
- routing.json can be read a moment before it's safely on disk. After a power cut in that moment the table before it is back, so a reader may see an edition go down. Should readers be required to keep the highest edition that they've seen?
- A mirror whose uploads hang takes about 90 s to be given up on for each of its provinces, one after another. Two such mirrors can hold a province back for many minutes while others have room. Should three failed uploads cost a mirror every province that it's still waiting for?
- The keeper forgets a wrong copy if it restarts before removing it, and lists it again. With one bad row in 100,000, the samples would take about nine hours to find it again. Should wrong copies be saved in state/, or mirrors be required to recompute their checksums?
- A mirror that still holds an earlier exam's higher edition is never given that province, and the log only says that too few were assigned. Should a new exam clear the mirrors? That would also undo corrections if state/ were lost.
- One busy answer (429 or 503) that's repeated on its retry unlists a whole mirror, so a crowd can empty the table. Should a busy mirror stay listed?
- A mirror that passes one check in every `--replace-after` is never replaced, however seldom it's listed, and one that has only just gone silent can still be assigned new files. Should such mirrors be passed over?
- On a nearly full fleet, a file can stay unopened where moving a needed copy would have made room. So can a province whose correction comes before the hour and doesn't fit, though its first edition did. Should copies be moved, or the first edition be opened?
- A change to `opens_at` does nothing until the keeper is restarted, so a postponed announcement opens at the old time. Should it watch fleet.json?

## Rules that must always hold
1. No file is unsealed before the announced time.
2. Every mirror listed for a province serves the same edition.
3. A province's edition number never goes down, even across a crash. A power cut during a save is the exception, as above.
4. A restarted mirror stays unlisted until it has been checked again.
5. A province doesn't open until enough copies of it are ready.
6. A copy that a check finds wrong is unlisted.
7. A lost copy is replaced, as long as some mirror has room for it.
8. A spare never keeps a needed copy out.
9. What a mirror serves isn't changed until it has been out of the saved table for `--drain`.

## Other rules
- A check compares each copy's SHA-256 and three random rows with the keeper's file. A whole check gets five times `--timeout`.
- A copy that was found wrong stays unlisted until it's uploaded again, or the keeper restarts.
- A copy that's missing or failing is unlisted when its mirror's check ends.
- Files in results/ whose names start with a dot, or don't end in `.csv` in lower case, are ignored. The log says nothing of them, or of a province that has no file.
- A copy whose lookups get status 500 is unlisted, and is uploaded again if that lasts for `--replace-after`. So is one whose lookups get no proper answer, while its mirror still answers for a province that doesn't exist. If the mirror doesn't, or the status is 429 or 503, the whole check fails.
- Two names in fleet.json whose mirrors give the same boot id count as one mirror, under the name that passed a check first. The other is logged, and is tried again every `--replace-after`.
- One failed check unlists a mirror. Its provinces move only when every check has failed for `--replace-after`, and don't move back.
- After three failed chores or damaged copies for one province, a mirror loses that province for at least `--replace-after`. Until the keeper restarts, mirrors that have lost it less often are assigned it first, and switch to its corrections first.
- A surplus copy stays listed until the assigned mirrors, spares included, all serve the newest edition that there's room for, unless its space is wanted first. Copies aren't moved just to even out the load.
- A needed copy that finds no free room takes the place of spares, the largest first. A copy counts as a spare only while its province has enough others ready. That mirror gets no uploads until they're gone.
- A needed copy is never moved to make room for another. So on a nearly full fleet, a file can be left short of copies where a different packing would have fitted it.
- A mirror sets aside twice a file's size, so that a correction fits beside it. A file that too few mirrors are large enough for is refused.
- The first file that's accepted under an edition number stays that edition. To undo a correction, put in a higher one.
- A keeper won't start if a file in state/editions no longer matches the checksum beside it. Copying the original over it mends that. A file with no checksum beside it is trusted.
- Only the newest edition is opened, so a correction that comes just before the announced time holds its province back until it's uploaded.
- A correction waits for as many ready copies as an opening does. While it switches over, about half of the mirrors stay listed, or as many as the province needs if that's fewer. A province with a single copy has none for about `--drain`.
- A correction isn't uploaded while too few mirrors are up and have room for it. The log says so, and the listed edition goes on being repaired. A mirror that had already switched, and can't be listed, is loaded with the listed edition again.
- While the table can't be saved, it goes stale, the log says so, and the mirrors in it are left alone.
- A keeper that starts leaves the old table in place until it has tried every mirror once.
- A copy that's found open before the announced time is removed. A province that has opened stays listed, even if the clock or `opens_at` is changed.
- Copies of a province that isn't in fleet.json, or of a later edition than the keeper has, are left alone. A province that leaves fleet.json keeps its edition in the table, with no mirrors.
