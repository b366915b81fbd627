# Notes

## Rules that must always hold
1. I hear about changes in the order that they happened.
2. A repeat is merged only into a record that I haven't read, and never across a different event for the same file.
3. Both halves of a move carry the same number, and no other move has it.
4. I only ever read whole records.
5. If I miss a change that I was watching for, I get an overflow notice.
6. No user holds more watches or queued bytes than their limits allow.
7. My task never sleeps while it has something to read.
8. If a change that I asked for happens anywhere under my watched tree, I get its record or an overflow notice, however folders have moved. That watch tells me of nothing outside it.
9. Once I've cancelled a watch, my task never reads a record with its number. Rules 5 and 8 then owe that watch nothing, but still hold for my others.
10. My usage counts just the watches and the records that my tasks still hold.
11. After a notice, I can always tell which of my watches have ended.
12. A catalog that's asleep lists each photograph in its folders exactly once.

## Other rules
- **Order.** A change is told to the watches on the file's folder, then to the tree watches on each folder above, nearest first, and last to those on the file itself. On one file or folder, the oldest goes first. Tasks wake in that order, though one that's woken again before the scheduler is given it keeps its first place.
- **Shared limits.** A user's tasks share its queued bytes, so one slow task can bring the others overflow notices until it reads or exits. They use the bytes up in the order above, for each half of a move in turn. So if there's room for just one task's two halves, an older watch may lose them to a younger one.
- **Tasks.** A user may have any number of tasks, though each keeps some storage that counts toward no limit.
- **Watches.** A task has one watch on a file. Watching it again, by either call, replaces the kinds and the reach, keeps the number, and works even at the user's limit. A task's watch numbers are never used again, and after 2^32 - 1 of them a new watch is refused. `unwatch` queues no record.
- **Tree watches.** One on a file is refused as not a folder. Each half of a move chooses the nearest folder watch for itself. A watch on the changed file or folder gets a record too.
- **Cancelling.** `cancel_watch` is refused just when `unwatch` is, and a woken task stays woken. A record that was thrown away still keeps apart the repeats on either side of it. It brings a notice unless every tree watch that it stood in for has been cancelled. One that ended in another way still counts, since it would have left its records, and so does one that has an earlier record of its own for that file. Within README.md's limit of 256 pairs, nothing else makes a cancel bring a notice.
- **Files.** A name has at most 255 bytes, and only an empty folder can be removed. A move onto a name that's taken follows POSIX, and the replaced file is reported as deleted before the move. A move to the same place reports nothing. There are no links and no permissions, so any task may watch any file.
- **Reads.** A read into a buffer that's too small for the next record, or for both halves of the next move, is refused with the size that it needs.
- **The catalog's paths.** The demo's catalog lists a photograph under the nearest of the folders that it was given, and lists and reports each folder under its path without extra slashes. If one of them was inside another and has moved, what takes its place is listed with a second slash, as in `photos//greek/a.jpg`. The root's `a.jpg` is `/a.jpg`. That first slash already keeps the root's photographs apart from the other folders', so they never get a second.
- **A catalog's folder that goes.** The catalog says once that a folder went, as in `self_deleted inbox/`. If that record was lost, the line follows the rescan's. It doesn't follow a new folder of that name.
- **Catching up.** However far behind the catalog is, a run takes time for its records and at most about one full rescan. A small move scans only what moved.
