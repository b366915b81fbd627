# Notes

## Open questions
None.

## Rules that must always hold
1. I hear about changes in the order that they happened.
2. A repeat is merged only into a record that I haven't read, and never across a different event for the same file.
3. Both halves of a move carry the same number, and no other move has it.
4. I only ever read whole records.
5. If I miss a change that I was watching for, I get an overflow notice.
6. No user holds more watches or queued bytes than their limits allow.
7. My task never sleeps while it has something to read.
8. If a change that I asked for happens anywhere under my watched tree, I get its record or an overflow notice, however folders have moved. That watch tells me of nothing outside it.
9. Once I've cancelled a watch, my task never reads a record with its number. Rules 5 and 8 then owe that watch nothing, but still hold for my others.
10. My usage counts just the watches and the records that my tasks still hold.
11. After a notice, I can always tell which of my watches have ended.
12. A catalog that's asleep lists each photograph in its folders exactly once.

## Other rules
- A change is told to the watches on the file's folder, then to the tree watches on each folder above, nearest first, and last to those on the file itself. On one file or folder, the oldest goes first. That's also the order in which tasks wake, and in which they use up a shared limit.
- A shared limit is used up by each half of a move in turn. So if there's room for just one task's two halves, an older watch may lose them to a younger one.
- A task that's woken again before the scheduler is given it keeps its first place.
- A tree watch covers what's under its folder when the change happens, and counts as one watch. On a file it's refused as not a folder.
- Where several of a task's folder watches cover an entry, only the nearest that wants that kind reports it. Each half of a move chooses for itself. A watch on the changed file or folder itself gets a record too.
- A folder's move reports only that folder, and nothing inside it.
- A name has at most 255 bytes, and a record's path at most 1,024. A wanted event with a longer path is lost, like one that doesn't fit the user's limit.
- A change that a task didn't ask to hear doesn't keep two repeats apart. But a move of the file does, and so does a move of any folder strictly between it and the watched one, heard or not, even if it moves back.
- A user's tasks share its queued bytes, so one slow task can bring the others overflow notices until it reads or exits.
- A user may have any number of tasks, though each keeps some storage that counts toward no limit. One that has no watches and nothing to read keeps only a few KB, however it got there.
- Changes may be slower in a slot that more than 63 files have had.
- A task has one watch on a file. Watching it again, by either call, replaces the kinds and the reach, keeps the number, and works even at the user's limit.
- A task's watch numbers are never used again, and after 2^32 - 1 of them `watch` is refused.
- `unwatch` queues no record, and leaves those that are already queued.
- `cancel_watch` ends a watch as `unwatch` does, is refused just when that is, and throws away the watch's unread records. The task's other records and any notice stay, and a woken task stays woken. It may also take time in proportion to the task's unread records.
- A record that was thrown away still keeps apart the repeats on either side of it.
- A record stands in for each of the task's tree watches further out that covered the change and wanted it when it happened. Throwing it away brings a notice, unless those have all been cancelled. One that ended in another way still counts, since it would have left its records, and so does one that has an earlier record of its own for that file. Apart from the allowance below, nothing else makes a cancel bring a notice.
- A task keeps track of at least 256 such pairs of an inner and an outer watch, counted from when it last read everything. Beyond that, to bound its memory, it may get the notice even though that record's outer watches were cancelled. But once it has cancelled every tree watch that its records have stood in for in that time, it gets none.
- Ending a folder's last tree watch may visit all that the folder holds.
- A move onto a name that's taken follows POSIX, and the replaced file is reported as deleted before the move. A move to the same place reports nothing.
- Only an empty folder can be removed. There are no links and no permissions, so any task may watch any file.
- A read into a buffer that's too small for the next record, or for both halves of the next move, is refused with the size that it needs. `safe_buffer_size` is always enough.
- The demo's catalog lists a photograph under the nearest of the folders that it was given. If one of those was inside another and has moved, what takes its place is listed with a second slash, as in `photos//greek/a.jpg`.
- The catalog lists and reports each folder under its path without extra slashes. The root's `a.jpg` is `/a.jpg`. That first slash already keeps the root's photographs apart from the other folders', so they never get a second.
- The catalog says once that a folder went, as in `self_deleted inbox/`. If that record was lost, the line follows the rescan's. It doesn't follow a new folder of that name.
- However far behind the catalog is, a run takes time for its records and at most about one full rescan. A small move scans only what moved.
