# Notes

## Open questions
- Does a change that a task didn't ask to hear about count as "a different event for the same file"? We say no: only what's in the task's own queue keeps two repeats apart. A move always does, heard or not.
- Should one slow task be able to use up its user's queued bytes? We say yes, since the spec's limit is per user. That user's other tasks then get overflow notices until it reads or exits.
- The spec doesn't limit a name's length. We allow 255 bytes, as Linux does, so that a reader can choose a buffer that is always large enough.
- Should a user's tasks be limited too? We say no, since the spec limits only watches and queued bytes. But each task keeps some storage that counts toward neither, so 5,000 idle tasks can hold over 1 GB under a limit of 48 KB. Keeping none would make every burst allocate.
- Must changes stay nearly free in a slot that more than 63 files have had? We say no, and README gives the cost. A stamp of four bytes would cover millions of files, and take twice as much of the cache.

## Rules that must always hold
1. I hear about changes in the order that they happened.
2. A repeat is merged only into a record that I haven't read, and never across a different event for the same file.
3. Both halves of a move carry the same number, and no other move has it.
4. I only ever read whole records.
5. If I miss a change that I was watching for, I get an overflow notice.
6. No user holds more watches or queued bytes than their limits allow.
7. My task never sleeps while it has something to read.

## Other rules
- A change is told to the watches on the file's folder, oldest first, and then to those on the file itself. That's also the order in which tasks wake, and in which they use up a shared limit.
- A task that watches both a file and its folder gets a record from each watch.
- A task has one watch on a file. Watching it again replaces the kinds, keeps the number, and works even at the user's limit.
- A task's watch numbers are never used again, and after 2^32 - 1 of them `watch` is refused.
- `unwatch` queues no record, and leaves those that are already queued.
- A move onto a name that's taken follows POSIX, and the replaced file is reported as deleted before the move. A move to the same place reports nothing.
- Only an empty folder can be removed. There are no links and no permissions, so any task may watch any file.
- A read into a buffer that's too small for the next record, or for both halves of the next move, is refused with the size that it needs. `safe_buffer_size` is always enough.
