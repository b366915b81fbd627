# Reviews

## 2027-01-08, of 81a019e
**I found no bug.**

### What I tried
- 40 million random calls in 1,820 runs of an optimized build, against a model of my own. Every record, usage, listing, waking and refusal agreed, though the only error compared was the size that a read needs. The runs mixed nested watches, cancels, folder moves, replaced files, dead ids, odd and overlong names, limits from 0 to 2^56, and partial reads of queues up to 890 KB.
- Folders of 65,535 to 65,537 names that differ only at the end, and one of a million 255-byte names. A removed file's id and an exited task's were still refused after 20 million others had come and gone.
- Small cancels after a burst of 900,000 records, and a reader who stays 500,000 behind. Both stayed quick.
- README's example from a separate project, and the demo.

### For the owner to decide
The ticket, NOTES.md or README.md allows each of these, but each could hurt a user. I saw them all.

1. **Should cancelling an inner watch force a rescan?** This is the open question in NOTES.md. Start tree watches on `photos` and `photos/greek`, write `greek/a.jpg`, cancel `greek`, and write `photos/b.jpg`. The task reads only an overflow notice, which is the rescan that the ticket wanted to avoid. Without it, `photos` would silently miss the first write. But the notice comes even if `photos` has an unread `modified greek/a.jpg` of its own, from before `greek` was watched, and so misses nothing.
2. **Should cancelling from the outside in always avoid that notice?** README.md and `cancel_watch`'s comment say that it does. By the rules in NOTES.md, it doesn't in these cases, and a task with no watches left is told to rescan:
   - Nest four tree watches, and watch 300 folders inside the deepest, all for `modified`. Write an `a.jpg` in each, and cancel all 304, outermost first. With 200 folders there's no notice.
   - With the two watches above, write `greek/a.jpg`, move `greek` to the root, and move `photos` into it. Cancel `greek`, which is now outermost, and then `photos`.
3. **Should there be a way to drop a removed folder's records?** With a limit of 65,536 bytes, create and remove 1,365 scans in a watched `scratch`, and remove `scratch`. That ends the watch, so the cancel is refused, as the ticket asks. Its records keep the whole limit, and the next write in `photos` is lost, with a notice.
4. **Should there be a way to cancel many watches at once?** Each cancel goes through the whole queue. With 2,000 watched folders and 500 unread writes in each, cancelling them all took 42 s. Unwatching them and reading the million records took 0.02 s.
5. **Should idle tasks' storage count toward a limit?** Each of one user's 5,000 tasks queued 2,000 writes and then cancelled its watch. Under a limit of 65,536 bytes, `usage` gave no watches and no bytes, and the kernel held 1.3 GB.
6. **Are very deep trees quick enough?** In a chain of 100,000 folders, starting a tree watch on each from the top down took 167 s. Building such a chain by moving each new folder to the bottom took 14 s.
