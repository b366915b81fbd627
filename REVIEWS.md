# Reviews

## 2027-01-08, of 81a019e
**I found no bug.**

### What I tried
- 40 million random calls in 1,820 runs of an optimized build, against a model of my own. Every record, usage, listing, waking and refusal agreed, though the only error compared was the size that a read needs. The runs mixed nested watches, cancels, folder moves, replaced files, dead ids, odd and overlong names, limits from 0 to 2^56, and partial reads of queues up to 890 KB.
- Folders of 65,535 to 65,537 names that differ only at the end, and one of a million 255-byte names. A removed file's id and an exited task's were still refused after 20 million others had come and gone.
- Small cancels after a burst of 900,000 records, and a reader who stays 500,000 behind. Both stayed quick.
- README's example from a separate project, and the demo.

### For the owner to decide
The ticket, NOTES.md or README.md allows each of these, but each could hurt a user. I saw them all.

1. **Should cancelling an inner watch force a rescan?** This is the open question in NOTES.md. Start tree watches on `photos` and `photos/greek`, write `greek/a.jpg`, cancel `greek`, and write `photos/b.jpg`. The task reads only an overflow notice, which is the rescan that the ticket wanted to avoid. Without it, `photos` would silently miss the first write. But the notice comes even if `photos` has an unread `modified greek/a.jpg` of its own, from before `greek` was watched, and so misses nothing.
2. **Should cancelling from the outside in always avoid that notice?** README.md and `cancel_watch`'s comment say that it does. By the rules in NOTES.md, it doesn't in these cases, and a task with no watches left is told to rescan:
   - Nest four tree watches, and watch 300 folders inside the deepest, all for `modified`. Write an `a.jpg` in each, and cancel all 304, outermost first. With 200 folders there's no notice.
   - With the two watches above, write `greek/a.jpg`, move `greek` to the root, and move `photos` into it. Cancel `greek`, which is now outermost, and then `photos`.
3. **Should there be a way to drop a removed folder's records?** With a limit of 65,536 bytes, create and remove 1,365 scans in a watched `scratch`, and remove `scratch`. That ends the watch, so the cancel is refused, as the ticket asks. Its records keep the whole limit, and the next write in `photos` is lost, with a notice.
4. **Should there be a way to cancel many watches at once?** Each cancel goes through the whole queue. With 2,000 watched folders and 500 unread writes in each, cancelling them all took 42 s. Unwatching them and reading the million records took 0.02 s.
5. **Should idle tasks' storage count toward a limit?** Each of one user's 5,000 tasks queued 2,000 writes and then cancelled its watch. Under a limit of 65,536 bytes, `usage` gave no watches and no bytes, and the kernel held 1.3 GB.
6. **Are very deep trees quick enough?** In a chain of 100,000 folders, starting a tree watch on each from the top down took 167 s. Building such a chain by moving each new folder to the bottom took 14 s.

## 2027-01-08, of 49d74ce
This second review looked where the first didn't. **I found two bugs in the demo's catalog, and none in the package itself.**

### Bugs
1. **A catalog that's behind can take minutes to catch up, where a full rescan takes half a second.**
   - *Input.* Start a `Catalog` on an empty `photos`, with a limit of 65,536 bytes. Before it next runs, do this 200 times: make a folder with one photograph under the root, move it in as `photos/incoming`, and rename it to `dig0`, `dig1` and so on. Then move in a folder of a million photographs as `photos/incoming`, and call `run`.
   - *Right answer.* About a second. Only 1,000,200 photographs arrived, and the large folder moved once. Its arrival alone takes 0.5 s, and so does starting a new catalog on the finished tree.
   - *What it did.* `run` took 188 s for those 601 records, though its list was right. With 200,000 photographs in the last folder, it took 0.1 s after no earlier uploads, 1.3 s after 10, and 62 s after 500.
2. **A catalog silently loses a photograph if an inner folder is given twice, the second time with a doubled slash.** Few users would do that, but `find` accepts extra slashes, and the catalog accepts a folder twice.
   - *Input.* With `photos/greek/a.jpg`, start a `Catalog` on `["photos", "photos/greek", "photos//greek"]`. Move `greek` to the root as `attic`, make a new `photos/greek/a.jpg`, and call `run`. Remove the new file, and call `run` again.
   - *Right answer.* Two photographs and then one, since a folder that moves is still followed. That's what it gives if the third path is `photos/greek`.
   - *What it did.* It listed one and then none, though the first photograph was still there.

### What else I tried
- About 90,000 random calls, made both here and on a real folder under inotify, with ordinary watches. I compared every error, and unpacked the bytes by the documented layout, padding included. Apart from self records' cookies and folder flags, which I left out, they differed in just four harmless ways. Here a replaced file is reported as deleted, `deleted` comes before `self_deleted`, a removal changes no attributes, and moving a file onto a folder that holds it is `is_a_folder` and not `not_empty`.
- `Events` on each of those reads, cut at every byte. It accepted just the cuts between records.
- Counters at their real limits: over 2^31 files in one slot and as many folders, over 2^32 tasks, moves and writes, and all 2^32 - 1 of a task's watch numbers. The first ids never came back, cookies and versions carried on, and the next watch was refused.
- 30,000 random histories of the catalog, with up to five nested folders, the root among them, extra slashes, 255-byte names and a limit of 0. Three lost a photograph, each with a doubled slash in a folder's path, which led to bug 2.
- Both benchmarks, against the commits from before tree watches and before cancelling. The busy day takes 2.0 to 2.1 s in all three.
- From a separate project, each kind of id as a map's key, and a copied `Kernel`, which kept its records when the original cancelled them.

### For the owner to decide
The documents can be read to allow each of these. I saw them all.

1. **Should a task be told which watches ended during an overflow?** `self_deleted` is lost like any record, and README.md only says to rescan. With a limit of 16 bytes, watch `a.jpg`, write it, and save over it by moving another file to its name. The task reads `modified` and a notice. The name is still there, but later writes bring nothing. The demo falls into this too: with a limit of 65,536 bytes, create and remove 1,400 scans in `inbox`, remove `inbox`, and make it again with a photograph. The catalog says "rescanned 0 photographs", never says that its folder went, and sleeps with no watches.
2. **Should the oldest watch get a move when a shared limit has room for just one?** NOTES.md says that the oldest uses up the limit first, but that holds for each half and not for the move. With a limit of 48 bytes, one user's tasks A and then B watch the root, and `a.jpg` is renamed to `b.jpg`. A reads only a notice, and B reads both halves.
3. **Should a task that went back to sleep keep its place in line?** A and then B watch `a.jpg`, B also watches `b.jpg`, and both sleep. Write `b.jpg`, and have B read and sleep again with no call of `next_woken`. Write `a.jpg`. The scheduler is given B and then A, though A's watch is older.
4. **Is it all right that cancelling made writes under nested watches slower?** The ticket says that other calls keep their speed, and README.md names this work without its cost. A task has tree watches on 100,000 folders of one file each, and on some nested folders above them all. Write each file and read the records, with no cancel. At best, a write went from 109 to 155 ns under one outer watch, from 135 to 273 ns under four, and from 153 to 380 ns under eight, comparing 8e72f2c with today.
5. **Should one overlong path cost a full rescan at each change?** Put `a.jpg` under four nested folders with 255-byte names, in a catalog of a million photographs. Its path has 1,029 bytes, so each write brings a notice. Twenty writes, with the catalog run after each, took 5.7 s. Anyone who can make such a file can keep the catalog rescanning.
