# Notes

README.md explains most of the terms that are used here. A value is stored as numbered *pieces* in the tree's *leaves*, and *branches* are the pages that lead to those.

## Rules that must always hold
1. Once my batch is accepted, or has evicted a record, it never runs out of space, whatever other apps do.
2. If my batch is refused, nothing has changed, and nothing has been evicted.
3. An edit never uses more pages than were reserved for it, and never grows the file past my limit.
4. In a file that's whole, I can delete any record, however large, and recover from a kill, without taking anything from the disk.
5. What I was told is saved stays saved. I never see half of a batch or half of a record, even after a kill and one damaged page, and whichever reads fail.
   - **This has a limit.** If an edit is killed, the file then loses its end, and page 0 is damaged or unreadable too, both markers are gone. `get` may then exit with 0 and a value that was never saved. That goes for killed deletions and swaps too, and not only for edits that grew the file.
   - Nor does it cover a page that goes back to its earlier contents, which isn't noticed.
6. A damaged page, even one that can't be read, only stops the edits that need that page. A read that fails once, and would work the next time, never costs a record.
7. No key or value makes an edit exit with 0 without being saved.
8. Only records that I called expendable are evicted, and no more than are needed.
9. A swap is never refused for lack of space, never evicts a record, and gives back the space that the old value no longer needs.

## Other rules
Input and output:
- The first `--` on a command line is a separator, so a key or a value of `--` needs another before it. It's wrong input as the last word of a `delete`, or of a `put` with no value, where it may have been meant as a key or the value.
- If a batch names a key twice, the later edit wins. A line may end with CR LF, so write `\x0d` for a value that ends with a CR.
- A batch whose last line has no line end is rejected, since it may have been cut short. One that's cut between two lines can't be told from a whole one.
- If an edit's explanation can't be printed, the exit code still says what happened to the store.

Space:
- A journal may borrow the emergency reserve, so a small batch that adds no page is accepted even on a full disk.
- Unless it's a swap, replacing a large value can be refused even if the new one is smaller, since the old pages have to be kept for a rollback. The record can always be deleted first.
- A batch that deletes several records is all or nothing, so it can be refused if its journal is long. One that only deletes one record is carried out and explained as `delete` would.
- A disk that won't give the pages that it reported, or that reported nothing and won't give them, counts as full. The batch then takes none from it.
- Some disks only report being full at a sync. Recovery expects to be told once, as on Linux, and starts over. If every sync fails while the disk is full, edits exit with 4 until other files are removed. Nothing is lost, and reads go on.

Deletions:
- Deleting a missing key succeeds. `delete` takes its keys in order, and a kill leaves the earlier ones gone and the later ones whole.
- A record is gone for readers after the first step that touches it. Deleting small records frees space only once two pages can merge.
- Deleted bytes aren't wiped, and may stay in the file's spare pages.

Limits and evictions:
- If the limit and the disk are both too low, the refusal names the limit. If `--limit` is given twice, the later one counts.
- A file that's past the limit isn't made to shrink. A batch may use all the pages that the file has, and those that its evictions free.
- A batch always fits after its evictions, and wouldn't with one record fewer. Only a small case has time to try every smaller number, so it works up from none, in *strides*. A stride frees at most as many pages as the batch is still short of, or if that's more, 1 page for the first stride, 2 for the second, then 4, and so on. A record that frees more than that is a stride by itself. A number that would fit can only be missed if the batch stops fitting again within the same stride.
- An expendable record that's passed over for its damage isn't reported, and doesn't change the exit code.
- A batch that's killed, or that the disk fails, may have evicted records without printing them. They stay evicted, and the recovery doesn't name them either.

Swaps:
- A batch that names one key twice has several edits, so it's no swap.
- Like any replacement, a swap needs every page of the old value. If one is damaged, it exits with 4 and changes nothing, and the record has to be deleted first.
- If a page of the old value is damaged once the new one is saved, the new one stays, and the space from that page on is given up. The swap exits with 4, or a recovery says so.
- The edit that finishes a killed swap prints `recovered: finished a swap`.
- If a swap has to recover from an earlier kill, it prints that before its two lines. The second of those says `bytes` even for 1.

Recovery:
- Even an edit that's then refused recovers from an earlier kill. Until a recovery, the space that the killed edit had set aside stays in the file.
- A marker that's damaged isn't reported, since a power cut can leave it so, and the next edit mends it.
- `check` calls a file that has lost part of its reserve damaged, until `recover` has restored it. Another edit may roll back a killed one before it says to run `recover`.

Damage:
- A command needs a page if one of its record's pieces belongs there, or the piece after its last, whose absence marks the end. It also needs the header, and the branches above those pages.
- A deletion that meets damage goes on to its other keys, and exits with 4 at the end. A recovery that gives up on one doesn't change its command's exit code. An edit that damage stops still prints what its recovery did.
- A damaged page that has to move, so that the file can shrink, is replaced by a *stand-in*, which only keeps its old number for later reports. Any record's edit may do that, without saying so. What the page held then stays lost, even if the disk could read it later.
- A damaged branch also gets a stand-in before a page that may be under it moves, which can take one of the pages that an edit frees. Pages that a damaged branch has cut off keep their space.
- A read that fails for a reason that's about the whole file, such as its permissions, is a disk failure and not damage.

Time and memory:
- Writers take turns, and wait for readers, with no time limit.
- A batch is held in memory with the pages that it touches, so a `put` takes about twice its value's size. `get` and `list` hold their output in memory.
- Evictions can add as much memory as the evicted records' size, and the batch is rehearsed several times to choose them. One that stays a few pages short for a long way can take over ten times as long as it would with room to spare.
- A swap is first rehearsed as an ordinary batch, to see whether it fits. That takes the time and memory that it would for any batch, which can be the old value's size.
