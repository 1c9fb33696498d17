# Notes

## Open questions
- Should `recover` restore the reserve of a file that's cut short if its page 0 is damaged too? Both markers are then gone, so a half-made edit can't be ruled out. For now it exits with 4, names page 0 and changes nothing, for the sake of rules 6 and 14.

## Rules that must always hold
1. Once my batch is accepted, it never runs out of space.
2. If my batch is refused, nothing has changed.
3. I can delete any record, however large, with no free disk left.
4. After a kill, the store recovers with no free disk left.
5. A batch never uses more pages than were reserved for it.
6. What I was told is saved stays saved, and I never see half of a batch or half of a record, even after a kill and one damaged page.
7. A damaged page, even one that can't be read, only stops the edits that need that page.
8. No key or value makes an edit exit with 0 without being saved.
9. Only records that I called expendable are evicted, no more than are needed, and none for a batch that's refused.
10. Once a record has been evicted, the batch can't run out of space, whatever other apps do.
11. An edit never grows the file past my limit.
12. A swap is never refused for lack of space, and never evicts a record.
13. A swap gives back the space that the old value no longer needs.
14. Whichever reads fail, I'm never shown half of a batch or half of a record.
15. A read that fails once, and would work the next time, never costs a record.
16. In a file that's whole, deleting and recovering take nothing from the disk.

## Other rules
These five are settled limits.
- Overwriting part of a file has to need no free space, as on ext4, F2FS and FAT. A disk that copies on write (Btrfs, ZFS, APFS) can refuse an overwrite when it's full. The command then reports a disk failure, the batch is all or nothing as ever, and reads go on.
- Some disks only report being full at a sync. Recovery expects to be told once, as on Linux, and starts over. If every sync fails while the disk is full, edits exit with 4 until other files are removed. Nothing is lost, and reads go on.
- A batch that deletes several records is all or nothing, so it can be refused if its journal is long. `delete` is never refused.
- A key has 1 to 512 bytes. A value may be as long as memory allows.
- A journal has no parity. If one of its copies is damaged or cut short between a kill and its recovery, every command reports that and exits with 4, for good. None changes the file, or shows anything wrong.

The rest:
- A journal may borrow the emergency reserve, so a small batch that adds no page is accepted even on a full disk.
- Unless it's a swap, replacing a large value can be refused even if the new one is smaller, since the old pages have to be kept for a rollback. The record can always be deleted first.
- The first `--` on a command line is a separator, so a key or a value of `--` needs another before it. It's wrong input as the last word of a `delete`, or of a `put` with no value, where it may have been meant as a key or the value.
- If a batch names a key twice, the later edit wins. A batch whose last line has no line end is rejected, since it may have been cut short. One that's cut between two lines can't be told from a whole one. A line may end with CR LF, so write `\x0d` for a value that ends with a CR.
- A batch that only deletes one record is carried out and explained as `delete` would.
- Deleting a missing key succeeds. `delete` takes its keys in order, and a kill leaves the earlier ones gone and the later ones whole.
- A record is gone for readers after the first step that touches it. Deleting small records frees space only once two pages can merge.
- Every edit recovers from an earlier kill first, even an edit that's then refused. Until then, the space that the killed edit had set aside stays in the file.
- `get`, `list` and `check` never write. After a kill, they show what recovery will leave.
- A journal has two markers, in the file's first and last pages. One that's damaged isn't reported, since a power cut can leave it so, and the next edit mends it.
- A command needs a page if one of its record's pieces belongs there, or the piece after its last, whose absence marks the end. It also needs the header, and the branches above those pages.
- A deletion that meets damage goes on to its other keys, and exits with 4 at the end. A recovery that gives up on one doesn't change its command's exit code. An edit that damage stops still prints what its recovery did.
- A damaged page that has to move, so that the file can shrink, is replaced by a stand-in. Its bytes are then lost, and it's still reported under its old number. Pages that a damaged branch has cut off keep their space.
- A damaged branch also gets a stand-in before a page that may be under it moves, which can take one of the pages that an edit frees. What has a stand-in stays lost, even if the disk can read it later.
- A read that fails for a reason that's about the whole file, such as its permissions, is a disk failure and not damage.
- `check` calls a file that has lost part of its reserve damaged, until `recover` has restored it. `get` and `list` work on it, unless page 0 can't be read. Another edit may roll back a killed one before it says to run `recover`.
- Writers take turns, and wait for readers, with no time limit.
- Deleted bytes aren't wiped, and may stay in the file's spare pages.
- A batch is held in memory with the pages that it touches, so a `put` takes about twice its value's size. Evictions can add as much as the evicted records' size, and the batch is rehearsed several times to choose them. `get` and `list` hold their output in memory.
- If an edit's explanation can't be printed, the exit code still says what happened to the store.

Limits and evictions:
- If the limit and the disk are both too low, the refusal names the limit. If `--limit` is given twice, the later one counts.
- A file that's past the limit isn't made to shrink. A batch may use all the pages that the file has, and those that its evictions free.
- The batch always fits after its evictions, and wouldn't with one record fewer. README.md gives the rule for which smaller numbers may be missed.
- A disk that won't give the pages that it reported, or that reported nothing and won't give them, counts as full. The batch then takes none from it.
- An expendable record is passed over if `get` couldn't read it. That isn't reported, and doesn't change the exit code.
- A batch that's killed, or that the disk fails, may have evicted records without printing them. They stay evicted.

Swaps:
- A batch that names one key twice has several edits, so it's no swap.
- A swap is first rehearsed as an ordinary batch, to see whether it fits. That takes the time and memory that it would for any batch, which can be the old value's size.
- Like any replacement, a swap needs every page of the old value. If one is damaged, it exits with 4 and changes nothing.
- After a kill, the record has its old value or its new one, and is never missing. The next edit frees what's left of the old value, and prints `recovered: finished a swap`.
- If a page of the old value is damaged once the new one is saved, the new one stays, and the space from that page on is given up. The swap exits with 4, or a recovery says so.
- If a swap has to recover from an earlier kill, it prints that before its two lines. The second of those says `bytes` even for 1.
