# Notes

## Open questions
- **Does overwriting a file need free space?** The store assumes that it doesn't, as on ext4, F2FS and FAT. A file system that copies on write (Btrfs, ZFS, APFS) can refuse an overwrite when it's full, and no reserve inside a file prevents that. There the command reports a disk failure, the batch is all or nothing as ever, and reads go on.
- **Is a batch of deletions broken into steps too?** No. A batch is always all or nothing, so one with a long journal can be refused even if it only deletes. The `delete` command is the one that takes steps and is never refused.
- **How long may a key be?** SPEC.md gives no limit, but several keys have to fit in a page, so a key has 1 to 512 bytes. A value may be as long as memory allows.

## Rules that must always hold
1. Once my batch is accepted, it never runs out of space.
2. If my batch is refused, nothing has changed.
3. I can delete any record, however large, with no free disk left.
4. After a kill, the store recovers with no free disk left.
5. A batch never uses more pages than were reserved for it.
6. What I was told is saved stays saved, and I never see half of a batch or half of a record.
