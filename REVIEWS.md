# Reviews

## 2027-01-07, of 92e7073
Two bugs, both of which need a damaged page. I found none in a sound store.

### Bugs, worst first

**1. One page that the disk can't read stops every edit, for as long as it stays so.**
- Input: create `s`. Put `a` and then `b`, 300,000 bytes each, and `z` as `hello`. From then on, make each read of page 140, which is `b`'s, fail with EIO, as a bad sector does. `put s z howdy` exits 0. Now run `delete s a`, and then `put s z x`, `delete s z` and `recover s`.
- To fail the read, trace the command on a copy of the store, and find the first `pread64` at offset 573440. If it's the Nth, run the command under `strace -e inject=pread64:error=EIO:when=N`. None of these commands writes to that page.
- Right answer: `delete s a` may exit 4, but the last three exit 0. They don't need page 140, and rule 7 of NOTES.md says that a damaged page only stops the edits that do. With a bit flipped in that page instead, `delete s a` and `put s z x` both exit 0.
- What it did: all four exit 4 with `the disk failed: "s": the system reported an error`, which names no page. `a` is gone, and `get s z` still works, but nothing can be saved or deleted. `put s z x` is stopped in this way for 146 of the tree's 150 pages.
- This takes an unreadable page for a damaged one. The ticket on damage only spoke of flipped bits, but the harm is the one that it put first.

**2. One damaged branch makes the swap or deletion of another record take minutes.**
- Input: put twelve values of 200,000,000 bytes, `media/video-a.mp4` to `media/video-l.mp4` in order, and `zz` as `hello` after the fourth. That's 2.4 GB. Flip a bit in page 580675, the last but one of the 32 branches two levels above the leaves (their byte 8 is 2). Then run `put --limit 0 s media/video-a.mp4` with 4,096 bytes, or `delete s media/video-a.mp4`.
- Right answer: about the 2 s that each takes in the sound store. README.md says that records whose place isn't in the damaged page are saved and deleted "as usual".
- What it did: the swap took 176 s and the deletion 81 s, and other commands have to wait meanwhile. Both exit 0, and the swapped value is right. With just the first four values, they took 43 s and 25 s. A damaged branch one level lower cost nothing there, so few pages do this.

### Known gaps, for the owner to decide
README.md or NOTES.md gives each of these. I tried them, and each could hurt a user.
- **A `put` can't tell that its input failed.** `get s nosuch | put --limit 0 s photo` swaps a photo for 0 bytes, and exits 0. So would a preview maker that crashed. A batch that's cut between two lines is likewise saved in part.
- **A file that has lost even its last byte can never be edited.** No record is harmed, and `get` works, but `delete` and `recover` exit 4. Its space only comes back by removing the store.
- **A photo with a damaged page can't be swapped for its preview.** That exits 4, and it has to be deleted first.
- **An edit can overwrite another record's damaged page without saying so.** With one bit flipped in bug 1's page, `delete s a` exits 0. Only later commands say that what the page held is lost.
- **A killed batch may have evicted records that nobody is told of.** The recovery prints `finished a deletion`, with no key.
- **A batch of two deletions can be refused on a full disk.** One that deleted two photos of 300,000 bytes needed 66 pages.
- **Large evictions are slow.** Making room for 100 MB took 33 s and 440 MB among two million messages. Evicting 49,000 thumbnails of 4,000 bytes took 13 s.

### What I tried
- About 53,000 random edits on 887 stores through the built program, compared with a plain map. They had keys of up to 512 bytes, values at the edges of their pieces, limits, evictions, files that couldn't grow, kills, failed writes and syncs, and up to three flipped bits.
- Those included 939 swaps in steps, and 167 recoveries that finished one. In a sound store, each such swap left a file of the size that an unlimited `put` leaves.
- 40,000 random command lines, every character and stray bytes as a value, and a batch of 200,000 edits to 500 keys.
- Links, pipes, closed or full output, files that aren't stores, a store that's saved in itself, and one that's replaced while a writer waits for it.
- Four writers at once, whose swaps were told at a sync that the disk was full.
- Saving, reading and swapping a value of 4.4 GB, and `squeeze` with 1,350 pairs of a disk and a seed.
- I didn't try a real full disk or a power cut. Limits on the file's size and injected errors stood in for the first.

## 2027-01-07, second review, of 3625a0e
Two more bugs, both in a sound store. Each needs `--evict`, and a large value that's replaced by a smaller one of over 4,096 bytes, as when a video is compressed. The code is as it was for the review above, so its bugs are still open.

### Bugs, worst first

**1. A batch evicts every expendable record, 62.5 MB, where 1 MB would do.**
- Input: build this store of 231 MB. The order of the puts matters.

      z() { head -c $1 /dev/zero; }
      headroom create s
      for n in 1 2; do z 30000000 | headroom put s media/$n; done
      for i in $(seq 0 4999); do z 500 | headroom put s icon/$(printf %04d $((i*137%5000))); done
      for i in $(seq 0 999); do z 60000 | headroom put s photo/$(printf %03d $((i*137%1000))); done
      z 100000000 | headroom put s video

  Then run `z 2000000 | headroom put --limit 0 --evict icon/ --evict media/ s video`.
- Right answer: it evicts about 1,935 icons, and neither of the media. With `--evict icon/0 --evict icon/1`, which gives the front of the same order, it evicts 1,935 and is accepted. It also fits in the file's old size after a `delete` of the first 2,000 or 2,500. Rule 9 of NOTES.md says "no more than are needed", README.md says "just enough", and the ticket said that it evicts from the front until it fits.
- What it did: it evicted all 5,000 icons and both media, and exited 0. With `--evict icon/` alone it's refused, with exit 3 and `Evicting every expendable record wouldn't make enough room.`, though 1,935 of them would.
- It's no narrow edge. New values of 1, 1.2, 1.5 and 4 MB gave the same two answers, while 0.5 MB evicted 436 icons. In another store, adding a second prefix took the evictions from 896 thumbnails (3.6 MB) to 1,000 thumbnails and 11 files (59 MB).
- What's proved is only that one record fewer wouldn't fit, and NOTES.md says that only the nearest smaller numbers are tried. I count it as a bug all the same, since that note speaks of a page's difference, and this loses 60 times what's needed.

**2. Evicting 161 small records takes over two minutes.**
- Input: create `s`. In one batch, put `cache/0000` to `cache/1999`, 500 bytes each. Put `video/1` as 1,000,000,000 bytes. Then run `put --limit 0 --evict cache/ s video/1` with 150,000 bytes.
- Right answer: a few seconds. The same `put` with no options takes 2 s, and is only 23 pages short of fitting. The ticket allowed "seconds at most" for 50,000 records.
- What it did: it took 134 s and 141 s in two runs, and other commands have to wait meanwhile. It was accepted, with 161 evictions. Replacing 500 MB by 1 MB among thumbnails of 4,000 bytes took 34 s, against 1 s.

### A gap, for the owner to decide
- **A page that goes back to its earlier contents isn't noticed.** Put `photo` as 20,000 `A`s, copy the store, put it again as 20,000 `B`s, and write the copy's page 2 into the store. `get` gives 4,032 `A`s and 15,968 `B`s, and `check` says "sound". A card that drops a synced write could leave that, as could a backup that's copied during an edit. I don't count it as a bug, since the ticket's damage was a flipped bit, but rule 6 says just "one damaged page".

### What I tried
- Power cuts on the built program, by replaying its traced writes with the unsynced ones dropped or torn at sectors. There were 19,000 in puts, batches, deletions, evictions and swaps, and 19,000 more in their recoveries. Each left an allowed state, and no recovery wrote past the file's end.
- About 8,000 of those edits were made by three earlier releases (6284d07, f6a29b3 and 556f28f), and then read and recovered by this one.
- Evictions with one prefix against two, and against a `delete` and a plain `put`, while replacing values of 100 MB to 1 GB.
- 6,000 stores with a page that was zeroed, out of date or copied from elsewhere. No edit panicked, and each zeroed page was noticed.
- Every code point in a key, through `list` and back into a batch. Non-blocking pipes, and input that's closed, write-only or a folder. A quota error at a write, and errors from the lock.
- `squeeze` with its largest disk, and for 1,500 rounds on four small ones.
- I didn't try a real full disk or a real power cut.
