// Makes a change to many pages all or nothing, without taking any disk space.
//
// The pages that a change overwrites are first copied to the spare pages after the tree, and the
// marker in page 0 says where. Rolling back copies them home again, so it needs no more room.
import bytes { Bytes }
import xxh
import ./medium { Medium, is_all_synced }
import ./page { Damaged, PageWrite }
import ./tree { PageCount }

const marker_page = 0

// `checksum` covers all the copies. It isn't a CRC, since that's the same for every sealed page.
data Marker { start: u32 = 0, copies: u32 = 0, checksum: u64 = 0 }

Marker is Bytes { is_saved = true }

// The pages in use are the first `pages_before` of the file, and will be the first `pages_after`.
pub data Change { writes: List<PageWrite>, pages_before: PageCount, pages_after: PageCount }

// The journal stays clear of the pages that a change frees too, so those need no copies.
pub fn Change.journal_start(self) -> Int { max(@pages_before, @pages_after) }

pub fn Change.journal_pages(self) -> Int { @writes.count(write => write.number < @pages_before) }

// Page 0 of a store that has no change under way.
pub fn idle_marker() -> List<u8> { page.seal(marker_page, bytes.encode(Marker {})) }

// Whether all that was written is on the disk, and the last of it cleared the marker.
pub spec fn is_settled() -> Bool {
  is_all_synced()
    and last Medium.write(number, written) returned _
    and number == marker_page
    and written == idle_marker()
}

// Whether this page is the header's or the tree's, either before the change or after it.
spec fn Change.is_data(self, number: Int) -> Bool {
  number > marker_page and (number < @pages_before or number < @pages_after)
}

spec fn Change.has_written_data(self) -> Bool {
  any Medium.write(number, _) returned _ { @is_data(number) }
}

// Whether what was read from this page has been written to the journal.
spec fn Change.has_copied(self, home: Int) -> Bool {
  any Medium.write(at, written) returned _ {
    at >= @journal_start() and Medium.read(home) returned some(written)
  }
}

pub fn commit(change: Change) {
  proved require every write in change.writes { marker_page < write.number < change.pages_after }
  claim before Medium.write(number, _) { number < change.journal_start() + change.journal_pages() }
  claim every Medium.write(number, _) returned _ {
    number < change.journal_start() + change.journal_pages()
  }

  // No page is overwritten until it has a copy, and the copies and the marker have been synced.
  claim before Medium.write(number, _) {
    if change.is_data(number) {
      (number >= change.pages_before or change.has_copied(number))
        and write_marker returned _
        and Medium.write(marker_page) returned _
        and Medium.sync never failed
        and after Medium.write(earlier, _) returned _ {
          change.is_data(earlier) or Medium.sync returned _
        }
    }
  }

  // From then on, the copies are left alone, and so is the marker until all the pages are synced.
  claim before Medium.write(number, _) {
    if change.has_written_data() and not change.is_data(number) {
      number == marker_page
        and is_all_synced()
        and every write in change.writes { Medium.write(write.number) returned _ }
    }
  }

  // It only succeeds once every page is written, and the marker is clear on the disk.
  claim if succeeds { is_settled() }
  claim if succeeds {
    every write in change.writes {
      any page.seal(number, body) returned sealed {
        number == write.number and body == write.body and Medium.write(number, sealed) returned _
      }
    }
  }

  save_copies(change)
  for write in change.writes {
    Medium.write(write.number, page.seal(write.number, write.body))
  }

  Medium.sync()
  clear()  // This is the moment that the change counts as made.
}

fn save_copies(change: Change) {
  claim before Medium.write(number, _) { number < change.journal_start() + change.journal_pages() }

  // No copy replaces another, and the marker tells a recovery where they all are.
  claim before Medium.write(number, _) {
    if number >= change.journal_start() { not Medium.write(number) returned _ }
  }

  claim before write_marker(marker) {
    marker.start == change.journal_start() and marker.copies == change.journal_pages()
  }

  // A marker never names copies that a power cut could lose, so one that's missing is damage.
  claim before write_marker(_) { is_all_synced() }

  start = change.journal_start()
  var copies = 0, hash = xxh.Xxh64.new()
  for done, write in change.writes {
    invariant every Medium.write(number, _) returned _ { number < start + copies }
    invariant Medium.write never failed
    invariant every earlier in change.writes[..done] {
      earlier.number >= change.pages_before or change.has_copied(earlier.number)
    }

    if write.number >= change.pages_before { continue }
    original = page.read_checked(write.number)
    Medium.write(start + copies, original)
    hash.add(original)
    copies += 1
  }

  Medium.sync()
  write_marker(Marker { start: u32(start), copies: u32(copies), checksum: hash.digest() })
  Medium.sync() catch e {
    // What a failed sync lost still reads back, and no later sync saves it. So the next run would
    // trust this marker and overwrite pages, with nothing on the disk to lead to their copies.
    clear() catch _ {}
    fail e
  }
}

fn write_marker(marker: Marker) {
  Medium.write(marker_page, page.seal(marker_page, bytes.encode(marker)))
}

pub fn clear() {
  Medium.write(marker_page, idle_marker())
  Medium.sync()
}

// For each page that an unfinished change may have overwritten, where its copy is.
pub type Undo { pub readonly copies: Map<Int, Int> = Map() }

// Whether this page of the file was read, and is the copy of a page that will be restored.
spec fn Undo.restores_from(self, at: Int) -> Bool {
  any Medium.read(number) returned found {
    number == at
      and found is some(original)
      and original.le32(4) is some(home)
      and @copies.has(home)
  }
}

// A marker that isn't whole was being written when the power failed, and then there's nothing to
// undo. A whole one's copies were synced before it, so it fails with Damaged unless they're whole.
pub fn find_undo() -> Undo {
  // It doesn't give up on a journal that the marker names, or on any copy in it.
  claim if succeeds {
    any read_marker() returned found {
      if found is some(marker) {
        every at in Int(marker.start)..Int(marker.start) + marker.copies {
          result.restores_from(at)
        }
      }
    }
  }

  claim if succeeds {
    every home, _ in result.copies {
      any Medium.page_count() returned size { home < size }
    }
  }

  marker = read_marker() else return Undo {}
  file_pages = Medium.page_count()
  if marker.start > file_pages { fail Damaged { page: file_pages, problem: :missing } }
  var copies = Map<Int, Int>(), hash = xxh.Xxh64.new()
  for at in Int(marker.start)..Int(marker.start) + marker.copies {
    invariant every earlier in Int(marker.start)..at { Undo { copies }.restores_from(earlier) }

    original = Medium.read(at) else fail Damaged { page: at, problem: :missing }
    home = page.number_of(original) else fail Damaged { page: at, problem: :bad_checksum }
    if home >= marker.start { fail Damaged { page: marker_page, problem: :wrong_journal } }
    copies[home] = at
    hash.add(original)
  }

  if marker.copies > 0 and hash.digest() != marker.checksum {
    fail Damaged { page: marker_page, problem: :wrong_journal }
  }

  Undo { copies }
}

fn read_marker() -> Marker? {
  sealed = try Medium.read(marker_page)
  if page.number_of(sealed) != marker_page { return none }
  var at = 0
  bytes.try_decode_at<Marker>(page.body_of(sealed), edit at)
}

// It's safe to be killed here and start again. Call `clear` afterward.
pub fn Undo.roll_back(self) {
  // The journal is synced before any page is overwritten, and each page gets its own copy back.
  claim before Medium.write(home, written) {
    Medium.sync returned _
      and @copies.get(home) is some(at)
      and Medium.read(at) returned some(written)
  }

  claim if succeeds {
    is_all_synced() and every home, _ in @copies { Medium.write(home) returned _ }
  }

  if @copies.is_empty() { return }
  Medium.sync()  // The run that wrote the journal may have been killed before its own sync.
  for home, at in @copies {
    original = Medium.read(at) else fail Damaged { page: at, problem: :missing }
    Medium.write(home, original)
  }

  Medium.sync()
}

// Shows the file as a rollback would leave it, so that reading never has to write.
pub Undo is Medium {
  fn read(self, number: Int) -> List<u8>? { Medium.read(@copies.get(number) else number) }

  forward page_count, free_pages, write, sync, grow, shrink
}
