// Makes a change to many pages all or nothing, without taking any disk space.
//
// The pages that a change overwrites are first copied to the spare pages after the tree, and the
// marker in page 0 says where. Rolling back copies them home again, so it needs no more room.
import bytes { Bytes }
import xxh
import ./medium { Medium }
import ./page { PageWrite }
import ./tree { PageCount }

const marker_page = 0

// `checksum` covers all the copies. It isn't a CRC, since that's the same for every sealed page.
data Marker { start: u32 = 0, copies: u32 = 0, checksum: u64 = 0 }

Marker is Bytes { is_saved = true }

// The pages in use are the first `pages_before` of the file, and will be the first `pages_after`.
pub data Change { writes: List<PageWrite>, pages_before: PageCount, pages_after: PageCount }

// The journal stays clear of the pages that a change frees too, so those need no copies.
pub fn Change.journal_start(self) -> Int { max(@pages_before, @pages_after) }

pub fn Change.journal_pages(self) -> Int { @writes.count(write => write.number < @pages_before) }

// Page 0 of a store that has no change under way.
pub fn idle_marker() -> List<u8> { page.seal(marker_page, bytes.encode(Marker {})) }

pub fn commit(change: Change) {
  proved require every write in change.writes { write.number < change.pages_after }
  claim before Medium.write(number, _) { number < change.journal_start() + change.journal_pages() }

  save_copies(change)
  for write in change.writes {
    Medium.write(write.number, page.seal(write.number, write.body))
  }

  Medium.sync()
  clear()  // This is the moment that the change counts as made.
}

fn save_copies(change: Change) {
  claim before Medium.write(number, _) { number < change.journal_start() + change.journal_pages() }

  start = change.journal_start()
  var copies = 0, hash = xxh.Xxh64.new()
  for write in change.writes {
    if write.number >= change.pages_before { continue }
    original = page.read_checked(write.number)
    Medium.write(start + copies, original)
    hash.add(original)
    copies += 1
  }

  marker = Marker { start: u32(start), copies: u32(copies), checksum: hash.digest() }
  Medium.write(marker_page, page.seal(marker_page, bytes.encode(marker)))
  Medium.sync() catch e {
    // What a failed sync lost still reads back, and no later sync saves it. So the next run would
    // trust this journal and overwrite pages, with no copies of them on the disk.
    clear() catch _ {}
    fail e
  }
}

pub fn clear() {
  Medium.write(marker_page, idle_marker())
  Medium.sync()
}

// For each page that an unfinished change may have overwritten, where its copy is.
pub type Undo { pub readonly copies: Map<Int, Int> = Map() }

// Finds nothing to undo unless the marker and all its copies are whole. No page is overwritten
// until they're synced, and they aren't touched again until every page is.
pub fn find_undo() -> Undo {
  claim if succeeds {
    every home, _ in result.copies {
      any Medium.page_count() returned size { home < size }
    }
  }

  marker = read_marker() else return Undo {}
  if marker.start > Medium.page_count() { return Undo {} }
  var copies = Map<Int, Int>(), hash = xxh.Xxh64.new()
  for at in Int(marker.start)..Int(marker.start) + marker.copies {
    original = Medium.read(at) else return Undo {}
    home = page.number_of(original) else return Undo {}
    if home >= marker.start { return Undo {} }
    copies[home] = at
    hash.add(original)
  }

  if hash.digest() == marker.checksum { Undo { copies } } else { Undo {} }
}

fn read_marker() -> Marker? {
  sealed = try Medium.read(marker_page)
  if page.number_of(sealed) != marker_page { return none }
  var at = 0
  bytes.try_decode_at<Marker>(page.body_of(sealed), edit at)
}

// It's safe to be killed here and start again. Call `clear` afterward.
pub fn Undo.roll_back(self) {
  if @copies.is_empty() { return }
  Medium.sync()  // The run that wrote the journal may have been killed before its own sync.
  for home, at in @copies {
    original = Medium.read(at) else fail page.Damaged { page: at, problem: :missing }
    Medium.write(home, original)
  }

  Medium.sync()
}

// Shows the file as a rollback would leave it, so that reading never has to write.
pub Undo is Medium {
  fn read(self, number: Int) -> List<u8>? { Medium.read(@copies.get(number) else number) }

  forward page_count, free_pages, write, sync, grow, shrink
}
