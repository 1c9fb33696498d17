// Makes a change to many pages all or nothing, without taking any disk space.
//
// The pages that a change overwrites are first copied to the spare pages after the tree, and the
// marker in page 0 says where. Rolling back copies them home again, so it needs no more room.
//
// The file's last page has a second marker. It counts only if the first is damaged.
import bytes { Bytes }
import xxh
import ./medium { Medium, is_all_synced }
import ./page { Damaged, PageWrite }
import ./tree { PageCount }

pub const marker_page = 0

// `checksum` covers all the copies. It isn't a CRC, since that's the same for every sealed page.
data Marker { start: u32 = 0, copies: u32 = 0, checksum: u64 = 0 }

Marker is Bytes { is_saved = true }

// The pages in use are the first `pages_before` of the file, and will be the first `pages_after`.
pub data Change { writes: List<PageWrite>, pages_before: PageCount, pages_after: PageCount }

// The journal stays clear of the pages that a change frees too, so those need no copies.
pub fn Change.journal_start(self) -> Int { max(@pages_before, @pages_after) }

fn Change.copy_count(self) -> Int { @writes.count(write => write.number < @pages_before) }

// The copies, and the second marker.
pub fn Change.journal_pages(self) -> Int { @copy_count() + 1 }

// Whether `commit` can make this change in a file of this size.
pub spec fn Change.fits_in(self, file_pages: Int) -> Bool {
  @journal_start() + @journal_pages() <= file_pages
    and every write in @writes { marker_page < write.number < @pages_after }
}

// A marker that says that no change is under way.
pub fn idle_marker() -> List<u8> { page.seal(marker_page, bytes.encode(Marker {})) }

// Whether all that was written is on the disk, and the last of it cleared the marker.
pub spec fn is_settled() -> Bool {
  is_all_synced()
    and last Medium.write(number, written) returned _
    and number == marker_page
    and written == idle_marker()
}

// Whether this page is the header's or the tree's, either before the change or after it.
spec fn Change.is_data(self, number: Int) -> Bool {
  number > marker_page and (number < @pages_before or number < @pages_after)
}

spec fn Change.has_written_data(self) -> Bool {
  any Medium.write(number, _) returned _ { @is_data(number) }
}

// Whether what was read from this page has been written to the journal.
spec fn Change.has_copied(self, home: Int) -> Bool {
  any Medium.write(at, written) returned _ {
    at >= @journal_start() and Medium.read(home) returned some(written)
  }
}

pub fn commit(change: Change, file_pages: Int) {
  proved require change.journal_start() + change.journal_pages() <= file_pages
  proved require every write in change.writes { marker_page < write.number < change.pages_after }
  claim before Medium.write(number, _) { number < file_pages }
  claim every Medium.write(number, _) returned _ { number < file_pages }

  // Of the spare pages, it only uses as many as it says.
  claim before Medium.write(number, _) {
    number < change.journal_start() + change.copy_count() or number == file_pages - 1
  }

  // No page is overwritten until it has a copy, and the copies and both markers have been synced.
  claim before Medium.write(number, _) {
    if change.is_data(number) {
      (number >= change.pages_before or change.has_copied(number))
        and write_marker(marker_page) returned _
        and write_marker(file_pages - 1) returned _
        and Medium.write(marker_page) returned _
        and Medium.write(file_pages - 1) returned _
        and Medium.sync never failed
        and after Medium.write(earlier, _) returned _ {
          change.is_data(earlier) or Medium.sync returned _
        }
    }
  }

  // From then on, the copies are left alone, and so are the markers until all the pages are synced.
  claim before Medium.write(number, _) {
    if change.has_written_data() and not change.is_data(number) {
      (number == marker_page or number == file_pages - 1)
        and Medium.write never failed
        and Medium.sync never failed
        and after Medium.write(earlier, _) returned _ {
          earlier == file_pages - 1 or Medium.sync returned _
        }
        and every write in change.writes { Medium.write(write.number) returned _ }
    }
  }

  // It only succeeds once every page is written, and both markers are clear on the disk.
  claim if succeeds { is_settled() }
  claim if succeeds {
    last Medium.write(file_pages - 1, written) returned _ and written == idle_marker()
  }

  claim if succeeds {
    every write in change.writes {
      any page.seal(number, body) returned sealed {
        number == write.number and body == write.body and Medium.write(number, sealed) returned _
      }
    }
  }

  save_copies(change, file_pages - 1)
  for write in change.writes {
    Medium.write(write.number, page.seal(write.number, write.body))
  }

  Medium.sync()
  Medium.write(file_pages - 1, idle_marker())
  clear_first()  // This is the moment that the change counts as made.
}

fn save_copies(change: Change, last_page: Int) {
  proved require change.journal_start() + change.copy_count() <= last_page
  claim before Medium.write(number, _) {
    number < change.journal_start() + change.copy_count() or number == last_page
  }

  // No copy replaces another, and the marker tells a recovery where they all are.
  claim before Medium.write(number, _) {
    if number >= change.journal_start() { not Medium.write(number) returned _ }
  }

  claim before write_marker(_, marker) {
    marker.start == change.journal_start() and marker.copies == change.copy_count()
  }

  // A marker never names copies that a power cut could lose, so one that's missing is damage.
  claim before write_marker(_, _) {
    Medium.write never failed
      and Medium.sync never failed
      and after Medium.write(earlier, _) returned _ {
        earlier == marker_page or Medium.sync returned _
      }
  }

  start = change.journal_start()
  var copies = 0, hash = xxh.Xxh64.new()
  for done, write in change.writes {
    invariant every Medium.write(number, _) returned _ { number < start + copies }
    invariant copies == change.writes[..done].count(earlier => earlier.number < change.pages_before)
    invariant Medium.write never failed
    invariant every earlier in change.writes[..done] {
      earlier.number >= change.pages_before or change.has_copied(earlier.number)
    }

    if write.number >= change.pages_before { continue }
    original = page.read_checked(write.number)
    Medium.write(start + copies, original)
    hash.add(original)
    copies += 1
  }

  Medium.sync()
  marker = Marker { start: u32(start), copies: u32(copies), checksum: hash.digest() }
  write_marker(marker_page, marker)
  write_marker(last_page, marker)
  Medium.sync()
}

// Both markers are sealed as page 0, so neither can be taken for a copy or a node.
fn write_marker(at: Int, marker: Marker) {
  Medium.write(at, page.seal(marker_page, bytes.encode(marker)))
}

// Clears the markers, even if they look clear. A last page that's seen not to be a marker is left
// alone, since it may be a copy, or have no space behind it yet.
pub fn clear(file_pages: Int) {
  // A second marker that stayed set could undo a later edit, if the first were damaged.
  claim if succeeds {
    is_settled() and any read_marker(at) returned found {
      at == file_pages - 1
        and (found is :unrelated | :garbled or Medium.write(at, idle_marker()) returned _)
    }
  }

  if read_marker(file_pages - 1) is :marker(_) | :unreadable(_) {
    Medium.write(file_pages - 1, idle_marker())
  }

  clear_first()
}

// Clears a marker in a page that's no longer the file's last, since a trim could make it so again.
pub fn clear_former_last(number: Int) {
  if read_marker(number) is :marker(_) { Medium.write(number, idle_marker()) }
}

fn clear_first() {
  Medium.write(marker_page, idle_marker())
  Medium.sync()
}

// For each page that an unfinished change may have overwritten, where its copy is.
pub type Undo { pub readonly copies: Map<Int, Int> = Map(), marker: Marker = Marker {} }

// Whether this page of the file was read, and is the copy of a page that will be restored.
spec fn Undo.restores_from(self, at: Int) -> Bool {
  any Medium.read(number) returned found {
    number == at
      and found is some(original)
      and original.le32(4) is some(home)
      and @copies.has(home)
  }
}

pub fn read_first_marker() -> Finding { read_marker(marker_page) }

pub fn find_undo() -> Undo { undo_from(read_first_marker()) }

// If neither marker is whole, they were being written when the power failed, and there's nothing to
// undo. A whole one's copies were synced before it, so it fails with Damaged unless they're whole.
pub fn undo_from(first: Finding) -> Undo {
  // It doesn't give up on a journal that the marker names, or on any copy in it.
  claim if succeeds {
    any find_marker(_) returned found {
      if found is some(marker) {
        every at in Int(marker.start)..Int(marker.start) + marker.copies {
          result.restores_from(at)
        }
      }
    }
  }

  claim if succeeds {
    every home, _ in result.copies {
      any Medium.page_count() returned size { home < size }
    }
  }

  marker = find_marker(first) else return Undo {}
  file_pages = Medium.page_count()
  if marker.start > file_pages { fail Damaged { page: file_pages, problem: :missing } }
  var copies = Map<Int, Int>(), hash = xxh.Xxh64.new()
  for at in Int(marker.start)..Int(marker.start) + marker.copies {
    invariant every earlier in Int(marker.start)..at { Undo { copies }.restores_from(earlier) }

    original = Medium.read(at) else fail Damaged { page: at, problem: :missing }
    home = page.number_of(original) else fail Damaged { page: at, problem: :bad_checksum }
    if home >= marker.start { fail Damaged { page: marker_page, problem: :wrong_journal } }
    copies[home] = at
    hash.add(original)
  }

  if marker.copies > 0 and hash.digest() != marker.checksum {
    fail Damaged { page: marker_page, problem: :wrong_journal }
  }

  Undo { copies, marker }
}

fn find_marker(first: Finding) -> Marker? {
  if first is :marker(found) { return found }
  file_pages = Medium.page_count()
  if file_pages == 0 { return none }
  match (first, read_marker(file_pages - 1)) {
    (_, :marker(second)) => second

    // A power cut doesn't explain these, and there may be a journal that neither can show.
    (:unreadable(damage), :unreadable(_) | :garbled) | (_, :unreadable(damage)) => fail damage
    else => none
  }
}

// What's in a page that may be a marker. It's `unrelated` if it's missing, spare or another page.
pub type Finding = marker(Marker) | unrelated | garbled | unreadable(Damaged)

fn read_marker(number: Int) -> Finding {
  read = Medium.read(number) catch Damaged(damage) { return :unreadable(damage) }
  sealed = read else return :unrelated
  home = page.number_of(sealed)
    else return if medium.is_spare(sealed) { :unrelated } else { :garbled }
  if home != marker_page { return :unrelated }
  var at = 0
  :marker(bytes.try_decode_at<Marker>(page.body_of(sealed), edit at) else return :garbled)
}

// It's safe to be killed here and start again. Call `clear` afterward.
pub fn Undo.roll_back(self) {
  // The journal and its markers are synced before any page is overwritten.
  claim never uses Medium.write except [write_marker, Undo.restore_pages]
  claim before Undo.restore_pages(_) { Medium.sync returned _ and is_all_synced() }
  claim before write_marker(_, _) { Medium.sync returned _ and is_all_synced() }
  claim before write_marker(at, marker) {
    marker == @marker and (at == marker_page or at >= Int(marker.start) + marker.copies)
  }

  claim if succeeds {
    is_all_synced() and every home, _ in @copies { Medium.write(home) returned _ }
  }

  if @copies.is_empty() { return }
  Medium.sync()  // The run that wrote the journal may have been killed before its own sync.
  @mend_markers()
  @restore_pages()
}

// A rollback can be killed too, so it needs both markers as much as a change does. It never has two
// unsynced, since a power cut could garble both.
fn Undo.mend_markers(self) {
  // An earlier release had one marker, and its copies may reach the end of the file.
  last_page = Medium.page_count() - 1
  if last_page < Int(@marker.start) + @marker.copies { return }
  if read_marker(last_page) != :marker(@marker) {
    write_marker(last_page, @marker)
    Medium.sync()
  }

  // What a failed sync lost still reads back, and no later sync saves it. So only a page that was
  // overwritten shows that the first marker reached the disk.
  if read_marker(marker_page) != :marker(@marker) or not @has_changed_page() {
    write_marker(marker_page, @marker)
    Medium.sync()
  }
}

fn Undo.has_changed_page(self) -> Bool {
  @copies.any((home, at) => (Medium.read(home) != Medium.read(at)) catch Damaged(_) { false })
}

fn Undo.restore_pages(self) {
  // Each page gets its own copy back.
  claim before Medium.write(home, written) {
    @copies.get(home) is some(at) and Medium.read(at) returned some(written)
  }

  for home, at in @copies {
    original = Medium.read(at) else fail Damaged { page: at, problem: :missing }
    Medium.write(home, original)
  }

  Medium.sync()
}

// Shows the file as a rollback would leave it, so that reading never has to write.
pub Undo is Medium {
  fn read(self, number: Int) -> List<u8>? { Medium.read(@copies.get(number) else number) }

  forward page_count, free_pages, write, sync, grow, shrink
}
