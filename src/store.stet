// The engine's writing side. Each batch is rehearsed in memory, then gets all its space or is
// refused, and only then is written.
import ./draft { Draft }
import ./header { Header }
import ./journal { Change }
import ./medium { Medium }
import ./node { Key }
import ./page
import ./reservation { Reservation }
import ./tree { Tree }

pub type Edit = put(Key, List<u8>) | delete(Key)

fn Edit.key(self) -> read Key {
  match self {
    :put(key, _) | :delete(key) => key
  }
}

// `free_pages` is what the disk said that it had.
pub data Verdict { is_accepted: Bool, reservation: Reservation, free_pages: Size? }

// A store that has just been recovered. An edit uses it up, so nothing can go on from an edit that
// failed without recovering first.
pub unique type Store { tree: Tree, file_pages: Int, pub readonly pages_restored: Int }

// The pages of a file that has no records.
pub fn empty_file() -> List<List<u8>> {
  var pages: List<List<u8>> = [
    journal.idle_marker(),
    page.seal(header.header_page, Header { tree: tree.empty }.as_write().body),
    page.seal(tree.empty.root, tree.empty_root().encode()),
  ]
  pages.grow_to(reservation.resting_pages(tree.empty), medium.spare_page())
  pages
}

// Undoes any batch that a kill interrupted, and gives back the space that was set aside for it.
pub fn open() -> Store {
  undo = journal.find_undo()
  undo.roll_back()
  saved = header.read()
  file_pages = saved.check_file_size()

  // The marker may only look clear, if the last run was killed before it synced that. A power cut
  // would then bring its journal back, over pages that this run has reused.
  journal.clear()

  var store = Store { tree: saved.tree, file_pages, pages_restored: undo.copies.size }
  store.trim()
  store
}

fn Store.trim(edit self) {
  @file_pages = reservation.resting_pages(@tree)
  Medium.shrink(@file_pages)
}

// Makes all of the edits or none. If two have the same key, the later one wins.
pub fn Store.apply(take self, take edits: List<Edit>) -> Verdict {
  edits.sort_with((a, b) => a.key() < b.key())  // Keys that arrive in order fill their pages.
  var rehearsal = Draft(@tree)
  for step in take edits {
    match step {
      :put(key, value) => rehearsal.put(key, value)
      :delete(key) => rehearsal.delete(key)
    }
  }

  var outcome = rehearsal.finish()
  outcome.writes.push(Header { tree: outcome.tree }.as_write())
  change = Change {
    writes: take outcome.writes,
    pages_before: @tree.page_count,
    pages_after: outcome.tree.page_count,
  }

  needed = reservation.reserve_for(change, outcome.tree, outcome.splits, @file_pages)
  free_pages = Medium.free_pages()
  is_accepted = set_aside(needed, free_pages)
  if is_accepted {
    journal.commit(change)
    @tree = outcome.tree
    @trim()
  }

  Verdict { is_accepted, reservation: needed, free_pages }
}

// The disk's own figure only saves filling it up for nothing. Another app could take that space at
// any moment, so a batch is accepted only once the pages are in the file.
fn set_aside(needed: Reservation, free_pages: Size?) -> Bool {
  if needed.extra == 0 { return true }
  if free_pages is some(free) and free < needed.extra { return false }
  Medium.grow(needed.total)
}
