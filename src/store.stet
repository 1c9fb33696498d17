// The engine's writing side. Each batch is rehearsed in memory, then gets all its space or is
// refused, and only then is written.
import ./draft { Draft, Outcome }
import ./header { Header }
import ./journal { Change }
import ./medium { Medium }
import ./node { Key, Slot }
import ./page { PageWrite }
import ./reservation { Reservation, can_afford_removal }
import ./tree { Tree }

// A deletion's step holds its pages in memory, so it's kept to this many even if there's more room.
const max_step_pages = 2048

pub type Edit = put(Key, List<u8>) | delete(Key)

fn Edit.key(self) -> read Key {
  match self {
    :put(key, _) | :delete(key) => key
  }
}

// `free_pages` is what the disk said that it had.
pub data Verdict { is_accepted: Bool, reservation: Reservation, free_pages: Size? }

// One step of a deletion, whose journal had `room` pages to fit in.
pub data Step { room: Int, journal_pages: Int, pages_freed: Int }

pub data Deletion { steps: List<Step> = [], deleted: Int = 0, missing: List<Key> = [] }

// A recovery rolls back pages, or takes the steps that a deletion had left, or both.
pub data Recovery { pages_restored: Int, steps: List<Step> = [] }

// A store that has just been recovered. An edit uses it up, so nothing can go on from an edit that
// failed without recovering first.
pub unique type Store { tree: Tree, file_pages: Int, pub readonly recovery: Recovery }

// The pages of a file that has no records.
pub fn empty_file() -> List<List<u8>> {
  var pages: List<List<u8>> = [
    journal.idle_marker(),
    page.seal(header.header_page, Header { tree: tree.empty }.as_write().body),
    page.seal(tree.empty.root, tree.empty_root().encode()),
  ]
  pages.grow_to(reservation.resting_pages(tree.empty), medium.spare_page())
  pages
}

// Undoes a batch or finishes a deletion that a kill interrupted, and gives back any space that was
// set aside for it.
pub fn open() -> Store {
  undo = journal.find_undo()
  undo.roll_back()
  saved = header.read()
  file_pages = saved.check_file_size()

  // The marker may only look clear, if the last run was killed before it synced that. A power cut
  // would then bring its journal back, over pages that this run has reused.
  journal.clear()

  recovery = Recovery { pages_restored: undo.copies.size }
  var store = Store { tree: saved.tree, file_pages, recovery }
  store.trim()
  store.recovery.steps = store.delete_in_steps(Work { deleting: saved.deleting, keys: [] }).steps
  store
}

fn Store.trim(edit self) {
  @file_pages = reservation.resting_pages(@tree)
  Medium.shrink(@file_pages)
}

fn Store.change_to(self, after: Header, take writes: List<PageWrite>) -> Change {
  writes.push(after.as_write())
  Change { writes, pages_before: @tree.page_count, pages_after: after.tree.page_count }
}

// Makes all of the edits or none. If two have the same key, the later one wins.
pub fn Store.apply(take self, take edits: List<Edit>) -> Verdict {
  edits.sort_with((a, b) => a.key() < b.key())  // Keys that arrive in order fill their pages.
  var rehearsal = Draft(@tree)
  for step in take edits {
    match step {
      :put(key, value) => rehearsal.put(key, value)
      :delete(key) => rehearsal.delete(key)
    }
  }

  Outcome { tree: after, writes, splits } = rehearsal.finish()
  change = @change_to(Header { tree: after }, writes)
  needed = reservation.reserve_for(change, @tree, after, splits)
  free_pages = Medium.free_pages()
  is_accepted = set_aside(needed, free_pages)
  if is_accepted {
    journal.commit(change)
    @tree = after
    @trim()
  }

  Verdict { is_accepted, reservation: needed, free_pages }
}

// The disk's own figure only saves filling it up for nothing. Another app could take that space at
// any moment, so a batch is accepted only once the pages are in the file.
fn set_aside(needed: Reservation, free_pages: Size?) -> Bool {
  if needed.extra == 0 { return true }
  if free_pages is some(free) and free < needed.extra { return false }
  Medium.grow(needed.total)
}

// Deletes the records one after another, with no space but the file's own. A kill leaves each one
// whole or gone.
pub fn Store.delete(take self, keys: [Key]) -> Deletion {
  @delete_in_steps(Work { deleting: none, keys })
}

// What's left of a deletion: the rest of the record that it has begun, and the records after it.
type Work { deleting: Slot?, keys: [Key] }

fn Work.is_done(self) -> Bool { @deleting is none and @keys.is_empty() }

fn Work.remove_next_piece(edit self, edit rehearsal: Draft, edit deletion: Deletion) {
  if @deleting is some(slot) {
    was_there = rehearsal.remove(slot)
    @deleting = if was_there { Slot { key: slot.key, piece: slot.piece + 1 } } else { none }
    return
  }

  key = @keys[0]
  @keys = @keys[1..]
  if rehearsal.remove(Slot { key, piece: 0 }) {
    @deleting = Slot { key, piece: 1 }
    deletion.deleted += 1
  } else {
    deletion.missing.push(key)
  }
}

// The file isn't trimmed between steps. What one step frees is room for the next one's journal, so
// the steps grow, and a large record takes few.
fn Store.delete_in_steps(edit self, take work: Work) -> Deletion {
  var deletion = Deletion {}
  while not work.is_done() {
    step = @take_step(edit work, edit deletion)
    deletion.steps.push(step)
  }

  if not deletion.steps.is_empty() { @trim() }
  deletion
}

fn Store.take_step(edit self, edit work: Work, edit deletion: Deletion) -> Step {
  room = min(@file_pages - @tree.page_count, max_step_pages)
  var rehearsal = Draft(@tree)
  while not work.is_done() and can_afford_removal(rehearsal.cost(), @tree.height, room) {
    work.remove_next_piece(edit rehearsal, edit deletion)
  }

  Outcome { tree: after, writes, .. } = rehearsal.finish()
  change = @change_to(Header { tree: after, deleting: work.deleting }, writes)
  journal.commit(change)
  @tree = after
  Step {
    room,
    journal_pages: change.journal_pages(),
    pages_freed: change.pages_before - change.pages_after,
  }
}
