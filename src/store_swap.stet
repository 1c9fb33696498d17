// Swaps a value for a small one, with no space but the file's own. One change makes the new value
// the record's, and the rest of the old one is then removed in a deletion's steps.
part of store

// With the longest key, a value of this size has nine pieces. Each may be in a leaf of its own, as
// may the piece after them, and the reserve of a tree with two levels can just journal ten leaves.
const max_swap_size = 4096

pub data Shrinkage { key: List<u8>, old_size: Int, new_size: Int }

// A batch's only edit, which is a swap if the record has a longer value.
type SmallPut { key: Key, value: List<u8> }
  claim @value.size <= max_swap_size

fn sole_small_put(edits: [Edit]) -> SmallPut? {
  [:put(key, value)] = edits else return none
  if value.size <= max_swap_size { SmallPut { key, value } } else { none }
}

// Returns none, and writes nothing, unless the put shortens a value.
fn try_swap(start: Tree, small_put: SmallPut?) -> Verdict? {
  SmallPut { key, value } = try small_put
  old_size = try start.value_size(key)
  if old_size <= value.size { return none }
  Verdict {
    decision: :swapped(Shrinkage { key, old_size, new_size: value.size }),
    reservation: swap_in_steps(start, key, value),
  }
}

// The record has to have a longer value. Returns the reservation of the first change, which is the
// one that a kill either undoes or leaves for a recovery to finish.
fn swap_in_steps(start: Tree, key: Key, value: [u8]) -> Reservation {
  proved require value.size <= max_swap_size

  // It takes no space: each step's journal fits in the file as it is at rest.
  claim Medium.grow never called
  claim before Medium.write(number, _) {
    Medium.shrink never called and number < resting_pages(start)
  }

  claim every Medium.write(number, _) returned _ { number < resting_pages(start) }
  claim if succeeds { result.total == resting_pages(start) and result.extra == 0 }

  // After its first change, it only removes pieces of this record that are beyond the new value.
  claim before Draft.remove(_, slot) {
    slot.key == key and slot.piece >= node.piece_count(key, value) and journal.commit returned _
  }

  // It removes the old value's pieces until there's no next one, and then gives back every page but
  // the tree's and the reserve's.
  claim if succeeds { Draft.remove never failed and has_finished_each_record() }
  claim if succeeds {
    any Draft.shorten returned was_cut {
      was_tried(key, node.piece_count(key, value) + if was_cut { 1 } else { 0 })
    }
  }

  claim if succeeds { Medium.shrink returned _ and trim returned _ }
  claim before Medium.shrink(size) {
    journal.is_settled()
      and last Draft.finish(_) returned outcome
      and size == resting_pages(outcome.tree)
  }

  claim before trim(after) { resting_pages(after) <= resting_pages(start) }

  // Each step is journaled, and is on the disk before the next.
  claim before journal.commit(change, file_pages) {
    file_pages == resting_pages(start)
      and ((journal.commit never called and change.pages_before == start.page_count)
        or (Draft.shorten called and comes_next(change)))
  }

  claim if succeeds { has_committed(none) and journal.is_settled() }

  file_pages = resting_pages(start)
  var rehearsal = Draft(start)
  work = rehearse_swap(edit rehearsal, key, value)
  Outcome { tree: swapped, writes, .. } = rehearsal.finish()
  change = change_between(start, work.header(swapped), writes)
  journal.commit(change, file_pages)

  var current = copy swapped
  deletion = delete_in_steps(edit current, file_pages, work)
  trim(current)

  // The whole record could be read a moment ago, so this damage is new.
  if deletion.first_obstacle() is some(obstacle) { fail obstacle.damage }
  reservation.reserve_for(change, start, swapped, splits: 0)
}

// Returns the work that's left after the first change.
fn rehearse_swap(edit rehearsal: Draft, key: Key, value: [u8]) -> Work {
  proved require rehearsal.cost() == 0 and value.size <= max_swap_size
  claim if succeeds {
    reservation.journal_overhead + rehearsal.cost()
      <= reservation.reserve_pages(rehearsal.tree.height)
  }

  prove node.piece_count(key, value) <= 9
  was_cut = rehearsal.shorten(key, value)
  gap = Slot { key, piece: u32(node.piece_count(key, value)) }

  // If the old value ended at the gap too, what's beyond that is no part of it. It may be in a
  // damaged page that a deletion gave up on, which mustn't stop the swap.
  next = if was_cut { Slot { key, piece: gap.piece + 1 } } else { gap }
  Work { unfinished: :swap(next, [Slot { key, piece: gap.piece - 1 }, gap]), keys: [] }
}
