// Swaps a value for a small one, with no space but the file's own. One change makes the new value
// the record's, and the rest of the old one is then removed in a deletion's steps.
part of store

// With the longest key, a value of this size has nine pieces. Each may be in a leaf of its own, as
// may the piece after them, and the reserve of a tree with two levels can just journal ten leaves.
const max_swap_size = 4096

pub data Shrinkage { key: List<u8>, old_size: Int, new_size: Int }

// Returns the edit that may be a swap, if the batch is just one put of a small value.
fn sole_small_put(edits: [Edit]) -> (Key, List<u8>)? {
  [:put(key, value)] = edits else return none
  if value.size <= max_swap_size { (key, value) } else { none }
}

// Returns none, and writes nothing, unless the put shortens a value.
fn try_swap(start: Tree, small_put: (Key, List<u8>)?) -> Verdict? {
  (key, value) = try small_put
  old_size = try start.value_size(key)
  if old_size <= value.size { return none }
  Verdict {
    is_accepted: true,
    reservation: swap_in_steps(start, key, value),
    shrunk: Shrinkage { key, old_size, new_size: value.size },
  }
}

// The record has to have a longer value. Returns the reservation of the first change, which is the
// one that a kill either undoes or leaves for a recovery to finish.
fn swap_in_steps(start: Tree, key: Key, value: [u8]) -> Reservation {
  proved require value.size <= max_swap_size

  file_pages = resting_pages(start)
  var rehearsal = Draft(start)
  work = rehearse_swap(edit rehearsal, key, value)
  Outcome { tree: swapped, writes, .. } = rehearsal.finish()
  change = change_between(start, work.header(swapped), writes)
  journal.commit(change, file_pages)

  var current = copy swapped
  deletion = delete_in_steps(edit current, file_pages, work)
  trim(current)

  // The whole record could be read a moment ago, so this damage is new.
  if deletion.first_obstacle() is some(obstacle) { fail obstacle.damage }
  reservation.reserve_for(change, start, swapped, splits: 0)
}

// Returns the work that's left after the first change.
fn rehearse_swap(edit rehearsal: Draft, key: Key, value: [u8]) -> Work {
  was_cut = rehearsal.shorten(key, value)
  gap = Slot { key, piece: u32(node.piece_count(key, value)) }
  Work {
    // If the old value ended at the gap too, what's beyond that is no part of it.
    deleting: if was_cut { Slot { key, piece: gap.piece + 1 } } else { gap },
    keys: [],
    swap: Swap { unmerged: [Slot { key, piece: gap.piece - 1 }, gap] },
  }
}
