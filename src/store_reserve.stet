// Brings the file's spare pages back to just the emergency reserve, from above or from below.
part of store

// Gives back all the spare pages but the emergency reserve.
fn trim(current: Tree) { Medium.shrink(resting_pages(current)) }

pub data NoRoomForReserve { pages: Int }

// Takes from the disk again any spare pages that the file has lost, and returns whether there were
// any. Call `open` afterward.
pub fn restore_reserve() -> Bool {
  // It only takes space for a file that has its whole tree, and only what the reserve lacks.
  claim before Medium.grow(size) {
    any header.read() returned found {
      size == resting_pages(found.tree)
        and any Medium.page_count() returned had { found.tree.page_count <= had and had < size }
    }
  }

  // If it doesn't get that space, it changes nothing.
  claim before Medium.write(_, _) { Medium.grow returned true }
  claim Medium.shrink never called
  claim if succeeds { result == (Medium.grow returned true) }

  lost = cut_short.find_lost_reserve() else return false
  if not Medium.grow(lost.resting_pages) {
    fail NoRoomForReserve { pages: lost.resting_pages - lost.file_pages }
  }

  Medium.write(lost.file_pages, medium.spare_page())  // What was left of it would look garbled.
  journal.clear_former_last(lost.file_pages - 1)
  true
}
