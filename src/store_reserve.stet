// Brings the file's spare pages back to just the emergency reserve, from above or from below.
part of store

// Gives back all the spare pages but the emergency reserve.
fn trim(current: Tree) { Medium.shrink(resting_pages(current)) }

pub data NoRoomForReserve { pages: Int }

// Takes from the disk again any spare pages that the file has lost, and returns whether there were
// any. Call `open` afterward.
pub fn restore_reserve() -> Bool {
  // It only takes space for a file that has its whole tree, and only what the reserve lacks.
  claim before Medium.grow(size) {
    any header.read() returned found {
      size == resting_pages(found.tree)
        and any Medium.page_count() returned had { found.tree.page_count <= had and had < size }
    }
  }

  // If it doesn't get that space, it changes nothing.
  claim before Medium.write(_, _) { Medium.grow returned true }
  claim Medium.shrink never called
  claim if succeeds { result == (Medium.grow returned true) }

  undo = journal.find_undo()
  saved = with Medium = undo { header.read() }
  file_pages = Medium.page_count()
  if not saved.lacks_only_reserve(file_pages) { return false }
  if undo.first_marker_damage is some(damage) { fail damage }

  needed = resting_pages(saved.tree)
  if not Medium.grow(needed) { fail NoRoomForReserve { pages: needed - file_pages } }
  Medium.write(file_pages, medium.spare_page())  // What was left of it would look garbled.
  journal.clear_former_last(file_pages - 1)
  true
}
