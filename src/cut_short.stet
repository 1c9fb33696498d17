// Decides what each command may do with a file that has lost its end.
//
// The second marker is the first thing to go. If the first one is damaged too, the file could hide
// a half-made change. That's judged by the very read of page 0 that the search for a journal used,
// since another read might go differently.
import ./header
import ./journal { Undo }
import ./medium { Medium }
import ./page { Damaged }
import ./reservation { resting_pages }
import ./tree { Tree }

// How far a cut reaches. A killed edit can leave the file longer than its tree and its reserve, and
// a cut that only takes those extra pages can't be seen.
type Loss = nothing | part_of_reserve | part_of_tree

fn loss(saved: Tree, file_pages: Int) -> Loss {
  if file_pages < saved.page_count { return :part_of_tree }
  if file_pages < resting_pages(saved) { :part_of_reserve } else { :nothing }
}

fn tree_after(undo: Undo) -> Tree {
  with Medium = undo { header.read().tree }
}

// Returns the number of pages in the file, and fails with the first that's missing if it's short.
pub fn size_for_check(saved: Tree) -> Size {
  file_pages = Medium.page_count()
  if loss(saved, file_pages) != :nothing { fail Damaged { page: file_pages, problem: :missing } }
  file_pages
}

// An edit needs the whole file too, and its failure says whether `recover` can help.
pub fn size_for_edit(saved: Tree) -> Size {
  file_pages = Medium.page_count()
  match loss(saved, file_pages) {
    :nothing => file_pages
    :part_of_reserve => fail Damaged { page: file_pages, problem: :lost_reserve }
    :part_of_tree => fail Damaged { page: file_pages, problem: :missing }
  }
}

// A reader gives up on a short file if the disk can't read page 0, which may still hold a marker.
// It goes on if that page is garbled. A power cut can leave it so with no change half made, and
// reading is then the only way to get the records out.
pub fn undo_for_reading() -> Undo {
  first = journal.read_first_marker()
  undo = journal.undo_from(first)
  if first is :unreadable(damage) and loss(tree_after(undo), Medium.page_count()) != :nothing {
    fail damage
  }

  undo
}

// The file has `file_pages` pages, and should have `resting_pages`.
pub data LostReserve { file_pages: Size, resting_pages: Int }

// Returns none unless the file has all of its tree and not all of its reserve. It fails if page 0
// is damaged in any way, since a restored file would look whole, with a half-made change for good.
pub fn find_lost_reserve() -> LostReserve? {
  first = journal.read_first_marker()
  saved = tree_after(journal.undo_from(first))
  file_pages = Medium.page_count()
  if loss(saved, file_pages) != :part_of_reserve { return none }
  match first {
    :marker(_) => LostReserve { file_pages, resting_pages: resting_pages(saved) }
    :unreadable(damage) => fail damage
    :unrelated | :garbled => fail Damaged { page: journal.marker_page, problem: :bad_checksum }
  }
}
