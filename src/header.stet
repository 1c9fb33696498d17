// Page 1, which says where the tree is. Every change rewrites it, through the journal.
import bytes { Bytes }
import ./medium { Medium }
import ./reservation
import ./node { Slot }
import ./page { Damaged, PageWrite }
import ./tree { Tree }

pub const header_page = 1

// `deleting` is the next piece of a record whose deletion has begun. What's left of that record is
// hidden from readers, and the next writer removes it.
pub data Header { tree: Tree, deleting: Slot? = none }

Header is Bytes { is_saved = true }

pub fn Header.as_write(self) -> PageWrite {
  PageWrite { number: header_page, body: bytes.encode(self) }
}

pub fn Header.hides(self, key: [u8]) -> Bool { @deleting is some(slot) and slot.key == key }

pub fn read() -> Header {
  sealed = page.read_checked(header_page)
  var at = 0
  bytes.try_decode_at<Header>(page.body_of(sealed), edit at)
    else fail Damaged { page: header_page, problem: :malformed }
}

// Returns the number of pages in the file, and fails if it has been cut short.
pub fn Header.check_file_size(self) -> Size {
  pages = Medium.page_count()
  if pages < reservation.resting_pages(@tree) { fail Damaged { page: pages, problem: :missing } }
  pages
}
