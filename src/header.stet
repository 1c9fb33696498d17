// Page 1, which says where the tree is. Every change rewrites it, through the journal.
import bytes { Bytes }
import ./node { Slot }
import ./page { Damaged, PageWrite }
import ./tree { Tree }

pub const header_page = 1

// `deleting` is the next piece of a record whose deletion has begun. What's left of that record is
// hidden from readers, and the next writer removes it. With `swap`, it's only the rest of an old
// value that's being deleted, and readers see the new one, which ends at a gap before that.
pub data Header { tree: Tree, deleting: Slot? = none, swap: Swap? = none }

// The leaves that these slots belong in have shrunk, perhaps to nothing, and have yet to be merged.
pub data Swap { unmerged: List<Slot> }

// A swap is written after the rest, and only while it's under way. As a field, it would keep
// earlier releases from reading any store that this one had edited.
Header is Bytes {
  is_saved = true
  skip swap
}

Swap is Bytes { is_saved = true }

pub fn Header.as_write(self) -> PageWrite {
  var body = bytes.encode(self)
  if @swap is some(swap) { bytes.encode_to(swap, edit body) }
  PageWrite { number: header_page, body }
}

pub fn Header.hides(self, key: [u8]) -> Bool {
  @swap is none and @deleting is some(slot) and slot.key == key
}

pub fn read() -> Header {
  sealed = page.read_checked(header_page)
  body = page.body_of(sealed)
  var at = 0
  saved = bytes.try_decode_at<Header>(body, edit at)
    else fail Damaged { page: header_page, problem: :malformed }
  Header { ..saved, swap: bytes.try_decode_at<Swap>(body, edit at) }  // Zeros read as none.
}
