// Page 1, which says where the tree is. Every change rewrites it, through the journal.
import bytes { Bytes }
import ./node { Slot }
import ./page { Damaged, PageWrite }
import ./tree { Tree }

pub const header_page = 1

pub data Header { tree: Tree, unfinished: Unfinished? = none }

// An edit that has taken effect, and has yet to remove a record's pieces from `next` on. If it's
// killed, the next writer does that.
pub type Unfinished =
  // Readers don't see what's left of the record.
  | deletion(next: Slot)
  // Readers see the new value, which ends at a gap before the old one's pieces. The leaves that the
  // `unmerged` slots belong in have shrunk, perhaps to nothing, and are to be merged first.
  | swap(next: Slot, unmerged: List<Slot>)

pub fn Unfinished.next(self) -> edit Slot {
  match edit self {
    :deletion(next) | :swap(next, _) => next
  }
}

// The page holds a SavedHeader, and then a SavedSwap while a swap is under way. As a field, that
// would keep earlier releases from reading any store that this one had edited.
data SavedHeader { tree: Tree, deleting: Slot? = none }
data SavedSwap { unmerged: List<Slot> }

SavedHeader is Bytes { is_saved = true }
SavedSwap is Bytes { is_saved = true }

pub fn Header.as_write(self) -> PageWrite {
  var body = bytes.encode(SavedHeader { tree: @tree, deleting: @unfinished?.next() })
  if @unfinished is some(:swap(_, unmerged)) { bytes.encode_to(SavedSwap { unmerged }, edit body) }
  PageWrite { number: header_page, body }
}

pub fn Header.hides(self, key: [u8]) -> Bool {
  @unfinished is some(:deletion(next)) and next.key == key
}

pub fn read() -> Header {
  sealed = page.read_checked(header_page)
  body = page.body_of(sealed)
  var at = 0
  saved = bytes.try_decode_at<SavedHeader>(body, edit at)
    else fail Damaged { page: header_page, problem: :malformed }
  next = saved.deleting else return Header { tree: saved.tree }
  unfinished: Unfinished = match bytes.try_decode_at<SavedSwap>(body, edit at) {
    some(swap) => :swap(next, swap.unmerged)
    none => :deletion(next)  // The rest of the page is zeros.
  }

  Header { tree: saved.tree, unfinished }
}
