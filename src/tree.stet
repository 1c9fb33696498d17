// Reads the B+ tree that's on the disk. Its pages fill the file from `first_page` up to
// `page_count` with no gaps, so there's no list of free pages to keep or to outgrow.
import ./node { Entry, Key, Node, Slot }
import ./page { Damaged }

// Page 0 is the journal's marker, and page 1 is the store's header.
pub const first_page = 2

pub type Height = Int where 1 <= it <= 256
pub type PageCount = Int where first_page < it <= 1 << 32

pub data Tree { root: Int, height: Height, page_count: PageCount }

pub const empty = Tree { root: first_page, height: 1, page_count: first_page + 1 }

pub fn empty_root() -> Node { Node { level: 0, entries: [] } }

pub fn Tree.check_link(self, number: Int) {
  if not (first_page <= number < @page_count) { fail Damaged { page: number, problem: :misplaced } }
}

// Each level down is checked, so a walk of a damaged tree still ends.
pub fn Tree.read_node(self, number: Int, level: Int) -> Node {
  @check_link(number)
  found = node.read(number)
  found.check_level(number, level)
  found
}

// Visits the entries from `start` on, in order, until `visit` returns false. Before each page but
// the first, it visits the link to it with `true`, so a scan never reads a page that it can do
// without.
fn Tree.scan(self, start: Slot, visit: fn(Entry, Bool) -> Bool) {
  _ = @scan_below(@root, @height - 1, start, visit)
}

fn Tree.scan_below(
  self,
  number: Int,
  level: Int,
  start: Slot,
  visit: fn(Entry, Bool) -> Bool,
) -> Bool {
  here = @read_node(number, level)
  if level == 0 {
    return here.entries[here.position(start)..].all(entry => visit(entry, false))
  }

  for index, link in here.entries[here.route(start)..] {
    if index > 0 and not visit(link, true) { return false }
    if not @scan_below(link.child(), level - 1, start, visit) { return false }
  }

  true
}

// A value is its pieces from the first up to one that's missing. Any after that gap are what a
// deletion had to leave behind a damaged page.
pub fn Tree.get(self, key: Key) -> List<u8>? {
  var value: List<u8>? = none, pieces = 0
  @scan(Slot { key, piece: 0 }, (entry, is_link) => {
    if entry.slot.key != key or entry.slot.piece != pieces { return false }
    if is_link { return true }
    if edit value is some(bytes) { bytes.extend(entry.content) } else { value = entry.content }
    pieces += 1
    true
  })

  value
}

// A record's key, and the size of its value.
pub data Listing { key: List<u8>, size: Int }

pub fn Tree.list(self, prefix: [u8]) -> List<Listing> {
  var found = List<Listing>(), pieces = 0
  @scan(Slot { key: copy prefix, piece: 0 }, (entry, is_link) => {
    slot = entry.slot
    if not slot.key.starts_with(prefix) { return false }
    if is_link { return true }
    if slot.piece == 0 {
      found.push(Listing { key: slot.key, size: entry.content.size })
      pieces = 1
    } else if slot.piece == pieces
        and edit found.last() is some(record)
        and record.key == slot.key {
      record.size += entry.content.size
      pieces += 1
    }

    true
  })

  found
}
