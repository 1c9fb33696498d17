// Reads the B+ tree that's on the disk. Its pages fill the file from `first_page` up to
// `page_count` with no gaps, so there's no list of free pages to keep or to outgrow.
import ./node { Entry, Key, Node, Slot }
import ./page { Damaged }

// Page 0 is the journal's marker, and page 1 is the store's header.
pub const first_page = 2

pub type Height = Int where 1 <= it <= 256
pub type PageCount = Int where first_page < it <= 1 << 32

pub data Tree { root: Int, height: Height, page_count: PageCount }

pub const empty = Tree { root: first_page, height: 1, page_count: first_page + 1 }

pub fn empty_root() -> Node { Node { level: 0, entries: [] } }

pub fn Tree.check_link(self, number: Int) {
  if not (first_page <= number < @page_count) { fail Damaged { page: number, problem: :misplaced } }
}

// Each level down is checked, so a walk of a damaged tree still ends.
pub fn Tree.read_node(self, number: Int, level: Int) -> Node {
  @check_link(number)
  found = node.read(number)
  found.check_level(number, level)
  found
}

// What a scan comes to. It meets the link to each page but the first before it reads that page, so
// it never has to read one that it can do without.
type Sight = entry(read Entry) | link(read Slot) | damage(Damaged)

// Fails with Damaged if that's what the scan has come to.
fn Sight.slot(self) -> read Slot {
  match self {
    :entry(entry) => entry.slot
    :link(slot) => slot
    :damage(damage) => fail damage
  }
}

// Visits what there is from `start` on, in order, until `visit` returns false.
fn Tree.scan<E>(self, start: Slot, visit: fn(Sight) -> Bool fails E) {
  _ = @scan_below(@root, @height - 1, start, visit)
}

fn Tree.scan_below<E>(
  self,
  number: Int,
  level: Int,
  start: Slot,
  visit: fn(Sight) -> Bool fails E,
) -> Bool {
  here = @read_node(number, level) catch Damaged(damage) { return visit(:damage(damage)) }
  if level == 0 {
    return here.entries[here.position(start)..].all(entry => visit(:entry(entry)))
  }

  for index, link in here.entries[here.route(start)..] {
    if index > 0 and not visit(:link(link.slot)) { return false }
    if not @scan_below(link.child(), level - 1, start, visit) { return false }
  }

  true
}

// A value is its pieces from the first up to one that's missing. Any after that gap are what a
// deletion or a swap has yet to remove, or had to leave behind a damaged page.
fn Tree.each_piece(self, key: Key, visit: fn([u8])) {
  var pieces = 0
  @scan(Slot { key, piece: 0 }, sight => {
    slot = sight.slot()
    if slot.key != key or slot.piece != pieces { return false }
    :entry(entry) = sight else return true
    visit(entry.content)
    pieces += 1
    true
  })
}

pub fn Tree.get(self, key: Key) -> List<u8>? {
  var value: List<u8>? = none
  @each_piece(key, content => {
    if edit value is some(bytes) { bytes.extend(content) } else { value = copy content }
  })

  value
}

// The size of what `get` would return, without holding it in memory.
pub fn Tree.value_size(self, key: Key) -> Int? {
  var size: Int? = none
  @each_piece(key, content => size = (size else 0) + content.size)
  size
}

// A record's key, and the size of its value.
pub data Listing { key: List<u8>, size: Int }

pub fn Tree.list(self, prefix: [u8]) -> List<Listing> {
  var found = List<Listing>(), pieces = 0
  @scan(Slot { key: copy prefix, piece: 0 }, sight => {
    slot = sight.slot()
    if not slot.key.starts_with(prefix) { return false }
    :entry(entry) = sight else return true
    if slot.piece == 0 {
      found.push(Listing { key: slot.key, size: entry.content.size })
      pieces = 1
    } else if slot.piece == pieces
        and edit found.last() is some(record)
        and record.key == slot.key {
      record.size += entry.content.size
      pieces += 1
    }

    true
  })

  found
}

// Visits the records that `get` could read, in order from the key `start`, until `visit` returns
// false or their keys no longer have the prefix. It goes on past damaged pages.
pub fn Tree.each_readable(self, prefix: [u8], start: [u8], visit: fn(Listing) -> Bool) {
  var unfinished: Listing? = none, pieces = 0
  @scan(Slot { key: copy start, piece: 0 }, sight => {
    if sight is :damage(_) {
      unfinished = none
      return true
    }

    slot = sight.slot()
    if unfinished?.key != slot.key or slot.piece != pieces {
      if unfinished.take() is some(record) and not visit(record) { return false }
      if not slot.key.starts_with(prefix) { return false }
    }

    :entry(entry) = sight else return true
    if slot.piece == 0 {
      unfinished = Listing { key: slot.key, size: 0 }
      pieces = 0
    }

    if edit unfinished is some(record) {
      record.size += entry.content.size
      pieces += 1
    }

    true
  })

  if unfinished is some(record) { _ = visit(record) }
}
