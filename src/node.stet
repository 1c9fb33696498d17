// One node of the tree, as it's laid out in a page.
//
// A value is cut into pieces of up to a quarter of a page, and each piece is an entry of its own.
// So a large record needs no second kind of page, and it can be deleted a few pieces at a time.
import cursor
import ./page { Damaged }

pub const max_key_size = 512
pub const key_rule = "a key has 1 to {max_key_size} bytes"

pub type Key = List<u8> where 1 <= it.size <= max_key_size

// Entries are sorted by their record's key, and then by which piece of its value they are.
pub data Slot { key: List<u8>, piece: u32 }

pub Slot is Ordered

// In a leaf, `content` is a piece of a value. In a branch it's the page number of the child that
// has the slots from this one up to the next entry's.
pub data Entry { slot: Slot, content: List<u8> }

// A leaf's level is 0. A branch's first slot is blank, since its parent has that bound.
pub data Node { level: u8, entries: List<Entry> }

const node_overhead = 3
const entry_overhead = 8
const capacity = page.body_size - node_overhead
const max_entry_size = capacity / 4

// The most bytes of a value that one entry with this key holds.
pub fn piece_size(key: Key) -> Int { max_entry_size - entry_overhead - key.size }

// An empty value has one empty piece.
pub fn piece_count(key: Key, value: [u8]) -> Int { max(value.size.ceil_div(piece_size(key)), 1) }

pub fn Entry.piece_of(key: Key, value: [u8], piece: Int) -> Entry {
  size = piece_size(key)
  content = value[piece * size..].first_items(size)
  Entry { slot: Slot { key, piece: u32(piece) }, content: copy content }
}

pub fn blank_slot() -> Slot { Slot { key: [], piece: 0 } }

// No tree is this tall.
const stand_in_level = 255

// Takes the place of a damaged page that has to move, so that the damage is still reported.
pub fn stand_in(damaged_page: Int) -> Node {
  Node { level: stand_in_level, entries: [Entry.link(blank_slot(), damaged_page)] }
}

pub fn Node.is_stand_in(self) -> Bool { @level == stand_in_level }

// Fails with Damaged unless this node, from that page, can be used at that level of the tree.
pub fn Node.check_level(self, number: Int, level: Int) {
  if @is_stand_in() {
    fail Damaged { page: @entries[0].child(), problem: :replaced }
  }

  if @level != level { fail Damaged { page: number, problem: :misplaced } }
}

pub fn Entry.link(take slot: Slot, child: Int) -> Entry {
  Entry { slot, content: copy u32(child).le_bytes()[..] }
}

pub fn Entry.child(self) -> Int { @content.load_le32(0) }

pub fn Entry.relink(edit self, child: Int) { @content.store_le32(0, u32(child)) }

fn Entry.size(self) -> Int { entry_overhead + @slot.key.size + @content.size }

fn Node.used(self) -> Int { @entries.sum(entry => entry.size()) }

pub fn Node.fits(self) -> Bool { @used() <= capacity }

// Where the slot is in a leaf, or where it would go.
pub fn Node.position(self, slot: Slot) -> Int {
  @entries.partition_point(entry => entry.slot < slot)
}

pub fn Node.has_at(self, position: Int, slot: Slot) -> Bool {
  @entries.get(position) is some(entry) and entry.slot == slot
}

// Which of a branch's children the slot belongs to.
pub fn Node.route(self, slot: Slot) -> Int {
  @entries[1..].partition_point(entry => entry.slot <= slot)
}

pub fn Node.remove(edit self, position: Int) {
  _ = @entries.remove(position)
  if @level > 0 and edit @entries.get(0) is some(first) { first.slot = blank_slot() }
}

// Moves the end of a node that's one entry too full to a new node, and returns that with its lower
// bound. It cuts in the middle, or later if that's needed to keep the first `keep` entries and
// they fit.
pub fn Node.split(edit self, keep: Int) -> (Slot, Node) {
  total = @used()
  var kept = 0, cut = 0
  for entry in @entries {
    if kept + entry.size() > capacity or (cut >= keep and 2 * kept >= total) { break }
    kept += entry.size()
    cut += 1
  }

  var right = Node { level: @level, entries: @entries.split_off(cut) }
  bound = copy right.entries[0].slot
  if @level > 0 { right.entries[0].slot = blank_slot() }
  (bound, right)
}

// Whether a page could hold this node and its right neighbor, whose lower bound is `bound`.
pub fn Node.can_absorb(self, bound: Slot, right: Node) -> Bool {
  @used() + right.used() + (if @level > 0 { bound.key.size } else { 0 }) <= capacity
}

pub fn Node.absorb(edit self, take bound: Slot, take right: Node) {
  if @level > 0 { right.entries[0].slot = bound }
  @entries.append(take right.entries)
}

pub fn Node.encode(self) -> List<u8> {
  var body: List<u8> = [@level]
  body.put_le16(u16(@entries.size))
  for entry in @entries {
    body.put_le16(u16(entry.slot.key.size))
    body.put_le16(u16(entry.content.size))
    body.put_le32(entry.slot.piece)
    body.extend(entry.slot.key)
    body.extend(entry.content)
  }

  body
}

// Returns none unless the bytes start with a node that the other methods can work on.
fn decode(body: [u8]) -> Node? {
  var input = cursor.new(body)
  {
    var node = Node { level: input.u8(), entries: [] }
    for position in 0..input.le16() {
      key_size = input.le16()
      content_size = input.le16()
      piece = input.le32()
      slot = Slot { key: copy input.bytes(key_size), piece }
      entry = Entry { slot, content: copy input.bytes(content_size) }

      is_blank = node.level > 0 and position == 0
      if key_size > max_key_size or (key_size == 0) != is_blank { return none }
      if entry.size() > max_entry_size or (node.level > 0 and content_size != 4) { return none }
      node.entries.push(entry)
    }

    if node.level > 0 and node.entries.is_empty() { none } else { node }
  } catch _ {
    none
  }
}

pub fn read(number: Int) -> Node {
  bytes = page.read_checked(number)
  decode(page.body_of(bytes)) else fail Damaged { page: number, problem: :malformed }
}
