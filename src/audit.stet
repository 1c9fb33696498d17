// Checks a whole tree: each page is used exactly once, each entry is where a search would look for
// it, and no record lacks a piece.
import ./header { Unfinished }
import ./node { Slot }
import ./page { Damaged }
import ./tree { Tree }

type Audit {
  tree: Tree,
  unfinished: Unfinished?,
  seen: Set<Int> = Set(),
  previous: Slot? = none,
  records: Int = 0,

  // The first empty leaf or stray piece. Edits leave those beside a damaged page, so they're only
  // reported if there's no such page.
  oddity: Damaged? = none,
}

// Fails with Damaged unless the tree is sound. What an unfinished edit has yet to remove is no
// damage, and isn't counted.
pub fn count_records(checked: Tree, unfinished: Unfinished? = none) -> Int {
  var audit = Audit { tree: checked, unfinished }
  audit.visit(checked.root, checked.height - 1, node.blank_slot(), none)
  if audit.oddity is some(damage) { fail damage }
  for number in tree.first_page..checked.page_count {
    if not audit.seen.has(number) { fail Damaged { page: number, problem: :unused } }
  }

  audit.records
}

// The node may hold the slots from `low` up to `high`.
fn Audit.visit(edit self, number: Int, level: Int, low: Slot, high: Slot?) {
  misplaced = Damaged { page: number, problem: :misplaced }
  entries = @tree.read_node(number, level).entries
  if @seen.has(number) { fail misplaced }
  @seen.add(number)
  if entries.is_empty() and number != @tree.root and not @awaits_merge(low, high) {
    @oddity = @oddity else misplaced
  }

  for position, entry in entries {
    slot = if level > 0 and position == 0 { low } else { entry.slot }
    if not is_between(slot, low, high) { fail misplaced }
    if level > 0 {
      @visit(entry.child(), level - 1, slot, entries.get(position + 1)?.slot else high)
    } else {
      if not @can_come_next(slot) { @oddity = @oddity else misplaced }
      if slot.piece == 0 { @records += 1 }
      @previous = slot
    }
  }
}

fn is_between(slot: Slot, low: Slot, high: Slot?) -> Bool {
  low <= slot and not (high is some(limit) and slot >= limit)
}

fn Audit.awaits_merge(self, low: Slot, high: Slot?) -> Bool {
  @unfinished is some(:swap(_, unmerged)) and unmerged.any(slot => is_between(slot, low, high))
}

fn Audit.can_come_next(self, slot: Slot) -> Bool {
  if @unfinished is some(:swap(next, _)) and next == slot {
    return @previous is some(last) and last.key == slot.key and last.piece < slot.piece - 1
  }

  starts_record = slot.piece == 0 or (@unfinished is some(:deletion(next)) and next == slot)
  previous = @previous else return starts_record
  if starts_record { return previous.key < slot.key }
  previous.key == slot.key and previous.piece == slot.piece - 1
}
