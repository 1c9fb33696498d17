import random
import ./audit
import ./faulty_disks { BadSectors }
import ./medium { Medium }
import ./samples { KeyLength, key, value }
import ./simulated_disk { SimulatedDisk }
import ./tree { Listing }

fn new_disk() -> SimulatedDisk {
  root = page.seal(tree.first_page, tree.empty_root().encode())
  SimulatedDisk(List.filled(tree.first_page + 1, root), free: 1_000_000)
}

// Writes the draft's pages, with no journal.
fn save(take draft: Draft) -> Tree {
  outcome = draft.finish()
  for write in outcome.writes {
    Medium.write(write.number, page.seal(write.number, write.body))
  }

  outcome.tree
}

fn expect_records(saved: Tree, model: Map<Key, List<u8>>) {
  expect audit.count_records(saved) == model.size
  listing = model.map((name, bytes) => Listing { key: name, size: bytes.size })
  expect saved.list("") == listing.sorted_by(record => record.key)
  for name, bytes in model {
    expect saved.get(name) == bytes and saved.value_size(name) == bytes.size
  }
}

test "values of every size near a piece's end read back" with Medium = new_disk() {
  var draft = Draft(tree.empty), model = Map<Key, List<u8>>()
  size = node.piece_size(key(0))
  for id, length in [0, 1, size - 1, size, size + 1, 2 * size, 9 * size + 1] {
    model[key(id)] = value(length, id)
    draft.put(key(id), value(length, id))
  }

  saved = save(draft)
  expect_records(saved, model)
  expect saved.get(key(99)) is none
  expect saved.value_size(key(99)) is none and saved.value_size(copy key(2)[..5]) is none
  expect saved.list("000002") == [Listing { key: key(2), size: size - 1 }]
}

test "records put in any order make a tall tree that holds them all" with Medium = new_disk() {
  var rng = random.new(1), ids = List.filled_by(400, id => id), model = Map<Key, List<u8>>()
  rng.shuffle(edit ids)
  var saved = tree.empty
  for group in ids.chunks(50) {
    var draft = Draft(saved)
    for id in group {
      model[key(id, :longest)] = value(id * 3, id)
      draft.put(key(id, :longest), value(id * 3, id))
    }

    saved = save(draft)
  }

  expect saved.height >= 4
  expect_records(saved, model)
}

test "a large value fills its pages, even between other records" with Medium = new_disk() {
  var draft = Draft(tree.empty)
  for id in [1, 3] { draft.put(key(id), "small") }
  draft.put(key(2), value(400_000))
  expect save(draft).page_count <= 400_000 / 4000 + 6
}

test "deleting every record gives every page back" with Medium = new_disk() {
  var rng = random.new(2), ids = List.filled_by(300, id => id), model = Map<Key, List<u8>>()
  var first = Draft(tree.empty)
  for id in ids {
    model[key(id, :longest)] = value(id * 4, id)
    first.put(key(id, :longest), value(id * 4, id))
  }

  var saved = save(first)
  expect saved.height >= 4
  rng.shuffle(edit ids)
  for group in ids.chunks(30) {
    var draft = Draft(saved)
    for id in group {
      draft.delete(key(id, :longest))
      _ = model.swap_remove(key(id, :longest))
    }

    before = saved.page_count
    saved = save(draft)
    expect saved.page_count < before
    expect_records(saved, model)
  }

  expect saved == tree.empty
}

test "shorter values give pages back" with Medium = new_disk() {
  var draft = Draft(tree.empty)
  for size in [3000, 1] {
    for id in 0..40 { draft.put(key(id), value(size)) }
  }

  expect save(draft) == tree.empty
}

test "random edits agree with a Map" (seed: u32) with Medium = new_disk() {
  var rng = random.new(seed), saved = tree.empty, model = Map<Key, List<u8>>()
  for round in 0..8 {
    var draft = Draft(saved)
    for _ in 0..rng.below(40) {
      name = key(rng.below(12), KeyLength.all[rng.below(3)])
      if rng.below(8) < round {
        draft.delete(name)
        _ = model.swap_remove(name)
      } else {
        bytes = rng.bytes(rng.below([10, 1200, 12_000][rng.below(3)]))
        draft.put(name, bytes)
        model[name] = bytes
      }
    }

    saved = save(draft)
    expect_records(saved, model)
  }
}

// The root drops one level at a time, so removals can leave a chain like this.
test "a chain of single children is emptied by one removal" with Medium = new_disk() {
  record = Entry { slot: Slot { key: key(1), piece: 0 }, content: [] }
  for level in 0..3 {
    entry = if level == 0 { record } else { Entry.link(node.blank_slot(), level + 1) }
    Medium.write(
      level + 2,
      page.seal(level + 2, Node { level: u8(level), entries: [entry] }.encode()),
    )
  }

  chain = Tree { root: 4, height: 3, page_count: 5 }
  expect_records(chain, Map.of_pairs([(key(1), value(0))]))
  var draft = Draft(chain)
  draft.delete(key(1))
  expect save(draft) == tree.empty
  expect_records(tree.empty, Map())
}

test "an edit stops at a link that leads back to the root" with Medium = new_disk() {
  root = Node { level: 1, entries: [Entry.link(node.blank_slot(), 2)] }
  Medium.write(2, page.seal(2, root.encode()))
  var draft = Draft(Tree { root: 2, height: 2, page_count: 3 })
  expect draft.delete(key(1)) fails Damaged { page: 2, problem: :misplaced }
  expect draft.put(key(1), "a") fails Damaged { page: 2, problem: :misplaced }
}

// Doing it again mends the page.
fn flip_bit(number: Int) {
  var bytes = Medium.read(number) else panic("the page is in the file")
  bytes[100] ^= 1
  Medium.write(number, bytes)
}

// A tall tree, whose first record has the first half of its pages.
fn two_large_records() -> Tree {
  var draft = Draft(tree.empty)
  for id in [1, 2] { draft.put(key(id, :longest), value(60_000, id)) }
  save(draft)
}

fn without_first_record(before: Tree) -> Tree {
  var draft = Draft(before)
  draft.delete(key(1, :longest))
  save(draft)
}

fn last_page_at(saved: Tree, level: Int) -> Int {
  var number = saved.page_count - 1
  while node.read(number).level != level { number -= 1 }
  number
}

test "a damaged page doesn't keep the space before it, and is still reported"
    with Medium = new_disk() {
  before = two_large_records()
  damaged = last_page_at(before, level: each(0, 1))
  flip_bit(damaged)
  after = without_first_record(before)
  expect after.page_count < before.page_count * 2 / 3

  // Nothing follows the old links, even if the page only looked damaged.
  flip_bit(damaged)
  expect after.get(key(2, :longest)) fails Damaged { page: damaged, problem: :replaced }
  expect audit.count_records(after) fails Damaged { page: damaged, problem: :replaced }
}

test "a branch isn't followed again once a damaged page may have moved from under it"
    with Medium = new_disk() {
  var draft = Draft(tree.empty)
  draft.put(key(0, :longest), value(2000))  // This fills one leaf.
  for id in [1, 2] { draft.put(key(id, :longest), value(60_000, id)) }
  var saved = save(draft)

  // The last page's parent is damaged, and another branch may be too.
  leaf = saved.page_count - 1
  expect node.read(leaf).level == 0
  earlier = Tree { ..saved, page_count: saved.page_count - each(0, 10, 40) }
  damaged = Set.of([leaf, last_page_at(saved, level: 1), last_page_at(earlier, level: 1)])
  for number in damaged { flip_bit(number) }
  draft = Draft(saved)
  draft.delete(key(0, :longest))
  saved = save(draft)

  // They only looked damaged, and the last page's place is used again.
  for number in damaged { flip_bit(number) }
  draft = Draft(saved)
  draft.put(key(0, :longest), value(9000))
  saved = save(draft)
  _ = saved.get(key(2, :longest)) catch Damaged(damage) {
    expect damaged.has(damage.page)
    return
  }

  panic("a record was read though its last page is lost")
}

test "a page that can't be read is tried once, however many merges could use it"
    with Medium = new_disk() {
  saved = two_large_records()
  for number in tree.first_page..saved.page_count {
    var draft = Draft(saved), bad = BadSectors { pages: Set.of([number]) }
    with Medium = edit bad {
      draft.delete(key(1, :longest)) catch Damaged(_) {}
    }

    expect bad.failed_reads <= 1
  }
}

test "a record that's in no damaged page can be read, shortened, deleted and saved again"
    with Medium = new_disk() {
  var first = Draft(tree.empty)
  for id in 0..40 { first.put(key(id, :longest), value(900)) }
  var saved = save(first)
  expect saved.height == 3

  damaged = each(tree.first_page..saved.page_count)
  here = node.read(damaged)
  if here.level > 0 { return }
  flip_bit(damaged)
  lost = here.entries.map(entry => entry.slot.key)
  others = List.filled_by(40, id => key(id, :longest)).filter(name => not lost.has(name))
  for change in [some(value(1)), none, some(value(2))] {
    var draft = Draft(saved)
    for name in others {
      if change is some(bytes) { draft.put(name, bytes) } else { draft.delete(name) }
    }

    saved = save(draft)
    expect others.all(name => saved.get(name) == change)
    expect audit.count_records(saved) fails Damaged { page: damaged, .. }
  }
}

fn readable_records(saved: Tree, prefix: [u8]) -> List<Listing> {
  var found = List<Listing>()
  saved.each_readable(prefix, prefix, record => {
    found.push(record)
    true
  })

  found
}

test "a scan that goes on past damage finds just the records that can be read" (seed: u32)
    with Medium = new_disk() {
  var rng = random.new(seed), saved = tree.empty
  length = KeyLength.all[rng.below(3)]
  names = List.filled_by(25, id => key(id, length))

  // The second round shortens some values, which leaves bounds at pieces that are gone.
  for _ in 0..2 {
    var draft = Draft(saved)
    for name in names {
      draft.put(name, rng.bytes(rng.below([10, 3000, 12_000][rng.below(3)])))
    }

    saved = save(draft)
  }

  for _ in 0..rng.below(4) { flip_bit(rng.between(tree.first_page, saved.page_count - 1)) }
  readable = names.filter_map(name => {
    bytes = try (saved.get(name) catch Damaged(_) { none })
    Listing { key: name, size: bytes.size }
  })

  for prefix in ["", "00001", "000024", "1"] {
    expect readable_records(saved, prefix)
      == readable.filter(record => record.key.starts_with(prefix))
  }
}

test "pieces after a gap are no part of a record, whatever is saved under its key"
    with Medium = new_disk() {
  size = node.piece_size(key(1))
  var draft = Draft(tree.empty)
  draft.put(key(0), value(6 * size))
  draft.put(key(1), value(12 * size))
  for piece in 0..6 { expect draft.remove(Slot { key: key(1), piece: u32(piece) }) }
  var saved = save(draft)
  expect saved.get(key(1)) is none and saved.list("") == [Listing { key: key(0), size: 6 * size }]

  expect readable_records(saved, "") == saved.list("")

  length = each(0, 5 * size, 5 * size + 1, 6 * size, 6 * size + 1, 13 * size)
  draft = Draft(saved)
  draft.put(key(1), value(length, seed: 1))
  saved = save(draft)
  expect saved.get(key(1)) == value(length, seed: 1)
  expect saved.list(key(1)) == [Listing { key: key(1), size: length }]
  expect saved.value_size(key(1)) == length
}

test "shortening a record changes only its first leaves, and merges free them afterward"
    with Medium = new_disk() {
  name = key(1, each(KeyLength.all))
  size = node.piece_size(name)
  var draft = Draft(tree.empty)
  draft.put(name, value(9 * size))
  before = save(draft)

  short = value(each(0, 1, size, size + 1, 3 * size + 1, 4 * size, 8 * size, 8 * size + 1), seed: 1)
  count = node.piece_count(name, short)
  draft = Draft(before)
  expect draft.shorten(name, short) == (count < 9)
  expect draft.cost() == count / 4 + 1  // A leaf holds four pieces.
  expect save(draft) == before and before.get(name) == short

  draft = Draft(before)
  for piece in [count - 1, count] { draft.merge_at(Slot { key: name, piece: u32(piece) }) }
  draft.remove_from(name, count + 1)
  after = save(draft)
  expect_records(after, Map.of_pairs([(name, short)]))
  expect after.page_count == tree.first_page + if count <= 4 { 1 } else { count.ceil_div(4) + 1 }
}

test "a record isn't shortened to a value that's longer" with Medium = new_disk() {
  var draft = Draft(tree.empty)
  size = node.piece_size(key(1))
  draft.put(key(1), value(each(size - 1, size)))
  expect draft.shorten(key(1), value(size + 1)) fails Damaged { problem: :malformed, .. }
}
