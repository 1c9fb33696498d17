import random
import ./damaged_store { DamagedStore, Span, find_spans }
import ./faulty_disks { Overstated }
import ./node { Entry, Node }
import ./plain_model { Records, after }
import ./reading
import ./sample_stores { apply, full_disk, plenty, recover_when_full }
import ./samples { KeyLength, key, value }
import ./simulated_disk { SimulatedDisk }

// Swaps in steps with no free disk, even if one change would have fitted.
fn swap_when_full(edit disk: SimulatedDisk, name: Key, bytes: [u8]) {
  require bytes.size <= 4096

  disk.free = 0
  disk.pages_reached = 0
  size = disk.pages.size
  with Medium = edit disk { _ = swap_in_steps(open().tree, name, bytes) }
  expect disk.pages_reached <= size and disk.pages.size <= size
}

// A value that could be swapped for one of this size. It often ends where a piece does.
fn random_preview(name: Key, old_size: Int, edit rng: random.Rng) -> List<u8> {
  most = min(old_size - 1, 4096)
  size = rng.between(0, most)
  sizes: List<Int> = [0, most, size, size - size % node.piece_size(name)]
  rng.bytes(sizes[rng.below(4)])
}

// A full disk with one record, which has each piece in a leaf of its own.
fn one_piece_per_leaf(name: Key, bytes: [u8]) -> SimulatedDisk {
  var pages = copy empty_file()[..tree.first_page], height = 0
  var entries =
    List.filled_by(node.piece_count(name, bytes), piece => Entry.piece_of(name, bytes, piece))
  while entries.size > 1 {
    var links = List<Entry>()
    for group in entries.chunks(if height == 0 { 1 } else { 4000 / (name.size + 12) + 1 }) {
      var here = Node { level: u8(height), entries: copy group }
      if height > 0 { here.entries[0].slot = node.blank_slot() }
      links.push(Entry.link(group[0].slot, pages.size))
      pages.push(page.seal(pages.size, here.encode()))
    }

    entries = links
    height += 1
  }

  made = Tree { root: pages.size - 1, height, page_count: pages.size }
  pages[header.header_page] = page.seal(header.header_page, Header { tree: made }.as_write().body)
  pages.grow_to(resting_pages(made), medium.spare_page())
  SimulatedDisk(pages, free: 0)
}

test "a swap goes as a plain batch if that fits, and otherwise takes no space and evicts nothing" (
  seed: u32,
  shortage: Shortage,
  may_evict: Bool,
) {
  var rng = random.new(seed)
  name = key(3, KeyLength.all[rng.below(3)])
  old_size = rng.between(1, 150_000)
  first =
    random_edits(edit rng, 20) + [:put(name, rng.bytes(old_size)), :put(key(16), value(90_000))]
  edits: List<Edit> = [:put(name, random_preview(name, old_size, edit rng))]
  var disk = full_disk(first), terms = evicting(if may_evict { ["0"] } else { [] })
  var plain = SimulatedDisk(disk.pages, free: plenty)
  needed = apply(edit plain, edits).reservation

  (size, room) = (disk.pages.size, Size(max(needed.extra - rng.below(3), 0)))
  disk.free = if shortage == :limit { plenty } else { room }
  disk.pages_reached = 0
  if shortage == :limit { terms.max_file_pages = size + room }
  verdict = with Medium = edit disk {
    with Medium = Overstated { pages: if shortage == :broken_promise { 2 } else { 0 } } {
      open().apply(copy edits, terms)
    }
  }

  expect verdict.is_accepted() and verdict.evicted().is_empty()
  expect records(disk) == after(Records(), first + edits)
  if room == needed.extra {
    expect verdict.decision is :accepted(_)
      and verdict.reservation == needed
      and disk.pages == plain.pages
  } else {
    expect verdict.decision
      == :swapped(Shrinkage { key: name, old_size, new_size: records(disk)[name].size })
    expect disk.pages_reached <= size and disk.pages.size <= plain.pages.size + 1
  }
}

test "a value of the same size is no swap, and nor is a new key" {
  name = key(1, :longest)
  var disk = one_piece_per_leaf(name, value(4096))
  for edits in [[Edit.put(name, value(4096, seed: 1))], [Edit.put(key(2), value(5))]] {
    with Medium = edit disk { expect try_swap(open().tree, sole_small_put(edits)) is none }
  }

  expect records(disk) == Map.of_pairs([(name, value(4096))])
}

test "a swap in steps leaves the records that a put would, in at most a page more" (seed: u32) {
  var rng = random.new(seed), model = Records(), disk = full_disk([])
  for _ in 0..4 {
    name = key(rng.below(15), KeyLength.all[rng.below(3)])
    old_size = rng.between(1, [10, 5000, 100_000][rng.below(3)])
    edits = random_edits(edit rng, rng.below(20)) + [:put(name, rng.bytes(old_size))]
    disk.free = plenty
    expect apply(edit disk, edits).is_accepted()

    preview = random_preview(name, old_size, edit rng)
    var plain = SimulatedDisk(disk.pages, free: plenty)
    expect apply(edit plain, [:put(name, preview)]).is_accepted()
    swap_when_full(edit disk, name, preview)
    model = after(model, edits + [:put(name, preview)])
    expect records(disk) == model
    expect not has_unfinished_edit(disk) and disk.pages.size == resting_size(disk)
    expect disk.pages.size <= plain.pages.size + 1
  }
}

test "a swap frees the leaves that it shrank, even with no more of the old value to remove" {
  size = node.piece_size(key(1))
  var disk = one_piece_per_leaf(key(1), value(2 * size))
  swap_when_full(edit disk, key(1), value(each(0, size, size + 1)))
  expect disk.pages.size == empty_file().size
}

// Kills the swap at each change. The recovery is killed too, and the power may fail.
fn kill_swap_everywhere(start: SimulatedDisk, name: Key, preview: [u8], edit rng: random.Rng) {
  older = records(start)
  newer = after(older, [:put(name, copy preview)])
  var whole = copy start, was_resumed = false
  swap_when_full(edit whole, name, preview)
  expect records(whole) == newer
  for stop in 0..whole.changes_made - start.changes_made {
    var disk = copy start
    disk.changes_left = stop
    expect swap_when_full(edit disk, name, preview) fails Fault { .. }
    if rng.chance(0.5) { disk.cut_power(edit rng) }
    if rng.chance(0.3) and page.number_of(disk.pages[disk.pages.size - 1]) == 0 {
      disk = SimulatedDisk([rng.bytes(medium.page_size)] + disk.pages[1..], free: 0)
    }

    seen = records(disk)
    if has_unfinished_edit(disk) { was_resumed = true }
    recover_when_full(edit disk, edit rng)
    expect records(disk) == seen and not has_unfinished_edit(disk)
    expect seen == older or seen == newer
    expect disk.pages.size == if seen == older { start.pages.size } else { whole.pages.size }
  }

  expect was_resumed
}

test "a swap that's killed anywhere leaves the old value, or the new one and its space" (
  seed: u32,
) {
  set_time_limit(120s)
  var rng = random.new(seed)
  name = key(7, KeyLength.all[rng.below(3)])
  old_size = rng.between(1, [5000, 30_000][rng.below(2)])
  start = full_disk(random_edits(edit rng, 6) + [:put(name, rng.bytes(old_size))])
  kill_swap_everywhere(start, name, random_preview(name, old_size, edit rng), edit rng)
}

test "the reserve affords a swap of the most pieces, each in a leaf of its own" {
  name = Key(copy key(1, :longest)[..each(440, 512)])  // The shorter one's tree has two levels.
  var rng = random.new(1)
  kill_swap_everywhere(
    one_piece_per_leaf(name, value(each(4097, 5000, 9000))),
    name,
    value(4096, seed: 1),
    edit rng,
  )
}

test "damaged pages only stop the swaps that need them, which then change nothing" (seed: u32) {
  var rng = random.new(seed)
  length = KeyLength.all[rng.below(3)]
  names = List.filled_by(5, id => key(id, length))
  first = names.map(name => Edit.put(name, rng.bytes(rng.between(1, 90_000))))
  var damaged = DamagedStore(first, damaged_pages: rng.between(1, 2), edit rng)
  for name in names {
    preview = random_preview(name, damaged.model[name].size, edit rng)
    damaged.disk.free = 0
    before = copy damaged.disk.pages
    verdict = apply(edit damaged.disk, [:put(name, preview)]) catch Damaged(_) {
      expect damaged.needs_damage(name) and damaged.disk.pages == before
      continue
    }

    expect verdict.is_accepted() and damaged.get(name) == preview
    damaged.model[name] = preview
    damaged.expect_records(names)
  }
}

test "a swap keeps away from what an earlier deletion left just beyond the old value" {
  size = node.piece_size(key(1))
  var disk = full_disk([:put(key(1), value(12 * size))])
  with Medium = edit disk {
    expect node.read(4).entries[0].slot.piece == 4  // A leaf holds four pieces.
    Medium.write(4, medium.spare_page())
  }

  expect delete_when_full(edit disk, [key(1)]).abandoned.size == 1

  // Both values end at a gap where piece 3 would be, and the piece after that is the damaged one.
  expect apply(edit disk, [:put(key(1), value(3 * size))]).is_accepted()
  swap_when_full(edit disk, key(1), value(3 * size - 1, seed: 1))
  with Medium = edit disk { expect reading.get(key(1)) == value(3 * size - 1, seed: 1) }
}

test "a page that's damaged after a swap is killed never mixes the two values, or loses both" {
  (name, older, newer) =
    (key(1), value(20_000), value(each(0, 4 * node.piece_size(key(1)), 4096), 1))
  start = full_disk([:put(name, older), :put(key(2), value(5))])
  var stop = 0, killed = copy start
  while not has_unfinished_edit(killed) {
    killed = copy start
    killed.changes_left = stop
    expect swap_when_full(edit killed, name, newer) fails Fault { .. }
    stop += 1
  }

  var spans = Map<Int, Span>()
  root = with Medium = edit killed { header.read().tree.root }
  with Medium = edit killed {
    find_spans(root, Span { low: node.blank_slot(), high: none }, edit spans)
  }

  gap = Slot { key: name, piece: u32(node.piece_count(name, newer)) }
  for number, span in spans {
    var pages = copy killed.pages
    pages[number][100] ^= 1
    with Medium = SimulatedDisk(pages, free: 0) {
      expect open().recovery.finished is some(:swap(_, _)) and open().recovery.steps.is_empty()
      if span.low <= gap {
        expect reading.get(name) fails Damaged { page: number, .. }
      } else {
        expect reading.get(name) == newer
      }
    }
  }
}
