import random
import ./explain
import ./faulty_disks { Overstated }
import ./medium { Fault }
import ./plain_model { Records, after, eviction_order, is_swap, without }
import ./node { Entry, Node }
import ./page { Damaged }
import ./reading
import ./sample_stores { apply, full_disk, killed_after, plenty, roomy_disk }
import ./samples { KeyLength, key, value }
import ./simulated_disk { SimulatedDisk }

fn records(take disk: SimulatedDisk) -> Records {
  with Medium = take disk {
    var found = Records()
    for listed in reading.list("") {
      name = Key.of(listed.key) else panic("a listed key is valid")
      found[name] = reading.get(name) else panic("a listed record can be read")
    }

    summary = reading.check()
    expect summary.records == found.size
    found
  }
}

fn random_edits(edit rng: random.Rng, count: Int) -> List<Edit> {
  var edits = List<Edit>()
  for _ in 0..count {
    name = key(rng.below(15), KeyLength.all[rng.below(3)])
    size = rng.below([10, 1200, 9000][rng.below(3)])
    edits.push(if rng.chance(0.3) { :delete(name) } else { :put(name, rng.bytes(size)) })
  }

  edits
}

test "a batch is refused one page short of its need, and fits in exactly its need" (seed: u32) {
  var rng = random.new(seed), model = Records(), disk = full_disk([])
  for _ in 0..5 {
    edits = random_edits(edit rng, rng.below(25))
    before = copy disk.pages
    var trial = SimulatedDisk(before, free: plenty)
    needed = apply(edit trial, edits).reservation

    if needed.extra > 0 and not is_swap(model, edits) {
      disk.free = needed.extra - 1
      expect not apply(edit disk, edits).is_accepted()
      expect disk.pages == before and disk.free == needed.extra - 1
    }

    disk.free = needed.extra
    disk.pages_reached = 0
    var written = Written {}
    with Medium = edit disk {
      with Medium = edit written { expect open().apply(edits).is_accepted() }
    }

    expect disk.pages_reached <= needed.total <= before.size + needed.extra

    // Nothing is set aside that neither the writes nor the emergency reserve use.
    expect max(disk.pages_reached, disk.pages.size) == needed.total
    for number in max(before.size, disk.pages.size)..needed.total {
      expect written.pages.has(number)
    }

    model = after(model, edits)
    expect records(disk) == model
  }
}

test "a limit acts as a disk with just that much room, even for a journal" (seed: u32) {
  var rng = random.new(seed), disk = full_disk([])
  for _ in 0..5 {
    edits = random_edits(edit rng, rng.below(10))
    size = disk.pages.size
    limit = size + rng.between(-5, 12)
    var plain = SimulatedDisk(disk.pages, free: max(limit - size, 0))
    disk.free = plenty
    disk.pages_reached = 0
    verdict = apply(edit disk, edits, Terms { max_file_pages: limit })
    expect verdict.is_accepted() == apply(edit plain, edits).is_accepted()
    expect disk.pages == plain.pages and disk.pages_reached <= max(limit, size)
  }
}

type Written { pages: Set<Int> = Set() }

Written is Medium {
  fn write(edit self, number: Int, bytes: [u8]) {
    @pages.add(number)
    Medium.write(number, bytes)
  }

  forward page_count, free_pages, read, sync, grow, shrink
}

test "a batch is refused if another app takes the space after the disk reported it" {
  var disk = full_disk([])
  before = copy disk.pages
  disk.free = 3
  with Medium = edit disk {
    with Medium = Overstated { pages: plenty } {
      expect not open().apply([:put(key(1), value(50_000))]).is_accepted()
    }
  }

  expect disk.pages == before and disk.free == 3
}

test "on a full disk, puts that need no new page go on, and none takes the reserve" {
  var disk = full_disk([]), count = 0
  while apply(edit disk, [:put(key(count), value(100))]).is_accepted() { count += 1 }
  expect count == 35  // That many fill the first leaf.
  expect apply(edit disk, [:put(key(0), value(100, seed: 1))]).is_accepted()
  expect disk.pages.size == empty_file().size
}

test "a batch that's killed anywhere is all or nothing, and recovery needs no space" (seed: u32) {
  var rng = random.new(seed)
  first = random_edits(edit rng, 12)
  second = random_edits(edit rng, 5)
  start = full_disk(first)
  (older, newer) = (after(Records(), first), after(Records(), first + second))
  var stop = 0, is_acknowledged = false
  while not is_acknowledged {
    var disk = SimulatedDisk(start.pages, free: plenty)
    disk.changes_left = stop
    is_acknowledged = apply(edit disk, second).is_accepted() catch Fault(_) { false }
    if rng.chance(0.5) { disk.cut_power(edit rng) }

    seen = records(disk)
    expect seen == newer or (seen == older and not is_acknowledged)
    recover_when_full(edit disk, edit rng)
    expect records(disk) == seen
    expect disk.pages.size == resting_size(disk)
    stop += 1
  }
}

// Cuts the file short at this page, or changes one of its bits.
fn damaged(take pages: List<List<u8>>, number: Int, edit rng: random.Rng) -> SimulatedDisk {
  if rng.chance(0.5) {
    pages.truncate(number)
  } else {
    pages[number][rng.below(medium.page_size)] ^= 1
  }

  SimulatedDisk(pages, free: 0)
}

test "damage after a kill is reported or harmless, and never shows half of a batch" (seed: u32) {
  var rng = random.new(seed)
  first = random_edits(edit rng, 12)
  second = random_edits(edit rng, 5)
  states = [after(Records(), first), after(Records(), first + second)]
  start = full_disk(first)
  var stop = 0, is_acknowledged = false
  while not is_acknowledged {
    var killed = SimulatedDisk(start.pages, free: plenty)
    killed.changes_left = stop
    is_acknowledged = apply(edit killed, second).is_accepted() catch Fault(_) { false }

    var disk = damaged(killed.pages, rng.below(killed.pages.size), edit rng)
    {
      if rng.chance(0.5) { recover_when_full(edit disk, edit rng) }
      seen = records(disk)
      expect states.has(seen)
    } catch Damaged(_) {}

    stop += 1
  }
}

// The pages that lead to a journal have to be found without one, so they're at the file's ends.
test "after any kills, damage at either end of the file mixes nothing and undoes nothing" (
  seed: u32,
) {
  var rng = random.new(seed)
  first = random_edits(edit rng, 6) + [:put(key(20), value(15_000))]
  second: List<Edit> = match rng.below(3) {
    0 => [:delete(key(20))]
    1 => [:put(key(20), value(15_000, seed: 1))]
    else => random_edits(edit rng, 5)
  }

  start = full_disk(first)
  (older, newer) = (after(Records(), first), after(Records(), first + second))
  var stop = 0, is_acknowledged = false
  while not is_acknowledged {
    var killed = killed_after(stop, SimulatedDisk(start.pages, free: plenty), second)
    is_acknowledged = not killed.is_killed
    if rng.chance(0.3) { killed.cut_power(edit rng) }

    // The recovery may be killed too.
    killed.restart()
    killed.changes_left = Size(rng.below(15))
    with Medium = edit killed {
      _ = open() catch Fault(_) {}
    }

    for number in [0, killed.pages.size - 1] {
      var pages = copy killed.pages
      pages[number] = rng.bytes(medium.page_size)
      var disk = SimulatedDisk(pages, free: 0)
      seen = records(disk)
      expect seen == newer or (seen == older and not is_acknowledged)
      recover_when_full(edit disk, edit rng)
      expect records(disk) == seen
    }

    stop += 1
  }
}

// The first try is killed too.
fn recover_when_full(edit disk: SimulatedDisk, edit rng: random.Rng) {
  disk.restart()
  disk.free = 0
  disk.changes_left = Size(rng.below(15))
  with Medium = edit disk {
    _ = open() catch Fault(_) {}
  }

  disk.restart()
  disk.free = 0
  with Medium = edit disk { _ = open() }
}

// The size that the store's file should have at rest.
fn resting_size(take disk: SimulatedDisk) -> Int {
  with Medium = take disk { reservation.resting_pages(reading.check().tree) }
}

test "a file that isn't a store, or has lost its reserve, isn't written to" {
  foreign = List.filled(20, List.filled(medium.page_size, u8('x')))
  for pages in [foreign, copy empty_file()[..5]] {
    var disk = SimulatedDisk(pages, free: plenty)
    expect apply(edit disk, [:put(key(1), value(1))]) fails Damaged { .. }
    expect disk.pages_reached == 0 and disk.pages == pages
  }
}

// Deletes with no free disk, and checks that no write went past the end of the file.
fn delete_when_full(edit disk: SimulatedDisk, keys: [Key]) -> Deletion {
  disk.free = 0
  disk.pages_reached = 0
  size = disk.pages.size
  deletion = with Medium = edit disk { open().delete(keys) }
  expect disk.pages_reached <= size and disk.pages.size <= size
  expect deletion.steps.all(step => step.journal_pages <= step.room)
  deletion
}

test "a record far larger than the reserve is deleted from a full disk, in growing steps" {
  var disk = full_disk([:put(key(1), value(2_000_000)), :put(key(2), value(2_000_000))])
  deletion = delete_when_full(edit disk, [key(1)])
  expect 3 < deletion.steps.size < 25
  expect disk.free >= 2_000_000 / medium.page_size
  expect records(disk) == Map.of_pairs([(key(2), value(2_000_000))])
}

test "a small record goes in one step, and a missing one is reported" {
  var disk = full_disk([:put(key(1), value(10)), :put(key(2), value(0))])
  deletion = delete_when_full(edit disk, [key(2), key(3), key(2)])
  expect deletion.steps.size == 1 and deletion.deleted == 1
  expect deletion.missing == [key(3), key(2)]
  expect records(disk) == Map.of_pairs([(key(1), value(10))])
}

test "a tall tree is emptied in any order, with the disk refilled after each deletion" (seed: u32) {
  var rng = random.new(seed), edits = List<Edit>()
  var keys = List.filled_by(150, id => key(id, if rng.chance(0.9) { :longest } else { :short }))
  for name in keys { edits.push(:put(name, value(Size(rng.below(3000))))) }

  var disk = full_disk(edits)
  with Medium = edit disk { expect reading.check().tree.height >= 3 }
  rng.shuffle(edit keys)
  for group in keys.chunks(1 + rng.below(6)) {
    expect delete_when_full(edit disk, group).deleted == group.size
  }

  expect records(disk).is_empty() and disk.pages.size == empty_file().size
}

fn has_unfinished_edit(take disk: SimulatedDisk) -> Bool {
  with Medium = take disk {
    with Medium = journal.find_undo() { header.read().unfinished is not none }
  }
}

test "a deletion that's killed anywhere leaves each record whole or gone" (seed: u32) {
  var rng = random.new(seed)
  var edits = random_edits(edit rng, 6)
  edits.append([:put(key(20), value(40_000)), :put(key(21), value(9000))])
  start = full_disk(edits)
  deletes: List<Edit> = [:delete(key(20)), :delete(key(21))]
  states = [0, 1, 2].map(count => after(Records(), edits + deletes[..count]))

  var stop = 0, is_acknowledged = false, was_resumed = false
  while not is_acknowledged {
    var disk = SimulatedDisk(start.pages, free: 0)
    disk.changes_left = stop
    is_acknowledged = with Medium = edit disk {
      (open().delete([key(20), key(21)]).deleted == 2) catch Fault(_) { false }
    }

    if rng.chance(0.5) { disk.cut_power(edit rng) }

    seen = records(disk)
    expect seen == states[2] or (states.has(seen) and not is_acknowledged)
    if has_unfinished_edit(disk) { was_resumed = true }
    recover_when_full(edit disk, edit rng)
    expect records(disk) == seen
    expect not has_unfinished_edit(disk) and disk.pages.size == resting_size(disk)
    stop += 1
  }

  expect was_resumed
}

test "a commit that was killed before its last sync can't be undone over reused pages" {
  first: List<Edit> = [:put(key(1), value(6000)), :put(key(2), value(6000))]
  second: List<Edit> = [:delete(key(2))]
  start = full_disk(first)
  var trial = copy start
  _ = apply(edit trial, second)
  until_last_sync = trial.changes_made - start.changes_made - 2  // Only the trim comes later.

  var rng = random.new(1)
  for stop in 0..12 {
    for _ in 0..40 {
      var disk = copy start
      for (edits, allowed) in [(second, until_last_sync), (second, stop)] {
        disk.restart()
        disk.changes_left = allowed
        _ = apply(edit disk, edits) catch Fault(_) {}
      }

      disk.cut_power(edit rng)
      expect [after(Records(), first), after(Records(), first + second)].has(records(disk))
    }
  }
}

// The store doesn't sync after it gives space back.
test "a power cut that undoes the last trim loses nothing, and the space is given back again" {
  first: List<Edit> = [:put(key(1), value(60_000)), :put(key(2), value(6000))]
  var start = full_disk(first), rng = random.new(1), was_undone = false
  if each(false, true) {
    _ = delete_when_full(edit start, [key(1)])
  } else {
    expect apply(edit start, [:delete(key(1))]).is_accepted()
  }

  for _ in 0..10 {
    var disk = copy start
    disk.cut_power(edit rng)
    if disk.pages.size > start.pages.size { was_undone = true }
    expect records(disk) == after(Records(), first[1..])
    recover_when_full(edit disk, edit rng)
    expect records(disk) == after(Records(), first[1..]) and disk.pages.size == start.pages.size
  }

  expect was_undone
}

// The slots that belong in a page, or below it.
data Span { low: Slot, high: Slot? }

fn find_spans(number: Int, span: Span, edit spans: Map<Int, Span>) {
  spans[number] = span
  here = node.read(number)
  if here.level == 0 { return }
  for at, link in here.entries {
    low = if at == 0 { span.low } else { link.slot }
    find_spans(
      link.child(),
      Span { low, high: here.entries.get(at + 1)?.slot else span.high },
      edit spans,
    )
  }
}

// A full disk whose tree has damaged pages, and the records that it should hold.
type DamagedStore { disk: SimulatedDisk, model: Records, lost: Map<Int, Span> }

fn DamagedStore.new(edits: [Edit], damaged_pages: Int, edit rng: random.Rng) -> DamagedStore {
  var disk = full_disk(edits), spans = Map<Int, Span>(), lost = Map<Int, Span>()
  with Medium = edit disk {
    find_spans(header.read().tree.root, Span { low: node.blank_slot(), high: none }, edit spans)
    for _ in 0..damaged_pages {
      number = tree.first_page + rng.below(spans.size)
      lost[number] = spans[number]
    }

    for number, _ in lost {
      var bytes = page.read_checked(number)
      bytes[rng.below(medium.page_size)] ^= 1
      Medium.write(number, bytes)
    }

    Medium.sync()
  }

  DamagedStore { disk, model: after(Records(), edits), lost }
}

// Whether a piece of the record belongs in a page that's damaged, as it is or with a value of this
// size. That includes the piece after its last, whose absence marks its end.
fn DamagedStore.needs_damage(self, name: Key, size: Int = 0) -> Bool {
  longest = max(max(@model.get(name)?.size else 0, size), 1)
  first = Slot { key: name, piece: 0 }
  last = Slot { key: name, piece: u32(longest.ceil_div(node.piece_size(name))) }
  @lost.any((_, span) => span.low <= last and not (span.high is some(high) and high <= first))
}

fn DamagedStore.put(edit self, name: Key, bytes: List<u8>) {
  @disk.free = plenty
  verdict = apply(edit @disk, [:put(name, bytes)]) catch Damaged(_) {
    expect @needs_damage(name, bytes.size)
    return
  }

  expect verdict.is_accepted() and @get(name) == bytes
  @model[name] = bytes
}

// The deletion is killed after this many changes, if it takes more.
fn DamagedStore.delete(edit self, names: [Key], changes: Size?, edit rng: random.Rng) {
  @disk.free = 0
  @disk.changes_left = changes
  with Medium = edit @disk {
    _ = open().delete(names) catch _ {}
  }

  is_killed = @disk.is_killed
  if rng.chance(0.5) { @disk.cut_power(edit rng) }
  recover_when_full(edit @disk, edit rng)
  for name in names {
    is_gone = (@get(name) is none) catch Damaged(_) { false }
    expect is_gone or is_killed or @needs_damage(name)
    if is_gone { _ = @model.swap_remove(name) }
  }
}

fn DamagedStore.get(edit self, name: Key) -> List<u8>? {
  with Medium = edit @disk { reading.get(name) }
}

fn DamagedStore.expect_records(edit self, names: [Key]) {
  for name in names {
    found = @get(name) catch Damaged(_) {
      expect @needs_damage(name)
      continue
    }

    expect found == @model.get(name)
  }

  with Medium = edit @disk {
    _ = reading.check() catch Damaged(damage) {
      expect @lost.has(damage.page)
      return
    }
  }

  panic("check has stopped reporting the damage")
}

test "damaged pages only stop the edits that need them, and never change a record" (seed: u32) {
  var rng = random.new(seed)
  length = KeyLength.all[rng.below(3)]
  names = List.filled_by(10, id => key(id, length))
  sizes: List<Int> = [10, 5000, 25_000]
  edits = names.map(name => Edit.put(name, rng.bytes(rng.below(sizes[rng.below(3)]))))
  var damaged = DamagedStore(edits, damaged_pages: rng.between(1, 3), edit rng)
  for _ in 0..20 {
    (name, other) = (names[rng.below(names.size)], names[rng.below(names.size)])
    match rng.below(4) {
      0 => damaged.delete([name, other], none, edit rng)
      1 => damaged.delete([name], Size(rng.below(50)), edit rng)
      else => damaged.put(name, rng.bytes(rng.below(sizes[rng.below(3)])))
    }

    damaged.expect_records(names)
  }
}

test "any number of deletions can meet damage, even with the longest keys" {
  names = List.filled_by(20, id => key(id, :longest))
  var disk = full_disk(names.map(name => Edit.put(name, value(10_000))) + [:put(key(99), value(5))])
  with Medium = edit disk {
    for number in tree.first_page..header.read().tree.page_count {
      here = node.read(number)
      if here.level == 0 and here.entries.any(entry => entry.slot.piece == 10) {
        Medium.write(number, medium.spare_page())
      }
    }
  }

  for name in names {
    expect delete_when_full(edit disk, [name]).abandoned.size == 1
  }

  disk.free = 0
  expect apply(edit disk, [:put(key(99), value(5, seed: 1))]).is_accepted()
  with Medium = edit disk { expect names.all(name => reading.get(name) is none) }
}

// Kills an edit as an earlier release would have left it: with one marker, and perhaps with a copy
// in the file's last page.
fn killed_by_earlier_release(first: [Edit], second: [Edit], stop: Size) -> SimulatedDisk {
  disk = killed_after(stop, roomy_disk(first), second)
  var pages = copy disk.pages
  resting = resting_size(disk)
  if page.number_of(pages[pages.size - 1]) == 0 {
    _ = pages.pop()
    pages.grow_to(resting, medium.spare_page())
  }

  SimulatedDisk(pages, free: 0)
}

test "a store that was killed with one marker recovers, and deletes on a full disk" {
  first: List<Edit> = [:put(key(1), value(60_000)), :put(key(2), value(5))]
  second: List<Edit> = [each(:put(key(1), value(60_000, seed: 1)), :delete(key(1)))]
  var rng = random.new(1)
  for stop in 0..55 {
    var disk = killed_by_earlier_release(first, second, stop)
    seen = records(disk)
    expect seen == after(Records(), first) or seen == after(Records(), first + second)
    recover_when_full(edit disk, edit rng)
    expect records(disk) == seen
    _ = delete_when_full(edit disk, [key(1), key(2)])
    expect records(disk).is_empty() and disk.pages.size == empty_file().size
  }
}

fn tree_pages(disk: SimulatedDisk, of: Tree) -> [List<u8>] { disk.pages[..of.page_count] }

test "a plan has just the changes that a delete and then the batch would make" (seed: u32) {
  var rng = random.new(seed), disk = full_disk(random_edits(edit rng, 40))
  edits = random_edits(edit rng, 5).sorted_by(step => step.key())
  var evicted = with Medium = edit disk { reading.list("") }
  rng.shuffle(edit evicted)
  evicted.truncate(rng.below(evicted.size + 1))
  before = copy disk.pages
  plan = with Medium = edit disk { rehearse(header.read().tree, evicted, edits) }
  expect disk.pages == before

  var plain = copy disk
  deletion = delete_when_full(edit plain, evicted.map(record => Key(record.key)))
  plain.free = plenty
  needed = apply(edit plain, edits).reservation
  expect plan.changes.size == deletion.steps.size + 1
  expect plan.reservation.extra == max(needed.total - before.size, 0)
  expect plan.reservation.extra + plan.reservation.reused == needed.extra

  disk.free = plan.reservation.extra
  with Medium = edit disk {
    expect Medium.grow(plan.reservation.total)
    for change in plan.changes { journal.commit(change, plan.reservation.total) }
  }

  expect tree_pages(disk, plan.tree) == tree_pages(plain, plan.tree)
}

// Each of `random_edits`'s keys has one of these, and some have two.
const sample_prefixes: List<Text> = ["00001", "000003", "00000", "000007."]

fn evicting(prefixes: [Text]) -> Terms {
  Terms { expendable: prefixes.map(prefix => Prefix(copy prefix.bytes)) }
}

// What the batch gets if it follows a `delete`, and no other app takes the space in between.
fn after_delete(pages: [List<u8>], room: Size, names: [Key], edits: [Edit]) -> Verdict {
  var disk = SimulatedDisk(copy pages, free: room)
  with Medium = edit disk { _ = open().delete(names) }
  apply(edit disk, edits)
}

type Shortage = disk | limit | broken_promise

test "a batch evicts just what it needs, and goes as if that had been deleted" (
  seed: u32,
  shortage: Shortage,
) {
  var rng = random.new(seed), prefixes = copy sample_prefixes
  first = random_edits(edit rng, 40)
  edits = random_edits(edit rng, rng.between(1, 8))
  rng.shuffle(edit prefixes)
  var disk = full_disk(first), terms = evicting(prefixes[..rng.between(1, 4)])
  (before, model) = (copy disk.pages, after(Records(), first))
  order = eviction_order(model, edits, terms)

  var room = Size(rng.below(3))
  disk.free = room
  disk.pages_reached = 0
  if shortage == :limit {
    disk.free = plenty
    terms.max_file_pages = before.size + room
  }

  // The disk says that it has two more pages than it will give.
  if shortage == :broken_promise {
    disk.free = 0
    room = 0
  }

  opened = with Medium = edit disk { open() }
  disk.is_contested = true
  verdict = with Medium = edit disk {
    with Medium = Overstated { pages: if shortage == :broken_promise { 2 } else { 0 } } {
      opened.apply(copy edits, terms)
    }
  }

  count = verdict.evicted().size
  expect verdict.evicted()
    == order[..count].map(name => Listing { key: name, size: model[name].size })
  if not verdict.is_accepted() {
    expect count == 0 and verdict.decision is :eviction_futile(_) and disk.pages == before
    expect verdict.reservation == after_delete(before, room, [], edits).reservation
    for fewer in 0..=order.size {
      expect not after_delete(before, room, order[..fewer], edits).is_accepted()
    }

    return
  }

  expect records(disk) == after(without(model, order[..count]), edits)
  expect disk.pages_reached <= before.size + verdict.reservation.extra <= before.size + room
  expect disk.pages.size == resting_size(disk)
  plain = after_delete(before, room, order[..count], edits)
  expect plain.is_accepted()
    and explain.verdict(verdict)[count + 1..] == explain.verdict(plain)[1..]
  expect verdict.reservation.extra == max(plain.reservation.total - before.size, 0)
  for fewer in 0..count {
    expect not after_delete(before, room, order[..fewer], edits).is_accepted()
  }
}

// Twenty photos, whose keys have the prefix 00000 or 00001, and a message.
fn photos() -> List<Edit> {
  List.filled_by(20, id => Edit.put(key(id), value(8000, id))) + [:put(key(99), value(5))]
}

test "a batch uses the pages that the disk has, unless it won't give them all" {
  var disk = full_disk(photos())
  before = copy disk.pages
  edits: List<Edit> = [:put(key(50), value(36_000))]
  overstated = each(0, 1, plenty)
  disk.free = 4
  verdict = with Medium = edit disk {
    with Medium = Overstated { pages: overstated } { open().apply(edits, evicting(["00000"])) }
  }

  room = if overstated == 0 { 4 } else { 0 }
  names = verdict.evicted().map(record => Key(record.key))
  expect verdict.is_accepted() and (verdict.reservation.extra > 0) == (room > 0)
  expect after_delete(before, room, names, edits).is_accepted()
  expect not after_delete(before, room, names[..names.size - 1], edits).is_accepted()
}

test "a record far larger than the reserve is evicted from a full disk" {
  var disk = full_disk([:put(key(1), value(2_000_000)), :put(key(20), value(2_000_000))])
  verdict = apply(edit disk, [:put(key(30), value(50_000))], evicting(["00000"]))
  expect verdict.evicted() == [Listing { key: key(1), size: 2_000_000 }]
  expect disk.free >= 1_900_000 / medium.page_size
  expect records(disk) == Map.of_pairs([(key(20), value(2_000_000)), (key(30), value(50_000))])
}

test "a kill leaves the evictions done up to some point, and all done if the batch is there" (
  seed: u32,
) {
  set_time_limit(120s)
  var rng = random.new(seed)
  sizes: List<Int> = [10, 3000, 20_000]
  first = List.filled_by(4, id => Edit.put(key(id), rng.bytes(sizes[rng.below(3)])))
    + [:put(key(10), value(6000)), :put(key(99), value(5))]
  edits: List<Edit> = [:put(key(50), value(Size(rng.between(9000, 16_000)))), :delete(key(99))]
  terms = evicting(["00001", "00000"])
  var start = full_disk(first)
  start.free = Size(rng.below(3))

  var trial = copy start
  planned = apply(edit trial, edits, terms)
  if not planned.is_accepted() { return }
  (model, names) = (after(Records(), first), planned.evicted().map(record => Key(record.key)))
  partial = List.filled_by(names.size + 1, count => without(model, names[..count]))
  whole = after(without(model, names), edits)

  for stop in 0..trial.changes_made - start.changes_made {
    var disk = copy start
    disk.changes_left = stop
    expect apply(edit disk, edits, terms) fails Fault { .. }
    if rng.chance(0.5) { disk.cut_power(edit rng) }
    if rng.chance(0.3) and page.number_of(disk.pages[disk.pages.size - 1]) == 0 {
      disk = SimulatedDisk([rng.bytes(medium.page_size)] + disk.pages[1..], free: 0)
    }

    seen = records(disk)
    expect seen == whole or partial.has(seen)
    recover_when_full(edit disk, edit rng)
    expect records(disk) == seen
    expect not has_unfinished_edit(disk) and disk.pages.size == resting_size(disk)
  }
}

test "an eviction passes over the records that can't be read, and takes the later ones" (
  seed: u32,
) {
  var rng = random.new(seed)
  length = KeyLength.all[rng.below(3)]
  names = List.filled_by(20, id => key(id, length))
  sizes: List<Int> = [10, 5000, 15_000]
  first = names.map(name => Edit.put(name, rng.bytes(rng.below(sizes[rng.below(3)]))))
  var damaged = DamagedStore(first, damaged_pages: rng.between(1, 3), edit rng)
  for id in 50..54 {
    (name, bytes) = (key(id), rng.bytes(rng.between(5000, 25_000)))
    order = names.filter(old_name => (damaged.get(old_name) is not none) catch Damaged(_) { false })
    damaged.disk.free = 0
    before = copy damaged.disk.pages
    verdict = apply(edit damaged.disk, [:put(name, bytes)], evicting([
      "00000", "00001",
    ])) catch Damaged(_) {
      expect damaged.needs_damage(name, bytes.size) and damaged.disk.pages == before
      return
    }

    evicted = verdict.evicted().map(record => Key(record.key))
    expect evicted == order[..evicted.size]
    if verdict.is_accepted() {
      damaged.model = after(without(damaged.model, evicted), [:put(name, bytes)])
    } else {
      expect not after_delete(before, 0, order, [:put(name, bytes)]).is_accepted()
    }

    damaged.expect_records(names + [name])
  }
}

test "it stops at the first count that fits, even if a larger one wouldn't" {
  names = List.filled_by(8, id => key(id + 1))
  var disk = full_disk(names.map(name => Edit.put(name, value(1000))) + [:put(key(99), value(5))])
  edits: List<Edit> = [:put(key(50), value(each(4000, 5000)))]
  expect not after_delete(disk.pages, 0, names[..each(4, 6, 7)], edits).is_accepted()
  expect apply(edit disk, edits, evicting(["00000"])).evicted().size == 5
}

fn named(prefix: Str, id: Int) -> Key { "{prefix}{id.zero_pad(4)}".into_bytes() }

// Saves records one at a time and out of order, so that pages that are side by side in the file
// have different parents.
fn save_out_of_order(edit disk: SimulatedDisk, prefix: Str, count: Int, size: Size) {
  disk.free = plenty
  for id in 0..count {
    expect apply(edit disk, [:put(named(prefix, id * 137 % count), value(size))]).is_accepted()
  }
}

fn evictions_for(take disk: SimulatedDisk, edits: [Edit], prefixes: [Text]) -> Int {
  disk.free = 0
  verdict = apply(edit disk, edits, evicting(prefixes))
  expect verdict.is_accepted()
  verdict.evicted().size
}

test "a value that shrinks evicts the same few icons, whatever else is expendable" {
  var disk = full_disk([:put(named("media/", 1), value(1_000_000))])
  save_out_of_order(edit disk, "icon/", 1000, 500)
  save_out_of_order(edit disk, "photo/{"p".repeat(200)}", 400, 6000)
  expect apply(edit disk, [:put(named("video/", 1), value(3_000_000))]).is_accepted()

  edits: List<Edit> = [:put(named("video/", 1), value(400_000))]
  needed = evictions_for(disk, edits, List.filled_by(5, digit => "icon/0{digit}"))
  expect evictions_for(disk, edits, ["icon/", "media/"]) == needed
  expect evictions_for(disk, edits, ["icon/"]) == needed
}

// A full disk with too many icons to try every number of them, and edits that compress its video.
// Evictions move the video's pages, so the batch may fit after some icons and not after more.
fn crowded(edit rng: random.Rng) -> (SimulatedDisk, List<Edit>) {
  var disk = full_disk([:put(named("media/", 1), value(300_000))])
  save_out_of_order(edit disk, "icon/", rng.between(600, 800), Size(rng.between(500, 900)))
  save_out_of_order(edit disk, "photo/{"p".repeat(200)}", 400, Size(rng.between(1000, 6000)))
  expect apply(edit disk, [:put(named("video/", 1), value(2_500_000))]).is_accepted()
  if rng.chance(0.3) { save_out_of_order(edit disk, "word/", rng.below(60), 900) }
  (disk, [:put(named("video/", 1), value(Size(rng.between(250_000, 500_000))))])
}

test "among hundreds of records, a batch evicts the fewest that it fits after" {
  set_time_limit(120s)
  var rng = random.new(each(0..10))
  (disk, edits) = crowded(edit rng)
  count = evictions_for(disk, edits, ["icon/", "media/", "photo/"])
  with Medium = take disk {
    (start, order) = (header.read().tree, reading.list(""))
    for fewer in 0..count {
      expect rehearse(start, order[..fewer], edits).reservation.extra > 0
    }
  }
}

test "a stride frees what's asked for, and only more if that's just one record" (seed: u32) {
  var rng = random.new(seed)
  disk = full_disk(random_edits(edit rng, 40))
  order = eviction_order(records(disk), [], evicting(["0"]))
  freed = List.filled_by(order.size + 1, count => {
    var trial = copy disk
    delete_when_full(edit trial, order[..count]).steps.sum(step => step.pages_freed)
  })

  with Medium = take disk {
    start = header.read().tree
    queue = Queue(evicting(["0"]).expendable, spared: Set())
    var candidates = Candidates { start, queue, removal: Draft(start) }, from = 0
    while from < order.size {
      pages = rng.between(1, 8)
      (count, goal) = (candidates.stride(from, pages), freed[from] + pages)
      expect count > from and freed[count - 1] < goal
      expect freed[count] <= goal or count == from + 1
      expect freed[count] >= goal or count == order.size or freed[count + 1] > goal
      from = count
    }

    expect candidates.stride(from, 1) == from and candidates.freed == freed
  }
}

type Reads { pages: Set<Int> = Set(), count: Int = 0 }

Reads is Medium {
  fn read(edit self, number: Int) -> List<u8>? {
    @pages.add(number)
    @count += 1
    Medium.read(number)
  }

  forward page_count, free_pages, write, sync, grow, shrink
}

test "evicting a few records reads few pages, however many are expendable" {
  var disk = full_disk(List.filled_by(5000, id => Edit.put(key(id), value(900)))), reads = Reads {}
  verdict = with Medium = edit disk {
    with Medium = edit reads {
      open().apply([:put(key(99_999), value(10_000))], evicting(["0"]))
    }
  }

  expect verdict.is_accepted() and not verdict.evicted().is_empty()
  expect disk.pages.size > 1200 and reads.pages.size < 30
}

// Counts the reads that a batch takes, which stand in for its time.
fn count_reads(take disk: SimulatedDisk, edits: [Edit], terms: Terms = Terms {}) -> (Int, Verdict) {
  var reads = Reads {}
  verdict = with Medium = take disk {
    with Medium = edit reads { open().apply(copy edits, terms) }
  }

  (reads.count, verdict)
}

fn cache(count: Int, size: Size) -> List<Edit> {
  List.filled_by(count, id => Edit.put(named("cache/", id), value(size)))
}

fn long_video(name: Key) -> Edit { :put(name, List.filled(40_000_000, u8('v'))) }

test "evicting a few records for a long video's sake takes at most ten times the plain put" {
  set_time_limit(120s)
  disk = full_disk(cache(2000, 500) + [long_video(named("video/", 1))])
  edits: List<Edit> = [:put(named("video/", 1), value(150_000))]
  (plain, _) = count_reads(SimulatedDisk(disk.pages, free: plenty), edits)
  (reads, verdict) = count_reads(disk, edits, evicting(["cache/"]))
  expect verdict.is_accepted() and 100 < verdict.evicted().size < 200
  expect reads <= 10 * plain
}

// These fill more pages than the reserve can journal, at the start of the file.
fn albums(seed: Int) -> List<Edit> {
  List.filled_by(20, id => Edit.put(named("album/", id), value(4000, seed)))
}

// Batches that are only a few pages short, though rehearsing them reads a whole video.
type Costly = followed | deleted | among_large_records | hopeless | long_just_short

test "whatever makes a batch costly to rehearse, choosing its evictions takes few rehearsals" {
  set_time_limit(120s)
  (costly, video) = (each(Costly.all), named("video/", 1))
  records = match costly {
    :among_large_records => cache(300, 4000)
    :hopeless => cache(100, 500)
    :long_just_short => albums(1) + cache(2000, 500)
    else => cache(2000, 500)
  }

  var disk = full_disk(records + [long_video(video)])
  var edits: List<Edit> = [:put(video, value(150_000))]
  match costly {
    :followed => save_out_of_order(edit disk, "word/", 40, 900)
    :deleted => edits = [:put(named("video/", 0), value(150_000)), :delete(video)]
    :among_large_records => edits = [:put(video, value(1_000_000))]
    :hopeless => {}
    :long_just_short => edits.append(albums(2))
  }

  (plain, _) = count_reads(SimulatedDisk(disk.pages, free: plenty), edits)
  disk.free = 0
  (reads, verdict) = count_reads(disk, edits, evicting(["cache/"]))
  expect verdict.is_accepted() == (costly != :hopeless)

  // The strides double while a batch stays short, so 150 pages of that take seven more.
  expect reads <= (if costly == :long_just_short { 17 } else { 10 }) * plain
}

// Swaps in steps with no free disk, even if one change would have fitted.
fn swap_when_full(edit disk: SimulatedDisk, name: Key, bytes: [u8]) {
  require bytes.size <= 4096

  disk.free = 0
  disk.pages_reached = 0
  size = disk.pages.size
  with Medium = edit disk { _ = swap_in_steps(open().tree, name, bytes) }
  expect disk.pages_reached <= size and disk.pages.size <= size
}

// A value that could be swapped for one of this size. It often ends where a piece does.
fn random_preview(name: Key, old_size: Int, edit rng: random.Rng) -> List<u8> {
  most = min(old_size - 1, 4096)
  size = rng.between(0, most)
  sizes: List<Int> = [0, most, size, size - size % node.piece_size(name)]
  rng.bytes(sizes[rng.below(4)])
}

test "a swap in steps leaves the records that a put would, in at most a page more" (seed: u32) {
  var rng = random.new(seed), model = Records(), disk = full_disk([])
  for _ in 0..4 {
    name = key(rng.below(15), KeyLength.all[rng.below(3)])
    old_size = rng.between(1, [10, 5000, 100_000][rng.below(3)])
    edits = random_edits(edit rng, rng.below(20)) + [:put(name, rng.bytes(old_size))]
    disk.free = plenty
    expect apply(edit disk, edits).is_accepted()

    preview = random_preview(name, old_size, edit rng)
    var plain = SimulatedDisk(disk.pages, free: plenty)
    expect apply(edit plain, [:put(name, preview)]).is_accepted()
    swap_when_full(edit disk, name, preview)
    model = after(model, edits + [:put(name, preview)])
    expect records(disk) == model
    expect not has_unfinished_edit(disk) and disk.pages.size == resting_size(disk)
    expect disk.pages.size <= plain.pages.size + 1
  }
}

// A full disk with one record, which has each piece in a leaf of its own.
fn one_piece_per_leaf(name: Key, bytes: [u8]) -> SimulatedDisk {
  var pages = copy empty_file()[..tree.first_page], height = 0
  var entries =
    List.filled_by(node.piece_count(name, bytes), piece => Entry.piece_of(name, bytes, piece))
  while entries.size > 1 {
    var links = List<Entry>()
    for group in entries.chunks(if height == 0 { 1 } else { 4000 / (name.size + 12) + 1 }) {
      var here = Node { level: u8(height), entries: copy group }
      if height > 0 { here.entries[0].slot = node.blank_slot() }
      links.push(Entry.link(group[0].slot, pages.size))
      pages.push(page.seal(pages.size, here.encode()))
    }

    entries = links
    height += 1
  }

  made = Tree { root: pages.size - 1, height, page_count: pages.size }
  pages[header.header_page] = page.seal(header.header_page, Header { tree: made }.as_write().body)
  pages.grow_to(resting_pages(made), medium.spare_page())
  SimulatedDisk(pages, free: 0)
}

// Kills the swap at each change. The recovery is killed too, and the power may fail.
fn kill_swap_everywhere(start: SimulatedDisk, name: Key, preview: [u8], edit rng: random.Rng) {
  older = records(start)
  newer = after(older, [:put(name, copy preview)])
  var whole = copy start, was_resumed = false
  swap_when_full(edit whole, name, preview)
  expect records(whole) == newer
  for stop in 0..whole.changes_made - start.changes_made {
    var disk = copy start
    disk.changes_left = stop
    expect swap_when_full(edit disk, name, preview) fails Fault { .. }
    if rng.chance(0.5) { disk.cut_power(edit rng) }
    if rng.chance(0.3) and page.number_of(disk.pages[disk.pages.size - 1]) == 0 {
      disk = SimulatedDisk([rng.bytes(medium.page_size)] + disk.pages[1..], free: 0)
    }

    seen = records(disk)
    if has_unfinished_edit(disk) { was_resumed = true }
    recover_when_full(edit disk, edit rng)
    expect records(disk) == seen and not has_unfinished_edit(disk)
    expect seen == older or seen == newer
    expect disk.pages.size == if seen == older { start.pages.size } else { whole.pages.size }
  }

  expect was_resumed
}

test "the reserve affords a swap of the most pieces, each in a leaf of its own" {
  name = Key(copy key(1, :longest)[..each(440, 512)])  // The shorter one's tree has two levels.
  var rng = random.new(1)
  kill_swap_everywhere(
    one_piece_per_leaf(name, value(each(4097, 5000, 9000))),
    name,
    value(4096, seed: 1),
    edit rng,
  )
}

test "a swap frees the leaves that it shrank, even with no more of the old value to remove" {
  size = node.piece_size(key(1))
  var disk = one_piece_per_leaf(key(1), value(2 * size))
  swap_when_full(edit disk, key(1), value(each(0, size, size + 1)))
  expect disk.pages.size == empty_file().size
}

test "a swap keeps away from what an earlier deletion left just beyond the old value" {
  size = node.piece_size(key(1))
  var disk = full_disk([:put(key(1), value(12 * size))])
  with Medium = edit disk {
    expect node.read(4).entries[0].slot.piece == 4  // A leaf holds four pieces.
    Medium.write(4, medium.spare_page())
  }

  expect delete_when_full(edit disk, [key(1)]).abandoned.size == 1

  // Both values end at a gap where piece 3 would be, and the piece after that is the damaged one.
  expect apply(edit disk, [:put(key(1), value(3 * size))]).is_accepted()
  swap_when_full(edit disk, key(1), value(3 * size - 1, seed: 1))
  with Medium = edit disk { expect reading.get(key(1)) == value(3 * size - 1, seed: 1) }
}

test "a swap that's killed anywhere leaves the old value, or the new one and its space" (
  seed: u32,
) {
  set_time_limit(120s)
  var rng = random.new(seed)
  name = key(7, KeyLength.all[rng.below(3)])
  old_size = rng.between(1, [5000, 30_000][rng.below(2)])
  start = full_disk(random_edits(edit rng, 6) + [:put(name, rng.bytes(old_size))])
  kill_swap_everywhere(start, name, random_preview(name, old_size, edit rng), edit rng)
}

test "a page that's damaged after a swap is killed never mixes the two values, or loses both" {
  (name, older, newer) =
    (key(1), value(20_000), value(each(0, 4 * node.piece_size(key(1)), 4096), 1))
  start = full_disk([:put(name, older), :put(key(2), value(5))])
  var stop = 0, killed = copy start
  while not has_unfinished_edit(killed) {
    killed = copy start
    killed.changes_left = stop
    expect swap_when_full(edit killed, name, newer) fails Fault { .. }
    stop += 1
  }

  var spans = Map<Int, Span>()
  root = with Medium = edit killed { header.read().tree.root }
  with Medium = edit killed {
    find_spans(root, Span { low: node.blank_slot(), high: none }, edit spans)
  }

  gap = Slot { key: name, piece: u32(node.piece_count(name, newer)) }
  for number, span in spans {
    var pages = copy killed.pages
    pages[number][100] ^= 1
    with Medium = SimulatedDisk(pages, free: 0) {
      expect open().recovery.finished is some(:swap(_, _)) and open().recovery.steps.is_empty()
      if span.low <= gap {
        expect reading.get(name) fails Damaged { page: number, .. }
      } else {
        expect reading.get(name) == newer
      }
    }
  }
}

test "a swap goes as a plain batch if that fits, and otherwise takes no space and evicts nothing" (
  seed: u32,
  shortage: Shortage,
  may_evict: Bool,
) {
  var rng = random.new(seed)
  name = key(3, KeyLength.all[rng.below(3)])
  old_size = rng.between(1, 150_000)
  first =
    random_edits(edit rng, 20) + [:put(name, rng.bytes(old_size)), :put(key(16), value(90_000))]
  edits: List<Edit> = [:put(name, random_preview(name, old_size, edit rng))]
  var disk = full_disk(first), terms = evicting(if may_evict { ["0"] } else { [] })
  var plain = SimulatedDisk(disk.pages, free: plenty)
  needed = apply(edit plain, edits).reservation

  (size, room) = (disk.pages.size, Size(max(needed.extra - rng.below(3), 0)))
  disk.free = if shortage == :limit { plenty } else { room }
  disk.pages_reached = 0
  if shortage == :limit { terms.max_file_pages = size + room }
  verdict = with Medium = edit disk {
    with Medium = Overstated { pages: if shortage == :broken_promise { 2 } else { 0 } } {
      open().apply(copy edits, terms)
    }
  }

  expect verdict.is_accepted() and verdict.evicted().is_empty()
  expect records(disk) == after(Records(), first + edits)
  if room == needed.extra {
    expect verdict.decision is :accepted(_)
      and verdict.reservation == needed
      and disk.pages == plain.pages
  } else {
    expect verdict.decision
      == :swapped(Shrinkage { key: name, old_size, new_size: records(disk)[name].size })
    expect disk.pages_reached <= size and disk.pages.size <= plain.pages.size + 1
  }
}

test "a value of the same size is no swap, and nor is a new key" {
  name = key(1, :longest)
  var disk = one_piece_per_leaf(name, value(4096))
  for edits in [[Edit.put(name, value(4096, seed: 1))], [Edit.put(key(2), value(5))]] {
    with Medium = edit disk { expect try_swap(open().tree, sole_small_put(edits)) is none }
  }

  expect records(disk) == Map.of_pairs([(name, value(4096))])
}

test "damaged pages only stop the swaps that need them, which then change nothing" (seed: u32) {
  var rng = random.new(seed)
  length = KeyLength.all[rng.below(3)]
  names = List.filled_by(5, id => key(id, length))
  first = names.map(name => Edit.put(name, rng.bytes(rng.between(1, 90_000))))
  var damaged = DamagedStore(first, damaged_pages: rng.between(1, 2), edit rng)
  for name in names {
    preview = random_preview(name, damaged.model[name].size, edit rng)
    damaged.disk.free = 0
    before = copy damaged.disk.pages
    verdict = apply(edit damaged.disk, [:put(name, preview)]) catch Damaged(_) {
      expect damaged.needs_damage(name) and damaged.disk.pages == before
      continue
    }

    expect verdict.is_accepted() and damaged.get(name) == preview
    damaged.model[name] = preview
    damaged.expect_records(names)
  }
}
