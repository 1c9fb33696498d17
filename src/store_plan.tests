// Batches that evict. store_search.tests has more on how many records they choose.
import random
import ./damaged_store { DamagedStore }
import ./explain
import ./faulty_disks { Overstated }
import ./plain_model { Records, after, eviction_order, without }
import ./reading
import ./sample_stores { apply, full_disk, plenty, recover_when_full }
import ./samples { KeyLength, key, value }
import ./simulated_disk { SimulatedDisk }

fn tree_pages(disk: SimulatedDisk, of: Tree) -> [List<u8>] { disk.pages[..of.page_count] }

test "a plan has just the changes that a delete and then the batch would make" (seed: u32) {
  var rng = random.new(seed), disk = full_disk(random_edits(edit rng, 40))
  edits = random_edits(edit rng, 5).sorted_by(step => step.key())
  var evicted = with Medium = edit disk { reading.list("") }
  rng.shuffle(edit evicted)
  evicted.truncate(rng.below(evicted.size + 1))
  before = copy disk.pages
  plan = with Medium = edit disk { rehearse(header.read().tree, evicted, edits) }
  expect disk.pages == before

  var plain = copy disk
  deletion = delete_when_full(edit plain, evicted.map(record => Key(record.key)))
  plain.free = plenty
  needed = apply(edit plain, edits).reservation
  expect plan.changes.size == deletion.steps.size + 1
  expect plan.reservation.extra == max(needed.total - before.size, 0)
  expect plan.reservation.extra + plan.reservation.reused == needed.extra

  disk.free = plan.reservation.extra
  with Medium = edit disk {
    expect Medium.grow(plan.reservation.total)
    for change in plan.changes { journal.commit(change, plan.reservation.total) }
  }

  expect tree_pages(disk, plan.tree) == tree_pages(plain, plan.tree)
}

// Each of `random_edits`'s keys has one of these, and some have two.
const sample_prefixes: List<Text> = ["00001", "000003", "00000", "000007."]

test "a batch evicts just what it needs, and goes as if that had been deleted" (
  seed: u32,
  shortage: Shortage,
) {
  var rng = random.new(seed), prefixes = copy sample_prefixes
  first = random_edits(edit rng, 40)
  edits = random_edits(edit rng, rng.between(1, 8))
  rng.shuffle(edit prefixes)
  var disk = full_disk(first), terms = evicting(prefixes[..rng.between(1, 4)])
  (before, model) = (copy disk.pages, after(Records(), first))
  order = eviction_order(model, edits, terms)

  var room = Size(rng.below(3))
  disk.free = room
  disk.pages_reached = 0
  if shortage == :limit {
    disk.free = plenty
    terms.max_file_pages = before.size + room
  }

  // The disk says that it has two more pages than it will give.
  if shortage == :broken_promise {
    disk.free = 0
    room = 0
  }

  opened = with Medium = edit disk { open() }
  disk.is_contested = true
  verdict = with Medium = edit disk {
    with Medium = Overstated { pages: if shortage == :broken_promise { 2 } else { 0 } } {
      opened.apply(copy edits, terms)
    }
  }

  count = verdict.evicted().size
  expect verdict.evicted()
    == order[..count].map(name => Listing { key: name, size: model[name].size })
  if not verdict.is_accepted() {
    expect count == 0 and verdict.decision is :eviction_futile(_) and disk.pages == before
    expect verdict.reservation == after_delete(before, room, [], edits).reservation
    for fewer in 0..=order.size {
      expect not after_delete(before, room, order[..fewer], edits).is_accepted()
    }

    return
  }

  expect records(disk) == after(without(model, order[..count]), edits)
  expect disk.pages_reached <= before.size + verdict.reservation.extra <= before.size + room
  expect disk.pages.size == resting_size(disk)
  plain = after_delete(before, room, order[..count], edits)
  expect plain.is_accepted()
    and explain.verdict(verdict)[count + 1..] == explain.verdict(plain)[1..]
  expect verdict.reservation.extra == max(plain.reservation.total - before.size, 0)
  for fewer in 0..count {
    expect not after_delete(before, room, order[..fewer], edits).is_accepted()
  }
}

// Twenty photos, whose keys have the prefix 00000 or 00001, and a message.
fn photos() -> List<Edit> {
  List.filled_by(20, id => Edit.put(key(id), value(8000, id))) + [:put(key(99), value(5))]
}

test "a batch uses the pages that the disk has, unless it won't give them all" {
  var disk = full_disk(photos())
  before = copy disk.pages
  edits: List<Edit> = [:put(key(50), value(36_000))]
  overstated = each(0, 1, plenty)
  disk.free = 4
  verdict = with Medium = edit disk {
    with Medium = Overstated { pages: overstated } { open().apply(edits, evicting(["00000"])) }
  }

  room = if overstated == 0 { 4 } else { 0 }
  names = verdict.evicted().map(record => Key(record.key))
  expect verdict.is_accepted() and (verdict.reservation.extra > 0) == (room > 0)
  expect after_delete(before, room, names, edits).is_accepted()
  expect not after_delete(before, room, names[..names.size - 1], edits).is_accepted()
}

test "a record far larger than the reserve is evicted from a full disk" {
  var disk = full_disk([:put(key(1), value(2_000_000)), :put(key(20), value(2_000_000))])
  verdict = apply(edit disk, [:put(key(30), value(50_000))], evicting(["00000"]))
  expect verdict.evicted() == [Listing { key: key(1), size: 2_000_000 }]
  expect disk.free >= 1_900_000 / medium.page_size
  expect records(disk) == Map.of_pairs([(key(20), value(2_000_000)), (key(30), value(50_000))])
}

test "a kill leaves the evictions done up to some point, and all done if the batch is there" (
  seed: u32,
) {
  set_time_limit(120s)
  var rng = random.new(seed)
  sizes: List<Int> = [10, 3000, 20_000]
  first = List.filled_by(4, id => Edit.put(key(id), rng.bytes(sizes[rng.below(3)])))
    + [:put(key(10), value(6000)), :put(key(99), value(5))]
  edits: List<Edit> = [:put(key(50), value(Size(rng.between(9000, 16_000)))), :delete(key(99))]
  terms = evicting(["00001", "00000"])
  var start = full_disk(first)
  start.free = Size(rng.below(3))

  var trial = copy start
  planned = apply(edit trial, edits, terms)
  if not planned.is_accepted() { return }
  (model, names) = (after(Records(), first), planned.evicted().map(record => Key(record.key)))
  partial = List.filled_by(names.size + 1, count => without(model, names[..count]))
  whole = after(without(model, names), edits)

  for stop in 0..trial.changes_made - start.changes_made {
    var disk = copy start
    disk.changes_left = stop
    expect apply(edit disk, edits, terms) fails Fault { .. }
    if rng.chance(0.5) { disk.cut_power(edit rng) }
    if rng.chance(0.3) and page.number_of(disk.pages[disk.pages.size - 1]) == 0 {
      disk = SimulatedDisk([rng.bytes(medium.page_size)] + disk.pages[1..], free: 0)
    }

    seen = records(disk)
    expect seen == whole or partial.has(seen)
    recover_when_full(edit disk, edit rng)
    expect records(disk) == seen
    expect not has_unfinished_edit(disk) and disk.pages.size == resting_size(disk)
  }
}

test "an eviction passes over the records that can't be read, and takes the later ones" (
  seed: u32,
) {
  var rng = random.new(seed)
  length = KeyLength.all[rng.below(3)]
  names = List.filled_by(20, id => key(id, length))
  sizes: List<Int> = [10, 5000, 15_000]
  first = names.map(name => Edit.put(name, rng.bytes(rng.below(sizes[rng.below(3)]))))
  var damaged = DamagedStore(first, damaged_pages: rng.between(1, 3), edit rng)
  for id in 50..54 {
    (name, bytes) = (key(id), rng.bytes(rng.between(5000, 25_000)))
    order = names.filter(old_name => (damaged.get(old_name) is not none) catch Damaged(_) { false })
    damaged.disk.free = 0
    before = copy damaged.disk.pages
    verdict = apply(edit damaged.disk, [:put(name, bytes)], evicting([
      "00000", "00001",
    ])) catch Damaged(_) {
      expect damaged.needs_damage(name, bytes.size) and damaged.disk.pages == before
      return
    }

    evicted = verdict.evicted().map(record => Key(record.key))
    expect evicted == order[..evicted.size]
    if verdict.is_accepted() {
      damaged.model = after(without(damaged.model, evicted), [:put(name, bytes)])
    } else {
      expect not after_delete(before, 0, order, [:put(name, bytes)]).is_accepted()
    }

    damaged.expect_records(names + [name])
  }
}
