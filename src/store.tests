// Accepting and refusing a batch. The tests of store's parts share the helpers here.
import random
import ./faulty_disks { Overstated }
import ./plain_model { Records, after, is_swap }
import ./reading
import ./sample_stores { apply, full_disk, plenty }
import ./samples { KeyLength, key, value }
import ./simulated_disk { SimulatedDisk }

fn records(take disk: SimulatedDisk) -> Records {
  with Medium = take disk {
    var found = Records()
    for listed in reading.list("") {
      name = Key.of(listed.key) else panic("a listed key is valid")
      found[name] = reading.get(name) else panic("a listed record can be read")
    }

    summary = reading.check()
    expect summary.records == found.size
    found
  }
}

// The size that the store's file should have at rest.
fn resting_size(take disk: SimulatedDisk) -> Int {
  with Medium = take disk { reservation.resting_pages(reading.check().tree) }
}

fn has_unfinished_edit(take disk: SimulatedDisk) -> Bool {
  with Medium = take disk {
    with Medium = journal.find_undo() { header.read().unfinished is not none }
  }
}

fn random_edits(edit rng: random.Rng, count: Int) -> List<Edit> {
  var edits = List<Edit>()
  for _ in 0..count {
    name = key(rng.below(15), KeyLength.all[rng.below(3)])
    size = rng.below([10, 1200, 9000][rng.below(3)])
    edits.push(if rng.chance(0.3) { :delete(name) } else { :put(name, rng.bytes(size)) })
  }

  edits
}

// Deletes with no free disk, and checks that no write went past the end of the file.
fn delete_when_full(edit disk: SimulatedDisk, keys: [Key]) -> Deletion {
  disk.free = 0
  disk.pages_reached = 0
  size = disk.pages.size
  deletion = with Medium = edit disk { open().delete(keys) }
  expect disk.pages_reached <= size and disk.pages.size <= size
  expect deletion.steps.all(step => step.journal_pages <= step.room)
  deletion
}

fn evicting(prefixes: [Text]) -> Terms {
  Terms { expendable: prefixes.map(prefix => Prefix(copy prefix.bytes)) }
}

// What the batch gets if it follows a `delete`, and no other app takes the space in between.
fn after_delete(pages: [List<u8>], room: Size, names: [Key], edits: [Edit]) -> Verdict {
  var disk = SimulatedDisk(copy pages, free: room)
  with Medium = edit disk { _ = open().delete(names) }
  apply(edit disk, edits)
}

// What keeps a batch from its space: a full disk, its limit, or a disk that won't give what it
// said.
type Shortage = disk | limit | broken_promise

type Written { pages: Set<Int> = Set() }

Written is Medium {
  fn write(edit self, number: Int, bytes: [u8]) {
    @pages.add(number)
    Medium.write(number, bytes)
  }

  forward page_count, free_pages, read, sync, grow, shrink
}

test "a batch is refused one page short of its need, and fits in exactly its need" (seed: u32) {
  var rng = random.new(seed), model = Records(), disk = full_disk([])
  for _ in 0..5 {
    edits = random_edits(edit rng, rng.below(25))
    before = copy disk.pages
    var trial = SimulatedDisk(before, free: plenty)
    needed = apply(edit trial, edits).reservation

    if needed.extra > 0 and not is_swap(model, edits) {
      disk.free = needed.extra - 1
      expect not apply(edit disk, edits).is_accepted()
      expect disk.pages == before and disk.free == needed.extra - 1
    }

    disk.free = needed.extra
    disk.pages_reached = 0
    var written = Written {}
    with Medium = edit disk {
      with Medium = edit written { expect open().apply(edits).is_accepted() }
    }

    expect disk.pages_reached <= needed.total <= before.size + needed.extra

    // Nothing is set aside that neither the writes nor the emergency reserve use.
    expect max(disk.pages_reached, disk.pages.size) == needed.total
    for number in max(before.size, disk.pages.size)..needed.total {
      expect written.pages.has(number)
    }

    model = after(model, edits)
    expect records(disk) == model
  }
}

test "a limit acts as a disk with just that much room, even for a journal" (seed: u32) {
  var rng = random.new(seed), disk = full_disk([])
  for _ in 0..5 {
    edits = random_edits(edit rng, rng.below(10))
    size = disk.pages.size
    limit = size + rng.between(-5, 12)
    var plain = SimulatedDisk(disk.pages, free: max(limit - size, 0))
    disk.free = plenty
    disk.pages_reached = 0
    verdict = apply(edit disk, edits, Terms { max_file_pages: limit })
    expect verdict.is_accepted() == apply(edit plain, edits).is_accepted()
    expect disk.pages == plain.pages and disk.pages_reached <= max(limit, size)
  }
}

test "a batch is refused if another app takes the space after the disk reported it" {
  var disk = full_disk([])
  before = copy disk.pages
  disk.free = 3
  with Medium = edit disk {
    with Medium = Overstated { pages: plenty } {
      expect not open().apply([:put(key(1), value(50_000))]).is_accepted()
    }
  }

  expect disk.pages == before and disk.free == 3
}

test "on a full disk, puts that need no new page go on, and none takes the reserve" {
  var disk = full_disk([]), count = 0
  while apply(edit disk, [:put(key(count), value(100))]).is_accepted() { count += 1 }
  expect count == 35  // That many fill the first leaf.
  expect apply(edit disk, [:put(key(0), value(100, seed: 1))]).is_accepted()
  expect disk.pages.size == empty_file().size
}
