import random
import ./plain_model { Records, after }
import ./reading
import ./sample_stores { apply, full_disk, recover_when_full }
import ./samples { key, value }
import ./simulated_disk { SimulatedDisk }

test "a small record goes in one step, and a missing one is reported" {
  var disk = full_disk([:put(key(1), value(10)), :put(key(2), value(0))])
  deletion = delete_when_full(edit disk, [key(2), key(3), key(2)])
  expect deletion.steps.size == 1 and deletion.deleted == 1
  expect deletion.missing == [key(3), key(2)]
  expect records(disk) == Map.of_pairs([(key(1), value(10))])
}

test "a record far larger than the reserve is deleted from a full disk, in growing steps" {
  var disk = full_disk([:put(key(1), value(2_000_000)), :put(key(2), value(2_000_000))])
  deletion = delete_when_full(edit disk, [key(1)])
  expect 3 < deletion.steps.size < 25
  expect disk.free >= 2_000_000 / medium.page_size
  expect records(disk) == Map.of_pairs([(key(2), value(2_000_000))])
}

test "a tall tree is emptied in any order, with the disk refilled after each deletion" (seed: u32) {
  var rng = random.new(seed), edits = List<Edit>()
  var keys = List.filled_by(150, id => key(id, if rng.chance(0.9) { :longest } else { :short }))
  for name in keys { edits.push(:put(name, value(Size(rng.below(3000))))) }

  var disk = full_disk(edits)
  with Medium = edit disk { expect reading.check().tree.height >= 3 }
  rng.shuffle(edit keys)
  for group in keys.chunks(1 + rng.below(6)) {
    expect delete_when_full(edit disk, group).deleted == group.size
  }

  expect records(disk).is_empty() and disk.pages.size == empty_file().size
}

test "a deletion that's killed anywhere leaves each record whole or gone" (seed: u32) {
  var rng = random.new(seed)
  var edits = random_edits(edit rng, 6)
  edits.append([:put(key(20), value(40_000)), :put(key(21), value(9000))])
  start = full_disk(edits)
  deletes: List<Edit> = [:delete(key(20)), :delete(key(21))]
  states = [0, 1, 2].map(count => after(Records(), edits + deletes[..count]))

  var stop = 0, is_acknowledged = false, was_resumed = false
  while not is_acknowledged {
    var disk = SimulatedDisk(start.pages, free: 0)
    disk.changes_left = stop
    is_acknowledged = with Medium = edit disk {
      (open().delete([key(20), key(21)]).deleted == 2) catch Fault(_) { false }
    }

    if rng.chance(0.5) { disk.cut_power(edit rng) }

    seen = records(disk)
    expect seen == states[2] or (states.has(seen) and not is_acknowledged)
    if has_unfinished_edit(disk) { was_resumed = true }
    recover_when_full(edit disk, edit rng)
    expect records(disk) == seen
    expect not has_unfinished_edit(disk) and disk.pages.size == resting_size(disk)
    stop += 1
  }

  expect was_resumed
}

test "any number of deletions can meet damage, even with the longest keys" {
  names = List.filled_by(20, id => key(id, :longest))
  var disk = full_disk(names.map(name => Edit.put(name, value(10_000))) + [:put(key(99), value(5))])
  with Medium = edit disk {
    for number in tree.first_page..header.read().tree.page_count {
      here = node.read(number)
      if here.level == 0 and here.entries.any(entry => entry.slot.piece == 10) {
        Medium.write(number, medium.spare_page())
      }
    }
  }

  for name in names {
    expect delete_when_full(edit disk, [name]).abandoned.size == 1
  }

  disk.free = 0
  expect apply(edit disk, [:put(key(99), value(5, seed: 1))]).is_accepted()
  with Medium = edit disk { expect names.all(name => reading.get(name) is none) }
}
