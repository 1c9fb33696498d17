import random
import ./plain_model { Records, after }
import ./sample_stores { apply, full_disk, killed_after, plenty, recover_when_full, roomy_disk }
import ./samples { key, value }
import ./simulated_disk { SimulatedDisk }

test "a batch that's killed anywhere is all or nothing, and recovery needs no space" (seed: u32) {
  var rng = random.new(seed)
  first = random_edits(edit rng, 12)
  second = random_edits(edit rng, 5)
  start = full_disk(first)
  (older, newer) = (after(Records(), first), after(Records(), first + second))
  var stop = 0, is_acknowledged = false
  while not is_acknowledged {
    var disk = SimulatedDisk(start.pages, free: plenty)
    disk.changes_left = stop
    is_acknowledged = apply(edit disk, second).is_accepted() catch Fault(_) { false }
    if rng.chance(0.5) { disk.cut_power(edit rng) }

    seen = records(disk)
    expect seen == newer or (seen == older and not is_acknowledged)
    recover_when_full(edit disk, edit rng)
    expect records(disk) == seen
    expect disk.pages.size == resting_size(disk)
    stop += 1
  }
}

test "a commit that was killed before its last sync can't be undone over reused pages" {
  first: List<Edit> = [:put(key(1), value(6000)), :put(key(2), value(6000))]
  second: List<Edit> = [:delete(key(2))]
  start = full_disk(first)
  var trial = copy start
  _ = apply(edit trial, second)
  until_last_sync = trial.changes_made - start.changes_made - 2  // Only the trim comes later.

  var rng = random.new(1)
  for stop in 0..12 {
    for _ in 0..40 {
      var disk = copy start
      for (edits, allowed) in [(second, until_last_sync), (second, stop)] {
        disk.restart()
        disk.changes_left = allowed
        _ = apply(edit disk, edits) catch Fault(_) {}
      }

      disk.cut_power(edit rng)
      expect [after(Records(), first), after(Records(), first + second)].has(records(disk))
    }
  }
}

// The store doesn't sync after it gives space back.
test "a power cut that undoes the last trim loses nothing, and the space is given back again" {
  first: List<Edit> = [:put(key(1), value(60_000)), :put(key(2), value(6000))]
  var start = full_disk(first), rng = random.new(1), was_undone = false
  if each(false, true) {
    _ = delete_when_full(edit start, [key(1)])
  } else {
    expect apply(edit start, [:delete(key(1))]).is_accepted()
  }

  for _ in 0..10 {
    var disk = copy start
    disk.cut_power(edit rng)
    if disk.pages.size > start.pages.size { was_undone = true }
    expect records(disk) == after(Records(), first[1..])
    recover_when_full(edit disk, edit rng)
    expect records(disk) == after(Records(), first[1..]) and disk.pages.size == start.pages.size
  }

  expect was_undone
}

// Kills an edit as an earlier release would have left it: with one marker, and perhaps with a copy
// in the file's last page.
fn killed_by_earlier_release(first: [Edit], second: [Edit], stop: Size) -> SimulatedDisk {
  disk = killed_after(stop, roomy_disk(first), second)
  var pages = copy disk.pages
  resting = resting_size(disk)
  if page.number_of(pages[pages.size - 1]) == 0 {
    _ = pages.pop()
    pages.grow_to(resting, medium.spare_page())
  }

  SimulatedDisk(pages, free: 0)
}

test "a store that was killed with one marker recovers, and deletes on a full disk" {
  first: List<Edit> = [:put(key(1), value(60_000)), :put(key(2), value(5))]
  second: List<Edit> = [each(:put(key(1), value(60_000, seed: 1)), :delete(key(1)))]
  var rng = random.new(1)
  for stop in 0..55 {
    var disk = killed_by_earlier_release(first, second, stop)
    seen = records(disk)
    expect seen == after(Records(), first) or seen == after(Records(), first + second)
    recover_when_full(edit disk, edit rng)
    expect records(disk) == seen
    _ = delete_when_full(edit disk, [key(1), key(2)])
    expect records(disk).is_empty() and disk.pages.size == empty_file().size
  }
}

// Cuts the file short at this page, or changes one of its bits.
fn damaged(take pages: List<List<u8>>, number: Int, edit rng: random.Rng) -> SimulatedDisk {
  if rng.chance(0.5) {
    pages.truncate(number)
  } else {
    pages[number][rng.below(medium.page_size)] ^= 1
  }

  SimulatedDisk(pages, free: 0)
}

test "damage after a kill is reported or harmless, and never shows half of a batch" (seed: u32) {
  var rng = random.new(seed)
  first = random_edits(edit rng, 12)
  second = random_edits(edit rng, 5)
  states = [after(Records(), first), after(Records(), first + second)]
  start = full_disk(first)
  var stop = 0, is_acknowledged = false
  while not is_acknowledged {
    var killed = SimulatedDisk(start.pages, free: plenty)
    killed.changes_left = stop
    is_acknowledged = apply(edit killed, second).is_accepted() catch Fault(_) { false }

    var disk = damaged(killed.pages, rng.below(killed.pages.size), edit rng)
    {
      if rng.chance(0.5) { recover_when_full(edit disk, edit rng) }
      seen = records(disk)
      expect states.has(seen)
    } catch Damaged(_) {}

    stop += 1
  }
}

// The pages that lead to a journal have to be found without one, so they're at the file's ends.
test "after any kills, damage at either end of the file mixes nothing and undoes nothing" (
  seed: u32,
) {
  var rng = random.new(seed)
  first = random_edits(edit rng, 6) + [:put(key(20), value(15_000))]
  second: List<Edit> = match rng.below(3) {
    0 => [:delete(key(20))]
    1 => [:put(key(20), value(15_000, seed: 1))]
    else => random_edits(edit rng, 5)
  }

  start = full_disk(first)
  (older, newer) = (after(Records(), first), after(Records(), first + second))
  var stop = 0, is_acknowledged = false
  while not is_acknowledged {
    var killed = killed_after(stop, SimulatedDisk(start.pages, free: plenty), second)
    is_acknowledged = not killed.is_killed
    if rng.chance(0.3) { killed.cut_power(edit rng) }

    // The recovery may be killed too.
    killed.restart()
    killed.changes_left = Size(rng.below(15))
    with Medium = edit killed {
      _ = open() catch Fault(_) {}
    }

    for number in [0, killed.pages.size - 1] {
      var pages = copy killed.pages
      pages[number] = rng.bytes(medium.page_size)
      var disk = SimulatedDisk(pages, free: 0)
      seen = records(disk)
      expect seen == newer or (seen == older and not is_acknowledged)
      recover_when_full(edit disk, edit rng)
      expect records(disk) == seen
    }

    stop += 1
  }
}

test "a file that isn't a store, or has lost its reserve, isn't written to" {
  foreign = List.filled(20, List.filled(medium.page_size, u8('x')))
  for pages in [foreign, copy empty_file()[..5]] {
    var disk = SimulatedDisk(pages, free: plenty)
    expect apply(edit disk, [:put(key(1), value(1))]) fails Damaged { .. }
    expect disk.pages_reached == 0 and disk.pages == pages
  }
}
