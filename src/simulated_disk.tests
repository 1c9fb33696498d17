fn filled(byte: u8) -> List<u8> { List.filled(page_size, byte) }

test "a full disk allows overwriting, and nothing more" {
  var disk = SimulatedDisk([filled(1)], free: 1)
  with Medium = edit disk {
    expect not Medium.grow(3)
    expect Medium.page_count() == 1 and Medium.free_pages() == 1
    expect Medium.grow(2)
    Medium.write(1, filled(2))
    expect Medium.write(2, filled(3)) fails Fault { .. }
    expect Medium.read(1) == filled(2) and Medium.read(2) is none
    Medium.shrink(1)
  }

  expect disk.free == 1 and disk.pages_reached == 2
}

test "a kill stops every later change, and keeps the earlier ones" {
  var disk = SimulatedDisk([filled(1)], free: 0)
  disk.changes_left = 1
  with Medium = edit disk {
    Medium.write(0, filled(2))
    expect Medium.write(0, filled(3)) fails Fault { .. }
    expect Medium.sync() fails Fault { .. }
  }

  expect disk.is_killed and disk.pages == [filled(2)]
}

test "a power cut keeps synced pages, and keeps, loses or tears the others" {
  var outcomes = Set<(Bool, Bool)>()
  for seed in 0..20 {
    var disk = SimulatedDisk([filled(1), filled(1)], free: 0), rng = random.new(seed)
    with Medium = edit disk {
      Medium.write(0, filled(2))
      Medium.sync()
      Medium.write(1, filled(2))
    }

    disk.cut_power(edit rng)
    expect disk.pages[0] == filled(2)
    outcomes.add((disk.pages[1].has(1), disk.pages[1].has(2)))
  }

  expect outcomes == Set.of([(true, false), (true, true), (false, true)])
}

test "a power cut may garble a page that was rewritten with the same bytes" {
  var start = SimulatedDisk([filled(1)], free: 0), rng = random.new(1), was_garbled = false
  with Medium = edit start { Medium.write(0, filled(1)) }
  for _ in 0..20 {
    var disk = copy start
    disk.cut_power(edit rng)
    if disk.pages != [filled(1)] { was_garbled = true }
  }

  expect was_garbled
}

// Every size that a power cut can leave the file at. No space is made or lost on the way.
fn sizes_after_power_cut(start: SimulatedDisk) -> List<Int> {
  var sizes = Set<Int>(), rng = random.new(1)
  for _ in 0..50 {
    var disk = copy start
    disk.cut_power(edit rng)
    expect disk.pages.size + disk.free == start.pages.size + start.free
    sizes.add(disk.pages.size)
  }

  sizes.keys().sorted()
}

test "a power cut may undo a shrink, until it's synced" {
  var disk = SimulatedDisk([filled(1), filled(2), filled(3)], free: 0)
  with Medium = edit disk { Medium.shrink(1) }
  expect sizes_after_power_cut(disk) == [1, 3]
  with Medium = edit disk { Medium.sync() }
  expect sizes_after_power_cut(disk) == [1]
}

test "pages that a power cut brings back may be whole, blank or torn" {
  var outcomes = Set<(Bool, Bool)>(), rng = random.new(1)
  for _ in 0..50 {
    var disk = SimulatedDisk([filled(1), filled(2)], free: 0)
    with Medium = edit disk { Medium.shrink(1) }
    disk.cut_power(edit rng)
    expect disk.pages[0] == filled(1)
    if disk.pages.get(1) is some(bytes) { outcomes.add((bytes.has(2), bytes.has(0))) }
  }

  expect outcomes == Set.of([(true, false), (true, true), (false, true)])
}

test "a power cut may undo any part of a file's growth, unless `grow` finished" {
  var disk = SimulatedDisk([filled(1)], free: 9)
  with Medium = edit disk {
    expect Medium.grow(2)
    Medium.write(2, filled(2))
  }

  expect sizes_after_power_cut(disk) == [2, 3]
  disk.changes_left = 2
  with Medium = edit disk { expect Medium.grow(9) fails Fault { .. } }
  expect sizes_after_power_cut(disk) == [2, 3, 4, 5]
}
