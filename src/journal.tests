import random
import ./faulty_disks { BadSectors }
import ./simulated_disk { SimulatedDisk }

fn sealed(text: Str, numbers: [Int]) -> List<List<u8>> {
  numbers.map(number => page.seal(number, text.repeat(1000)))
}

const file_pages = 8

// Pages 1 to 3 are in use, and the disk is full.
fn full_disk() -> SimulatedDisk {
  SimulatedDisk([idle_marker()] + sealed("old", [1, 2, 3]) + sealed("", [4, 5, 6, 7]), free: 0)
}

// Overwrites two pages, and adds one.
fn change() -> Change {
  writes = [1, 3, 4].map(number => PageWrite { number, body: "new".repeat(1000).into_bytes() })
  Change { writes, pages_before: 4, pages_after: 5 }
}

fn recover() {
  find_undo().roll_back()
  clear(file_pages)
}

fn is_old(disk: SimulatedDisk) -> Bool { disk.pages[1..4] == sealed("old", [1, 2, 3]) }

fn is_new(disk: SimulatedDisk) -> Bool {
  disk.pages[1..5] == sealed("new", [1]) + sealed("old", [2]) + sealed("new", [3, 4])
}

test "a commit uses the pages that it says, and leaves nothing to undo" {
  var disk = full_disk()
  with Medium = edit disk {
    commit(change(), file_pages)
    expect find_undo().copies.is_empty()
  }

  expect is_new(disk)
  expect disk.pages_reached == change().journal_start() + change().journal_pages()
}

test "a change is all or nothing, wherever it and its recovery are stopped" (seed: u32) {
  var rng = random.new(seed)
  for stop in 0..=13 {
    var disk = full_disk()
    disk.changes_left = stop
    with Medium = edit disk {
      commit(change(), file_pages) catch _ {}
    }

    is_acknowledged = not disk.is_killed
    expect is_acknowledged == (stop == 13)

    for changes_left in [some(Size(rng.below(10))), none] {
      if rng.chance(0.5) { disk.cut_power(edit rng) }
      disk.restart()
      disk.changes_left = changes_left
      with Medium = edit disk {
        recover() catch _ {}
      }
    }

    expect is_new(disk) or (is_old(disk) and not is_acknowledged)

    // Neither marker leads to the journal any more.
    with Medium = edit disk {
      Medium.write(marker_page, medium.spare_page())
      expect find_undo().copies.is_empty()
    }
  }
}

// After a kill, a journal can be read even though it isn't on the disk yet.
test "a change is all or nothing if it's killed, and the power fails anywhere in its recovery" {
  (commit_stop, recovery_stop) = (each(0..13), each(0..=10))
  var killed = full_disk(), rng = random.new(1)
  killed.changes_left = commit_stop
  with Medium = edit killed { expect commit(change(), file_pages) fails _ }
  killed.restart()
  killed.changes_left = recovery_stop
  with Medium = edit killed {
    recover() catch _ {}
  }

  killed.restart()
  for _ in 0..20 {
    var disk = copy killed
    disk.cut_power(edit rng)
    with Medium = edit disk { recover() }
    expect is_old(disk) or is_new(disk)
  }
}

test "a reader sees the old pages of an unfinished change, and writes nothing" {
  var disk = full_disk()
  disk.changes_left = 7
  with Medium = edit disk {
    expect commit(change(), file_pages) fails _
    expect [1, 2, 3].map(page.read_checked) != sealed("old", [1, 2, 3])
    with Medium = find_undo() {
      expect [1, 2, 3].map(page.read_checked) == sealed("old", [1, 2, 3])
    }
  }
}

test "a whole copy from an earlier journal isn't taken for this one's" {
  var disk = full_disk()
  disk.changes_left = 5
  with Medium = edit disk { expect commit(change(), file_pages) fails _ }
  disk.restart()
  with Medium = edit disk {
    expect find_undo().copies.size == 2
    Medium.write(5, page.seal(each(1, 6), "older"))
    expect find_undo() fails Damaged { page: 0, problem: :wrong_journal }
  }
}

test "a journal that's cut short is damaged" {
  var disk = full_disk()
  disk.changes_left = 5
  with Medium = edit disk { expect commit(change(), file_pages) fails _ }
  disk.restart()
  with Medium = edit disk {
    size = each(4, 5, 6)
    Medium.shrink(size)
    expect find_undo() fails Damaged { page: size, problem: :missing }
  }
}

test "a garbled marker isn't taken for a damaged journal" {
  var garbled = page.seal(marker_page, bytes.encode(Marker { start: 5, copies: 2, checksum: 1 }))
  garbled[0] ^= 1
  with Medium = full_disk() {
    Medium.write(marker_page, garbled)
    expect find_undo().copies.is_empty()
  }
}

fn half_changed() -> SimulatedDisk {
  var disk = full_disk()
  disk.changes_left = 7
  with Medium = edit disk { expect commit(change(), file_pages) fails _ }
  disk.restart()
  expect not is_old(disk) and not is_new(disk)
  disk
}

test "a recovery needs only one marker, and none of the pages that it restores" {
  var disk = half_changed()
  with Medium = edit disk {
    with Medium = BadSectors { pages: Set.of([each(marker_page, file_pages - 1), 1, 3]) } {
      recover()
    }
  }

  expect is_old(disk)
  expect disk.pages[marker_page] == idle_marker() and disk.pages[file_pages - 1] == idle_marker()
}

test "a marker that can't be read isn't taken for no journal if the other is damaged too" {
  (unreadable, other) = each((marker_page, file_pages - 1), (file_pages - 1, marker_page))
  with Medium = half_changed() {
    with Medium = BadSectors { pages: Set.of([unreadable, other]) } {
      expect find_undo() fails Damaged { page: marker_page, problem: :unreadable }
    }

    Medium.write(other, List.filled(medium.page_size, u8('?')))
    with Medium = BadSectors { pages: Set.of([unreadable]) } {
      expect find_undo() fails Damaged { page: unreadable, problem: :unreadable }
    }
  }
}
