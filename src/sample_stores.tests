// Stores on simulated disks, whole or killed, for the tests of several modules.
import random
import ./header
import ./journal
import ./medium { Fault, Medium }
import ./node { Key }
import ./samples { value }
import ./simulated_disk { SimulatedDisk }
import ./store { Edit, Terms, Verdict }

pub const plenty = 1_000_000

pub fn apply(edit disk: SimulatedDisk, edits: [Edit], terms: Terms = Terms {}) -> Verdict {
  with Medium = edit disk { store.open().apply(copy edits, terms) }
}

// Makes the edits as the command would, and returns whether all of them were made.
pub fn make(edits: [Edit], max_file_pages: Int? = none) -> Bool {
  if edits is [:delete(name)] { return store.open().delete([name]).first_obstacle() is none }
  store.open().apply(copy edits, Terms { max_file_pages }).is_accepted()
}

// Returns a disk with plenty of free space, whose store has had these edits.
pub fn roomy_disk(edits: [Edit]) -> SimulatedDisk {
  var disk = SimulatedDisk(store.empty_file(), free: plenty)
  expect apply(edit disk, edits).is_accepted()
  disk
}

pub fn full_disk(edits: [Edit]) -> SimulatedDisk {
  var disk = roomy_disk(edits)
  disk.free = 0
  disk
}

// The pages of a store that has had two large records put in it, `a` and `b`, and then a small `z`.
pub fn store_of_a_b_z() -> List<List<u8>> {
  var disk = roomy_disk([:put(Key(['a']), value(300_000))])
  expect apply(edit disk, [:put(Key(['b']), value(300_000))]).is_accepted()
  expect apply(edit disk, [:put(Key(['z']), value(5))]).is_accepted()
  disk.pages
}

// This page of that store has to move if `a` is deleted.
pub const page_of_b = 140

// The disk that's left if the edits are killed after this many changes, if they take more.
pub fn killed_after(changes: Size, take disk: SimulatedDisk, edits: [Edit]) -> SimulatedDisk {
  disk.changes_left = changes
  with Medium = edit disk {
    _ = make(edits) catch Fault(_) {}
  }

  disk
}

pub type Stage =
  | journal_written   // both markers are set, and no page has been overwritten
  | half_overwritten  // half of the pages that have copies have been overwritten
  | first_step_made   // a deletion or a swap has taken effect, and has more steps to take

fn Stage.is_reached(self) -> Bool {
  copies = journal.find_undo().copies
  overwritten = copies.count((home, at) => Medium.read(home) != Medium.read(at))
  match self {
    :journal_written =>
      not copies.is_empty() and Medium.read(Medium.page_count() - 1) == Medium.read(0)
    :half_overwritten => not copies.is_empty() and 2 * overwritten >= copies.size
    :first_step_made => copies.is_empty() and header.read().unfinished is not none
  }
}

// The disk that's left if the edits are killed as soon as they reach this stage.
pub fn killed_when(stage: Stage, start: SimulatedDisk, edits: [Edit]) -> SimulatedDisk {
  var changes: Size = 0
  loop {
    var disk = killed_after(changes, start, edits)
    expect disk.is_killed
    is_reached = with Medium = edit disk { stage.is_reached() }
    if is_reached { return disk }
    changes += 1
  }
}

// The first try is killed too.
pub fn recover_when_full(edit disk: SimulatedDisk, edit rng: random.Rng) {
  disk.restart()
  disk.free = 0
  disk.changes_left = Size(rng.below(15))
  with Medium = edit disk {
    _ = store.open() catch Fault(_) {}
  }

  disk.restart()
  disk.free = 0
  with Medium = edit disk { _ = store.open() }
}
