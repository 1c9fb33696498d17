import ./header { Unfinished }
import ./node { Slot }
import ./page
import ./sample_stores { apply }
import ./samples { key, value }
import ./simulated_disk { SimulatedDisk }
import ./store { Edit }

const needed = Reservation {
  total: 60,
  extra: 20,
  tree_growth: 13,
  splits: 12,
  journal_pages: 15,
  reserve_pages: 12,
  reserve_growth: 4,
}

fn refused(supply: Supply) -> List<Text> {
  verdict(Verdict { decision: :refused(supply), reservation: needed })
}

test "a refusal says what the batch needed, and what the disk had" {
  expect refused(Supply { free_pages: 1 }) == [
    "refused: it needs 20 pages (80 KiB) from the disk, which has 1 page (4 KiB) free",
    "  tree: grows by 13 pages, with 12 splits",
    "  journal: 15 pages to roll back with, 3 more than the reserve can lend",
    "  reserve: 12 pages kept for deletions, 4 more for a taller tree",
    "  Nothing was changed. The delete command needs no free space, and makes room.",
  ]
}

test "a refusal doesn't quote a figure that the disk didn't honor" {
  expect refused(Supply { free_pages: each(none, some(20)) })[0]
    == "refused: it needs 20 pages (80 KiB) from the disk, which wouldn't give that many"
}

test "a refusal names the limit if that's too low, whatever the disk has" {
  supply = Supply { free_pages: each(none, some(1), some(99)) }
  expect refused(Supply { ..supply, allowed_pages: 19 })[0]
    == "refused: it needs 20 pages (80 KiB) from the disk, and the limit allows 19 pages (76 KiB)"
  expect refused(Supply { ..supply, allowed_pages: 20 }) == refused(supply)
}

test "an acceptance says what was set aside" {
  expect verdict(Verdict { decision: :accepted([]), reservation: needed })[0]
    == "accepted: 20 pages (80 KiB) set aside from the disk"
}

test "a recovery says what it did" {
  expect recovery(Recovery { pages_restored: 0 }).is_empty()
  taken = Step { room: 12, journal_pages: 5, pages_freed: 2 }
  finished = Unfinished.deletion(Slot { key: key(1), piece: 2 })
  expect recovery(Recovery { pages_restored: 3, finished, steps: [taken] }) == [
    "recovered: rolled back 3 pages of an unfinished change",
    "recovered: finished a deletion in 1 step, which freed 2 pages (8 KiB)",
    "  step 1: journal used 5 of 12 pages, freed 2",
  ]
}

test "a recovery doesn't say that a swapped record is gone" {
  taken = Step { room: 12, journal_pages: 5, pages_freed: 2 }
  obstacle = store.Obstacle { key: key(1), damage: page.Damaged { page: 9, problem: :missing } }
  finished = Unfinished.swap(Slot { key: key(1), piece: 2 }, [])
  done = Recovery { pages_restored: 0, finished, steps: [taken], abandoned: [obstacle] }
  expect recovery(done) == [
    "recovered: finished a swap in 1 step, which freed 2 pages (8 KiB)",
    "  step 1: journal used 5 of 12 pages, freed 2",
    "  000001 has its new value, but the rest of the old one's space is given up: page 9 is missing",
  ]
}

test "a batch that lowers the tree is lent the reserve that the tree had" {
  var disk = SimulatedDisk(store.empty_file(), free: 1000)
  _ = apply(edit disk, [:put(key(1), value(44_000)), :put(key(2, :longest), value(60_000))])
  lines = verdict(apply(edit disk, [:put(key(1), value(44_000)), :delete(key(2, :longest))]))
  expect lines[0] == "accepted: it needs no space from the disk"
  expect lines[2] == "  journal: 14 pages to roll back with, lent by the reserve"
}

type Kibibytes = Int where 0 <= it <= 120

// The long key makes the tree taller or shorter, and the short one sets the journal's size.
fn two_records(short: Kibibytes, long: Kibibytes) -> List<Edit> {
  [:put(key(1), value(short * 1024)), :put(key(2, :longest), value(long * 1024))]
}

test "the journal is blamed for exactly the space that the file gives back afterward" (
  before: (Kibibytes, Kibibytes),
  after: (Kibibytes, Kibibytes),
) {
  var disk = SimulatedDisk(store.empty_file(), free: 1000)
  _ = apply(edit disk, two_records(before.0, before.1))
  size = disk.pages.size
  disk.pages_reached = 0
  line = verdict(apply(edit disk, two_records(after.0, after.1)))[2]

  borrowed = disk.pages_reached - max(size, disk.pages.size)
  expect line.ends_with(
    if borrowed > 0 {
      ", {borrowed} more than the reserve can lend"
    } else {
      ", lent by the reserve"
    }
  )
}
