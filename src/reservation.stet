// How many pages a batch needs, and how many are kept for deletions. The file is laid out as:
//
//     marker | header | tree ... | spare pages ...
//
// A journal goes in the spare pages, and takes the last for its second marker. At rest there are
// just `reserve_pages` of them.
import ./journal { Change }
import ./tree { Height, Tree }

// The most that removing one entry adds to a journal. At each level it can change a parent and a
// neighbor, and free a page. Filling that hole overwrites it, and the parent of the page that
// moves.
pub fn removal_cost(height: Height) -> Int { 4 * height }

// Every journal has the header's copy and the second marker.
pub const journal_overhead = 2

// The emergency reserve holds a journal for the worst removal. Two more pages let most small
// deletions finish in one step.
pub fn reserve_pages(height: Height) -> Int { journal_overhead + removal_cost(height) + 2 }

// Whether a journal of `room` pages could hold what a step has cost so far, and one more removal at
// its worst.
pub fn can_afford_removal(cost: Int, height: Height, room: Int) -> Bool {
  journal_overhead + cost + removal_cost(height) <= room
}

// The size of the file while no change is under way.
pub fn resting_pages(resting: Tree) -> Int { resting.page_count + reserve_pages(resting.height) }

pub data Reservation {
  total: Int,        // the size of the file while the batch is written
  extra: Int,        // how much of that has to come from the disk
  tree_growth: Int,  // negative if the tree shrinks
  splits: Int,
  journal_pages: Int,  // what a rollback would need
  reserve_pages: Int,  // the emergency reserve that the batch has to leave
  reserve_growth: Int,
  reused: Int = 0,  // what it would need from the disk too, if evictions hadn't freed it
}

// Evictions leave their space in the file, so the batch after them starts in a file that's larger
// than its tree needs.
pub fn Reservation.in_file_of(self, file_pages: Int) -> Reservation {
  total = max(@total, file_pages)
  extra = total - file_pages
  Reservation { ..self, total, extra, reused: @extra - extra }
}

// A journal may borrow the emergency reserve, since it's gone once its batch is finished or undone.
// New tree pages stay, so they may not.
pub fn reserve_for(change: Change, before: Tree, after: Tree, splits: Int) -> Reservation {
  journal_end = max(change.journal_start() + change.journal_pages(), resting_pages(before))
  total = max(journal_end, resting_pages(after))
  Reservation {
    total,
    extra: total - resting_pages(before),
    tree_growth: change.pages_after - change.pages_before,
    splits,
    journal_pages: change.journal_pages(),
    reserve_pages: reserve_pages(after.height),
    reserve_growth: reserve_pages(after.height) - reserve_pages(before.height),
  }
}
