// A phone's disk in memory. It holds the store's file, other apps can fill it, and it can kill the
// store at any change or lose power. It knows nothing of reservations, so it can judge them.
import random
import ./medium { Fault, Medium, page_size }

// A power cut keeps or loses each sector of an unsynced page separately.
const sector_size = 512

// What a power cut does to a page that wasn't synced. A garbled sector has neither its old bytes
// nor its new ones, so it harms a page even if those are the same.
type Fate = kept | torn | lost | garbled

pub type SimulatedDisk {
  pub readonly pages: List<List<u8>>,
  pub free: Size,                  // pages that nobody has taken
  pub is_contested: Bool = false,  // other apps take all that's free at each write
  pub changes_left: Size? = none,  // how many more changes work before the store is killed
  pub pages_reached: Size = 0,     // where the furthest write has ended
  pub readonly changes_made: Int = 0,
  pub readonly is_killed: Bool = false,
  synced: Map<Int, List<u8>> = Map(),  // what each page held before its unsynced writes
  earlier_sizes: List<Size> = [],      // the file's size before each unsynced change to it
}

pub fn SimulatedDisk.new(take pages: List<List<u8>>, free: Size) -> SimulatedDisk {
  SimulatedDisk { pages, free }
}

// Lets the store run again after a kill. What it had written stays.
pub fn SimulatedDisk.restart(edit self) {
  @changes_left = none
  @is_killed = false
}

// Loses some of what wasn't synced. The file may go back to any size that it has had since then.
pub fn SimulatedDisk.cut_power(edit self, edit rng: random.Rng) {
  if not @earlier_sizes.is_empty() {
    @return_to_size(@earlier_sizes.get(rng.below(@earlier_sizes.size + 1)) else @pages.size)
  }

  for number, before in replace(edit @synced, Map()) {
    edit bytes = @pages.get(number) else continue
    fate = Fate.all[rng.below(Fate.all.size)]
    for at in 0..page_size by sector_size {
      edit sector = bytes[at..at + sector_size]
      match fate {
        :kept => {}
        :torn => if rng.chance(0.5) { sector.copy_from(before[at..at + sector_size]) }
        :lost => sector.copy_from(before[at..at + sector_size])
        :garbled => if rng.chance(0.5) { sector.copy_from(rng.bytes(sector_size)) }
      }
    }
  }
}

// A disk doesn't give freed space away until the cut is saved, so other apps can't have kept it.
fn SimulatedDisk.return_to_size(edit self, page_count: Size) {
  @cut_to(page_count)
  @free = max(@free - (page_count - @pages.size), 0)
  @pages.grow_to(page_count, blank_page())
  @earlier_sizes.clear()
}

fn blank_page() -> List<u8> { List.filled(page_size, u8(0)) }

fn SimulatedDisk.begin_change(edit self) {
  if @changes_left == 0 {
    @is_killed = true
    fail Fault { message: "the store was killed" }
  }

  if @changes_left is some(left) { @changes_left = left - 1 }
  @changes_made += 1
}

// Takes a page from the disk, and returns false if there's none left.
fn SimulatedDisk.add_page(edit self) -> Bool {
  if @free == 0 { return false }
  @free -= 1
  @earlier_sizes.push(@pages.size)
  @pages.push(blank_page())
  true
}

fn SimulatedDisk.cut_to(edit self, page_count: Int) {
  if page_count >= @pages.size { return }
  @free += @pages.size - page_count
  @earlier_sizes.push(@pages.size)
  for offset, bytes in take @pages.split_off(page_count) { @remember(page_count + offset, bytes) }
}

// Notes what a page held before it was overwritten or cut off.
fn SimulatedDisk.remember(edit self, number: Int, take before: List<u8>) {
  if not @synced.has(number) { @synced[number] = before }
}

pub SimulatedDisk is Medium {
  fn page_count(self) -> Size { @pages.size }

  fn free_pages(self) -> Size? { @free }

  fn read(self, number: Int) -> List<u8>? { try @pages.get(number) }

  // As on a real disk, a write past the end makes the file longer if there's room.
  fn write(edit self, number: Int, bytes: [u8]) {
    @begin_change()
    if @is_contested { @free = 0 }
    while @pages.size <= number {
      if not @add_page() { fail Fault { message: "no space is left on the disk" } }
    }

    @remember(number, replace(edit @pages[number], copy bytes))
    @pages_reached = max(@pages_reached, number + 1)
  }

  fn sync(edit self) {
    @begin_change()
    @synced = Map()
    @earlier_sizes.clear()
  }

  fn grow(edit self, page_count: Int) -> Bool {
    before = @pages.size
    while @pages.size < page_count {
      @begin_change()
      if not @add_page() {
        @cut_to(before)
        return false
      }
    }

    // The new size is saved, but that says nothing about writes to the older pages.
    @earlier_sizes.clear()
    true
  }

  fn shrink(edit self, page_count: Int) {
    @begin_change()
    @cut_to(page_count)
  }
}
