// Providers that make the Medium around them misbehave.
import system { Disk }
import ./medium { Medium }
import ./page { Damaged }

// Fails each read of these pages.
pub data BadSectors {
  pages: Set<Int>,
  layer: Layer = :medium,
  is_mended_by_write: Bool = false,
  failed_reads: Int = 0,
}

// A read can fail at once, or in each of the system calls that a StoreFile tries for it.
pub type Layer = medium | system_calls(tries: Int)

pub BadSectors is Medium {
  fn read(edit self, number: Int) -> List<u8>? {
    if not @pages.has(number) { return Medium.read(number) }
    @failed_reads += 1
    match @layer {
      :medium => fail Damaged { page: number, problem: :unreadable }
      :system_calls(tries) => {
        for _ in 0..tries { Disk.read_at.answer_next(:failed(:other)) }
        Medium.read(number)
      }
    }
  }

  fn write(edit self, number: Int, bytes: [u8]) {
    if @is_mended_by_write { _ = @pages.swap_remove(number) }
    Medium.write(number, bytes)
  }

  forward page_count, free_pages, sync, grow, shrink
}

// Says that the disk has this many more free pages than it will give.
pub data Overstated { pages: Size }

pub Overstated is Medium {
  fn free_pages(self) -> Size? { Medium.free_pages().map(free => free + @pages) }

  forward page_count, read, write, sync, grow, shrink
}
