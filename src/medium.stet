// What the store needs from a disk: one file of pages. Only `grow` takes disk space, as long as
// every `write` is inside the file.
import ./page { Damaged }

pub const page_size = 4096

const filler: u8 = 0xa5

// The disk failed, or a simulated process was killed. `is_full_at_sync` says that a sync found no
// room for what had been written.
pub data Fault { message: Text, is_full_at_sync: Bool = false }

pub Fault is Shown {
  fn text(self) -> Text { @message }
}

pub port Medium {
  // The number of whole pages in the file.
  page_count() readonly -> Size fails Fault

  // How many more pages the disk has room for, or none if it doesn't say.
  free_pages() readonly -> Size? fails Fault

  // Returns none if the file ends first, and fails with Damaged if the disk can't read this page.
  read(number: Int) readonly -> List<u8>? fails Fault | Damaged

  write(number: Int, bytes: [u8]) keeps fails Fault

  // Makes the writes so far survive a power cut.
  sync() keeps fails Fault

  // Makes the file this long, with real disk space behind every page, so that a power cut keeps
  // it. If there isn't room, it leaves the file as it was and returns false.
  grow(page_count: Int) keeps -> Bool fails Fault

  // Gives back whatever the file has beyond this many pages.
  shrink(page_count: Int) keeps fails Fault
}

// Whether a power cut now would keep every write so far. No sync saves what an earlier one lost.
pub spec fn is_all_synced() -> Bool {
  Medium.write never failed
    and Medium.sync never failed
    and after Medium.write returned _ { Medium.sync returned _ }
}

// It isn't zeros, which a copy or a backup of the file could store as a hole with no space behind
// it.
pub fn spare_page() -> List<u8> {
  claim result.size == page_size and not result.has(0)

  List.filled(page_size, filler)
}

// Whether nothing has been put in this page. A power cut or an earlier release can leave zeros.
pub fn is_spare(bytes: [u8]) -> Bool { bytes.all(byte => byte == filler or byte == 0) }
