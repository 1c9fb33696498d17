// A page is the unit that the store reads, writes and counts. Each one starts with a checksum and
// its own number, so a copy in the journal says where it belongs.
import crc
import ./medium { Medium, page_size }

const seal_size = 8
pub const body_size = page_size - seal_size

pub data PageWrite { number: Int, body: List<u8> }

pub data Damaged { page: Int, problem: Problem }

pub table Problem | description: Str {
  missing         | "is missing"
  lost_reserve    | "is missing from the reserve, so run `headroom recover`"
  unreadable      | "can't be read"
  bad_checksum    | "doesn't match its checksum"
  malformed       | "can't be understood"
  misplaced       | "doesn't fit its place in the tree"
  wrong_journal   | "doesn't match the journal that it points to"
  unused          | "isn't part of the tree"
  replaced        | "couldn't be read, and what it held is lost"
}

pub Damaged is Shown {
  fn text(self) -> Text { "the store is damaged: page {@page} {@problem.description}" }
}

pub fn seal(number: Int, body: [u8]) -> List<u8> {
  require body.size <= body_size

  var bytes = List.filled(page_size, u8(0))
  bytes.store_le32(4, u32(number))
  bytes[seal_size..seal_size + body.size].copy_from(body)
  bytes.store_le32(0, crc.crc32c(0, bytes[4..]))
  bytes
}

// Returns the number that a page was sealed with, or none if it's torn or damaged.
pub fn number_of(bytes: [u8]) -> u32? {
  if bytes.size != page_size or bytes.le32(0) != crc.crc32c(0, bytes[4..]) { return none }
  bytes.le32(4)
}

// Returns the page's body, with zeros after it to fill the page.
pub fn body_of(bytes: [u8]) -> [u8] {
  require bytes.size == page_size

  bytes[seal_size..]
}

pub fn read_checked(number: Int) -> List<u8> {
  bytes = Medium.read(number) else fail Damaged { page: number, problem: :missing }
  if number_of(bytes) is some(sealed) and sealed == number { return bytes }
  fail Damaged { page: number, problem: :bad_checksum }
}
