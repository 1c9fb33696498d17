// The engine's reading side. It sees what a recovery would leave, and never writes.
import ./audit
import ./cut_short
import ./header
import ./medium { Medium }
import ./node { Key }
import ./tree { Listing, Tree }

pub fn get(key: Key) -> List<u8>? {
  claim never uses Medium except [Medium.read, Medium.page_count]

  with Medium = cut_short.undo_for_reading() {
    saved = header.read()
    if saved.hides(key) { none } else { saved.tree.get(key) }
  }
}

// Lists the records whose keys start with the prefix, in the order of their bytes.
pub fn list(prefix: [u8]) -> List<Listing> {
  claim never uses Medium except [Medium.read, Medium.page_count]

  with Medium = cut_short.undo_for_reading() {
    saved = header.read()
    saved.tree.list(prefix).filter(record => not saved.hides(record.key))
  }
}

pub data Summary { records: Int, tree: Tree, file_pages: Int }

// Reads every page of the tree, and fails with Damaged unless it's sound.
pub fn check() -> Summary {
  claim never uses Medium except [Medium.read, Medium.page_count]

  with Medium = cut_short.undo_for_reading() {
    saved = header.read()
    Summary {
      records: audit.count_records(saved.tree, saved.unfinished),
      tree: saved.tree,
      file_pages: cut_short.size_for_check(saved.tree),
    }
  }
}
