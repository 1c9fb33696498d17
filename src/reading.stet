// The engine's reading side. It sees what a recovery would leave, and never writes.
import ./audit
import ./header
import ./journal { Undo }
import ./medium { Medium }
import ./node { Key }
import ./page { Damaged }
import ./tree { Listing, Tree }

// A file that's been cut short can only be read if its first marker can.
fn find_undo() -> Undo {
  undo = journal.find_undo()
  if undo.first_marker_damage is some(damage) and damage.problem == :unreadable {
    saved = with Medium = undo { header.read() }
    _ = saved.check_file_size() catch Damaged(_) { fail damage }
  }

  undo
}

pub fn get(key: Key) -> List<u8>? {
  claim never uses Medium except [Medium.read, Medium.page_count]

  with Medium = find_undo() {
    saved = header.read()
    if saved.hides(key) { none } else { saved.tree.get(key) }
  }
}

// Lists the records whose keys start with the prefix, in the order of their bytes.
pub fn list(prefix: [u8]) -> List<Listing> {
  claim never uses Medium except [Medium.read, Medium.page_count]

  with Medium = find_undo() {
    saved = header.read()
    saved.tree.list(prefix).filter(record => not saved.hides(record.key))
  }
}

pub data Summary { records: Int, tree: Tree, file_pages: Int }

// Reads every page of the tree, and fails with Damaged unless it's sound.
pub fn check() -> Summary {
  claim never uses Medium except [Medium.read, Medium.page_count]

  with Medium = find_undo() {
    saved = header.read()
    Summary {
      records: audit.count_records(saved.tree, saved.deleting, saved.swap),
      tree: saved.tree,
      file_pages: saved.check_file_size(),
    }
  }
}
