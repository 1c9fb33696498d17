// Opens a store for an edit, which starts by cleaning up after any kill.
part of store

// A recovery rolls back pages, or takes the steps that a deletion or a swap had left, or both.
pub data Recovery {
  pages_restored: Int,
  finished: Unfinished? = none,  // what those steps started from
  steps: List<Step> = [],
  abandoned: List<Obstacle> = [],
}

// Undoes a batch, or finishes a deletion or a swap, that a kill interrupted, and gives back any
// space that was set aside for it.
pub fn open() -> Store {
  claim never uses Medium except [recover]
  claim if succeeds {
    any recover() returned recovered { result.tree == recovered.tree }
  }

  // A disk may accept pages and only find out at a sync that it has no room for them. If the run
  // that added them was killed, it's this one that's told. Starting over is safe after any fault.
  recover() catch Fault { is_full_at_sync: true, .. } { recover() }
}

fn recover() -> Store {
  // Recovery takes no space: it only writes inside the file as it found it.
  claim Medium.grow never called
  claim before Medium.write(number, _) {
    Medium.shrink never called and any Medium.page_count() returned size { number < size }
  }

  // It leaves a file that has the whole emergency reserve, which the other claims here start from.
  claim if succeeds {
    last Medium.shrink(size) returned _ and size == result.file_pages()
  }

  claim before Medium.shrink(size) {
    any Medium.page_count() returned found { size <= found }
  }

  // The journal that it finds is rolled back, and on the disk, before anything else relies on that.
  claim never uses Medium.write except [journal.Undo.roll_back, journal.clear, journal.commit]
  claim before header.read() { has_rolled_back() }
  claim before journal.clear(_) { has_rolled_back() }

  // Pages are only reused or given back once no journal could come back to need them.
  claim before journal.commit(_) { journal.is_settled() }
  claim before Medium.shrink(_) { journal.is_settled() }

  // What it gives back is no part of the tree, or of the reserve.
  claim before Medium.shrink(size) {
    any header.read() returned found { holds_latest(size, found.tree) }
  }

  // It finishes the record that a deletion or a swap had begun. It touches no other, and no earlier
  // piece of that one, which is where a swap's new value is.
  claim if succeeds {
    has_finished_each_record() and any header.read() returned found {
      if found.unfinished?.next() is some(next) { was_tried(next.key, next.piece) }
    }
  }

  claim before Draft.remove(_, slot) {
    any header.read() returned found {
      found.unfinished?.next() is some(next) and slot.key == next.key and slot.piece >= next.piece
    }
  }

  undo = journal.find_undo()
  undo.roll_back()
  saved = header.read()
  file_pages = cut_short.size_for_edit(saved.tree)

  // The markers may only look clear, if the last run was killed before it synced that. A power cut
  // would then bring their journal back, over pages that this run has reused.
  journal.clear(file_pages)

  var recovered = saved.tree
  work = Work { unfinished: saved.unfinished, keys: [] }
  Deletion { steps, abandoned, .. } = delete_in_steps(edit recovered, file_pages, work)
  trim(recovered)
  Store {
    tree: recovered,
    recovery: Recovery {
      pages_restored: undo.copies.size,
      finished: saved.unfinished,
      steps,
      abandoned,
    },
  }
}

spec fn has_rolled_back() -> Bool {
  any journal.Undo.roll_back(undo) returned _ {
    any journal.find_undo() returned found { identical(found, undo) }
  }
}
