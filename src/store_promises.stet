// What the engine's claims say, spelled out in terms of the calls that it makes. None of this runs.
part of store

// Whether this is the tree that the latest rehearsal made, or `start` if there hasn't been one.
spec fn is_latest(current: Tree, start: Tree) -> Bool {
  (Draft.finish never called and current == start)
    or (last Draft.finish(_) returned outcome and current == outcome.tree)
}

// Whether a file of this size holds all of that tree, and its emergency reserve.
spec fn holds_latest(size: Int, start: Tree) -> Bool {
  (Draft.finish never called and size == resting_pages(start))
    or (last Draft.finish(_) returned outcome and size == resting_pages(outcome.tree))
}

// Whether all the pages of a rehearsal were committed, along with a header for its tree.
spec fn has_committed(deleting: Slot?, swap: Swap?) -> Bool {
  any journal.commit(change) returned _ {
    any Draft.finish(_) returned outcome {
      change.writes == outcome.writes + [Header { tree: outcome.tree, deleting, swap }.as_write()]
    }
  }
}

// Whether this change has all the pages of the latest rehearsal, and a header for its tree.
spec fn is_latest_rehearsal(change: Change, after: Tree, deleting: Slot?, swap: Swap?) -> Bool {
  last Draft.finish(_) returned outcome
    and after == outcome.tree
    and change.writes == outcome.writes + [Header { tree: outcome.tree, deleting, swap }.as_write()]
}

spec fn is_named(key: [u8], edits: [Edit]) -> Bool {
  any step in edits { step.key() == key }
}

// Whether this change starts from the tree that the latest one left on the disk.
spec fn comes_next(change: Change) -> Bool { has_left(change.pages_before) }

// Whether the latest change is on the disk, and has left a tree of this size.
spec fn has_left(page_count: Int) -> Bool {
  journal.is_settled()
    and last journal.commit(earlier, _) returned _
    and earlier.pages_after == page_count
}

// Whether a rehearsal that evicted just these records needed a page that wasn't to be had.
spec fn was_too_few(records: [Listing], terms: Terms, file_pages: Int) -> Bool {
  any rehearse(_, evicted, _) returned plan {
    needed = plan.reservation.total
    evicted == records
      and needed > file_pages
      and (Medium.grow returned false
        or (terms.max_file_pages is some(limit) and needed > limit)
        or any Medium.free_pages() returned free {
          free is some(count) and needed > file_pages + count
        })
  }
}
