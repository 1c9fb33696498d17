// What the engine's claims say, spelled out in terms of the calls that it makes. None of this runs.
part of store

// Whether this is the tree that the latest rehearsal made, or `start` if there hasn't been one.
spec fn is_latest(current: Tree, start: Tree) -> Bool {
  (Draft.finish never called and current == start)
    or (last Draft.finish(_) returned outcome and current == outcome.tree)
}

// Whether a file of this size holds all of that tree, and its emergency reserve.
spec fn holds_latest(size: Int, start: Tree) -> Bool {
  (Draft.finish never called and size == resting_pages(start))
    or (last Draft.finish(_) returned outcome and size == resting_pages(outcome.tree))
}

// Whether all the pages of a rehearsal were committed, along with a header for its tree.
spec fn has_committed(unfinished: Unfinished?) -> Bool {
  any journal.commit(change) returned _ {
    any Draft.finish(_) returned outcome {
      change.writes == outcome.writes + [Header { tree: outcome.tree, unfinished }.as_write()]
    }
  }
}

// Whether this change has all the pages of the latest rehearsal, and a header for its tree.
spec fn is_latest_rehearsal(change: Change, after: Tree, unfinished: Unfinished?) -> Bool {
  last Draft.finish(_) returned outcome
    and after == outcome.tree
    and change.writes == outcome.writes + [Header { tree: outcome.tree, unfinished }.as_write()]
}

spec fn is_named(key: [u8], edits: [Edit]) -> Bool {
  any step in edits { step.key() == key }
}

// Whether this change starts from the tree that the latest one left on the disk.
spec fn comes_next(change: Change) -> Bool { has_left(change.pages_before) }

// Whether the latest change is on the disk, and has left a tree of this size.
spec fn has_left(page_count: Int) -> Bool {
  journal.is_settled()
    and last journal.commit(earlier, _) returned _
    and earlier.pages_after == page_count
}

// Whether the file had this many pages at rest, or has been grown to hold them.
spec fn was_given(pages: Int, start: Tree) -> Bool {
  pages <= resting_pages(start) or any Medium.grow(size) returned true { pages <= size }
}

spec fn is_file_size(pages: Int, start: Tree) -> Bool {
  Medium.grow(pages) returned true
    or (Medium.grow never returned true and pages == resting_pages(start))
}

spec fn Terms.is_over_limit(self, file_pages: Int) -> Bool {
  @max_file_pages is some(limit) and file_pages > limit
}

// The whole batch is one change, which only evictions may come before, and only a swap's steps
// after. Each change's journal covers the whole tree, and it's on the disk before the next.
spec fn is_next_in_batch(change: Change, start: Tree, terms: Terms) -> Bool {
  (journal.commit never called and change.pages_before == start.page_count)
    or ((not terms.expendable.is_empty() or Draft.shorten called) and comes_next(change))
}

spec fn has_saved_and_trimmed() -> Bool {
  has_committed(none) and journal.is_settled() and trim returned _
}

// Whether every write was inside the reservation, which says how far that is past the file at rest.
spec fn Verdict.covers_writes(self, start: Tree) -> Bool {
  @reservation.extra == max(@reservation.total - resting_pages(start), 0)
    and every Medium.write(number, _) returned _ { number < @reservation.total }
}

// Whether the disk was only asked for the reservation. A swap's steps or evictions may also follow
// a request that it refused.
spec fn Verdict.matches_requests(self, prefixes: [Prefix]) -> Bool {
  every Medium.grow(size) returned has_grown {
    size == @reservation.total
      or (not has_grown and (@decision is :swapped(_) or not prefixes.is_empty()))
  }
}

spec fn has_left_file_alone() -> Bool {
  Medium.write never called and Medium.shrink never called and Medium.grow never returned true
}

// Whether the batch needed pages that the disk or the limit denied it.
spec fn Verdict.was_denied_space(self, terms: Terms) -> Bool {
  @reservation.extra > 0
    and (Medium.grow returned false
      or terms.is_over_limit(@reservation.total)
      or any Medium.free_pages() returned free {
        free is some(count) and count < @reservation.extra
      })
}

spec fn Terms.may_remove(self, key: [u8], edits: [Edit]) -> Bool {
  is_named(key, edits) or has_prefix(key, @expendable)
}

spec fn Verdict.evicts_only_expendable(self, edits: [Edit], terms: Terms) -> Bool {
  if @decision is :accepted(evicted) {
    every record in evicted {
      has_prefix(record.key, terms.expendable) and not is_named(record.key, edits)
    }
  }
}

// It only evicts if the batch didn't fit without, and wouldn't with one record fewer.
spec fn Verdict.evicts_only_needed(self, start: Tree, terms: Terms) -> Bool {
  if @decision is :accepted(evicted) and not evicted.is_empty() {
    was_too_few([], terms, resting_pages(start))
      and was_too_few(evicted[..evicted.size - 1], terms, resting_pages(start))
  }
}

// Whether a rehearsal that evicted just these records needed a page that wasn't to be had.
spec fn was_too_few(records: [Listing], terms: Terms, file_pages: Int) -> Bool {
  any rehearse(_, evicted, _) returned plan {
    needed = plan.reservation.total
    evicted == records
      and needed > file_pages
      and (Medium.grow returned false
        or terms.is_over_limit(needed)
        or any Medium.free_pages() returned free {
          free is some(count) and needed > file_pages + count
        })
  }
}

spec fn Verdict.reports_each_eviction(self, terms: Terms) -> Bool {
  if @decision is :accepted(evicted) and not terms.expendable.is_empty() {
    has_evicted_just(evicted)
  }
}

// Whether all that was committed is from a rehearsal that evicted just these records.
spec fn has_evicted_just(records: [Listing]) -> Bool {
  any rehearse(_, evicted, _) returned plan {
    evicted == records and every journal.commit(change) returned _ { plan.changes.has(change) }
  }
}

// A lone put of up to 4,096 bytes is only refused, and only evicts, if it shortens no value.
spec fn Verdict.spares_any_swap(self, start: Tree, edits: [Edit]) -> Bool {
  is_spared = @decision is :accepted([]) | :swapped(_)
  if not is_spared and edits is [:put(key, value)] and value.size <= 4096 {
    any Tree.value_size(searched, found_key) returned size {
      searched == start and found_key == key and not (size is some(had) and had > value.size)
    }
  }
}

// It says whether the batch went in a swap's steps, and those took nothing from the disk.
spec fn Verdict.reports_swap_without_space(self) -> Bool {
  if @decision is :swapped(_) {
    swap_in_steps called and @reservation.extra == 0 and Medium.grow never returned true
  } else {
    swap_in_steps never called
  }
}

// Whether this put is the only edit, has up to 4,096 bytes, and a search found a longer value.
spec fn was_found_to_be_swap(edits: [Edit], key: [u8], value: [u8]) -> Bool {
  edits is [:put(put_key, put_value)]
    and key == put_key
    and value == put_value
    and value.size <= 4096
    and any Tree.value_size(_, found_key) returned size {
      found_key == key and size is some(had) and had > value.size
    }
}
