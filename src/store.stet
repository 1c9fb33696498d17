// The engine's writing side. Each batch is rehearsed in memory, then gets all its space or is
// refused, and only then is written.
part store_deletion, store_plan, store_recovery, store_reserve, store_search, store_swap
part store_progress, store_promises

import ./draft { Draft, Outcome }
import ./expendable { Prefix, Queue, has_prefix }
import ./header { Header, Swap }
import ./journal { Change }
import ./medium { Fault, Medium, page_size }
import ./node { Key, Slot }
import ./page { Damaged, PageWrite }
import ./reservation { Reservation, can_afford_removal, resting_pages }
import ./tree { Listing, Tree }

pub type Edit = put(Key, List<u8>) | delete(Key)

pub fn Edit.key(self) -> read Key {
  match self {
    :put(key, _) | :delete(key) => key
  }
}

// What the caller lets a batch do to get its space.
pub data Terms { max_file_pages: Int? = none, expendable: List<Prefix> = [] }

// The pages that the disk said that it had, and those that the limit lets the file grow by.
pub data Supply { free_pages: Size? = none, allowed_pages: Int? = none }

// The most that a batch may ask the disk for.
fn Supply.room(self) -> Int {
  min(@free_pages else Int.max_value(), @allowed_pages else Int.max_value())
}

pub data Verdict { decision: Decision, reservation: Reservation }

pub type Decision =
  | accepted(evicted: List<Listing>)
  | swapped(Shrinkage)  // it went in a swap's steps, and the reservation is the first one's
  | refused(Supply)
  | eviction_futile(Supply)  // refused, since evicting every expendable record wouldn't be enough

pub fn Verdict.is_accepted(self) -> Bool { @decision is :accepted(_) | :swapped(_) }

pub fn Verdict.evicted(self) -> [Listing] {
  if @decision is :accepted(evicted) { evicted } else { [] }
}

// A store that has just been recovered. An edit uses it up, so nothing can go on from an edit that
// failed without recovering first.
pub unique type Store { tree: Tree, pub readonly recovery: Recovery }

// The size that `open` left the file at.
fn Store.file_pages(self) -> Int { resting_pages(@tree) }

// The pages of a file that has no records.
pub fn empty_file() -> List<List<u8>> {
  var pages: List<List<u8>> = [
    journal.idle_marker(),
    page.seal(header.header_page, Header { tree: tree.empty }.as_write().body),
    page.seal(tree.empty.root, tree.empty_root().encode()),
  ]
  pages.grow_to(resting_pages(tree.empty), medium.spare_page())
  pages
}

fn change_between(before: Tree, after: Header, take writes: List<PageWrite>) -> Change {
  writes.push(after.as_write())
  Change { writes, pages_before: before.page_count, pages_after: after.tree.page_count }
}

// Makes all of the edits or none. If two have the same key, the later one wins. If they don't
// fit, it first evicts as many expendable records as they need, or else none. A swap that doesn't
// fit goes in steps instead, which need no space.
pub fn Store.apply(take self, take edits: List<Edit>, terms: Terms = Terms {}) -> Verdict {
  // A batch never runs out of space, even one that's then killed: it only writes to pages that the
  // file already has, and it asks for no more once it has begun.
  claim before Medium.write(number, _) {
    Medium.shrink never called
      and (number < (old self).file_pages()
        or any Medium.grow(size) returned true { number < size })
  }

  claim before Medium.grow(_) { Medium.write never called and Medium.grow never called }

  // It never even asks for a file that's larger than the limit.
  claim before Medium.grow(size) {
    if terms.max_file_pages is some(limit) { size <= limit }
  }

  // It uses no more than the reservation that it reports.
  claim if succeeds {
    result.reservation.extra == max(result.reservation.total - (old self).file_pages(), 0)
  }

  claim if succeeds {
    every Medium.write(number, _) returned _ { number < result.reservation.total }
  }

  claim if succeeds {
    every Medium.grow(size) returned was_given {
      size == result.reservation.total
        or (not was_given and (result.decision is :swapped(_) or not terms.expendable.is_empty()))
    }
  }

  // A refused batch changes nothing, and only the disk or the limit can refuse one.
  claim if succeeds and not result.is_accepted() {
    Medium.write never called and Medium.shrink never called and Medium.grow never returned true
  }

  claim if succeeds and not result.is_accepted() {
    result.reservation.extra > 0
      and (Medium.grow returned false
        or (terms.max_file_pages is some(limit) and limit < result.reservation.total)
        or any Medium.free_pages() returned free {
          free is some(count) and count < result.reservation.extra
        })
  }

  // An accepted batch is written, and leaves the whole emergency reserve for the new tree.
  claim if succeeds and result.is_accepted() { journal.commit returned _ and trim returned _ }
  claim before trim(after) {
    resting_pages(after) <= (old self).file_pages()
      or any Medium.grow(size) returned true { resting_pages(after) <= size }
  }

  claim before Medium.shrink(size) { holds_latest(size, (old self).tree) }

  // It only evicts records that the terms allow.
  claim if succeeds {
    every record in result.evicted() {
      has_prefix(record.key, terms.expendable) and not is_named(record.key, old edits)
    }
  }

  // A lone put of up to 4,096 bytes is only refused, and only evicts, if it shortens no value.
  claim if succeeds and (not result.is_accepted() or not result.evicted().is_empty()) {
    if old edits is [:put(key, value)] and value.size <= 4096 {
      any Tree.value_size(searched, found_key) returned size {
        searched == (old self).tree
          and found_key == key
          and not (size is some(had) and had > value.size)
      }
    }
  }

  // Nothing else goes in a swap's steps. They take no space, and evict nothing.
  claim never uses Draft.shorten except [swap_in_steps]
  claim before swap_in_steps(_, key, value) {
    old edits is [:put(put_key, put_value)]
      and key == put_key
      and value == put_value
      and value.size <= 4096
      and any Tree.value_size(_, found_key) returned size {
        found_key == key and size is some(had) and had > value.size
      }
  }

  claim if succeeds { (result.decision is :swapped(_)) == (swap_in_steps called) }
  claim if succeeds and result.decision is :swapped(_) {
    result.is_accepted()
      and result.evicted().is_empty()
      and result.reservation.extra == 0
      and Medium.grow never returned true
  }

  // What any other batch commits is a rehearsal of the records that it reports, and it never so
  // much as rehearses the removal of a record that's neither expendable nor named.
  claim if succeeds and result.decision is :accepted(_) and not terms.expendable.is_empty() {
    any rehearse(_, evicted, _) returned plan {
      evicted == result.evicted()
        and every journal.commit(change) returned _ { plan.changes.has(change) }
    }
  }

  claim before Draft.remove(_, slot) {
    is_named(slot.key, old edits) or has_prefix(slot.key, terms.expendable)
  }

  // It only evicts if the batch didn't fit without, and wouldn't with one record fewer.
  claim if succeeds and not result.evicted().is_empty() {
    was_too_few([], terms, (old self).file_pages())
      and was_too_few(result.evicted()[..result.evicted().size - 1], terms, (old self).file_pages())
  }

  // The whole batch is one change, which only evictions may come before, and only a swap's steps
  // after. Each change's journal covers the whole tree, and it's on the disk before the next,
  // before the batch is reported as accepted, and before any space is given back.
  claim never uses Medium.write except [journal.commit]
  claim before journal.commit(change) {
    (journal.commit never called and change.pages_before == (old self).tree.page_count)
      or ((not terms.expendable.is_empty() or Draft.shorten called) and comes_next(change))
  }

  // The journal is told the file's true size, so its second marker is where a recovery will look.
  claim before journal.commit(_, file_pages) {
    Medium.grow(file_pages) returned true
      or (Medium.grow never returned true and file_pages == (old self).file_pages())
  }

  claim before Medium.shrink(_) { journal.is_settled() }
  claim if succeeds and result.is_accepted() { has_committed(none, none) and journal.is_settled() }

  edits.sort_with((a, b) => a.key() < b.key())  // Keys that arrive in order fill their pages.
  supply = Supply {
    free_pages: Medium.free_pages(),
    allowed_pages: terms.max_file_pages.map(limit => max(limit - @file_pages(), 0)),
  }

  var room = supply.room()
  small_put = sole_small_put(edits)
  may_evict = not terms.expendable.is_empty()
  plan = if may_evict {
    rehearse(@tree, [], edits)
  } else {
    rehearse_once(@tree, replace(edit edits, []))
  }

  plain = copy plan.reservation
  if attempt(plan, edit room) {
    return Verdict { decision: :accepted([]), reservation: plain }
  }

  if try_swap(@tree, small_put) is some(verdict) { return verdict }
  need = Need { start: @tree, edits, plain, room }
  if may_evict and need.try_evictions(terms.expendable) is some(verdict) { return verdict }
  decision: Decision = if may_evict { :eviction_futile(supply) } else { :refused(supply) }
  Verdict { decision, reservation: plain }
}

// Returns none, and writes nothing, if all the expendable records wouldn't be enough.
fn Need.try_evictions(take self, prefixes: [Prefix]) -> Verdict? {
  chosen = try @choose_evictions(prefixes)
  if @attempt_after(chosen) is some(verdict) { return verdict }

  // The disk wouldn't give the pages that the choice counted on, so it's made again without them.
  @attempt_after(try @choose_evictions(prefixes))
}

fn Need.attempt_after(edit self, take evicted: List<Listing>) -> Verdict? {
  plan = rehearse(@start, evicted, @edits)
  needed = copy plan.reservation
  if not attempt(plan, edit @room) { return none }
  Verdict { decision: :accepted(evicted), reservation: needed }
}

// Carries out the plan if it can first get all the space that it needs, and returns whether it did.
// It gives nothing back until the end.
fn attempt(take plan: Plan, edit room: Int) -> Bool {
  if not set_aside(plan.reservation, edit room) { return false }
  plan.commit()
  trim(plan.tree)
  true
}

// Asks the disk for no more than `room` pages. Another app could take those at any moment, so a
// batch is accepted only once they're in the file.
fn set_aside(needed: Reservation, edit room: Int) -> Bool {
  if needed.extra > room { return false }
  if needed.extra == 0 or Medium.grow(needed.total) { return true }
  room = 0  // A disk that won't give what it reported counts as full.
  false
}
