// The engine's writing side. Each batch is rehearsed in memory, then gets all its space or is
// refused, and only then is written.
part store_deletion, store_plan, store_recovery, store_reserve, store_search, store_swap
part store_progress, store_promises

import ./cut_short
import ./draft { Draft, Outcome }
import ./expendable { Prefix, Queue, has_prefix }
import ./header { Header, Unfinished }
import ./journal { Change }
import ./medium { Fault, Medium, page_size }
import ./node { Key, Slot }
import ./page { Damaged, PageWrite }
import ./reservation { Reservation, can_afford_removal, resting_pages }
import ./tree { Listing, Tree }

pub type Edit = put(Key, List<u8>) | delete(Key)

pub fn Edit.key(self) -> read Key {
  match self {
    :put(key, _) | :delete(key) => key
  }
}

// What the caller lets a batch do to get its space.
pub data Terms { max_file_pages: Int? = none, expendable: List<Prefix> = [] }

// The pages that the disk said that it had, and those that the limit lets the file grow by.
pub data Supply { free_pages: Size? = none, allowed_pages: Int? = none }

// The most that a batch may ask the disk for.
fn Supply.room(self) -> Int {
  min(@free_pages else Int.max_value(), @allowed_pages else Int.max_value())
}

pub data Verdict { decision: Decision, reservation: Reservation }

pub type Decision =
  | accepted(evicted: List<Listing>)
  | swapped(Shrinkage)  // it went in a swap's steps, and the reservation is the first one's
  | refused(Supply)
  | eviction_futile(Supply)  // refused, since evicting every expendable record wouldn't be enough

pub fn Verdict.is_accepted(self) -> Bool { @decision is :accepted(_) | :swapped(_) }

pub fn Verdict.evicted(self) -> [Listing] {
  if @decision is :accepted(evicted) { evicted } else { [] }
}

// A store that has just been recovered. An edit uses it up, so nothing can go on from an edit that
// failed without recovering first.
pub unique type Store { tree: Tree, pub readonly recovery: Recovery }

// The size that `open` left the file at.
fn Store.file_pages(self) -> Int { resting_pages(@tree) }

// The pages of a file that has no records.
pub fn empty_file() -> List<List<u8>> {
  var pages: List<List<u8>> = [
    journal.idle_marker(),
    page.seal(header.header_page, Header { tree: tree.empty }.as_write().body),
    page.seal(tree.empty.root, tree.empty_root().encode()),
  ]
  pages.grow_to(resting_pages(tree.empty), medium.spare_page())
  pages
}

fn change_between(before: Tree, after: Header, take writes: List<PageWrite>) -> Change {
  writes.push(after.as_write())
  Change { writes, pages_before: before.page_count, pages_after: after.tree.page_count }
}

// Makes all of the edits or none. If two have the same key, the later one wins. If they don't
// fit, it first evicts as many expendable records as they need, or else none. A swap that doesn't
// fit goes in steps instead, which need no space. store_promises.stet defines the claims' terms.
pub fn Store.apply(take self, take edits: List<Edit>, terms: Terms = Terms {}) -> Verdict {
  spec start = old @tree

  // It never runs out of space, even if it's then killed, and never asks for more than the limit.
  claim before Medium.write(number, _) {
    Medium.shrink never called and was_given(number + 1, start)
  }

  claim before Medium.grow(_) { Medium.write never called and Medium.grow never called }
  claim before Medium.grow(size) { not terms.is_over_limit(size) }
  claim if succeeds { result.covers_writes(start) }
  claim if succeeds { result.matches_requests(terms.expendable) }

  // A refused batch changes nothing. An accepted one is saved, and leaves the whole reserve.
  claim if succeeds and not result.is_accepted() { has_left_file_alone() }
  claim if succeeds and not result.is_accepted() { result.was_denied_space(terms) }
  claim if succeeds and result.is_accepted() { has_saved_and_trimmed() }
  claim before trim(after) { was_given(resting_pages(after), start) }
  claim before Medium.shrink(size) { journal.is_settled() and holds_latest(size, start) }

  // It only evicts what it may and what it has to, and reports all of that.
  claim before Draft.remove(_, slot) { terms.may_remove(slot.key, old edits) }
  claim if succeeds { result.evicts_only_expendable(old edits, terms) }
  claim if succeeds { result.evicts_only_needed(start, terms) }
  claim if succeeds { result.reports_each_eviction(terms) }

  // A swap is never refused and never evicts, and nothing else goes in a swap's steps.
  claim if succeeds { result.spares_any_swap(start, old edits) }
  claim if succeeds { result.reports_swap_without_space() }
  claim before swap_in_steps(_, key, value) { was_found_to_be_swap(old edits, key, value) }
  claim never uses Draft.shorten except [swap_in_steps]

  // Every write is journaled, with the second marker where a recovery will look for it.
  claim never uses Medium.write except [journal.commit]
  claim before journal.commit(change, _) { is_next_in_batch(change, start, terms) }
  claim before journal.commit(_, file_pages) { is_file_size(file_pages, start) }

  edits.sort_with((a, b) => a.key() < b.key())  // Keys that arrive in order fill their pages.
  supply = Supply {
    free_pages: Medium.free_pages(),
    allowed_pages: terms.max_file_pages.map(limit => max(limit - @file_pages(), 0)),
  }

  var room = supply.room()
  small_put = sole_small_put(edits)
  may_evict = not terms.expendable.is_empty()
  plan = if may_evict {
    rehearse(@tree, [], edits)
  } else {
    rehearse_once(@tree, replace(edit edits, []))  // Only evictions would need them again.
  }

  plain = copy plan.reservation
  if attempt(plan, edit room) {
    return Verdict { decision: :accepted([]), reservation: plain }
  }

  if try_swap(@tree, small_put) is some(verdict) { return verdict }
  need = Need { start: @tree, edits, plain, room }
  if may_evict and need.try_evictions(terms.expendable) is some(verdict) { return verdict }
  decision: Decision = if may_evict { :eviction_futile(supply) } else { :refused(supply) }
  Verdict { decision, reservation: plain }
}

// Returns none, and writes nothing, if all the expendable records wouldn't be enough.
fn Need.try_evictions(take self, prefixes: [Prefix]) -> Verdict? {
  proved require 0 <= @room < @plain.extra

  chosen = try @choose_evictions(prefixes)
  if @attempt_after(chosen) is some(verdict) { return verdict }

  // The disk wouldn't give the pages that the choice counted on, so it's made again without them.
  @attempt_after(try @choose_evictions(prefixes))
}

fn Need.attempt_after(edit self, take evicted: List<Listing>) -> Verdict? {
  claim if succeeds and result is none { has_left_file_alone() }
  claim if succeeds and result is not none { has_saved_and_trimmed() }
  claim if succeeds and result is not none { has_evicted_just(old evicted) }
  claim if succeeds and result is some(verdict) { verdict.covers_writes(old @start) }
  claim if succeeds and result is some(verdict) { verdict.matches_requests([]) }

  plan = rehearse(@start, evicted, @edits)
  needed = copy plan.reservation
  if not attempt(plan, edit @room) { return none }
  Verdict { decision: :accepted(evicted), reservation: needed }
}

// Carries out the plan if it can first get all the space that it needs, and returns whether it did.
// It gives nothing back until the end.
fn attempt(take plan: Plan, edit room: Int) -> Bool {
  if not set_aside(plan.reservation, edit room) { return false }
  plan.commit()
  trim(plan.tree)
  true
}

// Asks the disk for no more than `room` pages. Another app could take those at any moment, so a
// batch is accepted only once they're in the file.
fn set_aside(needed: Reservation, edit room: Int) -> Bool {
  if needed.extra > room { return false }
  if needed.extra == 0 or Medium.grow(needed.total) { return true }
  room = 0  // A disk that won't give what it reported counts as full.
  false
}
