// The engine's writing side. Each batch is rehearsed in memory, then gets all its space or is
// refused, and only then is written.
part store_plan, store_progress, store_search, store_swap

import ./draft { Draft, Outcome }
import ./expendable { Prefix, Queue, has_prefix }
import ./header { Header, Swap }
import ./journal { Change }
import ./medium { Fault, Medium, page_size }
import ./node { Key, Slot }
import ./page { Damaged, PageWrite }
import ./reservation { Reservation, can_afford_removal, resting_pages }
import ./tree { Listing, Tree }

// A deletion's step holds its pages in memory, so it's kept to this many even if there's more room.
const max_step_pages = 2048

pub type Edit = put(Key, List<u8>) | delete(Key)

pub fn Edit.key(self) -> read Key {
  match self {
    :put(key, _) | :delete(key) => key
  }
}

// What the caller lets a batch do to get its space.
pub data Terms { max_file_pages: Int? = none, expendable: List<Prefix> = [] }

pub data Verdict {
  is_accepted: Bool,
  reservation: Reservation,
  free_pages: Size? = none,    // what the disk said that it had
  allowed_pages: Int? = none,  // what the limit let the file grow by
  evicted: List<Listing> = [],
  is_eviction_futile: Bool = false,  // evicting every expendable record wouldn't be enough
  shrunk: Shrinkage? = none,  // a swap that went in steps, whose reservation is its first step's
}

// One step of a deletion, whose journal had `room` pages to fit in.
pub data Step { room: Int, journal_pages: Int, pages_freed: Int }

// The damage that kept a deletion from a piece of this record.
pub data Obstacle { key: List<u8>, damage: Damaged }

pub data Deletion {
  steps: List<Step> = [],
  deleted: Int = 0,
  missing: List<Key> = [],
  untouched: List<Obstacle> = [],  // records whose first piece it couldn't reach
  abandoned: List<Obstacle> = [],  // records that are gone, though their later pieces stay
}

pub fn Deletion.first_obstacle(self) -> read Obstacle? {
  @untouched.first() else @abandoned.first()
}

spec fn Deletion.keys_seen(self) -> Int { @deleted + @missing.size + @untouched.size }

// Whether the tree was asked to remove this piece of a record, and said that it was there, that it
// wasn't, or that damage was in the way.
spec fn was_tried(key: [u8], piece: Int) -> Bool {
  (any Draft.remove(_, slot) returned _ { slot.key == key and slot.piece == piece })
    or any Draft.remove(_, slot) failed _ { slot.key == key and slot.piece == piece }
}

spec fn was_found(key: [u8], piece: Int, answer: Bool) -> Bool {
  any Draft.remove(_, slot) returned was_there {
    slot.key == key and slot.piece == piece and was_there == answer
  }
}

// Whether each record that a removal failed on is among these.
spec fn are_failures_among(untouched: [Obstacle], abandoned: [Obstacle]) -> Bool {
  every Draft.remove(_, slot) failed _ {
    has_key(untouched, slot.key) or has_key(abandoned, slot.key)
  }
}

spec fn has_key(obstacles: [Obstacle], key: [u8]) -> Bool {
  any obstacle in obstacles { obstacle.key == key }
}

spec fn has_finished_each_record() -> Bool {
  every Draft.remove(_, slot) returned was_there {
    not was_there or was_tried(slot.key, slot.piece + 1)
  }
}

// A recovery rolls back pages, or takes the steps that a deletion or a swap had left, or both.
pub data Recovery {
  pages_restored: Int,
  steps: List<Step> = [],
  abandoned: List<Obstacle> = [],
  is_swap: Bool = false,
}

// A store that has just been recovered. An edit uses it up, so nothing can go on from an edit that
// failed without recovering first.
pub unique type Store { tree: Tree, pub readonly recovery: Recovery }

// The size that `open` left the file at.
fn Store.file_pages(self) -> Int { resting_pages(@tree) }

// The pages of a file that has no records.
pub fn empty_file() -> List<List<u8>> {
  var pages: List<List<u8>> = [
    journal.idle_marker(),
    page.seal(header.header_page, Header { tree: tree.empty }.as_write().body),
    page.seal(tree.empty.root, tree.empty_root().encode()),
  ]
  pages.grow_to(resting_pages(tree.empty), medium.spare_page())
  pages
}

pub data NoRoomForReserve { pages: Int }

// Takes from the disk again any spare pages that the file has lost, and returns whether there were
// any. Call `open` afterward.
pub fn restore_reserve() -> Bool {
  // It only takes space for a file that has its whole tree, and only what the reserve lacks.
  claim before Medium.grow(size) {
    any header.read() returned found {
      size == resting_pages(found.tree)
        and any Medium.page_count() returned had { found.tree.page_count <= had and had < size }
    }
  }

  // If it doesn't get that space, it changes nothing.
  claim before Medium.write(_, _) { Medium.grow returned true }
  claim Medium.shrink never called
  claim if succeeds { result == (Medium.grow returned true) }

  undo = journal.find_undo()
  saved = with Medium = undo { header.read() }
  file_pages = Medium.page_count()
  if not saved.lacks_only_reserve(file_pages) { return false }
  if undo.first_marker_damage is some(damage) { fail damage }

  needed = resting_pages(saved.tree)
  if not Medium.grow(needed) { fail NoRoomForReserve { pages: needed - file_pages } }
  Medium.write(file_pages, medium.spare_page())  // What was left of it would look garbled.
  journal.clear_former_last(file_pages - 1)
  true
}

// Undoes a batch, or finishes a deletion or a swap, that a kill interrupted, and gives back any
// space that was set aside for it.
pub fn open() -> Store {
  claim never uses Medium except [recover]
  claim if succeeds {
    any recover() returned recovered { result.tree == recovered.tree }
  }

  // A disk may accept pages and only find out at a sync that it has no room for them. If the run
  // that added them was killed, it's this one that's told. Starting over is safe after any fault.
  recover() catch Fault { is_full_at_sync: true, .. } { recover() }
}

fn recover() -> Store {
  // Recovery takes no space: it only writes inside the file as it found it.
  claim Medium.grow never called
  claim before Medium.write(number, _) {
    Medium.shrink never called and any Medium.page_count() returned size { number < size }
  }

  // It leaves a file that has the whole emergency reserve, which the other claims here start from.
  claim if succeeds {
    last Medium.shrink(size) returned _ and size == result.file_pages()
  }

  claim before Medium.shrink(size) {
    any Medium.page_count() returned found { size <= found }
  }

  // The journal that it finds is rolled back, and on the disk, before anything else relies on that.
  claim never uses Medium.write except [journal.Undo.roll_back, journal.clear, journal.commit]
  claim before header.read() { has_rolled_back() }
  claim before journal.clear(_) { has_rolled_back() }

  // Pages are only reused or given back once no journal could come back to need them.
  claim before journal.commit(_) { journal.is_settled() }
  claim before Medium.shrink(_) { journal.is_settled() }

  // What it gives back is no part of the tree, or of the reserve.
  claim before Medium.shrink(size) {
    any header.read() returned found { holds_latest(size, found.tree) }
  }

  // It finishes the record that a deletion or a swap had begun. It touches no other, and no earlier
  // piece of that one, which is where a swap's new value is.
  claim if succeeds {
    has_finished_each_record() and any header.read() returned found {
      if found.deleting is some(next) { was_tried(next.key, next.piece) }
    }
  }

  claim before Draft.remove(_, slot) {
    any header.read() returned found {
      found.deleting is some(next) and slot.key == next.key and slot.piece >= next.piece
    }
  }

  undo = journal.find_undo()
  undo.roll_back()
  saved = header.read()
  file_pages = saved.check_file_size() catch Damaged(damage) {
    is_mendable = saved.lacks_only_reserve(damage.page)
    fail if is_mendable { Damaged { ..damage, problem: :lost_reserve } } else { damage }
  }

  // The markers may only look clear, if the last run was killed before it synced that. A power cut
  // would then bring their journal back, over pages that this run has reused.
  journal.clear(file_pages)

  var recovered = saved.tree
  work = Work { deleting: saved.deleting, keys: [], swap: saved.swap }
  Deletion { steps, abandoned, .. } = delete_in_steps(edit recovered, file_pages, work)
  trim(recovered)
  Store {
    tree: recovered,
    recovery: Recovery {
      pages_restored: undo.copies.size,
      steps,
      abandoned,
      is_swap: saved.swap is not none,
    },
  }
}

spec fn has_rolled_back() -> Bool {
  any journal.Undo.roll_back(undo) returned _ {
    any journal.find_undo() returned found { identical(found, undo) }
  }
}

// Gives back all the spare pages but the emergency reserve.
fn trim(current: Tree) { Medium.shrink(resting_pages(current)) }

// Whether this is the tree that the latest rehearsal made, or `start` if there hasn't been one.
spec fn is_latest(current: Tree, start: Tree) -> Bool {
  (Draft.finish never called and current == start)
    or (last Draft.finish(_) returned outcome and current == outcome.tree)
}

// Whether a file of this size holds all of that tree, and its emergency reserve.
spec fn holds_latest(size: Int, start: Tree) -> Bool {
  (Draft.finish never called and size == resting_pages(start))
    or (last Draft.finish(_) returned outcome and size == resting_pages(outcome.tree))
}

fn change_between(before: Tree, after: Header, take writes: List<PageWrite>) -> Change {
  writes.push(after.as_write())
  Change { writes, pages_before: before.page_count, pages_after: after.tree.page_count }
}

// Whether all the pages of a rehearsal were committed, along with a header for its tree.
spec fn has_committed(deleting: Slot?, swap: Swap?) -> Bool {
  any journal.commit(change) returned _ {
    any Draft.finish(_) returned outcome {
      change.writes == outcome.writes + [Header { tree: outcome.tree, deleting, swap }.as_write()]
    }
  }
}

// Whether this change has all the pages of the latest rehearsal, and a header for its tree.
spec fn is_latest_rehearsal(change: Change, after: Tree, deleting: Slot?, swap: Swap?) -> Bool {
  last Draft.finish(_) returned outcome
    and after == outcome.tree
    and change.writes == outcome.writes + [Header { tree: outcome.tree, deleting, swap }.as_write()]
}

// Makes all of the edits or none. If two have the same key, the later one wins. If they don't
// fit, it first evicts as many expendable records as they need, or else none. A swap that doesn't
// fit goes in steps instead, which need no space.
pub fn Store.apply(take self, take edits: List<Edit>, terms: Terms = Terms {}) -> Verdict {
  // A batch never runs out of space, even one that's then killed: it only writes to pages that the
  // file already has, and it asks for no more once it has begun.
  claim before Medium.write(number, _) {
    Medium.shrink never called
      and (number < (old self).file_pages()
        or any Medium.grow(size) returned true { number < size })
  }

  claim before Medium.grow(_) { Medium.write never called and Medium.grow never called }

  // It never even asks for a file that's larger than the limit.
  claim before Medium.grow(size) {
    if terms.max_file_pages is some(limit) { size <= limit }
  }

  // It uses no more than the reservation that it reports.
  claim if succeeds {
    result.reservation.extra == max(result.reservation.total - (old self).file_pages(), 0)
  }

  claim if succeeds {
    every Medium.write(number, _) returned _ { number < result.reservation.total }
  }

  claim if succeeds {
    every Medium.grow(size) returned was_given {
      size == result.reservation.total
        or (not was_given and (result.shrunk is not none or not terms.expendable.is_empty()))
    }
  }

  // A refused batch changes nothing, and only the disk or the limit can refuse one.
  claim if succeeds and not result.is_accepted {
    Medium.write never called and Medium.shrink never called and Medium.grow never returned true
  }

  claim if succeeds and not result.is_accepted {
    result.reservation.extra > 0
      and (Medium.grow returned false
        or (terms.max_file_pages is some(limit) and limit < result.reservation.total)
        or any Medium.free_pages() returned free {
          free is some(count) and count < result.reservation.extra
        })
  }

  // An accepted batch is written, and leaves the whole emergency reserve for the new tree.
  claim if succeeds and result.is_accepted { journal.commit returned _ and trim returned _ }
  claim before trim(after) {
    resting_pages(after) <= (old self).file_pages()
      or any Medium.grow(size) returned true { resting_pages(after) <= size }
  }

  claim before Medium.shrink(size) { holds_latest(size, (old self).tree) }

  // It only evicts records that the terms allow, and only for a batch that's accepted.
  claim if succeeds {
    every record in result.evicted {
      has_prefix(record.key, terms.expendable) and not is_named(record.key, old edits)
    }
  }

  claim if succeeds and not result.is_accepted { result.evicted.is_empty() }

  // A lone put of up to 4,096 bytes is only refused, and only evicts, if it shortens no value.
  claim if succeeds and (not result.is_accepted or not result.evicted.is_empty()) {
    if old edits is [:put(key, value)] and value.size <= 4096 {
      any Tree.value_size(searched, found_key) returned size {
        searched == (old self).tree
          and found_key == key
          and not (size is some(had) and had > value.size)
      }
    }
  }

  // Nothing else goes in a swap's steps. They take no space, and evict nothing.
  claim never uses Draft.shorten except [swap_in_steps]
  claim before swap_in_steps(_, key, value) {
    old edits is [:put(put_key, put_value)]
      and key == put_key
      and value == put_value
      and value.size <= 4096
      and any Tree.value_size(_, found_key) returned size {
        found_key == key and size is some(had) and had > value.size
      }
  }

  claim if succeeds { (result.shrunk is not none) == (swap_in_steps called) }
  claim if succeeds and result.shrunk is not none {
    result.is_accepted
      and result.evicted.is_empty()
      and result.reservation.extra == 0
      and Medium.grow never returned true
  }

  // What any other batch commits is a rehearsal of the records that it reports, and it never so
  // much as rehearses the removal of a record that's neither expendable nor named.
  claim if succeeds
      and result.is_accepted
      and result.shrunk is none
      and not terms.expendable.is_empty() {
    any rehearse(_, evicted, _) returned plan {
      evicted == result.evicted
        and every journal.commit(change) returned _ { plan.changes.has(change) }
    }
  }

  claim before Draft.remove(_, slot) {
    is_named(slot.key, old edits) or has_prefix(slot.key, terms.expendable)
  }

  // It only evicts if the batch didn't fit without, and wouldn't with one record fewer.
  claim if succeeds and not result.evicted.is_empty() {
    was_too_few([], terms, (old self).file_pages())
      and was_too_few(result.evicted[..result.evicted.size - 1], terms, (old self).file_pages())
  }

  // The whole batch is one change, which only evictions may come before, and only a swap's steps
  // after. Each change's journal covers the whole tree, and it's on the disk before the next,
  // before the batch is reported as accepted, and before any space is given back.
  claim never uses Medium.write except [journal.commit]
  claim before journal.commit(change) {
    (journal.commit never called and change.pages_before == (old self).tree.page_count)
      or ((not terms.expendable.is_empty() or Draft.shorten called) and comes_next(change))
  }

  // The journal is told the file's true size, so its second marker is where a recovery will look.
  claim before journal.commit(_, file_pages) {
    Medium.grow(file_pages) returned true
      or (Medium.grow never returned true and file_pages == (old self).file_pages())
  }

  claim before Medium.shrink(_) { journal.is_settled() }
  claim if succeeds and result.is_accepted { has_committed(none, none) and journal.is_settled() }

  edits.sort_with((a, b) => a.key() < b.key())  // Keys that arrive in order fill their pages.
  free_pages = Medium.free_pages()
  allowed_pages = terms.max_file_pages.map(limit => max(limit - @file_pages(), 0))
  room = least(free_pages, allowed_pages)
  small_put = sole_small_put(edits)
  if terms.expendable.is_empty() {
    only = Verdict { ..attempt(rehearse_once(@tree, edits), room), free_pages, allowed_pages }
    return if only.is_accepted { only } else { try_swap(@tree, small_put) else only }
  }

  plain = Verdict { ..attempt(rehearse(@tree, [], edits), room), free_pages, allowed_pages }
  if plain.is_accepted { return plain }
  if try_swap(@tree, small_put) is some(swapped) { return swapped }

  // The second try is for when the disk won't give the pages that the first one counted on.
  var given = room, refused = plain.reservation.extra
  for _ in 0..2 {
    invariant Medium.write never called and Medium.shrink never called
    invariant journal.commit never called and Medium.grow never returned true
    invariant every Medium.grow(_) returned was_given { not was_given }
    invariant refused > 0 and (given == room or (given == 0 and Medium.grow returned false))
    invariant if refused <= given {
      Medium.grow returned false
    } else {
      Medium.grow never called or given == 0
    }

    invariant plain.reservation.extra > room or refused <= given or given == 0

    if refused <= given { given = 0 }  // A disk that won't give what it reported counts as full.
    need = Need { start: @tree, edits, plain: plain.reservation, room: given }
    evicted = need.choose_evictions(terms.expendable) else break
    verdict = attempt(rehearse(@tree, evicted, edits), given)
    if verdict.is_accepted {
      return Verdict { ..verdict, free_pages, allowed_pages, evicted }
    }

    refused = verdict.reservation.extra
  }

  Verdict { ..plain, is_eviction_futile: true }
}

spec fn is_named(key: [u8], edits: [Edit]) -> Bool {
  any step in edits { step.key() == key }
}

// Whether this change starts from the tree that the latest one left on the disk.
spec fn comes_next(change: Change) -> Bool { has_left(change.pages_before) }

// Whether the latest change is on the disk, and has left a tree of this size.
spec fn has_left(page_count: Int) -> Bool {
  journal.is_settled()
    and last journal.commit(earlier, _) returned _
    and earlier.pages_after == page_count
}

// Whether a rehearsal that evicted just these records needed a page that wasn't to be had.
spec fn was_too_few(records: [Listing], terms: Terms, file_pages: Int) -> Bool {
  any rehearse(_, evicted, _) returned plan {
    needed = plan.reservation.total
    evicted == records
      and needed > file_pages
      and (Medium.grow returned false
        or (terms.max_file_pages is some(limit) and needed > limit)
        or any Medium.free_pages() returned free {
          free is some(count) and needed > file_pages + count
        })
  }
}

// Carries out the plan if it can first get all the space that it needs. It asks the disk for no
// more than `room` pages, and gives nothing back until the end.
fn attempt(take plan: Plan, room: Int) -> Verdict {
  needed = plan.reservation
  is_accepted = set_aside(needed, room)
  if is_accepted {
    plan.commit()
    trim(plan.tree)
  }

  Verdict { is_accepted, reservation: needed }
}

// The most that a batch may ask the disk for.
fn least(free_pages: Size?, allowed_pages: Int?) -> Int {
  min(free_pages else Int.max_value(), allowed_pages else Int.max_value())
}

// The disk's own figure only saves filling it up for nothing. Another app could take that space at
// any moment, so a batch is accepted only once the pages are in the file.
fn set_aside(needed: Reservation, room: Int) -> Bool {
  if needed.extra == 0 { return true }
  needed.extra <= room and Medium.grow(needed.total)
}

// Deletes the records one after another, with no space but the file's own. A kill leaves each one
// whole or gone, and so does a damaged page, after which it goes on to the next.
pub fn Store.delete(take self, keys: [Key]) -> Deletion {
  // A deletion takes no space: it only writes inside the file, and leaves it no longer.
  claim Medium.grow never called
  claim before Medium.write(number, _) {
    Medium.shrink never called and number < (old self).file_pages()
  }

  claim before Medium.shrink(size) { size <= (old self).file_pages() }

  // What it gives back is no part of the tree that's left, or of the reserve.
  claim before Medium.shrink(size) { holds_latest(size, (old self).tree) }

  // Each step is journaled, and is on the disk before the next one, the trim or the report.
  claim never uses Medium.write except [journal.commit]
  claim before journal.commit(_) { medium.is_all_synced() }
  claim before Medium.shrink(_) { medium.is_all_synced() }
  claim if succeeds and not keys.is_empty() { journal.is_settled() }

  // It doesn't give up on any key, and only calls one missing if the tree lacked its first piece.
  claim if succeeds { result.keys_seen() == keys.size }
  claim if succeeds {
    every key in keys { was_tried(key, 0) }
  }

  claim if succeeds {
    every key in result.missing { was_found(key, 0, false) }
  }

  // It reports each record that it had to leave, or to leave some of.
  claim if succeeds { are_failures_among(result.untouched, result.abandoned) }

  // It goes on with each record until it can find no next piece, and it touches no other record.
  claim if succeeds { has_finished_each_record() }
  claim before Draft.remove(_, slot) {
    any key in keys { slot.key == key }
  }

  file_pages = @file_pages()
  deletion = delete_in_steps(edit @tree, file_pages, Work { deleting: none, keys })
  trim(@tree)
  deletion
}

// What's left of a deletion: the rest of the record that it has begun, and the records after it.
// A swap has leaves to merge first, and the rest of its old value as the record.
type Work { deleting: Slot?, keys: [Key], swap: Swap? = none }

fn Work.is_done(self) -> Bool { @deleting is none and @keys.is_empty() }

// The header from which a recovery would go on with this work.
fn Work.header(self, after: Tree) -> Header {
  Header { tree: after, deleting: @deleting, swap: @swap }
}

// A merge costs no more than a removal.
fn Work.advance(edit self, edit rehearsal: Draft, edit deletion: Deletion) {
  if edit @swap is some(swap) and swap.unmerged.pop() is some(slot) {
    rehearsal.merge_at(slot)
    return
  }

  @remove_next_piece(edit rehearsal, edit deletion)
  if @deleting is none { @swap = none }
}

fn Work.remove_next_piece(edit self, edit rehearsal: Draft, edit deletion: Deletion) {
  if @deleting is some(slot) {
    // Every edit finishes this work first, so damage has to end it.
    was_there = rehearsal.remove(slot) catch Damaged(damage) {
      deletion.abandoned.push(Obstacle { key: slot.key, damage })
      false
    }

    @deleting = if was_there { Slot { key: slot.key, piece: slot.piece + 1 } } else { none }
    return
  }

  key = @keys[0]
  @keys = @keys[1..]
  was_there = rehearsal.remove(Slot { key, piece: 0 }) catch Damaged(damage) {
    deletion.untouched.push(Obstacle { key, damage })
    return
  }

  if was_there {
    @deleting = Slot { key, piece: 1 }
    deletion.deleted += 1
  } else {
    deletion.missing.push(key)
  }
}

// The file isn't trimmed between steps. What one step frees is room for the next one's journal, so
// the steps grow, and a large record takes few.
fn delete_in_steps(edit current: Tree, file_pages: Int, take work: Work) -> Deletion {
  proved require resting_pages(current) <= file_pages
  claim before Medium.write(number, _) { number < file_pages }
  claim every Medium.write(number, _) returned _ { number < file_pages }
  claim resting_pages(current) <= file_pages
  claim if succeeds { is_latest(current, old current) }
  claim if succeeds { result.keys_seen() == (old work).keys.size }
  claim before journal.commit(_) { has_changed_nothing() or journal.is_settled() }
  claim if succeeds {
    if (old work).is_done() { has_changed_nothing() } else { journal.is_settled() }
  }

  claim before journal.commit(change, size) {
    size == file_pages
      and ((journal.commit never called and change.pages_before == (old current).page_count)
        or comes_next(change))
  }

  claim if succeeds and (old work).deleting is not none { has_committed(none, none) }
  claim if succeeds { Work { deleting: none, keys: [] }.follows(old work) }
  claim if succeeds {
    every key in result.missing { was_found(key, 0, false) }
  }

  claim if succeeds { are_failures_among(result.untouched, result.abandoned) }
  claim before Draft.remove(_, slot) { (old work).names(slot) }

  var deletion = Deletion {}
  while not work.is_done() {
    decreases (work.keys.size, work.pieces_left())
    invariant is_latest(current, old current)
    invariant (journal.commit never called and current == old current)
      or has_left(current.page_count)
    invariant every Medium.write(number, _) returned _ { number < file_pages }
    invariant work == old work or has_committed(work.deleting, work.swap)
    invariant work.follows(old work)
    invariant every key in deletion.missing { was_found(key, 0, false) }
    invariant are_failures_among(deletion.untouched, deletion.abandoned)
    invariant (work == old work and has_changed_nothing())
      or (not (old work).is_done() and journal.is_settled())
    invariant deletion.keys_seen() + work.keys.size == (old work).keys.size

    step = take_step(edit current, file_pages, edit work, edit deletion)
    deletion.steps.push(step)
  }

  deletion
}

fn take_step(
  edit current: Tree,
  file_pages: Int,
  edit work: Work,
  edit deletion: Deletion,
) -> Step {
  proved require resting_pages(current) <= file_pages
  claim before Medium.write(number, _) { number < file_pages }
  claim every Medium.write(number, _) returned _ { number < file_pages }
  claim resting_pages(current) <= file_pages
  claim if succeeds { result.journal_pages <= result.room <= max_step_pages }
  claim if succeeds {
    deletion.keys_seen() + work.keys.size == (old deletion).keys_seen() + (old work).keys.size
  }

  claim before journal.commit(change, size) {
    has_changed_nothing() and change.pages_before == (old current).page_count and size == file_pages
  }

  claim if succeeds { has_left(current.page_count) }

  claim if succeeds {
    has_committed(work.deleting, work.swap) and journal.is_settled()
  }

  claim if succeeds {
    last Draft.finish(_) returned outcome and current == outcome.tree
  }

  claim if succeeds { work.follows(old work) }
  claim if succeeds {
    every key in deletion.missing { (old deletion).missing.has(key) or was_found(key, 0, false) }
  }

  claim if succeeds { are_failures_among(deletion.untouched, deletion.abandoned) }
  claim deletion.has_obstacles_of(old deletion)
  claim before Draft.remove(_, slot) { (old work).names(slot) }

  // The emergency reserve always affords a removal, so every step makes progress.
  claim if succeeds and not (old work).is_done() { has_done_some(old work) }
  claim if succeeds and not (old work).is_done() { work.is_ahead_of(old work) }

  room = step_room(current, file_pages)
  change = rehearse_step(edit current, room, edit work, edit deletion)
  journal.commit(change, file_pages)
  Step {
    room,
    journal_pages: change.journal_pages(),
    pages_freed: change.pages_before - change.pages_after,
  }
}

// The pages that a step's journal has to fit in.
fn step_room(current: Tree, file_pages: Int) -> Int {
  min(file_pages - current.page_count, max_step_pages)
}

// Does as much of the work as a journal of `room` pages is sure to cover, and writes nothing.
fn rehearse_step(
  edit current: Tree,
  room: Int,
  edit work: Work,
  edit deletion: Deletion,
) -> Change {
  proved require reservation.journal_overhead + reservation.removal_cost(current.height) <= room
  claim current.page_count <= (old current).page_count and current.height <= (old current).height
  claim if succeeds {
    result.pages_before == (old current).page_count
      and result.pages_after == current.page_count
      and result.fits_in(result.pages_before + room)
  }

  claim if succeeds {
    is_latest_rehearsal(result, current, work.deleting, work.swap)
  }

  claim if succeeds {
    deletion.keys_seen() + work.keys.size == (old deletion).keys_seen() + (old work).keys.size
  }

  claim if succeeds { work.follows(old work) }
  claim if succeeds {
    every key in deletion.missing { (old deletion).missing.has(key) or was_found(key, 0, false) }
  }

  claim if succeeds { are_failures_among(deletion.untouched, deletion.abandoned) }
  claim deletion.has_obstacles_of(old deletion)
  claim before Draft.remove(_, slot) { (old work).names(slot) }
  claim if succeeds and not (old work).is_done() { has_done_some(old work) }
  claim if succeeds and not (old work).is_done() { work.is_ahead_of(old work) }

  var rehearsal = Draft(current)
  while not work.is_done() and can_afford_removal(rehearsal.cost(), current.height, room) {
    decreases (work.keys.size, work.pieces_left())
    invariant reservation.journal_overhead + rehearsal.cost() <= room
    invariant work.follows(old work)
    invariant every key in deletion.missing {
      (old deletion).missing.has(key) or was_found(key, 0, false)
    }

    invariant are_failures_among(deletion.untouched, deletion.abandoned)
    invariant deletion.has_obstacles_of(old deletion)
    invariant rehearsal.tree.page_count == current.page_count
      and rehearsal.tree.height <= current.height
    invariant deletion.keys_seen() + work.keys.size
      == (old deletion).keys_seen() + (old work).keys.size
    invariant has_done_some(old work) or (rehearsal.cost() == 0 and work == old work)
    invariant work.is_ahead_of(old work) or (rehearsal.cost() == 0 and work == old work)

    work.advance(edit rehearsal, edit deletion)
  }

  Outcome { tree: after, writes, .. } = rehearsal.finish()
  change = change_between(current, work.header(after), writes)
  current = after
  change
}
