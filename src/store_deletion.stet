// Deletes records in steps, each with a journal that fits in the file's spare pages.
part of store

// A deletion's step holds its pages in memory, so it's kept to this many even if there's more room.
const max_step_pages = 2048

// One step of a deletion, whose journal had `room` pages to fit in.
pub data Step { room: Int, journal_pages: Int, pages_freed: Int }

// The damage that kept a deletion from a piece of this record.
pub data Obstacle { key: List<u8>, damage: Damaged }

pub data Deletion {
  steps: List<Step> = [],
  deleted: Int = 0,
  missing: List<Key> = [],
  untouched: List<Obstacle> = [],  // records whose first piece it couldn't reach
  abandoned: List<Obstacle> = [],  // records that are gone, though their later pieces stay
}

pub fn Deletion.first_obstacle(self) -> read Obstacle? {
  @untouched.first() else @abandoned.first()
}

// Deletes the records one after another, with no space but the file's own. A kill leaves each one
// whole or gone, and so does a damaged page, after which it goes on to the next.
pub fn Store.delete(take self, keys: [Key]) -> Deletion {
  // A deletion takes no space: it only writes inside the file, and leaves it no longer.
  claim Medium.grow never called
  claim before Medium.write(number, _) {
    Medium.shrink never called and number < (old self).file_pages()
  }

  claim before Medium.shrink(size) { size <= (old self).file_pages() }

  // What it gives back is no part of the tree that's left, or of the reserve.
  claim before Medium.shrink(size) { holds_latest(size, (old self).tree) }

  // Each step is journaled, and is on the disk before the next one, the trim or the report.
  claim never uses Medium.write except [journal.commit]
  claim before journal.commit(_) { medium.is_all_synced() }
  claim before Medium.shrink(_) { medium.is_all_synced() }
  claim if succeeds and not keys.is_empty() { journal.is_settled() }

  // It doesn't give up on any key, and only calls one missing if the tree lacked its first piece.
  claim if succeeds { result.keys_seen() == keys.size }
  claim if succeeds {
    every key in keys { was_tried(key, 0) }
  }

  claim if succeeds {
    every key in result.missing { was_found(key, 0, false) }
  }

  // It reports each record that it had to leave, or to leave some of.
  claim if succeeds { are_failures_among(result.untouched, result.abandoned) }

  // It goes on with each record until it can find no next piece, and it touches no other record.
  claim if succeeds { has_finished_each_record() }
  claim before Draft.remove(_, slot) {
    any key in keys { slot.key == key }
  }

  file_pages = @file_pages()
  deletion = delete_in_steps(edit @tree, file_pages, Work { unfinished: none, keys })
  trim(@tree)
  deletion
}

// What's left to do: the deletion or the swap that's under way, and then the records to delete.
type Work { unfinished: Unfinished?, keys: [Key] }

fn Work.is_done(self) -> Bool { @unfinished is none and @keys.is_empty() }

// The header from which a recovery would go on with this work.
fn Work.header(self, after: Tree) -> Header { Header { tree: after, unfinished: @unfinished } }

// Makes one removal, or one merge, which costs no more.
fn Work.advance(edit self, edit rehearsal: Draft, edit deletion: Deletion) {
  edit begun = @unfinished else return @begin_next_record(edit rehearsal, edit deletion)
  if edit begun is :swap(_, unmerged) and unmerged.pop() is some(slot) {
    rehearsal.merge_at(slot)
    return
  }

  // Every edit finishes this work first, so damage has to end it.
  edit next = begun.next()
  was_there = rehearsal.remove(next) catch Damaged(damage) {
    deletion.abandoned.push(Obstacle { key: next.key, damage })
    false
  }

  if was_there { next.piece += 1 } else { @unfinished = none }
}

fn Work.begin_next_record(edit self, edit rehearsal: Draft, edit deletion: Deletion) {
  key = @keys[0]
  @keys = @keys[1..]
  was_there = rehearsal.remove(Slot { key, piece: 0 }) catch Damaged(damage) {
    deletion.untouched.push(Obstacle { key, damage })
    return
  }

  if was_there {
    @unfinished = :deletion(Slot { key, piece: 1 })
    deletion.deleted += 1
  } else {
    deletion.missing.push(key)
  }
}

// The file isn't trimmed between steps. What one step frees is room for the next one's journal, so
// the steps grow, and a large record takes few.
fn delete_in_steps(edit current: Tree, file_pages: Int, take work: Work) -> Deletion {
  proved require resting_pages(current) <= file_pages
  claim before Medium.write(number, _) { number < file_pages }
  claim every Medium.write(number, _) returned _ { number < file_pages }
  claim resting_pages(current) <= file_pages
  claim if succeeds { is_latest(current, old current) }
  claim if succeeds { result.keys_seen() == (old work).keys.size }
  claim before journal.commit(_) { has_changed_nothing() or journal.is_settled() }
  claim if succeeds {
    if (old work).is_done() { has_changed_nothing() } else { journal.is_settled() }
  }

  claim before journal.commit(change, size) {
    size == file_pages
      and ((journal.commit never called and change.pages_before == (old current).page_count)
        or comes_next(change))
  }

  claim if succeeds and (old work).unfinished is not none { has_committed(none) }
  claim if succeeds { Work { unfinished: none, keys: [] }.follows(old work) }
  claim if succeeds {
    every key in result.missing { was_found(key, 0, false) }
  }

  claim if succeeds { are_failures_among(result.untouched, result.abandoned) }
  claim before Draft.remove(_, slot) { (old work).names(slot) }

  var deletion = Deletion {}
  while not work.is_done() {
    decreases (work.keys.size, work.pieces_left())
    invariant is_latest(current, old current)
    invariant (journal.commit never called and current == old current)
      or has_left(current.page_count)
    invariant every Medium.write(number, _) returned _ { number < file_pages }
    invariant work == old work or has_committed(work.unfinished)
    invariant work.follows(old work)
    invariant every key in deletion.missing { was_found(key, 0, false) }
    invariant are_failures_among(deletion.untouched, deletion.abandoned)
    invariant (work == old work and has_changed_nothing())
      or (not (old work).is_done() and journal.is_settled())
    invariant deletion.keys_seen() + work.keys.size == (old work).keys.size

    step = take_step(edit current, file_pages, edit work, edit deletion)
    deletion.steps.push(step)
  }

  deletion
}

fn take_step(
  edit current: Tree,
  file_pages: Int,
  edit work: Work,
  edit deletion: Deletion,
) -> Step {
  proved require resting_pages(current) <= file_pages
  claim before Medium.write(number, _) { number < file_pages }
  claim every Medium.write(number, _) returned _ { number < file_pages }
  claim resting_pages(current) <= file_pages
  claim if succeeds { result.journal_pages <= result.room <= max_step_pages }
  claim if succeeds {
    deletion.keys_seen() + work.keys.size == (old deletion).keys_seen() + (old work).keys.size
  }

  claim before journal.commit(change, size) {
    has_changed_nothing() and change.pages_before == (old current).page_count and size == file_pages
  }

  claim if succeeds { has_left(current.page_count) }

  claim if succeeds { has_committed(work.unfinished) and journal.is_settled() }

  claim if succeeds {
    last Draft.finish(_) returned outcome and current == outcome.tree
  }

  claim if succeeds { work.follows(old work) }
  claim if succeeds {
    every key in deletion.missing { (old deletion).missing.has(key) or was_found(key, 0, false) }
  }

  claim if succeeds { are_failures_among(deletion.untouched, deletion.abandoned) }
  claim deletion.has_obstacles_of(old deletion)
  claim before Draft.remove(_, slot) { (old work).names(slot) }

  // The emergency reserve always affords a removal, so every step makes progress.
  claim if succeeds and not (old work).is_done() { work.is_ahead_of(old work) }

  room = step_room(current, file_pages)
  change = rehearse_step(edit current, room, edit work, edit deletion)
  journal.commit(change, file_pages)
  Step {
    room,
    journal_pages: change.journal_pages(),
    pages_freed: change.pages_before - change.pages_after,
  }
}

// The pages that a step's journal has to fit in.
fn step_room(current: Tree, file_pages: Int) -> Int {
  min(file_pages - current.page_count, max_step_pages)
}

// Does as much of the work as a journal of `room` pages is sure to cover, and writes nothing.
fn rehearse_step(
  edit current: Tree,
  room: Int,
  edit work: Work,
  edit deletion: Deletion,
) -> Change {
  proved require reservation.journal_overhead + reservation.removal_cost(current.height) <= room
  claim current.page_count <= (old current).page_count and current.height <= (old current).height
  claim if succeeds {
    result.pages_before == (old current).page_count
      and result.pages_after == current.page_count
      and result.fits_in(result.pages_before + room)
  }

  claim if succeeds { is_latest_rehearsal(result, current, work.unfinished) }

  claim if succeeds {
    deletion.keys_seen() + work.keys.size == (old deletion).keys_seen() + (old work).keys.size
  }

  claim if succeeds { work.follows(old work) }
  claim if succeeds {
    every key in deletion.missing { (old deletion).missing.has(key) or was_found(key, 0, false) }
  }

  claim if succeeds { are_failures_among(deletion.untouched, deletion.abandoned) }
  claim deletion.has_obstacles_of(old deletion)
  claim before Draft.remove(_, slot) { (old work).names(slot) }
  claim if succeeds and not (old work).is_done() { work.is_ahead_of(old work) }

  var rehearsal = Draft(current)
  while not work.is_done() and can_afford_removal(rehearsal.cost(), current.height, room) {
    decreases (work.keys.size, work.pieces_left())
    invariant reservation.journal_overhead + rehearsal.cost() <= room
    invariant work.follows(old work)
    invariant every key in deletion.missing {
      (old deletion).missing.has(key) or was_found(key, 0, false)
    }

    invariant are_failures_among(deletion.untouched, deletion.abandoned)
    invariant deletion.has_obstacles_of(old deletion)
    invariant rehearsal.tree.page_count == current.page_count
      and rehearsal.tree.height <= current.height
    invariant deletion.keys_seen() + work.keys.size
      == (old deletion).keys_seen() + (old work).keys.size
    invariant work.is_ahead_of(old work) or (rehearsal.cost() == 0 and work == old work)

    work.advance(edit rehearsal, edit deletion)
  }

  Outcome { tree: after, writes, .. } = rehearsal.finish()
  change = change_between(current, work.header(after), writes)
  current = after
  change
}
