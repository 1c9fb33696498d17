// Rehearses evictions and the batch that follows them, so that the batch can be accepted or refused
// before anything is evicted. What's committed later is these very changes.
part of store

// The changes are the evictions' steps, and then the batch. `tree` is what they leave.
type Plan { changes: List<Change>, tree: Tree, reservation: Reservation }
  claim not @changes.is_empty() and are_steps(@changes, @reservation.total)
  claim resting_pages(@tree) <= @reservation.total

// Whether each change starts from the tree that the one before leaves, and all fit in the file.
spec fn are_steps(changes: [Change], file_pages: Int) -> Bool {
  (every change in changes { change.fits_in(file_pages) })
    and every at in 1..changes.size { changes[at - 1].pages_after == changes[at].pages_before }
}

// Whether the plan starts from this tree's file at rest, and ends with the latest rehearsal.
spec fn Plan.is_for(self, start: Tree) -> Bool {
  @changes[0].pages_before == start.page_count
    and @reservation.extra == @reservation.total - resting_pages(start)
    and @reservation.extra >= 0
    and is_latest_rehearsal(@changes[@changes.size - 1], @tree, none)
}

fn Plan.commit(self) {
  claim before Medium.write(number, _) { number < @reservation.total }
  claim every Medium.write(number, _) returned _ { number < @reservation.total }
  claim before journal.commit(change, file_pages) {
    file_pages == @reservation.total
      and ((journal.commit never called and change == @changes[0])
        or (@changes.size > 1 and comes_next(change)))
  }

  claim every journal.commit(change, _) returned _ { @changes.has(change) }
  claim if succeeds { journal.is_settled() }
  claim if succeeds {
    last journal.commit(change, _) returned _ and change == @changes[@changes.size - 1]
  }

  for done, change in @changes {
    invariant if done == 0 {
      journal.commit never called and has_changed_nothing()
    } else {
      journal.is_settled()
        and last journal.commit(made, _) returned _
        and made == @changes[done - 1]
    }

    journal.commit(change, @reservation.total)
  }
}

fn rehearse(start: Tree, evicted: [Listing], edits: [Edit]) -> Plan {
  claim if succeeds { result.is_for(start) }

  // It removes nothing but pieces of these records, and of those that the edits name.
  claim before Draft.remove(_, slot) {
    is_named(slot.key, edits) or any record in evicted { record.key == slot.key }
  }

  var current = start
  preview = rehearse_evictions(edit current, evicted.map(record => Key(record.key)))
  outcome = with Medium = preview {
    var rehearsal = Draft(current)
    for step in edits { step.rehearse(edit rehearsal) }
    rehearsal.finish()
  }

  plan = plan_batch(current, outcome)
  var changes = take preview.changes
  changes.append(take plan.changes)
  Plan { changes, tree: plan.tree, reservation: plan.reservation.in_file_of(resting_pages(start)) }
}

// A batch that can't evict is only rehearsed once, so each edit's memory is freed as it goes.
fn rehearse_once(start: Tree, take edits: List<Edit>) -> Plan {
  claim if succeeds { result.is_for(start) and result.changes.size == 1 }
  claim before Draft.remove(_, slot) { is_named(slot.key, old edits) }

  var rehearsal = Draft(start)
  for step in take edits { step.rehearse(edit rehearsal) }
  plan_batch(start, rehearsal.finish())
}

fn Edit.rehearse(self, edit rehearsal: Draft) {
  claim before Draft.remove(_, slot) { slot.key == @key() }

  match self {
    :put(key, value) => rehearsal.put(key, value)
    :delete(key) => rehearsal.delete(key)
  }
}

fn plan_batch(before: Tree, take outcome: Outcome) -> Plan {
  proved require every write in outcome.writes {
    tree.first_page <= write.number < outcome.tree.page_count
  }

  Outcome { tree: after, writes, splits } = take outcome
  change = change_between(before, Header { tree: after }, writes)
  needed = reservation.reserve_for(change, before, after, splits)
  Plan { changes: [change], tree: after, reservation: needed }
}

// These are the steps that `delete` would take. They only count on the file's size at rest, so they
// work with no free disk, and a recovery can finish a record as it does for `delete`.
fn rehearse_evictions(edit current: Tree, keys: [Key]) -> Preview {
  claim if succeeds { result.leads(old current, current) }

  // Each record is removed from its first piece until there's no next one, and no other is touched.
  claim if succeeds { Draft.remove never failed and has_finished_each_record() }
  claim if succeeds {
    every key in keys { was_tried(key, 0) }
  }

  claim before Draft.remove(_, slot) {
    any key in keys { slot.key == key }
  }

  file_pages = resting_pages(current)
  var preview = Preview {}, work = Work { unfinished: none, keys }, deletion = Deletion {}
  while not work.is_done() {
    decreases (work.keys.size, work.pieces_left())
    invariant preview.leads(old current, current)
    invariant work.follows(Work { unfinished: none, keys })
    invariant are_failures_among(deletion.untouched, deletion.abandoned)

    room = step_room(current, file_pages)
    change = with Medium = preview { rehearse_step(edit current, room, edit work, edit deletion) }
    preview.add(change)
  }

  // These records could all be read a moment ago, so this damage is new.
  if deletion.first_obstacle() is some(obstacle) { fail obstacle.damage }
  preview
}

// Shows the file as some changes would leave it.
type Preview {
  changes: List<Change> = [],
  latest: Map<Int, (Int, Int)> = Map(),  // for each page, which change wrote it last, and where
}

// Whether its changes lead from one tree to the other, in the file that the first has at rest.
spec fn Preview.leads(self, from: Tree, to: Tree) -> Bool {
  are_steps(@changes, resting_pages(from))
    and resting_pages(to) <= resting_pages(from)
    and if @changes.is_empty() {
      to == from
    } else {
      @changes[0].pages_before == from.page_count
        and @changes[@changes.size - 1].pages_after == to.page_count
    }
}

fn Preview.add(edit self, take change: Change) {
  for at, write in change.writes { @latest[write.number] = (@changes.size, at) }
  @changes.push(change)
}

Preview is Medium {
  fn read(self, number: Int) -> List<u8>? {
    (change, at) = @latest.get(number) else return Medium.read(number)
    page.seal(number, @changes[change].writes[at].body)
  }

  forward page_count, free_pages, write, sync, grow, shrink
}
