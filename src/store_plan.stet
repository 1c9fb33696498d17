// Rehearses evictions and the batch that follows them, so that the batch can be accepted or refused
// before anything is evicted. What's committed later is these very changes.
part of store

// The changes are the evictions' steps, and then the batch. `tree` is what they leave.
type Plan { changes: List<Change>, tree: Tree, reservation: Reservation }

fn rehearse(start: Tree, evicted: [Listing], edits: [Edit]) -> Plan {
  var current = start
  preview = rehearse_evictions(edit current, evicted.map(record => Key(record.key)))
  outcome = with Medium = preview {
    var rehearsal = Draft(current)
    for step in edits { step.rehearse(edit rehearsal) }
    rehearsal.finish()
  }

  plan = plan_batch(current, outcome)
  var changes = take preview.changes
  changes.append(take plan.changes)
  Plan { changes, tree: plan.tree, reservation: plan.reservation.in_file_of(resting_pages(start)) }
}

// A batch that can't evict is only rehearsed once, so each edit's memory is freed as it goes.
fn rehearse_once(start: Tree, take edits: List<Edit>) -> Plan {
  var rehearsal = Draft(start)
  for step in take edits { step.rehearse(edit rehearsal) }
  plan_batch(start, rehearsal.finish())
}

fn Edit.rehearse(self, edit rehearsal: Draft) {
  match self {
    :put(key, value) => rehearsal.put(key, value)
    :delete(key) => rehearsal.delete(key)
  }
}

fn plan_batch(before: Tree, take outcome: Outcome) -> Plan {
  Outcome { tree: after, writes, splits } = take outcome
  change = change_between(before, Header { tree: after }, writes)
  needed = reservation.reserve_for(change, before, after, splits)
  Plan { changes: [change], tree: after, reservation: needed }
}

// These are the steps that `delete` would take. They only count on the file's size at rest, so they
// work with no free disk, and a recovery can finish a record as it does for `delete`.
fn rehearse_evictions(edit current: Tree, keys: [Key]) -> Preview {
  file_pages = resting_pages(current)
  var preview = Preview {}, work = Work { deleting: none, keys }, deletion = Deletion {}
  while not work.is_done() {
    decreases (work.keys.size, work.pieces_left())

    room = step_room(current, file_pages)
    change = with Medium = preview { rehearse_step(edit current, room, edit work, edit deletion) }
    preview.add(change)
  }

  // These records could all be read a moment ago, so this damage is new.
  if deletion.first_obstacle() is some(obstacle) { fail obstacle.damage }
  preview
}

// Shows the file as some changes would leave it.
type Preview {
  changes: List<Change> = [],
  latest: Map<Int, (Int, Int)> = Map(),  // for each page, which change wrote it last, and where
}

fn Preview.add(edit self, take change: Change) {
  for at, write in change.writes { @latest[write.number] = (@changes.size, at) }
  @changes.push(change)
}

Preview is Medium {
  fn read(self, number: Int) -> List<u8>? {
    (change, at) = @latest.get(number) else return Medium.read(number)
    page.seal(number, @changes[change].writes[at].body)
  }

  forward page_count, free_pages, write, sync, grow, shrink
}
