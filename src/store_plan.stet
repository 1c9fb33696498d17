// Rehearses evictions and the batch that follows them, so that the batch can be accepted or refused
// before anything is evicted. What's committed later is these very changes.
part of store

// The changes are the evictions' steps, and then the batch. `tree` is what they leave.
type Plan { changes: List<Change>, tree: Tree, reservation: Reservation }

fn rehearse(start: Tree, evicted: [Listing], edits: [Edit]) -> Plan {
  var current = start
  preview = rehearse_evictions(edit current, evicted.map(record => Key(record.key)))
  Outcome { tree: after, writes, splits } = with Medium = preview { rehearse_edits(current, edits) }
  change = change_between(current, Header { tree: after }, writes)
  needed = reservation.reserve_for(change, current, after, splits)

  var changes = take preview.changes
  changes.push(change)
  Plan { changes, tree: after, reservation: needed.in_file_of(resting_pages(start)) }
}

fn rehearse_edits(start: Tree, edits: [Edit]) -> Outcome {
  var rehearsal = Draft(start)
  for step in edits {
    match step {
      :put(key, value) => rehearsal.put(key, value)
      :delete(key) => rehearsal.delete(key)
    }
  }

  rehearsal.finish()
}

// These are the steps that `delete` would take. They only count on the file's size at rest, so they
// work with no free disk, and a recovery can finish a record as it does for `delete`.
fn rehearse_evictions(edit current: Tree, keys: [Key]) -> Preview {
  file_pages = resting_pages(current)
  var preview = Preview {}, work = Work { deleting: none, keys }, deletion = Deletion {}
  while not work.is_done() {
    decreases (work.keys.size, work.pieces_left())

    room = step_room(current, file_pages)
    change = with Medium = preview { rehearse_step(edit current, room, edit work, edit deletion) }
    preview.add(change)
  }

  // These records could all be read a moment ago, so this damage is new.
  if deletion.first_obstacle() is some(obstacle) { fail obstacle.damage }
  preview
}

// Shows the file as some changes would leave it.
type Preview {
  changes: List<Change> = [],
  latest: Map<Int, (Int, Int)> = Map(),  // for each page, which change wrote it last, and where
}

fn Preview.add(edit self, take change: Change) {
  for at, write in change.writes { @latest[write.number] = (@changes.size, at) }
  @changes.push(change)
}

Preview is Medium {
  fn read(self, number: Int) -> List<u8>? {
    (change, at) = @latest.get(number) else return Medium.read(number)
    page.seal(number, @changes[change].writes[at].body)
  }

  forward page_count, free_pages, write, sync, grow, shrink
}
