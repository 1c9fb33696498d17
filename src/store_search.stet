// Finds how many records a batch has to evict. Only a rehearsal can tell what some records free,
// and there's no time for one at every count.
part of store

// Roughly how many pages and records `look_back` may rehearse in all. That takes a fraction of a
// second.
const look_back_effort = 20_000

// The batch may ask the disk for `room` pages, and needs `extra` if nothing is evicted.
type Need { start: Tree, edits: [Edit], extra: Int, room: Int }

fn Need.shortfall(self, evicted: [Listing]) -> Int {
  rehearse(@start, evicted, @edits).reservation.extra - @room
}

// Whether a rehearsal that evicted just these records needed more than the room.
spec fn Need.fell_short(self, records: [Listing]) -> Bool {
  any rehearse(_, evicted, _) returned plan {
    evicted == records and plan.reservation.total > resting_pages(@start) + @room
  }
}

// Whether a rehearsal of these records may remove this one.
spec fn Need.may_remove(self, key: [u8], records: [Listing]) -> Bool {
  is_named(key, @edits) or any record in records { record.key == key }
}

// Returns none if all the expendable records wouldn't be enough.
fn Need.choose_evictions(self, prefixes: [Prefix]) -> List<Listing>? {
  proved require @extra > @room
  claim if succeeds and result is some(chosen) {
    every record in chosen {
      has_prefix(record.key, prefixes) and not is_named(record.key, @edits)
    }
  }

  claim if succeeds and result is some(chosen) {
    chosen.size <= 1 or @fell_short(chosen[..chosen.size - 1])
  }

  claim before Draft.remove(_, slot) {
    is_named(slot.key, @edits) or has_prefix(slot.key, prefixes)
  }

  var queue = Queue(copy prefixes, spared: Set.of(@edits.map(step => copy step.key()[..])))
  var too_few = 0, shortfall = @extra - @room, bytes_per_page = page_size
  while shortfall > 0 {
    decreases (1 << 56) - queue.records.size
    invariant if shortfall > 0 {
      queue.records.is_empty() or @fell_short(queue.records)
    } else {
      too_few < queue.records.size and (too_few == 0 or @fell_short(queue.records[..too_few]))
    }

    too_few = queue.records.size
    queue.read_more(@start, shortfall * bytes_per_page)
    if queue.records.size == too_few { break }
    shortfall = @shortfall(queue.records)
    bytes_per_page *= 2  // Records that share their pages with spared ones may free very little.
  }

  records = queue.records
  if shortfall > 0 { return copy records[..try @look_back(records)] }
  enough = @bisect(records, too_few)
  copy records[..@look_back(records[..enough - 1]) else enough]
}

// All these records are enough. Returns a number of them that is too, when one fewer isn't.
fn Need.bisect(self, records: [Listing], known_too_few: Int) -> Int {
  proved require 0 <= known_too_few < records.size
  claim if succeeds { known_too_few < result <= records.size }
  claim if succeeds {
    result == known_too_few + 1 or @fell_short(records[..result - 1])
  }

  claim before Draft.remove(_, slot) { @may_remove(slot.key, records) }

  var too_few = known_too_few, enough = records.size
  while enough - too_few > 1 {
    // This needs no order among the counts, which don't always have one.
    invariant too_few == known_too_few or @fell_short(records[..too_few])

    count = (too_few + enough) / 2
    if @shortfall(records[..count]) > 0 { too_few = count } else { enough = count }
  }

  enough
}

// These records aren't enough, but fewer may be, since evicting one can move a split and so cost a
// page. Returns the least such number that it finds.
fn Need.look_back(self, records: [Listing]) -> Int? {
  claim if succeeds and result is some(count) {
    0 < count < records.size and (count == 1 or @fell_short(records[..count - 1]))
  }

  claim before Draft.remove(_, slot) { @may_remove(slot.key, records) }

  tries = look_back_effort / (@extra + @edits.size + records.size)
  var fewest: Int? = none
  for count in reverse 1..records.size {
    invariant if fewest is some(found) {
      count <= found < records.size and (found == count or @fell_short(records[..found - 1]))
    }

    if records.size - count > tries and fewest != count + 1 { break }
    if @shortfall(records[..count]) <= 0 { fewest = count }
  }

  fewest
}
