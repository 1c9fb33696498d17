// Finds how many records a batch has to evict. Only a rehearsal can tell whether some are enough,
// and there's no time for one at every count.
//
// A batch that fits after some records may not after more. Each page that's freed moves the file's
// last page, and if the batch frees that one too, it has another hole to fill and to journal. So
// the search works up from none, in strides that free no more than the batch is short of.
part of store

// Roughly how many pages and records `look_back` may rehearse in all. That takes a fraction of a
// second.
const look_back_effort = 20_000

// The batch may ask the disk for `room` pages, and needs `extra` if nothing is evicted.
type Need { start: Tree, edits: [Edit], extra: Int, room: Int }

fn Need.shortfall(self, evicted: [Listing]) -> Int {
  rehearse(@start, evicted, @edits).reservation.extra - @room
}

// Whether a rehearsal that evicted just these records needed more than the room.
spec fn Need.fell_short(self, records: [Listing]) -> Bool {
  any rehearse(_, evicted, _) returned plan {
    evicted == records and plan.reservation.total > resting_pages(@start) + @room
  }
}

// Whether a rehearsal of these records may remove this one.
spec fn Need.may_remove(self, key: [u8], records: [Listing]) -> Bool {
  is_named(key, @edits) or any record in records { record.key == key }
}

// The front of the order, and the pages that evicting it would free.
type Candidates {
  start: Tree,
  queue: Queue,
  removal: Draft,          // has removed the records that have been measured
  freed: List<Int> = [0],  // for each count of those
}

// Returns the first count that frees this many more pages than `from` does, or all the records if
// none does. It stops before a record that would free more than that, unless that's the next one.
fn Candidates.stride(edit self, from: Int, pages: Int) -> Int {
  claim @queue.records.starts_with(old @queue.records)
  claim @queue.prefixes == old @queue.prefixes and identical(@queue.spared, old @queue.spared)
  claim before Draft.remove(_, slot) { has_prefix(slot.key, old @queue.prefixes) }

  goal = @freed[from] + pages
  var count = from
  while @freed[count] < goal {
    decreases (1 << 56) - count

    if count == @queue.records.size { @queue.read_more(@start, (goal - @freed[count]) * page_size) }
    if count == @queue.records.size { break }
    if count == @freed.size - 1 {
      @removal.delete(Key(@queue.records[count].key))
      @freed.push(@removal.pages_freed())
    }

    if count > from and @freed[count + 1] > goal { break }
    count += 1
  }

  count
}

// Returns none if all the expendable records wouldn't be enough.
fn Need.choose_evictions(self, prefixes: [Prefix]) -> List<Listing>? {
  proved require @extra > @room
  claim if succeeds and result is some(chosen) {
    every record in chosen {
      has_prefix(record.key, prefixes) and not is_named(record.key, @edits)
    }
  }

  claim if succeeds and result is some(chosen) {
    chosen.size <= 1 or @fell_short(chosen[..chosen.size - 1])
  }

  claim before Draft.remove(_, slot) {
    is_named(slot.key, @edits) or has_prefix(slot.key, prefixes)
  }

  queue = Queue(copy prefixes, spared: Set.of(@edits.map(step => copy step.key()[..])))
  var candidates = Candidates { start: @start, queue, removal: Draft(@start) }
  var too_few = 0, shortfall = @extra - @room, least_stride = 1
  loop {
    decreases (1 << 56) - too_few
    invariant too_few == 0 or @fell_short(candidates.queue.records[..too_few])

    count = candidates.stride(too_few, max(shortfall, least_stride))
    records = candidates.queue.records[..count]
    if count == too_few { return copy records[..try @look_back(records)] }
    shortfall = @shortfall(records)
    if shortfall <= 0 {
      enough = @bisect(records, too_few)
      return copy records[..@look_back(records[..enough - 1]) else enough]
    }

    too_few = count
    least_stride *= 2  // A batch can stay a few pages short for a long way.
  }
}

// All these records are enough. Returns a number of them that is too, when one fewer isn't.
fn Need.bisect(self, records: [Listing], known_too_few: Int) -> Int {
  proved require 0 <= known_too_few < records.size
  claim if succeeds { known_too_few < result <= records.size }
  claim if succeeds {
    result == known_too_few + 1 or @fell_short(records[..result - 1])
  }

  claim before Draft.remove(_, slot) { @may_remove(slot.key, records) }

  var too_few = known_too_few, enough = records.size
  while enough - too_few > 1 {
    // This needs no order among the counts, which don't always have one.
    invariant too_few == known_too_few or @fell_short(records[..too_few])

    count = (too_few + enough) / 2
    if @shortfall(records[..count]) > 0 { too_few = count } else { enough = count }
  }

  enough
}

// These records aren't enough, but fewer may be, since evicting one can move a split and so cost a
// page. Returns the least such number that it finds.
fn Need.look_back(self, records: [Listing]) -> Int? {
  claim if succeeds and result is some(count) {
    0 < count < records.size and (count == 1 or @fell_short(records[..count - 1]))
  }

  claim before Draft.remove(_, slot) { @may_remove(slot.key, records) }

  tries = look_back_effort / (@extra + @edits.size + records.size)
  var fewest: Int? = none
  for count in reverse 1..records.size {
    invariant if fewest is some(found) {
      count <= found < records.size and (found == count or @fell_short(records[..found - 1]))
    }

    if records.size - count > tries and fewest != count + 1 { break }
    if @shortfall(records[..count]) <= 0 { fewest = count }
  }

  fewest
}
