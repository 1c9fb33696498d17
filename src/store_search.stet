// Finds how many records a batch has to evict. Only a rehearsal can tell whether some are enough,
// and there's no time for one at every count.
//
// A batch that fits after some records may not after more. Each page that's freed moves the file's
// last page, and if the batch frees that one too, it has another hole to fill and to journal. So
// the search works up from none, in strides that free no more than the batch is short of.
part of store

// Roughly how many pages and records `look_back` may rehearse in all. That takes a fraction of a
// second.
const look_back_effort = 20_000

// If this many guesses haven't found where the batch starts to fit, `narrow` goes on by halves.
const max_guesses = 6

// The batch may ask the disk for `room` pages, and needs `plain` if nothing is evicted.
type Need { start: Tree, edits: [Edit], plain: Reservation, room: Int }

// A rehearsal that evicted this many records, and so freed this many pages. Its shortfall is
// negative if the batch had pages to spare.
data Trial { count: Int, freed: Int, shortfall: Int }

fn Need.trial(self, evicted: [Listing], freed: Int) -> Trial {
  needed = rehearse(@start, evicted, @edits).reservation
  unused = if needed.extra > 0 { 0 } else { max(freed - needed.reused, 0) }
  Trial { count: evicted.size, freed, shortfall: needed.extra - @room - unused }
}

// Whether a rehearsal that evicted just these records needed more than the room.
spec fn Need.fell_short(self, records: [Listing]) -> Bool {
  any rehearse(_, evicted, _) returned plan {
    evicted == records and plan.reservation.total > resting_pages(@start) + @room
  }
}

// Whether a rehearsal of these records may remove this one.
spec fn Need.may_remove(self, key: [u8], records: [Listing]) -> Bool {
  is_named(key, @edits) or any record in records { record.key == key }
}

// The front of the order, and the pages that evicting it would free.
type Candidates {
  start: Tree,
  queue: Queue,
  removal: Draft,          // has removed the records that have been measured
  freed: List<Int> = [0],  // for each count of those
}

// Returns the first count that frees this many more pages than `from` does, or all the records if
// none does. It stops before a record that would free more than that, unless that's the next one.
fn Candidates.stride(edit self, from: Int, pages: Int) -> Int {
  claim @queue.records.starts_with(old @queue.records)
  claim @queue.prefixes == old @queue.prefixes and identical(@queue.spared, old @queue.spared)
  claim before Draft.remove(_, slot) { has_prefix(slot.key, old @queue.prefixes) }

  goal = @freed[from] + pages
  var count = from
  while @freed[count] < goal {
    decreases (1 << 56) - count

    if count == @queue.records.size { @queue.read_more(@start, (goal - @freed[count]) * page_size) }
    if count == @queue.records.size { break }
    if count == @freed.size - 1 {
      @removal.delete(Key(@queue.records[count].key))
      @freed.push(@removal.pages_freed())
    }

    if count > from and @freed[count + 1] > goal { break }
    count += 1
  }

  count
}

// Returns none if all the expendable records wouldn't be enough.
fn Need.choose_evictions(self, prefixes: [Prefix]) -> List<Listing>? {
  proved require @plain.extra > @room
  claim if succeeds and result is some(chosen) {
    every record in chosen {
      has_prefix(record.key, prefixes) and not is_named(record.key, @edits)
    }
  }

  claim if succeeds and result is some(chosen) {
    chosen.size <= 1 or @fell_short(chosen[..chosen.size - 1])
  }

  claim before Draft.remove(_, slot) {
    is_named(slot.key, @edits) or has_prefix(slot.key, prefixes)
  }

  queue = Queue(copy prefixes, spared: Set.of(@edits.map(step => copy step.key()[..])))
  var candidates = Candidates { start: @start, queue, removal: Draft(@start) }
  var too_few = Trial { count: 0, freed: 0, shortfall: @plain.extra - @room }, least_stride = 1
  loop {
    decreases (1 << 56) - too_few.count
    invariant too_few.count == 0 or @fell_short(candidates.queue.records[..too_few.count])

    count = candidates.stride(too_few.count, max(too_few.shortfall, least_stride))
    records = candidates.queue.records[..count]
    freed = candidates.freed[..count + 1]
    if count == too_few.count { return copy records[..try @look_back(records, freed)] }
    trial = @trial(records, freed[count])
    if trial.shortfall <= 0 {
      enough = @narrow(records, freed, too_few, trial)
      return copy records[..@look_back(records[..enough - 1], freed) else enough]
    }

    too_few = trial
    least_stride *= 2  // A batch can stay a few pages short for a long way.
  }
}

// Returns a count in this stride that's enough, when one fewer isn't.
fn Need.narrow(self, records: [Listing], freed: [Int], first: Trial, last: Trial) -> Int {
  proved require 0 <= first.count < last.count <= records.size
  claim if succeeds { first.count < result <= last.count }
  claim if succeeds {
    result == first.count + 1 or @fell_short(records[..result - 1])
  }

  claim before Draft.remove(_, slot) { @may_remove(slot.key, records) }

  var too_few = first, enough = last, tries = 0
  while enough.count - too_few.count > 1 {
    // This needs no order among the counts, which don't always have one.
    invariant too_few.count == first.count or @fell_short(records[..too_few.count])

    count = if tries < max_guesses and too_few.freed < enough.freed {
      guess_between(too_few, enough, freed)
    } else {
      (too_few.count + enough.count) / 2
    }

    trial = @trial(records[..count], freed[count])
    if trial.shortfall > 0 { too_few = trial } else { enough = trial }
    tries += 1
  }

  enough.count
}

// Guesses that just the pages to spare weren't needed. If that's known to be too few, it goes by
// how much each page between these two has helped.
fn guess_between(too_few: Trial, enough: Trial, freed: [Int]) -> Int {
  var goal = enough.freed + enough.shortfall
  if goal <= too_few.freed {
    gain = too_few.shortfall - enough.shortfall
    goal = too_few.freed + ((enough.freed - too_few.freed) * too_few.shortfall).ceil_div(gain)
  }

  freed.partition_point(pages => pages < goal).clamp(too_few.count + 1, enough.count - 1)
}

// These records aren't enough, but fewer may be, since evicting one can move a split and so cost a
// page. Returns the least such number that it finds.
fn Need.look_back(self, records: [Listing], freed: [Int]) -> Int? {
  claim if succeeds and result is some(count) {
    0 < count < records.size and (count == 1 or @fell_short(records[..count - 1]))
  }

  claim before Draft.remove(_, slot) { @may_remove(slot.key, records) }

  // A rehearsal goes through each page that it frees, as well as each one that it needs.
  pages = @plain.extra + max(-@plain.tree_growth, 0) + freed[records.size]
  tries = look_back_effort / (pages + @edits.size + records.size)
  var fewest: Int? = none
  for count in reverse 1..records.size {
    invariant if fewest is some(found) {
      count <= found < records.size and (found == count or @fell_short(records[..found - 1]))
    }

    if records.size - count > tries and fewest != count + 1 { break }
    if @trial(records[..count], freed[count]).shortfall <= 0 { fewest = count }
  }

  fewest
}
