// Runs the engine on a simulated phone, tells what happened, and checks the store's promises. It
// judges by what the disk saw and by a plain Map of the records, and not by what the engine says.
import random
import ./expendable { Prefix }
import ./explain
import ./medium { Fault, Medium }
import ./node { Key }
import ./reading
import ./simulated_disk { SimulatedDisk }
import ./store { Edit, Terms, Verdict }

pub data BrokenPromise { what: Text }

pub data Tally { accepted: Int = 0, refused: Int = 0, deletions: Int = 0, kills: Int = 0 }

type Records = Map<Key, List<u8>>

pub type Phone {
  capacity: Size,  // the pages that the store and other apps compete for
  disk: SimulatedDisk,
  records: Records = Map(),  // what the store should hold
  pub rng: random.Rng,
  pub story: List<Text> = [],
  pub readonly tally: Tally = Tally {},
}

// The capacity has to hold an empty store.
pub fn Phone.new(capacity: Size, seed: Int) -> Phone {
  pages = store.empty_file()
  Phone { capacity, disk: SimulatedDisk(pages, free: capacity - pages.size), rng: random.new(seed) }
}

// Other apps take or give back space, so that this many pages are free if the disk has them.
pub fn Phone.leave_free(edit self, pages: Size) {
  @disk.free = min(pages, @capacity - @disk.pages.size)
  @story.push(
    if @disk.free == 0 {
      "Other apps fill the disk."
    } else {
      "Other apps leave {explain.space(@disk.free)} free."
    }
  )
}

pub fn Phone.has(self, key: Key) -> Bool { @records.has(key) }

fn Phone.begin(edit self, action: Str) {
  @story.push("{action}, with {explain.pages(@disk.free)} free.")
  @disk.pages_reached = 0
}

fn Phone.tell(edit self, lines: [Text]) {
  for line in lines { @story.push("  {line}") }
}

fn promise(is_kept: Bool, what: Str) {
  if not is_kept { fail BrokenPromise { what } }
}

// The batch may evict records that have the prefix.
pub fn Phone.save(edit self, what: Str, edits: [Edit], prefix: Prefix? = none) {
  @begin("Save {what}")
  (before, free) = (copy @disk.pages, @disk.free)
  opened = with Medium = edit @disk { store.open() }
  @disk.is_contested = prefix is not none
  verdict = with Medium = edit @disk { opened.apply(copy edits, terms_for(prefix)) }
  @disk.is_contested = false
  @tell(explain.verdict(verdict))
  if prefix is not none {
    @check_evictions(SimulatedDisk(before, free), edits, @expendable(prefix, edits), verdict)
  }

  if verdict.is_accepted() {
    (used, reserved) = (@disk.pages_reached, verdict.reservation.total)
    @tell([
      "measured: its writes reached {used} of the {explain.pages(reserved)} reserved in the file",
    ])
    promise(used <= reserved, "a batch used more than its reservation")
    @records = edited(without(@records, evicted_keys(verdict)), edits)
    @tally.accepted += 1
  } else {
    promise(@disk.pages == before, "a refused batch changed the file")
    @tally.refused += 1
  }

  promise(@read_records() == @records, "the store has the wrong records")
}

fn terms_for(prefix: Prefix?) -> Terms {
  if prefix is some(given) { Terms { expendable: [given] } } else { Terms {} }
}

fn evicted_keys(verdict: Verdict) -> List<Key> { verdict.evicted().map(record => Key(record.key)) }

// The records that a batch may evict, in order.
fn Phone.expendable(self, prefix: Prefix?, edits: [Edit]) -> List<Key> {
  given = prefix else return []
  @records.keys()
    .filter(key => key.starts_with(given) and not edits.any(step => step.key() == key))
    .sorted()
}

// It judges what was needed by trying a `delete` and then a plain batch on the disk as it was.
fn Phone.check_evictions(
  edit self,
  take trial: SimulatedDisk,
  edits: [Edit],
  order: [Key],
  verdict: Verdict,
) {
  evicted = evicted_keys(verdict)
  promise(order.starts_with(evicted), "a batch evicted the wrong records")
  if verdict.is_accepted() and evicted.is_empty() { return }

  too_few = if verdict.is_accepted() { evicted[..evicted.size - 1] } else { order }
  with Medium = edit trial {
    _ = store.open().delete(too_few)
    promise(
      not store.open().apply(copy edits).is_accepted(),
      "a batch misjudged what it had to evict",
    )
  }

  tried = if verdict.is_accepted() { "one record fewer" } else { "every expendable record" }
  @tell(["checked: it doesn't fit after deleting {tried}"])
}

pub fn Phone.delete(edit self, what: Str, keys: [Key]) {
  @begin("Delete {what}")
  size = @disk.pages.size
  deletion = with Medium = edit @disk { store.open().delete(keys) }
  @tell(explain.deletion(deletion))
  promise(@disk.pages_reached <= size, "a deletion wrote past the end of the file")
  @records = without(@records, keys)
  promise(@read_records() == @records, "the store has the wrong records")
  @tally.deletions += deletion.deleted
}

pub type Job = save(List<Edit>) | evict(List<Edit>, Prefix) | delete(Key)

// Returns the records that it evicted.
fn Job.run(self, edit disk: SimulatedDisk) -> List<Key> {
  with Medium = edit disk {
    match self {
      :save(edits) => evicted_keys(store.open().apply(edits))
      :evict(edits, prefix) => evicted_keys(store.open().apply(edits, terms_for(prefix)))
      :delete(key) => {
        _ = store.open().delete([key])
        []
      }
    }
  }
}

// Kills the store partway through the job, fills the disk, and has the store recover.
pub fn Phone.kill_during(edit self, action: Str, job: Job) {
  @begin(action)
  planned = @kill(job)
  @leave_free(0)
  @begin("Restart")
  recovered = explain.recovery(with Medium = edit @disk { store.open().recovery })
  @tell(if recovered.is_empty() { ["recovered: no page needed repair"] } else { recovered })

  edits: List<Edit> = match job {
    :save(batch) | :evict(batch, _) => batch
    :delete(key) => [:delete(key)]
  }

  order = if job is :evict(_, prefix) { @expendable(prefix, edits) } else { [] }
  promise(order.starts_with(planned), "a batch evicted the wrong records")
  found = @read_records()
  gone = planned.count(key => not found.has(key))
  is_undone = found == without(@records, planned[..gone])
  promise(
    is_undone or found == edited(without(@records, planned), edits),
    "a kill left an edit half made",
  )
  state = "the records are exactly as {if is_undone { "before" } else { "after" }} the edit"
  evictions = if planned.is_empty() { "" } else { ", with {gone} of {planned.size} evictions done" }
  @tell(["checked: {state}{evictions}"])
  @records = found
  @tally.kills += 1
}

// Returns the records that the job would have evicted.
fn Phone.kill(edit self, job: Job) -> List<Key> {
  // A run on a copy of the disk counts the job's operations. The later ones do the most harm, so
  // the kill leans toward those.
  var trial = copy @disk
  planned = job.run(edit trial)
  count = trial.changes_made - @disk.changes_made
  allowed = max(@rng.below(count), max(@rng.below(count), @rng.below(count)))

  @disk.changes_left = allowed
  _ = job.run(edit @disk) catch Fault(fault) {
    if not @disk.is_killed { fail fault }
  }

  is_power_cut = @rng.chance(0.5)
  if is_power_cut { @disk.cut_power(edit @rng) }
  @disk.restart()
  cause = if is_power_cut { "the battery dies" } else { "the store is killed" }
  @tell(["{cause} after {allowed} of {count} disk operations"])
  planned
}

fn without(take records: Records, keys: [Key]) -> Records {
  edited(records, keys.map(key => Edit.delete(key)))
}

fn edited(take records: Records, edits: [Edit]) -> Records {
  for step in edits {
    match step {
      :put(key, value) => records[key] = value
      :delete(key) => _ = records.swap_remove(key)
    }
  }

  records
}

fn Phone.read_records(edit self) -> Records {
  with Medium = edit @disk {
    _ = reading.check()
    var found = Records()
    for listed in reading.list("") {
      key = Key.of(listed.key) else fail BrokenPromise { what: "the store lists an invalid key" }
      found[key] = reading.get(key) else fail BrokenPromise { what: "a listed record is missing" }
    }

    found
  }
}
