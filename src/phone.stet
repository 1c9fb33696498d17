// Runs the engine on a simulated phone, tells what happened, and checks the store's promises. It
// judges by what the disk saw and by a plain Map of the records, and not by what the engine says.
import random
import ./explain
import ./medium { Fault, Medium }
import ./node { Key }
import ./reading
import ./simulated_disk { SimulatedDisk }
import ./store { Edit }

pub data BrokenPromise { what: Text }

pub data Tally { accepted: Int = 0, refused: Int = 0, deletions: Int = 0, kills: Int = 0 }

type Records = Map<Key, List<u8>>

pub type Phone {
  capacity: Size,  // the pages that the store and other apps compete for
  disk: SimulatedDisk,
  records: Records = Map(),  // what the store should hold
  pub rng: random.Rng,
  pub story: List<Text> = [],
  pub readonly tally: Tally = Tally {},
}

// The capacity has to hold an empty store.
pub fn Phone.new(capacity: Size, seed: Int) -> Phone {
  pages = store.empty_file()
  Phone { capacity, disk: SimulatedDisk(pages, free: capacity - pages.size), rng: random.new(seed) }
}

// Other apps take or give back space, so that this many pages are free if the disk has them.
pub fn Phone.leave_free(edit self, pages: Size) {
  @disk.free = min(pages, @capacity - @disk.pages.size)
  @story.push(
    if @disk.free == 0 {
      "Other apps fill the disk."
    } else {
      "Other apps leave {explain.space(@disk.free)} free."
    }
  )
}

pub fn Phone.has(self, key: Key) -> Bool { @records.has(key) }

fn Phone.begin(edit self, action: Str) {
  @story.push("{action}, with {explain.pages(@disk.free)} free.")
  @disk.pages_reached = 0
}

fn Phone.tell(edit self, lines: [Text]) {
  for line in lines { @story.push("  {line}") }
}

fn promise(is_kept: Bool, what: Str) {
  if not is_kept { fail BrokenPromise { what } }
}

pub fn Phone.save(edit self, what: Str, edits: [Edit]) {
  @begin("Save {what}")
  before = copy @disk.pages
  verdict = with Medium = edit @disk { store.open().apply(copy edits) }
  @tell(explain.verdict(verdict))
  if verdict.is_accepted {
    (used, reserved) = (@disk.pages_reached, verdict.reservation.total)
    @tell([
      "measured: its writes reached {used} of the {explain.pages(reserved)} reserved in the file",
    ])
    promise(used <= reserved, "a batch used more than its reservation")
    @records = edited(@records, edits)
    @tally.accepted += 1
  } else {
    promise(@disk.pages == before, "a refused batch changed the file")
    @tally.refused += 1
  }

  promise(@read_records() == @records, "the store has the wrong records")
}

pub fn Phone.delete(edit self, what: Str, key: Key) {
  @begin("Delete {what}")
  size = @disk.pages.size
  deletion = with Medium = edit @disk { store.open().delete([key]) }
  @tell(explain.deletion(deletion))
  promise(@disk.pages_reached <= size, "a deletion wrote past the end of the file")
  @records = edited(@records, [:delete(key)])
  promise(@read_records() == @records, "the store has the wrong records")
  @tally.deletions += deletion.deleted
}

pub type Job = save(List<Edit>) | delete(Key)

// Returns false if the job was refused.
fn Job.run(self, edit disk: SimulatedDisk) -> Bool {
  with Medium = edit disk {
    match self {
      :save(edits) => store.open().apply(edits).is_accepted
      :delete(key) => store.open().delete([key]).steps.size > 0
    }
  }
}

// Kills the store partway through the job, fills the disk, and has the store recover.
pub fn Phone.kill_during(edit self, action: Str, job: Job) {
  @begin(action)
  @kill(job)
  @leave_free(0)
  @begin("Restart")
  recovered = explain.recovery(with Medium = edit @disk { store.open().recovery })
  @tell(if recovered.is_empty() { ["recovered: no page needed repair"] } else { recovered })

  edits: List<Edit> = match job {
    :save(batch) => batch
    :delete(key) => [:delete(key)]
  }

  found = @read_records()
  is_undone = found == @records
  promise(is_undone or found == edited(@records, edits), "a kill left an edit half made")
  @tell([
    "checked: the records are exactly as {if is_undone { "before" } else { "after" }} the edit",
  ])
  @records = found
  @tally.kills += 1
}

fn Phone.kill(edit self, job: Job) {
  // A run on a copy of the disk counts the job's operations. The later ones do the most harm, so
  // the kill leans toward those.
  var trial = copy @disk
  _ = job.run(edit trial)
  count = trial.changes_made - @disk.changes_made
  allowed = max(@rng.below(count), max(@rng.below(count), @rng.below(count)))

  @disk.changes_left = allowed
  _ = job.run(edit @disk) catch Fault(fault) {
    if not @disk.is_killed { fail fault }
  }

  is_power_cut = @rng.chance(0.5)
  if is_power_cut { @disk.cut_power(edit @rng) }
  @disk.restart()
  cause = if is_power_cut { "the battery dies" } else { "the store is killed" }
  @tell(["{cause} after {allowed} of {count} disk operations"])
}

fn edited(take records: Records, edits: [Edit]) -> Records {
  for step in edits {
    match step {
      :put(key, value) => records[key] = value
      :delete(key) => _ = records.swap_remove(key)
    }
  }

  records
}

fn Phone.read_records(edit self) -> Records {
  with Medium = edit @disk {
    _ = reading.check()
    var found = Records()
    for listed in reading.list("") {
      key = Key.of(listed.key) else fail BrokenPromise { what: "the store lists an invalid key" }
      found[key] = reading.get(key) else fail BrokenPromise { what: "a listed record is missing" }
    }

    found
  }
}
