// These tests run the real file's layer on a fake disk, whose calls they can fail one by one.
import random
import system { FakeDisk, FsError }
import ./faulty_disks { BadSectors }
import ./journal
import ./node { Key }
import ./page { Damaged }
import ./plain_model { Records, after }
import ./reading
import ./sample_stores { killed_after, killed_when, make, page_of_b, roomy_disk, store_of_a_b_z }
import ./samples
import ./simulated_disk { SimulatedDisk }
import ./store { Edit }

with Fs, Disk, FileInfo, FileControl = FakeDisk.new()

fn page_of(byte: u8) -> List<u8> { List.filled(page_size, byte) }

fn first_pages() -> List<List<u8>> { [page_of(1), page_of(2)] }

fn new_file() -> StoreFile {
  create("s", first_pages())
  open_to_edit("s")
}

fn bytes_after_power_cut() -> List<u8> {
  Disk.restart(0)  // This loses all that wasn't synced.
  io.read("s")
}

// A disk can report an error at either call.
type FailingCall = write | sync

fn fail_next(call: FailingCall, reason: FsError) {
  match call {
    :write => Disk.write_at.answer_next(:failed(reason))
    :sync => Disk.sync.answer_next(:failed(reason))
  }
}

test "the space that a file grows by is filled, and survives a power cut" {
  added = each(1, pages_per_write - 1, pages_per_write, pages_per_write + 1, 3 * pages_per_write)
  with Medium = new_file() {
    Fs.free_bytes = added * page_size
    expect Medium.free_pages() == added
    expect Medium.grow(2 + added)
    expect Medium.page_count() == 2 + added and Medium.free_pages() == 0
  }

  expect bytes_after_power_cut()
    == (first_pages() + List.filled(added, medium.spare_page())).join([])
}

test "a disk that's one byte short gets all its space back" {
  free = 100 * page_size - 1
  with Medium = new_file() {
    Fs.free_bytes = free
    expect Medium.free_pages() == 99
    expect not Medium.grow(102)
  }

  expect Fs.free_bytes == free
  expect bytes_after_power_cut() == first_pages().join([])
}

test "a disk that says it's full, even as late as the sync, leaves the file as it was" {
  with Medium = new_file() {
    fail_next(each(FailingCall.all), each(:full, :too_large))
    expect not Medium.grow(5)
    expect Medium.page_count() == 2
  }

  expect bytes_after_power_cut() == first_pages().join([])
}

test "a failing disk isn't taken for a full one" {
  with Medium = new_file() {
    fail_next(each(FailingCall.all), each(:other, :read_only, :denied, :busy, :missing))
    expect Medium.grow(5) fails Fault { .. }
  }

  expect bytes_after_power_cut() == first_pages().join([])
}

test "it's no refusal if the file can't be put back as it was" with Medium = new_file() {
  fail_next(:sync, :full)
  Disk.truncate_and_reopen.answer_next(:failed(each(:full, :other)))
  expect Medium.grow(5) fails Fault { .. }
}

test "a disk that doesn't say what's free can still give space" with Medium = new_file() {
  Disk.free_space.answer_next(:failed(:unsupported))
  expect Medium.free_pages() is none
  expect Medium.grow(3)
}

test "a read that fails isn't taken for the end of the file" with Medium = new_file() {
  expect Medium.read(1) == page_of(2) and Medium.read(2) is none
  for _ in 0..read_tries { Disk.read_at.answer_next(:failed(:other)) }
  expect Medium.read(1) fails Damaged { page: 1, problem: :unreadable }
  for _ in 0..read_tries { Disk.read_at.answer_next(:failed(:denied)) }
  expect Medium.read(1) fails Fault { .. }
}

test "shrinking cuts off a torn page, and never makes the file longer" {
  create("s", first_pages() + [[3]])
  with Medium = open_to_edit("s") {
    expect Medium.page_count() == 2
    Medium.shrink(3)
    expect io.read("s").size == 2 * page_size + 1
    Medium.shrink(2)
    expect io.read("s") == first_pages().join([])
  }
}

fn put(value: [u8]) -> Bool {
  with Medium = open_to_edit("s") {
    store.open().apply([:put(samples.key(1), copy value)]).is_accepted()
  }
}

fn recover() {
  with Medium = open_to_edit("s") { _ = store.open() }
}

// Tries a put on a disk that `break_disk` has set to fail, and cuts the power at each point of the
// recovery. What a failed sync lost still reads back until then.
fn check_failed_put(break_disk: fn()) {
  (older, newer) = (samples.value(5000), samples.value(9000, seed: 1))
  create("s", store.empty_file())
  expect put(older)
  break_disk()
  expect put(newer) fails Fault { .. }

  Disk.syncs_before_failure = none
  Disk.power_loss_after = each(0..10)
  recover() catch _ {}  // Every call fails once the power is off.
  Disk.restart(each(0..4))
  recover()
  with Medium = open_to_read("s") {
    expect reading.check().records == 1
    found = reading.get(samples.key(1))
    expect found == older or found == newer
  }
}

test "a put is all or nothing if one write or sync fails, and then the power does" {
  Disk.garbles_torn_writes = true
  check_failed_put(() => Disk.failing_changes = [each(0..21)])
}

test "a put is all or nothing if syncs keep failing, and then the power does" {
  Disk.garbles_torn_writes = each(false, true)
  check_failed_put(() => Disk.syncs_before_failure = each(0..6))
}

// Stops a run after this many writes and syncs, as a kill does.
type Mortal { changes_left: Int }

fn Mortal.begin_change(edit self) {
  if @changes_left == 0 { fail Fault { message: "killed" } }
  @changes_left -= 1
}

Mortal is Medium {
  fn write(edit self, number: Int, bytes: [u8]) {
    @begin_change()
    Medium.write(number, bytes)
  }

  fn sync(edit self) {
    @begin_change()
    Medium.sync()
  }

  forward page_count, free_pages, read, grow, shrink
}

type Mishap = kill | failed_sync | power_cut

// Recovers, saves the value if there is one, and meets a mishap at some point of that.
fn run_with_mishap(value: List<u8>?, edit rng: random.Rng) {
  mishap = Mishap.all[rng.below(3)]
  point = rng.below(if value is none { 10 } else { 20 })
  if mishap == :failed_sync { Disk.syncs_before_failure = point / 3 }
  if mishap == :power_cut { Disk.power_loss_after = point }
  {
    with Medium = open_to_edit("s") {
      with Medium = Mortal { changes_left: if mishap == :kill { point } else { 1000 } } {
        opened = store.open()
        if value is some(bytes) { _ = opened.apply([:put(samples.key(1), bytes)]) }
      }
    }
  } catch _ {}

  Disk.syncs_before_failure = none
  if mishap == :power_cut { Disk.restart(rng.below(1000)) }
}

test "a put is all or nothing through any chain of kills, failed syncs and power cuts" (seed: u32) {
  var rng = random.new(seed)
  (older, newer) = (samples.value(5000), samples.value(9000, seed: 1))
  Disk.garbles_torn_writes = true
  for _ in 0..20 {
    create("s", store.empty_file())
    expect put(older)
    run_with_mishap(newer, edit rng)
    for _ in 0..rng.between(1, 4) { run_with_mishap(none, edit rng) }

    Disk.restart(rng.below(1000))
    recover()
    with Medium = open_to_read("s") {
      found = reading.get(samples.key(1))
      expect reading.check().records == 1 and (found == older or found == newer)
    }

    io.remove("s")
  }
}

test "a recovery gives back space that was never confirmed, though its sync finds the disk full" {
  create("s", store.empty_file())
  expect put("saved")
  before = io.read("s")
  io.open_to_write("s").add(medium.spare_page())  // This is what a kill during `fill` leaves.
  Fs.free_bytes = 0
  fail_next(:sync, :full)
  recover()
  expect io.read("s") == before
}

test "a recovery doesn't hide a failing disk, or one that stays full" {
  create("s", store.empty_file())
  reason: FsError = each(:other, :full)
  fail_next(:sync, reason)
  if reason == :full { fail_next(:sync, reason) }
  expect recover() fails Fault { .. }
}

test "a recovery from a kill anywhere works, even if its first sync finds the disk full" {
  (older, newer) = (samples.value(5000), samples.value(30_000, seed: 1))
  stop = each(0..=33)
  start = roomy_disk([:put(samples.key(1), older)])
  killed = killed_after(stop, start, [:put(samples.key(1), newer)])
  expect killed.is_killed == (stop < 33)  // So the kills cover the whole put.
  create("s", killed.pages)
  found = with Medium = open_to_read("s") { reading.get(samples.key(1)) }
  expect found == older or found == newer
  Fs.free_bytes = 0
  fail_next(:sync, :full)
  recover()

  Disk.restart(0)
  with Medium = open_to_read("s") {
    expect reading.check().records == 1 and reading.get(samples.key(1)) == found
  }
}

// Has the disk fail each read of these pages, until they're written again.
fn bad_sectors(take pages: Set<Int>) -> BadSectors {
  BadSectors { pages, layer: :system_calls(read_tries), is_mended_by_write: true }
}

test "edits go on after a deletion meets a page that can't be read" {
  (a, b, z) = (Key(['a']), Key(['b']), Key(['z']))
  create("s", store_of_a_b_z())
  with Medium = open_to_edit("s") {
    Fs.free_bytes = 0
    with Medium = bad_sectors(Set.of([page_of_b])) {
      expect reading.get(b) fails Damaged { page: page_of_b, .. }
      expect store.open().delete([a]).first_obstacle() is none
      expect store.open().apply([:put(z, samples.value(1))]).is_accepted()
      expect store.open().delete([z]).deleted == 1
      expect store.open().recovery.steps.is_empty()
      expect reading.get(b) fails Damaged { page: page_of_b, .. }
      expect reading.get(a) is none
    }
  }
}

// Long keys make a tall tree out of these few records.
fn names() -> List<Key> { List.filled_by(6, id => samples.key(id, :longest)) }

fn random_value(edit rng: random.Rng) -> List<u8> {
  rng.bytes(rng.below([10, 4000, 30_000][rng.below(3)]))
}

// A deletion, a put that may be a swap, or a batch of two puts.
fn random_edits(edit rng: random.Rng) -> List<Edit> {
  var keys = names()
  rng.shuffle(edit keys)
  if rng.chance(0.4) { return [:delete(keys[0])] }
  keys[..rng.between(1, 2)].map(name => Edit.put(name, random_value(edit rng)))
}

// The pages of a store that has every name, and whose last edit may have been killed.
fn random_store(edit rng: random.Rng) -> List<List<u8>> {
  var disk = SimulatedDisk(store.empty_file(), free: 1000)
  for name in names() {
    with Medium = edit disk { expect make([:put(name, random_value(edit rng))]) }
  }

  changes = Size(rng.below(60))
  killed_after(changes, disk, random_edits(edit rng)).pages
}

// Makes some edits, and tells how each one ended and what every record was before it.
fn story(seed: u32) -> List<Text> {
  var rng = random.new(seed), told = List<Text>()
  for _ in 0..4 {
    for name in names() {
      told.push("{reading.get(name)?.size else -1}" catch Damaged(damage) { "page {damage.page}" })
    }

    edits = random_edits(edit rng)
    limit = if rng.chance(0.5) { some(0) } else { none }
    told.push("{make(edits, limit)}" catch Damaged(damage) { "page {damage.page}" })
  }

  told + ["{Medium.page_count()} pages"]
}

test "a page that can't be read does just what one with a flipped bit does" (seed: u32) {
  var rng = random.new(seed)
  pages = random_store(edit rng)
  for number in [0, pages.size - 1, rng.below(pages.size), rng.below(pages.size)] {
    var flipped = copy pages
    flipped[number][100] ^= 1
    expected = with Medium = SimulatedDisk(flipped, free: 1000) { story(seed) }

    create("s", pages)
    with Medium = open_to_edit("s") {
      with Medium = bad_sectors(Set.of([number])) { expect story(seed) == expected }
    }

    io.remove("s")
  }
}

// Has the disk fail the first try at every read.
type Hesitant {}

Hesitant is Medium {
  fn read(self, number: Int) -> List<u8>? {
    Disk.read_at.answer_next(:failed(:other))
    Medium.read(number)
  }

  forward page_count, free_pages, write, sync, grow, shrink
}

test "reads that fail once change nothing" (seed: u32) {
  var rng = random.new(seed)
  pages = random_store(edit rng)
  create("s", pages)
  create("t", pages)
  expected = with Medium = open_to_edit("s") { story(seed) }
  with Medium = open_to_edit("t") {
    with Medium = Hesitant {} { expect story(seed) == expected }
  }

  expect io.read("t") == io.read("s")
}

// These may be both markers, or the tree's last pages, which are the next to move.
fn random_bad_sectors(edit rng: random.Rng) -> BadSectors {
  size = Medium.page_count()
  var pages = Set.of(List.filled_by(rng.below(3), _ => rng.below(size)))
  for marker in [0, size - 1] {
    if rng.chance(0.2) { pages.add(marker) }
  }

  if rng.chance(0.5) {
    for number in max(size - 35, 2)..size - 1 {
      if rng.chance(0.6) { pages.add(number) }
    }
  }

  bad_sectors(pages)
}

// Returns those of the states that agree with every record that can be read.
fn agreeing(take states: List<Records>) -> List<Records> {
  for name in names() {
    found = reading.get(name) catch _ { continue }
    states.retain(records => records.get(name) == found)
  }

  states
}

test "whichever reads fail, and work again later, nobody sees half of a batch or a record" (
  seed: u32,
) {
  var rng = random.new(seed)
  first = names().map(name => Edit.put(name, random_value(edit rng)))
  var states: List<Records> = [after(Records(), first)]
  create("s", store.empty_file())
  with Medium = open_to_edit("s") {
    expect make(first)
    for _ in 0..10 {
      edits = random_edits(edit rng)
      limit = if rng.chance(0.3) { some(0) } else { none }
      is_made = with Medium = random_bad_sectors(edit rng) {
        with Medium = Mortal { changes_left: if rng.chance(0.3) { rng.below(60) } else { 1000 } } {
          make(edits, limit) catch _ { false }
        }
      }

      edited = states.map(records => after(records, edits))
      states = if is_made { edited } else { states + edited }
      with Medium = random_bad_sectors(edit rng) {
        expect not agreeing(states).is_empty()
        _ = store.open() catch _ {}
      }

      _ = store.open()
      states = agreeing(states)
      expect not states.is_empty()
    }
  }
}

test "a file that has lost one marker isn't mended, or read, if the other can't be" {
  start = roomy_disk([:put(samples.key(1), samples.value(9000))])
  disk = killed_when(:journal_written, start, [:put(samples.key(1), samples.value(9000, seed: 1))])
  var pages = copy disk.pages[..disk.pages.size - 1]
  create("s", pages)
  with Medium = open_to_edit("s") {
    expect reading.get(samples.key(1)) == samples.value(9000)
    with Medium = bad_sectors(Set.of([0])) {
      expect reading.get(samples.key(1)) fails Damaged { page: 0, problem: :unreadable }
      expect store.restore_reserve() fails Damaged { page: 0, problem: :unreadable }
    }

    pages[0][100] ^= 1
    Medium.write(0, pages[0])
    expect store.restore_reserve() fails Damaged { page: 0, problem: :bad_checksum }
  }

  expect io.read("s") == pages.join([])
}

test "a reserve that's restored has no torn page, and no marker that's still set" {
  start = SimulatedDisk(store.empty_file(), free: 100)
  disk = killed_when(:journal_written, start, [:put(samples.key(1), samples.value(5))])
  whole = disk.pages.join([])
  create("s", [copy whole[..whole.size - each(1, page_size + 1)]])
  with Medium = open_to_edit("s") {
    // This puts a second marker in what's now the last page.
    expect store.open() fails Damaged { problem: :lost_reserve, .. }
    expect store.restore_reserve() and store.open().recovery.pages_restored == 2
  }

  for bytes in io.read("s").chunks(page_size) {
    number = page.number_of(bytes)
    expect if number is none {
      bytes == medium.spare_page()
    } else {
      number != 0 or bytes == journal.idle_marker()
    }
  }
}
