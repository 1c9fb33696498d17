import random
import ./plain_model { eviction_order }
import ./reading
import ./sample_stores { apply, full_disk, plenty }
import ./samples { key, value }
import ./simulated_disk { SimulatedDisk }

test "it stops at the first count that fits, even if a larger one wouldn't" {
  names = List.filled_by(8, id => key(id + 1))
  var disk = full_disk(names.map(name => Edit.put(name, value(1000))) + [:put(key(99), value(5))])
  edits: List<Edit> = [:put(key(50), value(each(4000, 5000)))]
  expect not after_delete(disk.pages, 0, names[..each(4, 6, 7)], edits).is_accepted()
  expect apply(edit disk, edits, evicting(["00000"])).evicted().size == 5
}

fn named(prefix: Str, id: Int) -> Key { "{prefix}{id.zero_pad(4)}".into_bytes() }

// Saves records one at a time and out of order, so that pages that are side by side in the file
// have different parents.
fn save_out_of_order(edit disk: SimulatedDisk, prefix: Str, count: Int, size: Size) {
  disk.free = plenty
  for id in 0..count {
    expect apply(edit disk, [:put(named(prefix, id * 137 % count), value(size))]).is_accepted()
  }
}

fn evictions_for(take disk: SimulatedDisk, edits: [Edit], prefixes: [Text]) -> Int {
  disk.free = 0
  verdict = apply(edit disk, edits, evicting(prefixes))
  expect verdict.is_accepted()
  verdict.evicted().size
}

test "a value that shrinks evicts the same few icons, whatever else is expendable" {
  var disk = full_disk([:put(named("media/", 1), value(1_000_000))])
  save_out_of_order(edit disk, "icon/", 1000, 500)
  save_out_of_order(edit disk, "photo/{"p".repeat(200)}", 400, 6000)
  expect apply(edit disk, [:put(named("video/", 1), value(3_000_000))]).is_accepted()

  edits: List<Edit> = [:put(named("video/", 1), value(400_000))]
  needed = evictions_for(disk, edits, List.filled_by(5, digit => "icon/0{digit}"))
  expect evictions_for(disk, edits, ["icon/", "media/"]) == needed
  expect evictions_for(disk, edits, ["icon/"]) == needed
}

// A full disk with too many icons to try every number of them, and edits that compress its video.
// Evictions move the video's pages, so the batch may fit after some icons and not after more.
fn crowded(edit rng: random.Rng) -> (SimulatedDisk, List<Edit>) {
  var disk = full_disk([:put(named("media/", 1), value(300_000))])
  save_out_of_order(edit disk, "icon/", rng.between(600, 800), Size(rng.between(500, 900)))
  save_out_of_order(edit disk, "photo/{"p".repeat(200)}", 400, Size(rng.between(1000, 6000)))
  expect apply(edit disk, [:put(named("video/", 1), value(2_500_000))]).is_accepted()
  if rng.chance(0.3) { save_out_of_order(edit disk, "word/", rng.below(60), 900) }
  (disk, [:put(named("video/", 1), value(Size(rng.between(250_000, 500_000))))])
}

test "among hundreds of records, a batch evicts the fewest that it fits after" {
  set_time_limit(120s)
  var rng = random.new(each(0..10))
  (disk, edits) = crowded(edit rng)
  count = evictions_for(disk, edits, ["icon/", "media/", "photo/"])
  with Medium = take disk {
    (start, order) = (header.read().tree, reading.list(""))
    for fewer in 0..count {
      expect rehearse(start, order[..fewer], edits).reservation.extra > 0
    }
  }
}

test "a stride frees what's asked for, and only more if that's just one record" (seed: u32) {
  var rng = random.new(seed)
  disk = full_disk(random_edits(edit rng, 40))
  order = eviction_order(records(disk), [], evicting(["0"]))
  freed = List.filled_by(order.size + 1, count => {
    var trial = copy disk
    delete_when_full(edit trial, order[..count]).steps.sum(step => step.pages_freed)
  })

  with Medium = take disk {
    start = header.read().tree
    queue = Queue(evicting(["0"]).expendable, spared: Set())
    var candidates = Candidates { start, queue, removal: Draft(start) }, from = 0
    while from < order.size {
      pages = rng.between(1, 8)
      (count, goal) = (candidates.stride(from, pages), freed[from] + pages)
      expect count > from and freed[count - 1] < goal
      expect freed[count] <= goal or count == from + 1
      expect freed[count] >= goal or count == order.size or freed[count + 1] > goal
      from = count
    }

    expect candidates.stride(from, 1) == from and candidates.freed == freed
  }
}

type Reads { pages: Set<Int> = Set(), count: Int = 0 }

Reads is Medium {
  fn read(edit self, number: Int) -> List<u8>? {
    @pages.add(number)
    @count += 1
    Medium.read(number)
  }

  forward page_count, free_pages, write, sync, grow, shrink
}

test "evicting a few records reads few pages, however many are expendable" {
  var disk = full_disk(List.filled_by(5000, id => Edit.put(key(id), value(900)))), reads = Reads {}
  verdict = with Medium = edit disk {
    with Medium = edit reads {
      open().apply([:put(key(99_999), value(10_000))], evicting(["0"]))
    }
  }

  expect verdict.is_accepted() and not verdict.evicted().is_empty()
  expect disk.pages.size > 1200 and reads.pages.size < 30
}

// Counts the reads that a batch takes, which stand in for its time.
fn count_reads(take disk: SimulatedDisk, edits: [Edit], terms: Terms = Terms {}) -> (Int, Verdict) {
  var reads = Reads {}
  verdict = with Medium = take disk {
    with Medium = edit reads { open().apply(copy edits, terms) }
  }

  (reads.count, verdict)
}

fn cache(count: Int, size: Size) -> List<Edit> {
  List.filled_by(count, id => Edit.put(named("cache/", id), value(size)))
}

fn long_video(name: Key) -> Edit { :put(name, List.filled(40_000_000, u8('v'))) }

test "evicting a few records for a long video's sake takes at most ten times the plain put" {
  set_time_limit(120s)
  disk = full_disk(cache(2000, 500) + [long_video(named("video/", 1))])
  edits: List<Edit> = [:put(named("video/", 1), value(150_000))]
  (plain, _) = count_reads(SimulatedDisk(disk.pages, free: plenty), edits)
  (reads, verdict) = count_reads(disk, edits, evicting(["cache/"]))
  expect verdict.is_accepted() and 100 < verdict.evicted().size < 200
  expect reads <= 10 * plain
}

// These fill more pages than the reserve can journal, at the start of the file.
fn albums(seed: Int) -> List<Edit> {
  List.filled_by(20, id => Edit.put(named("album/", id), value(4000, seed)))
}

// Batches that are only a few pages short, though rehearsing them reads a whole video.
type Costly = followed | deleted | among_large_records | hopeless | long_just_short

test "whatever makes a batch costly to rehearse, choosing its evictions takes few rehearsals" {
  set_time_limit(120s)
  (costly, video) = (each(Costly.all), named("video/", 1))
  records = match costly {
    :among_large_records => cache(300, 4000)
    :hopeless => cache(100, 500)
    :long_just_short => albums(1) + cache(2000, 500)
    else => cache(2000, 500)
  }

  var disk = full_disk(records + [long_video(video)])
  var edits: List<Edit> = [:put(video, value(150_000))]
  match costly {
    :followed => save_out_of_order(edit disk, "word/", 40, 900)
    :deleted => edits = [:put(named("video/", 0), value(150_000)), :delete(video)]
    :among_large_records => edits = [:put(video, value(1_000_000))]
    :hopeless => {}
    :long_just_short => edits.append(albums(2))
  }

  (plain, _) = count_reads(SimulatedDisk(disk.pages, free: plenty), edits)
  disk.free = 0
  (reads, verdict) = count_reads(disk, edits, evicting(["cache/"]))
  expect verdict.is_accepted() == (costly != :hopeless)

  // The strides double while a batch stays short, so 150 pages of that take seven more.
  expect reads <= (if costly == :long_just_short { 17 } else { 10 }) * plain
}
