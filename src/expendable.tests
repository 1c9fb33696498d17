import random
import ./header
import ./medium { Medium }
import ./sample_stores { roomy_disk }
import ./samples { value }
import ./simulated_disk { SimulatedDisk }
import ./store { Edit }

fn disk_with(keys: [List<u8>]) -> SimulatedDisk {
  roomy_disk(keys.map(name => Edit.put(name, value(1500))))
}

fn words(text: Str) -> List<List<u8>> { text.words().map(word => copy word.bytes) }

fn Queue.keys(self) -> List<List<u8>> { @records.map(record => record.key) }

test "records go by their first prefix and then by key, and are only read as they're needed"
    with Medium = disk_with(words("chat/1 media/1 media/2 media/old/1 media/old/2 thumb/1")) {
  prefixes = words("thumb/ media/old/ media/ thumb/").map(word => Prefix(word))
  var queue = Queue(prefixes, spared: Set.of(words("media/old/1")))
  queue.read_more(header.read().tree, 1)
  expect queue.records == [Listing { key: copy "thumb/1".bytes, size: 1500 }]
  queue.read_more(header.read().tree, 2000)
  expect queue.keys() == words("thumb/1 media/old/2 media/1")
  queue.read_more(header.read().tree, 1_000_000)
  expect queue.keys() == words("thumb/1 media/old/2 media/1 media/2")
}

// These are so few that one word is often the start of another.
fn random_words(edit rng: random.Rng, count: Int, longest: Int) -> List<List<u8>> {
  letters: List<u8> = [0, 'a', 255]
  List.filled_by(count, _ => List.filled_by(rng.between(1, longest), _ => letters[rng.below(3)]))
}

test "the order is the same however it's read" (seed: u32) {
  var rng = random.new(seed)
  keys = Set.of(random_words(edit rng, 30, longest: 4)).keys()
  prefixes = random_words(edit rng, 3, longest: 2)
  spared = random_words(edit rng, 4, longest: 3)
  var expected = List<List<u8>>()
  for prefix in prefixes {
    for name in keys.sorted() {
      if name.starts_with(prefix) and not spared.has(name) { expected.push_unique(name) }
    }
  }

  var queue = Queue(prefixes.map(word => Prefix(word)), Set.of(spared))
  with Medium = disk_with(keys) {
    for _ in 0..=keys.size { queue.read_more(header.read().tree, rng.between(1, 5000)) }
  }

  expect queue.keys() == expected
}
