import random
import ./medium { Medium }
import ./samples { KeyLength, key, value }
import ./simulated_disk { SimulatedDisk }
import ./tree { Listing }

fn new_disk() -> SimulatedDisk {
  root = page.seal(tree.first_page, tree.empty_root().encode())
  SimulatedDisk(List.filled(tree.first_page + 1, root), free: 1_000_000)
}

// Writes the draft's pages, with no journal.
fn save(take draft: Draft) -> Tree {
  outcome = draft.finish()
  for write in outcome.writes {
    Medium.write(write.number, page.seal(write.number, write.body))
  }

  outcome.tree
}

fn expect_records(saved: Tree, model: Map<Key, List<u8>>) {
  listing = model.map((name, bytes) => Listing { key: name, size: bytes.size })
  expect saved.list("") == listing.sorted_by(record => record.key)
  for name, bytes in model { expect saved.get(name) == bytes }
}

test "values of every size near a piece's end read back" with Medium = new_disk() {
  var draft = Draft(tree.empty), model = Map<Key, List<u8>>()
  size = node.piece_size(key(0))
  for id, length in [0, 1, size - 1, size, size + 1, 2 * size, 9 * size + 1] {
    model[key(id)] = value(length, id)
    draft.put(key(id), value(length, id))
  }

  saved = save(draft)
  expect_records(saved, model)
  expect saved.get(key(99)) is none
  expect saved.list("000002") == [Listing { key: key(2), size: size - 1 }]
}

test "records put in any order make a tall tree that holds them all" with Medium = new_disk() {
  var rng = random.new(1), ids = List.filled_by(400, id => id), model = Map<Key, List<u8>>()
  rng.shuffle(edit ids)
  var saved = tree.empty
  for group in ids.chunks(50) {
    var draft = Draft(saved)
    for id in group {
      model[key(id, :longest)] = value(id * 3, id)
      draft.put(key(id, :longest), value(id * 3, id))
    }

    saved = save(draft)
  }

  expect saved.height >= 4
  expect_records(saved, model)
}

test "a large value fills its pages, even between other records" with Medium = new_disk() {
  var draft = Draft(tree.empty)
  for id in [1, 3] { draft.put(key(id), "small") }
  draft.put(key(2), value(400_000))
  expect save(draft).page_count <= 400_000 / 4000 + 6
}
