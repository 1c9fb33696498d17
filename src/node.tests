type KeySize = Int where 1 <= it <= max_key_size

fn entry_with(key_size: KeySize, piece: Int, content_size: Int) -> Entry {
  key: Key = List.filled(key_size, u8('k'))
  content = List.filled(content_size % (piece_size(key) + 1), u8('v'))
  Entry { slot: Slot { key, piece: u32(piece) }, content }
}

// Adds entries of these sizes, round and round, until the node is one entry too full.
fn overfull(level: u8, first: (KeySize, u16), others: [(KeySize, u16)]) -> Node {
  sizes = [first] + others
  var node = Node { level, entries: if level > 0 { [Entry.link(blank_slot(), 2)] } else { [] } }
  while node.fits() {
    (key_size, content_size) = sizes[node.entries.size % sizes.size]
    entry = entry_with(key_size, node.entries.size, content_size)
    node.entries.push(if level > 0 { Entry.link(entry.slot, content_size) } else { entry })
  }

  node
}

test "a split gives two nodes that fit and read back, and absorbing undoes it" (
  first: (KeySize, u16),
  others: List<(KeySize, u16)>,
  keep: u8,
) {
  whole = overfull(each(0, 1), first, others)
  var left = copy whole
  (bound, right) = left.split(keep)
  for half in [left, right] {
    expect half.fits() and not half.entries.is_empty()
    expect decode(page.body_of(page.seal(2, half.encode()))) == half
  }

  expect not left.can_absorb(bound, right)
  left.absorb(bound, right)
  expect left == whole
}

test "a split is in the middle, unless it's asked to keep more" {
  for (keep, kept) in [(0, 19), (5, 19), (30, 30), (38, 37)] {
    var node = overfull(0, (2, 100), [])
    _ = node.split(keep)
    expect node.entries.size == kept
  }
}

test "bytes that aren't a node are refused" {
  expect decode([0, 1, 0]) is none                             // The entry is missing.
  expect decode([1, 0, 0]) is none                             // A branch has no child.
  expect decode([0, 1, 0, 0, 0, 0, 0, 0, 0, 0, 0]) is none     // A key is empty.
  expect decode([1, 1, 0, 0, 0, 1, 0, 0, 0, 0, 0, 9]) is none  // A page number is cut short.
}
