// A store with damaged pages, and a model of which edits those may stop.
import random
import ./header
import ./medium { Medium }
import ./node { Key, Slot }
import ./page { Damaged }
import ./plain_model { Records, after }
import ./reading
import ./sample_stores { apply, full_disk, plenty, recover_when_full }
import ./samples { KeyLength, key }
import ./simulated_disk { SimulatedDisk }
import ./store { Edit }
import ./tree

// The slots that belong in a page, or below it.
pub data Span { low: Slot, high: Slot? }

pub fn find_spans(number: Int, span: Span, edit spans: Map<Int, Span>) {
  spans[number] = span
  here = node.read(number)
  if here.level == 0 { return }
  for at, link in here.entries {
    low = if at == 0 { span.low } else { link.slot }
    find_spans(
      link.child(),
      Span { low, high: here.entries.get(at + 1)?.slot else span.high },
      edit spans,
    )
  }
}

// A full disk whose tree has damaged pages, and the records that it should hold.
pub data DamagedStore { disk: SimulatedDisk, model: Records, lost: Map<Int, Span> }

pub fn DamagedStore.new(edits: [Edit], damaged_pages: Int, edit rng: random.Rng) -> DamagedStore {
  var disk = full_disk(edits), spans = Map<Int, Span>(), lost = Map<Int, Span>()
  with Medium = edit disk {
    find_spans(header.read().tree.root, Span { low: node.blank_slot(), high: none }, edit spans)
    for _ in 0..damaged_pages {
      number = tree.first_page + rng.below(spans.size)
      lost[number] = spans[number]
    }

    for number, _ in lost {
      var bytes = page.read_checked(number)
      bytes[rng.below(medium.page_size)] ^= 1
      Medium.write(number, bytes)
    }

    Medium.sync()
  }

  DamagedStore { disk, model: after(Records(), edits), lost }
}

// Whether a piece of the record belongs in a page that's damaged, as it is or with a value of this
// size. That includes the piece after its last, whose absence marks its end.
pub fn DamagedStore.needs_damage(self, name: Key, size: Int = 0) -> Bool {
  longest = max(max(@model.get(name)?.size else 0, size), 1)
  first = Slot { key: name, piece: 0 }
  last = Slot { key: name, piece: u32(longest.ceil_div(node.piece_size(name))) }
  @lost.any((_, span) => span.low <= last and not (span.high is some(high) and high <= first))
}

fn DamagedStore.put(edit self, name: Key, bytes: List<u8>) {
  @disk.free = plenty
  verdict = apply(edit @disk, [:put(name, bytes)]) catch Damaged(_) {
    expect @needs_damage(name, bytes.size)
    return
  }

  expect verdict.is_accepted() and @get(name) == bytes
  @model[name] = bytes
}

// The deletion is killed after this many changes, if it takes more.
fn DamagedStore.delete(edit self, names: [Key], changes: Size?, edit rng: random.Rng) {
  @disk.free = 0
  @disk.changes_left = changes
  with Medium = edit @disk {
    _ = store.open().delete(names) catch _ {}
  }

  is_killed = @disk.is_killed
  if rng.chance(0.5) { @disk.cut_power(edit rng) }
  recover_when_full(edit @disk, edit rng)
  for name in names {
    is_gone = (@get(name) is none) catch Damaged(_) { false }
    expect is_gone or is_killed or @needs_damage(name)
    if is_gone { _ = @model.swap_remove(name) }
  }
}

pub fn DamagedStore.get(edit self, name: Key) -> List<u8>? {
  with Medium = edit @disk { reading.get(name) }
}

pub fn DamagedStore.expect_records(edit self, names: [Key]) {
  for name in names {
    found = @get(name) catch Damaged(_) {
      expect @needs_damage(name)
      continue
    }

    expect found == @model.get(name)
  }

  with Medium = edit @disk {
    _ = reading.check() catch Damaged(damage) {
      expect @lost.has(damage.page)
      return
    }
  }

  panic("check has stopped reporting the damage")
}

test "damaged pages only stop the edits that need them, and never change a record" (seed: u32) {
  var rng = random.new(seed)
  length = KeyLength.all[rng.below(3)]
  names = List.filled_by(10, id => key(id, length))
  sizes: List<Int> = [10, 5000, 25_000]
  edits = names.map(name => Edit.put(name, rng.bytes(rng.below(sizes[rng.below(3)]))))
  var damaged = DamagedStore(edits, damaged_pages: rng.between(1, 3), edit rng)
  for _ in 0..20 {
    (name, other) = (names[rng.below(names.size)], names[rng.below(names.size)])
    match rng.below(4) {
      0 => damaged.delete([name, other], none, edit rng)
      1 => damaged.delete([name], Size(rng.below(50)), edit rng)
      else => damaged.put(name, rng.bytes(rng.below(sizes[rng.below(3)])))
    }

    damaged.expect_records(names)
  }
}
