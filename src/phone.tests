import ./samples { key, value }

test "the phone notices a record that the store has lost" {
  var device = Phone(100, seed: 1)
  device.records[key(1)] = value(5)
  expect device.save("a message", [:put(key(2), value(5))]) fails BrokenPromise { .. }
  expect device.delete("a message", [key(2)]) fails BrokenPromise { .. }
  expect device.kill_during("Delete a message", :delete(key(2))) fails BrokenPromise { .. }
}

test "if the story says that the battery died, nothing unsynced has survived it" {
  var batteries = 0
  for seed in 0..20 {
    var device = Phone(100, seed)
    _ = device.kill(:save([:put(key(1), value(20_000))]))
    if not device.story[0].contains("the battery dies") { continue }

    batteries += 1
    before = copy device.disk.pages
    device.disk.cut_power(edit device.rng)
    expect device.disk.pages == before
  }

  expect batteries > 0
}

test "the phone notices an eviction of the wrong record, of too many or of too few" {
  var device = Phone(100, seed: 1)
  order = [key(1), key(2), key(3)]
  device.save("photos", order.map(name => Edit.put(name, value(20_000))))
  device.leave_free(0)
  edits: List<Edit> = [:put(key(50), value(10_000))]
  var trial = copy device.disk
  right = with Medium = edit trial { store.open().apply(edits, terms_for(Prefix(key(1)))) }
  device.check_evictions(device.disk, edits, order, right)

  listed = with Medium = edit device.disk { reading.list("") }
  wrong = each(
    Verdict { ..right, decision: :accepted(copy listed[1..2]) },
    Verdict { ..right, decision: :accepted(copy listed[..2]) },
    Verdict { ..right, decision: :eviction_futile(store.Supply {}) },
  )
  expect device.check_evictions(device.disk, edits, order, wrong) fails BrokenPromise { .. }
}
