import ./samples { key, value }

test "the phone notices a record that the store has lost" {
  var device = Phone(100, seed: 1)
  device.records[key(1)] = value(5)
  expect device.save("a message", [:put(key(2), value(5))]) fails BrokenPromise { .. }
  expect device.delete("a message", key(2)) fails BrokenPromise { .. }
  expect device.kill_during("Delete a message", :delete(key(2))) fails BrokenPromise { .. }
}

test "if the story says that the battery died, nothing unsynced has survived it" {
  var batteries = 0
  for seed in 0..20 {
    var device = Phone(100, seed)
    device.kill(:save([:put(key(1), value(20_000))]))
    if not device.story[0].contains("the battery dies") { continue }

    batteries += 1
    before = copy device.disk.pages
    device.disk.cut_power(edit device.rng)
    expect device.disk.pages == before
  }

  expect batteries > 0
}
