import ./samples { key, value }

test "the phone notices a record that the store has lost" {
  var device = Phone(100, seed: 1)
  device.records[key(1)] = value(5)
  expect device.save("a message", [:put(key(2), value(5))]) fails BrokenPromise { .. }
  expect device.delete("a message", key(2)) fails BrokenPromise { .. }
  expect device.kill_during("Delete a message", :delete(key(2))) fails BrokenPromise { .. }
}
