import codec
import ./medium { Medium }
import ./simulated_disk { SimulatedDisk }

fn read_back(body: [u8]) -> Header {
  with Medium = SimulatedDisk([[], page.seal(header_page, body)], free: 0) { read() }
}

test "with no swap under way, the header has the bytes that earlier releases wrote" {
  earlier = codec.from_hex("825e5979a983b82eff6e5e99020103e0") else panic("that's hex")
  expect Header { tree: tree.empty }.as_write().body == earlier
  expect read_back(earlier) == Header { tree: tree.empty }
}

test "a swap reads back, even with the longest key, and doesn't hide its record" {
  slot = Slot { key: List.filled(512, u8('k')), piece: 9 }
  swap = Swap { unmerged: List.filled(each(0, 2), slot) }
  written = Header { tree: tree.empty, deleting: slot, swap }
  expect read_back(written.as_write().body) == written
  expect not written.hides(slot.key) and Header { ..written, swap: none }.hides(slot.key)
}
