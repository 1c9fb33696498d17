import codec
import ./medium { Medium }
import ./simulated_disk { SimulatedDisk }

fn read_back(body: [u8]) -> Header {
  with Medium = SimulatedDisk([[], page.seal(header_page, body)], free: 0) { read() }
}

fn piece(number: u32) -> Slot { Slot { key: ['k'], piece: number } }

test "the header has the bytes that earlier releases wrote" {
  cases: List<(Unfinished?, Text)> = [
    (none, "e0"),
    (:deletion(piece(3)), "82400679a003416b"),
    (:swap(piece(3), []), "82400679a003416b815e1360"),
    (:swap(piece(3), [piece(2)]), "82400679a003416b815e13a102400679a002416b"),
  ]
  for (unfinished, ending) in cases {
    earlier = codec.from_hex("825e5979a983b82eff6e5e99020103{ending}") else panic("that's hex")
    expect Header { tree: tree.empty, unfinished }.as_write().body == earlier
    expect read_back(earlier) == Header { tree: tree.empty, unfinished }
  }
}

test "a swap reads back, even with the longest key, and doesn't hide its record" {
  slot = Slot { key: List.filled(512, u8('k')), piece: 9 }
  written = Header { tree: tree.empty, unfinished: :swap(slot, List.filled(each(0, 2), slot)) }
  expect read_back(written.as_write().body) == written
  expect not written.hides(slot.key)
  expect Header { ..written, unfinished: :deletion(slot) }.hides(slot.key)
}
