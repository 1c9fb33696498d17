import ./simulated_disk { SimulatedDisk }

test "a sealed page gives back its number and body" {
  bytes = seal(7, "kedu")
  expect number_of(bytes) == 7 and body_of(bytes).starts_with("kedu")
}

test "any changed bit is noticed" (position: u16, bit: u8) {
  var bytes = seal(7, "kedu")
  bytes[Int(position) % page_size] ^= 1 << (bit % 8)
  expect number_of(bytes) is none
}

test "a page that's blank, misplaced or past the end is damaged" {
  with Medium = SimulatedDisk([List.filled(page_size, u8(0)), seal(1, "a"), seal(1, "a")], 0) {
    expect read_checked(0) fails Damaged { page: 0, problem: :bad_checksum }
    expect read_checked(1) == seal(1, "a")
    expect read_checked(2) fails Damaged { page: 2, problem: :bad_checksum }
    expect read_checked(3) fails Damaged { page: 3, problem: :missing }
  }
}
