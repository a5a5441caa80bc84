test "the layout, worked by hand" {
  var bytes = List.filled(packed_size(3, 3) + 7, u8(0))
  for slot, value in [u32(6), 1, 4] { store(edit bytes, slot, 3, value) }
  expect bytes == [0b00_001_110, 0b1, 0, 0, 0, 0, 0, 0, 0]
}

type Slot = Int where 0 <= it < 11

test "slots agree with a list of bits" (width: Width, fill: u8, writes: List<(Slot, u32)>) {
  var bytes = List.filled(packed_size(11, width) + 7, fill)
  var bits = List.filled_by(8 * bytes.size, bit => (fill >> (bit % 8)) & 1)
  for (slot, number) in writes {
    value = u32(Int(number) % (1 << width))
    store(edit bytes, slot, width, value)
    for bit in 0..width { bits[slot * width + bit] = u8((value >> bit) & 1) }
    expect load(bytes, slot, width) == value
  }

  for at, bit in bits { expect (bytes[at / 8] >> (at % 8)) & 1 == bit }
}
