part of packing

pub proof fn slots_are_apart(slot: Size, other: Size, width: Width, before: [u8], after: [u8]) {
  require differ_only_in(slot, width, before, after)

  claim other == slot or every value: u32 {
    is_slot_value(value, after, other, width) == is_slot_value(value, before, other, width)
  }

  if other != slot {
    // The two slots have no bit in common, so all of the other's bits are as they were.
    prove other * width + width <= slot * width or slot * width + width <= other * width
  }
}

// A change to one of `count` slots leaves the bytes after them alone.
pub proof fn later_bytes_are_kept(
  slot: Size,
  count: Size,
  width: Width,
  before: [u8],
  after: [u8],
) {
  require slot < count, has_room(after.size, count, width)
  require differ_only_in(slot, width, before, after)

  spec end = (count * width + 7) / 8
  claim after[end..] == before[end..]

  prove every at in end..after.size { after[at] == before[at] } by {
    prove every k in 0..8 { has_bit(after[at], k) == has_bit(before[at], k) }
  }
}

// A slot's bits settle its value.
pub proof fn one_value(a: u32, b: u32, bytes: [u8], slot: Int, width: Int) {
  claim if is_slot_value(a, bytes, slot, width) and is_slot_value(b, bytes, slot, width) { a == b }
}

proof fn word_has_bits(bytes: [u8], at: Int) {
  claim if 0 <= at and at + 8 <= bytes.size {
    every bit in 8 * at..8 * at + 64 {
      bit_at(bytes, bit) == has_bit(bytes.load_le64(at), bit - 8 * at)
    }
  }

  if 0 <= at and at + 8 <= bytes.size {
    loaded_word_has_bytes(bytes, at)
    bytes_have_bits(bytes.load_le64(at))
  }
}

proof fn bytes_have_bits(word: u64) {
  claim every k in 0..64 { has_bit(word, k) == has_bit(byte_of(word, k / 8), k % 8) } by bits
}

// Slots keep their values when later bytes change.
pub proof fn earlier_slots_are_kept(
  before: [u8],
  after: [u8],
  size: Int,
  width: Width,
  values: [u32],
) {
  require 0 <= size <= before.size, size <= after.size, before[..size] == after[..size]
  require values.size * width <= 8 * size, holds_values(before, width, values)

  claim holds_values(after, width, values)
}

// Slots that start at the start of a byte follow on from those before them.
pub proof fn slots_join(bytes: [u8], size: Int, width: Width, first: [u32], second: [u32]) {
  require 0 <= size <= bytes.size, first.size * width == 8 * size
  require holds_values(bytes, width, first), holds_values(bytes[size..], width, second)

  claim holds_values(bytes, width, first + second)
}

// The rest is for `pack`. This is a bit of the values, once they're laid end to end.
spec fn packed_bit(width: Width, values: [u32], bit: Int) -> Bool {
  opaque

  0 <= bit and 0 <= bit / width < values.size and has_bit(values[bit / width], bit % width)
}

spec fn is_packed(bytes: [u8], width: Width, values: [u32], end: Int) -> Bool {
  every bit in 0..end { bit_at(bytes, bit) == packed_bit(width, values, bit) }
}

// Whether a word has just the packed bits from `from` up to `to`.
spec fn word_is_packed(word: u64, width: Width, values: [u32], from: Int, to: Int) -> Bool {
  every k in 0..64 {
    has_bit(word, k) == (from + k < to and packed_bit(width, values, from + k))
  }
}

proof fn bits_of_value(width: Width, values: [u32], slot: Int) {
  require 0 <= slot < values.size

  claim every bit in slot * width..slot * width + width {
    packed_bit(width, values, bit) == has_bit(values[slot], bit - slot * width)
  }
}

proof fn word_gains_value(word: u64, width: Width, values: [u32], from: Int, slot: Int) {
  require 0 <= slot < values.size, u64(values[slot]) >> width == 0
  require from <= slot * width, slot * width + width <= from + 64
  require word_is_packed(word, width, values, from, slot * width)

  spec shift = slot * width - from
  spec moved = u64(values[slot]) <<% shift
  claim u64(values[slot]).rotate_left(shift) == moved
  claim word_is_packed(word | moved, width, values, from, slot * width + width)

  bits_of_value(width, values, slot)
}

proof fn bytes_gain_word(
  before: [u8],
  after: [u8],
  word: u64,
  width: Width,
  values: [u32],
  at: Int,
  end: Int,
) {
  require 0 <= at, at + 8 <= after.size, before.size == after.size, end <= 8 * at + 64
  require after[..at] == before[..at], after.load_le64(at) == word
  require is_packed(before, width, values, 8 * at), word_is_packed(word, width, values, 8 * at, end)

  claim is_packed(after, width, values, end)

  word_has_bits(after, at)
}
