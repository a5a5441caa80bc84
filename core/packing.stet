// Slots of a few bits each, packed into bytes with no gaps, lowest bit first.
//
// A slot is reached with one 64-bit load from the byte where it starts, so the bytes have to go on
// for at least seven after the last slot's.

part proofs/packing

pub const max_width = 32

// How many bits a slot has.
pub type Width = Int where 1 <= it <= max_width

// The number of bytes that the slots themselves take.
pub fn packed_size(count: Size, width: Width) -> Size { (count * width).ceil_div(8) }

pub inline fn load(bytes: [u8], slot: Size, width: Width) -> u32 {
  claim is_slot_value(result, bytes, slot, width)

  first_bit = slot * width
  proof word_has_bits(bytes, first_bit / 8)
  field_of(bytes.load_le64(first_bit / 8), first_bit % 8, width)
}

pub inline fn store(edit bytes: [u8], slot: Size, width: Width, value: u32) {
  require u64(value) >> width == 0

  claim is_slot_value(value, bytes, slot, width)
  claim differ_only_in(slot, width, old bytes, bytes)

  first_bit = slot * width
  proof word_has_bits(bytes, first_bit / 8)
  word = bytes.load_le64(first_bit / 8)
  bytes.store_le64(first_bit / 8, with_field(word, first_bit % 8, width, value))
  proof word_has_bits(bytes, first_bit / 8)
}

// Writes a value to each slot from the first on, and may clear the seven bytes after them. Unlike
// `store`, it never reads what it has just written, which a processor is slow to do.
pub simd fn pack(edit bytes: [u8], width: Width, values: [u32]) {
  claim holds_values(bytes, width, values)

  var all_bits: u32 = 0
  for at, value in values {
    invariant every i in 0..at { values[i] & ~all_bits == 0 }

    all_bits |= value
  }

  if u64(all_bits) >> width != 0 { panic("a value is too wide for its slot") }

  // Eight narrow slots fit in a word, and end at the end of a byte.
  var done = 0
  if width <= 8 {
    while done + 8 <= values.size {
      invariant 0 <= done <= values.size and done % 8 == 0

      eight = values[done..done + 8]
      var word: u64 = 0
      for at in 0..8 {
        proof word_gains_value(word, width, values, done * width, done + at)
        word |= u64(eight[at]).rotate_left(at * width)
      }

      spec before = bytes
      bytes.store_le64(done / 8 * width, word)
      proof bytes_gain_word(
        before,
        bytes,
        word,
        width,
        values,
        done / 8 * width,
        (done + 8) * width,
      )
      done += 8
    }
  }

  var bit = done * width, partial_byte: u64 = 0
  for at, value in values[done..] {
    invariant bit == (done + at) * width and is_packed(bytes, width, values, bit)
    invariant word_is_packed(partial_byte, width, values, bit / 8 * 8, bit)

    proof word_gains_value(partial_byte, width, values, bit / 8 * 8, done + at)
    word = partial_byte | (u64(value) << (bit % 8))
    spec before = bytes
    bytes.store_le64(bit / 8, word)
    proof bytes_gain_word(before, bytes, word, width, values, bit / 8, bit + width)
    partial_byte = word >> ((bit % 8 + width) / 8 * 8)
    bit += width
  }
}

type Shift = Int where 0 <= it < 8

inline fn field_of(word: u64, shift: Shift, width: Width) -> u32 {
  claim every k in 0..32 {
    has_bit(result, k) == (k < width and has_bit(word, shift + k))
  } by bits

  u32((word >> shift) & mask(width))
}

inline fn with_field(word: u64, shift: Shift, width: Width, value: u32) -> u64 {
  claim every k in 0..64 {
    if u64(value) >> width == 0 {
      has_bit(result, k)
        == if shift <= k < shift + width { has_bit(value, k - shift) } else { has_bit(word, k) }
    }
  } by bits

  (word & ~(mask(width) << shift)) | (u64(value) << shift)
}

inline fn mask(width: Width) -> u64 { (u64(1) << width) - 1 }

// Whether this many bytes hold the slots, and the seven spare bytes after them.
pub spec fn has_room(size: Int, count: Int, width: Int) -> Bool { count * width <= 8 * (size - 7) }

// The bit at this position, counting from the lowest bit of the first byte.
pub spec fn bit_at(bytes: [u8], bit: Int) -> Bool {
  0 <= bit < 8 * bytes.size and has_bit(bytes[bit / 8], bit % 8)
}

// Whether a value has just the bits that a slot does.
pub spec fn is_slot_value(value: u32, bytes: [u8], slot: Int, width: Int) -> Bool {
  every k in 0..32 {
    has_bit(value, k) == (k < width and bit_at(bytes, slot * width + k))
  }
}

// Whether the first slots hold these values.
pub spec fn holds_values(bytes: [u8], width: Int, values: [u32]) -> Bool {
  every slot in 0..values.size { is_slot_value(values[slot], bytes, slot, width) }
}

// Whether two lists of bytes agree on every bit outside a slot.
pub spec fn differ_only_in(slot: Int, width: Int, before: [u8], after: [u8]) -> Bool {
  before.size == after.size and every bit in 0..8 * after.size {
    slot * width <= bit < slot * width + width or bit_at(after, bit) == bit_at(before, bit)
  }
}
