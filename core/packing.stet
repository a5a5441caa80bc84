// Slots of a few bits each, packed into bytes with no gaps, lowest bit first.
//
// A slot is reached with one 64-bit load from the byte where it starts, so the bytes have to go on
// for at least seven after the last slot's.

pub const max_width = 32

// How many bits a slot has.
pub type Width = Int where 1 <= it <= max_width

// The number of bytes that the slots themselves take.
pub fn packed_size(count: Size, width: Width) -> Size { (count * width).ceil_div(8) }

pub inline fn load(bytes: [u8], slot: Size, width: Width) -> u32 {
  first_bit = slot * width
  field_of(bytes.load_le64(first_bit / 8), first_bit % 8, width)
}

pub inline fn store(edit bytes: [u8], slot: Size, width: Width, value: u32) {
  require u64(value) >> width == 0

  first_bit = slot * width
  word = bytes.load_le64(first_bit / 8)
  bytes.store_le64(first_bit / 8, with_field(word, first_bit % 8, width, value))
}

type Shift = Int where 0 <= it < 8

inline fn field_of(word: u64, shift: Shift, width: Width) -> u32 {
  u32((word >> shift) & mask(width))
}

inline fn with_field(word: u64, shift: Shift, width: Width, value: u32) -> u64 {
  (word & ~(mask(width) << shift)) | (u64(value) << shift)
}

inline fn mask(width: Width) -> u64 { (u64(1) << width) - 1 }
