// A key says what a hand holds in one suit. From its highest bits to its lowest, it has:
//
//   13 bits  the kind, which tells the suit's group and the shape of its cards
//   48 bits  an index among all the holdings of that kind
//    3 bits  a tag, which tells the suit
//
// So keys sort by kind and then by index, and a sorted key still knows where it came from. Earlier
// suits have higher tags, which keeps suits that hold the same in order.

import ./counts { count_bits, max_count }
import ./decks { max_suits }
import ./shapes { Shapes, max_shapes }

const tag_bits = 3
const kind_shift = count_bits + tag_bits

pub type Key = u64
pub type Kind = Int where 0 <= it < max_suits * max_shapes
pub type Index = Int where 0 <= it < max_count
pub type Tag = Int where 0 <= it < max_suits

pub inline fn key_of(kind: Kind, index: Index, tag: Tag = 0) -> Key {
  (u64(kind) << kind_shift) | (u64(index) << tag_bits) | u64(tag)
}

pub inline fn kind_of(key: Key) -> Kind { Int(key >> kind_shift) }
pub inline fn index_of(key: Key) -> Index { Int(key >> tag_bits & (max_count - 1)) }
pub inline fn tag_of(key: Key) -> Tag { Int(key & (max_suits - 1)) }

pub fn tag_for(suit: Int) -> Tag { max_suits - 1 - suit }

// The kind of a suit that's in this group, and holds cards of this shape.
pub fn kind_for(shapes: Shapes, group: Int, shape: Int) -> Kind { group * shapes.count + shape }

// A key with a low kind and a 16-bit index, in half the room. One rotation unpacks it.
pub type ShortKey = u32

pub fn short_key_of(kind: u8, index: u16) -> ShortKey { (u32(index) << 16) | u32(kind) }
pub inline fn unpacked(key: ShortKey) -> Key { u64(key).rotate_right(64 - kind_shift) }

// A key for each suit. The spare item keeps the compiler from holding these in a vector register,
// which takes longer to get keys in and out of than it takes to sort them.
pub type Keys = [Key; max_suits + 1]

// Sorts the first n keys from high to low. It's a sorting network, since the order of a hand's
// suits is too random for a branch to predict.
pub inline fn sorted_from_high<n>(keys: Keys) -> Keys {
  var sorted = [u64(0); max_suits + 1]
  if n == 4 {
    (a, b) = high_and_low(keys[0], keys[1])
    (c, d) = high_and_low(keys[2], keys[3])
    (highest, e) = high_and_low(a, c)
    (f, lowest) = high_and_low(b, d)
    (sorted[0], sorted[3]) = (highest, lowest)
    (sorted[1], sorted[2]) = high_and_low(e, f)
    return sorted
  }

  for at in 0..n { sorted[at] = keys[at] }
  for pass in 0..n {
    for at in 0..n - 1 {
      if at % 2 != pass % 2 { continue }
      (sorted[at], sorted[at + 1]) = high_and_low(sorted[at], sorted[at + 1])
    }
  }

  sorted
}

inline fn high_and_low(a: Key, b: Key) -> (Key, Key) {
  if a < b { (b, a) } else { (a, b) }
}
