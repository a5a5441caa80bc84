// A key says what a hand holds in one suit. From its highest bits to its lowest, it has:
//
//   13 bits  the kind, which tells the suit's group and the shape of its cards
//   48 bits  an index among all the holdings of that kind
//    3 bits  a tag, which tells the suit
//
// So keys sort by kind and then by index, and a sorted key still knows where it came from. Earlier
// suits have higher tags, which keeps suits that hold the same in order.

import ./counts { count_bits, max_count }
import ./decks { max_suits }
import ./shapes { Shapes, max_shapes }

const tag_bits = 3
const kind_shift = count_bits + tag_bits

pub type Key = u64
pub type Kind = Int where 0 <= it < max_suits * max_shapes
pub type Index = Int where 0 <= it < max_count
pub type Tag = Int where 0 <= it < max_suits

pub inline fn key_of(kind: Kind, index: Index, tag: Tag = 0) -> Key {
  (u64(kind) << kind_shift) | (u64(index) << tag_bits) | u64(tag)
}

pub inline fn kind_of(key: Key) -> Kind { Int(key >> kind_shift) }
pub inline fn index_of(key: Key) -> Index { Int(key >> tag_bits & (max_count - 1)) }
pub inline fn tag_of(key: Key) -> Tag { Int(key & (max_suits - 1)) }

pub fn tag_for(suit: Int) -> Tag { max_suits - 1 - suit }

// The tags of a hand's keys from high to low, with a byte for each and the highest key's lowest.
pub type Order = u64

pub inline fn order_of<n>(sorted: Keys) -> Order {
  var order: Order = 0
  for at in 0..n { order |= u64(tag_of(sorted[at])) << (8 * at) }
  order
}

// The kind of a suit that's in this group, and holds cards of this shape.
pub fn kind_for(shapes: Shapes, group: Int, shape: Int) -> Kind { group * shapes.count + shape }

// A key for each suit. The spare item keeps the compiler from holding these in a vector register,
// which takes longer to get keys in and out of than it takes to sort them.
pub type Keys = [Key; max_suits + 1]

// Sorts the first n keys from high to low. It's a sorting network, since the order of a hand's
// suits is too random for a branch to predict.
pub inline fn sorted_from_high<n>(keys: Keys) -> Keys {
  var sorted = [u64(0); max_suits + 1]
  for at in 0..n { sorted[at] = keys[at] }
  for pass in 0..n {
    for at in 0..n - 1 {
      if at % 2 != pass % 2 { continue }
      (sorted[at], sorted[at + 1]) = high_and_low(sorted[at], sorted[at + 1])
    }
  }

  sorted
}

inline fn high_and_low(a: Key, b: Key) -> (Key, Key) {
  if a < b { (b, a) } else { (a, b) }
}
