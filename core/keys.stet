// A key says what a hand holds in one suit. From its highest bits to its lowest, it has:
//
//   13 bits  the category, which tells the suit's group and the shape of its cards
//   48 bits  an index among all the holdings of that category
//    3 bits  a tag, which tells the suit
//
// So keys sort by category and then by index, and a sorted key still knows where it came from.
// Earlier suits have higher tags, which keeps suits that hold the same in order.

import ./counts { count_bits, max_count }
import ./decks { Cards, max_suits }
import ./math/hands { holding, is_hand, number_of, values_of }
import ./math/numbers { index_for, is_number, category_at }
import ./math/paths { Game }
import ./math/sorting { comes_before }
import ./shapes { Shapes, max_shapes }

part proofs/keys

const tag_bits = 3
const category_shift = count_bits + tag_bits

pub type Key = u64
pub type Category = Int where 0 <= it < max_suits * max_shapes
pub type Index = Int where 0 <= it < max_count
pub type Tag = Int where 0 <= it < max_suits

pub inline fn key_of(category: Category, index: Index, tag: Tag = 0) -> Key {
  claim result == exact_key(category, index, tag)

  (u64(category) << category_shift) | (u64(index) << tag_bits) | u64(tag)
}

pub spec fn exact_key(category: Int, index: Int, tag: Int) -> Int {
  (category * max_count + index) * max_suits + tag
}

pub inline fn category_of(key: Key) -> Category {
  claim result == key / max_suits / max_count

  Int(key >> category_shift)
}

pub inline fn index_of(key: Key) -> Index {
  claim result == key / max_suits % max_count

  Int(key >> tag_bits & (max_count - 1))
}

pub inline fn tag_of(key: Key) -> Tag {
  claim result == key % max_suits

  Int(key & (max_suits - 1))
}

pub fn tag_for(suit: Int) -> Tag { max_suits - 1 - suit }

// The tags of a hand's keys from high to low, with a byte for each and the highest key's lowest.
pub type Order = u64

pub spec fn tag_at(order: Order, at: Int) -> Int {
  if 0 <= at < max_suits { (order >> (8 * at)) % max_suits } else { 0 }
}

pub inline fn order_of<n>(sorted: Keys) -> Order {
  claim every at in 0..n { tag_at(result, at) == sorted[at] % max_suits }

  var order: Order = 0
  for at in 0..n { order |= u64(tag_of(sorted[at])) << (8 * at) }
  order
}

// The category of a suit that's in this group, and holds cards of this shape.
pub fn category_for(shapes: Shapes, group: Int, shape: Int) -> Category {
  group * shapes.count + shape
}

// A key for each suit. The spare item keeps the compiler from holding these in a vector register,
// which takes longer to get keys in and out of than it takes to sort them.
pub type Keys = [Key; max_suits + 1]

// Sorts the first n keys from high to low. It's a sorting network, since the order of a hand's
// suits is too random for a branch to predict.
pub inline fn sorted_from_high<n>(keys: Keys) -> Keys {
  claim is_permutation(result[..n], keys[..n])
  claim every at in 1..n { result[at - 1] >= result[at] }

  var sorted = [u64(0); max_suits + 1]
  for at in 0..n { sorted[at] = keys[at] }
  proof starts_on_course(sorted, n)
  for pass in 0..n {
    invariant is_permutation(sorted[..n], keys[..n]) and is_on_course(sorted, n, pass, 0)

    for at in 0..n - 1 {
      invariant is_permutation(sorted[..n], keys[..n]) and is_on_course(sorted, n, pass, at)

      proof waits_on_course(sorted, n, pass, at)
      if at % 2 != pass % 2 { continue }
      spec before = sorted
      (sorted[at], sorted[at + 1]) = high_and_low(sorted[at], sorted[at + 1])
      proof stays_on_course(before, sorted, n, pass, at)
    }

    proof waits_on_course(sorted, n, pass, n - 1)
  }

  proof ends_in_order(sorted, n)
  sorted
}

inline fn high_and_low(a: Key, b: Key) -> (Key, Key) {
  if a < b { (b, a) } else { (a, b) }
}

// For each suit of a numbered hand, the suit that an Order gives its part to.
pub spec fn swap_in(game: Game, order: Order) -> [Int] {
  range_list(0, game.size()).map(suit => max_suits - 1 - tag_at(order, game.deck.position_of(suit)))
}
