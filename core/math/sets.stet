// Sets of ranks, with a bit for each, and the index of a set among those of its size.

import ../counts { binomial }
import ../decks { is_span }

// How many of a set's ranks are below `end`.
pub spec fn count_below(set: u64, end: Int) -> Int {
  claim 0 <= result <= max(end, 0)

  if end <= 0 { 0 } else { count_below(set, end - 1) + Int(has_bit(set, end - 1)) }
}

// A rank's position among those that aren't taken.
pub spec fn place_of(rank: Int, taken: u64) -> Int { rank - count_below(taken, rank) }

// The kth lowest rank of a set weighs choose(place, k). This adds up the ranks below `end`.
pub spec fn set_index(set: u64, taken: u64, end: Int) -> Int {
  claim result >= 0

  if end <= 0 { return 0 }
  weight = binomial(place_of(end - 1, taken), count_below(set, end))
  set_index(set, taken, end - 1) + if has_bit(set, end - 1) { weight } else { 0 }
}

pub spec fn are_apart(a: u64, b: u64) -> Bool {
  every rank in 0..64 { not (has_bit(a, rank) and has_bit(b, rank)) }
}

pub spec fn is_within(set: u64, ranks: Int) -> Bool {
  every rank in 0..64 { rank < ranks or not has_bit(set, rank) }
}

pub proof fn bits_of_pair(a: u64, b: u64) {
  claim every k in 0..64 { has_bit(a | b, k) == (has_bit(a, k) or has_bit(b, k)) } by bits
  claim every k in 0..64 { has_bit(a & b, k) == (has_bit(a, k) and has_bit(b, k)) } by bits
  claim every k in 0..64 { has_bit(a & ~b, k) == (has_bit(a, k) and not has_bit(b, k)) } by bits
  claim (a & b == 0) == are_apart(a, b) by bits
}

pub proof fn bits_of_shift(set: u64, shift: Int) {
  require 0 <= shift < 64

  claim every k in 0..64 { has_bit(set >> shift, k) == has_bit(set, k + shift) } by bits
}

// A suit's cards, as the code cuts them at one of them and moves them down.
pub proof fn parts_of_span(cards: u64, start: Int, end: Int, card: Int) {
  require 0 <= start <= card < end <= 64, is_span(cards, start, end)

  spec lower = cards & ((u64(1) << card) - 1)
  claim is_span(lower, start, card) and is_span(cards ^ lower, card, end) by bits
  claim is_span(cards >> start, 0, end - start) by bits
}

pub proof fn adding_bit(set: u64, rank: Int) {
  require 0 <= rank < 64

  claim every k in 0..64 {
    has_bit(set | (u64(1) << rank), k) == (has_bit(set, k) or k == rank)
  } by bits
}

pub proof fn below_power(set: u64, ranks: Int) {
  require 0 <= ranks < 64

  claim (set < u64(1) << ranks) == is_within(set, ranks) by bits
}

pub proof fn dropping_bits(set: u64, part: u64, rank: Int) {
  require 0 <= rank < 64

  claim if has_bit(set, rank) and has_bit(part, rank) { set & ~part < set } by bits
}

pub proof fn same_set(a: u64, b: u64) {
  claim if every k in 0..64 { has_bit(a, k) == has_bit(b, k) } { a == b } by bits
}

// What a loop over a set's bits learns on each pass.
pub proof fn lowest_bit(set: u64) {
  require set != 0

  spec lowest = set.trailing_zeros()
  claim 0 <= lowest < 64 and has_bit(set, lowest) by bits
  claim every k in 0..64 { k >= lowest or not has_bit(set, k) } by bits
  claim every k in 0..64 {
    has_bit(set & (set - 1), k) == (has_bit(set, k) and k != lowest)
  } by bits
}

pub proof fn counts_all_ones(set: u64, ranks: Int) {
  require 0 <= ranks <= 64, is_within(set, ranks)

  claim set.count_ones() == count_below(set, ranks)

  ones_above(set, 0, ranks)
}

proof fn ones_above(set: u64, rank: Int, end: Int) {
  require 0 <= rank <= end <= 64, is_within(set, end)

  decreases end - rank
  claim ones_from(set, rank) == count_below(set, end) - count_below(set, rank)
  claim ones_from(set, 0) == set.count_ones()

  if rank < end {
    ones_after_shift(set, rank)
    ones_above(set, rank + 1, end)
  } else if end < 64 {
    nothing_above(set, end)
  }
}

spec fn ones_from(set: u64, rank: Int) -> Int {
  opaque

  if 0 <= rank < 64 { (set >> rank).count_ones() } else { 0 }
}

proof fn nothing_above(set: u64, end: Int) {
  require 0 <= end < 64

  claim if is_within(set, end) { set >> end == 0 } by bits
}

proof fn ones_after_shift(set: u64, rank: Int) {
  require 0 <= rank < 64

  claim ones_from(set, rank) == ones_from(set, rank + 1) + Int(has_bit(set, rank))
}

pub proof fn counts_grow(set: u64, taken: u64, low: Int, high: Int) {
  require 0 <= low <= high

  decreases high
  claim count_below(set, low) <= count_below(set, high) <= count_below(set, low) + high - low
  claim set_index(set, taken, low) <= set_index(set, taken, high)

  if low < high { counts_grow(set, taken, low, high - 1) }
}

pub proof fn nothing_between(set: u64, taken: u64, low: Int, high: Int) {
  require 0 <= low <= high, every rank in low..high { not has_bit(set, rank) }

  decreases high
  claim count_below(set, high) == count_below(set, low)
  claim set_index(set, taken, high) == set_index(set, taken, low)

  if low < high { nothing_between(set, taken, low, high - 1) }
}

pub proof fn same_below(a: u64, b: u64, taken: u64, end: Int) {
  require every rank in 0..end { has_bit(a, rank) == has_bit(b, rank) }

  claim count_below(a, end) == count_below(b, end)
  claim set_index(a, taken, end) == set_index(b, taken, end)

  if end > 0 { same_below(a, b, taken, end - 1) }
}

pub proof fn count_of_union(a: u64, b: u64, end: Int) {
  require are_apart(a, b)

  claim count_below(a | b, end) == count_below(a, end) + count_below(b, end)

  if end > 0 { count_of_union(a, b, end - 1) }
}

pub proof fn ones_of_union(a: u64, b: u64) {
  require a & b == 0

  claim (a | b).count_ones() == a.count_ones() + b.count_ones()

  counts_all_ones(a, 64)
  counts_all_ones(b, 64)
  counts_all_ones(a | b, 64)
}

// Whether `set` has the bits that `cards` has from `start` on, for this many of them.
pub spec fn matches(set: u64, cards: u64, start: Int, size: Int) -> Bool {
  every rank in 0..size { has_bit(set, rank) == has_bit(cards, start + rank) }
}

pub proof fn count_of_part(set: u64, cards: u64, start: Int, size: Int) {
  require start >= 0, size >= 0, matches(set, cards, start, size)

  decreases size
  claim count_below(cards, start + size) == count_below(cards, start) + count_below(set, size)

  if size > 0 { count_of_part(set, cards, start, size - 1) }
}

// The code counts a suit's cards where they lie.
pub proof fn count_in_span(set: u64, cards: u64, span: u64, start: Int, size: Int) {
  require 0 <= start, 0 <= size, start + size <= 64
  require matches(set, cards, start, size), is_span(span, start, start + size)

  claim (cards & span).count_ones() == count_below(set, size)
  claim (span & ~cards).count_ones() == place_of(size, set)

  bits_of_pair(span, cards)
  counts_all_ones(cards & span, start + size)
  nothing_between(cards & span, 0, 0, start)
  count_of_part(set, cards & span, start, size)

  counts_all_ones(span & ~cards, start + size)
  count_of_rest(set, span & ~cards, start, size)
}

// The same as `count_of_part`, where the cards have just the bits that the set lacks.
pub proof fn count_of_rest(set: u64, cards: u64, start: Int, size: Int) {
  require start >= 0, size >= 0
  require every rank in 0..size { has_bit(set, rank) != has_bit(cards, start + rank) }

  decreases size
  claim count_below(cards, start + size) == count_below(cards, start) + place_of(size, set)

  if size > 0 { count_of_rest(set, cards, start, size - 1) }
}

pub proof fn index_is_in_range(set: u64, taken: u64, end: Int) {
  require end >= 0, are_apart(set, taken)

  claim set_index(set, taken, end) < binomial(place_of(end, taken), count_below(set, end))

  if end > 0 { index_is_in_range(set, taken, end - 1) }
}

// Sets of one size have different indexes, since a set's highest rank outweighs any lower ones.
pub proof fn index_tells_set(a: u64, b: u64, taken: u64, end: Int) {
  require end >= 0, are_apart(a, taken), are_apart(b, taken)
  require count_below(a, end) == count_below(b, end)
  require set_index(a, taken, end) == set_index(b, taken, end)

  claim every rank in 0..end { has_bit(a, rank) == has_bit(b, rank) }

  if end > 0 {
    index_is_in_range(a, taken, end - 1)
    index_tells_set(a, b, taken, end - 1)
  }
}
