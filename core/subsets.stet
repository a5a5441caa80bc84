// Gives an index to each set of cards that can be taken from a pool.
//
// Smaller sets come first. Among sets of one size, those without the pool's lowest card come before
// those with it, and so on for each higher card. Shipped tables of choices rely on this order.

import ./counts { Count, as_count, binomial, choose, max_count, plus }
import ./decks { Cards, max_cards }
import ./math/sets

part proofs/subsets

pub type CardCount = Int where 0 <= it <= max_cards

// `choose` divides, which is too slow to do for each card of a hand.
const pascal = list_binomials()

type Binomials { rows: [[Count; max_cards + 1]; max_cards + 1] }
  claim every n, row in @rows { is_row(row, n) }

fn list_binomials() -> Binomials {
  var rows: [[Count; max_cards + 1]; max_cards + 1] = [[0; max_cards + 1]; max_cards + 1]
  for n in 0..max_cards + 1 {
    for k in 0..max_cards + 1 { rows[n][k] = choose(n, k) }
  }

  Binomials { rows }
}

// Proofs should only know the table by this claim. The prover stalls on loops that index it
// directly.
fn ways_to_take(n: CardCount, k: CardCount) -> Count {
  claim result == as_count(binomial(n, k))

  pascal.rows[n][k]
}

// How many of a pool's sets have at least `least` cards, and fewer than `end`.
pub fn count_sets(pool_size: CardCount, least: CardCount, end: Int) -> Count {
  require end <= max_cards + 1

  claim result == as_count(sets_between(pool_size, least, end))

  var count: Count = 0
  for size in least..end { count = plus(count, ways_to_take(pool_size, size)) }

  count
}

// A set's index among the pool's sets that have at least `least` cards.
pub inline fn index_of_set(pool: Cards, least: CardCount, set: Cards) -> Count {
  proved require is_set_of(pool, least, set)

  claim result == as_count(exact_index(pool, least, set))

  var left = pool, left_size = pool.count_ones(), wanted = set.count_ones()
  var index = count_sets(left_size, least, wanted)
  while left != 0 {
    invariant left_size == left.count_ones() and wanted == (set & left).count_ones()
    invariant as_count(index + index_in_size(left, set & left))
      == as_count(exact_index(pool, least, set))
    decreases left

    proof passing_card(left, set)
    rest = left & (left - 1)
    left_size -= 1
    if set & (left ^ rest) != 0 {
      index = plus(index, ways_to_take(left_size, wanted))
      wanted -= 1
    }

    left = rest
  }

  index
}

// The set that has an index. It takes a step for each card of the pool, however many sets there
// are.
pub inline fn set_at(pool: Cards, least: CardCount, index: Count) -> Cards {
  proved require index < max_count and index < sets_between(pool.count_ones(), least, max_cards + 1)

  claim is_set_of(pool, least, result) and exact_index(pool, least, result) == index

  var left = pool, left_size = pool.count_ones(), wanted: Int = least, to_skip: Int = index
  while to_skip >= ways_to_take(left_size, wanted) {
    invariant to_skip + sets_between(left_size, least, wanted) == index
    decreases max_cards - wanted

    to_skip -= ways_to_take(left_size, wanted)
    wanted += 1
  }

  spec target = set_in_size(pool, wanted, to_skip)
  proof index_has_set(pool, wanted, to_skip)
  prove target & pool == target
  var set: Cards = 0
  while left != 0 {
    invariant left_size == left.count_ones() and wanted == (target & left).count_ones()
    invariant set == target & ~left and to_skip == index_in_size(left, target & left)
    decreases left

    proof passing_card(left, target)
    rest = left & (left - 1)
    left_size -= 1
    sets_without = ways_to_take(left_size, wanted)
    if to_skip >= sets_without {
      set |= left ^ rest
      to_skip -= sets_without
      wanted -= 1
    }

    left = rest
  }

  prove set == target
  set
}

// How many sets of n cards have at least `least` of them, and fewer than `end`.
pub spec fn sets_between(n: Int, least: Int, end: Int) -> Int {
  decreases max(end - least, 0)
  claim result >= 0

  if end <= least { 0 } else { sets_between(n, least, end - 1) + binomial(n, end - 1) }
}

pub spec fn exact_index(pool: Cards, least: Int, set: Cards) -> Int {
  sets_between(pool.count_ones(), least, set.count_ones()) + index_in_size(pool, set)
}

// A set's index among those of its own size.
spec fn index_in_size(pool: Cards, set: Cards) -> Int {
  decreases pool
  claim result >= 0

  if pool == 0 { return 0 }
  rest = pool & (pool - 1)
  passed = if set & (pool ^ rest) != 0 { binomial(rest.count_ones(), set.count_ones()) } else { 0 }
  passed + index_in_size(rest, set & rest)
}
