// Gives an index to each set of cards that can be taken from a pool.
//
// Smaller sets come first. Among sets of one size, those without the pool's lowest card come before
// those with it, and so on for each higher card. Shipped tables of choices rely on this order.

import ./counts { Count, choose, plus }
import ./decks { Cards, max_cards }

pub type CardCount = Int where 0 <= it <= max_cards

// `choose` divides, which is too slow to do for each card of a hand.
const pascal = list_binomials()

type Binomials { rows: [[Count; max_cards + 1]; max_cards + 1] }

fn list_binomials() -> Binomials {
  var rows: [[Count; max_cards + 1]; max_cards + 1] = [[0; max_cards + 1]; max_cards + 1]
  for n in 0..max_cards + 1 {
    for k in 0..max_cards + 1 { rows[n][k] = choose(n, k) }
  }

  Binomials { rows }
}

// How many of a pool's sets have at least `least` cards, and fewer than `end`.
pub fn count_sets(pool_size: CardCount, least: CardCount, end: Int) -> Count {
  require end <= max_cards + 1

  var count: Count = 0
  for size in least..end { count = plus(count, pascal.rows[pool_size][size]) }
  count
}

// A set's index among the pool's sets that have at least `least` cards.
pub inline fn index_of_set(pool: Cards, least: CardCount, set: Cards) -> Count {
  var left = pool, left_size = pool.count_ones(), wanted = set.count_ones()
  var index = count_sets(left_size, least, wanted)
  while left != 0 {
    rest = left & (left - 1)
    left_size -= 1
    if set & (left ^ rest) != 0 {
      index += pascal.rows[left_size][wanted]
      wanted -= 1
    }

    left = rest
  }

  index
}

// The set that has an index. It takes a step for each card of the pool, however many sets there
// are.
pub inline fn set_at(pool: Cards, least: CardCount, index: Count) -> Cards {
  var left = pool, left_size = pool.count_ones(), wanted: Int = least, to_skip: Int = index
  while to_skip >= pascal.rows[left_size][wanted] {
    to_skip -= pascal.rows[left_size][wanted]
    wanted += 1
  }

  var set: Cards = 0
  while left != 0 {
    rest = left & (left - 1)
    left_size -= 1
    sets_without = pascal.rows[left_size][wanted]
    if to_skip >= sets_without {
      set |= left ^ rest
      to_skip -= sets_without
      wanted -= 1
    }

    left = rest
  }

  set
}
