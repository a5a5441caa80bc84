// Slow and obvious versions of what the package does, for the tests to compare it with.

import ./core/decks { Cards }

// Every way to deal rounds of these sizes from these cards.
pub fn all_hands(cards: Cards, sizes: [Size]) -> List<List<Cards>> {
  size = sizes.first() else return [[]]
  var hands = List<List<Cards>>()
  for first in all_sets(cards, size) {
    for rest in all_hands(cards ^ first, sizes[1..]) { hands.push([first] + rest) }
  }

  hands
}

fn all_sets(cards: Cards, size: Int) -> List<Cards> {
  if size == 0 { return [0] }
  if cards.count_ones() < size { return [] }
  lowest = u64(1) << cards.trailing_zeros()
  others = cards ^ lowest
  all_sets(others, size - 1).map(set => set | lowest) + all_sets(others, size)
}
