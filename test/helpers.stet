// What the scripts in this folder share, with each other and with the tests.

import cardhands { Cards }

// The demo's game has 144,420 numbers. With 3 bits each for one of five discards, their slots take
// this many bytes, and the table's label follows.
pub const discard_slots_size = 54_158

// Calls visit with every set of this many cards of the standard deck.
pub fn each_set<E>(size: Int, visit: fn(Cards) fails E) fails E {
  var cards = (u64(1) << size) - 1
  while cards < 1 << 52 {
    visit(cards)

    // The next higher number with as many bits set.
    carried = cards + (u64(1) << cards.trailing_zeros())
    cards = carried | ((cards ^ carried) >> (cards.trailing_zeros() + 2))
  }
}

// The cards whose rank the hand has more than once.
pub fn paired_cards(hand: Cards) -> Cards {
  var paired: Cards = 0
  for rank in 0..13 {
    cards = hand & (0x80_0400_2001 << rank)
    if cards.count_ones() > 1 { paired |= cards }
  }

  paired
}
