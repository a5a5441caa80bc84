import random
import ../draws { SuitOdds, draw_suits }
import ../plain

test "the named suit trades places with the first trump suit, and other bits stay" {
  deck = Deck([:plain(3), :trump(3), :trump(2), :plain(3)])
  expect Trade(deck, 0).apply(0b1_110_01_100_011) == 0b1_110_01_011_100
  expect Trade(deck, 1).apply(0b1_110_01_100_011) == 0b1_110_01_100_011
  expect Trade(deck, 3).apply(0b1_110_01_100_011) == 0b1_100_01_110_011
}

test "the suits can fill the whole word" (cards: u64) {
  expect Trade(Deck([:plain(32), :trump(32)]), 0).apply(cards) == cards.rotate_left(32)
  expect Trade(Deck([:trump(64)]), 0).apply(cards) == cards
}

test "a suit that can't trade places is refused, with the reason" {
  deck = Deck([:plain(6), :plain(7), :trump(6), :trump(2)])
  for suit in [-1, 4, Int.min_value(), Int.max_value()] {
    expect Trade(deck, suit) fails :no_such_suit(suit)
  }

  for suit in [1, 3] { expect Trade(deck, suit) fails :other_size(suit) }
  for suit in -1..=4 { expect Trade(Deck.standard(), suit) fails :no_trump_suit }
}

test "a second trump suit of the first one's size is the last reason to be given" {
  deck = Deck([:trump(6), :plain(6), :trump(2), :plain(7), :trump(6)])
  for suit in [0, 1, 4] { expect Trade(deck, suit) fails :ambiguous_trumps }
  for suit in [2, 3] { expect Trade(deck, suit) fails :other_size(suit) }
  for suit in [-1, 5] { expect Trade(deck, suit) fails :no_such_suit(suit) }
}

test "a trade gives what moving a card at a time does" (seed: Int) {
  var rng = random.new(seed)
  (usual_ranks, suit_count) = (rng.between(1, 8), rng.between(1, 8))
  odds = SuitOdds { usual_ranks, usual_chance: 0.7, most_ranks: 8, trump_chance: 0.3 }
  suits = draw_suits(edit rng, suit_count, odds)

  hand = plain.deal(suits, [rng.between(0, plain.card_count(suits))], edit rng)
  for trumps in -1..=suits.size {
    if plain.trade_for(suits, trumps) is some(trade) {
      expect [Trade(Deck(suits), trumps).apply(hand[0])] == plain.swapped(suits, trade, hand)
    } else {
      expect Trade(Deck(suits), trumps) fails _
    }
  }
}
