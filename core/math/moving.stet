// Moving a set of cards by a swap, one suit at a time.

import ../decks { Cards, Deck, is_span }
import ./hands { is_hand, number_of, order_of }
import ./numbers { is_number }
import ./paths { Game }
import ./polynomials { item }
import ./sorting { inverse }
import ./swaps { is_swap, moves, swap_between, turns_into }
import ./undealing { hand_for }
import ../counts { max_count }
import ./sets

// For each suit of the hand that stands for this one's number, the suit that plays its part.
pub spec fn swap_for(game: Game, hand: [Cards]) -> [Int] {
  range_list(0, game.size()).map(suit => item(order_of(game, hand), game.deck.position_of(suit)))
}

pub proof fn swap_gives_hand(game: Game, hand: [Cards]) {
  require is_hand(game, hand), game.count() <= max_count

  spec number = number_of(game, hand)
  claim is_number(game, number)
  claim turns_into(game.deck, swap_for(game, hand), hand_for(game, number), hand)

  hands.hand_has_path(game, hand)
  undealing.number_has_hand(game, number)
  swaps.same_number_is_a_swap(game, hand_for(game, number), hand)
  prove every suit in 0..game.size() {
    inverse(game.deck.suits_by_position())[suit] == game.deck.position_of(suit)
  }
}

// Going from my suits to the numbered hand's, and on to yours, is the swap between our hands.
pub proof fn swaps_join(
  game: Game,
  mine: [Cards],
  yours: [Cards],
  numbered: Cards,
  my_cards: Cards,
  your_cards: Cards,
) {
  require is_hand(game, mine), is_hand(game, yours)
  require moves(game.deck, swap_for(game, mine), numbered, my_cards)
  require moves(game.deck, swap_for(game, yours), numbered, your_cards)

  spec swap = swap_between(game, mine, yours)
  claim moves(game.deck, swap, my_cards, your_cards)

  sorting.inverse_undoes(order_of(game, mine))
  decks.positions_are_sorted(game.deck)
  prove every suit in 0..game.size() {
    game.deck.ranks_in(your_cards, swap[suit]) == game.deck.ranks_in(my_cards, suit)
  } by {
    source = game.deck.suit_at(inverse(order_of(game, mine))[suit])
    prove swap_for(game, mine)[source] == suit and swap_for(game, yours)[source] == swap[suit]
  }
}

// A set of cards is known by what it has in each suit.
pub proof fn suits_tell_cards(deck: Deck, a: Cards, b: Cards) {
  require deck.has_all(a), deck.has_all(b)
  require every suit in 0..deck.suits.size { deck.ranks_in(a, suit) == deck.ranks_in(b, suit) }

  claim a == b

  prove every card in 0..deck.start(deck.suits.size) { has_bit(a, card) == has_bit(b, card) } by {
    decks.bits_of_suit(deck, a, deck.suit_of(card))
    decks.bits_of_suit(deck, b, deck.suit_of(card))
  }

  sets.same_set(a, b)
}

pub proof fn moved_alike(deck: Deck, swap: [Int], cards: Cards, a: Cards, b: Cards) {
  require is_swap(deck, swap), deck.has_all(a), deck.has_all(b)
  require moves(deck, swap, cards, a), moves(deck, swap, cards, b)

  claim a == b

  sorting.inverse_undoes(swap)

  suits_tell_cards(deck, a, b)
}

pub proof fn one_way_to_move(deck: Deck, swap: [Int], cards: Cards) {
  require is_swap(deck, swap)

  claim every a: Cards {
    every b: Cards {
      if is_moved(deck, swap, cards, a) and is_moved(deck, swap, cards, b) { a == b }
    }
  } by {
    if is_moved(deck, swap, cards, a) and is_moved(deck, swap, cards, b) {
      moved_alike(deck, swap, cards, a, b)
    }
  }
}

spec fn is_moved(deck: Deck, swap: [Int], cards: Cards, moved: Cards) -> Bool {
  moves(deck, swap, cards, moved) and deck.has_all(moved)
}

// Whether each of the cards has either been moved, or is still left.
pub spec fn is_moving(deck: Deck, swap: [Int], cards: Cards, left: Cards, moved: Cards) -> Bool {
  opaque

  deck.has_all(left) and deck.has_all(moved) and every suit, to in swap {
    deck.ranks_in(moved, to) | deck.ranks_in(left, suit) == deck.ranks_in(cards, suit)
  }
}

pub proof fn ends_of_moving(deck: Deck, swap: [Int], cards: Cards, moved: Cards) {
  require is_swap(deck, swap), deck.has_all(cards)

  claim is_moving(deck, swap, cards, cards, 0)
  claim if is_moving(deck, swap, cards, 0, moved) {
    moves(deck, swap, cards, moved) and deck.has_all(moved)
  }

  prove every suit in 0..deck.suits.size { deck.ranks_in(0, suit) == 0 }
}

proof fn bits_of_rotation(set: u64, places: Int) {
  require -64 < places < 64

  claim every k in 0..64 {
    has_bit(set.rotate_left(places), k) == has_bit(set, (k - places + 64) % 64)
  }
}

pub proof fn moving_suit(
  deck: Deck,
  swap: [Int],
  cards: Cards,
  left: Cards,
  moved: Cards,
  suit: Int,
  whole: Cards,
) {
  require is_swap(deck, swap), is_moving(deck, swap, cards, left, moved)
  require 0 <= suit < deck.suits.size, is_span(whole, deck.start(suit), deck.end(suit))

  spec (from, to) = (deck.start(suit), deck.start(swap[suit]))
  claim from < 64 and to < 64
  claim is_moving(deck, swap, cards, left & ~whole, moved | (left & whole).rotate_left(to - from))

  decks.suits_are_in_order(deck)
  (rest, part) = (left & ~whole, (left & whole).rotate_left(to - from))
  bits_of_rotation(left & whole, to - from)
  prove every card in 0..64 {
    has_bit(part, card) == (to <= card < to + deck.ranks(suit) and has_bit(left, card - to + from))
  }

  prove every other, its in swap {
    deck.ranks_in(moved | part, its) | deck.ranks_in(rest, other) == deck.ranks_in(cards, other)
  } by {
    decks.bits_of_suit(deck, moved, its)
    decks.bits_of_suit(deck, rest, other)
    decks.bits_of_suit(deck, left, other)
    prove (its == swap[suit]) == (other == suit) and deck.ranks(its) == deck.ranks(other)
    sets.same_set(
      deck.ranks_in(moved | part, its) | deck.ranks_in(rest, other),
      deck.ranks_in(moved, its) | deck.ranks_in(left, other),
    )
  }
}
