// Has the suit that's trumps in a deal trade places with the deck's own trump suit.
//
// This isn't a swap, which never moves a trump. It turns the player's hand into the matching hand,
// which is the one that a table has advice for.

import ../failures { BadTrumps }
import ./decks { Cards, Deck, is_span, max_cards, max_suits }
import ./math/hands { cards_in_suit, holding, is_hand }
import ./math/moving
import ./math/paths { Game }
import ./math/sets
import ./math/sorting { is_shuffle }
import ./math/swaps { moves }

part proofs/trades

// The position of the deck's first trump suit, or -1 if it has none.
pub spec fn first_trump(deck: Deck) -> Int {
  range_list(0, deck.suits.size).find_where(suit => deck.suits[suit] is :trump(_)) else -1
}

pub spec fn can_name(deck: Deck, trumps: Int) -> Bool {
  first_trump(deck) >= 0
    and 0 <= trumps < deck.suits.size
    and deck.ranks(trumps) == deck.ranks(first_trump(deck))
    and not has_ambiguous_trumps(deck)
}

// Whether another trump suit has as many ranks as the first.
pub spec fn has_ambiguous_trumps(deck: Deck) -> Bool {
  first = first_trump(deck)
  any at, suit in deck.suits {
    at != first and suit is :trump(ranks) and ranks == deck.ranks(first)
  }
}

// What each suit becomes when this one is named as trumps.
pub spec fn renaming(deck: Deck, trumps: Int) -> [Int] {
  first = first_trump(deck)
  range_list(0, deck.suits.size).map(suit => {
    if suit == trumps { first } else if suit == first { trumps } else { suit }
  })
}

// Two suits of one size that trade places, rank for rank. They may be the same suit.
pub type Trade {
  pub readonly deck: ProofOnly<Deck>,
  pub readonly trumps: ProofOnly<Int>,
  pub readonly low: Int where 0 <= it < max_suits,
  pub readonly high: Int where 0 <= it < max_suits,
  low_cards: Cards,
  // How many bits the high suit starts above the low one.
  distance: Int where 0 <= it < max_cards,
}
  claim can_name(@deck, @trumps)
  claim @low == low_suit(@deck, @trumps) and @high == high_suit(@deck, @trumps)
  claim is_span(@low_cards, @deck.start(@low), @deck.end(@low))
  claim @distance == @deck.start(@high) - @deck.start(@low)

// The trade for a deal in which this suit is trumps.
pub fn Trade.new(deck: Deck, trumps: Int) -> Trade fails BadTrumps {
  claim succeeds == can_name(deck, trumps)
  claim if succeeds { result.deck == deck and result.trumps == trumps }

  first = deck.suits.find_where(suit => suit is :trump(_)) else fail :no_trump_suit
  if not (0 <= trumps < deck.suits.size) { fail :no_such_suit(trumps) }
  if deck.suits[trumps].ranks() != deck.suits[first].ranks() { fail :other_size(trumps) }

  // The deck doesn't say which of two such suits is the real trumps, or whether the other follows.
  if deck.suits[first + 1..].has(deck.suits[first]) { fail :ambiguous_trumps }

  (low, high) = (min(first, trumps), max(first, trumps))
  proof decks.suits_are_in_order(deck)
  distance = deck.first_bit(high) - deck.first_bit(low)
  Trade {
    deck: proof_only(deck),
    trumps: proof_only(trumps),
    low,
    high,
    low_cards: deck.cards_of(low),
    distance,
  }
}

// Trading again undoes it. Any bits that aren't the deck's cards stay where they are.
pub inline fn Trade.apply(self, cards: Cards) -> Cards {
  claim result == traded(@deck, @trumps, cards)

  proof applying_trade(self, cards)
  differing = (cards ^ (cards >> @distance)) & @low_cards
  cards ^ differing ^ (differing <<% @distance)
}

pub spec fn matching_hand(deck: Deck, trumps: Int, hand: [Cards]) -> [Cards] {
  claim result.size == hand.size

  hand.map(cards => traded(deck, trumps, cards))
}

// A set of cards after a trade. `trade_renames_suits` says what that does to each suit.
pub spec fn traded(deck: Deck, trumps: Int, cards: Cards) -> Cards {
  opaque

  (low, high) = (deck.start(low_suit(deck, trumps)), deck.start(high_suit(deck, trumps)))
  size = deck.ranks(trumps)
  if not (0 <= low <= high < 64 and 1 <= size <= 64) { return cards }
  exchanged(cards, (u64.max_value() >> (64 - size)) <<% low, high - low)
}

spec fn exchanged(cards: Cards, span: Cards, distance: Int) -> Cards {
  if not (0 <= distance < 64) { return cards }
  differing = (cards ^ (cards >> distance)) & span
  cards ^ differing ^ (differing <<% distance)
}

pub spec fn low_suit(deck: Deck, trumps: Int) -> Int { min(first_trump(deck), trumps) }

pub spec fn high_suit(deck: Deck, trumps: Int) -> Int { max(first_trump(deck), trumps) }
