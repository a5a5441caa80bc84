// Has the suit that's trumps in a deal trade places with the deck's own trump suit.
//
// This isn't a swap, which never moves a trump. It turns the player's hand into the matching hand,
// which is the one that a table has advice for.

import ./decks { Cards, Deck, max_cards, max_suits }

pub type BadTrumps = no_trump_suit | no_such_suit(Int) | other_size(Int)

BadTrumps is Shown {
  fn text(self) -> Text {
    match self {
      :no_trump_suit => "no suit can be named as trumps, since the deck has no trump suit"
      :no_such_suit(suit) => "the deck has no suit {suit}"
      :other_size(suit) => "suit {suit} isn't the same size as the deck's first trump suit"
    }
  }
}

// Two suits of one size that trade places, rank for rank. They may be the same suit.
pub type Trade {
  pub readonly low: Int where 0 <= it < max_suits,
  pub readonly high: Int where 0 <= it < max_suits,
  low_cards: Cards,
  // How many bits the high suit starts above the low one.
  distance: Int where 0 <= it < max_cards,
}

// The trade for a deal in which this suit is trumps.
pub fn Trade.new(deck: Deck, trumps: Int) -> Trade fails BadTrumps {
  first = deck.suits.find_where(suit => suit is :trump(_)) else fail :no_trump_suit
  if not (0 <= trumps < deck.suits.size) { fail :no_such_suit(trumps) }
  if deck.suits[trumps].ranks() != deck.suits[first].ranks() { fail :other_size(trumps) }

  (low, high) = (min(first, trumps), max(first, trumps))
  distance = deck.first_bit(high) - deck.first_bit(low)
  Trade { low, high, low_cards: deck.cards_of(low), distance }
}

// Trading again undoes it. Any bits that aren't the deck's cards stay where they are.
pub inline fn Trade.apply(self, cards: Cards) -> Cards {
  differing = (cards ^ (cards >> @distance)) & @low_cards
  cards ^ differing ^ (differing <<% @distance)
}
