// A number's hand, put together a suit at a time in the order of its path.

import ../decks { Cards, Deck }
import ./numbers { is_number }
import ./paths { Game }
import ./sets { is_within }
import ./undealing { hand_for, held_at }
import ./hands
import ./moving

// A set of ranks as cards of a suit.
pub spec fn in_suit(deck: Deck, suit: Int, set: u64) -> Cards {
  if deck.start(suit) < 64 { set <<% deck.start(suit) } else { 0 }
}

pub proof fn bits_in_suit(deck: Deck, suit: Int, set: u64) {
  require 0 <= suit < deck.suits.size, is_within(set, deck.ranks(suit))

  spec (cards, start) = (in_suit(deck, suit, set), deck.start(suit))
  claim start < 64 and deck.has_all(cards)
  claim every card in 0..64 {
    has_bit(cards, card) == (start <= card < deck.end(suit) and has_bit(set, card - start))
  }

  decks.suits_are_in_order(deck)
}

// A round's cards in the suits before a position. A round past the last has none.
pub spec fn part_for(game: Game, number: Int, round: Int, at: Int) -> Cards {
  if at <= 0 { return 0 }
  set = held_at(game, number, at - 1).set(round)
  part_for(game, number, round, at - 1) | in_suit(game.deck, game.deck.suit_at(at - 1), set)
}

pub proof fn set_is_within(game: Game, number: Int, round: Int, at: Int) {
  require is_number(game, number), 0 <= at < game.size()

  spec (held, suit) = (held_at(game, number, at), game.deck.suit_at(at))
  claim 0 <= suit < game.size() and held.ranks == game.deck.ranks(suit)
  claim is_within(held.set(round), held.ranks)

  undealing.suit_of_number(game, number, at)
}

pub proof fn suits_of_part(game: Game, number: Int, round: Int, end: Int) {
  require is_number(game, number), 0 <= end <= game.size()

  decreases end

  spec (deck, part) = (game.deck, part_for(game, number, round, end))
  claim deck.has_all(part)
  claim every at in 0..game.size() {
    deck.ranks_in(part, deck.suit_at(at))
      == if at < end { held_at(game, number, at).set(round) } else { 0 }
  } by {
    suit = deck.suit_at(at)
    decks.bits_of_suit(deck, part_for(game, number, round, end - 1), suit)
    sets.same_set(
      deck.ranks_in(part, suit),
      if at < end { held_at(game, number, at).set(round) } else { 0 },
    )
  }

  decks.positions_are_sorted(deck)
  decks.suits_are_in_order(deck)
  if end > 0 {
    (last, set) = (deck.suit_at(end - 1), held_at(game, number, end - 1).set(round))
    suits_of_part(game, number, round, end - 1)
    set_is_within(game, number, round, end - 1)
    bits_in_suit(deck, last, set)
  }
}

pub proof fn parts_make_hand(game: Game, number: Int, round: Int) {
  require is_number(game, number), 0 <= round < game.shapes.rounds.size

  spec (hand, part) = (hand_for(game, number), part_for(game, number, round, game.size()))
  claim part == hand[round]

  deck = game.deck
  undealing.number_has_hand(game, number)
  suits_of_part(game, number, round, game.size())
  decks.positions_are_sorted(deck)
  prove every suit in 0..game.size() {
    deck.ranks_in(part, suit) == deck.ranks_in(hand[round], suit)
  } by {
    prove deck.suit_at(deck.position_of(suit)) == suit
  }

  moving.suits_tell_cards(deck, part, hand[round])
}

// The cards of the first two rounds in the suits before a position.
pub spec fn early_part(game: Game, number: Int, end: Int) -> Cards {
  part_for(game, number, 0, end) | part_for(game, number, 1, end)
}

pub proof fn suit_of_early_part(game: Game, number: Int, at: Int, end: Int) {
  require is_number(game, number), 0 <= at < end <= game.size()

  spec (deck, early) = (game.deck, early_part(game, number, end))
  claim deck.has_all(early)
    and deck.ranks_in(early, deck.suit_at(at)) == held_at(game, number, at).taken(2)

  (held, suit) = (held_at(game, number, at), deck.suit_at(at))
  (first, second) = (part_for(game, number, 0, end), part_for(game, number, 1, end))
  decks.positions_are_sorted(deck)
  suits_of_part(game, number, 0, end)
  suits_of_part(game, number, 1, end)
  decks.bits_of_suit(deck, first, suit)
  decks.bits_of_suit(deck, second, suit)
  sets.same_set(deck.ranks_in(early, suit), held.set(0) | held.set(1))
}
