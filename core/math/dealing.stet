// A suit's shape and index, part of the way through a hand's cards. The code goes a round at a
// time, and takes each round's cards from the lowest bit up.

import ../counts { max_count }
import ../decks { Cards, is_span }
import ./hands { dealt_before, holding, is_hand }
import ./paths { Game }
import ./sets { count_below, place_of, set_index }
import ./suits { card_weight, last_unit }
import ../shapes

// How many of a suit's ranks are below a card.
pub spec fn ranks_below(game: Game, suit: Int, card: Int) -> Int {
  max(0, min(card - game.deck.start(suit), game.deck.ranks(suit)))
}

pub spec fn shape_so_far(game: Game, hand: [Cards], suit: Int, round: Int, card: Int) -> Int {
  opaque

  holding(game, hand, suit).shape_at(round, ranks_below(game, suit, card))
}

pub spec fn index_so_far(game: Game, hand: [Cards], suit: Int, round: Int, card: Int) -> Int {
  opaque

  holding(game, hand, suit).index_at(round, ranks_below(game, suit, card))
}

pub proof fn ends_of_round(game: Game, hand: [Cards], suit: Int, round: Int) {
  require 0 <= suit < game.size(), round >= 0

  spec held = holding(game, hand, suit)
  claim shape_so_far(game, hand, suit, round, 0) == held.shape_before(round)
  claim index_so_far(game, hand, suit, round, 0) == held.index_before(round)
  claim shape_so_far(game, hand, suit, round, 64) == held.shape_before(round + 1)
  claim index_so_far(game, hand, suit, round, 64) == held.index_before(round + 1)

  decks.suits_are_in_order(game.deck)
  suits.ends_of_round(held, round)
}

// Going past these bits changes nothing, if the round has none of them in this suit.
pub proof fn skipping_cards(game: Game, hand: [Cards], suit: Int, round: Int, low: Int, high: Int) {
  require 0 <= suit < game.size(), 0 <= round < hand.size, low <= high
  require every card in max(low, game.deck.start(suit))..min(high, game.deck.end(suit)) {
    not has_bit(hand[round], card)
  }

  claim shape_so_far(game, hand, suit, round, high) == shape_so_far(game, hand, suit, round, low)
  claim index_so_far(game, hand, suit, round, high) == index_so_far(game, hand, suit, round, low)

  (first, end) = (ranks_below(game, suit, low), ranks_below(game, suit, high))
  suits.skipping_ranks(holding(game, hand, suit), round, first, end)
}

// A card's position among the ranks that earlier rounds left in its suit.
pub spec fn place_in(game: Game, hand: [Cards], round: Int, card: Int) -> Int {
  opaque

  suit = game.deck.suit_of(card)
  place_of(card - game.deck.start(suit), holding(game, hand, suit).taken(round))
}

pub proof fn adding_card(game: Game, hand: [Cards], round: Int, card: Int) {
  require is_hand(game, hand), 0 <= round < hand.size, 0 <= card < 64, has_bit(hand[round], card)

  spec (suit, unit) = (game.deck.suit_of(card), game.shapes.unit(round))
  spec (ranks, place) = (game.deck.ranks(suit), place_in(game, hand, round, card))
  spec shape = shape_so_far(game, hand, suit, round, card + 1)
  spec index = index_so_far(game, hand, suit, round, card + 1)
  spec weight = card_weight(game.shapes, ranks, shape, place)
  claim 0 <= suit < game.size() and game.deck.start(suit) <= card < game.deck.end(suit)
  claim card < game.deck.start(game.size()) and 0 <= place < ranks
  claim shape == shape_so_far(game, hand, suit, round, card) + unit
  claim 0 < unit <= shape < game.shapes.count and last_unit(game.shapes, shape) == unit
  claim index == index_so_far(game, hand, suit, round, card) + weight
  claim weight <= index <= holding(game, hand, suit).index()
  claim index < game.shapes.ways_to_hold(shape, ranks)

  prove card < game.deck.start(game.size())
  hands.sets_of_holding(game, hand, suit, round)
  hands.holding_is_valid(game, hand, suit)
  suits.adding_card(holding(game, hand, suit), round, card - game.deck.start(suit))
}

// The code finds a place by counting the lower cards that no earlier round has.
pub proof fn counting_place(game: Game, hand: [Cards], round: Int, card: Int, lower: Cards) {
  spec suit = game.deck.suit_of(card)

  require 0 <= round <= hand.size, 0 <= card < game.deck.start(game.size())
  require is_span(lower, game.deck.start(suit), card)

  claim (lower & ~dealt_before(hand, round)).count_ones() == place_in(game, hand, round, card)

  (start, earlier) = (game.deck.start(suit), dealt_before(hand, round))
  hands.sets_of_holding(game, hand, suit, round)
  sets.count_in_span(game.deck.ranks_in(earlier, suit), earlier, lower, start, card - start)
}

// It finds a shape by counting a round's cards in part of a suit.
pub proof fn counting_cards(
  game: Game,
  hand: [Cards],
  round: Int,
  suit: Int,
  span: Cards,
  end: Int,
) {
  require 0 <= round < hand.size, 0 <= suit < game.size()
  require game.deck.start(suit) <= end <= game.deck.end(suit),
    is_span(span, game.deck.start(suit), end)

  spec (held, cards) = (holding(game, hand, suit), (hand[round] & span).count_ones())
  claim cards == count_below(held.set(round), end - game.deck.start(suit))
  claim shape_so_far(game, hand, suit, round, end)
    == held.shape_before(round) + cards * game.shapes.unit(round)

  start = game.deck.start(suit)
  decks.suits_are_in_order(game.deck)
  decks.bits_of_suit(game.deck, hand[round], suit)
  sets.count_in_span(held.set(round), hand[round], span, start, end - start)
  unfold held.shape_at(round, end - start)
}

// Whether `left` has just the round's cards from this one up.
pub spec fn is_left(left: Cards, cards: Cards, from: Int) -> Bool {
  opaque

  0 <= from <= 64 and every card in 0..64 {
    has_bit(left, card) == (card >= from and has_bit(cards, card))
  }
}

pub proof fn all_are_left(cards: Cards) { claim is_left(cards, cards, 0) }

// What a loop over a round's cards needs on each pass, and once there are none left.
pub proof fn next_card(game: Game, hand: [Cards], round: Int, left: Cards, from: Int) {
  require 0 <= round < hand.size, is_left(left, hand[round], from)

  spec card = if left == 0 { 64 } else { left.trailing_zeros() }
  claim if left != 0 {
    0 <= card < 64
      and has_bit(hand[round], card)
      and is_left(left & (left - 1), hand[round], card + 1)
  }

  claim every suit in 0..game.size() {
    end = if left == 0 or suit == game.deck.suit_of(card) { card } else { card + 1 }
    shape_so_far(game, hand, suit, round, end) == shape_so_far(game, hand, suit, round, from)
      and index_so_far(game, hand, suit, round, end) == index_so_far(game, hand, suit, round, from)
  } by {
    end = if left == 0 or suit == game.deck.suit_of(card) { card } else { card + 1 }
    decks.suits_are_in_order(game.deck)
    skipping_cards(game, hand, suit, round, from, end)
  }

  if left != 0 { sets.lowest_bit(left) }
}

// The first round finds every suit whole.
pub proof fn first_round(game: Game, hand: [Cards], suit: Int, end: Int) {
  require 0 <= suit < game.size(), hand.size > 0, game.deck.ranks(suit) <= end <= 64

  spec (held, set) = (holding(game, hand, suit), game.deck.ranks_in(hand[0], suit))
  claim held.shape_before(1) == set.count_ones()
  claim held.index_before(1) == set_index(set, 0, end)

  hands.sets_of_holding(game, hand, suit, 0)
  sets.counts_all_ones(set, held.ranks)
  shapes.no_cards(game.shapes, held.ranks)
  prove held.ways_before(0) == 1 and game.shapes.unit(0) == 1
}

// How the code takes a suit's cards out of a set.
pub proof fn masking_suit(game: Game, cards: Cards, suit: Int, mask: u64) {
  require 0 <= suit < game.size(), is_span(mask, 0, game.deck.ranks(suit))

  claim game.deck.start(suit) < 64
    and (cards >> game.deck.start(suit)) & mask == game.deck.ranks_in(cards, suit)

  sets.same_set((cards >> game.deck.start(suit)) & mask, game.deck.ranks_in(cards, suit))
}
