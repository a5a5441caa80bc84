// How a hand is written out from its keys. Each suit's cards are found from the last to the first,
// and put at their places. Then gaps are opened, to move them to their ranks.

import ../decks { Cards, Deck, is_span }
import ./dealing { is_left }
import ./hands { dealt_before, holding, is_hand }
import ./parts { in_suit }
import ./paths { Game }
import ./sets { are_apart, count_below, is_within, place_of }
import ./suits { Holding }
import ./spreading { is_spread }

// A turn is a round and a rank as one number, in the order that a suit's cards are weighed.

pub spec fn has_turn(held: Holding, turn: Int) -> Bool { has_bit(held.set(turn / 64), turn % 64) }

pub spec fn shape_by(held: Holding, turn: Int) -> Int {
  held.shape_at(turn / 64, min(turn % 64, held.ranks))
}

pub spec fn index_by(held: Holding, turn: Int) -> Int {
  held.index_at(turn / 64, min(turn % 64, held.ranks))
}

// The last turn before `end` that has a card, or -1.
pub spec fn last_turn(held: Holding, end: Int) -> Int {
  opaque

  claim -1 <= result < max(end, 0) and (result < 0 or has_turn(held, result))
  claim every turn in result + 1..end { not has_turn(held, turn) }

  if end <= 0 { -1 } else if has_turn(held, end - 1) { end - 1 } else { last_turn(held, end - 1) }
}

pub proof fn after_turn(held: Holding, turn: Int) {
  require held.is_valid(), turn >= 0

  spec (round, rank) = (turn / 64, turn % 64)
  claim shape_by(held, turn + 1) == held.shape_at(round, min(rank + 1, held.ranks))
  claim index_by(held, turn + 1) == held.index_at(round, min(rank + 1, held.ranks))
  claim if has_turn(held, turn) { round < held.sets.size and rank < held.ranks }
  claim 0 <= held.ranks <= 64
}

pub proof fn skipping_turns(held: Holding, low: Int, high: Int) {
  require held.is_valid(), 0 <= low <= high, every turn in low..high { not has_turn(held, turn) }

  decreases high
  claim shape_by(held, high) == shape_by(held, low) and index_by(held, high) == index_by(held, low)

  if low < high {
    skipping_turns(held, low, high - 1)
    (round, rank) = ((high - 1) / 64, (high - 1) % 64)
    suits.skipping_ranks(held, round, min(rank, held.ranks), min(rank + 1, held.ranks))
  }
}

// Where a card is, while the gaps for the earlier cards from `from` up are still to be opened.
pub spec fn spot(deck: Deck, earlier: Cards, card: Int, from: Int) -> Int {
  opaque

  first = min(card, max(from, deck.start(deck.suit_of(card))))
  card - count_below(earlier, card) + count_below(earlier, first)
}

pub proof fn spot_is_place(deck: Deck, earlier: Cards, card: Int) {
  require 0 <= card < deck.start(deck.suits.size)

  spec (suit, start) = (deck.suit_of(card), deck.start(deck.suit_of(card)))
  claim spot(deck, earlier, card, 0) == start + place_of(card - start, deck.ranks_in(earlier, suit))

  decks.bits_of_suit(deck, earlier, suit)
}

// Whether the writing has got past a card, when it has come down to this turn of a position's suit.
spec fn is_past(deck: Deck, round: Int, card: Int, at: Int, turn: Int) -> Bool {
  suit = deck.suit_of(card)
  deck.position_of(suit) < at
    or (deck.position_of(suit) == at and 64 * round + card - deck.start(suit) >= turn)
}

spec fn has_spots(deck: Deck, hand: [Cards], round: Int, set: Cards, at: Int, turn: Int) -> Bool {
  opaque

  0 <= round < hand.size and every bit in 0..64 {
    has_bit(set, bit) == any card in 0..64 {
      has_bit(hand[round], card)
        and is_past(deck, round, card, at, turn)
        and spot(deck, dealt_before(hand, round), card, 0) == bit
    }
  }
}

pub spec fn is_written(deck: Deck, hand: [Cards], places: [Cards], at: Int, turn: Int) -> Bool {
  opaque

  places.size == hand.size
    and every round, set in places { has_spots(deck, hand, round, set, at, turn) }
}

// Each card of a hand is one of its suit's turns.
proof fn card_has_turn(game: Game, hand: [Cards], round: Int, card: Int) {
  require is_hand(game, hand), 0 <= round < hand.size, 0 <= card < 64, has_bit(hand[round], card)

  spec suit = game.deck.suit_of(card)
  spec rank = card - game.deck.start(suit)
  claim 0 <= suit < game.size() and 0 <= rank < game.deck.ranks(suit)
  claim has_turn(holding(game, hand, suit), 64 * round + rank)
  claim 0 <= game.deck.position_of(suit) < game.size()
  claim game.deck.suit_at(game.deck.position_of(suit)) == suit

  decks.positions_are_sorted(game.deck)
  decks.bits_of_suit(game.deck, hand[round], suit)
}

pub proof fn nothing_is_written(game: Game, hand: [Cards], places: [Cards]) {
  require is_hand(game, hand), places.size == hand.size, every set in places { set == 0 }

  claim is_written(game.deck, hand, places, 0, 64 * hand.size)

  prove every round in 0..hand.size { has_spots(game.deck, hand, round, 0, 0, 64 * hand.size) } by {
    prove every card in 0..64 {
      not has_bit(hand[round], card) or not is_past(game.deck, round, card, 0, 64 * hand.size)
    } by {
      if has_bit(hand[round], card) { card_has_turn(game, hand, round, card) }
    }
  }
}

pub proof fn suit_is_written(game: Game, hand: [Cards], places: [Cards], at: Int, turn: Int) {
  require is_hand(game, hand), is_written(game.deck, hand, places, at, turn)
  require last_turn(holding(game, hand, game.deck.suit_at(at)), turn) < 0

  spec end = 64 * hand.size
  claim is_written(game.deck, hand, places, at + 1, end)

  unfold is_written(game.deck, hand, places, at, turn)
  prove every round, set in places { has_spots(game.deck, hand, round, set, at + 1, end) } by {
    prove every card in 0..64 {
      not has_bit(hand[round], card)
        or is_past(game.deck, round, card, at + 1, end) == is_past(game.deck, round, card, at, turn)
    } by {
      if has_bit(hand[round], card) { card_has_turn(game, hand, round, card) }
    }
  }
}

// The bit that stands for a turn's card, until the gaps are opened.
pub spec fn place_for(game: Game, hand: [Cards], suit: Int, turn: Int) -> Int {
  game.deck.start(suit) + place_of(turn % 64, holding(game, hand, suit).taken(turn / 64))
}

proof fn turn_has_card(game: Game, hand: [Cards], suit: Int, turn: Int) {
  require is_hand(game, hand), 0 <= suit < game.size()
  require turn >= 0, has_turn(holding(game, hand, suit), turn)

  spec (round, card) = (turn / 64, game.deck.start(suit) + turn % 64)
  claim round < hand.size
    and card < 64
    and has_bit(hand[round], card)
    and game.deck.suit_of(card) == suit
  claim spot(game.deck, dealt_before(hand, round), card, 0) == place_for(game, hand, suit, turn)

  (held, earlier) = (holding(game, hand, suit), dealt_before(hand, round))
  hands.holding_is_valid(game, hand, suit)
  after_turn(held, turn)
  decks.suits_are_in_order(game.deck)
  hands.sets_of_holding(game, hand, suit, round)
  spot_is_place(game.deck, earlier, card)
}

pub proof fn writing_card(
  game: Game,
  hand: [Cards],
  before: [Cards],
  after: [Cards],
  at: Int,
  end: Int,
) {
  spec (deck, suit) = (game.deck, game.deck.suit_at(at))
  spec turn = last_turn(holding(game, hand, suit), end)
  spec (own, place) = (turn / 64, place_for(game, hand, suit, turn))

  require is_hand(game, hand), 0 <= at < game.size(), is_written(deck, hand, before, at, end)
  require turn >= 0, 0 <= place < 64, after.size == before.size
  require every round, set in after {
    set == if round == own { before[round] | (u64(1) << place) } else { before[round] }
  }

  claim is_written(deck, hand, after, at, turn)

  decks.positions_are_sorted(deck)
  turn_has_card(game, hand, suit, turn)
  new_card = deck.start(suit) + turn % 64
  unfold is_written(deck, hand, before, at, end)
  prove every round, set in after { has_spots(deck, hand, round, set, at, turn) } by {
    prove every card in 0..64 {
      not has_bit(hand[round], card)
        or is_past(deck, round, card, at, turn)
          == (is_past(deck, round, card, at, end) or (round == own and card == new_card))
    } by {
      if has_bit(hand[round], card) { card_has_turn(game, hand, round, card) }
    }

    sets.adding_bit(before[round], place)
  }
}

// Whether a set has each of the cards at its spot.
pub spec fn is_squeezed(deck: Deck, set: Cards, cards: Cards, earlier: Cards, from: Int) -> Bool {
  opaque

  deck.has_all(cards)
    and deck.has_all(earlier)
    and are_apart(cards, earlier)
    and every bit in 0..64 {
      has_bit(set, bit) == any card in 0..64 {
        has_bit(cards, card) and spot(deck, earlier, card, from) == bit
      }
    }
}

pub proof fn all_is_written(game: Game, hand: [Cards], places: [Cards]) {
  require is_hand(game, hand), is_written(game.deck, hand, places, game.size(), 64 * hand.size)

  claim places.size == hand.size
  claim every round, set in places {
    is_squeezed(game.deck, set, hand[round], dealt_before(hand, round), 0)
  } by {
    prove every card in 0..64 {
      not has_bit(hand[round], card) or is_past(game.deck, round, card, game.size(), 64 * hand.size)
    } by {
      if has_bit(hand[round], card) { card_has_turn(game, hand, round, card) }
    }

    hands.rounds_are_apart(game, hand, round)
    unfold has_spots(game.deck, hand, round, set, game.size(), 64 * hand.size)
  }
}

// A card moves up one if it's above the gap in the gap's suit.
proof fn spot_after_gap(deck: Deck, earlier: Cards, card: Int, from: Int, gap: Int) {
  require 0 <= card < deck.start(deck.suits.size), 0 <= from <= gap < deck.start(deck.suits.size)
  require card != gap, has_bit(earlier, gap), every bit in from..gap { not has_bit(earlier, bit) }

  spec (before, end) = (spot(deck, earlier, card, from), deck.end(deck.suit_of(gap)))
  claim 0 <= before <= card and (gap <= before < end) == (gap < card < end)
  claim spot(deck, earlier, card, gap + 1) == before + Int(gap < card < end) <= card

  decks.suits_are_in_order(deck)
  start = deck.start(deck.suit_of(card))
  (low, high) = (min(card, max(from, start)), min(card, max(gap, start)))
  sets.nothing_between(earlier, 0, low, high)
  sets.counts_grow(earlier, 0, min(card, max(gap + 1, start)), card)
}

pub proof fn opening_next_gap(
  deck: Deck,
  set: Cards,
  cards: Cards,
  earlier: Cards,
  left: Cards,
  from: Int,
  higher: Cards,
) {
  spec gap = left.trailing_zeros()

  require is_squeezed(deck, set, cards, earlier, from), left != 0, is_left(left, earlier, from)
  require gap >= deck.start(deck.suits.size) or is_span(higher, gap, deck.end(deck.suit_of(gap)))

  claim set + (set & higher) < 1 << 64 and is_left(left & (left - 1), earlier, gap + 1)
  claim is_squeezed(deck, set +% (set & higher), cards, earlier, gap + 1)

  sets.lowest_bit(left)
  unfold is_squeezed(deck, set, cards, earlier, from)
  decks.suits_are_in_order(deck)
  end = deck.end(deck.suit_of(gap))
  prove every card in 0..64 {
    before = spot(deck, earlier, card, from)
    not has_bit(cards, card)
      or (0 <= before <= card
        and (gap <= before < end) == (gap < card < end)
        and spot(deck, earlier, card, gap + 1) == before + Int(gap < card < end) <= card)
  } by {
    if has_bit(cards, card) { spot_after_gap(deck, earlier, card, from, gap) }
  }

  spreading.adding_higher(set, higher, gap, end)
}

pub proof fn all_gaps_are_open(deck: Deck, set: Cards, cards: Cards, earlier: Cards, from: Int) {
  require is_squeezed(deck, set, cards, earlier, from), is_left(0, earlier, from)

  claim set == cards

  prove every card in 0..64 { spot(deck, earlier, card, from) == card } by {
    sets.nothing_between(earlier, 0, min(card, max(from, deck.start(deck.suit_of(card)))), card)
  }
}

pub proof fn squeezing_nothing(deck: Deck, earlier: Cards) {
  require deck.has_all(earlier)

  claim is_squeezed(deck, 0, 0, earlier, 0)
}

pub proof fn squeezing_both(
  deck: Deck,
  set: Cards,
  cards: Cards,
  other_set: Cards,
  others: Cards,
  earlier: Cards,
) {
  require is_squeezed(deck, set, cards, earlier, 0),
    is_squeezed(deck, other_set, others, earlier, 0)

  claim is_squeezed(deck, set | other_set, cards | others, earlier, 0)
}

// The rank below `end` that has this place.
spec fn rank_at(taken: u64, place: Int, end: Int) -> Int {
  claim if end >= 0 and 0 <= place < place_of(end, taken) {
    0 <= result < end and not has_bit(taken, result) and place_of(result, taken) == place
  }

  if end <= 0 { return -1 }
  if place < place_of(end - 1, taken) { rank_at(taken, place, end - 1) } else { end - 1 }
}

pub proof fn squeezing_suit(deck: Deck, suit: Int, set: u64, places: u64, earlier: Cards) {
  spec (taken, ranks) = (deck.ranks_in(earlier, suit), deck.ranks(suit))

  require 0 <= suit < deck.suits.size, deck.has_all(earlier), is_within(set, ranks)
  require is_spread(set, places, taken), is_within(places, place_of(ranks, taken))

  spec (squeezed, cards) = (in_suit(deck, suit, places), in_suit(deck, suit, set))
  claim is_squeezed(deck, squeezed, cards, earlier, 0)

  start = deck.start(suit)
  decks.suits_are_in_order(deck)
  decks.bits_of_suit(deck, earlier, suit)
  parts.bits_in_suit(deck, suit, set)
  parts.bits_in_suit(deck, suit, places)
  unfold is_spread(set, places, taken)
  prove every card in start..deck.end(suit) {
    spot(deck, earlier, card, 0) == start + place_of(card - start, taken)
  } by {
    spot_is_place(deck, earlier, card)
  }

  prove every bit in 0..64 {
    card = start + rank_at(taken, bit - start, ranks)
    not has_bit(squeezed, bit)
      or (0 <= card < 64 and has_bit(cards, card) and spot(deck, earlier, card, 0) == bit)
  }

  prove every card in 0..64 {
    not has_bit(cards, card)
      or (not has_bit(earlier, card) and has_bit(squeezed, spot(deck, earlier, card, 0)))
  }

  unfold is_squeezed(deck, squeezed, cards, earlier, 0)
}
