part of trades

// The card that another trades places with, which may be itself.
spec fn partner(deck: Deck, trumps: Int, card: Int) -> Int {
  (low, high) = (deck.start(low_suit(deck, trumps)), deck.start(high_suit(deck, trumps)))
  other_bit(low, high - low, deck.ranks(trumps), card)
}

spec fn other_bit(start: Int, distance: Int, size: Int, bit: Int) -> Int {
  if start <= bit < start + size { return bit + distance }
  if start <= bit - distance < start + size { bit - distance } else { bit }
}

proof fn one_span(span: Cards, start: Int, size: Int) {
  require 0 <= start < 64, 1 <= size <= 64 - start

  claim is_span(span, start, start + size)
    == (span == (u64.max_value() >> (64 - size)) <<% start) by bits
}

proof fn bits_of_exchange(cards: Cards, span: Cards, start: Int, distance: Int, size: Int) {
  require 0 <= start, 1 <= size, distance == 0 or distance >= size, start + distance + size <= 64
  require is_span(span, start, start + size)

  claim every bit in 0..64 {
    has_bit(exchanged(cards, span, distance), bit)
      == has_bit(cards, other_bit(start, distance, size, bit))
  }

  differing = (cards ^ (cards >> distance)) & span
  bits_of_flips(cards, differing, distance)
}

proof fn bits_of_flips(cards: u64, flips: u64, distance: Int) {
  require 0 <= distance < 64

  claim every k in 0..64 {
    has_bit(cards ^ flips ^ (flips <<% distance), k)
      == ((has_bit(cards, k) != has_bit(flips, k))
        != (k >= distance and has_bit(flips, k - distance)))
  } by bits
}

proof fn applying_trade(trade: Trade, cards: Cards) {
  claim traded(trade.deck, trade.trumps, cards) == exchanged(cards, trade.low_cards, trade.distance)

  decks.suits_are_in_order(trade.deck)
  one_span(trade.low_cards, trade.deck.start(trade.low), trade.deck.ranks(trade.trumps))
}

proof fn bits_of_trade(deck: Deck, trumps: Int, cards: Cards) {
  require can_name(deck, trumps)

  spec size = deck.start(deck.suits.size)
  claim every card in 0..64 {
    0 <= partner(deck, trumps, card) < 64
      and partner(deck, trumps, partner(deck, trumps, card)) == card
      and (partner(deck, trumps, card) < size) == (card < size)
  }

  claim every card in 0..64 {
    has_bit(traded(deck, trumps, cards), card) == has_bit(cards, partner(deck, trumps, card))
  }

  decks.suits_are_in_order(deck)
  (low, high) = (deck.start(low_suit(deck, trumps)), deck.start(high_suit(deck, trumps)))
  span = (u64.max_value() >> (64 - deck.ranks(trumps))) <<% low
  bits_of_exchange(cards, span, low, high - low, deck.ranks(trumps))
}

pub proof fn trading_twice(deck: Deck, trumps: Int, cards: Cards) {
  require can_name(deck, trumps)

  spec after = traded(deck, trumps, cards)
  claim traded(deck, trumps, after) == cards and deck.has_all(after) == deck.has_all(cards)

  bits_of_trade(deck, trumps, cards)
  bits_of_trade(deck, trumps, after)
  sets.same_set(traded(deck, trumps, after), cards)
}

pub proof fn trading_pair(deck: Deck, trumps: Int, a: Cards, b: Cards) {
  require can_name(deck, trumps)

  spec (to_a, to_b) = (traded(deck, trumps, a), traded(deck, trumps, b))
  claim traded(deck, trumps, a | b) == to_a | to_b and traded(deck, trumps, 0) == 0
  claim (to_a & to_b == 0) == (a & b == 0)

  bits_of_trade(deck, trumps, a)
  bits_of_trade(deck, trumps, b)
  bits_of_trade(deck, trumps, a | b)
  bits_of_trade(deck, trumps, 0)
  sets.bits_of_pair(a, b)
  sets.bits_of_pair(to_a, to_b)
  sets.same_set(traded(deck, trumps, a | b), to_a | to_b)
}

proof fn trading_suit(deck: Deck, trumps: Int, cards: Cards, suit: Int) {
  require can_name(deck, trumps), 0 <= suit < deck.suits.size

  spec (after, to) = (traded(deck, trumps, cards), renaming(deck, trumps)[suit])
  claim deck.ranks_in(after, to) == deck.ranks_in(cards, suit)

  decks.suits_are_in_order(deck)
  bits_of_trade(deck, trumps, cards)
  prove every rank in 0..deck.ranks(suit) {
    partner(deck, trumps, deck.start(to) + rank) == deck.start(suit) + rank
  }

  decks.bits_of_suit(deck, after, to)
  decks.bits_of_suit(deck, cards, suit)
  sets.same_set(deck.ranks_in(after, to), deck.ranks_in(cards, suit))
}

pub proof fn trade_renames_suits(deck: Deck, trumps: Int, cards: Cards) {
  require can_name(deck, trumps)

  spec (swap, after) = (renaming(deck, trumps), traded(deck, trumps, cards))
  claim is_shuffle(swap) and moves(deck, swap, cards, after)

  prove every suit in 0..swap.size {
    deck.ranks_in(after, swap[suit]) == deck.ranks_in(cards, suit)
  } by {
    trading_suit(deck, trumps, cards, suit)
  }
}

pub proof fn one_way_to_trade(deck: Deck, trumps: Int, cards: Cards, other: Cards) {
  require can_name(deck, trumps), deck.has_all(cards)

  spec (swap, after) = (renaming(deck, trumps), traded(deck, trumps, cards))
  claim (deck.has_all(other) and moves(deck, swap, cards, other)) == (other == after)

  trading_twice(deck, trumps, cards)
  trade_renames_suits(deck, trumps, cards)
  if deck.has_all(other) and moves(deck, swap, cards, other) {
    prove every suit in 0..swap.size { swap[swap[suit]] == suit }
    moving.suits_tell_cards(deck, other, after)
  }
}

pub proof fn first_trump_stays(deck: Deck) {
  require deck.suits.any(suit => suit is :trump(_)), not has_ambiguous_trumps(deck)

  claim can_name(deck, first_trump(deck))
  claim every cards: Cards { traded(deck, first_trump(deck), cards) == cards }
}

pub proof fn trade_keeps_size(game: Game, trumps: Int, cards: Cards) {
  require can_name(game.deck, trumps), game.deck.has_all(cards)

  spec after = traded(game.deck, trumps, cards)
  claim after.count_ones() == cards.count_ones()

  swap = renaming(game.deck, trumps)
  trading_twice(game.deck, trumps, cards)
  hands.cards_add_up(game, cards, range_list(0, game.size()))
  hands.cards_add_up(game, after, swap)
  suits_keep_sizes(game, trumps, cards, swap.size)
}

proof fn suits_keep_sizes(game: Game, trumps: Int, cards: Cards, end: Int) {
  require can_name(game.deck, trumps), 0 <= end <= game.size()

  spec after = traded(game.deck, trumps, cards)
  claim range_list(0, end).sum(suit => cards_in_suit(game, cards, suit))
    == renaming(game.deck, trumps)[..end].sum(suit => cards_in_suit(game, after, suit))

  if end > 0 {
    suits_keep_sizes(game, trumps, cards, end - 1)
    trading_suit(game.deck, trumps, cards, end - 1)
  }
}

pub proof fn trading_holding(game: Game, trumps: Int, hand: [Cards], suit: Int) {
  require can_name(game.deck, trumps), 0 <= suit < game.size()

  spec (matching, from) =
    (matching_hand(game.deck, trumps, hand), renaming(game.deck, trumps)[suit])
  claim holding(game, matching, suit) == holding(game, hand, from)

  prove every round in 0..hand.size {
    game.deck.ranks_in(matching[round], suit) == game.deck.ranks_in(hand[round], from)
  } by {
    trading_suit(game.deck, trumps, hand[round], from)
  }
}

pub proof fn trade_keeps_hands(game: Game, trumps: Int, hand: [Cards]) {
  require can_name(game.deck, trumps)

  spec matching = matching_hand(game.deck, trumps, hand)
  claim is_hand(game, matching) == is_hand(game, hand)

  prove every i in 0..hand.size {
    game.deck.has_all(matching[i]) == game.deck.has_all(hand[i])
      and (not game.deck.has_all(hand[i]) or matching[i].count_ones() == hand[i].count_ones())
  } by {
    trading_twice(game.deck, trumps, hand[i])
    if game.deck.has_all(hand[i]) { trade_keeps_size(game, trumps, hand[i]) }
  }

  prove every i in 0..hand.size {
    every j in 0..i { (matching[i] & matching[j] == 0) == (hand[i] & hand[j] == 0) }
  } by {
    trading_pair(game.deck, trumps, hand[i], hand[j])
  }
}
