// What a hand's number is, in exact arithmetic and with no tables.

import ../counts { max_count }
import ../decks { Cards, max_suits }
import ./paths { Game, first_value, group_in, index_in, shape_in }
import ./polynomials { item }
import ./sets { are_apart, count_below }
import ./sorting { inverse, is_order, is_shuffle, order_by }
import ./suits { Holding }
import ../shapes

pub spec fn is_hand(game: Game, hand: [Cards]) -> Bool {
  opaque

  hand.size == game.shapes.rounds.size and every i in 0..hand.size {
    hand[i].count_ones() == game.shapes.rounds[i].size
      and game.deck.has_all(hand[i])
      and every j in 0..i { hand[i] & hand[j] == 0 }
  }
}

pub spec fn holding(game: Game, hand: [Cards], suit: Int) -> Holding {
  opaque

  claim result.shapes == game.shapes and result.ranks == game.deck.ranks(suit)
  claim result.sets.size == hand.size

  sets = hand.map(cards => game.deck.ranks_in(cards, suit))
  Holding { shapes: game.shapes, ranks: game.deck.ranks(suit), sets }
}

// The limit on the index makes no difference to any game that's accepted (`values_are_exact`).
pub spec fn value_of(game: Game, hand: [Cards], suit: Int) -> Int {
  held = holding(game, hand, suit)
  first_value(game.deck.group_of(suit), held.shape()) + min(held.index(), max_count)
}

pub spec fn values_of(game: Game, hand: [Cards]) -> [Int] {
  claim result.size == game.size()

  range_list(0, game.size()).map(suit => value_of(game, hand, suit))
}

// The hand's suits, from the highest value to the lowest.
pub spec fn order_of(game: Game, hand: [Cards]) -> [Int] { order_by(values_of(game, hand)) }

pub spec fn path_of(game: Game, hand: [Cards]) -> [Int] {
  claim result.size == game.size()

  order_of(game, hand).map(suit => value_of(game, hand, suit))
}

pub spec fn number_of(game: Game, hand: [Cards]) -> Int { game.place(path_of(game, hand)) }

// The cards that the rounds before this one dealt.
pub spec fn dealt_before(hand: [Cards], round: Int) -> Cards {
  if 0 < round <= hand.size { dealt_before(hand, round - 1) | hand[round - 1] } else { 0 }
}

pub proof fn bits_dealt_before(hand: [Cards], round: Int) {
  require 0 <= round <= hand.size

  claim every card in 0..64 {
    has_bit(dealt_before(hand, round), card) == any at in 0..round { has_bit(hand[at], card) }
  }

  if round > 0 { bits_dealt_before(hand, round - 1) }
}

pub proof fn sets_of_holding(game: Game, hand: [Cards], suit: Int, round: Int) {
  require 0 <= suit < game.size(), 0 <= round <= hand.size

  spec held = holding(game, hand, suit)
  claim if round < hand.size { held.set(round) == game.deck.ranks_in(hand[round], suit) }
  claim held.taken(round) == game.deck.ranks_in(dealt_before(hand, round), suit)

  if round > 0 { sets_of_holding(game, hand, suit, round - 1) }

  sets.same_set(held.taken(round), game.deck.ranks_in(dealt_before(hand, round), suit))
}

pub spec fn cards_in_suit(game: Game, cards: Cards, suit: Int) -> Int {
  claim result >= 0

  count_below(game.deck.ranks_in(cards, suit), game.deck.ranks(suit))
}

proof fn suits_add_up(game: Game, cards: Cards, end: Int) {
  require 0 <= end <= game.size()

  spec sum = range_list(0, end).sum(suit => cards_in_suit(game, cards, suit))
  claim sum == count_below(cards, game.deck.start(end))
  claim every suit in 0..end { cards_in_suit(game, cards, suit) <= sum }

  if end > 0 {
    suit = end - 1
    suits_add_up(game, cards, suit)
    decks.bits_of_suit(game.deck, cards, suit)
    sets.count_of_part(
      game.deck.ranks_in(cards, suit),
      cards,
      game.deck.start(suit),
      game.deck.ranks(suit),
    )
  }
}

// A set's cards are those of its suits, in whatever order they're counted.
pub proof fn cards_add_up(game: Game, cards: Cards, order: [Int]) {
  require game.deck.has_all(cards), is_shuffle(order), order.size == game.size()

  claim order.sum(suit => cards_in_suit(game, cards, suit)) == cards.count_ones()
  claim every suit in 0..game.size() { cards_in_suit(game, cards, suit) <= cards.count_ones() }

  suits_add_up(game, cards, game.size())
  sets.counts_all_ones(cards, game.deck.start(game.size()))
  sorting.shuffle_keeps_sum(order, suit => cards_in_suit(game, cards, suit))
}

pub proof fn rounds_are_apart(game: Game, hand: [Cards], round: Int) {
  require is_hand(game, hand), 0 <= round < hand.size

  claim game.deck.has_all(hand[round]) and game.deck.has_all(dealt_before(hand, round))
  claim are_apart(hand[round], dealt_before(hand, round))

  bits_dealt_before(hand, round)
}

proof fn round_is_valid(game: Game, hand: [Cards], suit: Int, round: Int) {
  require is_hand(game, hand), 0 <= suit < game.size(), 0 <= round < hand.size

  spec held = holding(game, hand, suit)
  claim sets.is_within(held.set(round), held.ranks)
    and are_apart(held.set(round), held.taken(round))
  claim round < game.shapes.rounds.size
    and count_below(held.set(round), held.ranks) <= game.shapes.rounds[round].size

  unfold is_hand(game, hand)
  sets_of_holding(game, hand, suit, round)
  cards_add_up(game, hand[round], range_list(0, game.size()))
  rounds_are_apart(game, hand, round)
}

pub proof fn holding_is_valid(game: Game, hand: [Cards], suit: Int) {
  require is_hand(game, hand), 0 <= suit < game.size()

  spec held = holding(game, hand, suit)
  claim held.is_valid() and hand.size == game.shapes.rounds.size
  claim 0 <= held.shape() < game.shapes.count
  claim held.index() < game.shapes.ways_to_hold(held.shape(), held.ranks)

  prove every round in 0..hand.size {
    sets.is_within(held.set(round), held.ranks)
      and are_apart(held.set(round), held.taken(round))
      and count_below(held.set(round), held.ranks) <= game.shapes.rounds[round].size
  } by {
    round_is_valid(game, hand, suit, round)
  }

  suits.is_in_range(held, hand.size)
}

proof fn parts_of_suit(game: Game, hand: [Cards], suit: Int) {
  require 0 <= suit < game.size(), holding(game, hand, suit).is_valid()

  spec (held, value) = (holding(game, hand, suit), value_of(game, hand, suit))
  claim 0 <= value < paths.top_value() and group_in(value) == game.deck.group_of(suit)
  claim shape_in(value) == held.shape() and held.shape() < game.shapes.count
  claim index_in(value) == min(held.index(), max_count)
  claim index_in(value) < game.holdings(group_in(value), shape_in(value))
  claim hand.size == game.shapes.rounds.size and every round in 0..hand.size {
    game.shapes.rounds[round].digit(shape_in(value)) == cards_in_suit(game, hand[round], suit)
  }

  decks.suits_are_grouped(game.deck)
  suits.is_in_range(held, hand.size)
}

// Sorting puts each group's suits at that group's positions.
pub proof fn order_keeps_groups(game: Game, hand: [Cards]) {
  require is_hand(game, hand)

  spec order = order_of(game, hand)
  claim order.size == game.size() and is_shuffle(order)
  claim every at in 0..game.size() { game.deck.group_of(order[at]) == game.deck.group_at(at) }

  suits = range_list(0, game.size())
  groups = suits.map(suit => game.deck.group_of(suit))
  prove every suit in 0..game.size() {
    group_in(value_of(game, hand, suit)) == groups[suit] and value_of(game, hand, suit) >= 0
  } by {
    holding_is_valid(game, hand, suit)
  }

  decks.positions_are_sorted(game.deck)
  sorting.swap_keeps_values(groups, groups, order, suits.map(at => game.deck.suit_at(at)), suits)
}

// Whether what's left at a position is what the suits from there on hold.
spec fn is_rest(game: Game, hand: [Cards], left: Int, suits: [Int]) -> Bool {
  0 <= left < game.shapes.count
    and hand.size == game.shapes.rounds.size
    and every round in 0..hand.size {
      game.shapes.rounds[round].digit(left)
        == suits.sum(suit => cards_in_suit(game, hand[round], suit))
    }
}

proof fn suit_leaves_rest(game: Game, hand: [Cards], left: Int, suits: [Int]) {
  require is_hand(game, hand),
    suits.size > 0,
    0 <= suits[0] < game.size(),
    is_rest(game, hand, left, suits)

  spec shape = shape_in(value_of(game, hand, suits[0]))
  claim game.shapes.contains(left, shape) and is_rest(game, hand, left - shape, suits[1..])

  holding_is_valid(game, hand, suits[0])
  parts_of_suit(game, hand, suits[0])

  shapes.digits_subtract(game.shapes, left, shape)
}

proof fn path_so_far(game: Game, hand: [Cards], end: Int) {
  require is_hand(game, hand), 0 <= end <= game.size()

  spec (order, path) = (order_of(game, hand), path_of(game, hand))
  claim is_rest(game, hand, game.left_at(path, end), order[end..])
  claim every at in 0..end { game.can_take(at, game.left_at(path, at), path[at]) }

  order_keeps_groups(game, hand)
  if end == 0 {
    shapes.extreme_digits(game.shapes, 0, hand.size)
    prove every round in 0..hand.size {
      order.sum(suit => cards_in_suit(game, hand[round], suit)) == hand[round].count_ones()
    } by {
      cards_add_up(game, hand[round], order)
    }
  } else {
    path_so_far(game, hand, end - 1)
    holding_is_valid(game, hand, order[end - 1])
    parts_of_suit(game, hand, order[end - 1])
    suit_leaves_rest(game, hand, game.left_at(path, end - 1), order[end - 1..])
  }
}

pub proof fn hand_has_path(game: Game, hand: [Cards]) {
  require is_hand(game, hand)

  claim game.is_path(path_of(game, hand))
  claim 0 <= number_of(game, hand) < game.count()

  path = path_of(game, hand)
  path_so_far(game, hand, game.size())
  shapes.extreme_digits(game.shapes, game.left_at(path, game.size()), hand.size)
  prove game.left_at(path, game.size()) == 0
  unfold game.is_path(path)
  paths.place_is_in_range(game, path)
}

pub proof fn values_are_exact(game: Game, hand: [Cards], suit: Int) {
  require is_hand(game, hand), game.count() <= max_count, 0 <= suit < game.size()

  spec (held, value) = (holding(game, hand, suit), value_of(game, hand, suit))
  claim held.is_valid() and 0 <= held.shape() < game.shapes.count and held.index() < max_count
  claim value == first_value(game.deck.group_of(suit), held.shape()) + held.index()
  claim group_in(value) == game.deck.group_of(suit)
  claim shape_in(value) == held.shape() and index_in(value) == held.index()

  hand_has_path(game, hand)
  order_keeps_groups(game, hand)
  holding_is_valid(game, hand, suit)
  parts_of_suit(game, hand, suit)
  sorting.inverse_undoes(order_of(game, hand))
  at = inverse(order_of(game, hand))[suit]
  paths.holdings_are_few(game, path_of(game, hand), at)
}
