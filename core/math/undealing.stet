// Each number below the count belongs to a hand. This works that hand out, so there are no gaps.

import ../counts { binomial }
import ../decks { Cards }
import ../shapes { Shapes }
import ./hands { holding, is_hand, number_of, order_of, path_of, value_of, values_of }
import ./numbers { index_for, is_number, left_for, path_for, shape_for }
import ./paths { Game }
import ./polynomials { item }
import ./sets { are_apart, count_below, is_within, place_of, set_index }
import ./sorting { is_order }
import ./suits { Holding }

// The set of this many ranks below `end` that has this index.
spec fn set_for(index: Int, cards: Int, taken: u64, end: Int) -> u64 {
  opaque

  if end <= 0 or end > 64 { return 0 }
  weight = binomial(place_of(end - 1, taken), cards)
  if cards > 0 and not has_bit(taken, end - 1) and weight <= index {
    set_for(index - weight, cards - 1, taken, end - 1) | (u64(1) << (end - 1))
  } else {
    set_for(index, cards, taken, end - 1)
  }
}

proof fn index_has_set(index: Int, cards: Int, taken: u64, end: Int) {
  require 0 <= end <= 64, 0 <= index < binomial(place_of(end, taken), cards)

  decreases end

  spec set = set_for(index, cards, taken, end)
  claim is_within(set, end) and are_apart(set, taken)
  claim count_below(set, end) == cards and set_index(set, taken, end) == index

  if end > 0 {
    weight = binomial(place_of(end - 1, taken), cards)
    if cards > 0 and not has_bit(taken, end - 1) and weight <= index {
      lower = set_for(index - weight, cards - 1, taken, end - 1)
      index_has_set(index - weight, cards - 1, taken, end - 1)
      sets.same_below(set, lower, taken, end - 1)
    } else {
      index_has_set(index, cards, taken, end - 1)
    }
  }
}

// The sets of the rounds before `end` that have this shape and index.
spec fn sets_for(table: Shapes, ranks: Int, shape: Int, index: Int, end: Int) -> [u64] {
  opaque

  if end <= 0 or end > table.rounds.size { return [] }
  (round, low) = (table.rounds[end - 1], shape % table.rounds[end - 1].unit)
  ways = max(1, table.ways_to_hold(low, ranks))
  earlier = sets_for(table, ranks, low, index % ways, end - 1)
  taken = Holding { shapes: table, ranks, sets: earlier }.taken(end - 1)
  earlier + [set_for(index / ways, round.digit(shape), taken, ranks)]
}

proof fn same_rounds(a: Holding, b: Holding, end: Int) {
  require a.shapes == b.shapes, a.ranks == b.ranks
  require end >= 0, every round in 0..end { a.set(round) == b.set(round) }

  claim a.shape_before(end) == b.shape_before(end) and a.index_before(end) == b.index_before(end)
  claim every round in 0..end + 1 { a.taken(round) == b.taken(round) }

  if end > 0 { same_rounds(a, b, end - 1) }
}

spec fn is_valid_round(held: Holding, round: Int) -> Bool {
  0 <= round < held.shapes.rounds.size
    and is_within(held.set(round), held.ranks)
    and are_apart(held.set(round), held.taken(round))
    and count_below(held.set(round), held.ranks) <= held.shapes.rounds[round].size
}

proof fn index_has_sets(table: Shapes, ranks: Int, shape: Int, index: Int, end: Int) {
  require 0 <= ranks <= 64, 0 <= end <= table.rounds.size, 0 <= shape < table.unit(end)
  require 0 <= index < table.ways_to_hold(shape, ranks)

  decreases end

  spec held = Holding { shapes: table, ranks, sets: sets_for(table, ranks, shape, index, end) }
  claim held.sets.size == end and every round in 0..end { is_valid_round(held, round) }
  claim held.shape_before(end) == shape and held.index_before(end) == index
  claim table.cards_in(shape) == count_below(held.taken(end), ranks)

  if end == 0 {
    shapes.no_cards(table, ranks)
  } else {
    (low, cards) = (shape % table.unit(end - 1), table.rounds[end - 1].digit(shape))
    shapes.digit_of_remainder(table, shape, end - 1)
    prove shape == low + cards * table.unit(end - 1)
    shapes.ways_after_adding(table, low, end - 1, cards, ranks)
    (ways, set_count) =
      (table.ways_to_hold(low, ranks), binomial(ranks - table.cards_in(low), cards))
    prove 0 <= index / ways < set_count and index == index % ways + ways * (index / ways)

    earlier = Holding { ..held, sets: sets_for(table, ranks, low, index % ways, end - 1) }
    index_has_sets(table, ranks, low, index % ways, end - 1)
    same_rounds(held, earlier, end - 1)
    index_has_set(index / ways, cards, earlier.taken(end - 1), ranks)
    prove held.set(end - 1) == set_for(index / ways, cards, held.taken(end - 1), ranks)
    prove held.ways_before(end - 1) == ways
    sets.count_of_union(held.taken(end - 1), held.set(end - 1), ranks)
    prove every round in 0..end - 1 { is_valid_round(held, round) }
  }
}

// What a number's hand has in a suit.
spec fn holding_for(game: Game, number: Int, suit: Int) -> Holding {
  opaque

  claim result.shapes == game.shapes and result.ranks == game.deck.ranks(suit)

  (at, ranks) = (game.deck.position_of(suit), game.deck.ranks(suit))
  (shape, index) = (shape_for(game, number, at), index_for(game, number, at))
  sets = sets_for(game.shapes, ranks, shape, index, game.shapes.rounds.size)
  Holding { shapes: game.shapes, ranks, sets }
}

proof fn number_has_holding(game: Game, number: Int, suit: Int) {
  require is_number(game, number), 0 <= suit < game.size()

  spec (held, at) = (holding_for(game, number, suit), game.deck.position_of(suit))
  claim held.is_valid() and held.sets.size == game.shapes.rounds.size
  claim held.shape() == shape_for(game, number, at) and held.index() == index_for(game, number, at)

  decks.positions_are_sorted(game.deck)
  decks.suits_are_grouped(game.deck)
  numbers.step_of_number(game, number, at)
  (shape, index) = (shape_for(game, number, at), index_for(game, number, at))
  index_has_sets(game.shapes, held.ranks, shape, index, game.shapes.rounds.size)
}

// A round's cards in the suits before `end`.
spec fn cards_for(game: Game, number: Int, round: Int, end: Int) -> Cards {
  if end <= 0 or game.deck.start(end - 1) >= 64 { return 0 }
  set = holding_for(game, number, end - 1).set(round)
  cards_for(game, number, round, end - 1) | (set <<% game.deck.start(end - 1))
}

// The hand that stands for a number. Its suits are in order, so no swap has to sort them.
pub spec fn hand_for(game: Game, number: Int) -> [Cards] {
  opaque

  claim result.size == game.shapes.rounds.size

  range_list(0, game.shapes.rounds.size).map(round => cards_for(game, number, round, game.size()))
}

proof fn suits_so_far(game: Game, number: Int, round: Int, end: Int) {
  require is_number(game, number), 0 <= round < game.shapes.rounds.size, 0 <= end <= game.size()

  decreases end

  spec cards = cards_for(game, number, round, end)
  claim is_within(cards, game.deck.start(end))
  claim every suit in 0..end {
    game.deck.ranks_in(cards, suit) == holding_for(game, number, suit).set(round)
  }

  decks.suits_are_in_order(game.deck)
  if end > 0 {
    suits_so_far(game, number, round, end - 1)
    held = holding_for(game, number, end - 1)
    number_has_holding(game, number, end - 1)
    decks.adding_suit(game.deck, cards_for(game, number, round, end - 1), end - 1, held.set(round))
  }
}

proof fn hand_has_holding(game: Game, number: Int, suit: Int) {
  require is_number(game, number), 0 <= suit < game.size()

  spec (hand, held) = (hand_for(game, number), holding_for(game, number, suit))
  claim holding(game, hand, suit) == held

  number_has_holding(game, number, suit)
  prove every round in 0..hand.size {
    holding(game, hand, suit).sets[round] == held.sets[round]
  } by {
    suits_so_far(game, number, round, game.size())
    prove hand[round] == cards_for(game, number, round, game.size()) by {
      unfold hand_for(game, number)
    }
  }
}

// The suits from a position on have all of a round's cards that are left there.
proof fn cards_are_shared(game: Game, number: Int, round: Int, at: Int) {
  require is_number(game, number), 0 <= round < game.shapes.rounds.size, 0 <= at <= game.size()

  decreases game.size() - at

  spec (hand, order) = (hand_for(game, number), game.deck.suits_by_position())
  claim order.size == game.size()
  claim game.shapes.rounds[round].digit(left_for(game, number, at))
    == order[at..].sum(suit => hands.cards_in_suit(game, hand[round], suit))

  decks.positions_are_sorted(game.deck)
  if at == game.size() {
    numbers.ends_of_number(game, number)
  } else {
    suit = order[at]
    cards_are_shared(game, number, round, at + 1)
    numbers.step_of_number(game, number, at)
    shapes.digits_subtract(game.shapes, left_for(game, number, at), shape_for(game, number, at))
    number_has_holding(game, number, suit)
    hand_has_holding(game, number, suit)
    suits.is_in_range(holding(game, hand, suit), hand.size)
    hands.sets_of_holding(game, hand, suit, round)
  }
}

proof fn round_is_dealt(game: Game, number: Int, round: Int) {
  require is_number(game, number), 0 <= round < game.shapes.rounds.size

  spec hand = hand_for(game, number)
  claim game.deck.has_all(hand[round])
    and hand[round].count_ones() == game.shapes.rounds[round].size
  claim every earlier in 0..round { hand[round] & hand[earlier] == 0 }

  suits_so_far(game, number, round, game.size())

  prove hand[round].count_ones() == game.shapes.rounds[round].size by {
    cards_are_shared(game, number, round, 0)
    numbers.ends_of_number(game, number)
    shapes.extreme_digits(game.shapes, 0, hand.size)
    decks.positions_are_sorted(game.deck)
    hands.cards_add_up(game, hand[round], game.deck.suits_by_position())
  }

  prove every card in 0..game.deck.start(game.size()) {
    not (has_bit(hand[round], card) and has_bit(hands.dealt_before(hand, round), card))
  } by {
    suit = game.deck.suit_of(card)
    held = holding(game, hand, suit)
    number_has_holding(game, number, suit)
    hand_has_holding(game, number, suit)
    prove are_apart(held.set(round), held.taken(round))
    hands.sets_of_holding(game, hand, suit, round)
    decks.bits_of_suit(game.deck, hand[round], suit)
    decks.bits_of_suit(game.deck, hands.dealt_before(hand, round), suit)
  }

  hands.bits_dealt_before(hand, round)
}

// What that hand has in the suit at a position.
pub spec fn held_at(game: Game, number: Int, at: Int) -> Holding {
  holding(game, hand_for(game, number), game.deck.suit_at(at))
}

pub proof fn suit_of_number(game: Game, number: Int, at: Int) {
  require is_number(game, number), 0 <= at < game.size()

  spec (hand, suit) = (hand_for(game, number), game.deck.suit_at(at))
  spec held = holding(game, hand, suit)
  claim 0 <= suit < game.size() and game.deck.position_of(suit) == at and held.is_valid()
  claim held.shape() == shape_for(game, number, at) and held.index() == index_for(game, number, at)
  claim value_of(game, hand, suit) == item(path_for(game, number), at)
  claim game.deck.group_ranks(game.deck.group_at(at)) == game.deck.ranks(suit)

  decks.positions_are_sorted(game.deck)
  decks.suits_are_grouped(game.deck)
  number_has_holding(game, number, suit)
  hand_has_holding(game, number, suit)
  numbers.step_of_number(game, number, at)
}

pub proof fn number_has_hand(game: Game, number: Int) {
  require is_number(game, number)

  spec hand = hand_for(game, number)
  claim is_hand(game, hand) and number_of(game, hand) == number
  claim order_of(game, hand) == game.deck.suits_by_position()

  prove every i in 0..hand.size {
    hand[i].count_ones() == game.shapes.rounds[i].size
      and game.deck.has_all(hand[i])
      and every j in 0..i { hand[i] & hand[j] == 0 }
  } by {
    round_is_dealt(game, number, i)
  }

  (path, order, values) =
    (path_for(game, number), game.deck.suits_by_position(), values_of(game, hand))
  decks.positions_are_sorted(game.deck)
  numbers.number_has_path(game, number)
  prove every at in 0..game.size() {
    values[order[at]] == path[at] and paths.group_in(path[at]) == game.deck.group_of(order[at])
  } by {
    suit_of_number(game, number, at)
  }

  sorting.one_order(values, order)
}
