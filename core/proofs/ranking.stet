part of ranking

// What each table holds.

pub spec fn Ranking.is_right(self) -> Bool {
  opaque

  @rounds == @game.shapes.rounds
    and are_weights(@game, @weights, @row_size)
    and @weights.size == @game.category_count() * @row_size
    and are_last_cards(@game, @last_cards)
    and @last_cards.size == @game.category_count()
    and @has_suits_below(@game.size())
}

spec fn Ranking.has_suits_below(self, end: Int) -> Bool {
  (every suit in 0..end { @has_suit(suit) })
    and every card in 0..@game.deck.start(end) { @has_card(card) }
}

// Whether it has all that another had before its suits were added.
spec fn Ranking.keeps(self, other: Ranking) -> Bool {
  @game == other.game
    and @rounds == other.rounds
    and @has_short_suits == other.has_short_suits
    and @row_size == other.row_size
    and @weights == other.weights
    and @last_cards == other.last_cards
}

spec fn Ranking.has_suit(self, suit: Int) -> Bool {
  (deck, at) = (@game.deck, @game.deck.position_of(suit))
  0 <= suit < max_suits
    and @suits[suit].first_bit == deck.start(suit)
    and @suits[suit].empty_key == suit_key(@game, suit, 0, 0)
    and deck.ranks(suit) <= @row_size
    and (not @has_short_suits or is_short_set(@suits[suit].short_set, deck.ranks(suit)))
    and @tagged_first_bits[max_suits - 1 - suit] == deck.start(suit)
    and 0 <= at < max_suits
    and @sorted_first_bits[at] == deck.start(suit)
}

spec fn is_short_set(set: u64, ranks: Int) -> Bool {
  opaque

  ranks <= short_ranks and is_span(set, 0, ranks)
}

spec fn Ranking.has_card(self, card: Int) -> Bool {
  0 <= card < max_cards
    and @suit_of[card] == @game.deck.suit_of(card)
    and are_card_facts(@game.deck, card, @lower[card], @higher[card], @numbered_suits[card])
}

spec fn are_card_facts(
  deck: Deck,
  card: Int,
  lower: Cards,
  higher: Cards,
  numbered: NumberedSuit,
) -> Bool {
  opaque

  suit = deck.suit_of(card)
  is_span(lower, deck.start(suit), card)
    and is_span(higher, card, deck.end(suit))
    and is_span(numbered.cards, deck.start(suit), deck.end(suit))
    and numbered.first_bit == deck.start(suit)
    and numbered.order_shift == 8 * deck.position_of(suit)
}

spec fn exact_weight(shapes: Shapes, ranks: Int, shape: Int, place: Int) -> Int {
  exact_key(last_unit(shapes, shape), min(card_weight(shapes, ranks, shape, place), max_count), 0)
}

spec fn weight_at(game: Game, row_size: RankCount, at: Int) -> Int {
  opaque

  (category, count) = (at / row_size, game.shapes.count)
  exact_weight(
    game.shapes,
    game.deck.group_ranks(category / count),
    category % count,
    at % row_size,
  )
}

spec fn are_weights(game: Game, weights: [Key], row_size: RankCount) -> Bool {
  every at, weight in weights { weight == weight_at(game, row_size, at) }
}

proof fn finding_weight(game: Game, row_size: RankCount, group: Int, shape: Int, place: Int) {
  require group >= 0, 0 <= shape < game.shapes.count, 0 <= place < row_size

  spec category = game.category(group, shape)
  claim weight_at(game, row_size, category * row_size + place)
    == exact_weight(game.shapes, game.deck.group_ranks(group), shape, place)
}

spec fn is_last_card(shapes: Shapes, ranks: Int, shape: Int, card: LastCard?) -> Bool {
  at = shapes.last_digit(shape) else return card is none
  is_alone = shapes.rounds[at].digit(shape) == 1
  card is some(last)
    and last.round == at
    and last.unit == shapes.rounds[at].unit
    and last.step == if is_alone { as_count(card_weight(shapes, ranks, shape, 1)) } else { 0 }
}

spec fn is_last_card_at(game: Game, category: Int, card: LastCard?) -> Bool {
  opaque

  count = game.shapes.count
  is_last_card(game.shapes, game.deck.group_ranks(category / count), category % count, card)
}

spec fn are_last_cards(game: Game, cards: [LastCard?]) -> Bool {
  every category, card in cards { is_last_card_at(game, category, card) }
}

proof fn finding_last_card(game: Game, group: Int, shape: Int, card: LastCard?) {
  require group >= 0, 0 <= shape < game.shapes.count

  claim is_last_card_at(game, game.category(group, shape), card)
    == is_last_card(game.shapes, game.deck.group_ranks(group), shape, card)
}

// A suit's key, once the round's cards below this one have been added.
spec fn key_so_far(game: Game, hand: [Cards], suit: Int, round: Int, card: Int) -> Int {
  shape = shape_so_far(game, hand, suit, round, card)
  suit_key(game, suit, shape, index_so_far(game, hand, suit, round, card))
}

spec fn are_keys_so_far(game: Game, hand: [Cards], keys: Keys, round: Int, card: Int) -> Bool {
  opaque

  every suit in 0..game.size() { keys[suit] == key_so_far(game, hand, suit, round, card) }
}

proof fn starting_keys(ranking: Ranking, hand: [Cards], keys: Keys) {
  spec game = ranking.game

  require ranking.is_right()
  require every suit in 0..game.size() { keys[suit] == ranking.suits[suit].empty_key }

  claim are_keys_so_far(game, hand, keys, 0, 0)
}

proof fn ending_round(game: Game, hand: [Cards], round: Int, from: Int, keys: Keys) {
  require 0 <= round < hand.size, is_left(0, hand[round], from)
  require are_keys_so_far(game, hand, keys, round, from)

  claim are_keys_so_far(game, hand, keys, round + 1, 0)

  dealing.next_card(game, hand, round, 0, from)
  prove every suit in 0..game.size() {
    keys[suit] == key_so_far(game, hand, suit, round + 1, 0)
  } by {
    dealing.ends_of_round(game, hand, suit, round)
    dealing.ends_of_round(game, hand, suit, round + 1)
  }
}

proof fn ending_keys(game: Game, hand: [Cards], keys: Keys) {
  require are_keys_so_far(game, hand, keys, hand.size, 0)

  claim every suit in 0..game.size() { keys[suit] == key_in(game, hand, suit) } by {
    dealing.ends_of_round(game, hand, suit, hand.size)
  }
}

proof fn looking_up_set(ranking: Ranking, hand: [Cards], suit: Int) {
  require ranking.is_right(),
    ranking.has_short_suits,
    hand.size > 0,
    0 <= suit < ranking.game.size()

  spec (game, facts) = (ranking.game, ranking.suits[suit])
  spec set = (hand[0] >> facts.first_bit) & facts.short_set
  claim key_so_far(game, hand, suit, 1, 0)
    == facts.empty_key + exact_key(set.count_ones(), set_index(set, 0, short_ranks), 0)
  claim if is_hand(game, hand) and game.count() <= max_count {
    key_so_far(game, hand, suit, 1, 0) < 1 << 64
  } by {
    held = holding(game, hand, suit)
    hands.values_are_exact(game, hand, suit)
    suits.later_rounds_add(held, 1, hand.size)
    decks.suits_are_grouped(game.deck)
    paths.category_is_in_range(game, game.deck.group_of(suit), held.shape())
  }

  prove ranking.has_suit(suit)
  dealing.masking_suit(game, hand[0], suit, facts.short_set)
  dealing.first_round(game, hand, suit, short_ranks)
  dealing.ends_of_round(game, hand, suit, 1)
}

proof fn weighing_card(ranking: Ranking, hand: [Cards], round: Int, card: Int, key: Key) {
  spec (game, suit) = (ranking.game, ranking.game.deck.suit_of(card))

  require ranking.is_right(), is_hand(game, hand), game.count() <= max_count
  require 0 <= round < hand.size, 0 <= card < max_cards, has_bit(hand[round], card)
  require key == key_so_far(game, hand, suit, round, card)

  spec place = (ranking.lower[card] & ~dealt_before(hand, round)).count_ones()
  spec at = (key / max_suits / max_count + game.shapes.unit(round)) * ranking.row_size + place
  claim key + weight_at(game, ranking.row_size, at) == key_so_far(game, hand, suit, round, card + 1)
  claim 0 <= at < ranking.weights.size and key_so_far(game, hand, suit, round, card + 1) < 1 << 64

  dealing.adding_card(game, hand, round, card)
  prove ranking.has_card(card) and ranking.has_suit(suit)
  dealing.counting_place(game, hand, round, card, ranking.lower[card])
  hands.values_are_exact(game, hand, suit)
  decks.suits_are_grouped(game.deck)
  (group, shape) = (game.deck.group_of(suit), shape_so_far(game, hand, suit, round, card + 1))
  prove key / max_suits / max_count + game.shapes.unit(round) == game.category(group, shape)
  finding_weight(game, ranking.row_size, group, shape, place)
  paths.category_is_in_range(game, group, shape)
  prove (game.category(group, shape) + 1) * ranking.row_size
    <= game.category_count() * ranking.row_size
}

proof fn finding_next_weight(
  ranking: Ranking,
  hand: [Cards],
  round: Int,
  left: Cards,
  from: Int,
  keys: Keys,
) {
  require ranking.is_right(), is_hand(ranking.game, hand), ranking.game.count() <= max_count
  require 0 <= round < hand.size, left != 0, is_left(left, hand[round], from)
  require are_keys_so_far(ranking.game, hand, keys, round, from)

  spec (game, card) = (ranking.game, left.trailing_zeros())
  spec key = keys[ranking.suit_of[card]]
  spec place = (ranking.lower[card] & ~dealt_before(hand, round)).count_ones()
  spec at = (key / max_suits / max_count + game.shapes.unit(round)) * ranking.row_size + place
  claim 0 <= at < ranking.weights.size and key + ranking.weights[at] < 1 << 64
  claim ranking.rounds == game.shapes.rounds

  unfold ranking.is_right()
  dealing.next_card(game, hand, round, left, from)
  dealing.adding_card(game, hand, round, card)
  weighing_card(ranking, hand, round, card, key)
}

proof fn weighing_next_card(
  ranking: Ranking,
  hand: [Cards],
  round: Int,
  left: Cards,
  from: Int,
  before: Keys,
  after: Keys,
) {
  require ranking.is_right(), is_hand(ranking.game, hand), ranking.game.count() <= max_count
  require 0 <= round < hand.size, left != 0, is_left(left, hand[round], from)
  require are_keys_so_far(ranking.game, hand, before, round, from)

  spec (game, card) = (ranking.game, left.trailing_zeros())
  spec suit = ranking.suit_of[card]
  spec place = (ranking.lower[card] & ~dealt_before(hand, round)).count_ones()
  spec at =
    (before[suit] / max_suits / max_count + game.shapes.unit(round)) * ranking.row_size + place

  require 0 <= at < ranking.weights.size, after[suit] == before[suit] + ranking.weights[at]
  require every other in 0..max_suits { other == suit or after[other] == before[other] }

  claim is_left(left & (left - 1), hand[round], card + 1)
  claim are_keys_so_far(game, hand, after, round, card + 1)

  dealing.next_card(game, hand, round, left, from)
  dealing.adding_card(game, hand, round, card)
  prove ranking.has_card(card)
  weighing_card(ranking, hand, round, card, before[suit])
  prove ranking.weights[at] == weight_at(game, ranking.row_size, at)
}

// A suit of the matching hand holds what the suit that it traded with did.
proof fn trading_key(ranking: Ranking, trumps: Int, hand: [Cards], suit: Int) {
  spec (game, deck) = (ranking.game, ranking.game.deck)

  require ranking.is_right(), is_hand(game, hand), game.count() <= max_count
  require trades.can_name(deck, trumps), 0 <= suit < game.size()

  spec (matching, from) = (matching_hand(deck, trumps, hand), trades.renaming(deck, trumps)[suit])
  spec added = key_in(game, hand, from) - ranking.suits[from].empty_key
  claim added >= 0 and key_in(game, matching, suit) == ranking.suits[suit].empty_key + added
  claim key_in(game, matching, suit) < 1 << 64

  prove ranking.has_suit(suit) and ranking.has_suit(from)
  trades.trading_holding(game, trumps, hand, suit)
  hands.values_are_exact(game, hand, from)
  decks.suits_are_grouped(deck)
  paths.category_is_in_range(game, deck.group_of(suit), holding(game, hand, from).shape())
}

proof fn moving_lowest_suit(
  ranking: Ranking,
  order: Order,
  cards: Cards,
  left: Cards,
  dealt: Cards,
) {
  spec (deck, swap) = (ranking.game.deck, swap_in(ranking.game, order))

  require ranking.is_right(),
    is_swap(deck, swap),
    left != 0,
    is_moving(deck, swap, cards, left, dealt)

  spec numbered = ranking.numbered_suits[left.trailing_zeros()]
  spec first_bit = ranking.tagged_first_bits[(order >> numbered.order_shift) % max_suits]
  spec part = (left & numbered.cards).rotate_left(first_bit - numbered.first_bit)
  claim is_moving(deck, swap, cards, left & ~numbered.cards, dealt | part)
  claim left & ~numbered.cards < left

  card = left.trailing_zeros()
  suit = deck.suit_of(card)
  prove ranking.has_card(card) and ranking.has_suit(suit) and ranking.has_suit(swap[suit])
  prove (order >> numbered.order_shift) % max_suits == tag_at(order, deck.position_of(suit))
  moving.moving_suit(deck, swap, cards, left, dealt, suit, numbered.cards)
  prove has_bit(numbered.cards, card)
}

proof fn unmoving_suit(ranking: Ranking, order: Order, cards: Cards, suit: Int) {
  spec (deck, swap) = (ranking.game.deck, swap_in(ranking.game, order))

  require ranking.is_right(), is_swap(deck, swap), 0 <= suit < deck.suits.size

  spec numbered = ranking.numbered_suits[ranking.suits[suit].first_bit]
  spec first_bit = ranking.tagged_first_bits[(order >> numbered.order_shift) % max_suits]
  claim deck.start(suit) < 64
  claim ((cards >> first_bit) <<% Int(numbered.first_bit)) & numbered.cards
    == deck.ranks_in(cards, swap[suit]) <<% deck.start(suit)

  decks.suits_are_in_order(deck)
  card = deck.start(suit)
  prove ranking.has_card(card) and ranking.has_suit(suit) and ranking.has_suit(swap[suit])
  prove first_bit == deck.start(swap[suit]) and numbered.first_bit == card
  shifting_into_span(cards >> first_bit, numbered.cards, card, deck.ranks(suit))
}

proof fn shifting_into_span(set: u64, span: u64, start: Int, size: Int) {
  require 0 <= start < 64, 1 <= size <= 64 - start, is_span(span, start, start + size)

  claim (set <<% start) & span == (set & (u64.max_value() >> (64 - size))) <<% start by bits
}

proof fn starting_hand(ranking: Ranking, number: Int, places: [Cards]) {
  spec (game, hand) = (ranking.game, hand_for(ranking.game, number))

  require ranking.is_right(), is_number(game, number)
  require places.size == ranking.rounds.size, every set in places { set == 0 }

  claim is_hand(game, hand) and is_written(game.deck, hand, places, 0, 64 * hand.size)
  claim places.size == hand.size

  undealing.number_has_hand(game, number)
  writing.nothing_is_written(game, hand, places)
}

// Whether a category and an index are those of a position's cards before this turn.
spec fn is_left_to_write(
  game: Game,
  hand: [Cards],
  at: Int,
  turn: Int,
  category: Int,
  index: Int,
) -> Bool {
  held = holding(game, hand, game.deck.suit_at(at))
  turn >= 0
    and 0 <= category < game.category_count()
    and 0 <= index < max_count
    and category == game.category(game.deck.group_at(at), shape_by(held, turn))
    and index == index_by(held, turn)
}

proof fn starting_suit(ranking: Ranking, number: Int, at: Int) {
  spec (game, hand) = (ranking.game, hand_for(ranking.game, number))

  require ranking.is_right(), is_number(game, number), 0 <= at < game.size()

  claim is_left_to_write(
    game,
    hand,
    at,
    64 * hand.size,
    category_at(game, number, at),
    index_for(game, number, at),
  )
  claim ranking.last_cards.size == game.category_count()

  held = holding(game, hand, game.deck.suit_at(at))
  undealing.suit_of_number(game, number, at)
  numbers.step_of_number(game, number, at)
  suits.ends_of_round(held, hand.size)
}

spec fn last_place(game: Game, hand: [Cards], at: Int, end: Int) -> Int {
  held = holding(game, hand, game.deck.suit_at(at))
  turn = last_turn(held, end)
  place_of(turn % 64, held.taken(turn / 64))
}

// Whether a row of weights has room in an index for just the places up to this one.
spec fn is_heaviest(weights: [Key], index: Int, place: Int, rest: Int) -> Bool {
  0 <= place < weights.size
    and weights[0] + exact_key(0, index, 0) < 1 << 64
    and weights[place] / max_suits % max_count == index - rest
    and every other in 1..weights.size {
      (weights[other] <= weights[0] + exact_key(0, index, 0)) == (other <= place)
    }
}

proof fn row_has_heaviest(ranking: Ranking, group: Int, shape: Int, index: Int, place: Int) {
  spec (game, size) = (ranking.game, ranking.row_size)
  spec (category, ranks) = (game.category(group, shape), game.deck.group_ranks(group))

  require ranking.is_right(), 0 <= group < game.deck.group_count(), 0 <= shape < game.shapes.count
  require 0 <= place < size, 0 <= index < max_count, card_weight(game.shapes, ranks, shape, 0) == 0
  require every other in 0..64 {
    (card_weight(game.shapes, ranks, shape, other) <= index) == (other <= place)
  }

  spec rest = index - card_weight(game.shapes, ranks, shape, place)
  claim 0 <= category * size and category * size + size <= ranking.weights.size
  claim is_heaviest(ranking.weights[category * size..][..size], index, place, rest)

  row = ranking.weights[category * size..][..size]
  prove every other in 0..size { row[other] == exact_weight(game.shapes, ranks, shape, other) } by {
    finding_weight(game, size, group, shape, other)
  }
}

// All that the loop over a suit's cards needs, on each pass and once it ends.
proof fn finding_place(
  ranking: Ranking,
  hand: [Cards],
  at: Int,
  end: Int,
  category: Int,
  index: Int,
) {
  spec (game, suit) = (ranking.game, ranking.game.deck.suit_at(at))

  require ranking.is_right(), is_hand(game, hand), 0 <= at < game.size()
  require is_left_to_write(game, hand, at, end, category, index)

  spec (held, size) = (holding(game, hand, suit), ranking.row_size)
  spec (turn, place) = (last_turn(held, end), last_place(game, hand, at, end))
  spec rest = index_by(held, turn)
  claim category < ranking.last_cards.size and (ranking.last_cards[category] is none) == (turn < 0)
  claim if ranking.last_cards[category] is some(last) {
    last.round == turn / 64 < hand.size
      and is_left_to_write(game, hand, at, turn, category - last.unit, rest)
      and ranking.sorted_first_bits[at] + place == place_for(game, hand, suit, turn) < max_cards
      and place >= 0
  }

  claim if ranking.last_cards[category] is some(last) and last.step > 0 {
    index / last.step == place and index - place * last.step == rest
  }

  claim if turn >= 0 {
    0 <= category * size
      and category * size + size <= ranking.weights.size
      and is_heaviest(ranking.weights[category * size..][..size], index, place, rest)
  }

  unfold ranking.is_right()
  decks.positions_are_sorted(game.deck)
  decks.suits_are_grouped(game.deck)
  decks.suits_are_in_order(game.deck)
  prove ranking.has_suit(suit)
  hands.holding_is_valid(game, hand, suit)
  writing.skipping_turns(held, turn + 1, end)
  (group, shape, round, rank) = (game.deck.group_at(at), shape_by(held, end), turn / 64, turn % 64)
  if turn < 0 {
    suits.ends_of_round(held, 0)
    finding_last_card(game, group, 0, ranking.last_cards[category])
  } else {
    writing.after_turn(held, turn)
    suits.adding_card(held, round, rank)
    suits.heaviest_card(held, round, rank)
    finding_last_card(game, group, shape, ranking.last_cards[category])
    row_has_heaviest(ranking, group, shape, index, place)
  }
}

proof fn finding_higher(ranking: Ranking, card: Int) {
  require ranking.is_right(), card >= 0

  spec deck = ranking.game.deck
  claim card >= deck.start(deck.suits.size)
    or is_span(ranking.higher[card], card, deck.end(deck.suit_of(card)))
}
