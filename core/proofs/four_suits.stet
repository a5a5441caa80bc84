part of four_suits

// What each table holds, and why the keys are those of ranking.stet in fewer bits.

spec fn exact_key(category: Int, index: Int, tag: Int) -> Int {
  (category * max_holdings + index) * max_suits + tag
}

spec fn key_of_set(set: u64) -> Int {
  exact_key(set.count_ones(), set_index(set, 0, short_ranks), 0)
}

pub spec fn FourSuits.is_right(self) -> Bool {
  opaque

  @has_tables() and @has_suits_below(4)
}

spec fn FourSuits.has_tables(self) -> Bool {
  categories = @game.category_count()
  @game.size() == 4
    and @game.count() <= max_count
    and (every suit in 0..4 { @game.deck.ranks(suit) <= short_ranks })
    and @game.shapes.rounds.size <= 4
    and (every round in 0..@game.shapes.rounds.size { @units[round] == @game.shapes.unit(round) })
    and categories <= max_categories
    and are_weights(@game, @weights, categories)
    and (if @pairs is some(pairs) { pairs.is_for(@game) })
    and @shares.game == @game
    and @shares.is_right()
}

spec fn FourSuits.has_suits_below(self, end: Int) -> Bool {
  end <= 4
    and @game.deck.start(end) <= max_cards
    and (every suit in 0..end { are_suit_facts(@game, suit, @suits[suit], @empty_keys[suit]) })
    and every card in 0..@game.deck.start(end) { are_card_facts(@game, card, @cards[card]) }
}

spec fn are_suit_facts(game: Game, suit: Int, facts: SuitFacts, empty_key: Key) -> Bool {
  opaque

  facts.first_bit == game.deck.start(suit)
    and is_span(facts.ranks, 0, game.deck.ranks(suit))
    and empty_key == suit_key(game, suit, 0, 0)
}

spec fn are_card_facts(game: Game, card: Int, facts: CardFacts) -> Bool {
  opaque

  (deck, suit) = (game.deck, game.deck.suit_of(card))
  facts.suit == suit
    and facts.empty_category == game.category(deck.group_of(suit), 0)
    and is_span(facts.whole_suit, deck.start(suit), deck.end(suit))
    and is_span(facts.lower, deck.start(suit), card)
}

spec fn is_weight(table: Shapes, ranks: Int, shape: Int, place: Int, key: Key) -> Bool {
  ways = card_weight(table, ranks, shape, place)
  ways >= table.ways_to_hold(shape, ranks) or key == exact_key(last_unit(table, shape), ways, 0)
}

spec fn is_row(table: Shapes, ranks: Int, shape: Int, row: [Key]) -> Bool {
  row.size == row_size
    and table.ways_to_hold(shape, ranks) <= max_holdings
    and every place in 0..min(ranks, row_size) { is_weight(table, ranks, shape, place, row[place]) }
}

spec fn is_row_for(game: Game, category: Int, row: [Key]) -> Bool {
  opaque

  count = game.shapes.count
  is_row(game.shapes, game.deck.group_ranks(category / count), category % count, row)
}

spec fn are_weights(game: Game, weights: [Key], categories: Int) -> Bool {
  opaque

  weights.size == categories * row_size and every category in 0..categories {
    is_row_for(game, category, weights[category * row_size..(category + 1) * row_size])
  }
}

proof fn finding_row(tables: FourSuits, suit: Int, shape: Int) {
  spec game = tables.game

  require tables.is_right(), 0 <= suit < 4, 0 <= shape < game.shapes.count

  spec category = game.category(game.deck.group_of(suit), shape)
  claim game.size() == 4 and game.count() <= max_count and game.deck.ranks(suit) <= short_ranks
  claim 0 <= category < max_categories and (category + 1) * row_size <= tables.weights.size
  claim is_row(
    game.shapes,
    game.deck.ranks(suit),
    shape,
    tables.weights[category * row_size..(category + 1) * row_size],
  )

  (group, categories) = (game.deck.group_of(suit), game.category_count())
  unfold tables.is_right()
  decks.suits_are_grouped(game.deck)
  index_splits(group, shape, game.shapes.count)
  unfold is_row_for(game, category, tables.weights[category * row_size..(category + 1) * row_size])
}

spec fn suit_key(game: Game, suit: Int, shape: Int, index: Int) -> Int {
  exact_key(game.category(game.deck.group_of(suit), shape), index, max_suits - 1 - suit)
}

// A suit's key for the first rounds, without its group or its tag.
spec fn early_key(game: Game, hand: [Cards], suit: Int, rounds: Int) -> Int {
  held = holding(game, hand, suit)
  exact_key(held.shape_before(rounds), held.index_before(rounds), 0)
}

spec fn key_so_far(game: Game, hand: [Cards], suit: Int, round: Int, card: Int) -> Int {
  shape = shape_so_far(game, hand, suit, round, card)
  suit_key(game, suit, shape, index_so_far(game, hand, suit, round, card))
}

spec fn are_keys_so_far(game: Game, hand: [Cards], keys: Keys, round: Int, card: Int) -> Bool {
  opaque

  game.size() == 4
    and every suit in 0..4 { keys[suit] == key_so_far(game, hand, suit, round, card) }
}

proof fn looking_up_set(tables: FourSuits, hand: [Cards], suit: Int) {
  require tables.is_right(), hand.size > 0, 0 <= suit < 4

  spec (game, facts) = (tables.game, tables.suits[suit])
  claim early_key(game, hand, suit, 1) == key_of_set((hand[0] >> facts.first_bit) & facts.ranks)

  unfold tables.is_right()
  unfold are_suit_facts(game, suit, facts, tables.empty_keys[suit])
  dealing.masking_suit(game, hand[0], suit, facts.ranks)
  dealing.first_round(game, hand, suit, short_ranks)
}

// Each part of a key fits in its bits.
proof fn key_fits(tables: FourSuits, hand: [Cards], suit: Int, rounds: Int) {
  spec (game, held) = (tables.game, holding(tables.game, hand, suit))

  require tables.is_right(), is_hand(game, hand), 0 <= suit < 4, 0 <= rounds <= hand.size

  claim 0 <= game.category(game.deck.group_of(suit), held.shape_before(rounds)) < max_categories
  claim held.index_before(rounds) < max_holdings
  claim tables.empty_keys[suit] == suit_key(game, suit, 0, 0)

  unfold tables.is_right()
  hands.holding_is_valid(game, hand, suit)
  suits.is_in_range(held, rounds)
  finding_row(tables, suit, held.shape_before(rounds))
}

proof fn adding_suits(tables: FourSuits, hand: [Cards], rounds: Int, keys: Keys) {
  spec game = tables.game

  require tables.is_right(), is_hand(game, hand), 0 <= rounds <= hand.size
  require every suit in 0..4 {
    keys[suit] == (early_key(game, hand, suit, rounds) + tables.empty_keys[suit]) % (1 << 32)
  }

  claim are_keys_so_far(game, hand, keys, rounds, 0)

  prove every suit in 0..4 { keys[suit] == key_so_far(game, hand, suit, rounds, 0) } by {
    key_fits(tables, hand, suit, rounds)
    dealing.ends_of_round(game, hand, suit, rounds)
  }
}

// The category of a card's suit, before a round.
spec fn category_before(game: Game, hand: [Cards], card: Int, round: Int) -> Int {
  opaque

  suit = game.deck.suit_of(card)
  game.category(game.deck.group_of(suit), holding(game, hand, suit).shape_before(round))
}

proof fn facts_of_card(tables: FourSuits, hand: [Cards], round: Int, card: Int) {
  spec (game, suit) = (tables.game, tables.game.deck.suit_of(card))

  require tables.is_right(), is_hand(game, hand), 0 <= round < hand.size
  require 0 <= card < max_cards, has_bit(hand[round], card)

  spec facts = tables.cards[card]
  claim game.size() == 4 and hand.size <= 4 and facts.suit == suit
  claim facts.empty_category == game.category(game.deck.group_of(suit), 0)
  claim is_span(facts.whole_suit, game.deck.start(suit), game.deck.end(suit))
  claim is_span(facts.lower, game.deck.start(suit), card)
  claim every at in 0..hand.size { tables.units[at] == game.shapes.unit(at) }

  unfold tables.is_right()
  dealing.adding_card(game, hand, round, card)
}

proof fn counting_rounds(tables: FourSuits, hand: [Cards], round: Int, card: Int) {
  spec (game, suit) = (tables.game, tables.game.deck.suit_of(card))

  require tables.is_right(), is_hand(game, hand), 0 <= round < hand.size
  require 0 <= card < max_cards, has_bit(hand[round], card)

  spec facts = tables.cards[card]
  claim hand.size <= 4 and tables.units[0] == 1 and facts.suit == suit
  claim category_before(game, hand, card, 0) == facts.empty_category
  claim every at in 0..round {
    category_before(game, hand, card, at + 1)
      == category_before(game, hand, card, at)
        + (hand[at] & facts.whole_suit).count_ones() * tables.units[at]
  } by {
    dealing.counting_cards(game, hand, at, suit, facts.whole_suit, game.deck.end(suit))
    unfold category_before(game, hand, card, at)
  }

  facts_of_card(tables, hand, round, card)
  dealing.adding_card(game, hand, round, card)
}

// What a card adds to its suit's key.
spec fn gain_of(game: Game, hand: [Cards], round: Int, card: Int) -> Int {
  suit = game.deck.suit_of(card)
  key_so_far(game, hand, suit, round, card + 1) - key_so_far(game, hand, suit, round, card)
}

proof fn finding_weight(tables: FourSuits, hand: [Cards], round: Int, card: Int, category: Int) {
  spec (game, suit) = (tables.game, tables.game.deck.suit_of(card))

  require tables.is_right(), is_hand(game, hand), 0 <= round < min(hand.size, 4)
  require 0 <= card < max_cards, has_bit(hand[round], card)

  spec lower = tables.cards[card].lower

  require category
    == category_before(game, hand, card, round)
      + ((hand[round] & lower).count_ones() + 1) * tables.units[round]

  spec place = (lower & ~dealt_before(hand, round)).count_ones()
  claim tables.weights.get(category * row_size + place) is some(added)
    and added == gain_of(game, hand, round, card)
  claim key_so_far(game, hand, suit, round, card + 1) < 1 << 32

  facts_of_card(tables, hand, round, card)
  dealing.adding_card(game, hand, round, card)
  dealing.counting_place(game, hand, round, card, lower)
  dealing.counting_cards(game, hand, round, suit, lower, card)
  shape = shape_so_far(game, hand, suit, round, card + 1)
  prove category == game.category(game.deck.group_of(suit), shape) by {
    unfold category_before(game, hand, card, round)
  }

  finding_row(tables, suit, shape)
  prove is_weight(
    game.shapes,
    game.deck.ranks(suit),
    shape,
    place,
    tables.weights[category * row_size..(category + 1) * row_size][place],
  )
}

spec fn is_weighed(
  game: Game,
  hand: [Cards],
  round: Int,
  card: Int,
  before: Keys,
  after: Keys,
) -> Bool {
  every suit in 0..4 {
    after[suit]
      == before[suit]
        + if suit == game.deck.suit_of(card) { gain_of(game, hand, round, card) } else { 0 }
  }
}

spec fn is_ready_for(game: Game, hand: [Cards], round: Int, card: Int, keys: Keys) -> Bool {
  every suit in 0..4 {
    suit != game.deck.suit_of(card) or keys[suit] == key_so_far(game, hand, suit, round, card)
  }
}

proof fn coming_to_card(game: Game, hand: [Cards], round: Int, left: Cards, from: Int, keys: Keys) {
  require 0 <= round < hand.size, left != 0, is_left(left, hand[round], from)
  require are_keys_so_far(game, hand, keys, round, from)

  spec card = left.trailing_zeros()
  claim 0 <= card < max_cards and has_bit(hand[round], card)
  claim is_ready_for(game, hand, round, card, keys)

  dealing.next_card(game, hand, round, left, from)
}

proof fn weighing_next_card(
  tables: FourSuits,
  hand: [Cards],
  round: Int,
  left: Cards,
  from: Int,
  before: Keys,
  after: Keys,
) {
  spec (game, card) = (tables.game, left.trailing_zeros())

  require 0 <= round < hand.size, left != 0, is_left(left, hand[round], from)
  require are_keys_so_far(game, hand, before, round, from),
    is_weighed(game, hand, round, card, before, after)

  claim is_left(left & (left - 1), hand[round], card + 1)
  claim are_keys_so_far(game, hand, after, round, card + 1)

  dealing.next_card(game, hand, round, left, from)
}

proof fn one_bit(cards: Cards) {
  claim if cards.count_ones() == 1 { cards != 0 and cards & (cards - 1) == 0 } by bits
}

proof fn only_card(tables: FourSuits, hand: [Cards], round: Int) {
  require tables.is_right(), is_hand(tables.game, hand), 0 <= round < hand.size
  require hand[round].count_ones() == 1

  spec (cards, card) = (hand[round], hand[round].trailing_zeros())
  claim cards != 0 and cards & (cards - 1) == 0
  claim 0 <= card < max_cards and has_bit(cards, card) and cards & tables.cards[card].lower == 0

  one_bit(cards)
  sets.lowest_bit(cards)
  facts_of_card(tables, hand, round, card)
  sets.bits_of_pair(cards, tables.cards[card].lower)
}

proof fn ending_round(game: Game, hand: [Cards], round: Int, from: Int, keys: Keys) {
  require 0 <= round < hand.size, is_left(0, hand[round], from)
  require are_keys_so_far(game, hand, keys, round, from)

  claim are_keys_so_far(game, hand, keys, round + 1, 0)

  dealing.next_card(game, hand, round, 0, from)
  prove every suit in 0..4 { keys[suit] == key_so_far(game, hand, suit, round + 1, 0) } by {
    dealing.ends_of_round(game, hand, suit, round)
    dealing.ends_of_round(game, hand, suit, round + 1)
  }
}

spec fn has_all(sorted: Keys, keys: Keys) -> Bool {
  every key in keys {
    key == sorted[0] or key == sorted[1] or key == sorted[2] or key == sorted[3]
  }
}

spec fn is_pair_in_order(keys: Keys, sorted: Keys, a: Int, b: Int) -> Bool {
  0 <= a < b < 4 and sorted[a] == max(keys[a], keys[b]) and sorted[b] == min(keys[a], keys[b])
}

// Whether these are a hand's keys, from high to low.
pub spec fn are_sorted_keys(game: Game, hand: [Cards], sorted: Keys) -> Bool {
  number = number_of(game, hand)
  game.size() == 4 and is_number(game, number) and every at in 0..4 {
    sorted[at] / max_suits / max_holdings == category_at(game, number, at)
      and sorted[at] / max_suits % max_holdings == index_for(game, number, at)
      and sorted[at] % max_suits == max_suits - 1 - hands.order_of(game, hand)[at]
  }
}

spec fn key_in(game: Game, hand: [Cards], suit: Int) -> Int {
  held = holding(game, hand, suit)
  suit_key(game, suit, held.shape(), held.index())
}

proof fn keys_compare_as_values(tables: FourSuits, hand: [Cards], a: Int, b: Int) {
  spec game = tables.game

  require tables.is_right(), is_hand(game, hand), 0 <= a < 4, 0 <= b < 4

  claim (key_in(game, hand, a) > key_in(game, hand, b)) == comes_before(values_of(game, hand), a, b)

  finding_row(tables, 0, 0)
  key_fits(tables, hand, a, hand.size)
  key_fits(tables, hand, b, hand.size)
  hands.values_are_exact(game, hand, a)
  hands.values_are_exact(game, hand, b)
  (mine, yours) = (game.deck.group_of(a), game.deck.group_of(b))
  prove if mine < yours {
    game.category(mine, game.shapes.count) <= game.category(yours, 0)
  }
}

proof fn sorted_keys_tell_all(tables: FourSuits, hand: [Cards], keys: Keys, sorted: Keys) {
  spec game = tables.game

  require tables.is_right(), is_hand(game, hand), are_keys_so_far(game, hand, keys, hand.size, 0)
  require has_all(sorted, keys), sorted[0] >= sorted[1] >= sorted[2] >= sorted[3]

  claim are_sorted_keys(game, hand, sorted)

  prove every suit in 0..4 { keys[suit] == key_in(game, hand, suit) } by {
    dealing.ends_of_round(game, hand, suit, hand.size)
  }

  (order, values, number) =
    (hands.order_of(game, hand), values_of(game, hand), number_of(game, hand))
  prove every a in 0..4 {
    every b in 0..4 { (keys[a] > keys[b]) == comes_before(values, a, b) }
  } by {
    keys_compare_as_values(tables, hand, a, b)
  }

  listed = [Int(sorted[0]), Int(sorted[1]), Int(sorted[2]), Int(sorted[3])]
  sorting.sorted_by_keys(values, keys.map(key => Int(key)), listed)
  hands.hand_has_path(game, hand)
  prove every at in 0..4 {
    sorted[at] / max_suits / max_holdings == category_at(game, number, at)
      and sorted[at] / max_suits % max_holdings == index_for(game, number, at)
      and sorted[at] % max_suits == max_suits - 1 - order[at]
  } by {
    numbers.suit_in_order(game, hand, at)
    key_fits(tables, hand, order[at], hand.size)
    prove sorted[at] == key_in(game, hand, order[at])
  }
}
