// Ranks what a hand holds in each suit, as a key.
//
// The index is a sum with a weight for each card. A card's place is its position among the ranks
// that earlier rounds left in its suit. If it's the suit's kth lowest card in its round, it weighs
// choose(place, k), times the number of holdings that the earlier rounds could have given. The
// shape of the cards so far settles both k and that multiplier, so a weight is a single lookup.

import ./counts { Count, as_count, binomial, choose, max_count, times }
import ./decks { Cards, Deck, RankCount, is_span, max_cards, max_suits, short_ranks }
import ./keys {
  Key, Keys, Order, are_keys_for, exact_key, index_of, key_in, key_of, category_for, category_of,
  suit_key, swap_in, tag_at, tag_for, tag_of,
}
import ./math/dealing { index_so_far, is_left, shape_so_far }
import ./math/hands { dealt_before, holding, is_hand }
import ./math/moving { is_moving }
import ./math/numbers { index_for, is_number, category_at }
import ./math/paths { Game }
import ./math/sets { count_below, place_of, set_index }
import ./math/suits { card_weight, last_unit }
import ./math/swaps { is_swap, moves }
import ./math/undealing { hand_for }
import ./math/unmoving { unmoved, unmoved_suits }
import ./math/writing { index_by, is_squeezed, is_written, last_turn, place_for, shape_by }
import ./search { last_at_most }
import ./shapes { Round, Shapes }
import ./trades { Trade, matching_hand }

part proofs/ranking

type SuitPosition = Int where 0 <= it < max_suits
type BitPosition = Int where 0 <= it < max_cards

// The first round finds every suit whole, so a short suit's cards can be looked up all at once.
pub type ShortSet = u64 where it < 1 << short_ranks
pub const short_sets = index_short_sets()

pub type ShortSets { pub readonly indexes: [u16; 1 << short_ranks] }
  claim every set, index in @indexes { index == set_index(u64(set), 0, short_ranks) }

fn index_short_sets() -> ShortSets {
  var indexes = [u16(0); 1 << short_ranks]
  for set in 0..indexes.size { indexes[set] = index_short_set(u64(set)) }

  ShortSets { indexes }
}

fn index_short_set(set: ShortSet) -> u16 {
  claim result == set_index(set, 0, short_ranks)

  var index: u16 = 0, cards = 0
  for rank in 0..short_ranks {
    invariant index == set_index(set, 0, rank) and cards == count_below(set, rank)

    if (set >> rank) & 1 == 0 { continue }
    proof sets.nothing_between(0, 0, 0, rank)
    cards += 1
    index += u16(choose(rank, cards))
  }

  index
}

data SuitFacts {
  first_bit: BitPosition = 0,
  // Its key when it has no cards.
  empty_key: Key = 0,
  // Its ranks, if every suit is short.
  short_set: ShortSet = 0,
}

data LastCard {
  round: Int,
  unit: Int,
  // If it's the suit's only card in its round, each place weighs this much more. Otherwise it's 0.
  step: Count,
}

fn LastCard.of(shapes: Shapes, ranks: Int, shape: Int) -> LastCard? {
  claim is_last_card(shapes, ranks, shape, result)

  at = try shapes.last_round(shape)
  round = shapes.rounds[at]
  step = if round.cards_in(shape) == 1 { weight(shapes, ranks, shape, 1) } else { 0 }
  LastCard { round: at, unit: round.unit, step }
}

// A suit of a numbered hand.
data NumberedSuit {
  cards: Cards = 0,
  first_bit: u8 where it < max_cards = 0,
  // Where an Order has the tag of the suit that plays its part.
  order_shift: u8 where it < 64 = 0,
}

pub type Ranking {
  pub readonly game: ProofOnly<Game>,
  rounds: List<Round>,
  suits: [SuitFacts; max_suits] = [SuitFacts {}; max_suits],
  has_short_suits: Bool,
  // For each card, its suit, the lower cards of that suit, and the rest of that suit.
  suit_of: [SuitPosition; max_cards] = [0; max_cards],
  lower: [Cards; max_cards] = [0; max_cards],
  higher: [Cards; max_cards] = [0; max_cards],
  // A row of `row_size` weights for each category, by the place of the card that was added last. A
  // weight is what that card adds to a key, so it changes the category as well as the index.
  weights: List<Key> = [],
  row_size: RankCount,
  // For each category, the card that was added last, if it has any.
  last_cards: List<LastCard?> = [],
  // The suits of a numbered hand, in the order that sorting gives their keys.
  sorted_first_bits: [BitPosition; max_suits] = [0; max_suits],
  // For each card of a numbered hand, its suit.
  numbered_suits: [NumberedSuit; max_cards] = [NumberedSuit {}; max_cards],
  // Where each tag's suit starts.
  tagged_first_bits: [BitPosition; max_suits] = [0; max_suits],
}

pub fn Ranking.new(deck: Deck, shapes: Shapes) -> Ranking {
  claim result.game == Game { deck, shapes } and result.is_right()

  spec game = Game { deck, shapes }
  row_size = deck.suits.map(suit => Int(suit.ranks())).max() else panic("a deck has a suit")
  var ranking = Ranking {
    game: proof_only(game),
    rounds: shapes.rounds,
    has_short_suits: row_size <= short_ranks,
    weights: list_weights(deck, shapes, row_size),
    row_size,
    last_cards: list_last_cards(deck, shapes),
  }

  for suit in 0..deck.suits.size {
    ranking.add_suit(deck, suit, category_for(shapes, deck.group_for(suit), 0))
  }

  ranking
}

fn list_weights(deck: Deck, shapes: Shapes, row_size: RankCount) -> List<Key> {
  spec game = Game { deck, shapes }
  claim are_weights(game, result, row_size) and result.size == game.category_count() * row_size

  var weights = List<Key>()
  for group, ranks in deck.ranks_of_groups() {
    invariant weights.size == game.category(group, 0) * row_size
      and are_weights(game, weights, row_size)

    for shape in 0..shapes.count {
      invariant weights.size == game.category(group, shape) * row_size

      for place in 0..row_size {
        invariant weights.size == game.category(group, shape) * row_size + place

        proof finding_weight(game, row_size, group, shape, place)
        weights.push(weight_key(shapes, ranks, shape, place))
      }
    }
  }

  weights
}

fn list_last_cards(deck: Deck, shapes: Shapes) -> List<LastCard?> {
  spec game = Game { deck, shapes }
  claim are_last_cards(game, result) and result.size == game.category_count()

  var cards = List<LastCard?>()
  for group, ranks in deck.ranks_of_groups() {
    invariant cards.size == game.category(group, 0) and are_last_cards(game, cards)

    for shape in 0..shapes.count {
      card = LastCard.of(shapes, ranks, shape)
      cards.push(card)
    }
  }

  cards
}

fn Ranking.add_suit(edit self, deck: Deck, suit: Int, empty_category: Int) {
  proved require deck == @game.deck and 0 <= suit < deck.suits.size and @has_suits_below(suit)
  proved require empty_category == @game.category(deck.group_of(suit), 0)
  proved require deck.ranks(suit) <= @row_size and @has_short_suits == (@row_size <= short_ranks)

  claim @keeps(old self) and @has_suits_below(suit + 1)

  (first_bit, cards, at) = (deck.first_bit(suit), deck.cards_of(suit), deck.position_for(suit))
  proof {
    decks.suits_are_in_order(deck)
    decks.positions_are_sorted(deck)
  }

  @suits[suit] = SuitFacts {
    first_bit,
    empty_key: key_of(empty_category, 0, tag_for(suit)),
    short_set: if @has_short_suits { cards >> first_bit } else { 0 },
  }

  @tagged_first_bits[tag_for(suit)] = first_bit
  @sorted_first_bits[at] = first_bit
  numbered = NumberedSuit { cards, first_bit: u8(first_bit), order_shift: u8(8 * at) }
  for card in first_bit..first_bit + deck.suits[suit].ranks() {
    @suit_of[card] = suit
    @lower[card] = cards & ((u64(1) << card) - 1)
    @higher[card] = cards ^ @lower[card]
    @numbered_suits[card] = numbered
  }
}

// The weight of the card that completes a shape.
pub fn weight(shapes: Shapes, ranks: Int, shape: Int, place: Int) -> Count {
  claim result == as_count(card_weight(shapes, ranks, shape, place))

  round = shapes.rounds[shapes.last_round(shape) else return 0]
  times(shapes.holdings(shape % round.unit, ranks), choose(place, round.cards_in(shape)))
}

// A weight that's more than any index is no hand's. It only has to stay above the others, which it
// does by carrying into the category.
fn weight_key(shapes: Shapes, ranks: Int, shape: Int, place: Int) -> Key {
  claim result == exact_weight(shapes, ranks, shape, place)

  unit = shapes.rounds[shapes.last_round(shape) else return 0].unit
  ways = weight(shapes, ranks, shape, place)
  if ways < max_count { key_of(unit, ways) } else { key_of(unit + 1, 0) }
}

// Returns each suit's key. The hand has to be one that could be dealt.
pub inline fn Ranking.keys<suit_count>(self, hand: [Cards]) -> Keys {
  require hand.size == @rounds.size
  proved require @is_right() and suit_count == @game.size()
  proved require is_hand(@game, hand) and @game.count() <= max_count

  claim every suit in 0..suit_count { result[suit] == key_in(@game, hand, suit) }

  var keys = [u64(0); max_suits + 1], earlier: Cards = 0, next_round = 0
  if @has_short_suits and not hand.is_empty() {
    for suit in 0..suit_count {
      invariant every done in 0..suit { keys[done] == key_so_far(@game, hand, done, 1, 0) }

      proof looking_up_set(self, hand, suit)
      set = (hand[0] >> @suits[suit].first_bit) & @suits[suit].short_set
      keys[suit] = @suits[suit].empty_key + key_of(set.count_ones(), short_sets.indexes[Int(set)])
    }

    proof { unfold are_keys_so_far(@game, hand, keys, 1, 0) }
    (earlier, next_round) = (hand[0], 1)
  } else {
    for suit in 0..suit_count { keys[suit] = @suits[suit].empty_key }
    proof starting_keys(self, hand, keys)
  }

  for at in next_round..hand.size {
    invariant earlier == dealt_before(hand, at) and are_keys_so_far(@game, hand, keys, at, 0)

    unit = @rounds[at].unit
    var left = hand[at]
    spec var from = 0
    proof dealing.all_are_left(left)
    while left != 0 {
      invariant is_left(left, hand[at], from) and are_keys_so_far(@game, hand, keys, at, from)

      card = left.trailing_zeros()
      spec before = keys
      proof finding_next_weight(self, hand, at, left, from, keys)
      place = (@lower[card] & ~earlier).count_ones()
      edit key = keys[@suit_of[card]]
      key += @weights[(category_of(key) + unit) * @row_size + place]
      proof weighing_next_card(self, hand, at, left, from, before, keys)
      spec from = card + 1
      left &= left - 1
    }

    proof ending_round(@game, hand, at, from, keys)
    earlier |= hand[at]
  }

  proof ending_keys(@game, hand, keys)
  keys
}

// Turns a hand's keys into those of the matching hand. What a suit's cards add to its empty key is
// the same in any suit of that size.
pub inline fn Ranking.traded_keys(
  self,
  keys: Keys,
  trade: Trade,
  hand: ProofOnly<[Cards]>,
) -> Keys {
  proved require @is_right() and trade.deck == @game.deck
  proved require is_hand(@game, hand) and @game.count() <= max_count
  proved require every suit in 0..@game.size() { keys[suit] == key_in(@game, hand, suit) }

  spec matching = matching_hand(@game.deck, trade.trumps, hand)
  claim every suit in 0..@game.size() { result[suit] == key_in(@game, matching, suit) } by {
    trading_key(self, trade.trumps, hand, suit)
  }

  proof {
    trading_key(self, trade.trumps, hand, trade.low)
    trading_key(self, trade.trumps, hand, trade.high)
  }

  (empty_low, empty_high) = (@suits[trade.low].empty_key, @suits[trade.high].empty_key)
  var traded = keys
  traded[trade.low] = keys[trade.high] - empty_high + empty_low
  traded[trade.high] = keys[trade.low] - empty_low + empty_high
  traded
}

// Moves cards from the suits of a numbered hand to those of a hand whose keys have this order. It
// takes a pass for each suit that has some of the cards, which is usually just one.
pub inline fn Ranking.as_dealt(self, cards: Cards, order: Order) -> Cards {
  spec swap = swap_in(@game, order)

  proved require @is_right() and is_swap(@game.deck, swap) and @game.deck.has_all(cards)

  claim moves(@game.deck, swap, cards, result) and @game.deck.has_all(result)

  var dealt: Cards = 0, left = cards
  proof moving.ends_of_moving(@game.deck, swap, cards, dealt)
  while left != 0 {
    // Each card is either still left, or in the suit that the swap gives it.
    invariant is_moving(@game.deck, swap, cards, left, dealt)
    decreases left

    proof moving_lowest_suit(self, order, cards, left, dealt)
    suit = @numbered_suits[left.trailing_zeros()]
    first_bit = @tagged_first_bits[tag_of(order >> suit.order_shift)]
    dealt |= (left & suit.cards).rotate_left(first_bit - Int(suit.first_bit))
    left &= ~suit.cards
  }

  proof moving.ends_of_moving(@game.deck, swap, cards, dealt)
  dealt
}

// Undoes `as_dealt`.
pub inline fn Ranking.as_numbered(self, cards: Cards, order: Order, suit_count: Int) -> Cards {
  spec swap = swap_in(@game, order)

  proved require @is_right() and is_swap(@game.deck, swap) and suit_count == @game.size()

  claim result == unmoved(@game.deck, swap, cards)

  var numbered: Cards = 0
  for position in 0..suit_count {
    invariant numbered == unmoved_suits(@game.deck, swap, cards, position)

    proof unmoving_suit(self, order, cards, position)
    suit = @numbered_suits[@suits[position].first_bit]
    first_bit = @tagged_first_bits[tag_of(order >> suit.order_shift)]
    numbered |= ((cards >> first_bit) <<% Int(suit.first_bit)) & suit.cards
  }

  numbered
}

// Writes the hand that has these keys, giving a group's highest key to its first suit.
pub fn Ranking.write_hand(self, sorted_keys: [Key], number: ProofOnly<Int>, edit hand: [Cards]) {
  spec target = hand_for(@game, number)

  require hand.size == @rounds.size
  proved require @is_right() and is_number(@game, number)
  proved require sorted_keys.size == @game.size() and are_keys_for(@game, number, sorted_keys)

  claim hand == target

  // The card that was added last outweighs all the others, so it's the heaviest that the index has
  // room for. That gives each card's place, from the last to the first.
  hand.fill(0)
  proof starting_hand(self, number, hand)
  for at, sorted_key in sorted_keys {
    invariant is_written(@game.deck, target, hand, at, 64 * target.size)

    var category = category_of(sorted_key), index = index_of(sorted_key)
    spec var turn = 64 * target.size
    proof starting_suit(self, number, at)
    while @last_cards[category] is some(last) {
      // The category and index are those of the suit's cards that haven't been written yet.
      invariant is_left_to_write(@game, target, at, turn, category, index)
      invariant is_written(@game.deck, target, hand, at, turn)
      decreases turn

      spec found = last_place(@game, target, at, turn)
      proof finding_place(self, target, at, turn, category, index)
      var place = 0
      if last.step > 0 {
        place = index / last.step
        index -= place * last.step
      } else {
        weights = @weights[category * @row_size..][..@row_size]
        place = last_at_most(weights, weights[0] + key_of(0, index), proof_only(found))
        index -= index_of(weights[place])
      }

      spec before = copy hand
      hand[last.round] |= u64(1) << (@sorted_first_bits[at] + place)
      proof writing.writing_card(@game, target, before, hand, at, turn)
      spec turn = last_turn(holding(@game, target, @game.deck.suit_at(at)), turn)
      category -= last.unit
    }

    proof finding_place(self, target, at, turn, category, index)
    proof writing.suit_is_written(@game, target, hand, at, turn)
  }

  proof writing.all_is_written(@game, target, hand)
  var earlier: Cards = 0
  for round, edit cards in hand {
    invariant earlier == dealt_before(target, round) and every at, set in hand {
      if at < round {
        set == target[at]
      } else {
        is_squeezed(@game.deck, set, target[at], dealt_before(target, at), 0)
      }
    }

    cards = @places_to_ranks(cards, earlier, proof_only(target[round]))
    earlier |= cards
  }
}

// Opens a gap at each earlier card, from the lowest up. Adding bits to themselves moves them up
// one.
fn Ranking.places_to_ranks(self, places: Cards, earlier: Cards, wanted: ProofOnly<Cards>) -> Cards {
  proved require @is_right() and is_squeezed(@game.deck, places, wanted, earlier, 0)

  claim result == wanted

  var cards = places, left = earlier
  spec var from = 0
  while left != 0 {
    // The gaps below `from` are open.
    invariant is_left(left, earlier, from) and is_squeezed(@game.deck, cards, wanted, earlier, from)

    spec gap = left.trailing_zeros()
    proof finding_higher(self, gap)
    proof writing.opening_next_gap(@game.deck, cards, wanted, earlier, left, from, @higher[gap])
    spec from = gap + 1
    cards += cards & @higher[left.trailing_zeros()]
    left &= left - 1
  }

  proof writing.all_gaps_are_open(@game.deck, cards, wanted, earlier, from)
  cards
}
