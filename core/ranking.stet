// Ranks what a hand holds in each suit, as a key.
//
// The index is a sum with a weight for each card. A card's place is its position among the ranks
// that earlier rounds left in its suit. If it's the suit's kth lowest card in its round, it weighs
// choose(place, k), times the number of holdings that the earlier rounds could have given. The
// shape of the cards so far settles both k and that multiplier, so a weight is a single lookup.

import ./counts { Count, choose, max_count, times }
import ./decks { Cards, Deck, RankCount, max_cards, max_suits, short_ranks }
import ./keys { Key, Keys, Order, index_of, key_of, kind_for, kind_of, tag_for, tag_of }
import ./search { last_where }
import ./shapes { Round, Shapes }

type SuitPosition = Int where 0 <= it < max_suits
type BitPosition = Int where 0 <= it < max_cards

// The first round finds every suit whole, so a short suit's cards can be looked up all at once.
pub type ShortSet = u64 where it < 1 << short_ranks
pub const set_indexes = index_short_sets()

fn index_short_sets() -> [u16; 1 << short_ranks] {
  // Among sets of one size, the order of their indexes is the order of their bits.
  var indexes = [u16(0); 1 << short_ranks], seen = [u16(0); short_ranks + 1]
  for set in 0..indexes.size {
    indexes[set] = seen[set.count_ones()]
    seen[set.count_ones()] += 1
  }

  indexes
}

data SuitFacts {
  first_bit: BitPosition = 0,
  // Its key when it has no cards.
  empty_key: Key = 0,
  // Its ranks, if every suit is short.
  short_set: ShortSet = 0,
}

data LastCard {
  round: Int,
  unit: Int,
  // If it's the suit's only card in its round, each place weighs this much more. Otherwise it's 0.
  step: Count,
}

fn LastCard.of(shapes: Shapes, ranks: Int, shape: Int) -> LastCard? {
  at = try shapes.last_round(shape)
  round = shapes.rounds[at]
  step = if round.cards_in(shape) == 1 { weight(shapes, ranks, shape, 1) } else { 0 }
  LastCard { round: at, unit: round.unit, step }
}

// A suit of a numbered hand.
data NumberedSuit {
  cards: Cards = 0,
  first_bit: u8 where it < max_cards = 0,
  // Where an Order has the tag of the suit that plays its part.
  order_shift: u8 where it < 64 = 0,
}

pub type Ranking {
  rounds: List<Round>,
  suits: [SuitFacts; max_suits] = [SuitFacts {}; max_suits],
  has_short_suits: Bool,
  // For each card, its suit, the lower cards of that suit, and the rest of that suit.
  suit_of: [SuitPosition; max_cards] = [0; max_cards],
  lower: [Cards; max_cards] = [0; max_cards],
  higher: [Cards; max_cards] = [0; max_cards],
  // A row of `row_size` weights for each kind, by the place of the card that was added last. A
  // weight is what that card adds to a key, so it changes the kind as well as the index.
  weights: List<Key> = [],
  row_size: RankCount,
  // For each kind, the card that was added last, if it has any.
  last_cards: List<LastCard?> = [],
  // The suits of a numbered hand, in the order that sorting gives their keys.
  sorted_first_bits: [BitPosition; max_suits] = [0; max_suits],
  // For each card of a numbered hand, its suit.
  numbered_suits: [NumberedSuit; max_cards] = [NumberedSuit {}; max_cards],
  // Where each tag's suit starts.
  tagged_first_bits: [BitPosition; max_suits] = [0; max_suits],
}

pub fn Ranking.new(deck: Deck, shapes: Shapes) -> Ranking {
  row_size = deck.suits.map(suit => Int(suit.ranks())).max() else panic("a deck has a suit")
  var ranking = Ranking {
    rounds: shapes.rounds,
    has_short_suits: row_size <= short_ranks,
    row_size,
  }

  groups = deck.groups()
  for group, suits in groups {
    ranks = deck.suits[suits[0]].ranks()
    for shape in 0..shapes.count {
      for place in 0..row_size {
        ranking.weights.push(weight_key(shapes, ranks, shape, place))
      }

      ranking.last_cards.push(LastCard.of(shapes, ranks, shape))
    }

    for suit in suits { ranking.add_suit(deck, suit, kind_for(shapes, group, 0)) }
  }

  for at, suit in deck.sorted_suits() {
    first_bit = deck.first_bit(suit)
    ranking.sorted_first_bits[at] = first_bit
    numbered = NumberedSuit {
      cards: deck.cards_of(suit),
      first_bit: u8(first_bit),
      order_shift: u8(8 * at),
    }

    ranking.numbered_suits[first_bit..first_bit + deck.suits[suit].ranks()].fill(numbered)
  }

  ranking
}

fn Ranking.add_suit(edit self, deck: Deck, suit: Int, empty_kind: Int) {
  (first_bit, cards) = (deck.first_bit(suit), deck.cards_of(suit))
  @suits[suit] = SuitFacts {
    first_bit,
    empty_key: key_of(empty_kind, 0, tag_for(suit)),
    short_set: if @has_short_suits { cards >> first_bit } else { 0 },
  }

  @tagged_first_bits[tag_for(suit)] = first_bit
  for card in first_bit..first_bit + deck.suits[suit].ranks() {
    @suit_of[card] = suit
    @lower[card] = cards & ((u64(1) << card) - 1)
    @higher[card] = cards ^ @lower[card]
  }
}

// The weight of the card that completes a shape.
pub fn weight(shapes: Shapes, ranks: Int, shape: Int, place: Int) -> Count {
  round = shapes.rounds[shapes.last_round(shape) else return 0]
  times(shapes.holdings(shape % round.unit, ranks), choose(place, round.cards_in(shape)))
}

// A weight that's more than any index is no hand's. It only has to stay above the others, which it
// does by carrying into the kind.
fn weight_key(shapes: Shapes, ranks: Int, shape: Int, place: Int) -> Key {
  unit = shapes.rounds[shapes.last_round(shape) else return 0].unit
  ways = weight(shapes, ranks, shape, place)
  if ways < max_count { key_of(unit, ways) } else { key_of(unit + 1, 0) }
}

// Returns each suit's key. The hand has to be one that could be dealt.
pub inline fn Ranking.keys<suit_count>(self, hand: [Cards]) -> Keys {
  require hand.size == @rounds.size

  var keys = [u64(0); max_suits + 1], earlier: Cards = 0, next_round = 0
  if @has_short_suits and not hand.is_empty() {
    for suit in 0..suit_count {
      set = (hand[0] >> @suits[suit].first_bit) & @suits[suit].short_set
      keys[suit] = @suits[suit].empty_key + key_of(set.count_ones(), set_indexes[Int(set)])
    }

    (earlier, next_round) = (hand[0], 1)
  } else {
    for suit in 0..suit_count { keys[suit] = @suits[suit].empty_key }
  }

  for at in next_round..hand.size {
    unit = @rounds[at].unit
    var left = hand[at]
    while left != 0 {
      card = left.trailing_zeros()
      left &= left - 1
      place = (@lower[card] & ~earlier).count_ones()
      edit key = keys[@suit_of[card]]
      key += @weights[(kind_of(key) + unit) * @row_size + place]
    }

    earlier |= hand[at]
  }

  keys
}

// Moves cards from the suits of a numbered hand to those of a hand whose keys have this order. It
// takes a pass for each suit that has some of the cards, which is usually just one.
pub inline fn Ranking.as_dealt(self, cards: Cards, order: Order) -> Cards {
  var dealt: Cards = 0, left = cards
  while left != 0 {
    suit = @numbered_suits[left.trailing_zeros()]
    first_bit = @tagged_first_bits[tag_of(order >> suit.order_shift)]
    dealt |= (left & suit.cards).rotate_left(first_bit - Int(suit.first_bit))
    left &= ~suit.cards
  }

  dealt
}

// Writes the hand that has these keys, giving a group's highest key to its first suit.
pub fn Ranking.write_hand(self, sorted_keys: [Key], edit hand: [Cards]) {
  require hand.size == @rounds.size

  // The card that was added last outweighs all the others, so it's the heaviest that the index has
  // room for. That gives each card's place, from the last to the first.
  hand.fill(0)
  for at, sorted_key in sorted_keys {
    var kind = kind_of(sorted_key), index = index_of(sorted_key)
    while @last_cards[kind] is some(last) {
      var place = 0
      if last.step > 0 {
        place = index / last.step
        index -= place * last.step
      } else {
        weights = @weights[kind * @row_size..][..@row_size]
        most = weights[0] | key_of(0, index)
        place = last_where(weights.size, higher => weights[higher] <= most)
        index -= index_of(weights[place])
      }

      hand[last.round] |= u64(1) << (@sorted_first_bits[at] + place)
      kind -= last.unit
    }
  }

  var earlier: Cards = 0
  for edit cards in hand {
    cards = @places_to_ranks(cards, earlier)
    earlier |= cards
  }
}

// Opens a gap at each earlier card, from the lowest up. Adding bits to themselves moves them up
// one.
fn Ranking.places_to_ranks(self, places: Cards, earlier: Cards) -> Cards {
  var cards = places, left = earlier
  while left != 0 {
    cards += cards & @higher[left.trailing_zeros()]
    left &= left - 1
  }

  cards
}
