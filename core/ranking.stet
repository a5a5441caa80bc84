// Ranks what a hand holds in each suit, as a key that doesn't say which suit of its group it's in.
//
// A key's high bits are its kind, which tells the suit's group and the shape of its cards. Its low
// bits are an index among all the holdings of that kind.
//
// The index is a sum with a weight for each card. A card's place is its position among the ranks
// that earlier rounds left in its suit. If it's the suit's kth lowest card in its round, it weighs
// choose(place, k), times the number of holdings that the earlier rounds could have given. The
// shape of the cards so far settles both k and that multiplier, so a weight is a single lookup.

import ./counts { Count, choose, count_bits, max_count, times }
import ./decks { Cards, Deck, max_cards, max_suits }
import ./search { last_where }
import ./shapes { Round, Shapes }

pub type Key = Int

pub fn key_of(kind: Int, index: Int) -> Key { (kind << count_bits) + index }
pub fn kind_of(key: Key) -> Int { key >> count_bits }
pub fn index_of(key: Key) -> Int { key & (max_count - 1) }

// The kind of a suit that's in this group, and holds cards of this shape.
pub fn kind_for(shapes: Shapes, group: Int, shape: Int) -> Int { group * shapes.count + shape }

type SuitPosition = Int where 0 <= it < max_suits

data CardFacts {
  suit: SuitPosition,
  // The cards of the same suit and a lower rank.
  lower: Cards,
  // The rest of the suit, including this card.
  higher: Cards,
}

pub type Ranking {
  rounds: List<Round>,
  cards: [CardFacts; max_cards],
  // The keys of a hand with no cards.
  empty_keys: [Key; max_suits],
  // A row of `row_size` weights for each kind, by the place of the card that was added last.
  weights: List<Count>,
  row_size: Int,
  // For each kind, the round of the card that was added last, if it has any.
  last_rounds: List<Int?>,
  // The first bit of each suit, in the order that sorting gives their groups' keys.
  pub readonly sorted_first_bits: List<Int>,
}

pub fn Ranking.new(deck: Deck, shapes: Shapes) -> Ranking {
  row_size = deck.suits.map(suit => Int(suit.ranks())).max() else panic("a deck has a suit")
  var cards = [CardFacts { suit: 0, lower: 0, higher: 0 }; max_cards]
  var empty_keys = [0; max_suits], weights = List<Count>(), last_rounds = List<Int?>()
  for group, suits in deck.groups() {
    ranks = deck.suits[suits[0]].ranks()
    for shape in 0..shapes.count {
      for place in 0..row_size { weights.push(weight(shapes, ranks, shape, place)) }
      last_rounds.push(shapes.last_round(shape))
    }

    for suit in suits {
      empty_keys[suit] = key_of(kind_for(shapes, group, 0), 0)
      for rank in 0..ranks {
        lower = (deck.card(suit, rank) - 1) & deck.cards_of(suit)
        higher = deck.cards_of(suit) ^ lower
        cards[deck.first_bit(suit) + rank] = CardFacts { suit, lower, higher }
      }
    }
  }

  sorted_first_bits = deck.groups().reversed().flat_map(suits => suits.map(s => deck.first_bit(s)))
  Ranking {
    rounds: shapes.rounds,
    cards,
    empty_keys,
    weights,
    row_size,
    last_rounds,
    sorted_first_bits,
  }
}

// The weight of the card that completes a shape.
fn weight(shapes: Shapes, ranks: Int, shape: Int, place: Int) -> Count {
  round = shapes.rounds[shapes.last_round(shape) else return 0]
  times(shapes.holdings(shape % round.unit, ranks), choose(place, round.cards_in(shape)))
}

// Returns each suit's key. The hand has to be one that could be dealt.
pub inline fn Ranking.keys<suit_count>(self, hand: [Cards]) -> [Key; suit_count] {
  require hand.size == @rounds.size

  var keys = [0; suit_count], earlier: Cards = 0
  keys.copy_from(@empty_keys[..suit_count])
  for at, round in @rounds {
    var left = hand[at]
    while left != 0 {
      card = @cards[left.trailing_zeros()]
      left &= left - 1
      place = (card.lower & ~earlier).count_ones()
      key = keys[card.suit] + key_of(round.unit, 0)
      keys[card.suit] = key + @weights[kind_of(key) * @row_size + place]
    }

    earlier |= hand[at]
  }

  keys
}

// Writes the hand that has these keys, giving a group's highest key to its first suit.
pub fn Ranking.write_hand(self, sorted_keys: [Key], edit hand: [Cards]) {
  require hand.size == @rounds.size

  // The card that was added last outweighs all the others, so it's the heaviest that the index has
  // room for. That gives each card's place, from the last to the first.
  hand.fill(0)
  for at, first_bit in @sorted_first_bits {
    var kind = kind_of(sorted_keys[at]), index = index_of(sorted_keys[at])
    while @last_rounds[kind] is some(round) {
      weights = @weights[kind * @row_size..][..@row_size]
      place = last_where(weights.size, place => weights[place] <= index)
      hand[round] |= u64(1) << (first_bit + place)
      index -= weights[place]
      kind -= @rounds[round].unit
    }
  }

  var earlier: Cards = 0
  for edit cards in hand {
    cards = @places_to_ranks(cards, earlier)
    earlier |= cards
  }
}

// Opens a gap at each earlier card, from the lowest up. Adding bits to themselves moves them up
// one.
fn Ranking.places_to_ranks(self, places: Cards, earlier: Cards) -> Cards {
  var cards = places, left = earlier
  while left != 0 {
    cards += cards & @cards[left.trailing_zeros()].higher
    left &= left - 1
  }

  cards
}
