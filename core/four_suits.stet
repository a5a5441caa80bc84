// Numbers a hand in few instructions, for the usual case of a deck with four short suits.
//
// The method is that of ranking.stet and offsets.stet. But a key takes only 32 bits, so all four
// fit in one vector, and most of what those files work out for each hand is looked up.

import ./census { Census, Choice }
import ./counts { Count }
import ./decks { Cards, Deck, max_cards, short_ranks }
import ./holdings { Holdings }
import ./keys { Order, tag_for }
import ./ranking { ShortSet, short_sets, weight }
import ./shapes { Shapes }

// A key has 8 bits for its kind, 21 for its index and 3 for its tag. Its kind has the group in its
// high bits, and the shape in its low ones.
type Key = u32
type Keys = [Key; 4]
const max_kinds = 256
const max_holdings = 1 << 21
type Kind = Int where 0 <= it < max_kinds

fn key_of(kind: Int, index: Int, tag: Int = 0) -> Key { u32((kind << 24) | (index << 3) | tag) }
inline fn kind_of(key: Key) -> Int { Int(key >> 24) }
inline fn index_of(key: Key) -> Int { Int((key >> 3) & (max_holdings - 1)) }

// A deal goes without any table that would have more entries than this.
const max_entries = 1 << 16

const row_size = 16

// The key of each set of cards in the first round.
const first_round_keys = keys_of_sets()

fn keys_of_sets() -> [Key; 1 << short_ranks] {
  var keys = [u32(0); 1 << short_ranks]
  for set, index in short_sets.indexes { keys[set] = key_of(set.count_ones(), index) }
  keys
}

data SuitFacts { first_bit: Int where 0 <= it < max_cards = 0, ranks: ShortSet = 0 }

data CardFacts {
  suit: u32 = 0,
  empty_kind: Kind = 0,
  whole_suit: Cards = 0,
  // The cards of the same suit and a lower rank.
  lower: Cards = 0,
}

// A position's share of the number is starts[start + (index & mask)] + index * ways. So a straight
// line has one start and a mask of 0, and any other polynomial has all its values listed.
data Branch { ways: u32 = 0, start: u16 = 0, mask: u16 = 0, next_row: i32 = 0 }

// The key of what a suit holds in the first two rounds is at the first set's row plus the second
// set's column.
type PairKeys {
  // Every suit has this many ranks.
  ranks: Int where 1 <= it <= short_ranks,
  suit_0: ShortSet,
  places: Box<[GridPlace; 1 << short_ranks]>,
  keys: List<Key>,
}

data GridPlace { row: u16 = 0, column: u16 = 0 }

pub type FourSuits {
  suits: [SuitFacts; 4] = [SuitFacts {}; 4],
  empty_keys: Keys = [0; 4],
  cards: [CardFacts; max_cards] = [CardFacts {}; max_cards],
  // The shape of one card in each round.
  units: [Kind; 4] = [0; 4],
  // For each kind, a row of weights, as in ranking.stet.
  weights: List<Key> = [],
  // The keys of two rounds' cards, if they're worth a table.
  pairs: PairKeys? = none,
  // Each node has a row, with a branch for each kind from its first to its last.
  first_row: i32 = 0,
  branches: List<Branch> = [],
  starts: List<Count> = [],
}

// Takes the part of a census that's reached. Returns none for another sort of deck, or if the keys
// or the tables would be too large.
pub fn FourSuits.of(deck: Deck, shapes: Shapes, census: Census, holdings: Holdings?) -> FourSuits? {
  if deck.suits.size != 4 or deck.suits.any(suit => suit.ranks() > short_ranks) { return none }
  groups = deck.groups()
  group_kinds = 1 << shapes.whole().bit_width()
  if shapes.rounds.size > 4 or groups.size * group_kinds > max_kinds { return none }

  var tables = FourSuits {}
  for at, round in shapes.rounds { tables.units[at] = Kind.of(round.unit) else return none }
  for group, suits in groups {
    ranks = deck.suits[suits[0]].ranks()
    if not tables.add_weights(shapes, ranks, group * group_kinds) { return none }
    for suit in suits { tables.add_suit(deck, suit, group * group_kinds) }
  }

  if holdings is some(listed) { tables.pairs = PairKeys.of(deck, shapes, listed) }
  if not tables.add_branches(shapes, census, group_kinds) { return none }
  tables
}

fn FourSuits.add_suit(edit self, deck: Deck, suit: Int, empty_kind: Int) {
  (first_bit, cards) = (deck.first_bit(suit), deck.cards_of(suit))
  @suits[suit] = SuitFacts { first_bit, ranks: cards >> first_bit }
  @empty_keys[suit] = key_of(empty_kind, 0, tag_for(suit))
  for card in first_bit..first_bit + deck.suits[suit].ranks() {
    lower = cards & ((u64(1) << card) - 1)
    @cards[card] = CardFacts { suit: u32(suit), empty_kind, whole_suit: cards, lower }
  }
}

// Returns whether every index fits.
fn FourSuits.add_weights(edit self, shapes: Shapes, ranks: Int, empty_kind: Int) -> Bool {
  @weights.grow_to((empty_kind + shapes.count) * row_size, 0)
  for shape in 1..shapes.count {
    holdings = shapes.holdings(shape, ranks)
    if holdings > max_holdings { return false }
    round = shapes.rounds[shapes.last_round(shape) else continue]
    for place in 0..ranks {
      ways = weight(shapes, ranks, shape, place)
      if ways >= holdings { break }
      @weights[(empty_kind + shape) * row_size + place] = key_of(round.unit, ways)
    }
  }

  true
}

// Returns none if there would be no gain, as one card is as quick to weigh as to look up.
fn PairKeys.of(deck: Deck, shapes: Shapes, holdings: Holdings) -> PairKeys? {
  [first, second, ..] = shapes.rounds else return none
  ranks = deck.suits[0].ranks()
  if second.size <= 1 or deck.suits.any(suit => suit.ranks() != ranks) { return none }

  var places = Box.of([GridPlace {}; 1 << short_ranks]), columns = 0, size = 0
  for set in 0..1 << ranks {
    if set.count_ones() > second.size { continue }
    places.value[set].column = u16(columns)
    columns += 1
  }

  for set in 0..1 << ranks {
    if set.count_ones() > first.size { continue }
    if size + columns > max_entries { return none }
    places.value[set].row = u16(size)
    size += columns
  }

  var keys = List.filled(size, u32(0))
  for shape, lists in holdings.lists[..second.unit * (second.size + 1)] {
    for index, pair in holdings.pairs[lists.early_start..][..lists.early_count] {
      at = Int(places.value[pair.first].row) + Int(places.value[pair.second].column)
      keys[at] = key_of(shape, index)
    }
  }

  PairKeys { ranks, suit_0: deck.cards_of(0), places, keys }
}

// Returns whether they fit.
fn FourSuits.add_branches(edit self, shapes: Shapes, census: Census, group_kinds: Int) -> Bool {
  // This works from the last row back. The last position has none, as its share is its index.
  var next_rows = List.filled(shapes.count, i32(0))
  for position in reverse census.positions[..3] {
    var rows = List.filled(shapes.count, i32(0))
    for left, choices in position.choices {
      lowest = choices.first() else continue
      shape_0 = @branches.size - lowest.shape
      rows[left] = i32(shape_0 - position.group * group_kinds)
      for choice in choices {
        branch = @branch_for(choice, next_rows[left - choice.shape]) else return false
        @branches.grow_to(shape_0 + choice.shape, Branch {})
        @branches.push(branch)
      }
    }

    next_rows = rows
  }

  @first_row = next_rows[shapes.whole()]
  true
}

fn FourSuits.branch_for(edit self, choice: Choice, next_row: i32) -> Branch? {
  start = try u16.of(@starts.size)
  if choice.is_straight() {
    @starts.push(choice.offset)
    return Branch { ways: try u32.of(choice.ways[0]), start, next_row }
  }

  if @starts.size + choice.holdings > max_entries { return none }
  choice.each_start(first => @starts.push(first))
  Branch { start, mask: u16.max_value(), next_row }
}

// Returns the suits' keys from high to low. The hand has to be one that could be dealt.
pub inline fn FourSuits.sorted_keys(self, hand: [Cards]) -> Keys {
  require 1 <= hand.size <= 4

  var keys = [u32(0); 4]
  if hand.size >= 2 and @pairs is some(pairs) {
    var first = hand[0], second = hand[1]
    for suit in 0..4 {
      row = pairs.places.value[Int(first & pairs.suit_0)].row
      keys[suit] = pairs.keys[Int(row) + Int(pairs.places.value[Int(second & pairs.suit_0)].column)]
      (first, second) = (first >> pairs.ranks, second >> pairs.ranks)
    }

    for suit in 0..4 { keys[suit] |= @empty_keys[suit] }
  } else {
    for suit in 0..4 { keys[suit] = first_round_keys[@set_of(suit, hand[0])] }
    for suit in 0..4 { keys[suit] |= @empty_keys[suit] }
    if hand.size >= 2 { keys = @with_round<1>(keys, hand, hand[0]) }
  }

  if hand.size >= 3 { keys = @with_round<2>(keys, hand, hand[0] | hand[1]) }
  if hand.size >= 4 {
    keys = @with_round<3>(keys, hand, hand[0] | hand[1] | hand[2])
  }

  // A sorting network, in which each key meets the one whose position differs by these bits.
  in_order(in_order(in_order(keys, 1), 3), 1)
}

inline fn FourSuits.set_of(self, suit: Int, cards: Cards) -> Int {
  Int((cards >> @suits[suit].first_bit) & @suits[suit].ranks)
}

// Adds the weights of a round's cards. `earlier` has the cards of all the rounds before it.
inline fn FourSuits.with_round<round>(self, keys: Keys, hand: [Cards], earlier: Cards) -> Keys {
  // Most games deal their later cards one at a time, and that needs no loop.
  if hand[round].count_ones() == 1 {
    return @with_card<round>(keys, hand, earlier, @cards[hand[round].trailing_zeros()], 0)
  }

  var weighed = copy keys, left = hand[round]
  while left != 0 {
    card = @cards[left.trailing_zeros()]
    weighed = @with_card<round>(weighed, hand, earlier, card, hand[round] & card.lower)
    left &= left - 1
  }

  weighed
}

// `lower` has the round's lower cards of the same suit. The suit's kind is counted from the hand,
// and not taken from its key, so that the weight doesn't have to wait for the key.
inline fn FourSuits.with_card<round>(
  self,
  keys: Keys,
  hand: [Cards],
  earlier: Cards,
  card: CardFacts,
  lower: Cards,
) -> Keys {
  var kind = card.empty_kind + (hand[0] & card.whole_suit).count_ones()
  for at in 1..round {
    kind += (hand[at] & card.whole_suit).count_ones() * @units[at]
  }

  kind += (lower.count_ones() + 1) * @units[round]
  added = @weights[kind * row_size + (card.lower & ~earlier).count_ones()]
  var weighed = copy keys
  for suit in 0..4 {
    weighed[suit] += if u32(suit) == card.suit { added } else { 0 }
  }

  weighed
}

// Puts each key in order with the one whose position differs from its own by these bits.
inline fn in_order(keys: Keys, bits: Int) -> Keys {
  var others = [u32(0); 4], sorted = [u32(0); 4]
  for at in 0..4 { others[at] = keys[at ^ bits] }
  for at in 0..4 {
    sorted[at] = if at < at ^ bits { max(keys[at], others[at]) } else { min(keys[at], others[at]) }
  }

  sorted
}

pub inline fn FourSuits.number(self, sorted: Keys) -> Size {
  var kinds = [u32(0); 4], indexes = [u32(0); 4]
  for at in 0..4 {
    (kinds[at], indexes[at]) = (u32(kind_of(sorted[at])), u32(index_of(sorted[at])))
  }

  var number = Int(indexes[3]), row = @first_row
  for at in 0..3 {
    branch = @branches[Int(row) + Int(kinds[at])]
    index = Int(indexes[at])
    number += @starts[Int(branch.start) + (index & Int(branch.mask))] + index * Int(branch.ways)
    row = branch.next_row
  }

  number
}

pub inline fn order_of(sorted: Keys) -> Order {
  var order: u32 = 0
  for at in 0..4 { order |= (sorted[at] & 7) << (8 * at) }
  u64(order)
}
