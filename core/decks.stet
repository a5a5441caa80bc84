// Decks, and sets of their cards.

import ../failures { BadDeck }

part proofs/decks

// A set of cards is one machine word.
pub const max_cards = 64

// A suit's key has to fit a word, with three bits that tell the suit.
pub const max_suits = 8

// A suit with at most this many ranks is short. A table can have an entry for each set of its
// cards.
pub const short_ranks = 13

// A set of cards, with a bit for each. Suit 0 has the lowest bits, starting from its rank 0, and
// each later suit follows with no gap. Join sets with `|`.
pub type Cards = u64

pub type RankCount = Int where 1 <= it <= max_cards

// A suit, with its number of ranks. Plain suits of one size are interchangeable. A trump suit is
// never swapped, so it also serves for jokers, or for any suit that the rules single out.
pub type Suit = plain(RankCount) | trump(RankCount)

pub fn Suit.ranks(self) -> RankCount {
  match self {
    :plain(ranks) | :trump(ranks) => ranks
  }
}

pub type Deck { pub readonly suits: List<Suit> } where 1 <= suits.size <= max_suits
  claim cards_before(@suits, @suits.size) <= max_cards

// How many cards the suits before this one have.
pub spec fn cards_before(suits: [Suit], suit: Int) -> Int {
  claim result >= 0

  if 0 < suit <= suits.size { cards_before(suits, suit - 1) + suits[suit - 1].ranks() } else { 0 }
}

// A suit has the bits of a set from its start up to its end.
pub spec fn Deck.start(self, suit: Int) -> Int { cards_before(@suits, suit) }
pub spec fn Deck.end(self, suit: Int) -> Int { cards_before(@suits, suit + 1) }

// Whether a set has no bits but those of the deck's cards.
pub spec fn Deck.has_all(self, cards: Cards) -> Bool {
  every bit in 0..64 {
    if has_bit(cards, bit) { bit < @start(@suits.size) }
  }
}

pub fn Deck.new(suits: [Suit]) -> Deck fails BadDeck {
  claim succeeds == (1 <= suits.size <= max_suits and cards_before(suits, suits.size) <= max_cards)
  claim if succeeds { result.suits == suits }

  if suits.is_empty() { fail :no_suits }
  if suits.size > max_suits { fail :too_many_suits }
  if suits.sum(suit => Int(suit.ranks())) > max_cards { fail :too_many_cards }
  Deck { suits: copy suits }
}

// The usual 52 cards, in four suits of 13. `trump` is the position of the trump suit, if any.
pub fn Deck.standard(trump: Int? = none) -> Deck {
  require if trump is some(suit) { 0 <= suit < 4 }

  claim result.suits.size == 4
  claim every at, suit in result.suits {
    suit.ranks() == 13 and (suit is :trump(_)) == (trump == at)
  }

  Deck { suits: List.filled_by(4, suit => if trump == suit { Suit.trump(13) } else { :plain(13) }) }
}

// The number of cards.
pub fn Deck.size(self) -> Int {
  claim result == @start(@suits.size)

  @first_bit(@suits.size)
}

// The set that holds just this card. Suits and ranks count from 0.
pub fn Deck.card(self, suit: Int, rank: Int) -> Cards {
  require 0 <= suit < @suits.size, 0 <= rank < @suits[suit].ranks()

  claim every bit in 0..64 { has_bit(result, bit) == (bit == @start(suit) + rank) }
  claim @has_all(result)

  proof suits_are_in_order(self)
  u64(1) << (@first_bit(suit) + rank)
}

// The set of all the cards of a suit.
pub fn Deck.cards_of(self, suit: Int) -> Cards {
  require 0 <= suit < @suits.size

  claim is_span(result, @start(suit), @end(suit))

  span(@first_bit(suit), @suits[suit].ranks())
}

pub fn Deck.all_cards(self) -> Cards {
  claim is_span(result, 0, @start(@suits.size))

  span(0, @size())
}

// The position in a set of a suit's lowest card.
pub fn Deck.first_bit(self, suit: Int) -> Int {
  require 0 <= suit <= @suits.size

  claim result == @start(suit)

  @suits[..suit].sum(earlier => Int(earlier.ranks()))
}

// Sorts the suits' positions into groups of interchangeable suits. A trump suit is a group by
// itself. The groups are in the order of their first suits.
pub fn Deck.groups(self) -> List<List<Int>> {
  claim result.size == @group_count()
  claim every group, suits in result { suits == @members(group, @suits.size) }

  var groups = List<List<Int>>()
  for position, suit in @suits {
    invariant groups.size == @groups_before(position)
    invariant every group, suits in groups { suits == @members(group, position) }

    proof groups_so_far(self, position)
    if suit is :plain(_) and groups.find_where(group => @suits[group[0]] == suit) is some(at) {
      groups[at].push(position)
    } else {
      prove @group_of(position) == groups.size
      groups.push([position])
    }
  }

  groups
}

internal fn Deck.group_for(self, suit: Int) -> Int {
  claim result == @group_of(suit)

  @groups().find_where(suits => suits.has(suit)) else panic("each suit is in a group")
}

// How many ranks each group's suits have.
internal fn Deck.ranks_of_groups(self) -> List<Int> {
  claim result.size == @group_count()
  claim every group, ranks in result { ranks == @group_ranks(group) }

  @groups().map(suits => Int(@suits[suits[0]].ranks()))
}

// The suits in the order that sorting gives their keys, which has the last group first.
internal fn Deck.sorted_suits(self) -> List<Int> {
  claim result == @suits_by_position()

  var sorted = List<Int>()
  for suits in @groups() { sorted = suits + sorted }

  sorted
}

internal fn Deck.position_for(self, suit: Int) -> Int {
  claim result == @position_of(suit)

  @sorted_suits().find(suit) else panic("each suit has a position")
}

fn span(first_bit: Int, count: RankCount) -> Cards {
  require 0 <= first_bit <= max_cards - count

  claim is_span(result, first_bit, first_bit + count) by bits

  (u64.max_value() >> (max_cards - count)) << first_bit
}

// Whether a set has just the bits from `from` up to `to`.
pub spec fn is_span(cards: Cards, from: Int, to: Int) -> Bool {
  every bit in 0..64 { has_bit(cards, bit) == (from <= bit < to) }
}

// Whether a swap may give one suit's cards to the other.
pub spec fn Deck.can_swap(self, a: Int, b: Int) -> Bool {
  0 <= a < @suits.size
    and 0 <= b < @suits.size
    and (a == b or (@suits[a] is :plain(mine) and @suits[b] is :plain(yours) and mine == yours))
}

pub spec fn Deck.ranks(self, suit: Int) -> Int {
  if 0 <= suit < @suits.size { @suits[suit].ranks() } else { 0 }
}

// What a set of cards has in one suit, with a bit for each rank.
pub spec fn Deck.ranks_in(self, cards: Cards, suit: Int) -> u64 {
  opaque

  if 0 <= suit < @suits.size and @start(suit) < max_cards {
    (cards >> @start(suit)) & (u64.max_value() >> (max_cards - @ranks(suit)))
  } else {
    0
  }
}

// The same groups and order as the code's. `suits_are_grouped` has all that proofs need of them.

internal spec fn Deck.group_count(self) -> Int { @groups_before(@suits.size) }

internal spec fn Deck.group_of(self, suit: Int) -> Int {
  opaque

  @groups_before(@leader(suit))
}

internal spec fn Deck.group_ranks(self, group: Int) -> Int {
  opaque

  claim 0 <= result <= max_cards

  @ranks(@members(group, @suits.size).first() else -1)
}

internal spec fn Deck.suits_by_position(self) -> [Int] { @suits_below(@group_count()) }

// The suit that a numbered hand has at a position of its sorted keys, and that suit's group.
internal spec fn Deck.suit_at(self, at: Int) -> Int {
  opaque

  @suits_by_position().get(at) else -1
}

internal spec fn Deck.group_at(self, at: Int) -> Int { @group_of(@suit_at(at)) }

internal spec fn Deck.position_of(self, suit: Int) -> Int {
  opaque

  @suits_by_position().find(suit) else -1
}

// The first suit that's interchangeable with this one.
spec fn Deck.leader(self, suit: Int) -> Int {
  opaque

  claim if 0 <= suit < @suits.size {
    @can_swap(result, suit) and every earlier in 0..result { not @can_swap(earlier, suit) }
  }

  range_list(0, @suits.size).find_where(other => @can_swap(other, suit)) else -1
}

spec fn Deck.groups_before(self, suit: Int) -> Int {
  claim 0 <= result <= max(suit, 0)

  if suit <= 0 {
    0
  } else {
    @groups_before(suit - 1) + Int(@leader(suit - 1) == suit - 1)
  }
}

// A group's suits, among those before `end`.
internal spec fn Deck.members(self, group: Int, end: Int) -> [Int] {
  claim every suit in result { 0 <= suit < end and @group_of(suit) == group }
  claim every suit in 0..end { @group_of(suit) != group or result.has(suit) }
  claim every j in 0..result.size {
    every i in 0..j { result[i] < result[j] }
  }

  if end <= 0 { return [] }
  earlier = @members(group, end - 1)
  if @group_of(end - 1) == group { earlier + [end - 1] } else { earlier }
}

// The suits of the groups before this one, with the last group first.
internal spec fn Deck.suits_below(self, group: Int) -> [Int] {
  if group <= 0 { [] } else { @members(group - 1, @suits.size) + @suits_below(group - 1) }
}
