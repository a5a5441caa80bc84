// Decks, and sets of their cards.

// A set of cards is one machine word.
pub const max_cards = 64

// A suit's key has to fit a word, with three bits that tell the suit.
pub const max_suits = 8

// A suit with at most this many ranks is short. A table can have an entry for each set of its
// cards.
pub const short_ranks = 13

// A set of cards, with a bit for each. Suit 0 has the lowest bits, starting from its rank 0, and
// each later suit follows with no gap. Join sets with `|`.
pub type Cards = u64

pub type RankCount = Int where 1 <= it <= max_cards

// A suit, with its number of ranks. Plain suits of one size are interchangeable. A trump suit is
// never swapped, so it also serves for jokers, or for any suit that the rules single out.
pub type Suit = plain(RankCount) | trump(RankCount)

pub fn Suit.ranks(self) -> RankCount {
  match self {
    :plain(ranks) | :trump(ranks) => ranks
  }
}

pub type BadDeck = no_suits | too_many_suits | too_many_cards

BadDeck is Shown {
  fn text(self) -> Text {
    match self {
      :no_suits => "a deck needs at least one suit"
      :too_many_suits => "a deck can have at most {max_suits} suits"
      :too_many_cards => "a deck can have at most {max_cards} cards"
    }
  }
}

pub type Deck { pub readonly suits: List<Suit> } where 1 <= suits.size <= max_suits
  claim cards_before(@suits, @suits.size) <= max_cards

// How many cards the suits before this one have.
pub spec fn cards_before(suits: [Suit], suit: Int) -> Int {
  claim result >= 0

  if 0 < suit <= suits.size { cards_before(suits, suit - 1) + suits[suit - 1].ranks() } else { 0 }
}

// A suit has the bits of a set from its start up to its end.
pub spec fn Deck.start(self, suit: Int) -> Int { cards_before(@suits, suit) }
pub spec fn Deck.end(self, suit: Int) -> Int { cards_before(@suits, suit + 1) }

// Whether a set has no bits but those of the deck's cards.
pub spec fn Deck.has_all(self, cards: Cards) -> Bool {
  every bit in 0..64 {
    if has_bit(cards, bit) { bit < @start(@suits.size) }
  }
}

pub fn Deck.new(suits: [Suit]) -> Deck fails BadDeck {
  claim succeeds == (1 <= suits.size <= max_suits and cards_before(suits, suits.size) <= max_cards)
  claim if succeeds { result.suits == suits }

  if suits.is_empty() { fail :no_suits }
  if suits.size > max_suits { fail :too_many_suits }
  proof cards_add_up(suits, suits.size)
  if suits.sum(suit => Int(suit.ranks())) > max_cards { fail :too_many_cards }
  Deck { suits: copy suits }
}

// The usual 52 cards, in four suits of 13. `trump` is the position of the trump suit, if any.
pub fn Deck.standard(trump: Int? = none) -> Deck {
  require if trump is some(suit) { 0 <= suit < 4 }

  Deck { suits: List.filled_by(4, suit => if trump == suit { Suit.trump(13) } else { :plain(13) }) }
}

// The number of cards.
pub fn Deck.size(self) -> Int {
  claim result == @start(@suits.size)

  @first_bit(@suits.size)
}

// The set that holds just this card. Suits and ranks count from 0.
pub fn Deck.card(self, suit: Int, rank: Int) -> Cards {
  require 0 <= suit < @suits.size, 0 <= rank < @suits[suit].ranks()

  claim every bit in 0..64 { has_bit(result, bit) == (bit == @start(suit) + rank) }
  claim @has_all(result)

  proof suits_are_in_order(self)
  u64(1) << (@first_bit(suit) + rank)
}

// The set of all the cards of a suit.
pub fn Deck.cards_of(self, suit: Int) -> Cards {
  require 0 <= suit < @suits.size

  claim is_span(result, @start(suit), @end(suit))

  proof suits_are_in_order(self)
  span(@first_bit(suit), @suits[suit].ranks())
}

pub fn Deck.all_cards(self) -> Cards {
  claim is_span(result, 0, @start(@suits.size))

  span(0, @size())
}

// The position in a set of a suit's lowest card.
pub fn Deck.first_bit(self, suit: Int) -> Int {
  require 0 <= suit <= @suits.size

  claim result == @start(suit)

  proof cards_add_up(@suits, suit)
  @suits[..suit].sum(earlier => Int(earlier.ranks()))
}

// Sorts the suits' positions into groups of interchangeable suits. A trump suit is a group by
// itself. The groups are in the order of their first suits.
pub fn Deck.groups(self) -> List<List<Int>> {
  var groups = List<List<Int>>()
  for position, suit in @suits {
    if suit is :plain(_) and groups.find_where(group => @suits[group[0]] == suit) is some(at) {
      groups[at].push(position)
    } else {
      groups.push([position])
    }
  }

  groups
}

fn span(first_bit: Int, count: RankCount) -> Cards {
  require 0 <= first_bit <= max_cards - count

  claim is_span(result, first_bit, first_bit + count) by bits

  (u64.max_value() >> (max_cards - count)) << first_bit
}

// Whether a set has just the bits from `from` up to `to`.
pub spec fn is_span(cards: Cards, from: Int, to: Int) -> Bool {
  every bit in 0..64 { has_bit(cards, bit) == (from <= bit < to) }
}

proof fn cards_add_up(suits: [Suit], count: Int) {
  require 0 <= count <= suits.size

  claim cards_before(suits, count) == suits[..count].sum(suit => Int(suit.ranks()))
}

// Each suit has its own bits, and they fit in a set.
pub proof fn suits_are_in_order(deck: Deck) {
  claim every suit in 0..deck.suits.size {
    deck.end(suit) == deck.start(suit) + deck.suits[suit].ranks()
      and deck.end(suit) <= deck.start(deck.suits.size) <= max_cards
      and every later in suit + 1..deck.suits.size { deck.end(suit) <= deck.start(later) }
  }
}
