// The numbering of one deck's hands, for one pattern of deals.

import ../failures { BadDeal, BadHand }
import ./census { Census }
import ./counts { max_count, too_many }
import ./decks { Cards, Deck, is_span, max_cards, max_suits }
import ./four_suits { FourSuits }
import ./holdings { Holdings }
import ./keys {
  Keys, Order, is_order_of, key_in, order_of, sorted_from_high, sorted_keys_tell_all, swap_in,
}
import ./math/hands { is_hand, number_of }
import ./math/moving
import ./math/paths { Game }
import ./math/swaps { is_swap, moves }
import ./math/undealing { hand_for }
import ./math/unmoving { unmoved }
import ./offsets { Offsets }
import ./ranking { Ranking }
import ./segments { Segments }
import ./shapes { Shapes, max_shapes, shape_count }
import ./tours { Tour }
import ./trades { Trade, can_name, matching_hand }

part matching_hands, proofs/numberings

// A hand is a set of cards for each round. Two hands have the same number exactly when swapping
// interchangeable suits turns one into the other.
pub type Numbering {
  pub readonly deck: Deck,
  // How many cards each round deals.
  pub readonly rounds: List<Size>,
  // How many numbers there are. Each one from 0 to count - 1 is used.
  pub readonly count: Size,
  all_cards: Cards,
  ranking: Ranking,
  offsets: Offsets,
  // Quicker ways to a number and back, for the deals that they suit.
  four_suits: FourSuits?,
  segments: Segments?,
}
  claim is_span(@all_cards, 0, @deck.start(@deck.suits.size))
  claim every size in @rounds { size <= max_cards }
  claim @count <= max_count
  claim @ranking.game.deck == @deck and @ranking.game.shapes.is_for(@rounds)
  claim @count == @ranking.game.count() and @ranking.is_right()
  claim @offsets.game == @ranking.game and @offsets.is_right()
  claim if @four_suits is some(tables) { tables.game == @ranking.game and tables.is_right() }
  claim if @segments is some(tables) { tables.game == @ranking.game and tables.is_right() }

// Builds the tables for a deck, given how many cards each round deals.
pub fn Numbering.new(deck: Deck, rounds: [Size]) -> Numbering fails BadDeal {
  claim if succeeds { result.deck == deck and result.rounds == rounds }
  claim (fails :not_enough_cards) == (rounds.sum() > deck.start(deck.suits.size))
  claim if fails :too_many_rounds { shape_count(rounds, rounds.size) > max_shapes }
  claim if fails :too_many_hands { has_too_many_hands(deck, rounds) }

  if rounds.sum(size => i128(size)) > deck.size() { fail :not_enough_cards }
  shapes = Shapes.of(rounds) else fail :too_many_rounds
  whole_census = Census(deck, shapes)
  if whole_census.count == too_many { fail :too_many_hands }

  census = whole_census.reached(shapes)
  holdings = Holdings.of(deck, shapes)
  Numbering {
    deck,
    rounds: copy rounds,
    count: census.count,
    all_cards: deck.all_cards(),
    ranking: Ranking(deck, shapes),
    offsets: Offsets(census, shapes),
    four_suits: FourSuits.of(deck, shapes, census, holdings),
    segments: if holdings is some(listed) {
      Segments.of(deck, shapes, census, listed)
    } else {
      none
    },
  }
}

// Returns a hand's number.
pub inline fn Numbering.number(self, hand: [Cards]) -> Size fails BadHand {
  claim fails == not @could_be_dealt(hand)
  claim if succeeds { result == @exact_number(hand) and result < @count }
  claim never panics
  claim terminates
  claim never allocates

  @find<with_number>(hand).number
}

// Returns a hand that has this number. It's always the same one of the hands that share it.
pub fn Numbering.hand(self, number: Size) -> List<Cards> {
  require number < @count

  claim result == @exact_hand(number)
  claim never panics
  claim terminates

  var hand = List<Cards>.filled(@rounds.size, 0)
  @write_hand(number, edit hand)
  hand
}

// Like `hand`, but it fills the caller's list or array, which has an item for each round.
pub inline fn Numbering.write_hand(self, number: Size, edit hand: [Cards]) {
  require number < @count, hand.size == @rounds.size

  claim hand == @exact_hand(number)
  claim never panics
  claim terminates
  claim never allocates

  // Where the caller's hand is an array, this match is decided as the program is built.
  match hand.size {
    1 => @write_rounds<1>(number, edit hand)
    2 => @write_rounds<2>(number, edit hand)
    3 => @write_rounds<3>(number, edit hand)
    4 => @write_rounds<4>(number, edit hand)
    else => @write_any_hand(number, edit hand)
  }
}

// Visits each number in order, with the hand that `hand` gives for it. That's several times faster
// than asking for each hand, since most differ from the one before in just one suit.
pub inline fn Numbering.each_hand<E>(self, visit: fn(Size, [Cards]) fails E) fails E {
  // Only a tour that has visited every number can be finished.
  claim if succeeds { Tour.finish called }

  var tour = Tour(proof_only(@game()))
  if @segments is some(segments) {
    segments.each_hand(@count, @rounds, edit tour, visit)
  } else {
    var hand = List<Cards>.filled(@rounds.size, 0)
    for number in 0..@count {
      @write_any_hand(number, edit hand)
      tour.visit(hand, visit)
    }
  }

  tour.finish()
}

// Advice that names cards or suits is worked out for the hand that `hand` returns, and a player's
// hand may have its suits swapped. This takes cards in the former's suits, and returns the cards
// that play their part for the player.
pub inline fn Numbering.as_dealt(self, cards: Cards, hand: [Cards]) -> Cards fails BadHand {
  require cards & ~@all_cards == 0

  claim fails == not @could_be_dealt(hand)
  claim if succeeds {
    moves(@deck, @swap_for(hand), cards, result) and @deck.has_all(result)
  }

  claim never panics
  claim terminates
  claim never allocates

  @ranking.as_dealt(cards, @find<order_only>(hand).order)
}

// Undoes `as_dealt`. It takes cards in the suits of a player's hand, and returns the cards that
// play their part in the hand that `hand` returns. Advice that was worked out for a player's hand
// needs this before it's stored.
pub inline fn Numbering.as_numbered(self, cards: Cards, hand: [Cards]) -> Cards fails BadHand {
  require cards & ~@all_cards == 0

  claim fails == not @could_be_dealt(hand)
  claim if succeeds { result == unmoved(@deck, @swap_for(hand), cards) }
  claim never panics
  claim terminates
  claim never allocates

  @ranking.as_numbered(cards, @find<order_only>(hand).order, @deck.suits.size)
}

// A player's hand, as far as a table of advice is concerned.
pub type Location { pub readonly number: Size, numbering: read Numbering, order: Order }
  claim is_swap(@numbering.deck, swap_in(@numbering.game(), @order))

// Does the work of `number`, `as_dealt` and `as_numbered`, for the price of one.
pub inline fn Numbering.locate(self, hand: [Cards]) -> Location fails BadHand {
  from self

  claim fails == not @could_be_dealt(hand)
  claim if succeeds { result.is_for(self, hand) }
  claim never panics
  claim terminates
  claim never allocates

  found = @find<with_number>(hand)
  Location { number: found.number, numbering: self, order: found.order }
}

// The same as `Numbering.as_dealt`, for the hand that was located.
pub inline fn Location.as_dealt(self, cards: Cards) -> Cards {
  require cards & ~@numbering.all_cards == 0

  claim moves(@deck(), @swap(), cards, result) and @deck().has_all(result)
  claim never panics
  claim terminates

  @numbering.ranking.as_dealt(cards, @order)
}

// The same as `Numbering.as_numbered`, for the hand that was located.
pub inline fn Location.as_numbered(self, cards: Cards) -> Cards {
  require cards & ~@numbering.all_cards == 0

  claim result == unmoved(@deck(), @swap(), cards)
  claim never panics
  claim terminates
  claim never allocates

  @as_numbered_unchecked(cards)
}

// For cards that are already known to be the deck's, which saves testing them again.
internal inline fn Location.as_numbered_unchecked(self, cards: Cards) -> Cards {
  claim result == unmoved(@deck(), @swap(), cards)

  @numbering.ranking.as_numbered(cards, @order, @numbering.deck.suits.size)
}

// The terms that the claims above use.

// Each round has the right number of the deck's cards, and no two rounds have a card in common.
pub spec fn Numbering.could_be_dealt(self, hand: [Cards]) -> Bool {
  hand.size == @rounds.size and every i in 0..hand.size {
    hand[i].count_ones() == @rounds[i]
      and @deck.has_all(hand[i])
      and every j in 0..i { hand[i] & hand[j] == 0 }
  }
}

// The deck and the deal, as the definitions in math/ take them.
internal spec fn Numbering.game(self) -> Game { @ranking.game }

// The same, for proved.stet. If the method were pub, cardhands.stet would have to export Game and
// all the types that it mentions.
pub spec fn game_of(numbering: Numbering) -> Game { numbering.game() }

spec fn has_too_many_hands(deck: Deck, rounds: [Size]) -> Bool {
  any table: Shapes {
    table.is_for(rounds) and Game { deck, shapes: table }.count() > max_count
  }
}

// A hand's number, as math/hands.stet defines it.
pub spec fn Numbering.exact_number(self, hand: [Cards]) -> Int { number_of(@game(), hand) }

// The hand that stands for a number, as math/undealing.stet defines it.
pub spec fn Numbering.exact_hand(self, number: Int) -> [Cards] { hand_for(@game(), number) }

// The swap that takes the suits of a number's hand to a player's.
pub spec fn Numbering.swap_for(self, hand: [Cards]) -> [Int] { moving.swap_for(@game(), hand) }

pub spec fn Location.deck(self) -> Deck { @numbering.deck }

pub spec fn Location.swap(self) -> [Int] { swap_in(@numbering.game(), @order) }

pub spec fn Location.is_for(self, numbering: Numbering, hand: [Cards]) -> Bool {
  @number == numbering.exact_number(hand)
    and @number < numbering.count
    and @deck() == numbering.deck
    and @swap() == numbering.swap_for(hand)
}

// The rest of this file is private. First comes the way from a hand to its number.

data Found { number: Size, order: Order }

// What `find` is asked for. Without the number, it has about two thirds of the work.
const order_only = 0
const with_number = 1

inline fn Numbering.find<wanted>(self, hand: [Cards]) -> Found fails BadHand {
  claim fails == not @could_be_dealt(hand)
  claim if succeeds { wanted == order_only or result.number == @exact_number(hand) }
  claim if succeeds {
    @exact_number(hand) < @count and is_swap(@deck, @swap_for(hand))
  }

  claim if succeeds { swap_in(@game(), result.order) == @swap_for(hand) }

  // Where the caller's hand is an array, this match is decided as the program is built.
  found = match hand.size {
    1 => @find_in_rounds<wanted, 1>(hand)
    2 => @find_in_rounds<wanted, 2>(hand)
    3 => @find_in_rounds<wanted, 3>(hand)
    4 => @find_in_rounds<wanted, 4>(hand)
    else => @find_any_hand<wanted>(hand)
  }

  proof order_tells_swap(self, hand, found.order)
  found
}

simd fn Numbering.find_in_rounds<wanted, round_count>(self, hand: [Cards]) -> Found fails BadHand {
  require hand.size == round_count

  claim fails == not @could_be_dealt(hand)
  claim if succeeds { @is_found<wanted>(hand, result) }

  tables = @four_suits else return @find_any_hand<wanted>(hand)
  @check_hand(hand[..round_count])
  sorted = tables.sorted_keys(hand[..round_count])
  number = if wanted == with_number { tables.number(sorted, proof_only(hand)) } else { 0 }
  Found { number, order: four_suits.order_of(sorted) }
}

simd fn Numbering.find_any_hand<wanted>(self, hand: [Cards]) -> Found fails BadHand {
  claim fails == not @could_be_dealt(hand)
  claim if succeeds { @is_found<wanted>(hand, result) }

  @check_hand(hand)
  match @deck.suits.size {
    1 => @find_in_suits<wanted, 1>(hand)
    2 => @find_in_suits<wanted, 2>(hand)
    3 => @find_in_suits<wanted, 3>(hand)
    4 => @find_in_suits<wanted, 4>(hand)
    5 => @find_in_suits<wanted, 5>(hand)
    6 => @find_in_suits<wanted, 6>(hand)
    7 => @find_in_suits<wanted, 7>(hand)
    else => @find_in_suits<wanted, max_suits>(hand)
  }
}

inline fn Numbering.find_in_suits<wanted, suit_count>(self, hand: [Cards]) -> Found {
  proved require is_hand(@game(), hand) and suit_count == @deck.suits.size

  claim @is_found<wanted>(hand, result)

  @find_by_keys<wanted, suit_count>(@ranking.keys<suit_count>(hand), proof_only(hand))
}

inline fn Numbering.find_by_keys<wanted, suit_count>(
  self,
  keys: Keys,
  hand: ProofOnly<[Cards]>,
) -> Found {
  proved require is_hand(@game(), hand) and suit_count == @deck.suits.size
  proved require every suit in 0..suit_count { keys[suit] == key_in(@game(), hand, suit) }

  claim @is_found<wanted>(hand, result)

  sorted = sorted_from_high<suit_count>(keys)
  proof sorted_keys_tell_all(@game(), hand, keys[..suit_count], sorted[..suit_count])
  spec expected = number_of(@game(), hand)
  number = if wanted == with_number {
    @offsets.number<suit_count>(sorted, proof_only(expected))
  } else {
    0
  }

  Found { number, order: order_of<suit_count>(sorted) }
}

inline fn Numbering.check_hand(self, hand: [Cards]) fails BadHand {
  claim fails == not @could_be_dealt(hand)

  if hand.size != @rounds.size { fail :wrong_round_count }
  var earlier: Cards = 0
  for round, cards in hand {
    invariant every j in 0..round { hand[j] & ~earlier == 0 }
    invariant every set: Cards {
      if every j in 0..round { set & hand[j] == 0 } { set & earlier == 0 }
    }

    if cards.count_ones() != @rounds[round] { fail :wrong_size(round) }
    proof outside_span(cards, @all_cards, @deck.start(@deck.suits.size))
    if cards & ~@all_cards != 0 { fail :not_in_deck(round) }
    if cards & earlier != 0 { fail :dealt_twice(round) }
    earlier |= cards
  }
}

// The way back, from a number to its hand.

simd fn Numbering.write_rounds<round_count>(self, number: Size, edit hand: [Cards]) {
  require hand.size == round_count
  proved require number < @count and hand.size == @rounds.size

  claim hand == @exact_hand(number)

  segments = @segments else return @write_any_hand(number, edit hand)
  segments.write_hand(number, edit hand[..round_count])
}

fn Numbering.write_any_hand(self, number: Size, edit hand: [Cards]) {
  proved require number < @count and hand.size == @rounds.size

  claim hand == @exact_hand(number)

  match @deck.suits.size {
    1 => @write_hand_for<1>(number, edit hand)
    2 => @write_hand_for<2>(number, edit hand)
    3 => @write_hand_for<3>(number, edit hand)
    4 => @write_hand_for<4>(number, edit hand)
    5 => @write_hand_for<5>(number, edit hand)
    6 => @write_hand_for<6>(number, edit hand)
    7 => @write_hand_for<7>(number, edit hand)
    else => @write_hand_for<max_suits>(number, edit hand)
  }
}

fn Numbering.write_hand_for<suit_count>(self, number: Size, edit hand: [Cards]) {
  proved require number < @count and hand.size == @rounds.size and suit_count == @deck.suits.size

  claim hand == @exact_hand(number)

  @ranking.write_hand(@offsets.split<suit_count>(number), proof_only(number), edit hand)
}
