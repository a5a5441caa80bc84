// The numbering of one deck's hands, for one pattern of deals.

import hint
import ./census { Census }
import ./counts { count_bits, too_many }
import ./decks { Cards, Deck, max_suits }
import ./keys { key_of, sorted_from_high }
import ./offsets { Offsets }
import ./ranking { Ranking }
import ./segments { Segments }
import ./shapes { Shapes, max_shapes }

pub type BadDeal = not_enough_cards | too_many_rounds | too_many_hands

BadDeal is Shown {
  fn text(self) -> Text {
    match self {
      :not_enough_cards => "the rounds deal more cards than the deck has"
      :too_many_rounds => "the rounds' sizes, each plus one, multiply to more than {max_shapes}"
      :too_many_hands => "there are more than 2^{count_bits} different hands"
    }
  }
}

// A case that holds a number has the position of the round that's wrong.
pub type BadHand = wrong_round_count | wrong_size(Size) | not_in_deck(Size) | dealt_twice(Size)

BadHand is Shown {
  fn text(self) -> Text {
    match self {
      :wrong_round_count => "the hand doesn't have one set of cards for each round"
      :wrong_size(round) => "round {round} has the wrong number of cards"
      :not_in_deck(round) => "round {round} has a card that isn't in the deck"
      :dealt_twice(round) => "round {round} has a card that an earlier round dealt"
    }
  }
}

// A hand is a set of cards for each round. Two hands have the same number exactly when swapping
// interchangeable suits turns one into the other.
pub type Numbering {
  pub readonly deck: Deck,
  // How many cards each round deals.
  pub readonly rounds: List<Size>,
  // How many numbers there are. Each one from 0 to count - 1 is used.
  pub readonly count: Size,
  all_cards: Cards,
  ranking: Ranking,
  offsets: Offsets,
  segments: Segments?,
}

// Builds the tables for a deck, given how many cards each round deals.
pub fn Numbering.new(deck: Deck, rounds: [Size]) -> Numbering fails BadDeal {
  if rounds.sum(size => i128(size)) > deck.size() { fail :not_enough_cards }
  shapes = Shapes.of(rounds) else fail :too_many_rounds
  census = Census(deck, shapes).reached(shapes)
  if census.count == too_many { fail :too_many_hands }

  Numbering {
    deck,
    rounds: copy rounds,
    count: census.count,
    all_cards: deck.all_cards(),
    ranking: Ranking(deck, shapes),
    offsets: Offsets(census, shapes),
    segments: Segments.of(deck, shapes, census),
  }
}

// Returns a hand's number.
pub fn Numbering.number(self, hand: [Cards]) -> Size fails BadHand {
  claim fails == not could_be_dealt(hand, @rounds, @all_cards)
  claim never allocates

  check_hand(hand, @rounds, @all_cards)
  match @deck.suits.size {
    1 => @number_for<1>(hand)
    2 => @number_for<2>(hand)
    3 => @number_for<3>(hand)
    4 => @number_for<4>(hand)
    5 => @number_for<5>(hand)
    6 => @number_for<6>(hand)
    7 => @number_for<7>(hand)
    else => @number_for<max_suits>(hand)
  }
}

fn Numbering.number_for<suit_count>(self, hand: [Cards]) -> Size {
  @offsets.number<suit_count>(sorted_from_high<suit_count>(@ranking.keys<suit_count>(hand)))
}

// Returns a hand that has this number. It's always the same one of the hands that share it.
pub fn Numbering.hand(self, number: Size) -> List<Cards> {
  require number < @count

  var hand = List<Cards>.filled(@rounds.size, 0)
  @write_hand(number, edit hand)
  hand
}

// Like `hand`, but it fills the caller's list or array, which has an item for each round.
pub inline fn Numbering.write_hand(self, number: Size, edit hand: [Cards]) {
  require number < @count, hand.size == @rounds.size

  claim never allocates

  // Where the caller's hand is an array, this choice is made as the program is built.
  match hand.size {
    1 => @write_rounds<1>(number, edit hand)
    2 => @write_rounds<2>(number, edit hand)
    3 => @write_rounds<3>(number, edit hand)
    4 => @write_rounds<4>(number, edit hand)
    else => @write_any_hand(number, edit hand)
  }
}

simd fn Numbering.write_rounds<round_count>(self, number: Size, edit hand: [Cards]) {
  require hand.size == round_count

  segments = @segments else return @write_any_hand(number, edit hand)
  segments.write_hand(number, edit hand[..round_count])
}

fn Numbering.write_any_hand(self, number: Size, edit hand: [Cards]) {
  hint.no_inline()
  match @deck.suits.size {
    1 => @write_hand_for<1>(number, edit hand)
    2 => @write_hand_for<2>(number, edit hand)
    3 => @write_hand_for<3>(number, edit hand)
    4 => @write_hand_for<4>(number, edit hand)
    5 => @write_hand_for<5>(number, edit hand)
    6 => @write_hand_for<6>(number, edit hand)
    7 => @write_hand_for<7>(number, edit hand)
    else => @write_hand_for<max_suits>(number, edit hand)
  }
}

fn Numbering.write_hand_for<suit_count>(self, number: Size, edit hand: [Cards]) {
  var keys = [u64(0); suit_count]
  @offsets.split<suit_count>(number, (at, kind, index) => { keys[at] = key_of(kind, index) })
  @ranking.write_hand(keys, edit hand)
}

// Advice that names cards or suits is worked out for the hand that `hand` returns, and a player's
// hand may have its suits swapped. This takes cards in the former's suits, and returns the cards
// that play their part for the player.
pub fn Numbering.as_dealt(self, cards: Cards, hand: [Cards]) -> Cards fails BadHand {
  require cards & ~@all_cards == 0

  claim fails == not could_be_dealt(hand, @rounds, @all_cards)
  claim never allocates

  check_hand(hand, @rounds, @all_cards)
  match @deck.suits.size {
    1 => @as_dealt_for<1>(cards, hand)
    2 => @as_dealt_for<2>(cards, hand)
    3 => @as_dealt_for<3>(cards, hand)
    4 => @as_dealt_for<4>(cards, hand)
    5 => @as_dealt_for<5>(cards, hand)
    6 => @as_dealt_for<6>(cards, hand)
    7 => @as_dealt_for<7>(cards, hand)
    else => @as_dealt_for<max_suits>(cards, hand)
  }
}

fn Numbering.as_dealt_for<suit_count>(self, cards: Cards, hand: [Cards]) -> Cards {
  @ranking.as_dealt<suit_count>(
    cards,
    sorted_from_high<suit_count>(@ranking.keys<suit_count>(hand)),
  )
}

fn check_hand(hand: [Cards], rounds: [Size], all_cards: Cards) fails BadHand {
  claim fails == not could_be_dealt(hand, rounds, all_cards)

  if hand.size != rounds.size { fail :wrong_round_count }
  var earlier: Cards = 0
  for round, cards in hand {
    invariant every j in 0..round { hand[j] & ~earlier == 0 }
    invariant every set: Cards {
      if every j in 0..round { set & hand[j] == 0 } { set & earlier == 0 }
    }

    if cards.count_ones() != rounds[round] { fail :wrong_size(round) }
    if cards & ~all_cards != 0 { fail :not_in_deck(round) }
    if cards & earlier != 0 { fail :dealt_twice(round) }
    earlier |= cards
  }
}

// Each round has the right number of the deck's cards, and no two rounds have a card in common.
spec fn could_be_dealt(hand: [Cards], rounds: [Size], all_cards: Cards) -> Bool {
  hand.size == rounds.size and every i in 0..hand.size {
    hand[i].count_ones() == rounds[i]
      and hand[i] & ~all_cards == 0
      and every j in 0..i { hand[i] & hand[j] == 0 }
  }
}
