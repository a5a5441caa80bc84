// Which of a hand's cards may be chosen.

import ./decks { Cards }
import ./numberings { Numbering }
import ./packing { Width, max_width }
import ./subsets { count_sets }

// A slot has to tell them all apart.
const max_choices = 1 << max_width

// A case that holds a number has the round that's wrong.
pub type BadChoiceKind =
  | no_rounds
  | no_such_round(Int)
  | round_named_twice(Int)
  | least_below_zero
  | least_above_most
  | most_above_cards
  | too_many_choices

BadChoiceKind is Shown {
  fn text(self) -> Text {
    match self {
      :no_rounds => "a choice needs at least one round to take cards from"
      :no_such_round(round) => "the deal has no round {round}"
      :round_named_twice(round) => "round {round} is named twice"
      :least_below_zero => "the least cards in a choice is below zero"
      :least_above_most => "the least cards in a choice is above the most"
      :most_above_cards => "the most cards in a choice is more than its rounds deal"
      :too_many_choices => "a hand has more than 2^{max_width} permitted choices"
    }
  }
}

pub type BadChoice = not_held | other_round | too_few | too_many

BadChoice is Shown {
  fn text(self) -> Text {
    match self {
      :not_held => "the choice has a card that isn't in the hand"
      :other_round => "the choice has a card from a round that cards may not come from"
      :too_few => "the choice has too few cards"
      :too_many => "the choice has too many cards"
    }
  }
}

// Permits any set of `least` to `most` of a hand's cards from the rounds that were named. Those
// rounds' cards are the hand's pool.
pub type ChoiceKind {
  // It's shared, so that each table can keep its kind without copying the numbering's tables.
  pub readonly numbering: Frozen<Numbering>,
  // For each round of the deal, whether cards may come from it.
  internal readonly is_named: List<Bool>,
  pub readonly least: Size,
  pub readonly most: Size,
  // How many permitted choices each hand has.
  pub readonly count: Size,
  // The fewest bits that tell them apart, and at least one.
  pub readonly width: Width,
}

// The rounds may be in any order.
pub fn ChoiceKind.new(take numbering: Numbering, rounds: [Int], least: Int, most: Int) -> ChoiceKind
    fails BadChoiceKind {
  is_named = named_rounds(numbering.rounds.size, rounds)
  var pool_size = 0
  for round, size in numbering.rounds {
    if is_named[round] { pool_size += size }
  }

  if least < 0 { fail :least_below_zero }
  if least > most { fail :least_above_most }
  if most > pool_size { fail :most_above_cards }
  count = count_sets(pool_size, least, most + 1)
  if count > max_choices { fail :too_many_choices }

  width = max(1, u64(count - 1).bit_width())
  ChoiceKind { numbering: Frozen.of(numbering), is_named, least, most, count, width }
}

fn named_rounds(round_count: Size, rounds: [Int]) -> List<Bool> fails BadChoiceKind {
  if rounds.is_empty() { fail :no_rounds }
  var is_named = List.filled(round_count, false)
  for round in rounds {
    if not (0 <= round < round_count) { fail :no_such_round(round) }
    if is_named[round] { fail :round_named_twice(round) }
    is_named[round] = true
  }

  is_named
}

internal inline fn ChoiceKind.pool(self, hand: [Cards]) -> Cards {
  var pool: Cards = 0
  for round, cards in hand {
    if @is_named[round] { pool |= cards }
  }

  pool
}

// Fails unless the cards are a permitted choice from the hand.
internal inline fn ChoiceKind.check(self, hand: [Cards], cards: Cards) fails BadChoice {
  if cards & ~@pool(hand) != 0 { fail why_outside_pool(hand, cards) }
  if cards.count_ones() < @least { fail :too_few }
  if cards.count_ones() > @most { fail :too_many }
}

fn why_outside_pool(hand: [Cards], cards: Cards) -> BadChoice {
  var not_held = cards
  for dealt in hand { not_held &= ~dealt }
  if not_held != 0 { :not_held } else { :other_round }
}
