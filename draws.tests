// Small decks and deals, for the tests that draw theirs at random.

import random
import ./core/decks { Suit }
import ./plain

// Most of a drawn deck's suits have the usual number of ranks, so that some can be swapped.
pub data SuitOdds { usual_ranks: Int, usual_chance: F64, most_ranks: Int, trump_chance: F64 }

pub fn draw_suits(edit rng: random.Rng, count: Size, odds: SuitOdds) -> List<Suit> {
  List.filled_by(count, _ => {
    is_usual = rng.chance(odds.usual_chance)
    ranks = if is_usual { odds.usual_ranks } else { rng.between(1, odds.most_ranks) }
    if rng.chance(odds.trump_chance) { Suit.trump(ranks) } else { :plain(ranks) }
  })
}

// The rounds deal at most five cards in all.
pub fn draw_rounds(edit rng: random.Rng, suits: [Suit], count: Size, largest: Size) -> List<Size> {
  var sizes = List<Size>()
  for _ in 0..count {
    sizes.push(rng.between(0, min(largest, min(5, plain.card_count(suits)) - sizes.sum())))
  }

  sizes
}

// Stet generates these for a test's parameters.
pub data SmallSuit { ranks: Int where 1 <= it <= 3, is_trump: Bool }
pub type SmallSuits = List<SmallSuit> where 1 <= it.size <= 4
pub type SmallRound = Int where 0 <= it <= 2
pub type FewRounds = List<SmallRound> where it.size <= 2
pub type ManyRounds = List<SmallRound> where it.size <= 8

pub fn suits_from(small: SmallSuits) -> List<Suit> {
  small.map(suit => if suit.is_trump { Suit.trump(suit.ranks) } else { :plain(suit.ranks) })
}
