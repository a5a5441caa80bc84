// Slow and obvious versions of what the package does, for the tests to compare it with.

import random
import ./core/decks { Cards, Suit }

// Every way to deal rounds of these sizes from these cards.
pub fn all_hands(cards: Cards, sizes: [Size]) -> List<List<Cards>> {
  size = sizes.first() else return [[]]
  var hands = List<List<Cards>>()
  for first in all_sets(cards, size) {
    for rest in all_hands(cards ^ first, sizes[1..]) { hands.push([first] + rest) }
  }

  hands
}

fn all_sets(cards: Cards, size: Int) -> List<Cards> {
  if size == 0 { return [0] }
  if cards.count_ones() < size { return [] }
  lowest = u64(1) << cards.trailing_zeros()
  others = cards ^ lowest
  all_sets(others, size - 1).map(set => set | lowest) + all_sets(others, size)
}

// Every set of `least` to `most` of a hand's cards from these rounds, taken together.
pub fn all_choices(hand: [Cards], rounds: [Int], least: Int, most: Int) -> List<Cards> {
  pool = rounds.sum(round => hand[round])
  var choices = List<Cards>()
  for size in least..=most { choices += all_sets(pool, size) }
  choices
}

// Every way to rename the suits, as a list of what each one becomes. A suit stays itself, or else
// neither it nor what it becomes is a trump suit, and they have the same ranks.
pub fn all_swaps(suits: [Suit]) -> List<List<Int>> {
  var swaps: List<List<Int>> = [[]]
  for from, suit in suits {
    var longer = List<List<Int>>()
    for swap in swaps {
      for to, other in suits {
        is_allowed = to == from or (suit is :plain(a) and other is :plain(b) and a == b)
        if is_allowed and not swap.has(to) { longer.push(swap + [to]) }
      }
    }

    swaps = longer
  }

  swaps
}

// What each suit becomes when this one is named as trumps, or none if it can't be.
pub fn trade_for(suits: [Suit], trumps: Int) -> List<Int>? {
  var renamed = List.filled_by(suits.size, suit => Int(suit))
  named = try suits.get(trumps)
  for at, suit in suits {
    :trump(ranks) = suit else continue
    if named != :plain(ranks) and named != :trump(ranks) { return none }
    if suits.count(other => other == :trump(ranks)) > 1 { return none }
    renamed.swap(at, trumps)
    return renamed
  }

  none
}

// Renames the suits of a hand, a card at a time.
pub fn swapped(suits: [Suit], swap: [Int], hand: [Cards]) -> List<Cards> {
  starts = List.filled_by(suits.size, suit => card_count(suits[..suit]))
  hand.map(cards => {
    var renamed: Cards = 0
    for from, suit in suits {
      for rank in 0..suit.ranks() {
        renamed |= ((cards >> (starts[from] + rank)) & 1) << (starts[swap[from]] + rank)
      }
    }

    renamed
  })
}

// Whether swaps turn one hand into the other. This pairs off their suits, so it's quicker than
// trying each swap.
pub fn are_twins(suits: [Suit], a: [Cards], b: [Cards]) -> Bool {
  describe(suits, a).sorted() == describe(suits, b).sorted()
}

// A line for each suit, with what can't be swapped away and the cards that it holds in each round.
fn describe(suits: [Suit], hand: [Cards]) -> List<Text> {
  List.filled_by(suits.size, at => {
    start = card_count(suits[..at])
    held = hand.map(cards => (cards >> start) & (u64.max_value() >> (64 - suits[at].ranks())))
    if suits[at] is :plain(ranks) { "plain of {ranks}: {held}" } else { "trump {at}: {held}" }
  })
}

pub fn card_count(suits: [Suit]) -> Int { suits.sum(suit => Int(suit.ranks())) }

// About how many ways there are to deal these rounds, before any suits are swapped.
pub fn count_deals(cards: Int, sizes: [Size]) -> F64 {
  var deals = 1.0, left = cards
  for size in sizes {
    for dealt in 1..=size {
      deals *= F64(left) / F64(dealt)
      left -= 1
    }
  }

  deals
}

pub fn count_swaps(suits: [Suit]) -> Int {
  var swaps = 1
  for at, suit in suits {
    if suit is :plain(_) { swaps *= suits[..at + 1].count(other => other == suit) }
  }

  swaps
}

// Deals a hand from a shuffled deck.
pub fn deal(suits: [Suit], sizes: [Size], edit rng: random.Rng) -> List<Cards> {
  var pile = List.filled_by(card_count(suits), card => u64(1) << card)
  rng.shuffle(edit pile)
  sizes.map(size => pile.split_off(pile.size - size).sum())
}
