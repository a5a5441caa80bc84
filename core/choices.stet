// Which of a hand's cards may be chosen.

import ../failures { BadChoice, BadChoiceKind, BadTrumps }
import ./decks { Cards, Deck, max_cards, max_suits }
import ./math/moving
import ./math/sets
import ./math/swaps { is_swap, swap_between }
import ./math/undealing
import ./math/unmoving { takes, unmoved }
import ./numberings { Numbering }
import ./packing { Width, max_width }
import ./subsets { count_sets, exact_index, is_set_of, sets_between }
import ./trades { Trade, can_name, matching_hand, traded }

part proofs/choices

// A slot has to tell them all apart.
const max_choices = 1 << max_width

// Permits any set of `least` to `most` of a hand's cards from the rounds that were named. Those
// rounds' cards are the hand's pool.
pub type ChoiceKind {
  // It's shared, so that each table can keep its kind without copying the numbering's tables.
  pub readonly numbering: Frozen<Numbering>,
  // For each round of the deal, whether cards may come from it.
  internal readonly is_named: List<Bool>,
  pub readonly least: Size,
  pub readonly most: Size,
  // How many permitted choices each hand has.
  pub readonly count: Size,
  // The fewest bits that tell them apart, and at least one.
  pub readonly width: Width,
  // The trade for each suit that can be named as trumps, which is too slow to work out on each
  // read.
  trades: [Trade?; max_suits],
}
  claim @is_named.size == @numbering.rounds.size and @least <= @most <= max_cards
  claim @count == sets_between(@pool_size(), @least, @most + 1) and 1 <= @count <= max_choices
  claim is_width_for(@width, @count)
  claim are_trades(@numbering.deck, @trades)

// Whether cards are a permitted choice from a hand.
pub spec fn ChoiceKind.permits(self, hand: [Cards], cards: Cards) -> Bool {
  @least <= cards.count_ones() <= @most and every card in 0..64 {
    if has_bit(cards, card) {
      any round in 0..hand.size { @names(round) and has_bit(hand[round], card) }
    }
  }
}

pub spec fn ChoiceKind.names(self, round: Int) -> Bool {
  0 <= round < @is_named.size and @is_named[round]
}

// Whether two kinds have the same deck, deal, rounds, least and most.
pub spec fn ChoiceKind.is_same_as(self, other: ChoiceKind) -> Bool {
  @numbering.deck.suits == other.numbering.deck.suits
    and @numbering.rounds == other.numbering.rounds
    and (every round in 0..@numbering.rounds.size { @names(round) == other.names(round) })
    and @least == other.least
    and @most == other.most
}

spec fn is_width_for(width: Width, count: Int) -> Bool {
  count <= 1 << width and (width == 1 or count > 1 << (width - 1))
}

// Whether a list names some of a deal's rounds, and none twice.
spec fn are_rounds(round_count: Int, rounds: [Int]) -> Bool {
  rounds.size > 0 and every j in 0..rounds.size {
    0 <= rounds[j] < round_count and every i in 0..j { rounds[i] != rounds[j] }
  }
}

// How many cards these rounds deal, of those before `end`.
spec fn cards_dealt_in(sizes: [Size], rounds: [Int], end: Int) -> Int {
  if end <= 0 or end > sizes.size { return 0 }
  cards_dealt_in(sizes, rounds, end - 1) + if rounds.has(end - 1) { sizes[end - 1] } else { 0 }
}

// The rounds may be in any order.
pub fn ChoiceKind.new(take numbering: Numbering, rounds: [Int], least: Int, most: Int) -> ChoiceKind
    fails BadChoiceKind {
  spec sizes = (old numbering).rounds
  spec dealt = cards_dealt_in(sizes, rounds, sizes.size)
  claim succeeds
    == (are_rounds(sizes.size, rounds)
      and 0 <= least <= most <= dealt
      and sets_between(dealt, least, most + 1) <= 1 << 32)
  claim if succeeds {
    identical(result.numbering.value, numbering)
      and result.least == least
      and result.most == most
      and result.count == sets_between(dealt, least, most + 1)
      and every round: Int { result.names(round) == rounds.has(round) }
  }

  is_named = named_rounds(numbering.rounds.size, rounds)
  var pool_size = 0
  for round, size in numbering.rounds {
    if is_named[round] { pool_size += size }
  }

  if least < 0 { fail :least_below_zero }
  if least > most { fail :least_above_most }
  if most > pool_size { fail :most_above_cards }
  count = count_sets(pool_size, least, most + 1)
  if count > max_choices { fail :too_many_choices }

  width = max(1, u64(count - 1).bit_width())
  trades = list_trades(numbering.deck)
  ChoiceKind { numbering: Frozen.of(numbering), is_named, least, most, count, width, trades }
}

fn named_rounds(round_count: Size, rounds: [Int]) -> List<Bool> fails BadChoiceKind {
  claim succeeds == are_rounds(round_count, rounds)
  claim if succeeds {
    result.size == round_count and every round, is_named in result { is_named == rounds.has(round) }
  }

  if rounds.is_empty() { fail :no_rounds }
  var is_named = List.filled(round_count, false)
  for round in rounds {
    if not (0 <= round < round_count) { fail :no_such_round(round) }
    if is_named[round] { fail :round_named_twice(round) }
    is_named[round] = true
  }

  is_named
}

fn list_trades(deck: Deck) -> [Trade?; max_suits] {
  claim are_trades(deck, result)

  var trades: [Trade?; max_suits] = [none; max_suits]
  for suit in 0..deck.suits.size {
    trades[suit] = Trade(deck, suit) catch _ { none }
  }

  trades
}

// The trade for a deal in which this suit is trumps.
internal inline fn ChoiceKind.trade_for(self, trumps: Int) -> Trade fails BadTrumps {
  claim succeeds == can_name(@numbering.deck, trumps)
  claim if succeeds { result.deck == @numbering.deck and result.trumps == trumps }

  if 0 <= trumps < max_suits and @trades[trumps] is some(trade) { return trade }
  Trade(@numbering.deck, trumps)  // This fails, with the reason.
}

internal inline fn ChoiceKind.pool(self, hand: [Cards]) -> Cards {
  claim result == @pool_of(hand)

  var pool: Cards = 0
  for round, cards in hand {
    invariant pool == @pool_before(hand, round)

    if @is_named[round] { pool |= cards }
  }

  pool
}

// Fails unless the cards are a permitted choice from the hand.
internal inline fn ChoiceKind.check(self, hand: [Cards], cards: Cards) fails BadChoice {
  claim succeeds == @permits(hand, cards)

  proof choices_come_from_pool(self, hand, cards)
  if cards & ~@pool(hand) != 0 { fail why_outside_pool(hand, cards) }
  if cards.count_ones() < @least { fail :too_few }
  if cards.count_ones() > @most { fail :too_many }
}

fn why_outside_pool(hand: [Cards], cards: Cards) -> BadChoice {
  var not_held = cards
  for dealt in hand { not_held &= ~dealt }
  if not_held != 0 { :not_held } else { :other_round }
}

// How a choice is stored, for the claims in choice_tables.stet.

internal spec fn ChoiceKind.pool_of(self, hand: [Cards]) -> Cards { @pool_before(hand, hand.size) }

spec fn ChoiceKind.pool_before(self, hand: [Cards], end: Int) -> Cards {
  if end <= 0 or end > hand.size { return 0 }
  earlier = @pool_before(hand, end - 1)
  if @names(end - 1) { earlier | hand[end - 1] } else { earlier }
}

// Cards in a player's suits, moved to the suits of their number's hand.
internal spec fn ChoiceKind.numbered(self, hand: [Cards], cards: Cards) -> Cards {
  unmoved(@numbering.deck, @numbering.swap_for(hand), cards)
}

internal spec fn ChoiceKind.numbered_pool(self, hand: [Cards]) -> Cards {
  @numbered(hand, @pool_of(hand))
}

// What a slot holds for a choice.
internal spec fn ChoiceKind.index_for(self, hand: [Cards], cards: Cards) -> Int {
  exact_index(@numbered_pool(hand), @least, @numbered(hand, cards))
}
