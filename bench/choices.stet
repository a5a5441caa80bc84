// Times tables of choices, from a few choices for each hand up to the most that there can be.

import cardhands { Cards, ChoiceKind, ChoiceTable, ChoiceView, Deck, Numbering }
import random
import ./dealing { deal_hands }

const samples = 1_000_000

// Some of the cards, as many as the kind permits.
fn pick(kind: ChoiceKind, pool: Cards, mask: u64) -> Cards {
  var cards = pool & mask
  while cards.count_ones() > kind.most { cards &= cards - 1 }
  while cards.count_ones() < kind.least { cards |= u64(1) << (pool & ~cards).trailing_zeros() }
  cards
}

fn time_each(start: MonotonicTime, count: Size) -> Text {
  "{((Clock.monotonic() - start).float_seconds() * 1e9 / F64(count)).to_fixed(0)} ns"
}

// The choice is from round 0.
fn measure<round_count>(name: Str, deck: Deck, rounds: [Size; round_count], least: Int, most: Int) {
  numbering = Numbering(deck, rounds)
  kind = ChoiceKind(numbering, [0], least, most)
  var rng = random.new(1)
  hands = deal_hands<round_count>(numbering, samples, edit rng)
  chosen = hands.map(hand => pick(kind, hand[0], hand[0] *% 0x9e37_79b9_7f4a_7c15))

  fill_start = Clock.monotonic()
  var table = ChoiceTable.filled_by(kind, hand => pick(kind, hand[0], 0x5555_5555_5555_5555))
  fill_time = time_each(fill_start, numbering.count)

  store_start = Clock.monotonic()
  for at, hand in hands { table.set(hand, chosen[at]) }
  store_time = time_each(store_start, samples)

  view = ChoiceView.open(kind, table.bytes)
  read_start = Clock.monotonic()
  var hash: u64 = 0
  for hand in hands { hash = hash *% 1_000_003 +% view.get(hand) }
  read_time = time_each(read_start, samples)

  Console.print("{name}: {numbering.count} numbers, {kind.count} choices, hash {hash}")
  Console.print("  fill {fill_time}, store {store_time}, read {read_time}")
  if deck.suits.any(suit => suit is :trump(_)) { measure_with_trumps(view, hands, edit rng) }
}

// Each hand has its own trumps, so the processor can't guess them.
fn measure_with_trumps<round_count>(
  view: ChoiceView,
  hands: [[Cards; round_count]],
  edit rng: random.Rng,
) {
  trumps = hands.map(_ => rng.below(view.kind.numbering.deck.suits.size))
  start = Clock.monotonic()
  var hash: u64 = 0
  for at, hand in hands {
    hash = hash *% 1_000_003 +% view.get_with_trumps(hand, trumps[at])
  }

  Console.print("  read with trumps named {time_each(start, samples)}, hash {hash}")
}

fn main() {
  measure("video poker", Deck.standard(), [5], 0, 5)
  measure("cribbage", Deck.standard(), [6], 2, 2)
  measure("hold 'em turn", Deck.standard(), [2, 3, 1], 0, 2)
  measure("any of 32 cards", Deck([:plain(18), :plain(18)]), [32], 0, 32)
  measure("up to 7 of 60 cards", Deck([:plain(32), :plain(32)]), [60], 0, 7)
  measure("the demo's game", Deck([:plain(6), :plain(6), :plain(6), :trump(6)]), [5, 1], 1, 1)
  measure("five cards with trumps", Deck.standard(trump: 1), [5], 0, 5)
  measure("five rounds with trumps", Deck.standard(trump: 3), [1, 1, 1, 1, 1], 0, 1)
}
