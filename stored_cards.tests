// Advice in a table of numbers that names a suit or a card, and is stored for a player's own hand.

import random
import ./cardhands { AdviceTable, AdviceView, Cards, Deck, Numbering, Suit }
import ./games { cards_named, hand_named }
import ./plain

const clubs = 0
const hearts = 2
const spades = 3

// Stores a suit of the usual 52, as README.md says to.
fn store_suit(edit table: AdviceTable, numbering: Numbering, hand: [Cards], suit: Int) {
  cards = numbering.deck.cards_of(suit)
  table.set(numbering.number(hand), u32(cards.trailing_zeros() / 13))
}

fn read_suit(view: AdviceView, numbering: Numbering, hand: [Cards]) -> Int {
  stored = numbering.deck.cards_of(view.get(numbering.number(hand)))
  numbering.as_dealt(stored, hand).trailing_zeros() / 13
}

test "a suit to bid is read in each player's own suits" {
  deck = Deck.standard()
  numbering = Numbering(deck, [2])
  mine = hand_named(deck, "A♥ K♥")
  expect numbering.number(mine) == 168 and numbering.hand(168) == [cards_named(deck, "A♣ K♣")]

  var table = AdviceTable(numbering, 2)
  store_suit(edit table, numbering, mine, hearts)
  view = AdviceView.open(numbering, table.bytes)
  for (hand, suit) in [("A♥ K♥", hearts), ("A♣ K♣", clubs), ("A♠ K♠", spades)] {
    expect read_suit(view, numbering, hand_named(deck, hand)) == suit
  }
}

// Stores a card's position in the deck.
fn store_card(edit table: AdviceTable, numbering: Numbering, hand: [Cards], card: Cards) {
  table.set(numbering.number(hand), u32(card.trailing_zeros()))
}

fn read_card(table: AdviceTable, numbering: Numbering, hand: [Cards]) -> Cards {
  numbering.as_dealt(u64(1) << table.get(numbering.number(hand)), hand)
}

test "any card comes back for my hand, and one swap gives each to a twin" (seed: Int) {
  var rng = random.new(seed)
  suits = List.filled_by(rng.between(1, 5), _ => {
    ranks = if rng.chance(0.8) { 3 } else { rng.between(1, 4) }
    if rng.chance(0.2) { Suit.trump(ranks) } else { :plain(ranks) }
  })

  var sizes = List<Size>()
  for _ in 0..rng.between(0, 5) {
    sizes.push(rng.between(0, min(2, min(5, plain.card_count(suits)) - sizes.sum())))
  }

  numbering = Numbering(Deck(suits), sizes)
  (mine, swaps) = (plain.deal(suits, sizes, edit rng), plain.all_swaps(suits))
  yours = plain.swapped(suits, swaps[rng.below(swaps.size)], mine)
  singles = List.filled_by(numbering.deck.size(), card => u64(1) << card)
  var table = AdviceTable(numbering, 6), moved = List<Cards>()
  for card in singles {
    store_card(edit table, numbering, mine, card)
    expect read_card(table, numbering, mine) == card
    moved.push(read_card(table, numbering, yours))
  }

  expect swaps.any(swap => plain.swapped(suits, swap, mine + singles) == yours + moved)
}
