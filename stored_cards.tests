// Advice in a table of numbers that names a suit or a card, and is stored for a player's own hand.

import ./cardhands { AdviceTable, AdviceView, Cards, Deck, Numbering }
import ./games { cards_named, hand_named }

const clubs = 0
const hearts = 2
const spades = 3

// Stores a suit of the usual 52, as README.md says to.
fn store_suit(edit table: AdviceTable, numbering: Numbering, hand: [Cards], suit: Int) {
  cards = numbering.deck.cards_of(suit)
  table.set(numbering.number(hand), u32(cards.trailing_zeros() / 13))
}

fn read_suit(view: AdviceView, numbering: Numbering, hand: [Cards]) -> Int {
  stored = numbering.deck.cards_of(view.get(numbering.number(hand)))
  numbering.as_dealt(stored, hand).trailing_zeros() / 13
}

test "a suit to bid is read in each player's own suits" {
  deck = Deck.standard()
  numbering = Numbering(deck, [2])
  mine = hand_named(deck, "A♥ K♥")
  expect numbering.number(mine) == 168 and numbering.hand(168) == [cards_named(deck, "A♣ K♣")]

  var table = AdviceTable(numbering, 2)
  store_suit(edit table, numbering, mine, hearts)
  view = AdviceView.open(numbering, table.bytes)
  for (hand, suit) in [("A♥ K♥", hearts), ("A♣ K♣", clubs), ("A♠ K♠", spades)] {
    expect read_suit(view, numbering, hand_named(deck, hand)) == suit
  }
}
