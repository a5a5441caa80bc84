// A small trick-taking game with 24 cards, where spades are trumps. A player is dealt five cards,
// picks up a sixth, and has to throw away one of the first five. The advice says which.

import cardhands { AdviceTable, AdviceView, Cards, Deck, Numbering }

const suit_names = ["♣", "♦", "♥", "♠"]
const rank_names = ["9", "10", "J", "Q", "K", "A"]
const spades = 3
const ace = 5

fn game_numbering() -> Numbering {
  Numbering(Deck([:plain(6), :plain(6), :plain(6), :trump(6)]), [5, 1])
}

// Keeps trumps and aces, and otherwise throws the lowest card of the shortest suit. A real game
// would search or simulate here. Returns the card's bit position.
fn best_discard(deck: Deck, hand: [Cards]) -> Int {
  dealt = List.filled_by(deck.size(), card => card).filter(card => (hand[0] >> card) & 1 == 1)
  dealt.min_by(card => {
    (suit, rank) = (card / 6, card % 6)
    length = ((hand[0] | hand[1]) & deck.cards_of(suit)).count_ones()
    (suit == spades, rank == ace, length, rank)
  }) else panic("five cards were dealt")
}

// This runs once, before the game ships. Five bits are enough to name a card.
fn build_table() -> List<u8> {
  numbering = game_numbering()
  AdviceTable.filled_by(numbering, 5, hand => u32(best_discard(numbering.deck, hand))).bytes
}

// This runs on the phone.
fn advise(numbering: Numbering, advice: AdviceView, hand: [Cards]) {
  location = numbering.locate(hand)
  number = location.number

  // The advice names a card of the hand that the table was filled from, whose suits may differ.
  discard = location.as_dealt(u64(1) << advice.get(number))
  Console.print("{names(hand[0])} and {names(hand[1])} is hand {number}: throw {names(discard)}")
}

fn name(card: Int) -> Text { "{rank_names[card % 6]}{suit_names[card / 6]}" }

fn names(cards: Cards) -> Text {
  List.filled_by(24, card => card).filter(card => (cards >> card) & 1 == 1).map(name).join(" ")
}

fn cards_named(text: Str) -> Cards {
  all_names = List.filled_by(24, name)
  text.words().list().sum(word => u64(1) << (all_names.find(word) else panic("no such card")))
}

fn main() {
  // A game would save these bytes to a file, and embed that.
  shipped = build_table()

  numbering = game_numbering()
  advice = AdviceView.open(numbering, shipped)
  Console.print("{numbering.count.with_commas()} hands in {shipped.size.with_commas()} bytes")

  deals = [
    ("Q♣ 9♦ K♦ J♠ A♠", "10♦"),
    ("9♣ K♣ Q♥ J♠ A♠", "10♣"),  // The same hand, with its plain suits swapped.
    ("J♣ A♣ 9♦ K♦ Q♠", "10♦"),  // Clubs swapped with trumps.
    ("9♦ 10♦ K♦ J♠ A♠", "Q♣"),  // The first hand's cards, from different rounds.
  ]

  for (dealt, picked_up) in deals {
    advise(numbering, advice, [cards_named(dealt), cards_named(picked_up)])
  }
}
