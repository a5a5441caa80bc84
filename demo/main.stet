// A small trick-taking game with 24 cards, where spades are trumps. A player is dealt five cards,
// picks up a sixth, and has to throw away one of the first five. The advice says which.

import cardhands { Cards, ChoiceKind, ChoiceTable, ChoiceView, Deck, Numbering }

const suit_names = ["♣", "♦", "♥", "♠"]
const rank_names = ["9", "10", "J", "Q", "K", "A"]
const spades = 3
const ace = 5

// A discard is exactly one card, from round 0.
fn discards() -> ChoiceKind {
  numbering = Numbering(Deck([:plain(6), :plain(6), :plain(6), :trump(6)]), [5, 1])
  ChoiceKind(numbering, [0], least: 1, most: 1)
}

// Keeps trumps and aces, and otherwise throws the lowest card of the shortest suit. A real game
// would search or simulate here.
fn best_discard(deck: Deck, hand: [Cards]) -> Cards {
  dealt = List.filled_by(deck.size(), card => card).filter(card => (hand[0] >> card) & 1 == 1)
  worst = dealt.min_by(card => {
    (suit, rank) = (card / 6, card % 6)
    length = ((hand[0] | hand[1]) & deck.cards_of(suit)).count_ones()
    (suit == spades, rank == ace, length, rank)
  }) else panic("five cards were dealt")

  u64(1) << worst
}

// This runs once, before the game ships.
fn build_table() -> List<u8> {
  kind = discards()
  ChoiceTable.filled_by(kind, hand => best_discard(kind.numbering.deck, hand)).bytes
}

// This runs on the phone. The hand's number is only needed to print it.
fn advise(advice: ChoiceView, hand: [Cards]) {
  discard = advice.get(hand)
  number = advice.kind.numbering.number(hand)
  Console.print("{names(hand[0])} and {names(hand[1])} is hand {number}: throw {names(discard)}")
}

fn name(card: Int) -> Text { "{rank_names[card % 6]}{suit_names[card / 6]}" }

fn names(cards: Cards) -> Text {
  List.filled_by(24, card => card).filter(card => (cards >> card) & 1 == 1).map(name).join(" ")
}

fn cards_named(text: Str) -> Cards {
  all_names = List.filled_by(24, name)
  text.words().list().sum(word => u64(1) << (all_names.find(word) else panic("no such card")))
}

fn main() {
  // A game would save these bytes to a file, and embed that.
  shipped = build_table()

  advice = ChoiceView.open(discards(), shipped)
  count = advice.kind.numbering.count
  Console.print("{count.with_commas()} hands in {shipped.size.with_commas()} bytes")

  deals = [
    ("Q♣ 9♦ K♦ J♠ A♠", "10♦"),
    ("9♣ K♣ Q♥ J♠ A♠", "10♣"),  // The same hand, with its plain suits swapped.
    ("J♣ A♣ 9♦ K♦ Q♠", "10♦"),  // Clubs swapped with trumps.
    ("9♦ 10♦ K♦ J♠ A♠", "Q♣"),  // The first hand's cards, from different rounds.
  ]

  for (dealt, picked_up) in deals { advise(advice, [cards_named(dealt), cards_named(picked_up)]) }
}
