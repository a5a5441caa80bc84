// These also use the helpers at the top of choice_tables.tests.

import random
import ../failures { words_for }
import ../games { cards_named, clubs, diamonds, hand_named, hearts, small_game, spades }
import ../plain
import ../test/helpers { discard_slots_size }
import ./decks { Deck, Suit }
import ./numberings { Numbering }

// Reads from the table or from its shipped bytes, in turn.
fn ChoiceTable.advice_with(self, trumps: Int, text: Str) -> Cards {
  hand = hand_named(@kind.numbering.deck, text)
  if each(false, true) {
    return ChoiceView.open(@kind, @bytes).get_with_trumps(hand, trumps)
  }

  @get_with_trumps(hand, trumps)
}

// The first hand as it's held under other trumps, and the card to throw.
const matching_reads = [
  (hearts, "Q♣ 9♦ K♦ J♥ A♥ | 10♦", "Q♣"),
  (clubs, "Q♠ 9♦ K♦ J♣ A♣ | 10♦", "Q♠"),
  (diamonds, "Q♥ 9♠ K♠ J♦ A♦ | 10♠", "Q♥"),
]

test "one table has the advice for each suit as trumps" {
  var table = ChoiceTable(ChoiceKind(small_game(), [0], 1, 1))
  table.store(first_hand, "Q♣")
  for (trumps, hand, cards) in matching_reads {
    expect table.advice_with(trumps, hand) == table.cards(cards)
  }
}

test "the same cards get other advice with other trumps" {
  table = discards()
  expect table.advice_with(clubs, first_hand) == table.cards("J♠")
  expect table.advice_with(spades, first_hand) == table.cards("Q♣")
  expect table.advice(first_hand) == table.cards("Q♣")
  view = ChoiceView.open(table.kind, table.bytes)
  expect view.get(hand_named(small_game().deck, first_hand)) == table.cards("Q♣")
}

test "advice that's a trump is read in the named suit" {
  var table = discards()
  table.store("9♣ 10♣ J♦ K♠ A♠ | Q♠", "A♠")
  expect table.advice_with(diamonds, "9♣ 10♣ J♠ K♦ A♦ | Q♦") == table.cards("A♦")
}

test "a filled table holds the aces and the suit that's named" {
  deck = Deck.standard(trump: diamonds)
  wanted = deck.cards_of(diamonds) | cards_named(deck, "A♣ A♥ A♠")
  kind = ChoiceKind(Numbering(deck, [5]), [0], 0, 5)
  table = ChoiceTable.filled_by(kind, hand => hand[0] & wanted)
  expect table.advice_with(clubs, "3♣ 9♣ A♦ K♦ 4♠") == table.cards("3♣ 9♣ A♦")
  expect table.advice_with(hearts, "3♣ 9♣ A♦ K♦ 4♠") == table.cards("A♦")
}

test "jokers stay where they are and can't be named, whether they're one suit or two" {
  jokers: List<Suit> = each([:trump(2)], [:trump(1), :trump(1)])
  deck = Deck(small_game().deck.suits + jokers)
  var table = ChoiceTable(ChoiceKind(Numbering(deck, [5]), [0], 0, 2))
  joker = deck.card(4, 0)
  table.set([joker | table.cards("Q♣ 9♦ J♠ A♠")], joker | table.cards("J♠"))
  hand = [joker | table.cards("Q♣ 9♦ J♥ A♥")]
  expect table.get_with_trumps(hand, hearts) == joker | table.cards("J♥")
  expect table.get_with_trumps(hand, 4) fails :other_size(4)
}

test "jokers that are listed first are taken for the deck's trumps" {
  deck = Deck([Suit.trump(2)] + small_game().deck.suits)
  kind = ChoiceKind(Numbering(deck, [2]), [0], 0, 2)
  table = ChoiceTable.filled_by(kind, hand => hand[0] & deck.cards_of(4))
  (ace_of_hearts, ace_of_spades) = (deck.card(3, 5), deck.card(4, 5))
  hand = [ace_of_hearts | ace_of_spades]
  expect table.get(hand) == ace_of_spades and table.get_with_trumps(hand, 0) == ace_of_spades
  for suit in 1..=4 {
    expect table.get_with_trumps(hand, suit) fails :other_size(suit)
  }

  expect words_for(() => table.get_with_trumps(hand, 4))
    == "suit 4 isn't the same size as the deck's first trump suit"
}

test "a bad suit or a bad hand is refused when trumps are named" {
  table = discards()
  expect table.advice_with(4, first_hand) fails :no_such_suit(4)
  expect table.advice_with(-1, first_hand) fails :no_such_suit(-1)
  expect table.advice_with(hearts, "Q♣ 9♦ K♦ J♥ A♥ | Q♣") fails :dealt_twice(1)
  expect table.advice_with(hearts, "Q♣ 9♦ K♦ J♥ A♥") fails :wrong_round_count
  expect table.advice_with(4, "Q♣") fails :no_such_suit(4)
}

test "no suit can be named in video poker" {
  expect ChoiceTable(holds()).advice_with(each(0..4), "A♠ K♠ Q♠ J♠ 9♦") fails :no_trump_suit
}

test "a damaged slot fails when trumps are named, with the matching hand's number" {
  var bytes = copy discards().bytes
  bytes[..discard_slots_size].fill(255)
  table = ChoiceTable.open(discards().kind, bytes)
  number = small_game().number(hand_named(small_game().deck, first_hand))
  for (trumps, hand, _) in matching_reads {
    expect table.advice_with(trumps, hand) fails DamagedSlot { number }
  }
}

test "each suit as trumps reads what was stored for the matching hand, traded back" (seed: Int) {
  var rng = random.new(seed)
  var drawn = draw_kind(edit rng)
  while drawn.kind.numbering.deck.suits.all(suit => suit is :plain(_)) {
    drawn = draw_kind(edit rng)
  }

  (suits, sizes) = (drawn.kind.numbering.deck.suits, drawn.kind.numbering.rounds)
  var table = ChoiceTable(drawn.kind)
  for trumps in 0..suits.size {
    hand = plain.deal(suits, sizes, edit rng)
    trade = plain.trade_for(suits, trumps) else {
      expect table.get_with_trumps(hand, trumps) fails BadTrumps(_)
      continue
    }

    for cards in drawn.choices(hand) {
      table.set(plain.swapped(suits, trade, hand), plain.swapped(suits, trade, [cards])[0])
      expect table.get_with_trumps(hand, trumps) == cards
      expect ChoiceView.open(table.kind, table.bytes).get_with_trumps(hand, trumps) == cards
    }
  }
}

test "trumps can be named in a deal of hundreds of rounds" {
  gap = List.filled(300, Size(0))
  numbering = Numbering(small_game().deck, [Size(5)] + gap + [Size(1)])
  var table = ChoiceTable(ChoiceKind(numbering, [0, 301], 2, 2))
  bars = "|".repeat(301)
  table.store("Q♣ 9♦ K♦ J♠ A♠ {bars} 10♦", "A♠ 10♦")
  expect table.advice_with(diamonds, "Q♥ 9♠ K♠ J♦ A♦ {bars} 10♠") == table.cards("A♦ 10♠")
}

// Spades are trumps, and hearts are singled out.
fn holds_spades() -> ChoiceTable {
  deck = Deck([:plain(13), :plain(13), :trump(13), :trump(13)])
  kind = ChoiceKind(Numbering(deck, [2]), [0], 0, 2)
  ChoiceTable.filled_by(kind, hand => hand[0] & deck.cards_of(spades))
}

test "no suit can be named if the deck singles out a second one" {
  table = holds_spades()
  expect table.advice("A♥ A♠") == table.cards("A♠")
  expect table.advice_with(each(0..4), "A♥ A♠") fails :ambiguous_trumps
}

test "a second trump suit is refused after a suit that the deck lacks, and before a bad hand" {
  table = holds_spades()
  expect table.advice_with(spades, "A♠") fails :ambiguous_trumps
  expect table.advice_with(4, "A♥ A♠") fails :no_such_suit(4)
  expect table.advice_with(-1, "A♥ A♠") fails :no_such_suit(-1)
}

// Clubs are trumps, and spades are singled out for the left bower.
fn euchre_trumps(jokers: [Suit]) -> ChoiceTable {
  deck = Deck([Suit.trump(6), :plain(6), :plain(6), :trump(6)] + jokers)
  wanted = deck.cards_of(clubs) | cards_named(deck, "J♠")
  ChoiceTable.filled_by(ChoiceKind(Numbering(deck, [5]), [0], 0, 5), hand => hand[0] & wanted)
}

test "no suit can be named in euchre, with or without jokers" {
  (table, with_jokers, hand) = (euchre_trumps([]), euchre_trumps([:trump(2)]), "9♣ J♦ 9♥ A♥ J♠")
  expect table.advice(hand) == table.cards("9♣ J♠")
  expect table.advice_with(each(0..4), hand) fails :ambiguous_trumps
  expect with_jokers.advice_with(hearts, hand) fails :ambiguous_trumps
  expect with_jokers.advice_with(4, hand) fails :other_size(4)
}
