// Advice in a table of numbers that names a suit or a card, and is stored for a player's own hand.

import random
import sim
import tasks
import ./cardhands { AdviceTable, AdviceView, Cards, Deck, Numbering, Suit }
import ./draws { SuitOdds, draw_rounds, draw_suits }
import ./games { cards_named, clubs, diamonds, hand_named, hearts, small_game, spades }
import ./plain

// Stores a suit of the usual 52, as README.md says to.
fn store_suit(edit table: AdviceTable, numbering: Numbering, hand: [Cards], suit: Int) {
  cards = numbering.as_numbered(numbering.deck.cards_of(suit), hand)
  table.set(numbering.number(hand), u32(cards.trailing_zeros() / 13))
}

fn read_suit(view: AdviceView, numbering: Numbering, hand: [Cards]) -> Int {
  stored = numbering.deck.cards_of(view.get(numbering.number(hand)))
  numbering.as_dealt(stored, hand).trailing_zeros() / 13
}

test "a suit to bid is read in each player's own suits" {
  deck = Deck.standard()
  numbering = Numbering(deck, [2])
  mine = hand_named(deck, "A♥ K♥")
  expect numbering.number(mine) == 168 and numbering.hand(168) == [cards_named(deck, "A♣ K♣")]
  for (from, to) in [(hearts, clubs), (clubs, diamonds), (diamonds, hearts), (spades, spades)] {
    expect numbering.as_numbered(deck.cards_of(from), mine) == deck.cards_of(to)
  }

  var table = AdviceTable(numbering, 2)
  store_suit(edit table, numbering, mine, hearts)
  view = AdviceView.open(numbering, table.bytes)
  for (hand, suit) in [("A♥ K♥", hearts), ("A♣ K♣", clubs), ("A♠ K♠", spades)] {
    expect read_suit(view, numbering, hand_named(deck, hand)) == suit
  }
}

// Stores a card's position in the deck.
fn store_card(edit table: AdviceTable, numbering: Numbering, hand: [Cards], card: Cards) {
  table.set(numbering.number(hand), u32(numbering.as_numbered(card, hand).trailing_zeros()))
}

fn read_card(table: AdviceTable, numbering: Numbering, hand: [Cards]) -> Cards {
  numbering.as_dealt(u64(1) << table.get(numbering.number(hand)), hand)
}

test "a card that the player lacks can be stored" {
  numbering = small_game()
  deck = numbering.deck
  mine = hand_named(deck, "Q♣ 9♥ K♥ J♠ A♠ | 10♥")
  expect numbering.number(mine) == 90_951
  expect numbering.hand(90_951) == hand_named(deck, "9♣ K♣ Q♦ J♠ A♠ | 10♣")
  expect numbering.as_numbered(cards_named(deck, "A♥"), mine) == cards_named(deck, "A♣")
  expect numbering.as_numbered(cards_named(deck, "K♠"), mine) == cards_named(deck, "K♠")

  var table = AdviceTable(numbering, 5)
  store_card(edit table, numbering, mine, cards_named(deck, "A♥"))
  yours = hand_named(deck, "Q♥ 9♦ K♦ J♠ A♠ | 10♦")
  expect read_card(table, numbering, yours) == cards_named(deck, "A♦")
}

test "any card comes back for my hand, and one swap gives each to a twin" (seed: Int) {
  var rng = random.new(seed)
  odds = SuitOdds { usual_ranks: 3, usual_chance: 0.8, most_ranks: 4, trump_chance: 0.2 }
  suit_count = rng.between(1, 5)
  suits = draw_suits(edit rng, suit_count, odds)
  round_count = rng.between(0, 5)
  sizes = draw_rounds(edit rng, suits, round_count, largest: 2)

  numbering = Numbering(Deck(suits), sizes)
  (mine, swaps) = (plain.deal(suits, sizes, edit rng), plain.all_swaps(suits))
  yours = plain.swapped(suits, swaps[rng.below(swaps.size)], mine)
  singles = List.filled_by(numbering.deck.size(), card => u64(1) << card)
  var table = AdviceTable(numbering, 6), moved = List<Cards>()
  for card in singles {
    store_card(edit table, numbering, mine, card)
    expect read_card(table, numbering, mine) == card
    moved.push(read_card(table, numbering, yours))
  }

  expect swaps.any(swap => plain.swapped(suits, swap, mine + singles) == yours + moved)
}

test "the two moves undo each other, for every hand of two cards and every card" {
  numbering = Numbering(Deck.standard(), [2])
  hands = plain.all_hands(numbering.deck.all_cards(), [2])
  expect hands.size == 1_326
  for hand in hands {
    location = numbering.locate(hand)
    expect [numbering.as_numbered(hand[0], hand)] == numbering.hand(location.number)
    expect [location.as_numbered(hand[0])] == numbering.hand(location.number)
    for position in 0..52 {
      card = u64(1) << position
      expect numbering.as_dealt(numbering.as_numbered(card, hand), hand) == card
      expect numbering.as_numbered(numbering.as_dealt(card, hand), hand) == card
      expect location.as_numbered(card) == numbering.as_numbered(card, hand)
    }
  }
}

test "no cards are moved for a hand that couldn't be dealt" {
  numbering = small_game()
  (deck, ace) = (numbering.deck, cards_named(numbering.deck, "A♥"))
  expect numbering.as_numbered(ace, hand_named(deck, "Q♣ 9♥ K♥ J♠ A♠ | Q♣")) fails :dealt_twice(1)
  expect numbering.as_numbered(ace, hand_named(deck, "Q♣ 9♥ K♥ J♠ A♠")) fails :wrong_round_count
}

test "a card from outside the deck panics, whichever way it's moved" {
  sim.allow_panics(4)
  numbering = Numbering(Deck.standard(), [2])
  (cards, hand) = ((u64(1) << each(52, 63)) | 1, [u64(0b11)])
  expect tasks.isolated(() => numbering.as_dealt(cards, hand)) fails tasks.StopReport {
    reason: :panic,
    ..,
  }

  expect tasks.isolated(() => numbering.as_numbered(cards, hand)) fails tasks.StopReport {
    reason: :panic,
    ..,
  }

  expect tasks.isolated(() => numbering.locate(hand).as_dealt(cards)) fails tasks.StopReport {
    reason: :panic,
    ..,
  }

  expect tasks.isolated(() => numbering.locate(hand).as_numbered(cards)) fails tasks.StopReport {
    reason: :panic,
    ..,
  }
}
