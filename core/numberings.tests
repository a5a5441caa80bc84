import random
import ../plain
import ./decks { Suit }

// The same numbering without the tables that only make it faster.
fn without_shortcuts(numbering: Numbering) -> Numbering {
  Numbering { ..numbering, four_suits: none, segments: none }
}

fn expect_same_for_dealt_hands(numbering: Numbering, count: Int) {
  slow = without_shortcuts(numbering)
  var rng = random.new(1)
  for _ in 0..count {
    hand = plain.deal(numbering.deck.suits, numbering.rounds, edit rng)
    expect numbering.find<with_number>(hand) == slow.find<with_number>(hand)
    expect numbering.find<order_only>(hand).order == slow.find<with_number>(hand).order
  }
}

test "the shortcuts change no answer for any number of some small decks" {
  suits: List<Suit> = each(
    [:plain(7)],
    [:plain(3), :plain(3), :plain(3), :plain(3)],
    [:plain(2), :plain(2), :trump(3), :plain(2)],
    [:trump(3), :plain(2), :plain(2), :plain(2)],  // The lowest key can have late cards.
    [:plain(1), :plain(2), :plain(2), :plain(1), :plain(2)],
  )

  rounds: List<Size> = each([5], [3, 2], [2, 1, 2], [0, 0, 3], [1, 1, 1, 1], [1, 0, 2, 2])
  numbering = Numbering(Deck(suits), rounds)
  expect numbering.segments is not none
  slow = without_shortcuts(numbering)
  for number in 0..numbering.count { expect numbering.hand(number) == slow.hand(number) }
  expect (numbering.four_suits is not none) == (suits.size == 4)
  expect_same_for_dealt_hands(numbering, 200)
}

test "real games have the shortcuts, and they change no answer" {
  (deck, rounds): (Deck, List<Size>) = each(
    (Deck.standard(), [5]),
    (Deck.standard(), [2, 3, 1, 1]),
    (Deck.standard(trump: 3), [13]),
    (Deck([:plain(8), :plain(8), :plain(8), :trump(8)]), [8, 1]),
    (Deck([:plain(7), :plain(7), :plain(7), :plain(7), :trump(4)]), [10, 2]),
  )

  numbering = Numbering(deck, rounds)
  expect numbering.segments is not none
  slow = without_shortcuts(numbering)
  var rng = random.new(1)
  for _ in 0..2_000 {
    number = rng.below(numbering.count)
    expect numbering.hand(number) == slow.hand(number)
  }

  expect (numbering.four_suits is not none) == (deck.suits.size == 4)
  expect_same_for_dealt_hands(numbering, 2_000)
}

test "a deal whose tables would be too large has no segments" {
  expect Numbering(Deck([:plain(14)]), [1]).segments is none          // A long suit
  expect Numbering(Deck.standard(), [1; 5]).segments is none          // Too many rounds
  expect Numbering(Deck.standard(), [5, 5]).segments is none          // Too many holdings
  expect Numbering(Deck.standard(), [26]).segments is none            // Too many segments
  expect Numbering(Deck([Suit.trump(13); 4]), [13]).segments is none  // Too large to divide exactly
  expect Numbering(Deck([Suit.plain(8); 8]), [1]).segments is none    // The last suit is too high
}

test "four suits have the same numbers when their second round isn't looked up" {
  (deck, rounds): (Deck, List<Size>) = each(
    (Deck.standard(), [5, 5]),
    (Deck.standard(trump: 0), [4, 4, 1]),
    (Deck([:plain(6), :trump(7), :plain(6), :plain(5)]), [3, 4, 2]),
  )

  numbering = Numbering(deck, rounds)
  expect_same_for_dealt_hands(numbering, 500)
}

test "four suits whose keys or tables would be too large go the usual way" {
  (deck, rounds): (Deck, List<Size>) = each(
    (Deck([Suit.plain(14); 4]), [1]),       // Long suits
    (Deck.standard(), [1; 5]),              // Too many rounds
    (Deck([Suit.trump(4); 4]), [4, 3, 3]),  // Too many categories
    (Deck.standard(), [3, 3, 2, 1]),        // Too many holdings
    (Deck([Suit.trump(13); 4]), [14]),      // Too many ways
    (Deck.standard(), [6, 6]),              // Too many starts
  )

  expect Numbering(deck, rounds).four_suits is none
}

test "as_numbered undoes as_dealt" (seed: Int) {
  suits: List<Suit> = each(
    Deck.standard().suits,
    Deck.standard(trump: 1).suits,
    [:plain(3), :plain(4), :trump(3), :plain(3), :plain(4)],
    [:plain(8), :plain(8), :plain(8), :plain(8), :plain(8), :plain(8), :plain(8), :plain(8)],
    [:plain(64)],
  )

  numbering = Numbering(Deck(suits), [2, 2])
  var rng = random.new(seed)
  hand = plain.deal(suits, numbering.rounds, edit rng)
  location = numbering.locate(hand)
  expect hand.map(cards => location.as_numbered(cards)) == numbering.hand(location.number)

  any_cards = plain.deal(suits, [rng.between(0, plain.card_count(suits))], edit rng)[0]
  expect location.as_numbered(location.as_dealt(any_cards)) == any_cards
}
