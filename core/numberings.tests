import random
import ./decks { Suit }

// The same numbering without the tables that only make it faster.
fn without_shortcuts(numbering: Numbering) -> Numbering {
  Numbering { ..numbering, segments: none }
}

test "the shortcuts change no answer for any number of some small decks" {
  suits: List<Suit> = each(
    [:plain(7)],
    [:plain(3), :plain(3), :plain(3), :plain(3)],
    [:plain(2), :plain(2), :trump(3), :plain(2)],
    [:trump(3), :plain(2), :plain(2), :plain(2)],  // The lowest key can have late cards.
    [:plain(1), :plain(2), :plain(2), :plain(1), :plain(2)],
  )

  rounds: List<Size> = each([5], [3, 2], [2, 1, 2], [0, 0, 3], [1, 1, 1, 1], [1, 0, 2, 2])
  numbering = Numbering(Deck(suits), rounds)
  expect numbering.segments is not none
  slow = without_shortcuts(numbering)
  for number in 0..numbering.count { expect numbering.hand(number) == slow.hand(number) }
}

test "real games have the shortcuts, and they change no answer" {
  (deck, rounds): (Deck, List<Size>) = each(
    (Deck.standard(), [5]),
    (Deck.standard(), [2, 3, 1, 1]),
    (Deck.standard(trump: 3), [13]),
    (Deck([:plain(8), :plain(8), :plain(8), :trump(8)]), [8, 1]),
    (Deck([:plain(7), :plain(7), :plain(7), :plain(7), :trump(4)]), [10, 2]),
  )

  numbering = Numbering(deck, rounds)
  expect numbering.segments is not none
  slow = without_shortcuts(numbering)
  var rng = random.new(1)
  for _ in 0..2_000 {
    number = rng.below(numbering.count)
    expect numbering.hand(number) == slow.hand(number)
  }
}

test "a deal whose tables would be too large has no segments" {
  expect Numbering(Deck([:plain(14)]), [1]).segments is none          // A long suit
  expect Numbering(Deck.standard(), [1; 5]).segments is none          // Too many rounds
  expect Numbering(Deck.standard(), [5, 5]).segments is none          // Too many holdings
  expect Numbering(Deck.standard(), [26]).segments is none            // Too many segments
  expect Numbering(Deck([Suit.trump(13); 4]), [13]).segments is none  // Too large to divide exactly
  expect Numbering(Deck([Suit.plain(8); 8]), [1]).segments is none    // The last suit is too high
}
