import ./counts { choose, too_many }
import ./decks { Suit }

fn count(deck: Deck, sizes: [Size]) -> Count {
  Census(deck, Shapes.of(sizes) else panic("too many shapes")).count
}

test "the well-known counts of poker hands" {
  deck = Deck.standard()
  expect count(deck, [2]) == 169
  expect count(deck, [3]) == 1_755
  expect count(deck, [4]) == 16_432
  expect count(deck, [5]) == 134_459
  expect count(deck, [2, 3]) == 1_286_792
  expect count(deck, [2, 4]) == 13_960_050
  expect count(deck, [2, 5]) == 123_156_254
  expect count(deck, [2, 3, 1]) == 55_190_538
  expect count(deck, [2, 3, 1, 1]) == 2_428_287_420
}

test "with nothing to swap, every deal counts" {
  expect count(Deck([Suit.trump(13); 4]), [2, 3]) == 1_326 * 19_600
  expect count(Deck([:plain(3), :plain(4)]), [1, 1]) == 7 * 6
}

test "a deal of no cards, of all of them, and of more" {
  deck = Deck.standard(trump: 0)
  expect count(deck, []) == 1 and count(deck, [0, 0]) == 1
  expect count(deck, [52]) == 1
  expect count(deck, [52, 1]) == 0
}

test "a count that's out of range isn't mistaken for a smaller one" {
  expect count(Deck.standard(), [13, 13]) == too_many
  expect count(Deck([:plain(64)]), [32]) == too_many
  expect count(Deck([:plain(64)]), [62]) == 2_016
}

// By Burnside's lemma, the count is the mean over all swaps of how many hands a swap leaves alone.
// Such a hand has the same ranks in the suits that trade places.
test "with a trump suit, the count agrees with Burnside's lemma" {
  size = each(0..=13)
  var kept_by_pair = 0, kept_by_cycle = 0
  for ranks in 0..=size / 2 {
    kept_by_pair += choose(13, ranks) * choose(26, size - 2 * ranks)
  }

  for ranks in 0..=size / 3 {
    kept_by_cycle += choose(13, ranks) * choose(13, size - 3 * ranks)
  }

  expect 6 * count(Deck.standard(trump: 2), [size])
    == choose(52, size) + 3 * kept_by_pair + 2 * kept_by_cycle
}
